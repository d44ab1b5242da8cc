// What the screens share.
import avatar { Avatar }
import drafts
import icons { Icon }
import router
import widgets/dialog
import widgets/toasts
import ../../src/account
import ./names { Name }
import ./sign_in { SignInAgain }

// Goes around every screen.
pub view Layout(children: view()) {
  <title>"Limits on the Shaker"</title>
  if Server.session_ended { <SignInAgain/> }

  // An invisible screen keeps its typing and its scroll position.
  <div class.signed-out={Server.session_ended}>children()</div>

  // The last title wins, and the screen's may be private.
  if Server.session_ended { <title>"Sign in again"</title> }
}

// Frames the screens that a visitor may see.
pub view Lobby(children: view()) {
  <main class="flow lobby">
    <hgroup>
      <p class="wordmark"><Icon name={icons.activity}/>"Limits on the Shaker"</p>
      <p>"Check a vibration test before it wrecks a prototype."</p>
    </hgroup>
    <svg class="motif" viewBox="0 0 380 90" aria-hidden="true">
      <polygon class="under" points="10,88 10,60 60,20 150,20 190,72 230,20 370,10 370,88"/>
      <polygon class="over" points="170,46 190,72 210,46"/>
      <polyline class="limit" points="10,60 60,20 150,20 190,72 230,20 370,10"/>
      <polyline points="24,76 76,46 290,46 356,32"/>
    </svg>
    children()
  </main>
}

// Goes around the screens that need an account.
pub view Shell(children: view()) in Layout {
  live me = await Server.account.me()
  live _addresses = await Server.account.addresses()  // for each `Name`
  live section: Text = router.segments().first() else "tests"

  // A verdict on an open screen changes as soon as a limit does.
  task live { await Server.follow_changes() }

  <div class="shell">
    <header>
      <a class="brand" href="/"><Icon name={icons.activity}/>"Limits on the Shaker"</a>
      <nav>
        <NavLink
          label="Tests"
          to="/"
          icon={icons.clipboard_check}
          is_current={@section == "tests"}
        />
        <NavLink label="Parts" to="/parts" icon={icons.cog} is_current={@section == "parts"}/>
        if @me.is_supervisor {
          <NavLink
            label="Engineers"
            to="/engineers"
            icon={icons.gauge}
            is_current={@section == "engineers"}
          />
          <NavLink
            label="People"
            to="/people"
            icon={icons.users}
            is_current={@section == "people"}
          />
        } else {
          <NavLink
            label="My limit"
            to="/engineers/{@me.id}"
            icon={icons.gauge}
            is_current={@section == "engineers"}
          />
        }
      </nav>
      <div class="row">
        <a class="button ghost" href="/account" aria-label="Your account">
          <Avatar name={@me.who.name}/>
          <span class="wide-only own-name"><Name who={@me.who}/></span>
        </a>
        <button
          class="ghost icon"
          aria-label="Sign out"
          title="Sign out"
          on.click={Server.sign_out("/")}
        >
          <Icon name={icons.log_out}/>
        </button>
      </div>
    </header>
    <main class="flow"><drafts.UnsavedDrafts/>children()</main>
  </div>
  <dialog.ConfirmDialog/>
  <toasts.ToastList/>
}

view NavLink(label: Str, to: Href, icon: icons.Drawing, is_current: Bool) {
  <a href={to} aria-current={if is_current { "page" }}>
    <Icon name={icon}/>{label}
  </a>
}

// Goes around the forms that only a supervisor could save, so that nobody else fills one in.
pub view SupervisorShell(children: view()) in Shell {
  live me = await Server.account.me()

  if @me.is_supervisor { children() } else { <h1>"Only a supervisor can do that."</h1> }
}

pub view FormButtons(save: Str, on.cancel) {
  <div class="row">
    <button class="primary">{save}</button>
    <button
      type="button"
      class="ghost"
      on.click={
        form.reset()
        on.cancel()
      }
    >
      "Cancel"
    </button>
  </div>
}

// An input and its label. If what's typed is refused, Stet puts the reason after the label, inside
// the div.
pub view Field(label: Str, ...input) {<div><label>{label} <input .../></label></div>}
