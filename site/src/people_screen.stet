// The supervisors' list of accounts. For anyone else the query is refused, and they get the error
// page.
import avatar { Avatar }
import widgets/toasts
import ../../src/account
import ../../src/people { Person }
import ../../src/roles { Role }
import ./direction { Isolated }
import ./layout { Field, Shell }

view PeopleScreen() at "/people" in Shell {
  live everyone = await Server.people.list()
  live me = await Server.account.me()
  live is_admin = @me.role is :admin

  <title>"People"</title>
  <header>
    <hgroup>
      <h1>"People"</h1>
      <p>"Engineers plan tests, supervisors also set limits, and admins also give out roles."</p>
    </hgroup>
  </header>
  <div class="bench">
    <ul class="list">
      for person in @everyone { <PersonRow person={person} is_admin={@is_admin}/> }
    </ul>
    <InviteForm is_admin={@is_admin}/>
  </div>
}

view InviteForm(is_admin: Bool) {
  <form
    class="card"
    on.submit={
      _ = await Server.people.invite(form)
      form.reset()
      toasts.show("They'll get a link by email.", kind: :success)
    }
  >
    <h2>"Invite someone"</h2>
    <Field label="Their name" name="name" required autocomplete="off"/>
    <Field label="Their email" name="email" type="email" required autocomplete="off"/>
    <label>
      "Their role"
      <select name="role">
        for role in Role.all.filter(it => is_admin or it is :engineer) key role {
          <option value={role}>{role.name}</option>
        }
      </select>
    </label>
    if is_admin {
      <p class="muted">"An admin can demote or disable any other admin, including you."</p>
    }
    <button class="primary">"Invite"</button>
  </form>
}

view PersonRow(person: Person, is_admin: Bool) {
  <li tabindex="-1">
    <Avatar name={person.name}/>
    <div>
      <a href="/engineers/{person.id}"><Isolated text={person.name}/></a>
      <small>"{person.email} · {person.role.name}"</small>
    </div>
    if person.is_invited { <span class="badge">"Invited"</span> }
    if person.is_disabled { <span class="badge warning">"Disabled"</span> }
    if person.may_change { <PersonButtons person={person} is_admin={is_admin}/> }
  </li>
}

view PersonButtons(person: Person, is_admin: Bool) {
  <span class="row">
    for role in Role.all.filter(it => is_admin and it != person.role) key role {
      <button
        class="small"
        aria-label="Make {person.email} {role.name}"
        on.click={await Server.people.set_role(person.id, role)}
      >
        "Make {role.name}"
      </button>
    }
    verb = if person.is_disabled { "Enable" } else { "Disable" }
    <button
      class="small"
      aria-label="{verb} {person.email}"
      on.click={await Server.people.set_disabled(person.id, not person.is_disabled)}
    >
      {verb}
    </button>
    if person.is_invited {
      <button
        class="small"
        aria-label="Delete {person.email}"
        on.click={await Server.people.withdraw(person.id)}
      >
        "Delete"
      </button>
    }
  </span>
}
