// The page. Each screen is a view with an address. To add one, write it in a file of its own and
// import that file here.
import calls { CallError }
import site
import ./layout { Layout, Lobby }
import ./account_screen
import ./engineer_screen
import ./engineers_screen
import ./increase_editor
import ./limit_editor
import ./old_drafts
import ./part_editor
import ./part_screen
import ./parts_screen
import ./people_screen
import ./plan_editor
import ./plan_screen
import ./plans_screen
import ./reset_screens
import ./sign_in { SignInForm }

// A lab's computers are shared, so what someone hasn't saved goes when they sign out.
const config = site.Config { erase_unsent_at_sign_out: true }

// Stet reads the kept forms before it draws anything, so a task would be too late for this.
var _upgraded = old_drafts.upgrade_all()

// This takes a screen's place if there's no such address, or if a query that the screen awaits is
// refused.
view ErrorPage(error: CallError) at else in Layout {
  <Lobby>
    // If a session has just ended, the layout is already offering a sign-in.
    if error.kind is :signed_out and not Server.session_ended {
      <SignInForm/>
    } else {
      <div class="card stack">
        <h1>{error.message}</h1>
        <a href="/">"Back to the tests"</a>
      </div>
    }
  </Lobby>
}
