// Scenes get their users from `signed_in`, and from `invited` in people.tests.
import test_tabs { BrowserTab, open_tab }
import server/scenarios {
  Checkpoint, TestClient, anonymous, as_user, becomes_true, checkpoint, last_as_reply, wait,
}
import ./main { play }
import ./people { invited }

// Returns the code at the end of the link in the newest mail to them.
pub fn mailed_code(name: Str, since: Checkpoint) -> Text {
  to_them: Text = "MAIL {name.lower_ascii()}@example.com"
  expect becomes_true(20s, () => not since.outgoing_calls(to_them).is_empty())
  link = copy last_as_reply(since.outgoing_calls(to_them)).body.lines()[0]
  Text(link.cut('#').1 else panic("the mail starts with a link"))
}

// The settings in `play` add an admin, who is `signed_in("admin")`.
//
// `Server.FILE.NAME(…)` makes the call that the page would. A client's `send` sends it and returns
// the result, or fails as it would on the page. `post_call` returns the whole reply.
pub fn signed_in(name: Str) -> TestClient {
  signing_in = Server.account.sign_in("{name}@example.com", "a-password")
  as_user(name).with_login(anonymous().post_call(signing_in))
}

pub fn own_id(person: TestClient) -> Text { person.send(Server.account.me()).id }

pub fn sign_in_by_form(tab: BrowserTab, name: Str, password: Str) {
  tab.type("Email", "{name}@example.com")
  tab.type("Password", password)
  tab.click("Sign in")
}

test "signing in takes the right password, which its owner can change" with scenarios, test_tabs {
  play(() => {
    (_, tab) = (invited("ann"), open_tab("/"))
    expect tab.is_visible("Check a vibration test before it wrecks a prototype.")
    sign_in_by_form(tab, "ann", "a-wrong-one")
    expect tab.is_visible("Those details don't match an account.")
    sign_in_by_form(tab, "ann", "a-password")
    tab.visit("/account")
    tab.type("Current password", "a-password")
    tab.type("New password", "another-password")
    tab.click("Change password")
    expect tab.is_visible("Your password has been changed.")
  })
}

test "a visitor is told to ask for an invitation, and can't join without one"
    with scenarios, test_tabs {
  play(() => {
    (tab, since) = (open_tab("/"), checkpoint())
    expect tab.is_visible("New to the lab? Ask a supervisor to invite you.")
    expect not tab.is_visible("Create an account")

    // It's written out, since `Server.account.join` would follow a change to the fields.
    fields = `"name": "Eve", "email": "eve@example.com", "password": "a-password"`
    code = each("", `, "code": "123456"`)
    reply = anonymous().post("/_calls/account/join", "\{{fields}{code}}")
    expect reply.status() == 403 and reply.contains("You need an invitation to join.")
    wait(1m)
    expect since.outgoing_calls("MAIL eve@example.com").is_empty()
    expect anonymous().send(Server.account.sign_in("eve@example.com", "a-password")) fails _
  })
}
