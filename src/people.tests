import test_tabs { open_tab }
import server/scenarios { TestClient, anonymous, checkpoint, kill, start, wait }
import ./account { mailed_code, signed_in }
import ./engineers { set_limit_of }
import ./increases { grant_until }
import ./main { play }
import ./people
import ./reset
import ./roles { Role }

// Returns someone whom the admin has invited, and their account's id.
pub fn invited(name: Str, role: Role = :engineer) -> (TestClient, Text) {
  invited_as(name, mailbox: name, role: role)
}

// The same, where their address is `mailbox` at example.com.
pub fn invited_as(name: Str, mailbox: Str, role: Role = :engineer) -> (TestClient, Text) {
  (admin, since) = (signed_in("admin"), checkpoint())
  id = admin.send(Server.people.invite(name, "{mailbox}@example.com", role))
  anonymous().send(Server.reset.set_password(mailed_code(mailbox, since), "a-password"))
  (signed_in(mailbox), id)
}

fn id_of(staff: TestClient, name: Str) -> Text {
  everyone = staff.send(Server.people.list())
  copy (everyone.first_where(it => it.email == "{name}@example.com") else panic("not listed")).id
}

test "an admin invites a supervisor, demotes them, and disables them" with scenarios, test_tabs {
  play(() => {
    (office, since) = (signed_in("admin").open_tab("/account"), checkpoint())
    office.click("People")
    office.type("Their name", "ann")
    office.type("Their email", "ann@example.com")
    office.type("Their role", "supervisor")
    office.click("Invite")
    anonymous().send(Server.reset.set_password(mailed_code("ann", since), "a-password"))

    ann = signed_in("ann")
    expect ann.send(Server.people.list()).size == 2
    office.click("Make ann@example.com engineer")
    expect ann.send(Server.people.list()) fails e and e.kind is :forbidden
    office.click("Disable ann@example.com")
    expect ann.send(Server.people.list()) fails e and e.kind is :signed_out
  })
}

test "a supervisor can't give a role, or change their equals or an admin" with scenarios {
  play(() => {
    ((ann, _), _) = (invited("ann", :supervisor), invited("bo", :supervisor))
    inviting = Server.people.invite("cy", "cy@example.com", :supervisor)
    expect ann.send(inviting) fails e and e.kind is :forbidden
    for person in ann.send(Server.people.list()) {
      expect ann.send(Server.people.set_disabled(person.id, true)) fails e and e.kind is :forbidden
    }
  })
}

test "an admin can disable another, even the first, but not themselves" with scenarios {
  play(() => {
    ((ann, ann_id), first) = (invited("ann", :admin), signed_in("admin"))
    ann.send(Server.people.set_disabled(id_of(ann, "admin"), true))
    expect first.send(Server.people.list()) fails e and e.kind is :signed_out
    expect ann.send(Server.people.set_disabled(ann_id, true)) fails e and e.kind is :forbidden
  })
}

// ## Invitations against a model
// The request search can't read a mail, so it never gets a password set. This does.

type Step = invite | ask_for_link | use_link | use_older_link | withdraw | give_limits | restart
type Steps = List<Step> where it.size <= 12

// `codes` has those that were mailed to Cy, and only the last one can work.
type Guest {
  id: Text? = none,
  has_joined: Bool = false,
  has_limits: Bool = false,
  codes: List<Text> = [],
  has_good_code: Bool = false,
}

fn Guest.take_step(edit self, step: Step, admin: TestClient, password: Str) {
  since = checkpoint()
  match step {
    :invite => {
      inviting = Server.people.invite("cy", "cy@example.com", :engineer)
      if @has_joined {
        expect admin.post_call(inviting).status() == 409
        return
      }

      id = admin.send(inviting)
      expect id == (@id else id)
      (@id, @has_good_code) = (id, true)
      @codes.push(mailed_code("cy", since))
    }
    :ask_for_link => if @has_joined {
      wait(1h)  // Links are rationed.
      anonymous().send(Server.reset.send_link("cy@example.com"))
      @has_good_code = true
      @codes.push(mailed_code("cy", since))
    }
    :use_link => if @codes.last() is some(code) {
      expect sets_password(code, password) == @has_good_code
      if @has_good_code {
        anonymous().send(Server.account.sign_in("cy@example.com", password))
        (@has_joined, @has_good_code) = (true, false)
      }
    }
    :use_older_link => if @codes.size > 1 {
      expect not sets_password(@codes[@codes.size - 2], password)
    }
    :withdraw => if copy @id is some(id) {
      status = admin.post_call(Server.people.withdraw(id)).status()
      expect status == if @has_joined { 409 } else { 200 }
      if not @has_joined { self = Guest { codes: @codes } }
    }
    :give_limits => if @id is some(id) and not @has_limits {
      set_limit_of(admin, id, "10:4 200:4")
      grant_until(admin, id, "10:9 100:9", "2027-03-20")
      @has_limits = true
    }
    :restart => {
      kill()
      start([])
    }
  }
}

fn sets_password(code: Str, password: Str) -> Bool {
  anonymous().send(Server.reset.set_password(code, password)) catch e {
    expect e.code == "bad-link"
    return false
  }

  true
}

test "a link works once, and only someone who hasn't used theirs is withdrawn" (steps: Steps)
    with scenarios {
  set_time_limit(2m)
  play(() => {
    admin = signed_in("admin")
    var guest = Guest {}
    for i, step in [Step.invite] + steps {
      guest.take_step(step, admin, "shaken-not-stirred-{i}")
      listed = admin.send(Server.engineers.list()).first_where(it => it.who.name == "cy")
      expect listed?.id == guest.id
      expect (listed?.allowance.curves().size else 0) == if guest.has_limits { 2 } else { 0 }
    }
  })
}
