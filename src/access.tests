import calls { Edit, Seen }
import time
import server/access_test { Customer }
import server/request_search
import server/scenarios { Reply, TestClient, anonymous }
import server/two_worlds
import ../share/curve { curve_of }
import ./account { own_id, signed_in }
import ./engineers { limit_edit, set_limit_of }
import ./impact
import ./increases { grant_until, increase_ids }
import ./lab { Lab, open_lab }
import ./main { play }
import ./overview
import ./parts { add_part, set_part_limit }
import ./people { invited, invited_as }
import ./plans

// This fails if a user can see or change what's another's, or use what's only for staff. It finds
// each export by itself, and what's meant for everyone is listed here. It notes that
// account/addresses shows an engineer nothing, which is right.
test "each route keeps users apart" with scenarios {
  set_time_limit(5m)
  access_test.run(play, set_up_users, [
    :shared("/_calls/account/join"),
    :shared("/_calls/reset/*"),
    :shared("/_calls/parts/list"),
    :shared("/_calls/parts/one"),
    :shared("/_calls/changes/of_part"),
    :shared_input("/_calls/plans/*", "part_id"),
  ])
}

// This sends generated requests as everyone, moves the clock and restarts the server.
test "no request breaks a rule, or gets a 500" (seed: request_search.Seed) with scenarios {
  set_time_limit(5m)

  // A call to join is always refused, and the search can't follow a mailed link. people.tests
  // searches with those links.
  request_search.run(play, seed, set_up_users, except: [
    "POST /_calls/account/join",
    "POST /_calls/reset/set_password",
  ])
}

// The first test lets a `:shared` route send anything. These play a scene twice, changing only a
// secret, and fail if any route then sends an outsider something different.
test "only a supervisor can tell what someone's email address is" with scenarios {
  set_time_limit(5m)
  two_worlds.run(play, worlds => {
    lab = open_lab()
    _ = worlds.secretly_either(
      owner: lab.admin,
      outsiders: [lab.ann, anonymous()],
      () => lab.admin.post_call(Server.people.invite("Bo", "bo@example.com", :engineer)),
      () => lab.admin.post_call(Server.people.invite("Bo", "bob@example.com", :engineer)),
    )
    write_a_test(lab)
  })
}

test "an engineer can't tell the address of a supervisor who is in their histories" with scenarios {
  set_time_limit(5m)

  // Ann would repeat Sue's own sign-in, which has her address and her password.
  two_worlds.run(play, except: ["POST /_calls/account/sign_in"], worlds => {
    lab = open_lab()
    _ = lab.plan("Hard", "20:6 80:6")
    _ = worlds.secretly_either(
      owner: lab.admin,
      outsiders: [lab.ann, anonymous()],
      () => change_every_limit(lab, invited_as("Sue", "sue", :supervisor).0),
      () => change_every_limit(lab, invited_as("Sue", "boss", :supervisor).0),
    )
    write_a_test(lab)
  })
}

fn change_every_limit(lab: Lab, supervisor: TestClient) -> Reply {
  set_limit_of(supervisor, lab.ann_id, "10:5 200:5")
  set_part_limit(supervisor, lab.mirror, "10:7 200:7")
  allow(supervisor, lab.ann_id, "10:9 90:9", is_increase: true)
}

test "an engineer can't tell what's in another's test" with scenarios {
  set_time_limit(5m)
  two_worlds.run(play, worlds => {
    (lab, (bo, bo_id)) = (open_lab(), invited("bo"))
    set_limit_of(lab.admin, bo_id, "10:4 200:4")
    _ = worlds.secretly_either(
      owner: bo,
      outsiders: [lab.ann, anonymous()],
      () => bo.post_call(Server.plans.add(lab.details("Gentle", "10:1 20:1"))),
      () => bo.post_call(Server.plans.add(lab.details("Wild", "10:9 90:9"))),
    )
    write_a_test(lab)
  })
}

test "an engineer can't tell what another's limit is, or how it has been raised" with scenarios {
  set_time_limit(5m)
  is_increase = each(false, true)
  two_worlds.run(play, worlds => {
    (lab, (_, bo_id)) = (open_lab(), invited("bo"))
    _ = worlds.secretly_either(
      owner: lab.admin,
      outsiders: [lab.ann, anonymous()],
      () => allow(lab.admin, bo_id, "10:1 20:1", is_increase),
      () => allow(lab.admin, bo_id, "10:9 90:9", is_increase),
    )
    write_a_test(lab)
  })
}

test "an engineer can't tell whether another has a test, a limit or an increase" with scenarios {
  set_time_limit(5m)
  secret = each("test", "limit", "increase")
  two_worlds.run(play, worlds => {
    (lab, (bo, bo_id)) = (open_lab(), invited("bo"))
    _ = worlds.secretly(
      owner: if secret == "test" { copy bo } else { copy lab.admin },
      outsiders: [lab.ann, anonymous()],
      () => if secret == "test" {
        bo.post_call(Server.plans.add(lab.details("Gentle", "10:1 20:1")))
      } else {
        allow(lab.admin, bo_id, "10:9 90:9", is_increase: secret == "increase")
      },
    )
    write_a_test(lab)
  })
}

test "an engineer can't tell whose limit theirs was copied from, or that it was" with scenarios {
  set_time_limit(5m)
  two_worlds.run(play, worlds => {
    (lab, (_, bo_id)) = (open_lab(), invited("bo"))
    (was, points) = (curve_of("10:4 200:4"), "10:5 200:5")
    set_limit_of(lab.admin, bo_id, points)
    (copied, typed) = (limit_edit(was, points, copy_from: bo_id), limit_edit(was, points))
    _ = worlds.secretly_either(
      owner: lab.admin,
      outsiders: [lab.ann, anonymous()],
      () => lab.admin.post_call(Server.engineers.set_limit(lab.ann_id, copied)),
      () => lab.admin.post_call(Server.engineers.set_limit(lab.ann_id, typed)),
    )
    write_a_test(lab)
  })
}

fn allow(supervisor: TestClient, id: Str, limit: Str, is_increase: Bool) -> Reply {
  if is_increase {
    grant = increases.Grant {
      points: curve_of(limit),
      last_day: time.Date.of(2027, 3, 5) else never,
      reason: "For {limit}",
    }

    return supervisor.post_call(Server.increases.grant(id, grant))
  }

  supervisor.post_call(Server.engineers.set_limit(id, limit_edit(none, limit)))
}

// Ann makes the calls whose arguments two_worlds can't make up.
fn write_a_test(lab: Lab) {
  id = lab.plan("Sweep", "20:3 80:3")
  (first, second) = (lab.details("Sweep", "20:3 80:3"), lab.details("Wild", "20:6 80:6"))
  _ = lab.ann.send(Server.plans.update(id, Edit.of(first, second)))
  lab.ann.send(Server.plans.delete(Seen.of(plans.Written { id, details: second })))
}

const only_for_supervisors: List<Text> = [
  "/_calls/people/*", "/_calls/parts/add", "/_calls/parts/update", "/_calls/parts/delete",
  "/_calls/engineers/list", "/_calls/engineers/set_limit", "/_calls/increases/*",
  "/_calls/impact/*",
]

// List what a lower role may use after `except`, so that a route that's added later is refused too.
const only_for_admins = """
  /_calls/people/* except /_calls/people/list /_calls/people/invite /_calls/people/withdraw
  /_calls/people/set_disabled
  """

// This is called for each of two users, on one server. If the test can't make an export work, it
// prints a line to add here, and a release waits for that.
fn set_up_users(name: Str) -> Customer {
  (user, signed_out, admin) = (invited(name).0, invited("old-{name}").0, signed_in("admin"))
  expect signed_out.post("/_calls/sign_out", "").status() == 204
  ((clerk, _), (leaver, leaver_id)) =
    (invited("clerk-{name}", :supervisor), invited("left-{name}", :supervisor))
  set_up_work(name, admin, user)
  send_one_offs(name, admin)
  Customer {
    people: [user],
    staff: [copy admin, copy clerk],  // They may see every user's data.
    staff_only: only_for_supervisors,
    refused: [(signed_out, "/_calls/account/me"), (clerk, only_for_admins)],
    leavers: [(leaver, admin.new_call(Server.people.set_disabled(leaver_id, true)))],
  }
}

// Saves one of everything for an engineer, and makes the calls that are hard to hit by chance.
fn set_up_work(name: Str, admin: TestClient, engineer: TestClient) {
  id = own_id(engineer)
  grant_until(admin, id, "50:7 80:7", "2027-03-05")

  // Everyone sees the parts, so they don't have the engineer's name in them.
  number = name.bytes.sum(byte => Int(byte))
  part_id = add_part(admin, "Mirror {number}", "10:8 100:8")

  first = plans.Details { title: "{name}'s sweep", part_id, points: curve_of("10:1 90:2") }
  plan_id = engineer.send(Server.plans.add(first))
  _ = engineer.send(Server.plans.update(plan_id, Edit.of(first, plans.Details {
    ..first,
    notes: "By {name}",
  })))

  spare = plans.Written { id: engineer.send(Server.plans.add(first)), details: first }
  engineer.send(Server.plans.delete(Seen.of(spare)))
  _ = engineer.send(Server.overview.of_part(part_id))
  for change in [impact.Change.standing_limit, impact.Change.increase] {
    _ = admin.send(Server.impact.of(impact.Proposal { change, id, points: curve_of("10:3 90:3") }))
  }

  set_limit_of(admin, id, "10:5 100:5")
}

// Each of these works only once. They come last, so that everyone else can try them first.
fn send_one_offs(name: Str, admin: TestClient) {
  guest_id = admin.send(Server.people.invite("guest-{name}", "guest-{name}@example.com", :engineer))
  for day in ["2027-03-05", "2027-03-09"] { grant_until(admin, guest_id, "50:7 80:7", day) }
  spare = add_part(admin, "Spare", "10:8 100:8")
  deletion = Server.parts.delete(Seen.of(admin.send(Server.parts.one(spare))))
  admin.send(Server.increases.withdraw(guest_id, increase_ids(admin, guest_id)[0]))
  admin.send(Server.people.withdraw(guest_id))
  admin.send(deletion)
}
