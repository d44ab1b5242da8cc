import server/access_test { Customer }
import server/scenarios { anonymous }
import server/two_worlds
import ../share/curve { curve_of }
import ./account { joined, own_id, signed_in }
import ./engineers { set_limit_of }
import ./increases { grant_until }
import ./main { play }
import ./parts { add_part }
import ./people { invited }
import ./plans

// This fails if a user can see or change what's another's, or use what's only for staff. It finds
// each export by itself, and what's meant for everyone is listed here.
test "each route keeps users apart" with scenarios {
  set_time_limit(5m)
  access_test.run(play, set_up_users, [
    :shared("/_calls/account/join"),
    :shared("/_calls/reset/*"),
    :shared("/_calls/parts/list"),
    :shared("/_calls/parts/one"),
    :shared("/_calls/changes/of_part"),
    :shared_input("/_calls/overview/of_part", "id"),
    :shared_input("/_calls/plans/*", "part_id"),
  ])
}

// The test above lets a `:shared` route send anything. This one plays a scene twice, changing only
// a secret, and fails if any route then sends an outsider something different. Copy it for each
// thing that your app hides, such as a private title or a bid.
test "only staff can tell what a member's email address is" with scenarios {
  set_time_limit(5m)
  two_worlds.run(play, worlds => {
    (admin, (bo, _)) = (signed_in("admin"), invited("bo"))
    _ = worlds.secretly_either(
      owner: admin,
      outsiders: [bo, anonymous()],
      () => admin.post_call(Server.people.invite("Ann", "ann@example.com", :engineer)),
      () => admin.post_call(Server.people.invite("Ann", "amy@example.com", :engineer)),
    )
  })
}

const only_for_supervisors: List<Text> = [
  "/_calls/people/*", "/_calls/parts/add", "/_calls/parts/update", "/_calls/parts/delete",
  "/_calls/engineers/list", "/_calls/engineers/set_limit", "/_calls/increases/*",
  "/_calls/impact/*",
]

// List what a lower role may use after `except`, so that a route that's added later is refused too.
const only_for_admins = """
  /_calls/people/* except /_calls/people/list /_calls/people/invite /_calls/people/withdraw
  /_calls/people/set_disabled
  """

// This is called for each of two users, on one server. If the test can't make an export work, it
// prints a line to add here, and a release waits for that.
fn set_up_users(name: Str) -> Customer {
  (user, signed_out, admin) = (joined(name), joined("old-{name}"), signed_in("admin"))
  expect signed_out.post("/_calls/sign_out", "").status() == 204
  ((clerk, _), (leaver, leaver_id)) =
    (invited("clerk-{name}", :supervisor), invited("left-{name}", :supervisor))
  set_limit_of(admin, own_id(user), "10:5 100:5")
  grant_until(admin, own_id(user), "50:7 80:7", "2027-03-05")
  part_id = add_part(admin, "Mirror {name.size}", "10:8 100:8")
  details = plans.Details {
    title: "{name}'s sweep",
    part_id,
    points: curve_of("10:1 90:2"),
    notes: "By {name}",
  }

  _ = user.send(Server.plans.add(details))
  Customer {
    people: [user],
    staff: [copy admin, copy clerk],  // They may see every user's data.
    staff_only: only_for_supervisors,
    refused: [(signed_out, "/_calls/account/me"), (clerk, only_for_admins)],
    leavers: [(leaver, admin.new_call(Server.people.set_disabled(leaver_id, true)))],
  }
}
