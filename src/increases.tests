import test_tabs { BrowserTab, css }
import server/scenarios { TestClient, kill, start, wait }
import ../share/curve { curve_of }
import ./account { own_id, signed_in }
import ./changes
import ./engineers { set_limit_of }
import ./main { play, play_in }
import ./people { invited }
import ./screens { type_points }

with scenarios

pub fn grant_until(
  supervisor: TestClient,
  id: Str,
  points: Str,
  last_day: Str,
  reason: Reason = "Rough road trial",
) {
  day = time.Date.parse(last_day) else panic("that isn't a date")
  granted = Grant { points: curve_of(points), last_day: day, reason }
  supervisor.send(Server.increases.grant(id, granted))
}

pub fn increase_ids(person: TestClient, id: Str) -> List<Text> {
  person.send(Server.engineers.one(id)).allowance.increases.map(increase => increase.id)
}

test "an increase lasts through its last day in the lab's time zone, even across a restart" {
  play_in("JST-9", () => {
    (admin, (ann, id)) = (signed_in("admin"), invited("ann"))
    grant_until(admin, id, "10:9 100:9", "2027-03-01")

    // It's just after 18:00 in the lab.
    wait(5h + 58m)
    kill()
    start([])
    expect increase_ids(ann, id).size == 1
    wait(2m)
    expect increase_ids(ann, id).is_empty()
  })
}

test "an increase ends at midnight in the farthest zones, and on a day when the clocks change" {
  (zone, last_day, midnight) = each(
    ("LINT-14", "2027-03-01", "2027-03-01T10:00:00Z"),
    ("AOE12", "2027-02-28", "2027-03-01T12:00:00Z"),
    ("EST5EDT,M3.1.2,M11.1.0", "2027-03-02", "2027-03-03T04:00:00Z"),
  )

  play_in(zone, () => {
    (admin, (ann, id)) = (signed_in("admin"), invited("ann"))
    grant_until(admin, id, "10:9 100:9", last_day)
    wait((time.parse(midnight) else never) - Clock.now() - 5s)
    expect increase_ids(ann, id).size == 1
    wait(10s)
    expect increase_ids(ann, id).is_empty()
  })
}

test "a year from a leap day is the end of February" {
  leap_day = time.Date.of(2028, 2, 29) else never
  expect check_last_day(time.Date.of(2029, 2, 28) else never, leap_day) succeeds
  expect check_last_day(time.Date.of(2029, 3, 1) else never, leap_day) fails _
}

test "an increase's last day is from today to a year from now" {
  play(() => {
    (admin, (_, id)) = (signed_in("admin"), invited("ann"))
    expect grant_until(admin, id, "10:9 100:9", "2027-02-28") fails e
      and e.message == "That day has already passed."
    expect grant_until(admin, id, "10:9 100:9", each("2028-03-02", "9999-12-31")) fails e
      and e.message.starts_with("An increase lasts a year at most.")
    grant_until(admin, id, "10:9 100:9", "2028-03-01")
  })
}

test "an increase has to raise the limit somewhere, or widen it" {
  play(() => {
    (admin, (_, id)) = (signed_in("admin"), invited("ann"))
    set_limit_of(admin, id, "10:5 100:5")
    expect grant_until(admin, id, "10:5 100:4", "2027-03-05") fails e
      and e.message.contains("nowhere above")
    grant_until(admin, id, each("10:5.01 100:4", "10:1 200:1"), "2027-03-05")
  })
}

test "nobody grants or withdraws their own increase" {
  play(() => {
    (admin, (person, id)) =
      (signed_in("admin"), invited("ann", each(:engineer, :supervisor, :admin)))
    expect grant_until(person, id, "10:9 100:9", "2027-03-05") fails e and e.kind is :forbidden
    grant_until(admin, id, "10:9 100:9", "2027-03-05")
    expect increase_ids(admin, own_id(admin)).is_empty()

    withdrawal = Server.increases.withdraw(id, increase_ids(person, id)[0])
    expect person.send(withdrawal) fails e and e.kind is :forbidden
    admin.send(withdrawal)
    expect increase_ids(person, id).is_empty()
    expect admin.send(withdrawal) fails e and e.message == "That increase has already ended."
  })
}

test "a supervisor grants an increase once, whatever the network does, and withdraws it"
    with test_tabs {
  play(() => {
    (admin, (ann, id)) = (signed_in("admin"), invited("ann"))
    set_limit_of(admin, id, "10:2 100:2")
    tab = admin.open_tab("/engineers/{id}")
    tab.click("Grant an increase")
    type_points(tab, "40:5 60:6.5")
    tab.type("Last day", "2027-03-05")
    tab.type("Reason", "Pothole trial")
    tab.set_network(each(:ok, :lost_request(1), :lost_reply(1), :repeat(5s)))
    tab.click("Grant increase")
    wait(45s)

    theirs = ann.open_tab("/engineers/{id}")
    expect theirs.texts(css(".increases strong"))
      == ["Up to 6.50 g at 40–60 Hz, through Mar 5, 2027"]
    expect theirs.is_visible("Pothole trial · granted by Admin")
    expect theirs.texts(css(".legend li")) == ["Engineer's limit", "Increase through Mar 5"]
    expect not theirs.is_visible("Withdraw") and not theirs.is_visible("Grant an increase")
    expect admin.open_tab("/engineers").is_visible("Through Mar 5, 2027")

    tab.click("Withdraw Pothole trial")
    tab.click("Withdraw it")
    expect tab.is_visible("None is in force.")
  })
}

test "an engineer's chart shades the higher of their limit and their increase" with test_tabs {
  play(() => {
    (admin, (ann, id)) = (signed_in("admin"), invited("ann"))
    set_limit_of(admin, id, "100:2 600:2")
    grant_until(admin, id, "350:7 600:7", "2027-03-05")

    // The chart is 1000 units each way, for 90 to 610 Hz and 0 to 8 g.
    expect ann.open_tab("/engineers/{id}").attribute(css(".allowed"), "points")
      == "0.0,1000.0 19.2,1000.0 19.2,750.0 500.0,750.0 500.0,125.0 980.8,125.0 980.8,1000.0 1000.0,1000.0 0.0,1000.0"
  })
}

test "the list of engineers has the last of their increases, and nobody who has left"
    with test_tabs {
  play(() => {
    (admin, ann_id, bo_id) = (signed_in("admin"), invited("ann").1, invited("bo").1)
    for day in ["2027-03-05", "2027-03-20", "2027-03-09"] {
      grant_until(admin, ann_id, "10:9 100:9", day)
    }

    admin.send(Server.people.set_disabled(bo_id, true))
    tab = admin.open_tab("/engineers")
    expect tab.texts(css("tbody a, tbody .badge")) == ["Admin", "ann", "Through Mar 20, 2027"]
  })
}

// ## How many someone may have

pub const too_many = "An engineer can have at most 20 increases at once. Withdraw one first."

fn form_for_another(supervisor: TestClient, id: Str) -> BrowserTab {
  tab = supervisor.open_tab("/engineers/{id}/increase")
  type_points(tab, "40:25 60:26.5")
  tab.type("Last day", "2027-03-08")
  tab.type("Reason", "Pothole trial")
  tab
}

test "a 21st increase is refused and keeps its form, until one has ended or been withdrawn"
    with test_tabs {
  set_time_limit(2m)
  play(() => {
    (admin, sue, (ann, id)) = (signed_in("admin"), invited("sue", :supervisor).0, invited("ann"))
    for i in 0..19 {
      grant_until(admin, id, "10:25 100:25", if i == 0 { "2027-03-01" } else { "2027-03-20" })
    }

    tabs = [admin, sue].map(supervisor => form_for_another(supervisor, id))
    for tab in tabs { tab.set_network(:late_request(2s)) }
    for tab in tabs { tab.click("Grant increase") }
    wait(10s)
    [refused] = tabs.filter(tab => tab.is_visible(too_many)) else panic("just one is refused")
    expect ["Strength 2", "Last day", "Reason"].map(field => refused.value(field))
      == ["26.5", "2027-03-08", "Pothole trial"]
    expect increase_ids(ann, id).size == 20 and ann.send(Server.changes.of_engineer(id)).size == 20
    grant_until(admin, invited("bo").1, "10:25 100:25", "2027-03-08")

    refused.set_network(:ok)
    wait((time.parse("2027-03-02T00:00:01Z") else never) - Clock.now())
    refused.click("Grant increase")
    expect refused.count(css(".increases > li")) == 20
    expect grant_until(admin, id, "10:25 100:25", "2027-03-08") fails e and e.message == too_many
    admin.send(Server.increases.withdraw(id, increase_ids(ann, id)[0]))
    grant_until(admin, id, "10:25 100:25", "2027-03-08")
  })
}

test "the refusal isn't hidden behind the chart, which is tall with 20 increases" with test_tabs {
  set_time_limit(2m)
  play(() => {
    (admin, (_, id)) = (signed_in("admin"), invited("ann"))
    for _ in 0..20 { grant_until(admin, id, "log 10:25 100:25", "2027-03-20") }
    tab = form_for_another(admin, id)
    tab.click("Grant increase")
    expect not tab.bounding_box(css(".form-error", text: too_many))
      .overlaps(tab.bounding_box(css(".editor > :nth-child(2)")))
  })
}
