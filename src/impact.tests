import test_tabs { css }
import server/scenarios
import ../share/curve { curve_of }
import ./lab { open_lab }
import ./main { play }
import ./outcomes
import ./overview
import ./parts { add_part }
import ./plans { Details }
import ./screens { headline, type_points }

with scenarios

test "a supervisor sees which tests a limit would affect, before saving it" with test_tabs {
  play(() => {
    lab = open_lab()
    seat = add_part(lab.admin, "Seat", "10:8 200:8")
    _ = lab.ann.send(Server.plans.add(Details {
      title: "Bump",
      part_id: seat,
      points: curve_of("10:3 20:3"),
    }))

    _ = lab.plan("Gentle", "10:1 200:1")
    _ = lab.plan("Low", "10:3 20:3")
    _ = lab.plan("High", "190:5 200:5")

    tab = lab.admin.open_tab("/parts/{lab.mirror}/edit")
    expect tab.is_visible("No saved test would lose or gain a pass.")
    type_points(tab, "10:2 200:6")
    expect tab.texts(css(".impact strong, .impact li"))
      == ["1 saved test would lose a pass", "Low · Mirror · ann (ann@example.com)"]

    tab.visit("/engineers/{lab.ann_id}/limit")
    type_points(tab, "10:2 200:6")
    expect tab.texts(css(".impact strong, .impact a")) == [
      "2 saved tests would lose a pass",
      "Bump",
      "Low",
      "1 saved test would gain a pass",
      "High",
    ]

    proposal = Proposal { change: :part_limit, id: seat, points: curve_of("10:1 20:1") }
    expect lab.ann.send(Server.impact.of(proposal)) fails e and e.kind is :forbidden
  })
}

test "a supervisor grants just the increase that a test needs" with test_tabs {
  play(() => {
    lab = open_lab()
    id = lab.plan("Pothole", "50:6 80:7")
    expect not lab.ann.open_tab("/tests/{id}").is_visible("Grant an increase")

    tab = lab.admin.open_tab("/tests/{lab.plan("Over the part's limit too", "50:6 80:9")}")
    expect not tab.is_visible("Grant an increase")
    tab.visit("/tests/{id}")
    tab.click("Grant an increase")
    expect tab.value("Reason") == "For Pothole" and tab.value("Strength 2") == "7.00"
    expect tab.texts(css(".impact strong, .impact a"))
      == ["1 saved test would gain a pass", "Pothole"]
    tab.type("Last day", "2027-03-05")
    tab.click("Grant increase")
    expect headline(tab) == "Passes through Mar 5, 2027"
  })
}

test "a pass that comes to rest on an increase isn't previewed or recorded as a change"
    with test_tabs {
  play(() => {
    lab = open_lab(part: "10:8 2000:8", standing: "10:4 2000:4")
    ids = [3, 6, 9].map(level => lab.plan("{level} g", "10:{level} 2000:{level}"))
    tab = lab.admin.open_tab("/engineers/{lab.ann_id}/increase")
    type_points(tab, "10:10 2000:10")
    expect tab.texts(css(".impact strong, .impact a")) == ["1 saved test would gain a pass", "6 g"]
    tab.type("Last day", "2027-03-05")
    tab.type("Reason", "A trial")
    tab.click("Grant increase")

    tab.click("Set limit")
    type_points(tab, "10:2 2000:2")
    expect tab.is_visible("No saved test would lose or gain a pass.")
    tab.click("Save limit")
    expect ids.map(id => headline(lab.ann.open_tab("/tests/{id}")))
      == ["Passes through Mar 5, 2027", "Passes through Mar 5, 2027", "Doesn't pass"]
    march_5 = time.Date.of(2027, 3, 5)
    expect lab.ann.send(Server.overview.everything()).map(row => (row.status, row.pass_ends))
      == [(:refused, none), (:passes_for_now, march_5), (:passes_for_now, march_5)]
    expect lab.ann.send(Server.outcomes.of_plan(ids[0])).map(event => event.cause) == [none]
  })
}
