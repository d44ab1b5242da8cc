import test_tabs { BrowserTab, css }
import server/scenarios { TestClient, anonymous }
import ../share/curve { curve_of }
import ./account { joined, signed_in }
import ./main { play }

with scenarios

pub fn add_part(supervisor: TestClient, name: Title, limit: Str) -> Text {
  supervisor.send(Server.parts.add(Details { name, limit: curve_of(limit) }))
}

// Types points such as "10:2 50:4.5" into a form, and adds rows for them if it has to.
pub fn type_points(tab: BrowserTab, points: Str) {
  for i, point in points.words().list() {
    (hertz, strength) = point.cut(':')
    if i >= tab.count(css(".points li")) { tab.click("Add a point") }
    tab.type("Frequency {i + 1}", hertz)
    tab.type("Strength {i + 1}", strength else "")
  }
}

test "only a supervisor adds a part, and only the lab's people see it" {
  play(() => {
    (admin, ann) = (signed_in("admin"), joined("ann"))
    _ = add_part(admin, "Mirror", "10:5 100:5")
    expect add_part(ann, "Seat", "10:5 100:5") fails e and e.kind is :forbidden
    expect ann.send(Server.parts.list()).map(part => part.details.name) == ["Mirror"]
    expect anonymous().send(Server.parts.list()) fails e and e.kind is :signed_out
  })
}

test "two parts can't have the same name, however it's spelled" {
  play(() => {
    admin = signed_in("admin")
    _ = add_part(admin, "Door mirror", "10:5 100:5")
    expect add_part(admin, " door  MIRROR", "10:9 100:9") fails e
      and e.message == "Another part already has that name."
  })
}

test "a supervisor adds a part, after being told of each mistake" with test_tabs {
  play(() => {
    tab = signed_in("admin").open_tab("/parts")
    expect tab.is_visible("There are no parts yet.")
    tab.click("Add a part")
    tab.type("Name", "Mirror")
    type_points(tab, "10:2 200:1001 50.5:3")
    tab.click("Save part")
    expect tab.is_visible("Enter 0 to 1,000 g.")
    type_points(tab, "10:2 200:6.25")
    tab.click("Save part")
    expect tab.has_text(css("form"), "Each frequency has to be higher than the one before it.")
    type_points(tab, "10:2 20:6.25")
    tab.click("Save part")
    tab.visit("/parts")
    expect tab.texts(css("tbody td")) == ["Mirror", "10–50.5 Hz", "6.25 g"]
  })
}

test "a part's chart draws its limit to scale, and reads it off at the pointer" with test_tabs {
  play(() => {
    id = add_part(signed_in("admin"), "Mirror", "100:2 350:7 600:4")
    tab = joined("ann").open_tab("/parts/{id}")
    expect tab.texts(css(".points-table td")) == ["100.0", "2.00", "350.0", "7.00", "600.0", "4.00"]

    // The chart is 1000 units each way, for 90 to 610 Hz and 0 to 8 g.
    expect tab.texts(css(".frequencies span")) == ["100", "200", "300", "400", "500", "600"]
    expect tab.texts(css(".strengths span")).last() == "8"
    expect tab.attribute(css(".part polyline"), "points") == "19.2,750.0 500.0,125.0 980.8,500.0"
    tab.hover(css(".chart svg"))
    expect tab.is_visible("At 350 Hz") and tab.texts(css(".legend b")) == ["7.00 g"]
  })
}
