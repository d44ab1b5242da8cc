import test_tabs { css }
import server/scenarios { TestClient, anonymous }
import ../share/curve { curve_of }
import ./account { signed_in }
import ./main { play }
import ./people { invited }
import ./screens { type_points }

with scenarios

pub fn add_part(supervisor: TestClient, name: Title, limit: Str) -> Text {
  supervisor.send(Server.parts.add(Details { name, notes: "A prototype", limit: curve_of(limit) }))
}

pub fn set_part_limit(supervisor: TestClient, id: Str, limit: Str) {
  saved = supervisor.send(Server.parts.one(id)).details
  changed = Details { ..saved, limit: curve_of(limit) }
  _ = supervisor.send(Server.parts.update(id, Edit.of(saved, changed)))
}

test "an engineer is offered no way to change a part, and is refused if they try" with test_tabs {
  play(() => {
    (ann, id) = (invited("ann").0, add_part(signed_in("admin"), "Mirror", "10:5 100:5"))
    expect set_part_limit(ann, id, "10:9 100:9") fails e and e.kind is :forbidden
    seen = Seen.of(ann.send(Server.parts.one(id)))
    expect ann.send(Server.parts.delete(seen)) fails e and e.kind is :forbidden

    tab = ann.open_tab("/parts/{id}")
    expect not tab.is_visible("Edit part") and not tab.is_visible("Delete")
    tab.visit("/parts/{id}/edit")
    expect tab.is_visible("Only a supervisor can do that.")
  })
}

test "a form that's out of date doesn't undo another supervisor's lowering" with test_tabs {
  play(() => {
    admin = signed_in("admin")
    id = add_part(admin, "Mirror", "10:5 100:5")
    stale = admin.send(Server.parts.one(id)).details
    tab = admin.open_tab("/parts/{id}/edit")
    type_points(tab, "10:6")
    expect tab.texts(css(".legend li")) == ["Before this change", "Part's limit"]

    set_part_limit(invited("sue", :supervisor).0, id, "10:5 100:2")
    tab.click("Save part")
    expect tab.has_text(css("form"), "while you were editing")
    renaming = Edit.of(stale, Details { ..stale, name: "Wing mirror" })
    expect admin.send(Server.parts.update(id, renaming)) fails e and e.code == "changed_elsewhere"
    expect admin.send(Server.parts.one(id)).details.limit == curve_of("10:5 100:2")
  })
}

test "a supervisor inserts and removes points, and then deletes the part" with test_tabs {
  play(() => {
    admin = signed_in("admin")
    tab = admin.open_tab("/parts/{add_part(admin, "Mirror", "10:5 100:5 200:1")}")
    tab.click("Edit part")
    tab.click("Insert a point after point 1")
    type_points(tab, "10:5 50:2")
    tab.click("Remove point 3")
    tab.click("Save part")
    expect tab.texts(css(".points-table td")) == ["10.0", "5.00", "50.0", "2.00", "200.0", "1.00"]

    tab.click("Delete")
    tab.click("Delete part")
    expect tab.is_visible("There are no parts yet.")
  })
}

test "only a supervisor adds a part, and only the lab's people see it" {
  play(() => {
    (admin, ann) = (signed_in("admin"), invited("ann").0)
    _ = add_part(admin, "Mirror", "10:5 100:5")
    expect add_part(ann, "Seat", "10:5 100:5") fails e and e.kind is :forbidden
    expect ann.send(Server.parts.list()).map(part => part.details.name) == ["Mirror"]
    expect anonymous().send(Server.parts.list()) fails e and e.kind is :signed_out
  })
}

test "two parts can't have the same name, however it's spelled" {
  play(() => {
    admin = signed_in("admin")
    _ = add_part(admin, "Door mirror", "10:5 100:5")
    expect add_part(admin, each(" door  MIRROR", "Door\u{a0}mirror"), "10:9 100:9") fails e
      and e.message == "Another part already has that name."
  })
}

test "a supervisor adds a part, after being told of each mistake" with test_tabs {
  play(() => {
    tab = signed_in("admin").open_tab("/parts")
    expect tab.is_visible("There are no parts yet.")
    tab.click("Add a part")
    tab.type("Name", "Mirror")
    type_points(tab, "10:2 200:1001 50.5:3")
    tab.click("Save part")
    expect tab.is_visible("Enter 0 to 1,000 g.")
    type_points(tab, "10:2 200:6.25")
    tab.click("Save part")
    expect tab.has_text(css("form"), "Each frequency has to be higher than the one before it.")
    type_points(tab, "10:2 20:6.25")
    tab.click("Save part")
    tab.visit("/parts")
    expect tab.texts(css("tbody td")) == ["Mirror", "10–50.5 Hz", "6.25 g"]
  })
}

test "a part's chart draws its limit to scale, and reads it off at the pointer" with test_tabs {
  play(() => {
    id = add_part(signed_in("admin"), "Mirror", "100:2 350:7 600:4")
    tab = invited("ann").0.open_tab("/parts/{id}")
    expect tab.texts(css(".points-table td")) == ["100.0", "2.00", "350.0", "7.00", "600.0", "4.00"]

    // The chart is 1000 units each way, for 90 to 610 Hz and 0 to 8 g.
    expect tab.texts(css(".frequencies span")) == ["100", "200", "300", "400", "500", "600"]
    expect tab.texts(css(".strengths span")).last() == "8"
    expect tab.attribute(css(".part polyline"), "points") == "19.2,750.0 500.0,125.0 980.8,500.0"
    tab.hover(css(".chart svg"))
    expect tab.is_visible("At 350 Hz") and tab.texts(css(".legend b")) == ["7.00 g"]
  })
}

test "a chart's values can be read with the keyboard" with test_tabs {
  play(() => {
    id = add_part(signed_in("admin"), "Mirror", "100:2 350:7 600:4")
    tab = invited("ann").0.open_tab("/parts/{id}")
    tab.focus("Log-log")
    tab.press("tab")
    tab.press("right")
    expect tab.is_visible("At 100 Hz") and tab.texts(css(".legend b")) == ["2.00 g"]
  })
}
