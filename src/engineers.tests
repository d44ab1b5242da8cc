import test_tabs { css }
import server/scenarios { TestClient }
import ../share/curve { Curve, curve_of }
import ./account { own_id, signed_in }
import ./main { play }
import ./people { invited }
import ./screens { type_points }

with scenarios

// What a limit's form sends, if it began from `was` and now has `points`.
pub fn limit_edit(was: Curve?, points: Str, copy_from: Text? = none) -> Edit<LimitForm?> {
  Edit.of(form_for(was), some(LimitForm { points: curve_of(points), copy_from }))
}

pub fn set_limit_of(supervisor: TestClient, id: Str, points: Str, copy_from: Text? = none) {
  saved = supervisor.send(Server.engineers.one(id)).allowance.standing
  _ = supervisor.send(
    Server.engineers.set_limit(id, limit_edit(saved, points, copy_from: copy_from))
  )
}

test "a supervisor sets an engineer's limit, and the engineer's open screen shows it"
    with test_tabs {
  play(() => {
    ann = invited("ann").0.open_tab("/")
    ann.click("My limit")
    expect ann.is_visible("No limit has been set yet, so no test can pass.")

    office = signed_in("admin").open_tab("/engineers")
    office.click("ann")
    office.click("Set limit")
    type_points(office, "5:1 50:3.5 500:2")
    office.click("Save limit")
    office.click("Engineers")
    expect office.texts(css("tbody td")) == [
      "Admin (admin@example.com)", "No limit yet", "", "",
      "ann (ann@example.com)", "5–500 Hz", "3.50 g", "",
    ]

    points: List<Text> = ["5.0", "1.00", "50.0", "3.50", "500.0", "2.00"]
    expect test_tabs.becomes_true(15s, () => ann.texts(css(".points-table td")) == points)
    expect not ann.is_visible("Set limit")
  })
}

test "an engineer can't set a limit, or see anyone else's" {
  play(() => {
    ((ann, ann_id), (_, bo_id)) = (invited("ann"), invited("bo"))
    expect set_limit_of(ann, ann_id, "10:9 100:9") fails e and e.kind is :forbidden
    expect ann.send(Server.engineers.one(bo_id)) fails e and e.kind is :not_found
    expect ann.send(Server.engineers.list()) fails e and e.kind is :forbidden
  })
}

test "a supervisor's own limit is set by another supervisor" with test_tabs {
  play(() => {
    (admin, (sue, _)) = (signed_in("admin"), invited("sue", :supervisor))
    (person, other) = each((copy admin, copy sue), (copy sue, copy admin))
    id = own_id(person)
    expect set_limit_of(person, id, "10:9 100:9") fails e
      and e.message == "You can't change your own limit. Ask another supervisor."
    expect not person.open_tab("/engineers/{id}").is_visible("Set limit")
    set_limit_of(other, id, "10:9 100:9")
  })
}

test "a first limit doesn't replace one that was set meanwhile" {
  play(() => {
    (admin, (_, id)) = (signed_in("admin"), invited("ann"))
    set_limit_of(admin, id, "10:2 100:2")
    first = limit_edit(none, "10:9 100:9")
    expect admin.send(Server.engineers.set_limit(id, first)) fails e
      and e.code == "changed_elsewhere"
  })
}

test "one engineer's limit can be copied and pasted as another's" with test_tabs {
  play(() => {
    (admin, ann_id, bo_id) = (signed_in("admin"), invited("ann").1, invited("bo").1)
    set_limit_of(admin, ann_id, "5:1 50:3.5 2000:2")
    tab = admin.open_tab("/engineers/{ann_id}")
    tab.click("Copy points")
    copied = tab.copied() else ""

    tab.visit("/engineers/{bo_id}/limit")
    tab.paste("Frequency 1", "5\t1\nfifty\t2")
    expect tab.has_text(css("body"), "Nothing was pasted. Line 2")
      and tab.value("Frequency 1") == ""
    tab.paste("Frequency 1", copied)
    tab.click("Save limit")
    expect admin.send(Server.engineers.one(bo_id)).allowance.standing
      == curve_of("5:1 50:3.5 2000:2")
  })
}
