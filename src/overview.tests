import test_tabs { BrowserTab, css }
import server/scenarios
import ../share/curve { curve_of }
import ./account { signed_in }
import ./engineers { set_limit_of }
import ./increases { grant_until }
import ./lab { open_lab }
import ./main { play }
import ./parts { add_part }
import ./people { invited }
import ./plans { Details }

with scenarios

fn rows(tab: BrowserTab, columns: Int) -> List<Text> {
  tab.texts(css(".tests tbody td")).chunks(columns).map(cells => cells.join(" | "))
}

test "an engineer's lists have their own tests, and a supervisor's have everyone's" with test_tabs {
  play(() => {
    (lab, (bo, bo_id)) = (open_lab(), invited("bo"))
    _ = lab.plan("Gentle", "10:1 50:2")
    _ = lab.plan("Firm", "20:3.5 180:3")
    _ = lab.plan("Narrow", "50:6 60:7")
    _ = lab.plan("Wild", "10:9 20:1")
    _ = lab.plan("Light", "10:1 20:1")
    grant_until(lab.admin, lab.ann_id, "50:7 60:7", "2027-03-05")
    set_limit_of(lab.admin, lab.ann_id, "10:3 200:3")
    seat = add_part(lab.admin, "Seat", "5:5 50:5")
    _ = bo.send(Server.plans.add(Details {
      title: "Bump",
      part_id: seat,
      points: curve_of("5:1 9.5:1"),
    }))

    tab = lab.ann.open_tab("/")
    expect tab.texts(css(".stats dd")) == ["1", "1", "1", "2"]
    expect rows(tab, 5) == [
      "Firm | Lost its pass | Mirror | 20–180 Hz | 3.50 g",
      "Wild | Doesn't pass | Mirror | 10–20 Hz | 9.00 g",
      "Narrow | Passes through Mar 5 | Mirror | 50–60 Hz | 7.00 g",
      "Light | Passes | Mirror | 10–20 Hz | 1.00 g",
      "Gentle | Passes | Mirror | 10–50 Hz | 2.00 g",
    ]
    tab.visit("/parts/{seat}")
    expect tab.is_visible("There are none yet.")

    office = lab.admin.open_tab("/")
    expect office.texts(css(".stats dd")) == ["1", "2", "1", "2"]
    expect rows(office, 6)[1]
      == "Bump | Doesn't pass | Seat | bo (bo@example.com) | 5–9.5 Hz | 1.00 g"
    office.visit("/parts/{seat}")
    expect rows(office, 5) == ["Bump | Doesn't pass | bo (bo@example.com) | 5–9.5 Hz | 1.00 g"]
    office.visit("/engineers/{bo_id}")
    expect rows(office, 5) == ["Bump | Doesn't pass | Seat | 5–9.5 Hz | 1.00 g"]
    expect bo.send(Server.overview.of_engineer(lab.ann_id)) fails e and e.kind is :not_found
  })
}

test "a new lab says what to do first" with test_tabs {
  play(() => {
    expect signed_in("admin").open_tab("/").is_visible("add a part")
    tab = invited("ann").0.open_tab("/")
    expect tab.has_text(css("main"), "You have no limit yet")
    tab.click("Plan a test")
    expect tab.is_visible("There's nothing to test until a supervisor adds a part.")
  })
}
