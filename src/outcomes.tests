import calls { Edit }
import tasks
import test_tabs { css }
import time
import server/saved_state
import server/scenarios { wait }
import ../share/curve { curve_of }
import ./engineers { limit_edit, set_limit_of }
import ./increases { grant_until, increase_ids }
import ./lab { open_lab }
import ./main { play }
import ./parts { add_part, set_part_limit }
import ./changes
import ./screens { headline }
import ./plans

with scenarios

test "a test's history says why it gained or lost its pass, and leaves out other changes"
    with test_tabs {
  play(() => {
    lab = open_lab()
    id = lab.plan("Hard", "20:6 180:6")
    set_part_limit(lab.admin, lab.mirror, "10:7 200:7")
    grant_until(lab.admin, lab.ann_id, "10:9 200:9", "2027-03-09")
    lab.admin.send(Server.increases.withdraw(lab.ann_id, increase_ids(lab.ann, lab.ann_id)[0]))
    grant_until(lab.admin, lab.ann_id, "10:9 200:9", "2027-03-01")
    wait(20h)
    set_limit_of(lab.admin, lab.ann_id, "10:6 200:6")
    set_part_limit(lab.admin, lab.mirror, "10:5 200:7")
    set_part_limit(lab.admin, lab.mirror, "10:4 200:7")

    tab = lab.ann.open_tab("/tests/{id}")
    expect tab.texts(css(".events strong, .events small:first-of-type")) == [
      "Lost its pass", "Admin changed the part's limit.",
      "Gained a pass", "Admin changed the engineer's limit.",
      "Lost its pass", "An increase ran out.",
      "Gained a pass", "Admin granted an increase.",
      "Lost its pass", "Admin withdrew an increase.",
      "Gained a pass", "Admin granted an increase.",
      "Didn't pass", "ann saved it.",
    ]
  })
}

test "a test that has lost its pass says so until its points are changed" with test_tabs {
  play(() => {
    lab = open_lab()
    id = lab.plan("Sweep", "20:3 180:3")
    set_part_limit(lab.admin, lab.mirror, "10:2 200:2")
    tab = lab.ann.open_tab("/tests/{id}/edit")
    tab.type("Name", "Renamed")
    tab.click("Save test")
    expect headline(tab) == "Lost its pass"
    tab.click("Edit test")
    tab.type("Strength 1", "2.5")
    tab.click("Save test")
    expect headline(tab) == "Doesn't pass"
  })
}

test "a test that's saved just as its limit is lowered has no pass, whichever comes first" {
  play(() => {
    simulate(only: [], () => {
      lab = open_lab()
      lowering =
        Server.engineers.set_limit(lab.ann_id, limit_edit(curve_of("10:4 200:4"), "10:2 200:2"))
      saving = Server.plans.add(plans.Details {
        title: "Sweep",
        part_id: lab.mirror,
        points: curve_of("20:3 180:3"),
      })

      replies = tasks.map_index(2, i => if i == 0 {
        lab.admin.post_call(lowering)
      } else {
        lab.ann.post_call(saving)
      })

      id = saving.result_in(replies[1].body) else panic("it was saved")
      expect not lab.ann.send(Server.plans.one(id)).verdict.passes()
      expect not lab.ann.send(Server.outcomes.of_plan(id))[0].passes
    })
  })
}

test "a limit and its record are saved together, even if the server crashes" {
  play(() => {
    lab = open_lab()
    id = lab.plan("Sweep", "20:3 180:3")
    lowering =
      Server.engineers.set_limit(lab.ann_id, limit_edit(curve_of("10:4 200:4"), "10:2 200:2"))
    same_call = lab.admin.with_header("idempotency-key", "lowering")
    _ = simulate(() => same_call.post_call(lowering))
    _ = same_call.send(lowering)
    expect lab.ann.send(Server.changes.of_engineer(lab.ann_id)).size == 2
    expect lab.ann.send(Server.outcomes.of_plan(id)).map(event => event.passes) == [false, true]
  })
}

test "a test that's moved to a weaker part never had a pass for it" {
  play(() => {
    lab = open_lab()
    (id, was) = (lab.plan("Sweep", "20:3 180:3"), lab.details("Sweep", "20:3 180:3"))
    moved = plans.Details { ..was, part_id: add_part(lab.admin, "Seat", "10:2 200:2") }
    _ = lab.ann.send(Server.plans.update(id, Edit.of(was, moved)))
    report = lab.ann.send(Server.plans.one(id))
    expect not report.verdict.passes() and not report.has_passed
  })
}

// The job usually comes first, so a scene wouldn't reach this.
test "an increase that's removed late gives no pass to a test that was saved after it ended" {
  (ended, points) = (Moment.epoch(), curve_of("10:9 100:9"))
  var db = State {}, tx = saved_state.fake_tx("ann", ended + 48h)
  db.parts.insert("seat", state.Part { name: "Seat", notes: "", limit: points })
  db.increases.insert(("ann", "later"), Private("ann", state.Increase {
    points,
    last_day: time.date(ended),
    ends: ended + 24h,
    reason: "A trial",
    granted_by: "sue",
  }))

  plan = Plan { title: "Sweep", part_id: "seat", points, notes: "" }
  db.plans.insert("sweep", Private("ann", plan))
  record_saved(edit db, edit tx, "sweep", plan)
  review(edit db, edit tx, ["sweep"], Change {
    at: ended,
    by: "",
    cause: :increase_expired,
    points,
  })

  expect not has_passed(db, private_rows.read_as("ann"), "sweep")
}
