import tasks
import test_tabs { becomes_true, css }
import server/scenarios { anonymous, kill, start, wait }
import ../share/check/faults { Band }
import ./engineers { set_limit_of }
import ./increases { grant_until, increase_ids }
import ./lab { open_lab }
import ./main { play }
import ./parts { add_part, set_part_limit }
import ./people { invited }
import ./screens { faults_listed, headline, type_points }

with scenarios

test "a saved test loses its pass when a limit is lowered between its points" {
  play(() => {
    lab = open_lab()
    id = lab.plan("Sweep", "20:3 180:3")
    expect lab.passes(id)

    (notched, notch) = ("10:4 90:4 100:2 110:4 200:4", Band { from: 95, to: 105 })
    if each(true, false) {
      set_part_limit(lab.admin, lab.mirror, notched)
      expect lab.report(id).verdict == Verdict { over_part: [notch], over_engineer: [] }
    } else {
      set_limit_of(lab.admin, lab.ann_id, notched)
      expect lab.report(id).verdict == Verdict { over_part: [], over_engineer: [notch] }
    }

    kill()
    start([])
    expect not lab.passes(id)
  })
}

test "a pass that rests on an increase ends with it, and none beats the part's limit" {
  play(() => {
    lab = open_lab()
    (hard, too_hard) = (lab.plan("Hard", "20:6 180:6"), lab.plan("Too hard", "20:8.01 180:6"))
    grant_until(lab.admin, lab.ann_id, "10:20 200:20", "2027-03-01")
    expect lab.passes(hard) and not lab.passes(too_hard)
    expect lab.report(hard).pass_ends == time.Date.of(2027, 3, 1)

    if each(true, false) {
      wait(15h)
    } else {
      lab.admin.send(Server.increases.withdraw(lab.ann_id, increase_ids(lab.ann, lab.ann_id)[0]))
    }

    expect not lab.passes(hard)
  })
}

test "a test is judged by its own engineer's limit, whoever looks at it" {
  play(() => {
    (lab, (_, bo_id)) = (open_lab(), invited("bo"))
    id = lab.plan("Hard", "20:6 180:6")
    set_limit_of(lab.admin, bo_id, "10:9 200:9")
    grant_until(lab.admin, bo_id, "10:20 200:20", "2027-03-05")
    expect not lab.passes(id) and not lab.admin.send(Server.plans.one(id)).verdict.passes()
  })
}

test "a supervisor may read a test but not change it, and nobody else may do either" {
  play(() => {
    (lab, bo) = (open_lab(), invited("bo").0)
    id = lab.plan("Sweep", "20:3 180:3")
    written = lab.admin.send(Server.plans.one(id)).written
    change = Server.plans.update(id, Edit.of(written.details, lab.details("Mine", "20:1 30:1")))
    deletion = Server.plans.delete(Seen.of(written))
    expect lab.admin.send(change) fails e and e.message == "Only its engineer can change a test."
    expect lab.admin.send(deletion) fails e and e.kind is :forbidden
    expect bo.send(Server.plans.one(id)) fails e and e.kind is :not_found
    expect bo.send(change) fails e and e.kind is :not_found
    expect bo.send(deletion) fails e and e.kind is :not_found
    expect anonymous().send(Server.plans.one(id)) fails e and e.kind is :signed_out

    _ = lab.ann.send(change)
    expect lab.ann.send(deletion) fails e and e.code == "changed_elsewhere"
  })
}

test "if a part is deleted just as a test of it is saved, only one of them happens" {
  play(() => {
    simulate(only: [], () => {
      lab = open_lab()
      deletion = Server.parts.delete(Seen.of(lab.admin.send(Server.parts.one(lab.mirror))))
      saving = Server.plans.add(lab.details("Sweep", "20:3 180:3"))
      replies = tasks.map_index(2, i => if i == 0 {
        lab.admin.post_call(deletion)
      } else {
        lab.ann.post_call(saving)
      })

      expect replies.count(reply => reply.status() < 300) == 1
      expect replies[0].contains("while there are tests of it")
        or replies[1].contains("That part has been deleted.")
    })
  })
}

// ## How many someone may have

const too_many = "You have as many saved tests as are allowed (5,000). Delete some first."

test "with 5,000 tests, an engineer can edit or delete one, but not save another" with test_tabs {
  set_time_limit(5m)
  play(() => {
    lab = open_lab()
    ids = List.filled_by(5_000, _ => lab.plan("Sweep", "20:3 180:3"))
    tab = lab.ann.open_tab("/tests/new")
    for path in ["/tests/new?part={lab.mirror}", "/tests/{ids[0]}/copy"] {
      tab.visit(path)
      tab.type("Name", "One more")
      type_points(tab, "30:1.25 90:2")
      tab.click("Save test")
      expect tab.is_visible(too_many)
      expect ["Name", "Frequency 1", "Strength 1"].map(field => tab.value(field))
        == ["One more", "30", "1.25"]
    }

    (first, edited) = (lab.details("Sweep", "20:3 180:3"), lab.details("Edited", "20:2 180:2"))
    _ = lab.ann.send(Server.plans.update(ids[0], Edit.of(first, edited)))
    _ = invited("bo").0.send(Server.plans.add(first))
    lab.ann.send(Server.plans.delete(Seen.of(Written { id: ids[1], details: first })))
    replies = tasks.map_index(2, _ => lab.ann.post_call(Server.plans.add(first)))
    expect replies.count(reply => reply.status() < 300) == 1
    expect replies.count(reply => reply.contains(too_many)) == 1
  })
}

// ## A test's screen

test "each fault is listed in order, with whose limit it is and how far over" with test_tabs {
  play(() => {
    lab = open_lab()
    set_part_limit(lab.admin, lab.mirror, "20:8 140:8 150:1 160:8 200:8")
    tab = lab.ann.open_tab("/tests/{lab.plan("Sweep", "10:3 60:3 70:5 80:3 100:2.4 200:2.4")}")
    expect headline(tab) == "Doesn't pass"
    expect faults_listed(tab) == [
      "10–20 Hz",
      "Outside the part's limit",
      "No limit is set here, so nothing is allowed.",
      "65–75 Hz",
      "Over the engineer's limit",
      "Worst at 70 Hz: 5.00 g, where 4.00 g is allowed.",
      "148–152 Hz",
      "Over the part's limit",
      "Worst at 150 Hz: 2.40 g, where 1.00 g is allowed.",
    ]
  })
}

test "the worst of a fault may be where an increase crosses the limit, or ends" with test_tabs {
  play(() => {
    lab = open_lab()
    set_limit_of(lab.admin, lab.ann_id, "10:8 110:2 200:2")
    grant_until(lab.admin, lab.ann_id, "10:2 110:8 150:8", "2027-03-05")
    tab = lab.ann.open_tab("/tests/{lab.plan("Sweep", "10:5.6 150:5.6 180:2 220:2")}")
    expect faults_listed(tab) == [
      "50–70 Hz",
      "Over the engineer's limit",
      "Worst at 60 Hz: 5.60 g, where 5.00 g is allowed.",
      "150–180 Hz",
      "Over the engineer's limit",
      "Worst just above 150 Hz: 5.60 g, where 2.00 g is allowed.",
      "200–220 Hz",
      "Outside the part's limit",
      "No limit is set here, so nothing is allowed.",
      "200–220 Hz",
      "Outside the engineer's limit",
      "No limit is set here, so nothing is allowed.",
    ]
  })
}

test "figures that hold only beside the edge of an increase say which side" with test_tabs {
  play(() => {
    lab = open_lab()
    set_part_limit(lab.admin, lab.mirror, "20:8 2000:8")
    set_limit_of(lab.admin, lab.ann_id, "10:4 2000:4")
    grant_until(lab.admin, lab.ann_id, "200:7 600:7", "2027-03-05")
    tab = lab.ann.open_tab("/tests/{lab.plan("Wide", "100:3 300:6 500:6 1000:1")}")
    expect faults_listed(tab) == [
      "166.6–200 Hz",
      "Over the engineer's limit",
      "Worst just below 200 Hz: 4.50 g, where 4.00 g is allowed.",
      "600–700 Hz",
      "Over the engineer's limit",
      "Worst just above 600 Hz: 5.00 g, where 4.00 g is allowed.",
    ]

    tab.visit("/tests/{lab.plan("Close", "100:2 200:3.5 300:6")}")
    expect tab.has_text(
      css(".verdict"),
      "It comes closest just below 200 Hz, with 0.50 g to spare.",
    )

    tab.visit("/tests/{lab.plan("Peaked", "300:6 400:8 500:6")}")
    expect faults_listed(tab) == [
      "350–450 Hz",
      "Over the engineer's limit",
      "Worst at 400 Hz: 8.00 g, where 7.00 g is allowed.",
    ]
  })
}

test "the chart shades what's allowed, and marks the fault" with test_tabs {
  play(() => {
    lab = open_lab()
    set_part_limit(lab.admin, lab.mirror, "50:7 150:3")
    tab = lab.ann.open_tab("/tests/{lab.plan("Sweep", "50:2 150:6")}")

    // The chart is 1000 units each way, for 47 to 153 Hz and 0 to 8 g. The test goes over Ann's
    // 4 g at 100 Hz, and over the part's limit at 112.5 Hz. The two limits cross at 125 Hz.
    expect tab.attribute(css(".planned polyline"), "points")
      == "28.3,750.0 500.0,500.0 617.9,437.5 735.8,375.0 971.7,250.0"
    expect tab.attribute(css(".allowed"), "points")
      == "0.0,1000.0 28.3,1000.0 28.3,500.0 500.0,500.0 617.9,500.0 735.8,500.0 971.7,625.0 971.7,1000.0 1000.0,1000.0 0.0,1000.0"
    expect (tab.attribute(css(".excess"), "points") else "").ends_with(
      "971.7,250.0 971.7,625.0 735.8,500.0 617.9,500.0 500.0,500.0 28.3,750.0"
    )
    expect tab.count(css(".fault")) == 2
    expect tab.count(css(`.fault[x="617.9"][width="353.8"], .fault[x="500.0"][width="471.7"]`)) == 2

    tab.click("Faults")
    expect tab.texts(css(".frequencies span"))
      == ["90", "100", "110", "120", "130", "140", "150", "160"]
    tab.click("Everything")
    tab.click("Log")
    expect tab.texts(css(".frequencies span")) == ["10", "20", "50", "100", "200"]
  })
}

test "an open screen loses its pass when a limit is lowered, or an increase ends" with test_tabs {
  play(() => {
    lab = open_lab()
    tab = lab.ann.open_tab("/tests/{lab.plan("Sweep", "20:3 90:3.5 180:3")}")
    expect headline(tab) == "Passes"
      and tab.is_visible("It comes closest at 90 Hz, with 0.50 g to spare.")
    set_limit_of(lab.admin, lab.ann_id, "10:3 200:3")
    expect becomes_true(15s, () => headline(tab) == "Lost its pass")
    grant_until(lab.admin, lab.ann_id, "10:5 200:5", "2027-03-01")
    expect becomes_true(15s, () => headline(tab) == "Passes through Mar 1, 2027")
    wait(15h)
    expect headline(tab) == "Lost its pass"
  })
}

// ## Writing a test

test "the verdict follows the typing, and is the same once the test is saved" with test_tabs {
  play(() => {
    lab = open_lab()
    _ = add_part(lab.admin, "Seat", "10:2 200:2")
    tab = lab.ann.open_tab("/tests/new")
    tab.type("Name", "Sweep")
    type_points(tab, "20:3 120:3")
    tab.click("Save test")
    expect tab.is_visible("Choose a part.") and headline(tab) == ""

    tab.type("Part", "mir")
    tab.click(test_tabs.role(:option, "Mirror"))
    expect headline(tab) == "Passes"
    type_points(tab, "20:3 120:3 140:5000")
    expect headline(tab) == ""
    type_points(tab, "20:3 120:3 140:5")
    fault: List<Text> = [
      "130–140 Hz",
      "Over the engineer's limit",
      "Worst at 140 Hz: 5.00 g, where 4.00 g is allowed.",
    ]
    expect faults_listed(tab) == fault

    tab.click("Save test")
    expect tab.is_visible("Edit test") and faults_listed(tab) == fault
  })
}

test "a test that passed as it was typed doesn't if a limit fell before it was saved"
    with test_tabs {
  play(() => {
    lab = open_lab()
    tab = lab.ann.open_tab("/parts/{lab.mirror}")
    tab.click("Plan a test")
    tab.type("Name", "Sweep")
    type_points(tab, "20:3 120:3")
    expect tab.value("Part") == "Mirror" and headline(tab) == "Passes"
    tab.set_network(:late_request(2s))
    tab.click("Save test")
    set_part_limit(lab.admin, lab.mirror, "10:2 200:2")
    expect becomes_true(20s, () => tab.is_visible("Edit test"))
    expect headline(tab) == "Doesn't pass"
  })
}

test "an engineer copies a test, edits the copy and deletes it" with test_tabs {
  play(() => {
    lab = open_lab()
    id = lab.plan("Sweep", "20:3 120:3")
    tab = lab.ann.open_tab("/tests/{id}")
    tab.click("Make a copy")
    tab.click("Save test")
    expect tab.texts(css("h1")) == ["Copy of Sweep"] and headline(tab) == "Passes"
    tab.click("Edit test")
    type_points(tab, "20:4.01")
    tab.click("Save test")
    expect headline(tab) == "Doesn't pass" and lab.passes(id)

    address = tab.address()
    tab.click("Delete")
    tab.click("Delete test")
    tab.visit(address)
    expect tab.is_visible("There's no such test. It may have been deleted.")

    office = lab.admin.open_tab("/tests/{id}")
    expect not office.is_visible("Edit test") and not office.is_visible("Delete")
  })
}

test "an engineer trims a test to fit, and can undo that" with test_tabs {
  play(() => {
    lab = open_lab()
    tab = lab.ann.open_tab("/tests/{lab.plan("Sweep", "20:2 120:6")}/edit")
    tab.click("Trim to fit")
    tab.click("Undo")
    expect headline(tab) == "Doesn't pass" and tab.value("Strength 2") == "6.00"
    tab.click("Trim to fit")
    tab.click("Save test")
    expect headline(tab) == "Passes"
    expect tab.texts(css(".points-table td")) == ["20.0", "2.00", "70.0", "4.00", "120.0", "4.00"]
  })
}

test "the editor checks against the chosen part, and counts the engineer's increases"
    with test_tabs {
  play(() => {
    lab = open_lab()
    _ = add_part(lab.admin, "Seat", "10:9 80:9 90:5 100:9 200:9")
    grant_until(lab.admin, lab.ann_id, "10:20 150:20", "2027-03-05")
    tab = lab.ann.open_tab("/tests/{lab.plan("Sweep", "20:7 120:7.75")}/edit")
    expect headline(tab) == "Passes through Mar 5, 2027"
    expect tab.has_text(css(".verdict"), "It comes closest at 120 Hz, with 0.25 g to spare.")

    type_points(tab, "20:7 180:7")
    expect tab.texts(css(".verdict li b")) == ["150–180 Hz"] and tab.count(css(".fault")) == 1
    tab.type("Part", "sea")
    tab.click(test_tabs.role(:option, "Seat"))
    expect tab.texts(css(".verdict li b")) == ["85–95 Hz", "150–180 Hz"]
      and tab.count(css(".fault")) == 2
  })
}

test "undoing a trim doesn't throw away what has been typed since" with test_tabs {
  play(() => {
    lab = open_lab()
    tab = lab.ann.open_tab("/tests/{lab.plan("Sweep", "20:2 120:6")}/edit")
    tab.click("Trim to fit")
    tab.type("Strength 1", "1.25")
    if tab.is_visible("Undo") { tab.click("Undo") }
    expect tab.value("Strength 1") == "1.25"
  })
}

type Spots = List<u8> where it.size <= 6

test "the keys go to every point and fault on a chart, and to the frequencies between" (
  spots: Spots,
) with test_tabs {
  play(() => {
    lab = open_lab()
    listed = Set.of([11, 150] + spots.map(spot => 20 + Int(spot) % 60)).keys().sorted()
    set_part_limit(lab.admin, lab.mirror, listed.map(hertz => "{hertz}:8").join(" "))
    tab = lab.ann.open_tab("/tests/{lab.plan("Sweep", "11:3 90:3 110:5")}")
    tab.focus("Log-log")
    tab.press("tab")

    // The test goes over Ann's 4 g at 100 Hz, and the chart is of 8 to 113 Hz.
    stops = [10] + listed[..listed.size - 1] + [90, 100, 110]
    for key in ["right", "left"] {
      for hertz in if key == "right" { copy stops } else { stops.reversed()[1..] } {
        tab.press(key)
        expect tab.is_visible("At {hertz} Hz")
      }
    }

    tab.press("shift+right")
    tab.press("shift+right")
    expect tab.is_visible("At 11.2 Hz")
      and tab.texts(css(".legend b")) == ["8.00 g", "4.00 g", "3.00 g"]
    tab.press("tab")
    expect tab.count(css(".legend b")) == 0
  })
}
