// What earlier builds saved, which has to go on opening. Each file in old_data/ was written by the
// build of its time, in a scene, so it can't be made again from this one.
import test_tabs { BrowserTab, css }
import time
import server/scenarios { wait }
import ../share/check/faults { Band }
import ../share/curve { curve_of }
import ./account { own_id, signed_in }
import ./changes
import ./engineers { set_limit_of }
import ./forms { Form }
import ./increases { grant_until, increase_ids, too_many }
import ./lab { open_lab }
import ./main { play, play_in }
import ./outcomes
import ./overview
import ./parts { set_part_limit }
import ./people { invited, invited_as }
import ./plans
import ./screens { rows_in }

with scenarios, test_tabs

// ## The server's data

// A store has two files. These are from before there was a choice of lines.
const before_lines_0: [u8] = embed "old_data/lab_before_lines.0"
const before_lines_1: [u8] = embed "old_data/lab_before_lines.1"

// These are from before the limit of 20 increases. Ann has 25, each for its own 10 Hz, a test that
// needs them all, and one that's too wide.
const before_cap_0: [u8] = embed "old_data/lab_before_cap.0"
const before_cap_1: [u8] = embed "old_data/lab_before_cap.1"

fn play_from(first: [u8], second: [u8], scene: fn()) {
  play_in("UTC0", files: [("data/state.0", first), ("data/state.1", second)], scene)
}

test "an old lab's curves and histories are linear, and its verdicts are as they were" {
  play_from(before_lines_0, before_lines_1, () => {
    ann = signed_in("ann")
    (standing, raised) = (curve_of("5:0 10:4 200:4"), curve_of("50:7 80:7"))
    expect ann.send(Server.engineers.own_allowance()).curves() == [raised, standing]
    expect ann.send(Server.changes.of_engineer(own_id(ann))).map(it => it.points)
      == [raised, standing]

    [mirror] = ann.send(Server.parts.list()) else panic("there's one")
    limit = curve_of("5:0.5 20:8 200:8")
    expect mirror.details.limit == limit
    expect ann.send(Server.changes.of_part(mirror.id)).map(it => it.points) == [limit]

    // The gentle one would fail if the mirror's limit were read as log-log.
    rows = ann.send(Server.overview.everything())
    [hard, gentle] = rows.map(row => ann.send(Server.plans.one(row.id))) else panic("there are two")
    expect rows.map(row => row.status) == [:refused, :passes]
    expect gentle.written.details.points == curve_of("10:3 20:3")
    expect hard.written.details.points == curve_of("40:6 80:6")
    expect hard.verdict.over_engineer == [Band { from: 40, to: 50 }]
    for row in rows { expect ann.send(Server.outcomes.of_plan(row.id)).size == 1 }

    tab = ann.open_tab("/tests/{rows[1].id}")
    expect tab.texts(css(`.chart [aria-pressed="true"]`)) == ["Test", "Linear"]
  })
}

test "someone who already has 25 increases keeps them, and gets another only once six have gone" {
  play_from(before_cap_0, before_cap_1, () => {
    // Until then, the server would take this scene's calls for repeats of that one's.
    wait(25h)
    (admin, ann) = (signed_in("admin"), signed_in("ann"))
    id = own_id(ann)
    expect increase_ids(ann, id).size == 25
    expect ann.send(Server.overview.everything()).map(row => (row.status, row.pass_ends))
      == [(:refused, none), (:passes_for_now, time.Date.of(2027, 3, 2))]
    for _ in 0..6 {
      expect grant_until(admin, id, "10:25 100:25", "2027-03-08") fails e and e.message == too_many
      admin.send(Server.increases.withdraw(id, increase_ids(ann, id)[0]))
    }

    grant_until(admin, id, "10:25 100:25", "2027-03-08")
    expect increase_ids(ann, id).size == 20
  })
}

// ## Unfinished forms
// Each line of these has a form's name, and what the page kept of it, with a word in capitals in
// place of each id.

// Every form, from before there was a choice of lines.
const forms_before_lines: Str = embed "old_data/forms_before_lines.txt"

// A limit's form, from when it had lines but no "Copy from".
const forms_before_copying: Str = embed "old_data/forms_before_copying.txt"

// A limit's form, in which Bo's 5 g has been chosen under "Copy from".
const forms_with_copying: Str = embed "old_data/forms_with_copying.txt"

fn keep_old_form(tab: BrowserTab, kept: Str, name: Str, ids: [(Str, Str)]) {
  var draft = Text(kept.lines().filter_map(line => line.strip_prefix("{name} "))[0])
  for (mark, id) in ids { draft = draft.replace(mark, id) }
  tab.store(:unsent, "stet-draft/old", draft)
  tab.reload()
}

test "a form that was left unfinished before there was a choice of lines comes back as Linear" {
  play(() => {
    (lab, form) = (open_lab(), Form.all[each(0..Form.all.size)])
    tab = form.open(lab)
    id = lab.ann.send(Server.overview.everything())[0].id
    keep_old_form(tab, forms_before_lines, form.name, [
      ("PART", lab.mirror),
      ("ENGINEER", lab.ann_id),
      ("TEST", id),
    ])
    for _ in 0..2 {
      expect rows_in(tab) == ["10.0\t2.00", "90.0\t3.00"] and tab.value("Lines") == "linear"
      tab.reload()
    }

    tab.type("Strength 1", "9")
    expect form.save(lab, tab) == curve_of("10:9 90:3")
  })
}

test "an old form for someone's first limit comes back too" {
  play(() => {
    (lab, (_, id)) = (open_lab(), invited("bo"))
    tab = lab.admin.open_tab("/engineers/{id}/limit")
    keep_old_form(tab, forms_before_lines, "first_limit", [("ENGINEER", id)])
    tab.click("Save limit")
    expect lab.admin.send(Server.engineers.one(id)).allowance.standing == curve_of("10:2 90:3")
  })
}

test "a limit's form that was left unfinished before there was copying comes back as it was" {
  play(() => {
    (lab, (_, bo_id)) = (open_lab(), invited("bo"))
    (name, id) = each(("limit", copy lab.ann_id), ("first_limit", copy bo_id))
    tab = lab.admin.open_tab("/engineers/{id}/limit")
    keep_old_form(tab, forms_before_copying, name, [("ENGINEER", id)])
    tab.reload()
    tab.click("Save limit")
    expect lab.admin.send(Server.engineers.one(id)).allowance.standing == curve_of("log 10:2 90:3")
  })
}

test "a limit's form comes back with whom it was copied from, and its history then says so" {
  play(() => {
    admin = signed_in("admin")
    (ann_id, bo_id) = (invited_as("Ann", "ann").1, invited_as("Bo", "bo").1)
    name = each("limit", "first_limit")
    set_limit_of(admin, bo_id, "10:5 2000:5")
    if name == "limit" { set_limit_of(admin, ann_id, "10:2 2000:2") }

    tab = admin.open_tab("/engineers/{ann_id}/limit")
    keep_old_form(tab, forms_with_copying, name, [("ENGINEER", ann_id), ("SOURCE", bo_id)])
    expect tab.value("Copy from") == bo_id and rows_in(tab) == ["10.0\t5.00", "2000.0\t5.00"]
    tab.click("Save limit")
    expect tab.texts(css(".changes strong"))[0]
      == "Admin (admin@example.com) set the limit, copied from Bo (bo@example.com)"
  })
}

test "an old form stays Linear, and doesn't undo a change to log-log that was saved meanwhile" {
  play(() => {
    lab = open_lab()
    set_part_limit(lab.admin, lab.mirror, "log 10:8 200:8")
    tab = Form.saved_part.open(lab)
    keep_old_form(tab, forms_before_lines, "saved_part", [("PART", lab.mirror)])
    expect tab.value("Lines") == "linear"
    expect Form.saved_part.save(lab, tab) == curve_of("log 10:8 200:8")
  })
}
