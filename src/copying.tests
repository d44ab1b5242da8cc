// Copying one engineer's standing limit to another.
import tasks
import test_tabs { BrowserTab, css }
import server/scenarios { TestClient, kill, start, wait }
import ../share/curve { Curve, curve_of }
import ./account { signed_in }
import ./changes
import ./engineers { limit_edit, set_limit_of }
import ./increases { grant_until }
import ./lab { Lab, open_lab }
import ./main { play }
import ./parts { add_part }
import ./people { invited_as }
import ./screens { curve_in, faults_listed, headline, type_points }

with scenarios, test_tabs

const bo = "Bo (bo@example.com)"
const ann = "Ann (ann@example.com)"
const bos_limit = "log 100:10 2000:1"
const ordinary = "Admin (admin@example.com) set the limit"
const copied_from_bo = "Admin (admin@example.com) set the limit, copied from Bo (bo@example.com)"

// Ann's limit has Bo's points, but is linear. Bo has an increase too, and Cy has no limit.
type Team {
  admin: TestClient,
  ann: TestClient,
  ann_id: Text,
  bo_id: Text,
  cy_id: Text,
  sweep: Text,
}

fn Team.new() -> Team {
  // They join out of order, so that a list has to be sorted.
  (admin, bo_id, cy_id) = (signed_in("admin"), invited_as("Bo", "bo").1, invited_as("Cy", "cy").1)
  (her, ann_id) = invited_as("Ann", "ann")
  set_limit_of(admin, bo_id, bos_limit)
  grant_until(admin, bo_id, "100:15 2000:15", "2027-03-05")
  set_limit_of(admin, ann_id, "100:10 2000:1")
  lab = Lab { admin, ann: her, ann_id, mirror: add_part(admin, "Mirror", "10:20 2000:20") }
  Team { admin, ann: her, ann_id, bo_id, cy_id, sweep: lab.plan("Sweep", "500:3 1000:3") }
}

fn Team.form_for(self, id: Str) -> BrowserTab { @admin.open_tab("/engineers/{id}/limit") }

fn Team.limit_of(self, id: Str) -> Curve? {
  @admin.send(Server.engineers.one(id)).allowance.standing
}

fn Team.history_of(self, id: Str) -> List<Text> { history(@admin.open_tab("/engineers/{id}")) }

fn Team.copy_to(self, id: Str, source: Str) {
  tab = @form_for(id)
  choose(tab, source)
  tab.click("Save limit")
}

fn history(tab: BrowserTab) -> List<Text> { tab.texts(css(".changes strong")) }

fn offered(tab: BrowserTab) -> List<Text> { tab.texts(css(`.copy-from option:not([value=""])`)) }

fn choose(tab: BrowserTab, label: Str) { tab.type("Copy from", label) }

// ## What's copied, and what the history says of it

test "choosing someone fills in the form and previews it, and Cancel saves nothing" {
  play(() => {
    team = Team()
    tab = team.form_for(team.ann_id)
    expect offered(tab) == [bo]
    choose(tab, bo)
    expect curve_in(tab) == curve_of(bos_limit)
    expect tab.texts(css(".legend li")) == ["Before this change", "Engineer's limit (log-log)"]
    expect tab.texts(css(".impact strong, .impact a"))
      == ["1 saved test would lose a pass", "Sweep"]

    tab.click("Cancel")
    expect team.limit_of(team.ann_id) == curve_of("100:10 2000:1") and history(tab) == [ordinary]
    tab.click("Set limit")
    expect tab.value("Copy from") == "" and curve_in(tab) == curve_of("100:10 2000:1")
  })
}

test "a copy has the lines but not the increases, and is recorded once" {
  play(() => {
    team = Team()
    his = (team.admin.send(Server.engineers.one(team.bo_id)), team.history_of(team.bo_id))
    for _ in 0..2 {
      team.copy_to(team.ann_id, bo)
      expect team.history_of(team.ann_id) == [copied_from_bo, ordinary]
    }

    office = team.admin.open_tab("/engineers/{team.ann_id}")
    office.click(css(".changes li:first-child summary"))
    expect office.texts(css(".changes .points-table > p")) == ["Lines: Log-log"]
    expect team.ann.send(Server.engineers.own_allowance()).curves() == [curve_of(bos_limit)]

    hers = team.ann.open_tab("/tests/{team.sweep}")
    expect headline(hers) == "Lost its pass"
    expect faults_listed(hers) == [
      "500–1,000 Hz",
      "Over the engineer's limit",
      "Worst at 1,000 Hz: 3.00 g, where 1.70 g is allowed.",
    ]
    expect (team.admin.send(Server.engineers.one(team.bo_id)), team.history_of(team.bo_id)) == his
  })
}

test "a copy and its entry stay when its source is lowered and disabled" {
  play(() => {
    team = Team()
    team.copy_to(team.ann_id, bo)
    set_limit_of(team.admin, team.bo_id, "log 100:5 2000:1")
    team.admin.send(Server.people.set_disabled(team.bo_id, true))
    kill()
    start([])
    expect team.limit_of(team.ann_id) == curve_of(bos_limit)
    expect team.history_of(team.ann_id) == [copied_from_bo, ordinary]
    expect offered(team.form_for(team.cy_id)) == [ann]
  })
}

test "it's a copy only of the last person chosen, and only if it ends up as their limit" {
  play(() => {
    team = Team()
    tab = team.form_for(team.cy_id)
    choose(tab, bo)
    tab.type("Lines", "Linear")
    tab.click("Save limit")
    expect history(tab) == [ordinary] and team.limit_of(team.cy_id) == team.limit_of(team.ann_id)

    tab.click("Set limit")
    for source in [ann, bo] { choose(tab, source) }
    for strength in ["9", "10"] { tab.type("Strength 1", strength) }
    tab.click("Save limit")
    expect history(tab) == [copied_from_bo, ordinary]
  })
}

test "the form doesn't follow its source, and is then saved with an ordinary entry" {
  play(() => {
    (team, (sue, _)) = (Team(), invited_as("Sue", "sue", :supervisor))
    tab = team.form_for(team.cy_id)
    choose(tab, bo)
    set_limit_of(sue, team.bo_id, "log 100:5 2000:1")
    wait(5s)
    expect curve_in(tab) == curve_of(bos_limit)
    tab.click("Save limit")
    expect history(tab) == [ordinary] and team.limit_of(team.cy_id) == curve_of(bos_limit)
  })
}

test "a supervisor can copy their own limit to someone else" {
  play(() => {
    (team, (sue, sue_id)) = (Team(), invited_as("Sue", "sue", :supervisor))
    set_limit_of(team.admin, sue_id, "10:2 500:2")
    tab = sue.open_tab("/engineers/{team.cy_id}/limit")
    expect offered(tab) == [ann, bo, "Sue (sue@example.com)"]
    choose(tab, "Sue (sue@example.com)")
    tab.click("Save limit")
    expect history(tab)
      == ["Sue (sue@example.com) set the limit, copied from Sue (sue@example.com)"]
  })
}

test "a limit from a withdrawn invitation stays, and is from someone who never joined" {
  play(() => {
    (team, invitation) = (Team(), Server.people.invite("Di", "di@example.com", :engineer))
    di_id = team.admin.send(invitation)
    set_limit_of(team.admin, di_id, "10:3 500:3")
    team.copy_to(team.cy_id, "Di (di@example.com)")
    expect team.history_of(team.cy_id) == ["{ordinary}, copied from Di (di@example.com)"]

    team.admin.send(Server.people.withdraw(di_id))
    if each(false, true) { _ = team.admin.send(invitation) }
    expect team.limit_of(team.cy_id) == curve_of("10:3 500:3")
    expect team.history_of(team.cy_id) == ["{ordinary}, copied from someone who never joined"]
  })
}

// ## Who is offered, and who is told

test "the choice is left out until somebody else has a standing limit" {
  play(() => {
    (lab, (_, bo_id)) = (open_lab(), invited_as("Bo", "bo"))
    grant_until(lab.admin, bo_id, "100:15 2000:15", "2027-03-05")
    tab = lab.admin.open_tab("/engineers/{lab.ann_id}/limit")
    expect not tab.is_visible("Copy from")
    set_limit_of(lab.admin, bo_id, bos_limit)
    wait(5s)
    expect offered(tab) == [bo]
  })
}

test "two people of one name are told apart, in a list that ignores case" {
  play(() => {
    (team, namesake) = (Team(), "Bo (b.lund@example.com)")
    set_limit_of(team.admin, invited_as("Bo", "b.lund").1, "10:2 500:2")
    set_limit_of(team.admin, invited_as("al", "zed").1, "10:1 500:1")
    tab = team.form_for(team.cy_id)
    expect offered(tab) == ["al (zed@example.com)", ann, namesake, bo]
    choose(tab, namesake)
    expect curve_in(tab) == curve_of("10:2 500:2") and team.limit_of(team.cy_id) is none
    tab.click("Save limit")
    expect history(tab) == ["{ordinary}, copied from {namesake}"]
  })
}

test "an engineer reads an ordinary entry, and is sent nothing about its source" {
  play(() => {
    team = Team()
    team.copy_to(team.ann_id, bo)
    tab = team.ann.open_tab("/engineers/{team.ann_id}")
    expect history(tab) == ["Admin set the limit", "Admin set the limit"]
    tab.visit("/engineers/{team.ann_id}/limit")
    expect tab.is_visible("Only a supervisor can do that.")
    expect not tab.received_text().contains(team.bo_id)
  })
}

// ## Between the choice and the save

test "a choice replaces every row, however many there are and whatever is in them" {
  play(() => {
    team = Team()
    set_limit_of(team.admin, team.ann_id, "10:0 20:2 30:3")
    tab = team.form_for(team.cy_id)
    type_points(tab, "5:1 x:2 7: 8:4")
    choose(tab, bo)
    expect curve_in(tab) == curve_of(bos_limit)
    choose(tab, ann)
    expect curve_in(tab) == curve_of("10:0 20:2 30:3")
  })
}

test "someone who is chosen again is copied as their limit is by then" {
  play(() => {
    team = Team()
    tab = team.form_for(team.cy_id)
    choose(tab, bo)
    set_limit_of(team.admin, team.bo_id, "log 100:5 2000:1")
    wait(5s)
    for label in ["Nobody", bo] { choose(tab, label) }
    expect curve_in(tab) == curve_of("log 100:5 2000:1")
    tab.click("Save limit")
    expect history(tab) == [copied_from_bo]
  })
}

test "leaving the field to save doesn't copy a limit that has been raised meanwhile" {
  play(() => {
    team = Team()
    tab = team.form_for(team.cy_id)
    tab.focus("Copy from")
    choose(tab, bo)
    set_limit_of(team.admin, team.bo_id, "log 100:50 2000:1")
    wait(5s)
    tab.click("Save limit")
    expect history(tab) == [ordinary] and team.limit_of(team.cy_id) == curve_of(bos_limit)
  })
}

test "a choice that's cleared leaves the points, and nobody is named" {
  play(() => {
    team = Team()
    tab = team.form_for(team.cy_id)
    choose(tab, bo)
    choose(tab, "Nobody")
    tab.click("Save limit")
    expect history(tab) == [ordinary] and team.limit_of(team.cy_id) == curve_of(bos_limit)
  })
}

test "an unfinished form keeps whom it was copied from" {
  play(() => {
    team = Team()
    tab = team.form_for(each(copy team.ann_id, copy team.cy_id))
    choose(tab, bo)
    tab.reload()
    tab.click("Parts")
    tab.back()
    expect tab.value("Copy from") == team.bo_id and curve_in(tab) == curve_of(bos_limit)
    tab.click("Save limit")
    expect history(tab)[0] == copied_from_bo
  })
}

test "the form is still saved if its source has left the list, even if that's now empty" {
  play(() => {
    (team, di) = (Team(), "Di (di@example.com)")
    di_id = team.admin.send(Server.people.invite("Di", "di@example.com", :engineer))
    set_limit_of(team.admin, di_id, "10:3 500:3")
    tab = team.form_for(team.ann_id)
    choose(tab, di)

    (is_withdrawn, is_last) = (each(false, true), each(false, true))
    if is_withdrawn {
      team.admin.send(Server.people.withdraw(di_id))
    } else {
      team.admin.send(Server.people.set_disabled(di_id, true))
    }

    team.admin.send(Server.people.set_disabled(team.bo_id, is_last))
    wait(5s)
    if each(false, true) { tab.reload() }
    expect if is_last { not tab.is_visible("Copy from") } else { tab.value("Copy from") == di_id }
    tab.click("Save limit")
    expect history(tab)[0] == if is_withdrawn { ordinary } else { "{ordinary}, copied from {di}" }
    expect team.limit_of(team.ann_id) == curve_of("10:3 500:3")
  })
}

test "a copy doesn't undo another supervisor's change without asking" {
  play(() => {
    (team, (sue, _)) = (Team(), invited_as("Sue", "sue", :supervisor))
    tab = team.form_for(team.ann_id)
    choose(tab, bo)
    set_limit_of(sue, team.ann_id, "100:1 2000:1")
    wait(5s)
    tab.click("Save limit")
    expect team.limit_of(team.ann_id) == curve_of("100:1 2000:1")

    (answer, entry) =
      each(("Keep mine", copied_from_bo), ("Use theirs", "Sue (sue@example.com) set the limit"))
    tab.click(answer)
    wait(1s)
    tab.click("Save limit")
    expect history(tab)[0] == entry
  })
}

test "a copy that's saved just as its source is lowered names him only if it came first" {
  play(() => {
    simulate(only: [], () => {
      (team, (sue, _)) = (Team(), invited_as("Sue", "sue", :supervisor))
      (points, lower) = (curve_of(bos_limit), "log 100:5 2000:1")
      copying = limit_edit(none, bos_limit, copy_from: team.bo_id)
      lowering = limit_edit(points, lower)
      _ = tasks.map_index(2, i => if i == 0 {
        team.admin.post_call(Server.engineers.set_limit(team.cy_id, copying))
      } else {
        sue.post_call(Server.engineers.set_limit(team.bo_id, lowering))
      })

      expect team.limit_of(team.cy_id) == points and team.limit_of(team.bo_id) == curve_of(lower)

      // An entry's id sorts after those of earlier ones.
      [copied, lowered] =
        [team.cy_id, team.bo_id].map(id => sue.send(Server.changes.of_engineer(id))[0]) else never
      expect (copied.copied_from is not none) == (copied.id < lowered.id)
    })
  })
}
