// People may share a name, so a supervisor sees an address with each. An engineer sees none.
import calls { Edit }
import test_tabs { BrowserTab, becomes_true, css }
import server/scenarios { wait }
import ./account { signed_in }
import ./engineers { set_limit_of }
import ./increases { grant_until, increase_ids }
import ./lab { Lab, open_lab }
import ./main { play }
import ./parts { add_part, set_part_limit }
import ./people { invited_as }
import ./plans { Details }
import ./roles
import ./screens { type_points }

with scenarios, test_tabs

test "two engineers of one name are told apart in the list, on their page and in both forms" {
  play(() => {
    _ = invited_as("Sam Lee", "sam.lee")
    _ = invited_as("Sam Lee", "s.lee")
    tab = signed_in("admin").open_tab("/engineers")
    expect tab.texts(css("tbody td:first-child")) == [
      "Admin (admin@example.com)",
      "Sam Lee (s.lee@example.com)",
      "Sam Lee (sam.lee@example.com)",
    ]

    tab.click(css("tbody tr:nth-child(2) a"))
    expect tab.texts(css("h1")) == ["Sam Lee's limit (s.lee@example.com)"]
    (button, heading) = each(
      ("Set limit", "Set Sam Lee's limit (s.lee@example.com)"),
      ("Grant an increase", "Raise Sam Lee's limit for a while (s.lee@example.com)"),
    )
    tab.click(button)
    expect tab.texts(css("h1")) == [heading] and not tab.screen().contains("sam.lee@")
  })
}

test "a filter by engineer keeps namesakes apart" {
  play(() => {
    (lab, name) = (open_lab(), each("Sam Lee", "Lee, Sam; R&D: 100%"))
    for mailbox in ["sam.lee", "s.lee"] {
      _ = invited_as(name, mailbox).0
        .send(Server.plans.add(lab.details("By {mailbox}", "20:1 30:1")))
    }

    tab = lab.admin.open_tab(each("/", "/parts/{lab.mirror}"))
    tab.click(css("button[popovertarget]", showing: "Engineer"))
    tab.click(css("label", showing: "{name} (s.lee@example.com)"))
    expect tab.texts(css(".tests tbody a")) == ["By s.lee"]
  })
}

test "the histories say which of two supervisors of one name it was, even once they've left" {
  play(() => {
    (lab, (sue, _)) = (open_lab(), invited_as("Sue Park", "sue", :supervisor))
    (boss, boss_id) = invited_as("Sue Park", "boss2", :supervisor)
    set_limit_of(boss, lab.ann_id, "10:5 200:5")
    grant_until(boss, lab.ann_id, "10:7 200:7", "2027-03-05")
    set_part_limit(boss, lab.mirror, "10:6 200:6")
    lab.admin.send(Server.people.set_disabled(boss_id, true))

    (reader, by) = each((copy sue, "Sue Park (boss2@example.com)"), (copy lab.ann, "Sue Park"))
    tab = reader.open_tab("/engineers/{lab.ann_id}")
    expect tab.texts(css(".changes strong"))[..2]
      == ["{by} granted an increase through Mar 5, 2027", "{by} set the limit"]
    expect tab.is_visible("Rough road trial · granted by {by}")
    tab.visit("/parts/{lab.mirror}")
    expect tab.texts(css(".changes strong"))[0] == "{by} set the limit"
    expect tab.received_text().contains("@example.com") == (by != "Sue Park")
  })
}

test "a name isn't shown ahead of its address, however slow that is" {
  play(() => {
    lab = open_lab()
    tab = lab.admin.open_tab("/parts")
    tab.set_network(:late_reply(5s), only: "/_calls/account/addresses")
    if each(true, false) { tab.click("Engineers") } else { tab.visit("/engineers") }
    expect becomes_true(20s, () => tab.is_visible("ann"))
    expect tab.is_visible("(ann@example.com)")
  })
}

test "an open screen gains a newcomer's address, and loses them all if its supervisor is demoted" {
  play(() => {
    (lab, (sue, sue_id)) = (open_lab(), invited_as("Sue Park", "sue", :supervisor))
    tab = sue.open_tab("/parts/{lab.mirror}")
    set_part_limit(invited_as("Sue Park", "boss2", :supervisor).0, lab.mirror, "10:6 200:6")
    expect becomes_true(15s, () => tab.is_visible("Sue Park (boss2@example.com) set the limit"))
    lab.admin.send(Server.people.set_role(sue_id, :engineer))
    expect becomes_true(15s, () => not tab.screen().contains("@"))
  })
}

test "a long address isn't cut short in a test's history or under People" {
  play(() => {
    lab = open_lab()
    (sam, _) = invited_as("Sam Lee", "samuel.lee.chassis.and.suspension.prototypes")
    id = sam.send(Server.plans.add(lab.details("Sweep", "20:1 30:1")))
    tab = lab.admin.open_tab(each("/tests/{id}", "/people"))
    tab.resize(390, 800)
    expect not tab.overflows_horizontally(css(".list div > small", showing: "samuel"))
  })
}

// ## The order in which they're drawn

// Whether the first of these begins `line`, and each of the others is wholly after the last.
fn is_drawn_in_order(tab: BrowserTab, line: Str, pieces: [Text]) -> Bool {
  boxes = pieces.map(piece => tab.bounding_box(piece))
  boxes[0].x < tab.bounding_box(line).x + 1.0
    and every i in 1..boxes.size { boxes[i - 1].x + boxes[i - 1].width <= boxes[i].x }
}

test "the preview draws a test's name first and its engineer's address last, whatever the name" {
  set_time_limit(2m)
  play(() => {
    lab = open_lab()
    bracket = add_part(lab.admin, "2000 bracket", "10:8 200:8")
    title: plans.Title = each("Sweep\u{202e}", "מבחן", "Sweep\u{2069}\u{202e}", "Sweep\u{2067}")
    _ = lab.ann.send(Server.plans.add(Details {
      ..lab.details(title, "20:3 180:3"),
      part_id: bracket,
    }))

    tab = lab.admin.open_tab("/engineers/{lab.ann_id}/limit")
    type_points(tab, "10:2 200:2")
    expect is_drawn_in_order(tab, css(".impact li"), [
      css(".impact li a"),
      css(".impact li bdi", text: "2000 bracket"),
      css(".impact li bdi", text: "ann"),
      css(".impact li .address"),
    ])
  })
}

test "an increase's reason doesn't turn round who granted it" {
  play(() => {
    lab = open_lab()
    tab = lab.admin.open_tab("/tests/{lab.plan("Sweep\u{202e}", "20:6 180:6")}")
    tab.click("Grant an increase")
    tab.type("Last day", "2027-03-05")
    tab.click("Grant increase")
    tab.visit("/engineers/{lab.ann_id}")
    name = tab.bounding_box(css(".increases bdi", text: "Admin"))
    expect name.x + name.width <= tab.bounding_box(css(".increases .address")).x
    expect tab.is_visible("For Sweep · granted by Admin (admin@example.com)")
  })
}

fn rename_mirror(lab: Lab, name: plans.Title) {
  mirror = lab.admin.send(Server.parts.one(lab.mirror)).details
  _ = lab.admin.send(Server.parts.update(lab.mirror, Edit.of(mirror, parts.Details {
    ..mirror,
    name,
  })))
}

test "a name that someone else has just saved doesn't turn round the notice that quotes it" {
  play(() => {
    lab = open_lab()
    tab = lab.admin.open_tab("/parts/{lab.mirror}/edit")
    tab.type("Name", "Mine")
    rename_mirror(lab, "A\u{202e}")
    wait(15s)
    tab.click("Save part")
    expect tab.texts(css(".field-error"))
      == ["While you were editing, this changed to: A\u{202e} Keep mine Use theirs"]
    tab.resize(800, 800)
    expect tab.bounding_box("Keep mine").x < tab.bounding_box("Use theirs").x
  })
}

// ## Every screen

// Each name here is one person's, so that it says which address has to go with it.
table Person | name_shown: Str | role: roles.Role {
  planner    | "Pia Roth"      | :engineer
  setter     | "Sal Voss"      | :supervisor
  granter    | "Gus Orr"       | :supervisor
  leaver     | "Lou Webb"      | :admin
}

// Gives the ids of the planner, their test and the granter, once each history has one of every
// entry. Every name and reason ends in `ending`.
fn do_everything(lab: Lab, ending: Str) -> (Text, Text, Text) {
  [(planner, id), (setter, _), (granter, granter_id), (leaver, leaver_id)] =
    Person.all.map(it => invited_as("{it.name_shown}{ending}", it.name, it.role)) else never
  plan_id = planner.send(Server.plans.add(lab.details("Sweep{ending}", "20:6 180:6")))
  rename_mirror(lab, "Mirror{ending}")
  set_limit_of(setter, id, "10:6 200:6")
  set_part_limit(leaver, lab.mirror, "10:5 200:5")
  set_part_limit(setter, lab.mirror, "10:8 200:8")
  set_limit_of(setter, granter_id, "10:4 200:4")
  set_limit_of(leaver, id, "10:4 200:4", copy_from: granter_id)
  grant_until(leaver, id, "10:7 200:7", "2027-03-05", reason: "A trial{ending}")
  granter.send(Server.increases.withdraw(id, increase_ids(planner, id)[0]))
  grant_until(granter, id, "10:7 50:7", "2027-03-05", reason: "A trial{ending}")
  lab.admin.send(Server.people.set_disabled(leaver_id, true))
  (id, plan_id, granter_id)
}

// Calls `look` on every screen, and again for all that it can be made to show.
fn tour(lab: Lab, visitor: Person, look: fn(BrowserTab), ending: Str = "") {
  (id, plan_id, granter_id) = do_everything(lab, ending)
  tab = signed_in(visitor.name).open_tab("/account")
  look(tab)
  for path in [
    "/", "/tests/new", "/tests/{plan_id}", "/tests/{plan_id}/copy", "/tests/{plan_id}/edit",
    "/parts", "/parts/new", "/parts/{lab.mirror}", "/parts/{lab.mirror}/edit", "/people",
    "/engineers", "/engineers/{id}", "/engineers/{id}/limit", "/engineers/{id}/increase",
    "/engineers/{id}/increase/{plan_id}",
  ] {
    tab.visit(path)
    look(tab)
    for column in ["Part", "Engineer"] {
      filter = css("button[popovertarget]", showing: column)
      if tab.count(filter) == 0 { continue }
      tab.click(filter)
      look(tab)
      tab.press("escape")
    }

    if tab.count(css("header button", text: "Delete")) > 0 {
      tab.click("Delete")
      look(tab)
      tab.press("escape")
    }

    if tab.is_visible("Frequency 1") { type_points(tab, "10:9 200:9") }
    if tab.is_visible("Copy from") { tab.type("Copy from", granter_id) }
    look(tab)
  }

  // The last form warns of an edit to its test, and other screens remind them of its draft.
  edit_of_test =
    Edit.of(lab.details("Sweep{ending}", "20:6 180:6"), lab.details("Sweep{ending}", "20:7 180:7"))
  _ = signed_in("planner").send(Server.plans.update(plan_id, edit_of_test))
  wait(15s)
  look(tab)
  tab.click("Parts")
  look(tab)
}

test "wherever a supervisor is shown a name, that person's address comes next" {
  set_time_limit(2m)
  play(() => {
    var seen = Set<Person>()
    tour(open_lab(), :setter, tab => {
      for person in Person.all {
        // An avatar shows initials, and has the name as its label.
        shown = "{tab.title()}\n{tab.screen()}".replace("({person.name_shown})", "")
        for rest in shown.split_text(person.name_shown)[1..] {
          expect rest.first_bytes(50).contains("{person.name}@example.com")
          seen.add(person)
        }
      }
    })

    expect seen.size == Person.all.size
  })
}

test "no screen shows an engineer an address, or is sent one" {
  set_time_limit(2m)
  play(() => {
    tour(open_lab(), :planner, tab => {
      expect not "{tab.screen()}{tab.received_text()}".contains("@example.com")
    })
  })
}

// A right-to-left word, and then all that could carry a direction beyond the name that it's in.
const hebrew = "מבחן"
const overrides = "\u{202a}\u{202b}\u{202c}\u{202d}\u{202e}\u{2066}\u{2067}\u{2029}\u{85}\u{1c}"

fn times_in(text: Str) -> Int { text.split_text(hebrew).size - 1 }

// Markup isolates a name with <bdi>, and plain text puts it between U+2068 and U+2069.
test "every screen isolates each name and reason from the text around it" {
  set_time_limit(2m)
  play(() => {
    var count = 0
    tour(
      open_lab(),
      each(:setter, :planner),
      ending: " {hebrew}\u{2069}\u{2068}{overrides}",
      tab => {
        shown = "{tab.title()}\n{tab.texts(css("body"))[0]}"
        expect not shown.chars.list().any(char => overrides.contains("{char}"))

        in_text: List<Text> =
          shown.split_text("\u{2068}")[1..].map(rest => rest.split_text("\u{2069}")[0])
        expect in_text.size == shown.split_text("\u{2069}").size - 1
        isolated = (tab.texts(css("bdi")) + in_text).filter(it => it.contains(hebrew))
        expect isolated.all(it => it.trim().ends_with(hebrew)) and isolated.size == times_in(shown)
        count += isolated.size
      },
    )

    expect count > 20
  })
}
