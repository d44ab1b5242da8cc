// What every form that has a curve's points has in common.
import calls { Edit }
import test_tabs { BrowserTab, css }
import server/scenarios { wait }
import ../share/curve { Curve, curve_of }
import ./account { sign_in_by_form }
import ./lab { Lab, open_lab }
import ./main { play }
import ./parts { set_part_limit }
import ./engineers
import ./overview
import ./screens { rows_in, type_points }
import ./plans

with scenarios, test_tabs

pub type Form =
  | new_test
  | copied_test
  | saved_test
  | new_part
  | saved_part
  | limit
  | increase
  | increase_for_test

fn Form.person(self) -> Str {
  if self is :new_test | :copied_test | :saved_test { "ann" } else { "admin" }
}

pub fn Form.open(self, lab: Lab) -> BrowserTab {
  id = lab.plan("Hard", "20:6 180:6")
  tab = test_tabs.open_tab(match self {
    :new_test => "/tests/new?part={lab.mirror}"
    :copied_test => "/tests/{id}/copy"
    :saved_test => "/tests/{id}/edit"
    :new_part => "/parts/new"
    :saved_part => "/parts/{lab.mirror}/edit"
    :limit => "/engineers/{lab.ann_id}/limit"
    :increase => "/engineers/{lab.ann_id}/increase"
    :increase_for_test => "/engineers/{lab.ann_id}/increase/{id}"
  })

  sign_in_by_form(tab, @person(), "a-password")
  tab
}

const notched: List<Text> = ["10.0\t8.00", "50.0\t7.00", "60.0\t1.00", "70.0\t6.00", "200.0\t5.00"]

// ## Removing a point

test "a double click on Remove leaves the notch that comes next" {
  play(() => {
    lab = open_lab()
    set_part_limit(lab.admin, lab.mirror, "10:8 50:8 60:1 70:8 200:8")
    tab = lab.admin.open_tab("/parts/{lab.mirror}/edit")
    tab.double_click("Remove point 2")
    tab.click("Save part")
    expect lab.admin.send(Server.parts.one(lab.mirror)).details.limit
      == curve_of("10:8 60:1 70:8 200:8")
  })
}

type Press = click | double_click | enter | held_enter

fn Press.make(self, tab: BrowserTab, button: Str) {
  match self {
    :click => tab.click(button)
    :double_click => tab.double_click(button)
    :enter => tab.press_in(button, "enter")
    :held_enter => {
      tab.focus(button)
      tab.key_down("enter")
      tab.key_repeat("enter")
      tab.key_up("enter")
    }
  }
}

test "however Remove is pressed, it takes its own point and no other" {
  play(() => {
    tab = Form.all[each(0..Form.all.size)].open(open_lab())
    for press in Press.all {
      for at in 0..notched.size - 1 {
        tab.paste("Frequency 1", notched.join("\n"))
        press.make(tab, "Remove point {at + 1}")
        expect rows_in(tab) == notched[..at] + notched[at + 1..]
      }
    }
  })
}

// ## Pasting

test "a paste with a number that could be read two ways says so, and changes nothing" {
  play(() => {
    tab = Form.saved_test.open(open_lab())
    (pasted, start) = each(
      ("10\t1.000\n200\t2.5", "Line 1 has 1.000, which could be 1 or 1000."),
      ("10\t2\n2,000\t2.5", "Line 2 has 2,000, which could be 2 or 2000."),
    )
    tab.paste("Frequency 1", pasted)
    expect tab.has_text(css("body"), "{start} Write it without a thousands mark or extra zeros.")
    expect rows_in(tab) == ["20.0\t6.00", "180.0\t6.00"]
  })
}

// Opens the form for the mirror's limit, which is 20 g from 10 to 2,000 Hz.
fn mirror_form() -> BrowserTab {
  lab = open_lab()
  set_part_limit(lab.admin, lab.mirror, "10:20 2000:20")
  lab.admin.open_tab("/parts/{lab.mirror}/edit")
}

const at_20_g: List<Text> = ["10.0\t20.00", "2000.0\t20.00"]

test "points under a heading in other units aren't pasted, and the refusal names line 1" {
  play(() => {
    tab = mirror_form()
    for heading in [
      "Hz\tm/s²", "kHz\tg", "Hz\tmg", "Hz\tg²/Hz", "Hz\tg rms", "g\tHz", "Frequency\tLevel",
    ] {
      tab.reload()
      tab.paste("Frequency 1", "{heading}\n10\t29.4\n200\t29.4")
      expect rows_in(tab) == at_20_g
      expect tab.has_text(css("body"), "Nothing was pasted. Line 1 ")
        and tab.has_text(css("body"), "Points must be in Hz and g")
    }
  })
}

test "points are pasted under a heading in Hz and g, or under none" {
  play(() => {
    tab = mirror_form()
    heading = each("Hz\tg\n", "Frequency (Hz)\tPeak [G]\n", "Frequency, Hz\tStrength, g\n", "")
    tab.paste("Frequency 1", "{heading}10\t29.4\n200\t29.4")
    expect rows_in(tab) == ["10.0\t29.40", "200.0\t29.40"]
  })
}

// ## Choosing the lines

// Fills in the rest of the form, saves it, and gives the curve that was saved.
pub fn Form.save(self, lab: Lab, tab: BrowserTab) -> Curve? {
  match self {
    :new_test | :copied_test | :saved_test => {
      tab.type("Name", "Sweep")
      tab.click("Save test")
      id = lab.ann.send(Server.overview.everything())[0].id
      lab.ann.send(Server.plans.one(id)).written.details.points
    }
    :new_part | :saved_part => {
      tab.type("Name", "Axle")
      tab.click("Save part")
      lab.ann.send(Server.parts.list())[0].details.limit
    }
    :limit => {
      tab.click("Save limit")
      lab.ann.send(Server.engineers.own_allowance()).standing
    }
    :increase | :increase_for_test => {
      tab.type("Last day", "2027-03-05")
      tab.type("Reason", "A trial")
      tab.click("Grant increase")
      lab.ann.send(Server.engineers.own_allowance()).increases.first()?.points
    }
  }
}

test "every form keeps its choice of lines through a paste, new rows and a reload, and saves it" {
  play(() => {
    (lab, form) = (open_lab(), Form.all[each(0..Form.all.size)])
    tab = form.open(lab)
    expect tab.value("Lines") == "linear"
    tab.type("Lines", "Log-log")
    tab.reload()
    tab.paste("Frequency 1", "10\t1\n20\t2")
    tab.click("Insert a point after point 1")
    tab.click("Remove point 1")
    tab.click("Add a point")
    tab.reload()
    type_points(tab, "15:5 20:2 30:6")
    expect tab.value("Lines") == "log_log"
    expect form.save(lab, tab) == curve_of("log 15:5 20:2 30:6")
  })
}

// ## Keeping what has been entered

test "a test that's being written is still there after a look at the parts" {
  play(() => {
    tab = Form.new_test.open(open_lab())
    tab.type("Name", "Sweep")
    tab.paste("Frequency 1", notched.join("\n"))
    tab.click("Parts")
    tab.back()
    expect rows_in(tab) == notched and tab.value("Name") == "Sweep"
  })
}

type Absence = link_and_back | link_and_address | reload | closed_tab

fn Absence.go_through(self, tab: BrowserTab) -> BrowserTab {
  address = tab.address()
  match self {
    :link_and_back => {
      tab.click("Parts")
      tab.back()
    }
    :link_and_address => {
      tab.click("Parts")
      tab.visit(address)
    }
    :reload => tab.reload()
    :closed_tab => {
      wait(2s)
      tab.close()
      return test_tabs.open_tab(address)
    }
  }

  tab
}

test "every form keeps its points while its person is away" {
  play(() => {
    var tab = Form.all[each(0..Form.all.size)].open(open_lab())
    for i, absence in Absence.all {
      rows = notched[..notched.size - i % 2]
      tab.paste("Frequency 1", rows.join("\n"))
      tab = absence.go_through(tab)
      expect rows_in(tab) == rows
    }
  })
}

test "a form's points are forgotten at a Cancel, and when its person signs out" {
  play(() => {
    form = Form.all[each(0..Form.all.size)]
    tab = form.open(open_lab())
    (address, untouched) = (tab.address(), rows_in(tab))
    for button in ["Cancel", "Sign out"] {
      tab.paste("Frequency 1", notched.join("\n"))
      tab.click(button)
      if button == "Sign out" { sign_in_by_form(tab, form.person(), "a-password") }
      tab.visit(address)
      expect rows_in(tab) == untouched
    }
  })
}

test "points that were kept say so, and don't undo a lowering that was saved meanwhile" {
  play(() => {
    lab = open_lab()
    tab = Form.saved_part.open(lab)
    tab.paste("Frequency 1", notched.join("\n"))
    tab.click("Parts")
    set_part_limit(lab.admin, lab.mirror, "10:1 200:1")
    tab.visit("/parts/{lab.mirror}/edit")
    expect tab.is_visible("You typed this earlier, and it hasn't been saved.")
    tab.click("Save part")
    expect lab.admin.send(Server.parts.one(lab.mirror)).details.limit == curve_of("10:1 200:1")
  })
}

// ## Forms that begin from a test

test "an engineer can't raise the increase that a supervisor is about to grant" {
  play(() => {
    lab = open_lab()
    id = lab.plan("Hard", "20:5 180:5")
    tab = lab.admin.open_tab("/tests/{id}")
    tab.click("Grant an increase")
    change = Edit.of(lab.details("Hard", "20:5 180:5"), lab.details("Hard", "20:900 180:900"))
    _ = lab.ann.send(Server.plans.update(id, change))
    wait(5s)
    expect tab.is_visible(
      "ann (ann@example.com) has changed the test's points since you opened this form."
    )
    tab.type("Last day", "2027-03-05")
    tab.click("Grant increase")
    expect lab.ann.send(Server.engineers.own_allowance()).curves().has(curve_of("20:5 180:5"))
  })
}

type Meanwhile = rewrite | type_date | type_reason | come_back(Absence)
type Meanwhiles = List<Meanwhile> where it.size <= 6

fn rewrite_first_test(lab: Lab, strength: Int) {
  id = lab.ann.send(Server.overview.everything())[0].id
  was = lab.ann.send(Server.plans.one(id)).written.details
  change = Edit.of(was, lab.details("Hard", "20:{strength} 180:{strength}"))
  _ = lab.ann.send(Server.plans.update(id, change))
  wait(5s)
}

test "a supervisor grants the points that they were first shown, whatever the engineer does" (
  steps: Meanwhiles,
) {
  set_time_limit(2m)
  play(() => {
    lab = open_lab()
    var tab = Form.increase_for_test.open(lab)
    var (shown, has_begun) = (rows_in(tab), false)
    for i, step in steps {
      match step {
        :rewrite => rewrite_first_test(lab, 100 + i)
        :type_date => tab.type("Last day", "2027-03-09")
        :type_reason => tab.type("Reason", "A trial")
        :come_back(absence) => {
          tab = absence.go_through(tab)
          if tab.is_visible("Continue here") { tab.click("Continue here") }

          // A form that they haven't begun is a new one, which they read afresh.
          if not has_begun { shown = rows_in(tab) }
        }
      }

      if step is :type_date | :type_reason { has_begun = true }
    }

    tab.type("Last day", "2027-03-05")
    tab.click("Grant increase")
    [granted] = lab.ann.send(Server.engineers.own_allowance()).increases else panic("it's one")
    expect granted.points.map(point => "{point.hertz}\t{point.strength}") == shown
  })
}

test "a form that's begun from a test keeps the lines that the test had" {
  play(() => {
    (lab, form) = (open_lab(), each(Form.copied_test, Form.increase_for_test))
    tab = form.open(lab)
    change = Edit.of(lab.details("Hard", "20:6 180:6"), lab.details("Hard", "log 20:6 180:6"))
    _ = lab.ann.send(Server.plans.update(lab.ann.send(Server.overview.everything())[0].id, change))
    wait(5s)
    expect tab.has_text(css("main"), "has changed the test's points")
      == (form is :increase_for_test)
    expect form.save(lab, tab) == curve_of("20:6 180:6")
  })
}

test "a copy doesn't follow the test that it was made from" {
  play(() => {
    lab = open_lab()
    tab = Form.copied_test.open(lab)
    shown = rows_in(tab)
    rewrite_first_test(lab, 100)
    expect rows_in(tab) == shown
  })
}

// ## Undoing a trim

type Entry = number | half_a_number | paste | new_row | removal

fn Entry.make(self, tab: BrowserTab) {
  match self {
    :number => tab.type("Strength 1", "1.25")
    :half_a_number => tab.type("Frequency 1", "")
    :paste => tab.paste("Frequency 1", notched.join("\n"))
    :new_row => tab.click("Add a point")
    :removal => tab.click("Remove point 2")
  }
}

test "Undo is offered only while it would take back the trim and nothing else" {
  play(() => {
    tab = Form.saved_test.open(open_lab())
    for entry in Entry.all {
      tab.paste("Frequency 1", "20\t2\n120\t6")
      tab.click("Trim to fit")
      wait(1s)
      tab.type("Name", "After {entry.name}")
      expect tab.is_visible("Undo")
      entry.make(tab)
      wait(1s)
      expect not tab.is_visible("Undo")
    }
  })
}
