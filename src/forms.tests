// What every form that has a curve's points has in common.
import test_tabs { BrowserTab, css }
import server/scenarios
import ../share/curve { curve_of }
import ./main { play }
import ./parts { set_part_limit }
import ./plans { Lab, open_lab }

with scenarios, test_tabs

type Form =
  | new_test
  | copied_test
  | saved_test
  | new_part
  | saved_part
  | limit
  | increase
  | increase_for_test

fn Form.open(self, lab: Lab) -> BrowserTab {
  id = lab.plan("Hard", "20:6 180:6")
  match self {
    :new_test => lab.ann.open_tab("/tests/new?part={lab.mirror}")
    :copied_test => lab.ann.open_tab("/tests/{id}/copy")
    :saved_test => lab.ann.open_tab("/tests/{id}/edit")
    :new_part => lab.admin.open_tab("/parts/new")
    :saved_part => lab.admin.open_tab("/parts/{lab.mirror}/edit")
    :limit => lab.admin.open_tab("/engineers/{lab.ann_id}/limit")
    :increase => lab.admin.open_tab("/engineers/{lab.ann_id}/increase")
    :increase_for_test => lab.admin.open_tab("/engineers/{lab.ann_id}/increase/{id}")
  }
}

const notched: List<Text> = ["10.0\t8.00", "50.0\t7.00", "60.0\t1.00", "70.0\t6.00", "200.0\t5.00"]

// Gives each row of a form's points as a line to paste.
pub fn rows_in(tab: BrowserTab) -> List<Text> {
  List.filled_by(
    tab.count(css(".points li")),
    i => "{tab.value("Frequency {i + 1}")}\t{tab.value("Strength {i + 1}")}",
  )
}

// ## Removing a point

test "a double click on Remove leaves the notch that comes next" {
  play(() => {
    lab = open_lab()
    set_part_limit(lab.admin, lab.mirror, "10:8 50:8 60:1 70:8 200:8")
    tab = lab.admin.open_tab("/parts/{lab.mirror}/edit")
    tab.double_click("Remove point 2")
    tab.click("Save part")
    expect lab.admin.send(Server.parts.one(lab.mirror)).details.limit
      == curve_of("10:8 60:1 70:8 200:8")
  })
}

type Press = click | double_click | enter | held_enter

fn Press.make(self, tab: BrowserTab, button: Str) {
  match self {
    :click => tab.click(button)
    :double_click => tab.double_click(button)
    :enter => tab.press_in(button, "enter")
    :held_enter => {
      tab.focus(button)
      tab.key_down("enter")
      tab.key_repeat("enter")
      tab.key_up("enter")
    }
  }
}

test "however Remove is pressed, it takes its own point and no other" {
  play(() => {
    tab = Form.all[each(0..Form.all.size)].open(open_lab())
    for press in Press.all {
      for at in 0..notched.size - 1 {
        tab.paste("Frequency 1", notched.join("\n"))
        press.make(tab, "Remove point {at + 1}")
        expect rows_in(tab) == notched[..at] + notched[at + 1..]
      }
    }
  })
}

// ## Keeping what has been entered

test "a test that's being written is still there after a look at the parts" {
  play(() => {
    tab = Form.new_test.open(open_lab())
    tab.type("Name", "Sweep")
    tab.paste("Frequency 1", notched.join("\n"))
    tab.click("Parts")
    tab.back()
    expect rows_in(tab) == notched and tab.value("Name") == "Sweep"
  })
}
