// What every form that has a curve's points has in common.
import test_tabs { BrowserTab, css }
import server/scenarios
import ../share/curve { curve_of }
import ./main { play }
import ./parts { set_part_limit }
import ./plans { open_lab }

with scenarios, test_tabs

test "a double click on Remove leaves the notch that comes next" {
  play(() => {
    lab = open_lab()
    set_part_limit(lab.admin, lab.mirror, "10:8 50:8 60:1 70:8 200:8")
    tab = lab.admin.open_tab("/parts/{lab.mirror}/edit")
    tab.double_click("Remove point 2")
    tab.click("Save part")
    expect lab.admin.send(Server.parts.one(lab.mirror)).details.limit
      == curve_of("10:8 60:1 70:8 200:8")
  })
}
