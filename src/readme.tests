// The example in README.md, step by step. Change the two together.
import test_tabs { css, open_tab, role }
import server/scenarios { checkpoint }
import ./account { mailed_code, sign_in_by_form }
import ./main { play }
import ./screens { faults_listed, headline, type_points }

test "in a new lab, a test is marked at fault, and passes once it's trimmed"
    with scenarios, test_tabs {
  play(() => {
    (tab, since) = (open_tab("/"), checkpoint())
    sign_in_by_form(tab, "admin", "a-password")
    tab.click("Parts")
    tab.click("Add a part")
    tab.type("Name", "Mirror")
    type_points(tab, "10:8 80:8 110:2 140:8 200:8")
    tab.click("Save part")

    tab.click("People")
    tab.type("Their name", "Ann")
    tab.type("Their email", "ann@example.com")
    tab.click("Invite")
    tab.click("Engineers")
    tab.click("Ann")
    tab.click("Set limit")
    type_points(tab, "10:6 200:6")
    tab.click("Save limit")

    tab.click("Sign out")
    tab.visit("/reset#{mailed_code("ann", since)}")
    tab.type("Password", "another-password")
    tab.click("Set password")
    tab.click("Sign in with it")
    sign_in_by_form(tab, "ann", "another-password")

    tab.click("Plan a test")
    tab.type("Name", "Sweep")
    tab.type("Part", "Mirror")
    tab.click(role(:option, "Mirror"))
    type_points(tab, "20:4 180:4")
    expect headline(tab) == "Doesn't pass"
    expect faults_listed(tab) == [
      "100–120 Hz",
      "Over the part's limit",
      "Worst at 110 Hz: 4.00 g, where 2.00 g is allowed.",
    ]

    tab.click("Trim to fit")
    tab.click("Save test")
    expect headline(tab) == "Passes"
    expect tab.texts(css(".points-table td")).chunks(2).map(cells => cells.join(":"))
      == ["20.0:4.00", "100.0:4.00", "110.0:2.00", "120.0:4.00", "180.0:4.00"]
  })
}
