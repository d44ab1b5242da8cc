// Log-log lines, from the forms through to the verdicts and the histories.
import test_tabs { BrowserTab, css }
import server/scenarios { kill, start, wait }
import ../share/curve { curve_of, true_strength }
import ./account { signed_in }
import ./engineers { set_limit_of }
import ./increases { grant_until }
import ./lab { Lab, open_lab }
import ./main { play }
import ./people { invited }
import ./screens { faults_listed, headline }
import ./plans
import ./parts

with scenarios, test_tabs

// The mirror takes f² / 50 g at f Hz, and Ann's own limit is far above that.
fn mirror_lab() -> Lab { open_lab(part: "log 5:0.5 20:8", standing: "1:100 5000:100") }

fn over(whose: Str, range: Str, worst: Str) -> List<Text> {
  [range, "Over the {whose} limit", "Worst at {worst} is allowed."]
}

fn lines_shown(tab: BrowserTab, place: Str = "aside") -> List<Text> {
  tab.texts(css("{place} .points-table > p"))
}

test "changing only a limit's lines is previewed and recorded, and can cost a pass" {
  play(() => {
    lab = open_lab(part: "5:0.5 20:8", standing: "1:100 5000:100")
    theirs = lab.ann.open_tab("/tests/{lab.plan("Sweep", "10:3 20:3")}")
    expect headline(theirs) == "Passes"

    office = lab.admin.open_tab("/parts/{lab.mirror}/edit")
    office.type("Lines", "Log-log")
    expect office.texts(css(".impact strong, .impact a"))
      == ["1 saved test would lose a pass", "Sweep"]
    office.click("Save part")
    for row in ["first", "last"] { office.click(css(".changes li:{row}-child summary")) }
    expect lines_shown(office) == ["Lines: Log-log"]
    expect lines_shown(office, ".changes") == ["Lines: Log-log", "Lines: Linear"]

    fault = over("part's", "10–12.3 Hz", "10 Hz: 3.00 g, where 2.00 g")
    wait(5s)
    expect headline(theirs) == "Lost its pass" and faults_listed(theirs) == fault
    grant_until(lab.admin, lab.ann_id, "5:200 20:200", "2027-03-05")
    kill()
    start([])
    theirs.reload()
    expect headline(theirs) == "Lost its pass" and faults_listed(theirs) == fault

    office.visit("/parts/{lab.mirror}/edit")
    office.type("Lines", "Linear")
    office.click("Save part")
    theirs.reload()
    expect headline(theirs) == "Passes"
    expect theirs.texts(css(".events strong")) == ["Gained a pass", "Lost its pass", "Passed"]
  })
}

test "a log-log test may lie along its limit, and its copy is log-log until that's changed" {
  play(() => {
    lab = mirror_lab()
    tab = lab.ann.open_tab("/tests/{lab.plan("Whole", "log 5:0.5 20:8")}")
    expect headline(tab) == "Passes"
    tab.visit("/tests/{lab.plan("Sweep", "log 10:2 20:8")}")
    expect headline(tab) == "Passes" and lines_shown(tab) == ["Lines: Log-log"]

    tab.click("Make a copy")
    expect tab.value("Lines") == "log_log" and headline(tab) == "Passes"
    tab.type("Lines", "Linear")
    tab.click("Save test")
    expect lines_shown(tab) == ["Lines: Linear"]
    expect faults_listed(tab) == over("part's", "10–20 Hz", "15 Hz: 5.00 g, where 4.50 g")
  })
}

test "a test whose own lines are changed starts afresh, and hasn't lost a pass" {
  play(() => {
    lab = mirror_lab()
    tab = lab.ann.open_tab("/tests/{lab.plan("Sweep", "log 10:2 20:8")}/edit")
    tab.type("Lines", "Linear")
    tab.click("Save test")
    expect headline(tab) == "Doesn't pass"
    expect tab.texts(css(".events strong")) == ["Didn't pass", "Passed"]
  })
}

test "a linear test can go over a log-log limit between its points, come close or touch it" {
  play(() => {
    lab = mirror_lab()
    tab = lab.ann.open_tab("/tests/{lab.plan("Over", "7:0.9 17:5.7")}")
    expect faults_listed(tab) == over("part's", "7.4–16.6 Hz", "12 Hz: 3.30 g, where 2.88 g")
    tab.visit("/tests/{lab.plan("Close", "7:0.4 17:5.2")}")
    expect headline(tab) == "Passes"
      and tab.is_visible("It comes closest at 12 Hz, with 0.08 g to spare.")
    tab.visit("/tests/{lab.plan("Touching", "7.5:1 12.5:3")}")
    expect headline(tab) == "Passes" and tab.is_visible("It has no room to spare at 10 Hz.")
  })
}

test "an increase that's begun from a test has its lines, and only they take it beyond the limit" {
  play(() => {
    lab = open_lab(part: "10:20 2000:20", standing: "100:2 400:4")
    tab = lab.admin.open_tab("/tests/{lab.plan("Sweep", "log 100:2 400:4")}")
    expect faults_listed(tab) == over("engineer's", "100–400 Hz", "225 Hz: 3.00 g, where 2.83 g")

    tab.click("Grant an increase")
    expect tab.value("Lines") == "log_log"
    tab.type("Last day", "2027-03-05")
    tab.type("Lines", "Linear")
    tab.click("Grant increase")
    expect tab.has_text(css("form"), "That's nowhere above their standing limit")
    tab.type("Lines", "Log-log")
    tab.click("Grant increase")
    expect headline(tab) == "Passes through Mar 5, 2027"

    tab.visit("/engineers/{lab.ann_id}")
    tab.click(css(".increases summary"))
    tab.click(css(".changes li:first-child summary"))
    expect lines_shown(tab) == ["Lines: Linear"]
    expect lines_shown(tab, each(".increases", ".changes")) == ["Lines: Log-log"]
  })
}

test "where a log-log limit and increase cross, a test may touch the dip but not go over it" {
  play(() => {
    (lab, lines) = (open_lab(part: "10:20 2000:20", standing: "log 100:8 400:2"), each("", "log "))
    grant_until(lab.admin, lab.ann_id, "log 100:2 400:8", "2027-03-05")
    tab = lab.ann.open_tab("/tests/{lab.plan("Touching", "{lines}100:4 400:4")}")
    expect headline(tab) == "Passes through Mar 5, 2027"
    tab.visit("/tests/{lab.plan("Over", "{lines}100:4.5 400:4.5")}")
    expect faults_listed(tab) == over("engineer's", "177.7–225 Hz", "200 Hz: 4.50 g, where 4.00 g")
  })
}

fn limit_of_mirror(lab: Lab) -> curve.Curve {
  lab.admin.send(Server.parts.one(lab.mirror)).details.limit
}

test "a form that's open elsewhere takes a change of lines as a change of points" {
  play(() => {
    lab = open_lab(part: "10:1 100:4", standing: "1:100 5000:100")
    address: Text = "/parts/{lab.mirror}/edit"
    (first, second) = (lab.admin.open_tab(address), invited("sue", :supervisor).0.open_tab(address))
    (has_begun, is_away) = each((false, false), (true, false), (true, true))
    if has_begun { second.type("Strength 2", "5") } else { second.set_network(:offline) }
    if is_away { second.click("Parts") }
    first.type("Lines", "Log-log")
    first.click("Save part")
    if is_away { second.visit(address) }
    if not has_begun { second.type("Strength 2", "5") }
    second.set_network(:ok)

    second.click("Save part")
    expect second.has_text(css("form"), "This changed while you were editing.")
    expect limit_of_mirror(lab) == curve_of("log 10:1 100:4")

    // Neither choice puts one person's points with the other's lines.
    (choice, kept) = each(("Keep mine", "10:1 100:5"), ("Use theirs", "log 10:1 100:4"))
    second.click(choice)
    second.click("Save part")
    expect limit_of_mirror(lab) == curve_of(kept)
  })
}

const no_zero = "A log-log curve can't have 0 g. Enter at least 0.01 g, or choose Linear."

test "a paste leaves Log-log chosen, and its zero can be saved only as Linear" {
  play(() => {
    lab = open_lab(part: "log 10:1 100:4", standing: "1:100 5000:100")
    tab = lab.admin.open_tab("/parts/{lab.mirror}/edit")
    tab.paste("Frequency 1", "10\t0\n100\t4")
    expect tab.value("Lines") == "log_log" and tab.value("Strength 1") == "0.00"
    tab.click("Save part")
    expect tab.is_visible(no_zero) and limit_of_mirror(lab) == curve_of("log 10:1 100:4")
    tab.type("Lines", "Linear")
    tab.click("Save part")
    expect limit_of_mirror(lab) == curve_of("10:0 100:4")
  })
}

test "a log-log test that has a zero says why it can't be checked" {
  play(() => {
    lab = mirror_lab()
    tab = lab.ann.open_tab("/tests/{lab.plan("Sweep", "10:0 20:1")}/edit")
    tab.type("Lines", "Log-log")
    expect headline(tab) == ""
    expect tab.is_visible("To check this test, give every point at least 0.01 g, or choose Linear.")
  })
}

test "the server refuses a log-log zero, or a curve with both kinds of lines" {
  play(() => {
    admin = signed_in("admin")
    (second, message) = each(
      (`"strength": 0, "lines": "log_log"`, no_zero),
      (`"strength": 4`, "A curve's lines are all Linear or all Log-log."),
    )
    limit = `[{"hertz": 10, "strength": 1, "lines": "log_log"}, {"hertz": 100, ` + second + "}]"
    reply = admin.post(
      "/_calls/parts/add",
      `{"details": {"name": "Seat", "notes": "", "limit": ` + limit + "}}",
    )
    expect reply.status() == 400 and reply.contains(message)
    expect admin.send(Server.parts.list()).is_empty()
  })
}

test "an engineer can't change even the lines of a limit" {
  play(() => {
    lab = mirror_lab()
    expect parts.set_part_limit(lab.ann, lab.mirror, "5:0.5 20:8") fails e and e.kind is :forbidden
    expect set_limit_of(lab.ann, lab.ann_id, "log 1:100 5000:100") fails e and e.kind is :forbidden
  })
}

test "a trim keeps the test's lines, and follows a log-log limit closely" {
  play(() => {
    lab = mirror_lab()
    id = lab.plan("Sweep", "10:2 20:8")
    tab = lab.ann.open_tab("/tests/{id}/edit")
    tab.click("Trim to fit")
    expect tab.value("Lines") == "linear"
    tab.click("Save test")
    points = lab.ann.send(Server.plans.one(id)).written.details.points
    expect headline(tab) == "Passes" and points[0].hertz == 10 and points.last()?.hertz == 20
    expect 4.41 <= (true_strength(points, 15.0) else 0.0) <= 4.5

    tab.visit("/tests/{lab.plan("Flat", "log 5:2 20:2")}/edit")
    tab.click("Trim to fit")
    tab.click("Undo")
    expect tab.value("Lines") == "log_log" and headline(tab) == "Doesn't pass"
    tab.click("Trim to fit")
    tab.click("Save test")
    expect headline(tab) == "Passes" and lines_shown(tab) == ["Lines: Log-log"]
    expect tab.texts(css(".points-table td")) == ["5.0", "0.50", "10.0", "2.00", "20.0", "2.00"]
  })
}

// ## The chart

fn view_of(tab: BrowserTab) -> Text {
  tab.texts(css(`[aria-label="Axes"] [aria-pressed="true"]`)).join("")
}

// How far below the straight line between its ends the part's limit is drawn, at the most.
fn sag_of_limit(tab: BrowserTab) -> F64 {
  places = (tab.attribute(css(".part polyline"), "points") else "").words().list().map(place => {
    (x, y) = place.cut(',')
    (x.to_float() else never, y?.to_float() else never)
  })

  ((x0, y0), (x1, y1)) = (places[0], places[places.size - 1])
  places.map(((x, y)) => y - y0 - (y1 - y0) * (x - x0) / (x1 - x0)).max() else never
}

test "a chart that has a log-log curve opens in Log-log, and reads the same in every view" {
  play(() => {
    lab = mirror_lab()
    tab = lab.ann.open_tab("/tests/{lab.plan("Sweep", "10:2 20:8")}")
    expect view_of(tab) == "Log-log" and sag_of_limit(tab) < 0.2
    expect tab.texts(css(".legend li"))
      == ["Part's limit (log-log)", "Engineer's limit", "Planned test"]
    expect tab.texts(css(".strengths span")) == ["2", "5", "10", "20"]

    // From 9.7 to 20 Hz, it's up to 0.53 g under its chord, on an axis of 20 g.
    tab.click("Linear")
    expect sag_of_limit(tab).is_near(1000.0 * 0.53 / 20.0, 0.3)
    for view in ["Linear", "Log", "Log-log"] {
      tab.click(view)
      tab.focus(css(".chart svg"))
      tab.press("right")
      expect view_of(tab) == view and tab.is_visible("At 10 Hz")
      expect tab.texts(css(".legend b")) == ["2.00 g", "100.00 g", "2.00 g"]
    }
  })
}

test "each chart's curves choose its view, until someone picks one" {
  play(() => {
    lab = mirror_lab()
    tab = lab.ann.open_tab("/parts/{lab.mirror}")
    expect view_of(tab) == "Log-log"
    tab.click("My limit")
    expect view_of(tab) == "Linear"
    tab.click("Linear")
    tab.back()
    expect view_of(tab) == "Linear"
  })
}
