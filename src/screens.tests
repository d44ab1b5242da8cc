// How scenes type into, and read from, the things that several screens have.
import test_tabs { BrowserTab, css }
import ../share/curve { Curve, curve_of }

// ## A form's points

// Types points such as "10:2 50:4.5" into a form, and adds rows for them if it has to.
pub fn type_points(tab: BrowserTab, points: Str) {
  for i, point in points.words().list() {
    (hertz, strength) = point.cut(':')
    if i >= tab.count(css(".points li")) { tab.click("Add a point") }
    tab.type("Frequency {i + 1}", hertz)
    tab.type("Strength {i + 1}", strength else "")
  }
}

// Gives the text in each row, as a line to paste.
pub fn rows_in(tab: BrowserTab) -> List<Text> {
  List.filled_by(
    tab.count(css(".points li")),
    i => "{tab.value("Frequency {i + 1}")}\t{tab.value("Strength {i + 1}")}",
  )
}

// Gives the curve that those rows make, with the lines that are chosen.
pub fn curve_in(tab: BrowserTab) -> Curve {
  lines = if tab.value("Lines") == "log_log" { "log " } else { "" }
  curve_of(lines + rows_in(tab).join(" ").replace("\t", ":"))
}

// ## A verdict

pub fn headline(tab: BrowserTab) -> Text { tab.texts(css(".verdict h2")).join("") }
pub fn faults_listed(tab: BrowserTab) -> List<Text> { tab.texts(css(".verdict li > *")) }
