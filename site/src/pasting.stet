// Points as text, to and from a spreadsheet.
import extra/data_table/clipboard_text
import ../../share/curve { Curve, Point }

pub data Unreadable { reason: Text }

pub fn as_text(points: Curve) -> Text {
  clipboard_text.write(points.map(point => ["{point.hertz}", "{point.strength}"]))
}

// Reads a point from each line, after a heading if there is one. One bad line refuses them all,
// since a point that's left out unseen could be a notch or a peak.
pub fn read(text: Str) -> Curve {
  var points = List<Point>()
  for i, line in text.lines() {
    is_heading = i == 0 and not line.bytes.any(byte => byte.is_digit())
    if is_heading or line.is_blank() { continue }
    points.push(point_in(line) else fail Unreadable {
      reason: "Line {i + 1} isn't a frequency and a strength, such as 12.5 and 3.25.",
    })
  }

  if not curve.is_rising(points) {
    fail Unreadable { reason: "Each frequency has to be higher than the one before it." }
  }

  Curve.of(points) else fail Unreadable { reason: "Paste from 2 to {curve.max_points} points." }
}

fn point_in(line: Str) -> Point? {
  separator: u8 = if line.has('\t') {
    '\t'
  } else if line.has(';') {
    ';'
  } else if line.has(',') {
    ','
  } else {
    ' '
  }

  [hertz, strength] =
    line.trim().split(separator).list().filter(cell => not cell.is_blank()) else return none
  (first, second) = (with_decimal_point(hertz.trim()), with_decimal_point(strength.trim()))
  if as_thousands(first) is some(other) and Point.read(other, second) is not none { return none }
  if as_thousands(second) is some(other) and Point.read(first, other) is not none { return none }
  Point.read(first, second)
}

// In much of Europe, 2.000 is two thousand. A line that makes sense both ways is refused.
fn as_thousands(number: Str) -> Text? {
  (thousands, some(rest)) = number.cut('.') else return none
  if rest.size == 3 and not thousands.starts_with("0") { thousands + rest } else { none }
}

// A comma before three digits may be for thousands, so it's left to be refused.
fn with_decimal_point(number: Str) -> Text {
  if number.cut(',').1 is some(decimals) and decimals.size < 3 {
    number.replace(",", ".")
  } else {
    number
  }
}
