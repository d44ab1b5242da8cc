// Points as text, to and from a spreadsheet.
import extra/data_table/clipboard_text
import ../../share/curve { Curve, Point }

pub data Unreadable { reason: Text }

pub fn as_text(points: Curve) -> Text {
  clipboard_text.write(points.map(point => ["{point.hertz}", "{point.strength}"]))
}

// Reads a point from each line, after a heading if there is one. One bad line refuses them all,
// since a point that's left out unseen could be a notch or a peak.
pub fn read(text: Str) -> Curve {
  var points = List<Point>()
  for i, line in text.lines() {
    is_heading = i == 0 and not line.bytes.any(byte => byte.is_digit())
    if is_heading or line.is_blank() { continue }
    points.push(point_in(line) else fail Unreadable { reason: "Line {i + 1} {problem_with(line)}" })
  }

  if not curve.is_rising(points) {
    fail Unreadable { reason: "Each frequency has to be higher than the one before it." }
  }

  Curve.of(points) else fail Unreadable { reason: "Paste from 2 to {curve.max_points} points." }
}

fn point_in(line: Str) -> Point? {
  (hertz, strength) = try cells_in(line)
  if doubt_in(line) is not none { return none }
  Point.read(with_decimal_point(hertz), with_decimal_point(strength))
}

fn problem_with(line: Str) -> Text {
  Doubt { number, small, large } =
    doubt_in(line) else return "isn't a frequency and a strength, such as 12.5 and 3.25."
  advice = "Write it without a thousands mark or extra zeros."
  "has {number}, which could be {small} or {large}. {advice}"
}

fn cells_in(line: Str) -> (Text, Text)? {
  separator: u8 = if line.has('\t') {
    '\t'
  } else if line.has(';') {
    ';'
  } else if line.has(',') {
    ','
  } else {
    ' '
  }

  [hertz, strength] =
    line.trim().split(separator).list().filter(cell => not cell.is_blank()) else return none
  (hertz.trim(), strength.trim())
}

// A number as it was pasted, and its two readings. 2.000 is two thousand in much of Europe, and
// 2,000 is two.
data Doubt { number: Text, small: F64, large: Int }

// Gives the first number that could be entered whichever way it's read.
fn doubt_in(line: Str) -> Doubt? {
  (hertz, strength) = try cells_in(line)
  if doubt_about(hertz, it => Point.read(it, "1") is not none) is some(doubt) { return doubt }
  doubt_about(strength, it => Point.read("1", it) is not none)
}

fn doubt_about(number: Str, can_be_entered: fn(Str) -> Bool) -> Doubt? {
  small = number.replace(",", ".")
  (thousands, some(rest)) = small.cut('.') else return none
  if rest.size != 3 or thousands.starts_with("0") { return none }
  large = thousands + rest
  if not can_be_entered(small) or not can_be_entered(large) { return none }
  Doubt { number, small: try small.to_float(), large: try large.to_int() }
}

// A comma before three digits may be for thousands, so it's left to be refused.
fn with_decimal_point(number: Str) -> Text {
  if number.cut(',').1 is some(decimals) and decimals.size < 3 {
    number.replace(",", ".")
  } else {
    number
  }
}
