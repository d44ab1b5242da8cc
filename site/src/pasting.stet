// Points as text, to and from a spreadsheet.
import unicode
import extra/data_table/clipboard_text
import ../../share/curve { Curve, Point }

pub data Unreadable { reason: Text }

pub fn as_text(points: Curve) -> Text {
  clipboard_text.write(points.map(point => ["{point.hertz}", "{point.strength}"]))
}

// Reads a point from each line, after a heading if there is one. One bad line refuses them all,
// since a point that's left out unseen could be a notch or a peak.
pub fn read(text: Str) -> Curve {
  lines = text.lines()
  first = lines.find_where(line => not line.is_blank()) else 0
  var points = List<Point>()
  for i, line in lines {
    if line.is_blank() or (i == 0 and is_heading(line)) { continue }
    points.push(point_in(line) else fail Unreadable { reason: problem_with(line, i + 1) })
    if cells_in(line)?.columns != cells_in(lines[first])?.columns {
      fail Unreadable {
        reason: "Line {i + 1} doesn't fill the same two columns as line {first + 1}.",
      }
    }
  }

  if not curve.is_rising(points) {
    fail Unreadable { reason: "Each frequency has to be higher than the one before it." }
  }

  Curve.of(points) else fail Unreadable { reason: "Paste from 2 to {curve.max_points} points." }
}

// Nothing is converted, so a heading has to say that its columns are in Hz and g.
fn is_heading(line: Str) -> Bool {
  for char in line.chars {
    if unicode.category(char) is :decimal_number | :letter_number | :other_number { return false }
  }

  Cells { hertz, strength, .. } = cells_in(line) else return false
  ends_in(hertz, "Hz") and ends_in(strength, "g")
}

// A slash or a hyphen doesn't end a word, since mV/g and milli-g aren't g.
fn ends_in(cell: Str, unit: Str) -> Bool {
  pieces = unicode.split_where(cell, char => {
    char is ',' | '<' | '>' or unicode.category(char) is :open_punctuation | :close_punctuation
  })

  unicode.words(pieces.join(" ")).last() is some(word) and unicode.equals_no_case(word, unit)
}

fn point_in(line: Str) -> Point? {
  Cells { hertz, strength, .. } = try cells_in(line)
  if doubt_in(line) is not none { return none }
  Point.read(with_decimal_point(hertz), with_decimal_point(strength))
}

fn problem_with(line: Str, line_number: Int) -> Text {
  if doubt_in(line) is some(Doubt { number, small, large }) {
    advice = "Write it without a thousands mark or extra zeros."
    return "Line {line_number} has {number}, which could be {small} or {large}. {advice}"
  }

  problem = if is_one_number(line) {
    "Line {line_number} could be one number with a thousands mark, and not two columns."
  } else {
    "Line {line_number} isn't a frequency and a strength, such as 12.5 and 3.25."
  }

  if line_number > 1 { return problem }
  "{problem} Points must be in Hz and g, and a heading's two cells have to end in those."
}

// The two cells that a line fills, and which columns those are.
data Cells { hertz: Text, strength: Text, columns: (Int, Int) }

fn cells_in(line: Str) -> Cells? {
  if is_one_number(line) { return none }
  separator: u8 = if line.has('\t') {
    '\t'
  } else if line.has(';') {
    ';'
  } else if line.has(',') {
    ','
  } else {
    ' '
  }

  // A run of spaces is one gap, and not a row of blank cells.
  cells = if separator == ' ' { line.words().list() } else { line.split(separator).list() }
  [left, right] =
    List.filled_by(cells.size, i => i).filter(i => not cells[i].is_blank()) else return none
  Cells { hertz: cells[left].trim(), strength: cells[right].trim(), columns: (left, right) }
}

// Whether a line's comma or space may mark thousands, and not a second column. Plain columns can
// have 10 100, so a space only counts before a zero, as in 1 000.
fn is_one_number(line: Str) -> Bool {
  number = unicode.trim_where(line, char => char is ',' | '+' or char.is_space())
  [thousands, rest] = unicode.split_where(number, char => char is ',' | ' ') else return false
  (hundreds, decimals) = rest.cut('.')
  thousands.size <= 3
    and hundreds.size == 3
    and "{thousands}{hundreds}{decimals else ""}".bytes.all(byte => byte.is_digit())
    and (number.has(',') or hundreds.starts_with("0"))
}

// A number as it was pasted, and its two readings. 2.000 is two thousand in much of Europe, and
// 2,000 is two.
data Doubt { number: Text, small: F64, large: Int }

// Gives the first number that could be entered whichever way it's read.
fn doubt_in(line: Str) -> Doubt? {
  Cells { hertz, strength, .. } = try cells_in(line)
  if doubt_about(hertz, it => Point.read(it, "1") is not none) is some(doubt) { return doubt }
  doubt_about(strength, it => Point.read("1", it) is not none)
}

fn doubt_about(number: Str, can_be_entered: fn(Str) -> Bool) -> Doubt? {
  small = number.replace(",", ".")
  (thousands, some(rest)) = small.cut('.') else return none
  if rest.size != 3 or thousands.starts_with("0") { return none }
  large = thousands + rest
  if not can_be_entered(small) or not can_be_entered(large) { return none }
  Doubt { number, small: try small.to_float(), large: try large.to_int() }
}

// A comma before three digits may be for thousands, so it's left to be refused.
fn with_decimal_point(number: Str) -> Text {
  if number.cut(',').1 is some(decimals) and decimals.size < 3 {
    number.replace(",", ".")
  } else {
    number
  }
}
