// Points as text, to and from a spreadsheet.
import unicode
import extra/data_table/clipboard_text
import ../../share/curve { Curve, Point }

pub data Unreadable { reason: Text }

pub fn as_text(points: Curve) -> Text {
  clipboard_text.write(points.map(point => ["{point.hertz}", "{point.strength}"]))
}

// One bad line refuses them all, since a point that's left out unseen could be a notch or a peak.
// The first refusal wins: that of the first bad line, and only then those of the whole curve.
pub fn read(text: Str) -> Curve {
  var paste = Paste {}
  for i, line in text.lines() {
    if line.is_blank() { continue }
    paste.add(line, line_number: i + 1) catch problem {
      fail Unreadable { reason: problem.reason(line_number: i + 1) }
    }
  }

  if not curve.is_rising(paste.points) {
    fail Unreadable { reason: "Each frequency has to be higher than the one before it." }
  }

  Curve.of(paste.points)
    else fail Unreadable { reason: "Paste from 2 to {curve.max_points} points." }
}

// ## One line

// What can be wrong with a line, in the order in which it's looked for.
type Problem =
  | one_number
  | not_two_cells
  | two_readings(Doubt)
  | not_a_point
  | other_columns(first_line: Int)

fn Problem.reason(self, line_number: Int) -> Text {
  // A first line that isn't a point may have been meant as a heading.
  units = if line_number == 1 {
    " Points must be in Hz and g, and a heading's two cells have to end in those."
  } else {
    ""
  }

  "Line {line_number} " + match self {
    :one_number => "could be one number with a thousands mark, and not two columns.{units}"
    :not_two_cells | :not_a_point =>
      "isn't a frequency and a strength, such as 12.5 and 3.25.{units}"
    :two_readings(Doubt { number, small, large }) =>
      "has {number}, which could be {small} or {large}. "
        + "Write it without a thousands mark or extra zeros."
    :other_columns(first_line) => "doesn't fill the same two columns as line {first_line}."
  }
}

// What has been read so far. `first` is the first line that wasn't blank, even if it's a heading.
type Paste { points: List<Point> = [], first: Row? = none }

fn Paste.add(edit self, line: Str, line_number: Int) {
  row = Row(line, line_number)
  if not row.is_heading() { @points.push(row.point()) }
  if @first is not some(first) {
    @first = row
  } else if row.columns != first.columns {
    fail Problem.other_columns(first.line_number)
  }
}

// The two cells that a line fills, and which columns those are.
type Row { line_number: Int, hertz: Text, strength: Text, columns: (Int, Int) }

fn Row.new(line: Str, line_number: Int) -> Row {
  cells = cells_in(line)
  [left, right] = List.filled_by(cells.size, i => i).filter(i => not cells[i].is_blank())
    else fail Problem.not_two_cells
  Row {
    line_number,
    hertz: cells[left].trim(),
    strength: cells[right].trim(),
    columns: (left, right),
  }
}

fn Row.point(self) -> Point {
  hertz = number_in(@hertz, can_be_entered: it => Point.read(it, "1") is not none)
  strength = number_in(@strength, can_be_entered: it => Point.read("1", it) is not none)
  Point.read(hertz, strength) else fail Problem.not_a_point
}

// Nothing is converted, so a heading has to say that its columns are in Hz and g.
fn Row.is_heading(self) -> Bool {
  @line_number == 1
    and not has_digit(@hertz + @strength)
    and ends_in(@hertz, "Hz")
    and ends_in(@strength, "g")
}

fn has_digit(text: Str) -> Bool {
  for char in text.chars {
    if unicode.category(char) is :decimal_number | :letter_number | :other_number { return true }
  }

  false
}

// A slash or a hyphen doesn't end a word, since mV/g and milli-g aren't g.
fn ends_in(cell: Str, unit: Str) -> Bool {
  pieces = unicode.split_where(cell, char => {
    char is ',' | '<' | '>' or unicode.category(char) is :open_punctuation | :close_punctuation
  })

  unicode.words(pieces.join(" ")).last() is some(word) and unicode.equals_no_case(word, unit)
}

// ## What a comma means
// It may part two columns, mark decimals or mark thousands, and only this section decides which.
// `cells_in` decides whether it parts columns, and `number_in` reads any that's left in a cell.
// What may be a thousands mark is never guessed at.

// Commas part the columns only on a line that has no tab or semicolon, and isn't just one number.
fn cells_in(line: Str) -> List<Str> {
  if could_be_one_number(line) { fail Problem.one_number }
  for separator in "\t;,".bytes {
    if line.has(separator) { return line.split(separator).list() }
  }

  // A run of spaces is one gap, and not a row of blank cells.
  line.words().list()
}

// Plain columns can have 10 100, so a space only counts before a zero, as in 1 000.
fn could_be_one_number(line: Str) -> Bool {
  number = unicode.trim_where(line, char => char is ',' | '+' or char.is_space())
  [thousands, rest] = unicode.split_where(number, char => char is ',' | ' ') else return false
  (hundreds, decimals) = rest.cut('.')
  thousands.size <= 3
    and hundreds.size == 3
    and "{thousands}{hundreds}{decimals else ""}".bytes.all(byte => byte.is_digit())
    and (number.has(',') or hundreds.starts_with("0"))
}

// A number as it was pasted, and its two readings. 2.000 is two thousand in much of Europe, and
// 2,000 is two.
data Doubt { number: Text, small: F64, large: Int }

// Gives a cell as `Point.read` takes it. That refuses any comma that's left.
fn number_in(cell: Str, can_be_entered: fn(Str) -> Bool) -> Text {
  as_decimal = cell.replace(",", ".")
  (whole, some(rest)) = as_decimal.cut('.') else return cell

  // Before fewer than three digits, a comma can only be for decimals.
  if rest.size < 3 { return as_decimal }

  as_thousands = whole + rest
  if rest.size == 3
      and not whole.starts_with("0")
      and can_be_entered(as_decimal)
      and can_be_entered(as_thousands)
      and (as_decimal.to_float(), as_thousands.to_int()) is (some(small), some(large)) {
    fail Problem.two_readings(Doubt { number: cell, small, large })
  }

  cell
}
