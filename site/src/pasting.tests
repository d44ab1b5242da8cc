import ../../share/curve { curve_of }

test "points are read from a spreadsheet, a CSV file or plain columns" {
  text = each(
    "Hz\tg\r\n10\t1.5\r\n12.5\t3.25\r\n",
    "10\t1,5\n12,5\t3,25",
    "10;1,5\n12,5;3,25",
    "10.00\t1.500\n12.50\t3.250",
    "10, 1.5\n12.5,3.25",
    " 10   1.5\n\n12.5 3.25",
    as_text(curve_of("10:1.5 12.5:3.25")),
  )
  expect read(text) == curve_of("10:1.5 12.5:3.25")
}

test "each line has its own separator" {
  expect read("10\t3\n20 4\n30;4,5\n40,5") == curve_of("10:3 20:4 30:4.5 40:5")
}

test "a line that's in doubt refuses the whole paste" {
  line = each("1,250\t2", "20\t1,500", "20\t2\t3", "20", "20\t2.005", "20\t-1", "Hz\tg", "20,5,2")
  expect read("0.5\t1\n{line}\n3000\t1") fails e and e.reason.starts_with("Line 2 isn't")
  expect read("1O\t1\n20\t1\n30\t1") fails e and e.reason.starts_with("Line 1 isn't")
  expect read("20\t1\n10\t1") fails e and e.reason.starts_with("Each frequency")
  expect read("20\t1") fails e and e.reason == "Paste from 2 to 100 points."
}

test "1.000 and 2.000 Hz from a German spreadsheet aren't taken for 1 and 2 Hz" {
  expect read("1.000\t2,5\n2.000\t3") fails e and e.reason.starts_with("Line 1 has 1.000,")
}

test "a number that could be read two ways is named, with both readings" {
  (text, start) = each(
    ("10\t1.000\n200\t2.5", "Line 1 has 1.000, which could be 1 or 1000."),
    ("10\t2\n2,000\t2.5", "Line 2 has 2,000, which could be 2 or 2000."),
    ("0.5\t1\n1,000\t2\n3000\t1", "Line 2 has 1,000, which could be 1 or 1000."),
    ("Hz;g\n\n12,500;1,000\n20.000;1", "Line 3 has 12,500, which could be 12.5 or 12500."),
    ("10, 1.000\n200, 2.5", "Line 1 has 1.000, which could be 1 or 1000."),
  )
  expect read(text) fails e
    and e.reason == "{start} Write it without a thousands mark or extra zeros."
}

test "a strength of 1.500 is read, since 1,500 g can't be entered" {
  expect read("10\t1.500\n200\t2.500") == curve_of("10:1.5 200:2.5")
}

// Writes `units` with that many decimals, as a spreadsheet that marks thousands would.
fn written(units: Int, decimals: Int, marks: (Str, Str)) -> Text {
  (thousands_mark, decimal_mark) = marks
  (whole, part) = (units / 10.pow(decimals), units % 10.pow(decimals))
  start = if whole < 1000 {
    "{whole}"
  } else {
    "{whole / 1000}{thousands_mark}{(whole % 1000).zero_pad(3)}"
  }

  if part == 0 { start } else { "{start}{decimal_mark}{part.zero_pad(decimals)}" }
}

type Round = Int where 1 <= it <= 200

test "a paste is read as it was meant or refused, however its numbers are marked" (
  numbers: (curve.Hertz, curve.Strength),
  round: Round,
) {
  drawn = Point { hertz: numbers.0, strength: numbers.1 }
  marks = each((",", "."), (".", ","), (" ", ","), ("'", "."), ("", "."), ("", ","))
  point = each(
    drawn,
    Point { ..drawn, hertz: curve.Hertz.units(round * 1000) },
    Point { ..drawn, strength: 1000 },
  )
  (hertz, strength) =
    (written(point.hertz.units, 1, marks), written(point.strength.units, 2, marks))
  for separator in ["\t", ";"] {
    found = some(Row("{hertz}{separator}{strength}", line_number: 1).point()) catch _ { none }
    expect found == point or (found is none and marks.0 != "")
  }
}

type Thousands = Int where 1 <= it <= 25

test "a number with three digits after its mark is said to have two readings if both could be entered" (
  whole: Thousands,
  hundreds: u8,
) {
  (mark, separator) = (each(".", ","), each("\t", ";"))
  rest = Int(hundreds % 10) * 100 + each(0, 50, 5)
  (number, large) = ("{whole}{mark}{rest.zero_pad(3)}", whole * 1000 + rest)
  small = if rest == 0 { "{whole}" } else { "{whole}.{rest / 100}" }
  (line, is_either) = each(
    ("{number}{separator}3", rest % 100 == 0 and large <= 20_000),
    ("3{separator}{number}", large == 1000),
  )

  reason = {
    _ = read("0.1{separator}1\n{line}")
    ""
  } catch e {
    e.reason
  }

  if is_either {
    expect reason.starts_with("Line 2 has {number}, which could be {small} or {large}. ")
  } else {
    expect reason == "" or reason.starts_with("Line 2 isn't a frequency and a strength")
  }
}

// ## The first line

// It's none if the paste is refused.
fn pasted(text: Str) -> Curve? {
  some(read(text)) catch _ { none }
}

fn is_refused_for_its_units(text: Str) -> Bool {
  _ = read(text) catch e {
    return e.reason.starts_with("Line 1 ") and e.reason.contains("Points must be in Hz and g")
  }

  false
}

test "a first point in full-width digits isn't dropped as a heading" {
  expect is_refused_for_its_units("１０\t９\n20\t1\n30\t1")
}

// What may come before a cell's unit, and whether it has a digit.
const openings: List<(Text, Bool)> = [
  ("", false),
  ("Peak ", false),
  ("Peak, ", false),
  ("Peak,", false),
  ("Hz or g\u{a0}", false),
  ("周波数 ", false),
  ("\u{feff}", false),
  ("10 ", true),
  ("１０ ", true),
  ("٣ ", true),
  ("×¹⁰ ", true),
]

const brackets: List<(Text, Text)> = [
  ("", ""),
  ("(", ")"),
  ("[ ", " ]"),
  ("\{", "}"),
  ("<", ">"),
  ("（", "）"),
]

// The first three are hertz, and the next two are g.
const unit_names: List<Text> = [
  "Hz", "HZ", "hz", "g", "G", "kHz", "rad/s", "g²/Hz", "Hz max", "mg", "m/s²", "g rms", "mV/g",
  "milli-g", "Level",
]

test "a first line is skipped just when it has no digit, and its cells end in Hz and then g" (
  picks: [(u8, u8); 2],
) {
  [(first_opening, first_has_digit), (second_opening, second_has_digit)] =
    picks.map(pick => openings[Int(pick.0) % openings.size]) else never
  [first_brackets, second_brackets] =
    picks.map(pick => brackets[Int(pick.1) % brackets.size]) else never
  for i, first in unit_names {
    for j, second in unit_names {
      text = "{first_opening}{first_brackets.0}{first}{first_brackets.1}\t"
        + "{second_opening}{second_brackets.0}{second}{second_brackets.1}\n10\t3\n200\t3"
      if i < 3 and 3 <= j < 5 and not first_has_digit and not second_has_digit {
        expect read(text) == curve_of("10:3 200:3")
      } else {
        expect is_refused_for_its_units(text)
      }
    }
  }
}

test "any other first line gives a point or a refusal, and is never left out" (first: Text) {
  if first.is_blank() or first.has('\n') or first.lower_ascii().contains("hz") { return }
  expect pasted("{first}\n19000\t3\n20000\t3")?.size is none | some(3)
}

// ## The columns

test "a sheet of Hz, mm and g isn't taken for points, even with a blank in each row" {
  rows = each("5\t10\t\n20\t\t3\n200\t\t3", "5\t10\t\n20\t8\t")
  expect pasted("Hz\tmm\tg\n{rows}") is none
  expect read("5\t10\t\n20\t\t3\n200\t\t3") fails e
    and e.reason == "Line 2 doesn't fill the same two columns as line 1."
}

test "one column of thousands isn't taken for points" {
  expect is_refused_for_its_units("1,000\n2,000")
  expect read("10\t5\n2,000.5\t3") fails e and e.reason.starts_with("Line 2 isn't a frequency")
  expect read("10,5\n2,000") fails e
    and e.reason == "Line 2 could be one number with a thousands mark, and not two columns."
}

test "a column that's blank on every line is ignored" {
  text = each(
    "\t10\t3\n\t200\t3",
    "10\t\t3\n200\t\t3",
    "10\t3\t\n200\t3\t",
    "10,3\n200,3",
    "10   3\n200 3",
  )
  expect read(text) == curve_of("10:3 200:3")
}

test "a line of two numbers and a comma is a point, unless that could be a thousands comma" {
  expect read("10,5\n20,50\n30, 100\n40.5,100\n1000,100")
    == curve_of("10:5 20:50 30:100 40.5:100 1000:100")
}

// Each bit says whether one of a row's four cells is filled.
type Filled = Int where 1 <= it <= 15

fn row_of(filled: Filled, values: [Text], separator: Str) -> Text {
  var used = 0, cells = List<Text>()
  for column in 0..4 {
    is_filled = (filled >> column) & 1 == 1
    cells.push(if is_filled { values[min(used, 1)] } else { "" })
    if is_filled { used += 1 }
  }

  cells.join(separator)
}

test "a sheet is pasted just when all of its lines fill the same two columns" (others: Filled) {
  (separator, has_heading) = (each("\t", ";", ","), each(true, false))
  rows: List<List<Text>> = [
    if has_heading { ["Hz", "g"] } else { ["5", "1"] },
    ["10", "2"],
    ["20", "3"],
  ]
  for odd_one in 0..rows.size {
    for its_own in 1..=15 {
      lines = List.filled_by(
        rows.size,
        i => row_of(if i == odd_one { its_own } else { others }, rows[i], separator),
      )
      if its_own == others and others is 3 | 5 | 6 | 9 | 10 | 12 {
        expect read(lines.join("\n"))
          == curve_of(if has_heading { "10:2 20:3" } else { "5:1 10:2 20:3" })
      } else {
        expect pasted(lines.join("\n")) is none
      }
    }
  }
}

type FourDigitsOrMore = Int where 1_000 <= it <= 999_999

test "a line that's one number with a thousands mark is never a point" (whole: FourDigitsOrMore) {
  marks = each((",", "."), (".", ","), (" ", "."), (" ", ","), ("\u{a0}", "."))
  number = written(whole * 10 + each(0, 5), 1, marks)

  // 1 500 is how plain columns give 500 g at 1 Hz, and 25.000,5 how a CSV file gives 5 g at 25 Hz.
  if (marks.0 == " " and whole % 1000 >= 100) or (marks.0 == "." and whole > 20_000) { return }
  line = each("{number}", " {number} ", "{number}\t", ";{number}", "{number},", "+{number}")
  expect pasted("0.1,1\n{line}") is none and pasted("0.1,1,\n{line}") is none
}

// ## Which refusal wins

test "a line that can't be read is named before frequencies that don't rise" {
  expect read("10\t3\n5\t3\nx\ty") fails e
    and e.reason == "Line 3 isn't a frequency and a strength, such as 12.5 and 3.25."
}

test "a number with two readings is named before the columns that its line fills" {
  advice = "Write it without a thousands mark or extra zeros."
  expect read("10\t3\n\t2,000\t3") fails e
    and e.reason == "Line 2 has 2,000, which could be 2 or 2000. {advice}"
}

test "blank lines count in a line's number, but don't set the columns" {
  expect read("\n10\t3\n\n\t20\t3") fails e
    and e.reason == "Line 4 doesn't fill the same two columns as line 2."
}

test "a heading doesn't count as a point" {
  expect read("Hz\tg\n10\t3") fails e and e.reason == "Paste from 2 to 100 points."
}
