import ../../share/curve { curve_of }

test "points are read from a spreadsheet, a CSV file or plain columns" {
  text = each(
    "Hz\tg\r\n10\t1.5\r\n12.5\t3.25\r\n",
    "10\t1,5\n12,5\t3,25",
    "10;1,5\n12,5;3,25",
    "10, 1.5\n12.5,3.25",
    " 10   1.5\n\n12.5 3.25",
    as_text(curve_of("10:1.5 12.5:3.25")),
  )
  expect read(text) == curve_of("10:1.5 12.5:3.25")
}

test "a line that's in doubt refuses the whole paste" {
  line = each("1,000\t2", "20\t2\t3", "20", "20\t2.005", "20\t-1", "Hz\tg", "20,5,2")
  expect read("0.5\t1\n{line}\n3000\t1") fails e and e.reason.starts_with("Line 2 isn't")
  expect read("1O\t1\n20\t1\n30\t1") fails e and e.reason.starts_with("Line 1 isn't")
  expect read("20\t1\n10\t1") fails e and e.reason.starts_with("Each frequency")
  expect read("20\t1") fails e and e.reason == "Paste from 2 to 100 points."
}

test "1.000 and 2.000 Hz from a German spreadsheet aren't taken for 1 and 2 Hz" {
  expect read("1.000\t2,5\n2.000\t3") fails e and e.reason.starts_with("Line 1 isn't")
}
