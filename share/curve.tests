// Reads a curve such as "10:2 50:4.5", which has a frequency and a strength for each point.
// "log 10:2 50:4.5" is a log-log one.
pub fn curve_of(text: Str) -> Curve { Curve.of(points_of(text)) else panic("that isn't a curve") }

fn points_of(text: Str) -> List<Point> {
  lines: Lines = if text.starts_with("log ") { :log_log } else { :linear }
  (text.strip_prefix("log ") else text).words().list().map(word => {
    (hertz, strength) = word.cut(':')
    point = Point.read(hertz, strength else "") else panic("that isn't a point")
    Point { ..point, lines }
  })
}

// A slow model of a line's strength, for tests to compare with. It's written from the rule in
// NOTES.md, so don't have it share code with the program.
pub fn true_strength_between(start: Point, end: Point, hertz: F64) -> F64 {
  (f0, g0, f1, g1) = (F64(start.hertz), F64(start.strength), F64(end.hertz), F64(end.strength))
  match start.lines {
    :linear => g0 + (g1 - g0) * (hertz - f0) / (f1 - f0)
    :log_log => g0 * (g1 / g0).pow((hertz / f0).ln() / (f1 / f0).ln())
  }
}

// It's none where the curve has no points.
pub fn true_strength(curve: Curve, hertz: F64) -> F64? {
  for i in 1..curve.size {
    if F64(curve[i - 1].hertz) <= hertz <= F64(curve[i].hertz) {
      return true_strength_between(curve[i - 1], curve[i], hertz)
    }
  }

  none
}

// Makes a curve from tenths of a hertz and hundredths of a g. A log-log one has 0.01 g for a zero.
pub fn curve_from(lines: Lines, units: [(Int, Int)]) -> Curve? {
  least = if lines is :log_log { 1 } else { 0 }
  Curve.of(units.map(((step, level)) => Point {
    hertz: Hertz.units(step),
    strength: Strength.units(max(level, least)),
    lines,
  }))
}

test "a curve has two points or more, and its frequencies rise" {
  expect Curve.of(points_of("10:2 10.1:0")) is not none
  expect Curve.of(points_of(each("", "10:2", "10:2 10:3", "10:2 30:2 20:2"))) is none
}

test "a curve has one choice of lines, and a log-log one has no zero" {
  expect Curve.of(points_of("log 10:2 20:0.01")) is not none
  expect Curve.of(points_of(each("log 10:0 20:2", "log 10:2 20:0 30:2", "log 10:2 20:0"))) is none
  expect Curve.of(points_of("10:2 20:2") + points_of("log 30:2 40:2")) is none
}

expect peak(curve_of("10:2 20:7.5 30:3")) == 7.5
