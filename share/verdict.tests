import ./allowance { Increase }
import ./curve { Lines, curve_from, curve_of, peak }

// For a test that doesn't care when the increases end.
pub fn limits_of(part: Curve, standing: Curve, increases: [Curve] = []) -> Limits {
  granted =
    increases.map(points => Increase { id: "", points, last_day: time.date(Moment.epoch()) })
  Limits { part, engineer: Allowance { standing, increases: granted } }
}

fn march(day: Int) -> time.Date { time.Date.of(2027, 3, day) else panic("that isn't a date") }

// The part takes 8 g, and the engineer may use 4 g. Each increase has its last day in March.
fn limits_with(increases: [(Str, Int)]) -> Limits {
  granted = increases.map(((points, day)) => Increase {
    id: points,
    points: curve_of(points),
    last_day: march(day),
  })

  Limits {
    part: curve_of("10:8 200:8"),
    engineer: Allowance { standing: curve_of("10:4 200:4"), increases: granted },
  }
}

test "an increase raises the engineer's limit just where it has points" {
  limits = limits_with([("50:7 80:7", 5)])
  expect judge(curve_of("50:6 80:6"), limits).passes()
  expect judge(curve_of("40:6 90:6"), limits) == Verdict {
    over_part: [],
    over_engineer: [Band { from: 40, to: 50 }, Band { from: 80, to: 90 }],
  }
}

test "an increase doesn't lift the part's limit" {
  expect judge(curve_of("10:7 110:9"), limits_with([("10:20 200:20", 5)]))
    == Verdict { over_part: [Band { from: 60, to: 110 }], over_engineer: [] }
}

test "an increase doesn't lower the limit where it's below it" {
  expect judge(curve_of("10:4 200:4"), limits_with([("10:1 200:9", 5)])).passes()
}

test "an engineer who has no limit passes nothing" {
  limits = Limits { part: curve_of("10:8 200:8"), engineer: Allowance {} }
  expect not judge(curve_of("10:0 20:0"), limits).passes()
}

test "a pass lasts until the increases that it needs begin to end" {
  limits =
    limits_with([("10:5 200:5", 20), ("10:7 100:7", 9), ("100:7 200:7", 5), ("10:7 20:7", 9)])
  expect assess(curve_of("10:4 200:4"), limits).pass_ends is none
  expect assess(curve_of("10:5 200:5"), limits).pass_ends == march(20)
  expect assess(curve_of("10:6 100:6"), limits).pass_ends == march(9)
  expect assess(curve_of("10:6 200:6"), limits).pass_ends == march(5)
  expect assess(curve_of("10:7.5 200:7.5"), limits).pass_ends is none
}

test "a pass lasts as long as the later of two increases that would each do" {
  limits = limits_with([("10:7 200:7", 20), ("10:6 200:6", 5), ("10:9 20:9", 25)])
  expect assess(curve_of("10:6 200:6"), limits).pass_ends == march(20)
}

test "the last day of a pass goes by each increase's own lines" {
  limits = limits_with([("log 50:2 200:8", 5), ("log 10:5 200:8", 9), ("10:5 200:8", 20)])
  expect assess(curve_of("10:5 200:8"), limits).pass_ends == march(20)
  expect assess(curve_of("log 10:5 200:8"), limits).pass_ends == march(9)
}

type Level = Int where 1 <= it <= 9  // in g
type Day = Int where 1 <= it <= 31
type Raises = List<(Level, Day)> where it.size <= 40

test "among any number of increases, a pass ends with the last that's high enough" (
  level: Level,
  raises: Raises,
) {
  curves = raises.map(((raised, _)) => "10:{raised} 200:{raised}")
  limits = limits_with(List.filled_by(raises.size, i => (curves[i][..], raises[i].1)))
  last = raises.filter(((raised, _)) => 4 < level <= min(raised, 8)).map(it => it.1).max()
  expect assess(curve_of("10:{level} 200:{level}"), limits).pass_ends == last.map(march)
}

// This is proved for linear curves. It doesn't go by any formula for a line.
test "whatever the lines, a test never passes with a point above the part's strongest" (
  lines: (Lines, Lines),
  levels: [u16; 4],
  step: u16,
) {
  [first, second, third, other] = levels.map(level => 1 + Int(level)) else never
  part = curve_from(lines.0, [(1, first), (30_000, second), (70_000, third)]) else never
  (at, too_strong) = (2 + Int(step), peak(part).units + 1)
  planned = curve_from(
    lines.1,
    each([(at, too_strong), (at + 1, other)], [(1, other), (at, too_strong)]),
  ) else never
  expect not judge(planned, limits_of(part, curve_of("0.1:1000 20000:1000"))).passes()
}
