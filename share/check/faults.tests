import ../curve { Lines, Point, Strength, curve_from, curve_of, true_strength }

fn faults_of(planned: Str, limits: [Str]) -> List<Text> {
  faults(curve_of(planned), limits.map(curve_of)).map(band => "{band.from}-{band.to}")
}

test "a test may touch its limit, but not be a hundredth over it" {
  expect faults_of("10:2 30:4", ["10:2 20:3 30:4"]) == []
  expect faults_of("10:2 20:3.01 30:4", ["10:2 30:4"]) == ["10.0-30.0"]
}

test "a notch in the limit is found between the test's points" {
  expect faults_of("10:4 100:4", ["10:6 40:6 50:2 60:6 100:6"]) == ["45.0-55.0"]
}

test "a peak in the test is found between the limit's points" {
  expect faults_of("10:1 20:7 50:1 60:7 70:1", ["10:5 100:5"]) == ["16.6-30.0", "56.6-63.4"]
}

test "nothing is allowed where the limit has no points" {
  expect faults_of("5:0 200:0", ["10:5 100:5"]) == ["5.0-10.0", "100.0-200.0"]
  expect faults_of("5:1 8:1", ["10:5 100:5"]) == ["5.0-8.0"]
  expect faults_of("5:1 8:1 9:2", []) == ["5.0-9.0"]
}

test "the dip where two curves of a limit cross is found, though it's at nobody's points" {
  crossing: [Str] = ["10:8 110:2", "10:2 110:8"]
  expect faults_of("10:5.6 110:5.6", crossing) == ["50.0-70.0"]
  expect faults_of("10:5 110:5", crossing) == []
}

test "a fault that's narrower than 0.1 Hz is found, and a touch there isn't one" {
  crossing: [Str] = ["10:10 10.1:0", "10:0 10.1:10"]
  expect faults_of("10:5.01 10.1:5.01", crossing) == ["10.0-10.1"]
  expect faults_of("10:5 10.1:5", crossing) == []
}

test "the largest numbers don't overflow" {
  crossing: [Str] = ["0.1:1000 20000:0", "0.1:0 20000:1000"]
  expect faults_of("0.1:500.01 20000:500.01", crossing) == ["9999.8-10000.3"]
}

// ## Log-log lines

const mirror = "log 5:0.5 20:8"

test "a log-log limit sags between its points, and may be touched all the way along" {
  expect faults_of("10:3 20:3", ["5:0.5 20:8"]) == []
  expect faults_of("10:3 20:3", [mirror]) == ["10.0-12.3"]
  expect faults_of(each(mirror, "log 10:2 20:8", "log 5:0.5 10:2 15:4.5 20:8"), [mirror]) == []
  expect faults_of("10:2 20:8", [mirror]) == ["10.0-20.0"]
  expect faults_of("961:5.9 961.1:5.9", ["log 100:10 2000:1"]) == ["961.0-961.1"]
}

test "a linear line can cross a log-log one twice between two points, or just touch it" {
  expect faults_of("7:0.9 17:5.7", [mirror]) == ["7.4-16.6"]
  expect faults_of(each("7:0.4 17:5.2", "7.5:1 12.5:3"), [mirror]) == []
  expect faults_of(mirror, ["5:0 7:0.9 17:5.7 20:9"]) == ["5.0-7.5", "16.5-17.2"]
  expect faults_of("log 100:2 400:4", ["100:2 400:4"]) == ["100.0-400.0"]
  expect faults_of("100:2 400:4", ["log 100:2 400:4"]) == []
}

test "the dip where two log-log curves cross is found, and a touch there isn't a fault" {
  (lines, crossing) = (each("", "log "), ["log 100:8 400:2", "log 100:2 400:8"])
  expect faults_of("{lines}100:4 400:4", crossing) == []
  expect faults_of("{lines}100:4.5 400:4.5", crossing) == ["177.7-225.0"]
}

test "the steepest lines are told apart within one step of 0.1 Hz" {
  (low, high) = each(("0.1", "0.2"), ("19999.9", "20000"))
  crossing: List<Text> = ["log {low}:1000 {high}:0.1", "log {low}:0.1 {high}:1000"]
  limits = crossing.map(it => it[..])
  expect faults_of("{low}:10 {high}:10", limits) == []
  expect faults_of("{low}:10.01 {high}:10.01", limits).size == 1
  expect faults_of(limits[0], limits[..1]) == []
}

test "nothing is allowed beyond a log-log limit's points, or where a linear one is at zero" {
  expect faults_of("1:0 30:0", [mirror]) == ["1.0-5.0", "20.0-30.0"]
  expect faults_of("log 10:0.01 20:0.01", ["10:0 20:1000"]) == ["10.0-10.1"]
}

test "two linear lines are compared exactly, even beside a log-log one" {
  // At 0.2 Hz this is over by 0.00000005 g.
  limits: [Str] = ["0.1:999 0.2:999 0.3:1000 20000:1000", "log 0.1:1 20000:1"]
  expect faults_of("0.1:999 20000:999.01", limits) == ["0.1-0.3"]
}

// ## Against a slow model

// A curve from 0.1 to 0.6 Hz and up to 0.03 g, which has a point wherever there's a strength here.
// On so small a grid, lines often touch, overlap and cross between points.
type Level = Int where 0 <= it <= 3
type Sketch = [Level?; 6]

fn drawn(sketch: Sketch) -> Curve? {
  var points = List<Point>()
  for i, level in sketch {
    if level is some(units) {
      points.push(Point { hertz: Hertz.units(i + 1), strength: Strength.units(units) })
    }
  }

  Curve.of(points)
}

// No fault on that grid is narrow enough to fall between these samples.
const samples_in_a_step = 1000

// This is multiplied by 60, which every line's width divides, so it's exact.
fn sampled(curve: Curve, at: Int) -> Int? {
  for i in 1..curve.size {
    (left, right) = (curve[i - 1], curve[i])
    past = at - left.hertz.units * samples_in_a_step
    width = right.hertz.units - left.hertz.units
    if 0 <= past <= width * samples_in_a_step {
      rise = right.strength.units - left.strength.units
      return 60 * left.strength.units * samples_in_a_step + 60 / width * rise * past
    }
  }

  none
}

fn has_fault_in_step(planned: Curve, limits: [Curve], step: Int) -> Bool {
  for at in step * samples_in_a_step + 1..(step + 1) * samples_in_a_step {
    wanted = sampled(planned, at) else continue
    if not limits.any(limit => sampled(limit, at) is some(allowed) and wanted <= allowed) {
      return true
    }
  }

  false
}

test "a step of 0.1 Hz is marked just if it has a fault" (sketch: Sketch, others: [Sketch; 3]) {
  planned = drawn(sketch) else return
  limits = others.filter_map(drawn)
  bands = faults(planned, limits)
  for step in 1..6 {
    is_marked = bands.any(band => band.from.units <= step < band.to.units)
    expect is_marked == has_fault_in_step(planned, limits, step)
  }

  for i in 1..bands.size { expect bands[i - 1].to < bands[i].from }
}

// ## Any mixture of lines, against the model in curve.tests

// The same grid, with strengths of up to 0.03 g or up to 900 g.
fn drawn_with(lines: Lines, sketch: Sketch, scale: Int) -> Curve? {
  curve_from(
    lines,
    try drawn(sketch).map(it => it.map(point => (point.hertz.units, point.strength.units * scale))),
  )
}

// How far over its limits the test goes inside this step of 0.1 Hz. It's negative if there's room.
fn worst_in_step(planned: Curve, limits: [Curve], step: Int) -> F64 {
  var worst = -1.0
  for i in 0..=samples_in_a_step {
    hertz = (F64(step) + (F64(i) / F64(samples_in_a_step)).clamp(1e-9, 1.0 - 1e-9)) / 10.0
    wanted = true_strength(planned, hertz) else continue
    worst = max(worst, wanted - (limits.filter_map(it => true_strength(it, hertz)).max() else -1.0))
  }

  worst
}

test "whatever the lines, a step that's over by 0.0001 g is marked, and one that's within isn't" (
  sketch: (Lines, Sketch),
  others: [(Lines, Sketch); 3],
) {
  scale = each(1, 30_000)
  planned = drawn_with(sketch.0, sketch.1, scale) else return
  limits = others.filter_map(((lines, other)) => drawn_with(lines, other, scale))
  bands = faults(planned, limits)
  for step in 1..6 {
    worst = worst_in_step(planned, limits, step)
    is_marked = bands.any(band => band.from.units <= step < band.to.units)
    expect if is_marked { worst > 1e-11 } else { worst < 0.0001 }
  }
}
