import ../curve { Point, Strength, curve_of }

fn faults_of(planned: Str, limits: [Str]) -> List<Text> {
  faults(curve_of(planned), limits.map(curve_of)).map(band => "{band.from}-{band.to}")
}

test "a test may touch its limit, but not be a hundredth over it" {
  expect faults_of("10:2 30:4", ["10:2 20:3 30:4"]) == []
  expect faults_of("10:2 20:3.01 30:4", ["10:2 30:4"]) == ["10.0-30.0"]
}

test "a notch in the limit is found between the test's points" {
  expect faults_of("10:4 100:4", ["10:6 40:6 50:2 60:6 100:6"]) == ["45.0-55.0"]
}

test "a peak in the test is found between the limit's points" {
  expect faults_of("10:1 20:7 50:1 60:7 70:1", ["10:5 100:5"]) == ["16.6-30.0", "56.6-63.4"]
}

test "nothing is allowed where the limit has no points" {
  expect faults_of("5:0 200:0", ["10:5 100:5"]) == ["5.0-10.0", "100.0-200.0"]
  expect faults_of("5:1 8:1", ["10:5 100:5"]) == ["5.0-8.0"]
  expect faults_of("5:1 8:1 9:2", []) == ["5.0-9.0"]
}

test "the dip where two curves of a limit cross is found, though it's at nobody's points" {
  crossing: [Str] = ["10:8 110:2", "10:2 110:8"]
  expect faults_of("10:5.6 110:5.6", crossing) == ["50.0-70.0"]
  expect faults_of("10:5 110:5", crossing) == []
}

test "a fault that's narrower than 0.1 Hz is found, and a touch there isn't one" {
  crossing: [Str] = ["10:10 10.1:0", "10:0 10.1:10"]
  expect faults_of("10:5.01 10.1:5.01", crossing) == ["10.0-10.1"]
  expect faults_of("10:5 10.1:5", crossing) == []
}

test "the largest numbers don't overflow" {
  crossing: [Str] = ["0.1:1000 20000:0", "0.1:0 20000:1000"]
  expect faults_of("0.1:500.01 20000:500.01", crossing) == ["9999.8-10000.3"]
}

// ## Against a slow model

// A curve from 0.1 to 0.6 Hz and up to 0.03 g, which has a point wherever there's a strength here.
// On so small a grid, lines often touch, overlap and cross between points.
type Level = Int where 0 <= it <= 3
type Sketch = [Level?; 6]

fn drawn(sketch: Sketch) -> Curve? {
  var points = List<Point>()
  for i, level in sketch {
    if level is some(units) {
      points.push(Point { hertz: Hertz.units(i + 1), strength: Strength.units(units) })
    }
  }

  Curve.of(points)
}

// No fault on that grid is narrow enough to fall between these samples.
const samples_in_a_step = 1000

// This is multiplied by 60, which every line's width divides, so it's exact.
fn sampled(curve: Curve, at: Int) -> Int? {
  for i in 1..curve.size {
    (left, right) = (curve[i - 1], curve[i])
    past = at - left.hertz.units * samples_in_a_step
    width = right.hertz.units - left.hertz.units
    if 0 <= past <= width * samples_in_a_step {
      rise = right.strength.units - left.strength.units
      return 60 * left.strength.units * samples_in_a_step + 60 / width * rise * past
    }
  }

  none
}

fn has_fault_in_step(planned: Curve, limits: [Curve], step: Int) -> Bool {
  for at in step * samples_in_a_step + 1..(step + 1) * samples_in_a_step {
    wanted = sampled(planned, at) else continue
    if not limits.any(limit => sampled(limit, at) is some(allowed) and wanted <= allowed) {
      return true
    }
  }

  false
}

test "a step of 0.1 Hz is marked just if it has a fault" (sketch: Sketch, others: [Sketch; 3]) {
  planned = drawn(sketch) else return
  limits = others.filter_map(drawn)
  bands = faults(planned, limits)
  for step in 1..6 {
    is_marked = bands.any(band => band.from.units <= step < band.to.units)
    expect is_marked == has_fault_in_step(planned, limits, step)
  }

  for i in 1..bands.size { expect bands[i - 1].to < bands[i].from }
}
