// Lowers a test just where it goes too far, which a lab calls notching it. The points are proposed
// in floats, and the check then decides whether to offer them.
import ../../share/check/faults { faults }
import ../../share/curve { Curve, Hertz, Point, Strength, is_log_log }
import ../../share/verdict { Limits, judge, stays_within }
import ./chart/readings { corners, highest_at, strength_at }
import ./corridor
import ./threading

// It's none if no curve would do, as when a limit has a gap in the middle of the test.
pub fn trimmed(planned: Curve, limits: Limits) -> Curve? {
  // What's offered passes, and shakes at no frequency harder than the test that was typed.
  claim if result is some(offer) {
    judge(offer, limits).passes() and stays_within(offer, [planned])
  }

  job = Job { planned, limits }
  proposed = try job.proposal()
  if job.fits(proposed) { proposed } else { none }
}

type Job { planned: Curve, limits: Limits }

fn Job.fits(self, curve: Curve) -> Bool {
  judge(curve, @limits).passes() and faults(curve, [@planned]).is_empty()
}

fn Job.proposal(self) -> Curve? {
  if not (@limits.engineer.curves() + [@limits.part, @planned]).any(is_log_log) {
    return Curve.of(@points())
  }

  gates = try corridor.gates(@planned, @limits)
  if threading.through(gates, @planned) is some(points) { return Curve.of(points) }
  for may_drop in [false, true] {
    eased = corridor.eased(gates, @planned[0].lines, may_drop)
    if threading.through(eased, @planned) is some(points) { return Curve.of(points) }
  }

  none
}

// ## Where every line is linear

// The lowest of the test and its two limits.
fn Job.ceiling(self, hertz: F64) -> F64? {
  allowed =
    min(try strength_at(@limits.part, hertz), try highest_at(@limits.engineer.curves(), hertz))
  min(try strength_at(@planned, hertz), allowed)
}

// Where the ceiling bends, jumps or ends.
fn Job.bends(self) -> List<F64> {
  corners(@limits.engineer.curves() + [@limits.part, @planned]).filter(hertz => {
    here = @ceiling(hertz) else return false
    (some(below), some(above)) = (@ceiling(hertz - 0.001), @ceiling(hertz + 0.001)) else return true
    (below + above - 2.0 * here).abs() > 1e-11
  })
}

// A bend may fall between two frequencies that can be entered, and lower the points at both. So
// this starts with a point at the nearest and two on each side. Then it drops those that aren't
// needed, the outer ones first.
fn Job.points(self) -> List<Point> {
  bends = @bends()
  nearest = bends.map(bend => (bend * 10.0).round().to_int_clamped(1, 200_000))
  steps =
    Set.of(nearest.flat_map(step => [step - 2, step - 1, step, step + 1, step + 2])).keys().sorted()
  dense = steps.filter_map(step => @point_at(try Hertz.of(curve.Tenths.units(step)), bends))
  sparse = @thinned(dense, point => nearest.has(point.hertz.units))
  @thinned(sparse, point => @planned.has(point))
}

// A point can't be above a bend that's less than a step away, or its line would cut the corner.
fn Job.point_at(self, hertz: Hertz, bends: [F64]) -> Point? {
  var lowest = try @ceiling(F64(hertz))
  for bend in bends {
    if (bend - F64(hertz)).abs() < 0.099_999_9 { lowest = min(lowest, try @ceiling(bend)) }
  }

  hundredths = (lowest * 100.0 + 1e-6).floor().to_int_clamped(0, 100_000)
  Point { hertz, strength: Strength.units(hundredths) }
}

// Drops each point that makes next to no difference.
fn Job.thinned(self, points: [Point], must_keep: fn(Point) -> Bool) -> List<Point> {
  var kept = List<Point>()
  for i, point in points {
    if not must_keep(point)
        and kept.last() is some(before)
        and points.get(i + 1) is some(after)
        and @can_skip(point, before, after) {
      continue
    }

    kept.push(point)
  }

  kept
}

fn Job.can_skip(self, point: Point, before: Point, after: Point) -> Bool {
  shortcut = Curve.of([before, after]) else return false
  strength = strength_at(shortcut, F64(point.hertz)) else return false
  F64(point.strength) - strength < 0.015 and @fits(shortcut)
}
