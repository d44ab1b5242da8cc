// The trimmer for when every line is linear. It puts points at the ceiling's bends.
import ../../../share/curve { Curve, Hertz, Point, Strength }
import ../chart/readings { strength_at }
import ./ceiling { Ceiling }

// A bend may fall between two frequencies that can be entered, and lower the points at both. So
// this starts with a point at the nearest and two on each side. Then it drops those that aren't
// needed, the outer ones first. There may be too few or too many for a curve.
pub fn points_under(top: Ceiling) -> List<Point> {
  bends = top.possible_bends().filter(hertz => bends_at(top, hertz))
  nearest = bends.map(bend => (bend * 10.0).round().to_int_clamped(1, 200_000))
  steps =
    Set.of(nearest.flat_map(step => [step - 2, step - 1, step, step + 1, step + 2])).keys().sorted()
  dense = steps.filter_map(step => point_at(top, try Hertz.of(curve.Tenths.units(step)), bends))
  sparse = thinned(top, dense, point => nearest.has(point.hertz.units))
  thinned(top, sparse, point => top.planned.has(point))
}

// ## Finding the bends

// How far to each side of a frequency the ceiling is read, in Hz. It's well within a step.
const probe = 0.001

// Along a straight line, the two readings add up to twice the one between them. Floats can put that
// out by some 1e-13 g at 1,000 g, and a bend into the gentlest line, of 0.01 g in 20,000 Hz, does
// by 5e-10 g. This lies between the two.
const least_bend = 1e-11

// A jump or an end counts too.
fn bends_at(top: Ceiling, hertz: F64) -> Bool {
  here = top.at(hertz) else return false
  (some(below), some(above)) = (top.at(hertz - probe), top.at(hertz + probe)) else return true
  (below + above - 2.0 * here).abs() > least_bend
}

// ## Placing the points

// In Hz. It's short of 0.1, so that rounding can't bring in a bend that's a whole step away.
const under_a_step = 0.099_999_9

// In hundredths of a g. Without it, 3 g that comes out as 2.9999999999 would be cut to 2.99.
const float_error = 1e-6

// A point can't be above a bend that's less than a step away, or its line would cut the corner.
fn point_at(top: Ceiling, hertz: Hertz, bends: [F64]) -> Point? {
  var lowest = try top.at(F64(hertz))
  for bend in bends {
    if (bend - F64(hertz)).abs() < under_a_step { lowest = min(lowest, try top.at(bend)) }
  }

  hundredths = (lowest * 100.0 + float_error).floor().to_int_clamped(0, 100_000)
  Point { hertz, strength: Strength.units(hundredths) }
}

// ## Dropping those that aren't needed

// In g. Strengths are rounded down to 0.01 g, so a point of a straight stretch can be that far
// above the line between its neighbors. This is enough for that, and too little to drop one that's
// two hundredths above.
const negligible_loss = 0.015

// Drops each point that makes next to no difference.
fn thinned(top: Ceiling, points: [Point], must_keep: fn(Point) -> Bool) -> List<Point> {
  var kept = List<Point>()
  for i, point in points {
    if not must_keep(point)
        and kept.last() is some(before)
        and points.get(i + 1) is some(after)
        and can_skip(top, point, before, after) {
      continue
    }

    kept.push(point)
  }

  kept
}

fn can_skip(top: Ceiling, point: Point, before: Point, after: Point) -> Bool {
  shortcut = Curve.of([before, after]) else return false
  strength = strength_at(shortcut, F64(point.hertz)) else return false
  F64(point.strength) - strength < negligible_loss and top.admits(shortcut)
}
