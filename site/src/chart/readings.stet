// Reads values off curves, for drawing and describing them. Floats are close enough for that, and
// no verdict depends on this file.
import ../../../share/curve { Curve, Point, is_log_log }

// It's none where the curve has no points.
pub fn strength_at(curve: Curve, hertz: F64) -> F64? {
  if hertz < F64(curve[0].hertz) or hertz > F64(curve[curve.size - 1].hertz) { return none }
  (left, right) = line_at(curve, hertz)
  if is_log_log(curve) {
    if hertz == F64(right.hertz) { return F64(right.strength) }
    return F64(left.strength) * (hertz / F64(left.hertz)).pow(power_of(left, right))
  }

  share = (hertz - F64(left.hertz)) / (F64(right.hertz) - F64(left.hertz))
  F64(left.strength) + share * (F64(right.strength) - F64(left.strength))
}

pub fn line_at(curve: Curve, hertz: F64) -> (Point, Point) {
  next = max(1, curve.partition_point(point => F64(point.hertz) < hertz))
  (curve[next - 1], curve[next])
}

// Along a log-log line, the strength goes as the frequency to this power.
fn power_of(left: Point, right: Point) -> F64 {
  (F64(right.strength) / F64(left.strength)).ln() / (F64(right.hertz) / F64(left.hertz)).ln()
}

pub fn highest_at(curves: [Curve], hertz: F64) -> F64? {
  curves.filter_map(curve => strength_at(curve, hertz)).max()
}

pub fn to_tenths(hertz: F64) -> F64 { (hertz * 10.0).round() / 10.0 }

// Far enough from a curve's end to be past it, and too near to show.
const hair = 0.000_001

// The frequencies at which any of the curves bends, ends or crosses another, in order. Between two
// of them, the highest and the lowest of the curves each follow just one line.
pub fn corners(curves: [Curve]) -> List<F64> {
  listed = listed_in(curves)
  var found = copy listed
  for i, curve in curves {
    found.extend([F64(curve[0].hertz) - hair, F64(curve[curve.size - 1].hertz) + hair])
    for other in curves[..i] {
      for next in 1..listed.size {
        (low, high) = (listed[next - 1], listed[next])
        if is_log_log(curve) or is_log_log(other) {
          found.extend(curved_crossings(curve, other, low, high))
        } else if crossing(curve, other, low, high) is some(hertz) {
          found.push(hertz)
        }
      }
    }
  }

  found.sorted()
}

// Where two curves stop drawing together and draw apart again, or the reverse, between their
// points. Two linear ones never do.
pub fn turns(first: Curve, second: Curve) -> List<F64> {
  listed = listed_in([first, second])
  List
    .filled_by(listed.size - 1, i => turn(first, second, listed[i], listed[i + 1]))
    .filter_map(it => it)
}

fn listed_in(curves: [Curve]) -> List<F64> {
  curves.flat_map(curve => curve.map(point => F64(point.hertz))).sorted()
}

// ## Between two frequencies
// Neither curve may bend between `low` and `high`.

fn gap_at(first: Curve, second: Curve, hertz: F64) -> F64? {
  (try strength_at(first, hertz)) - (try strength_at(second, hertz))
}

// For linear curves.
fn crossing(first: Curve, second: Curve, low: F64, high: F64) -> F64? {
  (gap_at_low, gap_at_high) = (try gap_at(first, second, low), try gap_at(first, second, high))
  if gap_at_low * gap_at_high >= 0.0 { return none }
  low + (high - low) * gap_at_low / (gap_at_low - gap_at_high)
}

// They can cross once on each side of a turn.
fn curved_crossings(first: Curve, second: Curve, low: F64, high: F64) -> List<F64> {
  if high <= low { return [] }
  middle = turn(first, second, low, high) else high
  [(low, middle), (middle, high)].filter_map(((from, to)) => only_crossing(first, second, from, to))
}

// A gap of less than this is rounding, as between two curves that lie along each other.
const rounding = 1e-9

fn only_crossing(first: Curve, second: Curve, low: F64, high: F64) -> F64? {
  (gap_at_low, gap_at_high) = (try gap_at(first, second, low), try gap_at(first, second, high))
  if min(gap_at_low, gap_at_high) > -rounding or max(gap_at_low, gap_at_high) < rounding {
    return none
  }

  var from = low, to = high
  for _ in 0..60 {
    middle = (from + to) / 2.0
    if gap_at_low * (try gap_at(first, second, middle)) > 0.0 { from = middle } else { to = middle }
  }

  to
}

// Where their slopes are equal.
fn turn(first: Curve, second: Curve, low: F64, high: F64) -> F64? {
  middle = (low + high) / 2.0
  (one, other) = (try slope_at(first, middle), try slope_at(second, middle))
  if one.power == other.power or one.size * other.size <= 0.0 { return none }
  hertz = middle * (other.size / one.size).pow(1.0 / (one.power - other.power))
  if low < hertz < high { hertz } else { none }
}

// A slope in g per hertz, which goes as the frequency to `power` along its line.
data Slope { size: F64, power: F64 }

fn slope_at(curve: Curve, hertz: F64) -> Slope? {
  strength = try strength_at(curve, hertz)
  (left, right) = line_at(curve, hertz)
  if is_log_log(curve) {
    power = power_of(left, right)
    return Slope { size: power * strength / hertz, power: power - 1.0 }
  }

  rise = F64(right.strength) - F64(left.strength)
  Slope { size: rise / (F64(right.hertz) - F64(left.hertz)), power: 0.0 }
}
