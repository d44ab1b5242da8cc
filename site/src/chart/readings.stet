// Reads values off curves, for drawing and describing them. Floats are close enough for that, and
// no verdict depends on this file.
import ../../../share/curve { Curve }

// It's none where the curve has no points.
pub fn strength_at(curve: Curve, hertz: F64) -> F64? {
  if hertz < F64(curve[0].hertz) or hertz > F64(curve[curve.size - 1].hertz) { return none }
  next = max(1, curve.partition_point(point => F64(point.hertz) < hertz))
  (left, right) = (curve[next - 1], curve[next])
  share = (hertz - F64(left.hertz)) / (F64(right.hertz) - F64(left.hertz))
  F64(left.strength) + share * (F64(right.strength) - F64(left.strength))
}

pub fn highest_at(curves: [Curve], hertz: F64) -> F64? {
  curves.filter_map(curve => strength_at(curve, hertz)).max()
}

pub fn to_tenths(hertz: F64) -> F64 { (hertz * 10.0).round() / 10.0 }

// Far enough from a curve's end to be past it, and too near to show.
const hair = 0.000_001

// The frequencies at which any of the curves bends, ends or crosses another, in order. Between two
// of them, the highest and the lowest of the curves are straight lines too.
pub fn corners(curves: [Curve]) -> List<F64> {
  listed = curves.flat_map(curve => curve.map(point => F64(point.hertz))).sorted()
  var found = copy listed
  for i, curve in curves {
    found.extend([F64(curve[0].hertz) - hair, F64(curve[curve.size - 1].hertz) + hair])
    for other in curves[..i] {
      for next in 1..listed.size {
        if crossing(curve, other, listed[next - 1], listed[next]) is some(hertz) {
          found.push(hertz)
        }
      }
    }
  }

  found.sorted()
}

// Neither curve may bend between `low` and `high`.
fn crossing(first: Curve, second: Curve, low: F64, high: F64) -> F64? {
  gap_at_low = (try strength_at(first, low)) - (try strength_at(second, low))
  gap_at_high = (try strength_at(first, high)) - (try strength_at(second, high))
  if gap_at_low * gap_at_high >= 0.0 { return none }
  low + (high - low) * gap_at_low / (gap_at_low - gap_at_high)
}
