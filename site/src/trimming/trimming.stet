// Lowers a test just where it goes too far, which a lab calls notching it. A trimmer proposes the
// points, in floats, and the check then decides whether to offer them.
//
// There are two trimmers. Where every line is linear, so is the ceiling between its bends, and
// linear.stet only has to put points at those. Where any is log-log, the ceiling may curve on the
// test's axes, and no few points lie along it. So curved.stet searches for some that stay close.
// That would work on linear lines too, but would offer other points: it may give up 2% where
// linear.stet follows the ceiling exactly, and it keeps typed points that linear.stet drops.
import ../../../share/curve { Curve }
import ../../../share/verdict { Limits, judge, stays_within }
import ./ceiling { Ceiling }
import ./curved
import ./linear

// It's none if no curve would do, as when a limit has a gap in the middle of the test.
pub fn trimmed(planned: Curve, limits: Limits) -> Curve? {
  // What's offered passes, and shakes at no frequency harder than the test that was typed.
  claim if result is some(offer) {
    judge(offer, limits).passes() and stays_within(offer, [planned])
  }

  top = Ceiling { planned, limits }
  points = if top.is_all_linear() { linear.points_under(top) } else { try curved.points_under(top) }
  proposed = try Curve.of(points)
  if top.admits(proposed) { proposed } else { none }
}
