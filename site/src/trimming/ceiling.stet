// The most that a trimmed test may have: the lowest of the typed test and its two limits.
import ../../../share/check/faults { faults }
import ../../../share/curve { Curve, Lines, is_log_log }
import ../../../share/verdict { Limits, judge }
import ../chart/readings { corners, highest_at, strength_at }

pub data Ceiling { planned: Curve, limits: Limits }

// This asks the check, so it doesn't depend on floats as the rest do.
pub fn Ceiling.admits(self, curve: Curve) -> Bool {
  judge(curve, @limits).passes() and faults(curve, [@planned]).is_empty()
}

// A trimmed test keeps the typed one's.
pub fn Ceiling.trim_lines(self) -> Lines { @planned[0].lines }

pub fn Ceiling.is_all_linear(self) -> Bool { not @curves().any(is_log_log) }

// It's none where the test or either limit has no points.
pub fn Ceiling.at(self, hertz: F64) -> F64? {
  allowed =
    min(try strength_at(@limits.part, hertz), try highest_at(@limits.engineer.curves(), hertz))
  min(try strength_at(@planned, hertz), allowed)
}

// The frequencies at which it could bend, jump or end, in order.
pub fn Ceiling.possible_bends(self) -> List<F64> { corners(@curves()) }

fn Ceiling.curves(self) -> List<Curve> { @limits.engineer.curves() + [@limits.part, @planned] }
