// Whether a planned test passes. The server decides that for saved tests, and the page runs the
// same code on one that's being typed.
import time
import ./allowance { Allowance }
import ./check/faults { Band, faults, has_fault, is_at_fault }
import ./check/fraction { Fraction }
import ./curve { Curve, is_log_log }

pub data Limits { part: Curve, engineer: Allowance }

// The frequencies at fault, for each of the two limits.
pub data Verdict { over_part: List<Band>, over_engineer: List<Band> }

pub fn Verdict.passes(self) -> Bool { @over_part.is_empty() and @over_engineer.is_empty() }

pub spec fn stays_within(planned: Curve, curves: [Curve]) -> Bool {
  opaque
  every f: Fraction { not is_at_fault(planned, curves, f) }
}

pub proof fn more_curves_allow_more(planned: Curve, fewer: [Curve], more: [Curve]) {
  about stays_within(planned, fewer), stays_within(planned, more)
  claim if stays_within(planned, fewer) and every curve in fewer { more.has(curve) } {
    stays_within(planned, more)
  }
}

pub fn judge(planned: Curve, limits: Limits) -> Verdict {
  claim never panics
  claim result.passes()
    == (stays_within(planned, [limits.part]) and stays_within(planned, limits.engineer.curves()))
  claim every f: Fraction {
    if is_at_fault(planned, [limits.part], f) {
      any band in result.over_part { band.has(f) }
    }
  }

  claim every f: Fraction {
    if is_at_fault(planned, limits.engineer.curves(), f) {
      any band in result.over_engineer { band.has(f) }
    }
  }

  // Each mark is for the limit that it names, and goes no further than the next 0.1 Hz.
  claim every band in result.over_part { band.is_deserved(planned, [limits.part]) }
  claim every band in result.over_engineer { band.is_deserved(planned, limits.engineer.curves()) }

  Verdict {
    over_part: faults(planned, [limits.part]),
    over_engineer: faults(planned, limits.engineer.curves()),
  }
}

// The same verdict without its marks, which is much quicker if the test doesn't pass.
pub fn is_within_both(planned: Curve, limits: Limits) -> Bool {
  claim never panics
  claim result == judge(planned, limits).passes()

  is_within(planned, [limits.part]) and is_within(planned, limits.engineer.curves())
}

// Whatever an engineer is granted, a test that could harm the part never passes.
pub proof fn no_increase_overrides_a_part(planned: Curve, part: Curve, engineer: Allowance) {
  claim if not stays_within(planned, [part]) {
    not judge(planned, Limits { part, engineer }).passes()
  }
}

// This doesn't go by the arithmetic that defines "within", so it would notice a slip in that.
pub proof fn no_pass_is_beyond_the_parts_points(planned: Curve, limits: Limits, i: Int) {
  require 0 <= i < planned.size and judge(planned, limits).passes()
  claim if not is_log_log(planned) and not is_log_log(limits.part) {
    any point in limits.part { planned[i].strength <= point.strength }
  }

  claim any point in limits.part { point.hertz <= planned[i].hertz }
  claim any point in limits.part { planned[i].hertz <= point.hertz }

  proof faults.is_bracketed(planned, limits.part, i)
}

// A test that's within the standing limit passes as if there were no increases.
pub proof fn no_increase_costs_a_pass(
  planned: Curve,
  part: Curve,
  standing: Curve,
  engineer: Allowance,
) {
  require engineer.standing == standing
  claim if stays_within(planned, [part]) and stays_within(planned, [standing]) {
    judge(planned, Limits { part, engineer }).passes()
  }
}

// ## How long a pass lasts

// Whether the test will be within the limits that are left on `day`, if nothing is changed.
pub spec fn passes_on(day: time.Date, planned: Curve, limits: Limits) -> Bool {
  stays_within(planned, [limits.part]) and any curves: List<Curve> {
    stays_within(planned, curves) and every curve in curves { limits.engineer.has_on(day, curve) }
  }
}

// `pass_ends` is the last day of a pass that rests on increases.
pub data Assessment { verdict: Verdict, pass_ends: time.Date? }

// All that a screen says of one test.
pub fn assess(planned: Curve, limits: Limits) -> Assessment {
  claim never panics
  claim result.verdict == judge(planned, limits)
  claim if not result.verdict.passes() { result.pass_ends is none }
  claim if result.verdict.passes() {
    every day: time.Date {
      passes_on(day, planned, limits) == (day <= (result.pass_ends else day))
    }
  }

  verdict = judge(planned, limits)
  pass_ends = if verdict.passes() { last_day_of_pass(planned, limits) } else { none }
  Assessment { verdict, pass_ends }
}

// It's none if the pass doesn't rest on increases. The caller has judged the test already, and has
// to prove that it passes.
pub fn last_day_of_pass(planned: Curve, limits: Limits) -> time.Date? {
  proved require stays_within(planned, [limits.part])
    and stays_within(planned, limits.engineer.curves())
  claim never panics

  // It passes on each day through that one, and on none after it.
  claim every day: time.Date {
    passes_on(day, planned, limits) == (day <= (result else day))
  }

  // Every list runs this for every test, so twice the increases may cost only one more comparison.
  tested claim 1 << faults.has_fault.calls.size <= 2 * (limits.engineer.increases.size + 1)

  days = limits.engineer.increases.map(increase => increase.last_day).sorted()
  var low = 0, high = days.size
  while low < high {
    invariant 0 <= low <= high <= days.size
    invariant every later: time.Date {
      if low == days.size or later <= days[low] { passes_on(later, planned, limits) }
    }

    invariant every later: time.Date {
      if high < days.size and days[high] < later { not passes_on(later, planned, limits) }
    }

    middle = low + (high - low) / 2
    if passes_after(days[middle], planned, limits) { low = middle + 1 } else { high = middle }
  }

  days.get(low)
}

fn passes_after(day: time.Date, planned: Curve, limits: Limits) -> Bool {
  proved require stays_within(planned, [limits.part])
  claim if not result {
    every later: time.Date {
      if day < later { not passes_on(later, planned, limits) }
    }
  }

  // The pass then lasts until the next increase ends.
  claim if result {
    every later: time.Date {
      if every it in limits.engineer.increases { it.last_day <= day or later <= it.last_day } {
        passes_on(later, planned, limits)
      }
    }
  }

  is_within(planned, limits.engineer.after(day).curves())
}

fn is_within(planned: Curve, curves: [Curve]) -> Bool {
  claim result == stays_within(planned, curves)

  not has_fault(planned, curves)
}
