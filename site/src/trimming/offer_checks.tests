// Checks an offer against what NOTES.md promises of "Trim to fit" where a log-log line is involved.
// It reads curves by the model in curve.tests, so don't have it share code with the trimmers.
import ../../../share/curve { Curve, is_log_log, true_strength }
import ../../../share/verdict { Limits }
import ./trimming { trimmed }

// For limits that steps of 0.1 Hz can follow, where only the first exception applies.
pub fn check_offer(planned: Curve, limits: Limits) -> Curve {
  (offer, losses) = sampled_offer(planned, limits)
  for loss in losses { expect loss.is_within_tolerance() or loss.is_near_a_bend() }
  offer
}

// For limits that may be too steep for that, where all three do.
pub fn check_steep_offer(planned: Curve, limits: Limits) -> Curve {
  (offer, losses) = sampled_offer(planned, limits)
  for loss in losses {
    expect loss.is_within_tolerance()
      or loss.is_forced_by_steps()
      or loss.is_near_a_sheer_step()
      or loss.is_near_a_bend()
  }

  offer
}

// Checks what has no exception: that there's an offer, with the test's lines and all the
// frequencies that it may have, and that it's under the ceiling. It also gives what's lost along
// each line, at frequencies that can be entered and between them.
fn sampled_offer(planned: Curve, limits: Limits) -> (Curve, List<Loss>) {
  offer = trimmed(planned, limits) else panic("nothing was offered")
  expect offer.all(point => point.lines == planned[0].lines)
  (first, last) = (F64(offer[0].hertz), F64(offer[offer.size - 1].hertz))
  expect [first - 0.01, last + 0.01].all(hertz => true_ceiling(planned, limits, hertz).0 == -1.0)

  var losses = List<Loss>()
  for i in 1..offer.size {
    (from, to) = (F64(offer[i - 1].hertz), F64(offer[i].hertz))
    for share in 0..40 {
      hertz = from * (to / from).pow(F64(share) / 40.0)
      loss = Loss { planned, limits, hertz, kept: true_strength(offer, hertz) else never }
      expect loss.kept < loss.ceiling_at(hertz) + 0.0001
      losses.push(loss)
    }
  }

  (offer, losses)
}

// The most that a trim could have, and the curve that decides it. It's -1 g where a curve has no
// points.
pub fn true_ceiling(planned: Curve, limits: Limits, hertz: F64) -> (F64, Int) {
  engineer = limits.engineer.curves().map(curve => true_strength(curve, hertz) else -1.0)
  highest = engineer.max() else -1.0
  strengths = [
    true_strength(planned, hertz) else -1.0,
    true_strength(limits.part, hertz) else -1.0,
    highest,
  ]
  lowest = strengths.min() else never
  (
    lowest,
    if lowest == highest {
      2 + (engineer.find(highest) else 0)
    } else {
      strengths.find(lowest) else never
    },
  )
}

// ## The rule

// What an offer gives up at one frequency, where it has `kept` g.
pub data Loss { planned: read Curve, limits: read Limits, hertz: F64, kept: F64 }

fn Loss.ceiling_at(self, hertz: F64) -> F64 { true_ceiling(@planned, @limits, hertz).0 }

// "It gives up at most 2% or 0.05 g more than it must, whichever is larger."
pub fn Loss.is_within_tolerance(self) -> Bool { @beyond_tolerance() <= 0.0 }

fn Loss.beyond_tolerance(self) -> F64 {
  most = @ceiling_at(@hertz)
  most - @kept - max(0.02 * most, 0.05)
}

// ## Its three exceptions

// "Within 0.1 Hz of a bend, it may give up any amount." The ceiling bends where another curve comes
// to decide it, and at the points of one that does.
pub fn Loss.is_near_a_bend(self) -> Bool {
  nearby =
    List.filled_by(201, i => true_ceiling(@planned, @limits, @hertz + F64(i - 100) / 1000.0).1)

  // Curves that lie along each other decide it together.
  deciding = ([@planned, @limits.part] + @limits.engineer.curves()).filter(
    curve => true_strength(curve, @hertz) == @ceiling_at(@hertz)
  )
  nearby.any(it => it != nearby[100])
    or deciding.any(curve => curve.any(point => (F64(point.hertz) - @hertz).abs() <= 0.1))
}

// "Where a limit is too steep for points 0.1 Hz apart to stay that close, it also gives up what
// those steps cost." That's how far the ceiling is from a line across one step, in this step or the
// next on each side.
pub fn Loss.is_forced_by_steps(self) -> Bool {
  (here, step) = (@ceiling_at(@hertz), (@hertz * 10.0).floor())
  var cost = 0.0
  for start in [step - 1.0, step, step + 1.0] {
    (f0, f1) = (start / 10.0, (start + 1.0) / 10.0)
    (g0, g1) = (@ceiling_at(f0), @ceiling_at(f1))
    if min(g0, g1) < -0.5 { continue }
    for share in List.filled_by(100, i => F64(i) / 100.0) {
      cost = max(
        cost,
        if is_log_log(@planned) {
          ratio = g0 * (g1 / g0).pow(share) / @ceiling_at(f0 * (f1 / f0).pow(share))
          here * (1.0 - min(ratio, 1.0 / ratio))
        } else {
          (g0 + (g1 - g0) * share - @ceiling_at(f0 + 0.1 * share)).abs()
        },
      )
    }
  }

  @beyond_tolerance() <= cost
}

// "From 0.1 Hz before a sheer step to 0.1 Hz after it, it may give up any amount." A step only
// counts as sheer here if the ceiling rises or falls fivefold over it.
fn Loss.is_near_a_sheer_step(self) -> Bool {
  step = (@hertz * 10.0).floor()
  [step - 1.0, step, step + 1.0].any(start => {
    (g0, g1) = (@ceiling_at(start / 10.0), @ceiling_at((start + 1.0) / 10.0))
    min(g0, g1) >= 0.0 and max(g0, g1) >= 5.0 * min(g0, g1)
  })
}
