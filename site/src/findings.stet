// Puts a verdict into words: where each fault is, and how far over the test goes there.
import ../../share/check/faults { Band }
import ../../share/curve { Curve, Hertz }
import ../../share/verdict { Limits, Verdict }
import ./chart/readings { corners, highest_at, strength_at, to_tenths, turns }
import ./words

pub data Finding { range: Text, problem: Text, detail: Text }

// In order of frequency.
pub fn findings(planned: Curve, limits: Limits, verdict: Verdict) -> List<Finding> {
  (to_part, to_engineer) = Comparison.with_both(planned, limits)
  of_part = to_part.describe_all(verdict.over_part, "part's")
  of_engineer = to_engineer.describe_all(verdict.over_engineer, "engineer's")
  (of_part + of_engineer).sorted_by(found => found.0).map(found => found.1)
}

// For a test that passes.
pub fn closest_approach(planned: Curve, limits: Limits) -> Text {
  (to_part, to_engineer) = Comparison.with_both(planned, limits)
  both = to_part.readings() + to_engineer.readings()
  closest = both.filter(it => it.allowed is not none).max_by(it => it.excess()) else return ""
  room = -closest.excess()
  place = place_of(closest, hertz => {
    excesses = [to_part.at(hertz), to_engineer.at(hertz)].filter_map(it => it?.excess())
    excesses.any(excess => is_close(-excess, room))
  })

  if room < 0.005 {
    "It has no room to spare {place}."
  } else {
    "It comes closest {place}, with {words.strength(room)} to spare."
  }
}

// `allowed` is none where the limit has no points.
data Reading { hertz: F64, wanted: F64, allowed: F64? }

// It's rounded, so that of several equal readings the first is chosen.
fn Reading.excess(self) -> F64 {
  ((@wanted - (@allowed else 0.0)) * 10_000.0).round() / 10_000.0
}

fn Reading.is_over(self) -> Bool { @excess() > 0.0 }

fn Reading.is_like(self, other: Reading) -> Bool {
  is_close(@wanted, other.wanted)
    and is_close(@allowed else 0.0, other.allowed else 0.0)
    and @is_over() == other.is_over()
}

// Whether two strengths would read the same, or differ only by how they're rounded.
fn is_close(first: F64, second: F64) -> Bool {
  words.strength(first) == words.strength(second) or (first - second).abs() < 0.005
}

// A test beside one of its limits.
data Comparison { planned: Curve, limit: List<Curve> }

fn Comparison.with_both(planned: Curve, limits: Limits) -> (Comparison, Comparison) {
  (
    Comparison { planned, limit: [limits.part] },
    Comparison { planned, limit: limits.engineer.curves() },
  )
}

fn Comparison.at(self, hertz: F64) -> Reading? {
  Reading { hertz, wanted: try strength_at(@planned, hertz), allowed: highest_at(@limit, hertz) }
}

fn Comparison.readings(self) -> List<Reading> {
  between = @limit.flat_map(curve => turns(@planned, curve)).map(hertz => @rounded(hertz))
  (corners(@limit + [@planned]) + between).sorted().filter_map(hertz => @at(hertz))
}

// The excess hardly changes around a turn, though the strengths do. So the figures are given for
// the frequency that will be named, if that's as bad.
fn Comparison.rounded(self, turn: F64) -> F64 {
  (some(exact), some(near)) = (@at(turn), @at(to_tenths(turn))) else return turn
  is_as_bad = (exact.excess() - near.excess()).abs() < 0.001 and exact.is_over() == near.is_over()
  if is_as_bad { near.hertz } else { turn }
}

// A frequency is shown to 0.1 Hz. Where a limit jumps or is steep, as at the edge of an increase,
// what's said of `found` may hold only to one side of that.
fn place_of(found: Reading, holds_at: fn(F64) -> Bool) -> Text {
  shown = to_tenths(found.hertz)
  side = if holds_at(shown) {
    "at"
  } else if found.hertz < shown {
    "just below"
  } else {
    "just above"
  }

  "{side} {words.hertz(shown)}"
}

// Gives each finding with the frequency that it begins at.
fn Comparison.describe_all(self, bands: [Band], whose: Str) -> List<(Hertz, Finding)> {
  everywhere = @readings()
  bands.map(band => (band.from, @describe(everywhere, band, whose)))
}

fn Comparison.describe(self, everywhere: [Reading], band: Band, whose: Str) -> Finding {
  range = words.range(band.from, band.to)
  inside = everywhere.filter(it => F64(band.from) <= it.hertz <= F64(band.to))
  has_gap = inside.any(it => it.allowed is none)
  worst = inside.filter(it => it.allowed is not none and it.is_over()).max_by(it => it.excess())
  match (worst, has_gap) {
    (some(over), false) => Finding {
      range,
      problem: "Over the {whose} limit",
      detail: @how_far(over),
    }
    (some(over), true) => Finding {
      range,
      problem: "Over or outside the {whose} limit",
      detail: @how_far(over),
    }
    (none, true) => Finding {
      range,
      problem: "Outside the {whose} limit",
      detail: "No limit is set here, so nothing is allowed.",
    }
    (none, false) => Finding {
      range,
      problem: "Over the {whose} limit",
      detail: "By less than 0.01 g.",
    }
  }
}

fn Comparison.how_far(self, worst: Reading) -> Text {
  (wanted, allowed) = (words.strength(worst.wanted), words.strength(worst.allowed else 0.0))
  place = place_of(worst, hertz => @at(hertz) is some(there) and there.is_like(worst))
  if wanted == allowed { return "By less than 0.01 g, {place}." }
  "Worst {place}: {wanted}, where {allowed} is allowed."
}
