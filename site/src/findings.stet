// Puts a verdict into words: where each fault is, and how far over the test goes there.
import ../../share/check/faults { Band }
import ../../share/curve { Curve }
import ../../share/verdict { Limits, Verdict }
import ./chart/readings { corners, highest_at, strength_at }
import ./words

pub data Finding { range: Text, problem: Text, detail: Text }

// In order of frequency.
pub fn findings(planned: Curve, limits: Limits, verdict: Verdict) -> List<Finding> {
  (to_part, to_engineer) =
    (readings(planned, [limits.part]), readings(planned, limits.engineer.curves()))
  of_part = verdict.over_part.map(band => (band.from, describe(to_part, band, "part's")))
  of_engineer =
    verdict.over_engineer.map(band => (band.from, describe(to_engineer, band, "engineer's")))
  (of_part + of_engineer).sorted_by(found => found.0).map(found => found.1)
}

// For a test that passes.
pub fn closest_approach(planned: Curve, limits: Limits) -> Text {
  both = readings(planned, [limits.part]) + readings(planned, limits.engineer.curves())
  closest = both.filter(it => it.allowed is not none).max_by(it => it.excess()) else return ""
  room = -closest.excess()
  place = words.hertz(closest.hertz)
  if room < 0.005 {
    "It has no room to spare at {place}."
  } else {
    "It comes closest at {place}, with {words.strength(room)} to spare."
  }
}

// `allowed` is none where the limit has no points.
data Reading { hertz: F64, wanted: F64, allowed: F64? }

// It's rounded, so that of several equal readings the first is chosen.
fn Reading.excess(self) -> F64 {
  ((@wanted - (@allowed else 0.0)) * 10_000.0).round() / 10_000.0
}

fn readings(planned: Curve, limit: [Curve]) -> List<Reading> {
  corners(limit + [planned]).filter_map(hertz => {
    Reading { hertz, wanted: try strength_at(planned, hertz), allowed: highest_at(limit, hertz) }
  })
}

fn describe(everywhere: [Reading], band: Band, whose: Str) -> Finding {
  range = words.range(band.from, band.to)
  inside = everywhere.filter(it => F64(band.from) <= it.hertz <= F64(band.to))
  has_gap = inside.any(it => it.allowed is none)
  worst =
    inside.filter(it => it.allowed is not none and it.excess() > 0.0).max_by(it => it.excess())
  match (worst, has_gap) {
    (some(over), false) => Finding {
      range,
      problem: "Over the {whose} limit",
      detail: how_far(over),
    }
    (some(over), true) => Finding {
      range,
      problem: "Over or outside the {whose} limit",
      detail: how_far(over),
    }
    (none, true) => Finding {
      range,
      problem: "Outside the {whose} limit",
      detail: "No limit is set here, so nothing is allowed.",
    }
    (none, false) => Finding {
      range,
      problem: "Over the {whose} limit",
      detail: "By less than 0.01 g.",
    }
  }
}

fn how_far(worst: Reading) -> Text {
  (wanted, allowed) = (words.strength(worst.wanted), words.strength(worst.allowed else 0.0))
  place = words.hertz(worst.hertz)
  if wanted == allowed { return "By less than 0.01 g, at {place}." }
  "Worst at {place}: {wanted}, where {allowed} is allowed."
}
