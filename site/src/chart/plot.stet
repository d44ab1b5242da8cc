// Works out the shapes that a chart draws.
import ../../../share/curve { Curve }
import ./axis { Axis, side }
import ./readings { corners, highest_at, strength_at }

pub type Kind = part | standing | increase | new_increase | planned | former

// One curve on a chart.
pub data Trace { kind: Kind, label: Text, curve: Curve }

pub type Plot {
  pub readonly across: Axis,
  pub readonly up: Axis,
  planned: List<Curve>,
  part: List<Curve>,
  engineer: List<Curve>,
  samples: List<F64>,  // the frequencies that each shape is drawn through
}

// A straight line bends on a log axis, so there it's drawn in this many pieces.
const log_pieces = 150

// With `is_close`, a limit that's far above the test may run off the top.
pub fn Plot.new(traces: [Trace], across: Axis, is_close: Bool) -> Plot {
  curves = traces.map(trace => trace.curve)
  var samples = corners(curves).filter(hertz => across.has(hertz))
  samples.extend([across.low, across.high])
  if across.is_log {
    for i in 1..log_pieces { samples.push(across.value_at(F64(i) / F64(log_pieces))) }
  }

  planned = curves_of(traces, [:planned])
  var top = peak_at(samples, curves)
  if is_close { top = min(top, 2.0 * peak_at(samples, planned)) }
  Plot {
    across,
    up: Axis.up_to(top),
    planned,
    part: curves_of(traces, [:part]),
    engineer: curves_of(traces, [:standing, :increase, :new_increase]),
    samples: samples.sorted(),
  }
}

fn peak_at(samples: [F64], curves: [Curve]) -> F64 {
  samples.filter_map(hertz => highest_at(curves, hertz)).max() else 0.0
}

pub fn curves_of(traces: [Trace], kinds: [Kind]) -> List<Curve> {
  traces.filter(trace => kinds.has(trace.kind)).map(trace => trace.curve)
}

pub fn Plot.x(self, hertz: F64) -> F64 { side * @across.share(hertz) }
pub fn Plot.y(self, strength: F64) -> F64 { side * (1.0 - @up.share(strength)) }

pub fn Plot.line(self, curve: Curve) -> Text {
  @outline(@samples.filter_map(hertz => (hertz, try strength_at(curve, hertz))))
}

// A test has to be under both limits, and gets nothing from one that's missing. Any other chart is
// of just one limit.
pub fn Plot.allowed_area(self, is_for_test: Bool) -> Text {
  top = @samples.map(hertz => {
    (part, engineer) = @limits_at(hertz)
    (hertz, if is_for_test { min(part, engineer) } else { max(part, engineer) })
  })

  @outline(top + [(@across.high, 0.0), (@across.low, 0.0)])
}

// This goes out along the test, and comes back along the test or a limit, whichever is lower.
pub fn Plot.excess_area(self) -> Text {
  out = @samples.filter_map(hertz => (hertz, try highest_at(@planned, hertz)))
  back = out.reversed().map(((hertz, wanted)) => {
    (part, engineer) = @limits_at(hertz)
    (hertz, min(wanted, min(part, engineer)))
  })

  @outline(out + back)
}

fn Plot.limits_at(self, hertz: F64) -> (F64, F64) {
  (highest_at(@part, hertz) else 0.0, highest_at(@engineer, hertz) else 0.0)
}

// Takes frequencies and strengths, and gives an SVG shape's `points`.
fn Plot.outline(self, points: [(F64, F64)]) -> Text {
  places = points.map(((hertz, strength)) => "{@x(hertz).to_fixed(1)},{@y(strength).to_fixed(1)}")
  var distinct = List<Text>()
  for place in places {
    if distinct.last() != place { distinct.push(place) }
  }

  distinct.join(" ")
}
