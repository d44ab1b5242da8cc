// Works out the shapes that a chart draws.
import ../../../share/curve { Curve }
import ./axis { Axis, side }
import ./readings { corners, highest_at, strength_at }

pub type Kind = part | standing | increase | planned | former

// One curve on a chart.
pub data Trace { kind: Kind, label: Text, curve: Curve }

pub type Plot {
  pub readonly across: Axis,
  pub readonly up: Axis,
  traces: List<Trace>,
  samples: List<F64>,  // the frequencies that each shape is drawn through
}

// A straight line bends on a log axis, so there it's drawn in this many pieces.
const log_pieces = 150

pub fn Plot.new(traces: [Trace], across: Axis) -> Plot {
  var samples = corners(traces.map(trace => trace.curve)).filter(hertz => across.has(hertz))
  samples.extend([across.low, across.high])
  if across.is_log {
    for i in 1..log_pieces { samples.push(across.value_at(F64(i) / F64(log_pieces))) }
  }

  curves = traces.map(trace => trace.curve)
  peak = samples.filter_map(hertz => highest_at(curves, hertz)).max() else 0.0
  Plot { across, up: Axis.up_to(peak), traces, samples: samples.sorted() }
}

pub fn Plot.x(self, hertz: F64) -> F64 { side * @across.share(hertz) }
pub fn Plot.y(self, strength: F64) -> F64 { side * (1.0 - @up.share(strength)) }

pub fn Plot.line(self, curve: Curve) -> Text {
  @outline(@samples.filter_map(hertz => (hertz, try strength_at(curve, hertz))))
}

// What's under all of the limits on the chart.
pub fn Plot.allowed_area(self) -> Text {
  top = @samples.map(hertz => (hertz, @allowed_at(hertz)))
  @outline(top + [(@across.high, 0.0), (@across.low, 0.0)])
}

fn Plot.allowed_at(self, hertz: F64) -> F64 {
  highest_at(@curves_of([:part, :standing, :increase]), hertz) else 0.0
}

fn Plot.curves_of(self, kinds: [Kind]) -> List<Curve> {
  @traces.filter(trace => kinds.has(trace.kind)).map(trace => trace.curve)
}

// Takes frequencies and strengths, and gives an SVG shape's `points`.
fn Plot.outline(self, points: [(F64, F64)]) -> Text {
  places = points.map(((hertz, strength)) => "{@x(hertz).to_fixed(1)},{@y(strength).to_fixed(1)}")
  var distinct = List<Text>()
  for place in places {
    if distinct.last() != place { distinct.push(place) }
  }

  distinct.join(" ")
}
