// Works out the shapes that a chart draws.
import ../../../share/curve { Curve, is_log_log }
import ./axis { Axis, side }
import ./readings { corners, highest_at, strength_at }

pub type Kind = part | standing | increase | new_increase | planned | former

// One curve on a chart.
pub data Trace { kind: Kind, label: Text, curve: Curve }

// Which of a chart's axes are logarithmic.
pub table Scale | label: Str {
  linear        | "Linear"
  log           | "Log"
  log_log       | "Log-log"
}

pub fn Scale.straightens(self, curve: Curve) -> Bool {
  self == if is_log_log(curve) { Scale.log_log } else { Scale.linear }
}

pub type Plot {
  pub readonly across: Axis,
  pub readonly up: Axis,
  planned: List<Curve>,
  part: List<Curve>,
  engineer: List<Curve>,
  samples: List<F64>,  // the frequencies that each shape is drawn through
}

// With `is_close`, a limit that's far above the test may run off the top.
pub fn Plot.new(traces: [Trace], across: Axis, scale: Scale, is_close: Bool) -> Plot {
  curves = traces.map(trace => trace.curve)
  var samples = corners(curves).filter(hertz => across.has(hertz))
  samples.extend([across.low, across.high])
  samples.sort()

  planned = curves_of(traces, [:planned])
  var top = peak_at(samples, curves)
  if is_close { top = min(top, 2.0 * peak_at(samples, planned)) }
  lowest = curves.flat_map(curve => samples.filter_map(hertz => strength_at(curve, hertz))).min()
  var plot = Plot {
    across,
    up: if scale is :log_log { Axis.log_from(lowest else 0.0, top) } else { Axis.up_to(top) },
    planned,
    part: curves_of(traces, [:part]),
    engineer: curves_of(traces, [:standing, :increase, :new_increase]),
    samples: [samples[0]],
  }

  bent = curves.filter(curve => not scale.straightens(curve))
  for hertz in samples[1..] { plot.sample_to(hertz, bent) }
  plot
}

// How far a shape may be from its curve, in a chart whose side is 1,000.
const error = 0.25

// Adds `hertz` to the samples, and as many before it as the curves need to look smooth.
fn Plot.sample_to(edit self, hertz: F64, bent: [Curve]) {
  last = @samples[@samples.size - 1]
  if @x(hertz) - @x(last) > error and bent.any(curve => @strays(curve, last, hertz)) {
    @sample_to(@part_way(last, hertz, 0.5), bent)
    @sample_to(hertz, bent)
  } else {
    @samples.push(hertz)
  }
}

fn Plot.part_way(self, from: F64, to: F64, share: F64) -> F64 {
  @across.value_at(@across.share(from) * (1.0 - share) + @across.share(to) * share)
}

// Whether the curve leaves the straight line between two frequencies. One that runs into the bottom
// edge bends both ways, so the middle alone wouldn't tell.
fn Plot.strays(self, curve: Curve, from: F64, to: F64) -> Bool {
  (some(left), some(right)) = (strength_at(curve, from), strength_at(curve, to)) else return false
  [0.25, 0.5, 0.75].any(share => {
    straight = @y(left) * (1.0 - share) + @y(right) * share
    strength_at(curve, @part_way(from, to, share)) is some(it) and (@y(it) - straight).abs() > error
  })
}

fn peak_at(samples: [F64], curves: [Curve]) -> F64 {
  samples.filter_map(hertz => highest_at(curves, hertz)).max() else 0.0
}

pub fn curves_of(traces: [Trace], kinds: [Kind]) -> List<Curve> {
  traces.filter(trace => kinds.has(trace.kind)).map(trace => trace.curve)
}

pub fn Plot.x(self, hertz: F64) -> F64 { side * @across.share(hertz) }

// On a log axis, 0 g is drawn at the bottom edge.
pub fn Plot.y(self, strength: F64) -> F64 { side * (1.0 - @up.share(max(strength, @up.low))) }

pub fn Plot.line(self, curve: Curve) -> Text {
  @outline(@samples.filter_map(hertz => (hertz, try strength_at(curve, hertz))))
}

// A test has to be under both limits, and gets nothing from one that's missing. Any other chart is
// of just one limit.
pub fn Plot.allowed_area(self, is_for_test: Bool) -> Text {
  top = @samples.map(hertz => {
    (part, engineer) = @limits_at(hertz)
    (hertz, if is_for_test { min(part, engineer) } else { max(part, engineer) })
  })

  @outline(top + [(@across.high, 0.0), (@across.low, 0.0)])
}

// This goes out along the test, and comes back along the test or a limit, whichever is lower.
pub fn Plot.excess_area(self) -> Text {
  out = @samples.filter_map(hertz => (hertz, try highest_at(@planned, hertz)))
  back = out.reversed().map(((hertz, wanted)) => {
    (part, engineer) = @limits_at(hertz)
    (hertz, min(wanted, min(part, engineer)))
  })

  @outline(out + back)
}

fn Plot.limits_at(self, hertz: F64) -> (F64, F64) {
  (highest_at(@part, hertz) else 0.0, highest_at(@engineer, hertz) else 0.0)
}

// Takes frequencies and strengths, and gives an SVG shape's `points`.
fn Plot.outline(self, points: [(F64, F64)]) -> Text {
  places = points.map(((hertz, strength)) => "{@x(hertz).to_fixed(1)},{@y(strength).to_fixed(1)}")
  var distinct = List<Text>()
  for place in places {
    if distinct.last() != place { distinct.push(place) }
  }

  distinct.join(" ")
}
