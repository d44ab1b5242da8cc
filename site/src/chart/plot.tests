import ../../../share/curve { Lines, curve_from, curve_of, true_strength }

fn plot_of(traces: [Trace], scale: Scale) -> Plot {
  listed = traces.flat_map(trace => trace.curve.map(point => F64(point.hertz)))
  across = Axis.around(listed.min() else never, listed.max() else never, 0.02, scale != :linear)
  Plot(traces, across, scale, is_close: false)
}

fn places_in(shape: Str) -> List<(F64, F64)> {
  shape.words().list().map(place => {
    (x, y) = place.cut(',')
    (x.to_float() else never, y?.to_float() else never)
  })
}

test "in the Log-log view, each doubling is as far as the next, and 0 g is at the bottom edge" {
  doubling = curve_of("log 10:1 20:2 40:4")
  [a, b, c] = places_in(
    plot_of([Trace { kind: :part, label: "", curve: doubling }], :log_log).line(doubling)
  ) else panic("a straight line needs no more")
  expect (b.0 - a.0).is_near(c.0 - b.0, 0.2) and (b.1 - a.1).is_near(c.1 - b.1, 0.2)

  from_zero = curve_of("10:0 20:0 40:4")
  plot = plot_of([Trace { kind: :part, label: "", curve: from_zero }], :log_log)
  expect plot.y(0.0) == side and plot.y(0.01) < side - 20.0
  expect places_in(plot.allowed_area(is_for_test: false)).all(((_, y)) => 0.0 < y <= side)
}

// Whether the shape passes within one unit of that place, which is about a pixel.
fn passes_near(shape: [(F64, F64)], x: F64, y: F64) -> Bool {
  for i in 1..shape.size {
    ((x0, y0), (x1, y1)) = (shape[i - 1], shape[i])
    along = ((x - x0) * (x1 - x0) + (y - y0) * (y1 - y0)) / (x1 - x0).hypot(y1 - y0).powi(2)
    share = along.clamp(0.0, 1.0)
    if (x0 + share * (x1 - x0) - x).hypot(y0 + share * (y1 - y0) - y) < 1.0 { return true }
  }

  false
}

// Each point's distance from the last, and its strength.
type Sketch = (Lines, [(u16, u16); 3])

fn drawn(kind: Kind, sketch: Sketch) -> Trace {
  var points = List<(Int, Int)>(), step = 0
  for (width, height) in sketch.1 {
    step += 1 + Int(width)
    points.push((step, Int(height)))
  }

  Trace { kind, label: "", curve: curve_from(sketch.0, points) else panic("the frequencies rise") }
}

test "in every view, the lines and the shading follow each curve's true shape" (
  sketches: [Sketch; 3],
  scale: Scale,
) {
  check_shapes(sketches, scale)
}

test "a line that runs into the bottom edge isn't taken for a straight one" {
  check_shapes(
    [
      (:log_log, [(0, 0), (0, 0), (0, 0)]),
      (:linear, [(4, 0), (0, 3), (44, 0)]),
      (:linear, [(1, 0), (2, 0), (5, 0)]),
    ],
    :log_log,
  )
}

fn check_shapes(sketches: [Sketch; 3], scale: Scale) {
  traces = [drawn(:planned, sketches[0]), drawn(:part, sketches[1]), drawn(:standing, sketches[2])]
  plot = plot_of(traces, scale)
  lines = traces.map(trace => places_in(plot.line(trace.curve)))
  (allowed, excess) =
    (places_in(plot.allowed_area(is_for_test: true)), places_in(plot.excess_area()))
  for i in 0..100 {
    hertz = plot.across.value_at((F64(i) + 0.37) / 100.0)
    (x, strengths) = (plot.x(hertz), traces.map(trace => true_strength(trace.curve, hertz)))
    for which, strength in strengths {
      if strength is some(it) { expect passes_near(lines[which], x, plot.y(it)) }
    }

    limit = min(strengths[1] else 0.0, strengths[2] else 0.0)
    expect passes_near(allowed, x, plot.y(limit))
    if strengths[0] is some(wanted) { expect passes_near(excess, x, plot.y(min(wanted, limit))) }
  }
}
