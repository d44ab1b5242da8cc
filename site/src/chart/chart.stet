// Draws curves together. The lines are in an SVG that stretches to any shape, and the words are
// placed round it as HTML, so they're the same size on a phone.
import ../../../share/check/faults { Band }
import ../../../share/curve { is_log_log }
import ./axis { Axis, side }
import ./layers { Faults, Grid, Labels, Legend, Line }
import ./plot { Plot, Scale, Trace, curves_of }
import ./readings { to_tenths }

// This is shared by every chart, so it lasts from one screen to the next.
var picked: Scale? = none

table Zoom | label: Str   | margin: F64 {
  whole    | "Everything" | 0.02
  planned  | "Test"       | 0.03
  faults   | "Faults"     | 0.3
}

// `faults` is none unless the chart is of a test.
pub view Chart(label: Str, traces: List<Trace>, faults: List<Band>? = none) {
  var pointed: F64? = none
  var chosen = Zoom.planned
  live bands = faults else []
  live zooms = Zoom.all.filter(zoom => not frequencies_in(zoom, traces, @bands).is_empty())
  live zoom = if @zooms.has(@chosen) { @chosen } else { Zoom.whole }
  live shown = frequencies_in(@zoom, traces, @bands)
  live has_log_log = traces.any(trace => is_log_log(trace.curve))
  live scale = @picked else if @has_log_log { Scale.log_log } else { Scale.linear }
  live across =
    Axis.around(@shown.min() else 10.0, @shown.max() else 500.0, @zoom.margin, @scale != :linear)
  live plot = Plot(traces, @across, @scale, is_close: @zoom != :whole)

  // The arrows go from point to point, and with Shift they take small steps.
  fn move_pointer(event: KeyEvent) {
    if event.key is not ("ArrowLeft" | "ArrowRight") or event.alt or event.meta { return }
    event.prevent_default()
    candidates = if event.shift {
      List.filled_by(101, i => to_tenths(@across.value_at(F64(i) / 100.0)))
    } else {
      frequencies_in(:whole, traces, @bands) + frequencies_in(:faults, traces, @bands)
    }

    stops = candidates.filter(hertz => @across.has(hertz))
    next = if event.key == "ArrowRight" {
      stops.filter(hertz => @pointed is not some(here) or hertz > here).min()
    } else {
      stops.filter(hertz => @pointed is not some(here) or hertz < here).max()
    }

    if next is not none { @pointed = next }
  }

  <figure class="card chart">
    <div class="row tools">
      if @zooms.size > 1 {
        <div class="segmented" role="group" aria-label="Zoom">
          for choice in @zooms key choice {
            <Choice label={choice.label} is_on={choice == @zoom} on.choose={@chosen = choice}/>
          }
        </div>
      }
      <div class="segmented" role="group" aria-label="Axes">
        for choice in Scale.all key choice {
          <Choice label={choice.label} is_on={choice == @scale} on.choose={@picked = choice}/>
        }
      </div>
    </div>
    <div class="frame">
      <Labels plot={@plot}/>
      <svg
        viewBox="0 0 {side} {side}"
        preserveAspectRatio="none"
        role="img"
        aria-label={label}
        tabindex="0"
        on.pointermove={@pointed = to_tenths(@across.value_at(event.x / event.width))}
        on.pointerleave={@pointed = none}
        on.keydown={move_pointer(event)}
        on.blur={@pointed = none}
      >
        <Faults plot={@plot} bands={@bands}/>
        <polygon class="allowed" points={@plot.allowed_area(is_for_test: faults is not none)}/>
        if not @bands.is_empty() { <polygon class="excess" points={@plot.excess_area()}/> }
        <Grid plot={@plot}/>
        for i, trace in traces key i { <Line plot={@plot} trace={trace}/> }
        if @pointed is some(hertz) and @plot.across.has(hertz) {
          <line class="pointer" x1={@plot.x(hertz)} x2={@plot.x(hertz)} y1="0" y2={side}/>
        }
      </svg>
    </div>
    <Legend traces={traces} pointed={@pointed} scale={@scale} has_faults={not @bands.is_empty()}/>
  </figure>
}

fn frequencies_in(zoom: Zoom, traces: [Trace], bands: [Band]) -> List<F64> {
  curves = match zoom {
    :whole => traces.map(trace => trace.curve)
    :planned => curves_of(traces, [:planned])
    :faults => return bands.flat_map(band => [F64(band.from), F64(band.to)])
  }

  curves.flat_map(curve => curve.map(point => F64(point.hertz)))
}

view Choice(label: Str, is_on: Bool, on.choose) {
  <button type="button" class="small" aria-pressed={is_on} on.click={on.choose()}>{label}</button>
}
