// Draws curves together. The lines are in an SVG that stretches to any shape, and the words are
// placed round it as HTML, so they're the same size on a phone.
import locale
import ../words
import ./axis { Axis, side }
import ./plot { Plot, Trace }
import ./readings { strength_at }

// This is shared by every chart, so it lasts from one screen to the next.
var is_log = false

pub view Chart(label: Str, traces: List<Trace>) {
  var pointed: F64? = none
  live plot = Plot(traces, frequency_axis(traces, @is_log))

  <figure class="card chart">
    <div class="row tools">
      <div class="segmented end" role="group" aria-label="Frequency axis">
        <button type="button" class="small" aria-pressed={not @is_log} on.click={@is_log = false}>
          "Linear"
        </button>
        <button type="button" class="small" aria-pressed={@is_log} on.click={@is_log = true}>
          "Log"
        </button>
      </div>
    </div>
    <div class="frame">
      <Labels plot={@plot}/>
      <svg
        viewBox="0 0 {side} {side}"
        preserveAspectRatio="none"
        role="img"
        aria-label={label}
        on.pointermove={
          @pointed = (@plot.across.value_at(event.x / event.width) * 10.0).round() / 10.0
        }
        on.pointerleave={@pointed = none}
      >
        <polygon class="allowed" points={@plot.allowed_area()}/>
        <Grid plot={@plot}/>
        for i, trace in traces key i { <Line plot={@plot} trace={trace}/> }
        if @pointed is some(hertz) and @plot.across.has(hertz) {
          <line class="pointer" x1={@plot.x(hertz)} x2={@plot.x(hertz)} y1="0" y2={side}/>
        }
      </svg>
    </div>
    <Legend traces={traces} pointed={@pointed}/>
  </figure>
}

fn frequency_axis(traces: [Trace], log: Bool) -> Axis {
  listed = traces.flat_map(trace => trace.curve.map(point => F64(point.hertz)))
  Axis.around(listed.min() else 10.0, listed.max() else 500.0, 0.02, log)
}

view Labels(plot: Plot) {
  <div class="strengths" aria-hidden="true">
    <b>"g"</b>
    for i, tick in plot.up.ticks() key i {
      <span style.bottom="{100.0 * plot.up.share(tick)}%">{locale.number(tick)}</span>
    }
  </div>
  <div class="frequencies" aria-hidden="true">
    for i, tick in plot.across.ticks() key i {
      <span style.left="{100.0 * plot.across.share(tick)}%">{locale.number(tick)}</span>
    }
    <b>"Frequency, Hz"</b>
  </div>
}

view Grid(plot: Plot) {
  <g class="grid">
    for i, tick in plot.up.ticks() key i {
      <line x1="0" x2={side} y1={plot.y(tick)} y2={plot.y(tick)}/>
    }
    for i, tick in plot.across.ticks() key i {
      <line x1={plot.x(tick)} x2={plot.x(tick)} y1="0" y2={side}/>
    }
  </g>
}

view Line(plot: Plot, trace: Trace) {
  <g class="trace {trace.kind.name}">
    <polyline points={plot.line(trace.curve)}/>
    // A dot is a line with round ends and no length, since a circle would be stretched.
    for i, point in trace.curve if plot.across.has(F64(point.hertz)) key i {
      (x, y) = (plot.x(F64(point.hertz)), plot.y(F64(point.strength)))
      <line class="dot" x1={x} x2={x} y1={y} y2={y}/>
    }
  </g>
}

// Names the curves, and gives each one's strength where the pointer is.
view Legend(traces: List<Trace>, pointed: F64?) {
  <figcaption>
    <ul class="legend">
      for i, trace in traces key i {
        <li class={trace.kind.name}>
          <span>{trace.label}</span>
          if pointed is some(hertz) {
            <b>{strength_at(trace.curve, hertz).map(words.strength) else "none"}</b>
          }
        </li>
      }
    </ul>
    <p class="muted">
      if pointed is some(hertz) {
        "At {words.hertz(hertz)}"
      } else if @is_log {
        "Straight lines look bent on a log axis. The green area is allowed."
      } else {
        "The green area is allowed. Point at the chart to read its values."
      }
    </p>
  </figcaption>
}
