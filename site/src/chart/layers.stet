// The pieces that a chart is drawn from.
import locale
import ../../../share/check/faults { Band }
import ../../../share/curve { is_log_log }
import ../words
import ./axis { side }
import ./plot { Plot, Scale, Trace }
import ./readings { strength_at }

pub view Labels(plot: Plot) {
  <div class="strengths" aria-hidden="true">
    <b>"g"</b>
    for i, tick in plot.up.ticks() key i {
      <span style.bottom="{100.0 * plot.up.share(tick)}%">{locale.number(tick)}</span>
    }
  </div>
  <div class="frequencies" aria-hidden="true">
    for i, tick in plot.across.ticks() key i {
      <span style.left="{100.0 * plot.across.share(tick)}%">{locale.number(tick)}</span>
    }
    <b>"Frequency, Hz"</b>
  </div>
}

pub view Grid(plot: Plot) {
  <g class="grid">
    for i, tick in plot.up.ticks() key i {
      <line x1="0" x2={side} y1={plot.y(tick)} y2={plot.y(tick)}/>
    }
    for i, tick in plot.across.ticks() key i {
      <line x1={plot.x(tick)} x2={plot.x(tick)} y1="0" y2={side}/>
    }
  </g>
}

// A band has an outline, so that it shows however narrow it is.
pub view Faults(plot: Plot, bands: List<Band>) {
  for i, band in bands key i {
    (left, right) = (plot.x(F64(band.from)), plot.x(F64(band.to)))
    <rect
      class="fault"
      x={left.to_fixed(1)}
      width={(right - left).to_fixed(1)}
      y="0"
      height={side}
    />
    <line class="fault-mark" x1={left} x2={right} y1={side} y2={side}/>
  }
}

pub view Line(plot: Plot, trace: Trace) {
  <g class="trace {trace.kind.name}">
    <polyline points={plot.line(trace.curve)}/>
    // A dot is a line with round ends and no length, since a circle would be stretched.
    for i, point in trace.curve if plot.across.has(F64(point.hertz)) key i {
      (x, y) = (plot.x(F64(point.hertz)), plot.y(F64(point.strength)))
      <line class="dot" x1={x} x2={x} y1={y} y2={y}/>
    }
  </g>
}

// Names the curves, and gives each one's strength where the pointer is.
pub view Legend(traces: List<Trace>, pointed: F64?, scale: Scale, has_faults: Bool) {
  <figcaption>
    <ul class="legend">
      for i, trace in traces key i {
        <li class={trace.kind.name}>
          <span>
            {trace.label} if is_log_log(trace.curve) { " (log-log)" }
          </span>
          if pointed is some(hertz) {
            <b>{strength_at(trace.curve, hertz).map(words.strength) else "none"}</b>
          }
        </li>
      }
    </ul>
    <p class="muted">
      if pointed is some(hertz) {
        "At {words.hertz(hertz)}"
      } else {
        if has_faults { "Green is allowed, and red is at fault. " } else { "Green is allowed. " }
        {hint(scale, has_bent_lines: traces.any(trace => not scale.straightens(trace.curve)))}
      }
    </p>
  </figcaption>
}

table hint(scale: Scale, has_bent_lines: Bool) -> Str {
  :log     | _     => "Straight lines look bent on a log axis."
  :linear  | true  => "Log-log lines look bent on linear axes."
  :log_log | true  => "Linear lines look bent on log-log axes."
  _        | false => "Point at the chart, or use the arrow keys, to read its values."
}
