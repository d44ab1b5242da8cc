// Finds the frequencies at which a planned test goes too far.
//
// A limit can be made of several curves, as when an engineer has an increase, and then the highest
// of them counts at each frequency. Where two of them cross, the limit has a dip that's at nobody's
// listed points, so comparing at those isn't enough. Instead, each line of the test starts out
// wholly at fault, and whatever a line of the limit allows is cut out of it.
import ../curve { Curve, Hertz, is_log_log }
import ./fraction { Fraction, at_most }
import ./line { Line, lines_of }
import ./span { Span }

// A range of frequencies, as it's shown to people.
pub data Band { from: Hertz, to: Hertz }

pub spec fn Band.has(self, f: Fraction) -> Bool {
  at_most(Fraction.whole(@from.units), f) and at_most(f, Fraction.whole(@to.units))
}

spec fn allows(limit: Curve, line: Line, f: Fraction) -> Bool {
  any bound in lines_of(limit) { bound.allows(line, f) }
}

// Whether the test shakes at `f`, and none of the curves allows what it does there.
pub spec fn is_at_fault(planned: Curve, limits: [Curve], f: Fraction) -> Bool {
  any line in lines_of(planned) {
    line.span().has(f) and every limit in limits { not allows(limit, line, f) }
  }
}

// A point that isn't at fault is between two of the limit's. If both curves are linear, it's no
// stronger than both of those.
pub proof fn is_bracketed(planned: Curve, limit: Curve, i: Int) {
  require 0 <= i < planned.size
  require not is_at_fault(planned, [limit], Fraction { top: planned[i].hertz.units, bottom: 1 })
  claim any j in 1..limit.size {
    limit[j - 1].hertz <= planned[i].hertz <= limit[j].hertz
      and if not is_log_log(planned) and not is_log_log(limit) {
        planned[i].strength <= limit[j - 1].strength or planned[i].strength <= limit[j].strength
      }
  }

  (piece, f) =
    (lines_of(planned)[max(i - 1, 0)], Fraction { top: planned[i].hertz.units, bottom: 1 })
  prove piece.span().has(f) and allows(limit, piece, f)
  bounds = lines_of(limit)
  if bounds.find_where(bound => bound.allows(piece, f)) is some(j) {
    line.allows_no_more_than_its_ends(bounds[j], piece, planned[i])
    prove limit[j] == bounds[j].start and limit[j + 1] == bounds[j].end
  }
}

// Whether there's a fault strictly between `step` tenths of a hertz and the next tenth.
spec fn has_fault_in(planned: Curve, limits: [Curve], step: Int) -> Bool {
  any f: Fraction { f.is_in_step(step) and is_at_fault(planned, limits, f) }
}

// Whether the band is made of steps of 0.1 Hz, and each of them has a fault.
pub spec fn Band.is_deserved(self, planned: Curve, limits: [Curve]) -> Bool {
  @from < @to and every step in @from.units..@to.units { has_fault_in(planned, limits, step) }
}

// The bands are rounded outward to 0.1 Hz, but that has no say in whether there are any.
pub fn faults(planned: Curve, limits: [Curve]) -> List<Band> {
  claim never panics

  // Every frequency at fault is marked.
  claim every f: Fraction {
    if is_at_fault(planned, limits, f) {
      any band in result { band.has(f) }
    }
  }

  // Nothing is marked on a test that has no fault.
  claim if not result.is_empty() {
    any f: Fraction { is_at_fault(planned, limits, f) }
  }

  // A mark goes no further than the next 0.1 Hz.
  claim every band in result { band.is_deserved(planned, limits) }

  spans = spans_at_fault(planned, limits)
  proof if not spans.is_empty() { fraction.has_one_between(spans[0].from, spans[0].to) }
  joined(spans.map(span => Band.around(span)))
}

// The same as asking whether `faults` finds any, but it stops at the first.
pub fn has_fault(planned: Curve, limits: [Curve]) -> Bool {
  claim never panics
  claim result == any f: Fraction { is_at_fault(planned, limits, f) }

  bounds = all_lines(limits)
  lines_of(planned).any(line => line.has_fault(bounds))
}

const every_frequency = Span { from: Fraction.whole(1), to: Fraction.whole(200_000) }

fn spans_at_fault(planned: Curve, limits: [Curve]) -> List<Span> {
  claim every f: Fraction {
    if is_at_fault(planned, limits, f) {
      any span in result { span.has(f) }
    }
  }

  claim every span in result {
    span.is_part_of(every_frequency) and every f: Fraction {
      if span.surrounds(f) { is_at_fault(planned, limits, f) }
    }
  }

  bounds = all_lines(limits)
  prove every f: Fraction {
    is_at_fault(planned, limits, f) == any line in lines_of(planned) { line.is_at_fault(bounds, f) }
  }

  prove every line in lines_of(planned) { line.span().is_part_of(every_frequency) }
  lines_of(planned).flat_map(line => line.faults(bounds))
}

fn all_lines(limits: [Curve]) -> List<Line> {
  claim every line: Line {
    every f: Fraction {
      (any bound in result { bound.allows(line, f) })
        == (any limit in limits { allows(limit, line, f) })
    }
  }

  // An engineer's curves end with the longest-lasting, which are the likeliest to settle a line.
  limits.reversed().flat_map(limit => lines_of(limit))
}

fn Band.around(span: Span) -> Band {
  proved require span.is_part_of(every_frequency)
  claim every f: Fraction {
    if span.has(f) { result.has(f) }
  }

  claim result.from < result.to
  claim every step in result.from.units..result.to.units {
    any f: Fraction { f.is_in_step(step) and span.surrounds(f) }
  }

  (first, last) = (span.from.top.floor_div(span.from.bottom), span.to.top.ceil_div(span.to.bottom))
  prove every step in first..last {
    any f: Fraction { f.is_in_step(step) and span.surrounds(f) }
  } by {
    meets_step(span, step)
  }

  Band { from: Hertz.units(first), to: Hertz.units(last) }
}

proof fn meets_step(span: Span, step: Int) {
  require span.is_wide() and 0 <= step <= 200_000
  require span.from.top < (step + 1) * span.from.bottom and step * span.to.bottom < span.to.top
  claim any f: Fraction { f.is_in_step(step) and span.surrounds(f) }

  (start, end) = (Fraction.whole(step), Fraction.whole(step + 1))
  low = if at_most(span.from, start) { start } else { span.from }
  high = if at_most(end, span.to) { end } else { span.to }
  fraction.has_one_between(low, high)
  prove every f: Fraction {
    if not at_most(f, low) and not at_most(high, f) { f.is_in_step(step) and span.surrounds(f) }
  }
}

// Makes one band of those that touch.
fn joined(bands: [Band]) -> List<Band> {
  claim result.is_empty() == bands.is_empty()

  claim every f: Fraction {
    if any band in bands { band.has(f) } {
      any band in result { band.has(f) }
    }
  }

  claim if every band in bands { band.from < band.to } {
    every band in result { band.from < band.to }
  }

  claim every wider in result {
    every step in wider.from.units..wider.to.units {
      any band in bands { band.from.units <= step < band.to.units }
    }
  }

  var merged = List<Band>()
  for done, band in bands {
    invariant merged.is_empty() == (done == 0)
    invariant every i in 0..done {
      any wider in merged { wider.from <= bands[i].from and bands[i].to <= wider.to }
    }

    if merged.last() is some(last) and last.from <= band.from <= last.to {
      merged[merged.size - 1].to = max(last.to, band.to)
    } else {
      merged.push(band)
    }
  }

  merged
}
