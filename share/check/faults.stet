// Finds the frequencies at which a planned test goes too far.
//
// A limit can be made of several curves, as when an engineer has an increase, and then the highest
// of them counts at each frequency. Where two of them cross, the limit has a dip that's at nobody's
// listed points, so comparing at those isn't enough. Instead, each line of the test starts out
// wholly at fault, and whatever a line of the limit allows is cut out of it.
import ../curve { Curve, Hertz }
import ./fraction { Fraction, at_most }
import ./line { Line, lines_of }
import ./span { Span }

// A range of frequencies, as it's shown to people.
pub data Band { from: Hertz, to: Hertz }

pub spec fn Band.has(self, f: Fraction) -> Bool {
  at_most(Fraction.whole(@from.units), f) and at_most(f, Fraction.whole(@to.units))
}

spec fn allows(limit: Curve, line: Line, f: Fraction) -> Bool {
  any bound in lines_of(limit) { bound.allows(line, f) }
}

// Whether the test shakes at `f`, and none of the curves allows what it does there.
pub spec fn is_at_fault(planned: Curve, limits: [Curve], f: Fraction) -> Bool {
  any line in lines_of(planned) {
    line.span().has(f) and every limit in limits { not allows(limit, line, f) }
  }
}

// The bands are rounded outward to 0.1 Hz, but whether there are any is decided exactly.
pub fn faults(planned: Curve, limits: [Curve]) -> List<Band> {
  claim never panics

  // Every frequency at fault is marked.
  claim every f: Fraction {
    if is_at_fault(planned, limits, f) {
      any band in result { band.has(f) }
    }
  }

  // Nothing is marked on a test that has no fault.
  claim if not result.is_empty() {
    any f: Fraction { is_at_fault(planned, limits, f) }
  }

  spans = spans_at_fault(planned, limits)
  proof if not spans.is_empty() { fraction.has_one_between(spans[0].from, spans[0].to) }
  joined(spans.map(span => Band.around(span)))
}

const every_frequency = Span { from: Fraction.whole(1), to: Fraction.whole(200_000) }

fn spans_at_fault(planned: Curve, limits: [Curve]) -> List<Span> {
  claim every f: Fraction {
    if is_at_fault(planned, limits, f) {
      any span in result { span.has(f) }
    }
  }

  claim every span in result {
    span.is_part_of(every_frequency) and every f: Fraction {
      if span.surrounds(f) { is_at_fault(planned, limits, f) }
    }
  }

  bounds = all_lines(limits)
  prove every f: Fraction {
    is_at_fault(planned, limits, f) == any line in lines_of(planned) { line.is_at_fault(bounds, f) }
  }

  prove every line in lines_of(planned) { line.span().is_part_of(every_frequency) }
  lines_of(planned).flat_map(line => line.faults(bounds))
}

fn all_lines(limits: [Curve]) -> List<Line> {
  claim every line: Line {
    every f: Fraction {
      (any bound in result { bound.allows(line, f) })
        == (any limit in limits { allows(limit, line, f) })
    }
  }

  limits.flat_map(limit => lines_of(limit))
}

fn Band.around(span: Span) -> Band {
  proved require span.is_part_of(every_frequency)
  claim every f: Fraction {
    if span.has(f) { result.has(f) }
  }

  Band {
    from: Hertz.units(span.from.top.floor_div(span.from.bottom)),
    to: Hertz.units(span.to.top.ceil_div(span.to.bottom)),
  }
}

// Makes one band of those that touch.
fn joined(bands: [Band]) -> List<Band> {
  claim result.is_empty() == bands.is_empty()

  claim every f: Fraction {
    if any band in bands { band.has(f) } {
      any band in result { band.has(f) }
    }
  }

  var merged = List<Band>()
  for done, band in bands {
    invariant merged.is_empty() == (done == 0)
    invariant every i in 0..done {
      any wider in merged { wider.from <= bands[i].from and bands[i].to <= wider.to }
    }

    if merged.last() is some(last) and last.from <= band.from <= last.to {
      merged[merged.size - 1].to = max(last.to, band.to)
    } else {
      merged.push(band)
    }
  }

  merged
}
