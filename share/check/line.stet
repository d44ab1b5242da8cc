// One straight piece of a curve, and where a test's line is within a limit's.
import ../curve { Curve, Point }
import ./fraction { Fraction }
import ./log_log
import ./span { Span, any_has, any_surrounds, cut_pieces }

pub data Line { start: Point, end: Point }
  where start.hertz < end.hertz,
    start.lines == end.lines and start.suits_its_lines() and end.suits_its_lines()

pub fn Line.is_linear(self) -> Bool { @start.lines is :linear }

pub fn lines_of(curve: Curve) -> List<Line> {
  claim result.size == curve.size - 1
  claim every i, line in result { line.start == curve[i] and line.end == curve[i + 1] }

  List.filled_by(curve.size - 1, i => Line { start: curve[i], end: curve[i + 1] })
}

pub fn Line.span(self) -> Span {
  claim result.from == Fraction { top: @start.hertz.units, bottom: 1 }
  claim result.to == Fraction { top: @end.hertz.units, bottom: 1 }

  Span { from: Fraction.whole(@start.hertz.units), to: Fraction.whole(@end.hertz.units) }
}

// ## What it means to be within a line

// A linear line's strength at `f` is the average of its ends, each weighted by how near `f` is to
// it. This gives it as a numerator and a denominator, in units of 0.01 g / f.bottom.
spec fn Line.strength_at(self, f: Fraction) -> (Int, Int) {
  (low, high) = (@start.hertz.units, @end.hertz.units)
  (to_end, from_start) = (high * f.bottom - f.top, f.top - low * f.bottom)
  (@start.strength.units * to_end + @end.strength.units * from_start, high - low)
}

// Whether this line of a limit reaches `f`, and the planned line is no stronger there. A proof
// has no logarithms, so where either line is log-log, this takes the word of log_log.stet.
pub spec fn Line.allows(self, planned: Line, f: Fraction) -> Bool {
  opaque
  if @is_linear() and planned.is_linear() { return @allows_exactly(planned, f) }
  either_has(log_log.allowed_spans(self, planned), f)
}

spec fn either_has(spans: (Span?, Span?), f: Fraction) -> Bool {
  (spans.0 is some(first) and first.has(f)) or (spans.1 is some(second) and second.has(f))
}

spec fn Line.allows_exactly(self, planned: Line, f: Fraction) -> Bool {
  opaque
  (wanted, allowed) = (planned.strength_at(f), @strength_at(f))
  @span().has(f) and wanted.0 * allowed.1 <= allowed.0 * wanted.1
}

pub spec fn Line.is_at_fault(self, limits: [Line], f: Fraction) -> Bool {
  @span().has(f) and every limit in limits { not limit.allows(self, f) }
}

pub proof fn allows_no_more_than_its_ends(limit: Line, planned: Line, point: Point) {
  require point == planned.start or point == planned.end
  claim if limit.allows(planned, Fraction { top: point.hertz.units, bottom: 1 }) {
    limit.start.hertz <= point.hertz <= limit.end.hertz
      and if limit.is_linear() and planned.is_linear() {
        point.strength <= limit.start.strength or point.strength <= limit.end.strength
      }
  }

  f = Fraction { top: point.hertz.units, bottom: 1 }
  (wanted, allowed) = (planned.strength_at(f), limit.strength_at(f))
  highest = max(limit.start.strength.units, limit.end.strength.units)
  if limit.allows_exactly(planned, f) {
    prove wanted.0 == point.strength.units * wanted.1
    prove point.strength.units * allowed.1 <= allowed.0
    prove allowed.0 <= highest * allowed.1
  }
}

proof fn allows_only_in_its_span(limit: Line, planned: Line) {
  claim every f: Fraction {
    if limit.allows(planned, f) { limit.span().has(f) }
  }

  claim if limit.end.hertz < planned.start.hertz or planned.end.hertz < limit.start.hertz {
    every f: Fraction { not (limit.span().has(f) and planned.span().has(f)) }
  }
}

// ## Working it out

// At frequency f, a linear line's strength is (rise × f + intercept) / width.
fn Line.width(self) -> Int { @end.hertz.units - @start.hertz.units }
pub fn Line.rise(self) -> Int { @end.strength.units - @start.strength.units }

pub fn Line.intercept(self) -> Int {
  @start.strength.units * @end.hertz.units - @end.strength.units * @start.hertz.units
}

// Two linear lines cross at most once, so what one allows of the other is a single span.
fn Line.allowed_span(self, planned: Line) -> Span? {
  claim every f: Fraction {
    if planned.span().has(f) {
      @allows_exactly(planned, f) == (result is some(span) and span.has(f))
    }
  }

  // The planned line is too strong wherever slope × f + offset is above zero.
  slope = planned.rise() * @width() - @rise() * planned.width()
  offset = planned.intercept() * @width() - @intercept() * planned.width()
  var span = @span()
  if slope > 0 {
    crossing = Fraction { top: -offset, bottom: slope }
    if crossing.is_at_most(span.to) { span.to = crossing }
  } else if slope < 0 {
    crossing = Fraction { top: offset, bottom: -slope }
    if span.from.is_at_most(crossing) { span.from = crossing }
  } else if offset > 0 {
    return none
  }

  span
}

fn Line.allowed_spans(self, planned: Line) -> (Span?, Span?) {
  claim every f: Fraction {
    if planned.span().has(f) { @allows(planned, f) == either_has(result, f) }
  }

  if @is_linear() and planned.is_linear() { return (@allowed_span(planned), none) }
  log_log.allowed_spans(self, planned)
}

// Cuts what this line of a limit allows out of some stretches of the planned line.
fn Line.cut_from(self, edit left: List<Span>, planned: Line) {
  proved require every piece in left { piece.is_part_of(planned.span()) }
  claim every piece in left { piece.is_part_of(planned.span()) }
  claim every f: Fraction {
    if any_has(old left, f) and not @allows(planned, f) { any_has(left, f) }
  }

  claim every f: Fraction {
    if any_surrounds(left, f) { any_surrounds(old left, f) and not @allows(planned, f) }
  }

  proof allows_only_in_its_span(self, planned)
  prove every f: Fraction {
    if any_surrounds(left, f) { any_has(left, f) and planned.span().has(f) }
  }

  // Most of a limit is nowhere near the planned line, or only where it's allowed already.
  if @end.hertz < planned.start.hertz or planned.end.hertz < @start.hertz { return }
  if not left.any(piece => piece.overlaps(@span())) { return }

  (first, second) = @allowed_spans(planned)
  if first is some(cut) { left = cut_pieces(left, cut, proof_only(planned.span())) }
  if second is some(cut) { left = cut_pieces(left, cut, proof_only(planned.span())) }
}

// The stretches of this planned line that none of the limits' lines allows.
pub fn Line.faults(self, limits: [Line]) -> List<Span> {
  claim every f: Fraction {
    if @is_at_fault(limits, f) {
      any span in result { span.has(f) }
    }
  }

  claim every span in result {
    span.is_part_of(@span()) and every f: Fraction {
      if span.surrounds(f) { @is_at_fault(limits, f) }
    }
  }

  var left: List<Span> = [@span()]
  for done, limit in limits {
    // What's left is just what the lines so far don't allow, so the rest needn't be tried once it's
    // empty.
    invariant every piece in left { piece.is_part_of(@span()) }
    invariant every f: Fraction {
      if @span().has(f) and every i in 0..done { not limits[i].allows(self, f) } {
        any_has(left, f)
      }
    }

    invariant every f: Fraction {
      if any_surrounds(left, f) {
        every i in 0..done { not limits[i].allows(self, f) }
      }
    }

    limit.cut_from(edit left, self)
    if left.is_empty() { return left }
  }

  left
}

pub fn Line.has_fault(self, limits: [Line]) -> Bool {
  claim result == any f: Fraction { @is_at_fault(limits, f) }

  spans = @faults(limits)
  proof if not spans.is_empty() { fraction.has_one_between(spans[0].from, spans[0].to) }
  not spans.is_empty()
}
