// An exact range of frequencies, and what's left of one when others are cut out of it.
import ./fraction { Fraction, at_most }

// It's empty if `from` is above `to`.
pub data Span { from: Fraction, to: Fraction } where from.is_small() and to.is_small()

pub spec fn Span.has(self, f: Fraction) -> Bool { at_most(@from, f) and at_most(f, @to) }

// This leaves out the two ends.
pub spec fn Span.surrounds(self, f: Fraction) -> Bool {
  not at_most(f, @from) and not at_most(@to, f)
}

pub spec fn Span.is_wide(self) -> Bool { not at_most(@to, @from) }

pub spec fn Span.is_part_of(self, whole: Span) -> Bool {
  @is_wide() and whole.has(@from) and whole.has(@to)
}

pub fn Span.overlaps(self, other: Span) -> Bool {
  claim every f: Fraction {
    if @has(f) and other.has(f) { result }
  }

  other.from.is_at_most(other.to) and other.from.is_at_most(@to) and @from.is_at_most(other.to)
}

fn Span.without(self, cut: Span) -> List<Span> {
  claim every f: Fraction {
    if @has(f) and not cut.has(f) {
      any piece in result { piece.has(f) }
    }
  }

  claim every piece in result {
    every f: Fraction {
      if piece.surrounds(f) { @surrounds(f) and not cut.has(f) }
    }
  }

  claim if @is_wide() {
    every piece in result { piece.is_part_of(self) }
  }

  if not @overlaps(cut) { return [self] }

  var pieces = List<Span>()
  if not cut.from.is_at_most(@from) { pieces.push(Span { from: @from, to: cut.from }) }
  if not @to.is_at_most(cut.to) { pieces.push(Span { from: cut.to, to: @to }) }
  pieces
}

pub spec fn any_has(spans: [Span], f: Fraction) -> Bool {
  any span in spans { span.has(f) }
}

pub spec fn any_surrounds(spans: [Span], f: Fraction) -> Bool {
  any span in spans { span.surrounds(f) }
}

// Cuts into some pieces of a span. What's left has every frequency of theirs that the cut hasn't,
// and apart from its ends, no others. Only the proof needs to know that span.
pub fn cut_pieces(pieces: [Span], cut: Span, whole: ProofOnly<Span>) -> List<Span> {
  proved require every piece in pieces { piece.is_part_of(whole) }
  claim every piece in result { piece.is_part_of(whole) }
  claim every f: Fraction {
    if any_has(pieces, f) and not cut.has(f) { any_has(result, f) }
  }

  claim every f: Fraction {
    if any_surrounds(result, f) { any_surrounds(pieces, f) and not cut.has(f) }
  }

  pieces.flat_map(piece => piece.without(cut))
}
