// An exact range of frequencies, and what's left of one when others are cut out of it.
import ./fraction { Fraction, at_most }

// It's empty if `from` is above `to`.
pub data Span { from: Fraction, to: Fraction } where from.is_small() and to.is_small()

pub spec fn Span.has(self, f: Fraction) -> Bool { at_most(@from, f) and at_most(f, @to) }

// This leaves out the two ends.
pub spec fn Span.surrounds(self, f: Fraction) -> Bool {
  not at_most(f, @from) and not at_most(@to, f)
}

pub spec fn Span.is_wide(self) -> Bool { not at_most(@to, @from) }

pub spec fn Span.is_part_of(self, whole: Span) -> Bool {
  @is_wide() and whole.has(@from) and whole.has(@to)
}

fn Span.without(self, cut: Span) -> List<Span> {
  claim every f: Fraction {
    if @has(f) and not cut.has(f) {
      any piece in result { piece.has(f) }
    }
  }

  claim every piece in result {
    every f: Fraction {
      if piece.surrounds(f) { @surrounds(f) and not cut.has(f) }
    }
  }

  claim if @is_wide() {
    every piece in result { piece.is_part_of(self) }
  }

  overlaps = cut.from.is_at_most(cut.to) and cut.from.is_at_most(@to) and @from.is_at_most(cut.to)
  if not overlaps { return [self] }

  var pieces = List<Span>()
  if not cut.from.is_at_most(@from) { pieces.push(Span { from: @from, to: cut.from }) }
  if not @to.is_at_most(cut.to) { pieces.push(Span { from: cut.to, to: @to }) }
  pieces
}

// The pieces have every frequency that no cut has, and apart from their ends, no others.
pub fn Span.without_all(self, cuts: [Span]) -> List<Span> {
  proved require @is_wide()
  claim every f: Fraction {
    if @has(f) and not cuts.any(cut => cut.has(f)) {
      any piece in result { piece.has(f) }
    }
  }

  claim every piece in result {
    piece.is_part_of(self) and every f: Fraction {
      if piece.surrounds(f) {
        @surrounds(f) and every cut in cuts { not cut.has(f) }
      }
    }
  }

  var pieces: List<Span> = [self]
  for done, cut in cuts {
    invariant every f: Fraction {
      if @has(f) and every i in 0..done { not cuts[i].has(f) } {
        any piece in pieces { piece.has(f) }
      }
    }

    invariant every piece in pieces {
      piece.is_part_of(self) and every f: Fraction {
        if piece.surrounds(f) {
          @surrounds(f) and every i in 0..done { not cuts[i].has(f) }
        }
      }
    }

    pieces = pieces.flat_map(piece => piece.without(cut))
  }

  pieces
}
