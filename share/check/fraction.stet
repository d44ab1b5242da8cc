// Two lines seldom cross at a round frequency, so the check works in exact fractions. They count
// tenths of a hertz.

pub data Fraction { top: Int, bottom: Int } where bottom > 0

pub fn Fraction.whole(number: Int) -> Fraction { Fraction { top: number, bottom: 1 } }

// The proofs in other files need only the lemmas below, and go faster without the products.
pub spec fn at_most(a: Fraction, b: Fraction) -> Bool {
  opaque
  a.top * b.bottom <= b.top * a.bottom
}

pub fn Fraction.is_at_most(self, other: Fraction) -> Bool {
  claim result == at_most(self, other)

  i128(@top) * other.bottom <= i128(other.top) * @bottom
}

// Whether this is strictly between `step` and the next whole number.
pub spec fn Fraction.is_in_step(self, step: Int) -> Bool {
  step * @bottom < @top < (step + 1) * @bottom
}

// Between two small fractions there's always room for another.
pub fn Fraction.is_small(self) -> Bool { -(1 << 60) <= @top <= 1 << 60 and @bottom <= 1 << 60 }

pub proof fn order_is_total(a: Fraction, b: Fraction) {
  about at_most(a, b)
  claim at_most(a, b) or at_most(b, a)
}

pub proof fn order_is_transitive(a: Fraction, b: Fraction, c: Fraction) {
  about at_most(a, b), at_most(b, c)
  claim if at_most(a, b) and at_most(b, c) { at_most(a, c) }
}

pub proof fn has_one_between(a: Fraction, b: Fraction) {
  require a.is_small() and b.is_small() and not at_most(b, a)
  claim any f: Fraction { not at_most(f, a) and not at_most(b, f) }

  between = Fraction { top: a.top + b.top, bottom: a.bottom + b.bottom }
  prove not at_most(between, a) and not at_most(b, between)
}
