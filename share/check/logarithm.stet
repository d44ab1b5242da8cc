// Natural logarithms in whole numbers, so that no verdict rests on floats.

// A logarithm is counted in units of 1 / `one`.
pub const one = 1 << 56
const ln_2 = 49_946_518_145_322_874

pub type Positive = Int where 1 <= it <= 1 << 60
pub type Logarithm = Int where -43 * one <= it <= 43 * one

// The logarithm of top / bottom. It's out by under 100 units, and by under 8 if they're within 1%.
pub fn of_ratio(top: Positive, bottom: Positive) -> Logarithm {
  claim never panics
  claim terminates
  claim if bottom <= top { result >= 0 }
  claim if bottom < top <= 1 << 54 { result > 0 }

  if top < bottom { -of_rise(bottom, top) } else { of_rise(top, bottom) }
}

fn of_rise(high: Positive, low: Positive) -> Logarithm {
  proved require low <= high
  claim never panics
  claim terminates
  claim result >= 0
  claim if high > low and high <= 1 << 54 { result > 0 }

  var doublings = 0, near: Int = low
  while 2 * near <= high {
    invariant 0 <= doublings <= 60 and 1 << doublings <= near <= high

    doublings += 1
    near *= 2
  }

  // The rest is 2 × (z + z³/3 + z⁵/5 + …), and z is under a third.
  z = Int(i128(high - near) * one / (high + near))
  square = times(z, z)
  var sum = 0, power = z, odd = 1
  while power > 0 {
    // Each power is under half of the last.
    invariant power >= 0 and sum >= 0 and 1 <= odd
    invariant sum + 2 * power <= 2 * z and odd + 2 * power <= 1 + 2 * z
    invariant (odd == 1 and power == z) or sum >= z
    decreases power

    sum += power / odd
    power = times(power, square)
    odd += 2
  }

  doublings * ln_2 + 2 * sum
}

fn times(a: Int, b: Int) -> Int {
  proved require 0 <= a <= one and 0 <= b <= one / 2
  claim never panics
  claim 0 <= 2 * result <= a

  Int((i128(a) * b) >> 56)
}
