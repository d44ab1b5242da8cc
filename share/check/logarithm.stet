// Natural logarithms in whole numbers, so that no verdict rests on floats.

// A logarithm is counted in units of 1 / `one`.
pub const one = 1 << 56
const ln_2 = 49_946_518_145_322_874

pub type Positive = Int where 1 <= it <= 1 << 60
pub type Logarithm = Int where -43 * one <= it <= 43 * one

// The logarithm of top / bottom. It's out by under 100 units, and by under 8 if they're within 1%.
pub fn of_ratio(top: Positive, bottom: Positive) -> Logarithm {
  if top < bottom { -of_rise(bottom, top) } else { of_rise(top, bottom) }
}

fn of_rise(high: Positive, low: Positive) -> Logarithm {
  require low <= high

  var doublings = 0, near: Int = low
  while 2 * near <= high {
    doublings += 1
    near *= 2
  }

  // The rest is 2 × (z + z³/3 + z⁵/5 + …), and z is under a third.
  z = Int(i128(high - near) * one / (high + near))
  square = times(z, z)
  var sum = 0, power = z, odd = 1
  while power > 0 {
    sum += power / odd
    power = times(power, square)
    odd += 2
  }

  doublings * ln_2 + 2 * sum
}

fn times(a: Int, b: Int) -> Int { Int((i128(a) * b) >> 56) }
