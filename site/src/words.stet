// How the screens write frequencies and strengths.
import locale
import ../../share/curve { Curve, Hertz }

pub fn range(from: Hertz, to: Hertz) -> Text {
  "{locale.number(F64(from), max_decimals: 1)}–{hertz(F64(to))}"
}

pub fn range_of(curve: Curve) -> Text { range(curve[0].hertz, curve[curve.size - 1].hertz) }
pub fn hertz(value: F64) -> Text { "{locale.number(value, max_decimals: 1)} Hz" }
pub fn strength(value: F64) -> Text { "{locale.number(value, decimals: 2)} g" }
