// Limits and planned tests are both curves: points of frequency and strength, joined by lines that
// are straight on linear axes or on log-log ones.

pub type Tenths = Decimal(1)
pub type Hundredths = Decimal(2)

// The upper bounds are far beyond any shaker, and keep the check's exact arithmetic in range.
pub type Hertz = Tenths where 0 < it <= 20_000, "Enter 0.1 to 20,000 Hz."

// Peak acceleration, in g.
pub type Strength = Hundredths where 0 <= it <= 1_000, "Enter 0 to 1,000 g."

pub table Lines | label: Str {
  linear        | "Linear"
  log_log       | "Log-log"
}

// `lines` is the whole curve's choice, and each of its points has it. So whatever saves, compares
// or copies the points can't leave it behind, and a form takes a change to it as a change to them.
pub data Point { hertz: Hertz, strength: Strength, lines: Lines = :linear }

// A log axis has no zero.
pub fn Point.suits_its_lines(self) -> Bool { @lines is :linear or @strength > 0 }

pub fn Point.read(hertz: Str, strength: Str) -> Point? {
  Point {
    hertz: try Hertz.of(try Tenths.read(hertz)),
    strength: try Strength.of(try Hundredths.read(strength)),
  }
}

pub const max_points = 100

pub type Curve = List<Point>
  where 2 <= it.size <= max_points, "Enter from 2 to 100 points.",
    is_rising(it), "Each frequency has to be higher than the one before it.",
    has_one_choice(it), "A curve's lines are all Linear or all Log-log.",
    it.all(point => point.suits_its_lines()),
    "A log-log curve can't have 0 g. Enter at least 0.01 g, or choose Linear."

pub fn is_rising(points: [Point]) -> Bool {
  every i in 1..points.size { points[i - 1].hertz < points[i].hertz }
}

fn has_one_choice(points: [Point]) -> Bool { points.all(point => point.lines == points[0].lines) }

pub fn is_log_log(curve: Curve) -> Bool { curve[0].lines is :log_log }

pub fn peak(points: [Point]) -> Strength { points.map(point => point.strength).max() else 0 }
