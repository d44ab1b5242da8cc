// Limits and planned tests are both curves: points of frequency and strength, joined by straight
// lines.

pub type Tenths = Decimal(1)
pub type Hundredths = Decimal(2)

// The upper bounds are far beyond any shaker, and keep the check's exact arithmetic in range.
pub type Hertz = Tenths where 0 < it <= 20_000, "Enter 0.1 to 20,000 Hz."

// Peak acceleration, in g.
pub type Strength = Hundredths where 0 <= it <= 1_000, "Enter 0 to 1,000 g."

pub data Point { hertz: Hertz, strength: Strength }

pub fn Point.read(hertz: Str, strength: Str) -> Point? {
  Point {
    hertz: try Hertz.of(try Tenths.read(hertz)),
    strength: try Strength.of(try Hundredths.read(strength)),
  }
}

pub const max_points = 100

pub type Curve = List<Point>
  where 2 <= it.size <= max_points, "Enter from 2 to 100 points.",
    is_rising(it), "Each frequency has to be higher than the one before it."

pub fn is_rising(points: [Point]) -> Bool {
  every i in 1..points.size { points[i - 1].hertz < points[i].hertz }
}

pub fn peak(points: [Point]) -> Strength { points.map(point => point.strength).max() else 0 }
