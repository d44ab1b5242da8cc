// Reads a curve such as "10:2 50:4.5", which has a frequency and a strength for each point.
pub fn curve_of(text: Str) -> Curve { Curve.of(points_of(text)) else panic("that isn't a curve") }

fn points_of(text: Str) -> List<Point> {
  text.words().list().map(word => {
    (hertz, strength) = word.cut(':')
    Point.read(hertz, strength else "") else panic("that isn't a point")
  })
}

test "a curve has two points or more, and its frequencies rise" {
  expect Curve.of(points_of("10:2 10.1:0")) is not none
  expect Curve.of(points_of(each("", "10:2", "10:2 10:3", "10:2 30:2 20:2"))) is none
}

expect peak(curve_of("10:2 20:7.5 30:3")) == 7.5
