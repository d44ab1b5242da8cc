import ../../../share/curve { curve_of }

test "a strength is read off the line between two points, and nowhere beyond them" {
  curve = curve_of("10:2 30:4 40:0")
  readings = [9.9, 10.0, 20.0, 30.0, 35.0, 40.0, 40.1].map(hertz => strength_at(curve, hertz))
  expect readings == [none, some(2.0), some(3.0), some(4.0), some(2.0), some(0.0), none]
}

expect corners([curve_of("10:8 110:2"), curve_of("10:2 110:8")]).has(60.0)
