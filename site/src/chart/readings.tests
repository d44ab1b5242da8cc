import ../../../share/curve { curve_of }

test "a strength is read off the line between two points, and nowhere beyond them" {
  curve = curve_of("10:2 30:4 40:0")
  readings = [9.9, 10.0, 20.0, 30.0, 35.0, 40.0, 40.1].map(hertz => strength_at(curve, hertz))
  expect readings == [none, some(2.0), some(3.0), some(4.0), some(2.0), some(0.0), none]
}

expect corners([curve_of("10:8 110:2"), curve_of("10:2 110:8")]).has(60.0)

test "a log-log curve is read along its own lines" {
  curve = curve_of("log 5:0.5 20:8 80:2")
  readings = [5.0, 10.0, 20.0, 40.0, 80.0].filter_map(hertz => strength_at(curve, hertz))
  expect readings.map(it => it.round_to(9)) == [0.5, 2.0, 8.0, 4.0, 2.0]
  expect strength_at(curve_of("log 100:10 2000:1"), 961.0)?.round_to(2) == 1.76
}

test "a linear line and a log-log one can turn once between two points, and cross twice" {
  (straight, curved) = (curve_of("7:0.9 17:5.7"), curve_of("log 5:0.5 20:8"))
  expect turns(straight, curved).map(it => it.round_to(6)) == [12.0]
  crossings = corners([straight, curved]).filter(it => 7.1 < it < 16.9)
  expect crossings.map(it => it.round_to(3)) == [7.417, 16.583]
}
