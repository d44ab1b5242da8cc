import time
import ../../share/allowance { Allowance, Increase }
import ../../share/curve { curve_of }

// The engineer may use 4 g from 10 to 200 Hz.
fn trim(planned: Str, part: Str, increase: Str? = none) -> Curve? {
  var engineer = Allowance { standing: curve_of("10:4 200:4") }
  if increase is some(points) {
    engineer.increases.push(Increase {
      id: "",
      points: curve_of(points),
      last_day: time.date(Moment.epoch()),
    })
  }

  trimmed(curve_of(planned), Limits { part: curve_of(part), engineer })
}

test "a test is notched where the part is weak, and otherwise left alone" {
  expect trim("20:3 150:3 180:1", "10:4 80:4 110:1.5 140:4 200:4")
    == curve_of("20:3 92:3 110:1.5 128:3 150:3 180:1")
}

test "a test is cut to the frequencies that its limits cover" {
  expect trim("5:2 300:2", "20:9 500:9") == curve_of("20:2 200:2")
}

test "an increase is used to the full" {
  expect trim("10:6 200:6", "10:9 200:9", "50:7 80:7")
    == curve_of("10:4 50:4 50.1:6 79.9:6 80:4 200:4")
}

test "a steep drop between two steps doesn't lower the long line that leads to it" {
  expect trim("10:5 200:5", "10:9 200:9", "10:9 100:9 100.1:3")
    == curve_of("10:5 99.9:5 100:4 200:4")
}

test "nothing is offered across a gap in the limits" {
  expect trim("100:1 400:1", "10:9 500:9", "300:7 400:7") is none
}

type Sketch = [(u8, u8); 5]

fn drawn(sketch: Sketch) -> Curve {
  var points = List<Point>(), step = 100
  for (width, height) in sketch {
    points.push(Point { hertz: Hertz.units(step), strength: Strength.units(Int(height) * 3) })
    step += 1 + Int(width) * 3
  }

  Curve.of(points) else panic("the frequencies rise")
}

test "something is offered whenever the limits have no gap" (sketches: [Sketch; 4]) {
  [planned, part, standing, points] = sketches.map(drawn) else never
  increase = Increase { id: "", points, last_day: time.date(Moment.epoch()) }
  expect trimmed(planned, Limits { part, engineer: Allowance { standing, increases: [increase] } })
    is not none
}

// The claim on `trimmed` would allow an offer that hardly shakes at all.
test "an offer keeps all the frequencies and nearly all the strength that it may" (
  sketches: [Sketch; 4],
) {
  [planned, part, standing, points] = sketches.map(drawn) else never
  increase = Increase { id: "", points, last_day: time.date(Moment.epoch()) }
  limits = Limits { part, engineer: Allowance { standing, increases: [increase] } }
  offer = trimmed(planned, limits) else panic("the limits have no gap")

  last = min(min(last_step(planned), last_step(part)), max(last_step(standing), last_step(points)))
  expect offer[0].hertz == 10 and last_step(offer) == last

  // A point may have to duck under a bend that's up to a step away.
  for step in 101..last {
    lowest = List
        .filled_by(21, i => room_at(F64(step * 10 + i - 10) / 100.0, planned, part, [
          standing,
          points,
        ]))
        .min()
      else never
    expect (strength_at(offer, F64(step) / 10.0) else 0.0) > lowest - 0.05
  }
}

fn last_step(curve: Curve) -> Int { curve[curve.size - 1].hertz.units }

fn room_at(hertz: F64, planned: Curve, part: Curve, engineer: [Curve]) -> F64 {
  [strength_at(planned, hertz), strength_at(part, hertz), highest_at(engineer, hertz)]
      .map(it => it else 0.0)
      .min()
    else never
}
