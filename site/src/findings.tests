// These read each sentence back, and compare it with what the chart shows where it says to look.
import messages
import ../../share/curve { Lines, curve_from, curve_of, true_strength }
import ../../share/verdict { judge, limits_of }

with Intl = messages.English {}

const strong_part = curve_of("0.1:20 20000:20")

fn sentences(planned: Curve, limits: Limits) -> List<Text> {
  judged = judge(planned, limits)
  if judged.passes() { return [closest_approach(planned, limits)] }
  findings(planned, limits, judged).map(finding => finding.detail)
}

fn said_of(planned: Str, standing: Str, increase: Str) -> List<Text> {
  sentences(curve_of(planned), limits_of(strong_part, curve_of(standing), [curve_of(increase)]))
}

test "an increase that begins with a sheer step has an edge too" {
  expect said_of("150:4 250:5", "10:4 900:4", "199.9:0 200:7 600:7")
    == ["Worst just below 200 Hz: 4.50 g, where 4.00 g is allowed."]
}

test "an edge where the limit doesn't jump, or a gentle crossing, is at its frequency" {
  expect said_of("100:3 300:6", "10:4 900:4", "200:4 600:19")
    == ["Worst at 200 Hz: 4.50 g, where 4.00 g is allowed."]
  expect said_of("10:6 110:6", "10:8 110:2", "10:2 110:7")
    == ["Worst at 64.5 Hz: 6.00 g, where 4.73 g is allowed."]

  // Here it does jump, but by too little to show.
  expect said_of("11.5:0 14.2:0", "1:0.5 999:5", "11.5:0.56 13.2:0.56")
    == ["It comes closest at 13.2 Hz, with 0.56 g to spare."]
}

test "a test that touches or barely tops its limit beside an edge says which side" {
  expect said_of("500:5 600:4 700:3", "10:4 900:4", "200:7 600:7")
    == ["It has no room to spare just above 600 Hz."]
  expect said_of("100:3 200:4", "100:3.99 220:4", "200:4 600:4")
    == ["By less than 0.01 g, just below 200 Hz."]
}

test "the worst of a fault, or where a pass comes closest, may be between the points" {
  (mirror, low) = ("log 5:0.5 20:8", "1:0 2:0")
  expect said_of("10:3 20:3", mirror, low) == ["Worst at 10 Hz: 3.00 g, where 2.00 g is allowed."]
  expect said_of("10:2 20:8", mirror, low) == ["Worst at 15 Hz: 5.00 g, where 4.50 g is allowed."]
  expect said_of("7:0.9 17:5.7", mirror, low)
    == ["Worst at 12 Hz: 3.30 g, where 2.88 g is allowed."]
  expect said_of("7:0.4 17:5.2", mirror, low)
    == ["It comes closest at 12 Hz, with 0.08 g to spare."]
  expect said_of("7.5:1 12.5:3", mirror, low) == ["It has no room to spare at 10 Hz."]

  // Two log-log lines cross only once, but they can be farthest apart between their points.
  expect said_of("log 5:2 20:8", mirror, low)
    == ["Worst at 10 Hz: 4.00 g, where 2.00 g is allowed."]

  // This turns at 14.56 Hz, where the test has 4.66 g.
  expect said_of("10:2 19.1:7.3", mirror, low)
    == ["Worst at 14.6 Hz: 4.68 g, where 4.26 g is allowed."]
}

// Where a curve starts, and each point's strength and its distance from the next.
type Sketch = (u8, [(u8, u8); 4])

// One line in four is a sheer step. A test is `scale` times as strong, so that some pass.
fn drawn(sketch: Sketch, start: Int, lines: Lines, scale: Int = 4) -> Curve {
  var points = List<(Int, Int)>(), step = start + Int(sketch.0)
  for (width, height) in sketch.1 {
    points.push((step, Int(height) * scale))
    step += if width % 4 == 0 { 1 } else { Int(width) }
  }

  curve_from(lines, points) else panic("the frequencies rise")
}

fn numbers_in(sentence: Str) -> List<F64> {
  sentence.words().list().filter_map(word => word.to_float())
}

// What a sentence like this one would have to say of `hertz`, and what it does say.
fn figures(sentence: Str, hertz: F64, planned: Curve, limits: Limits) -> List<(F64, F64)> {
  wanted = strength_at(planned, hertz) else -1.0
  allowed = highest_at(limits.engineer.curves(), hertz) else -1.0
  match numbers_in(sentence) {
    [_, said_wanted, said_allowed] => [(wanted, said_wanted), (allowed, said_allowed)]
    _ if sentence.starts_with("By less than") => [(wanted - allowed, 0.005)]
    [_, said_room] => [(allowed - wanted, said_room)]
    else => [(allowed - wanted, 0.0)]
  }
}

test "the figures are the chart's at the frequency that's named, or else on the side that's named" (
  sketches: [Sketch; 3],
  level: u8,
  mixed: [Lines; 3],
) {
  lines = each([Lines.linear; 3], mixed)
  planned = drawn(sketches[0], 100, lines[0], scale: each(1, 4))
  standing = curve_of("1:{level / 32}.5 999:{level % 8}")
  limits = limits_of(strong_part, standing, [
    drawn(sketches[1], 100, lines[1]),
    drawn(sketches[2], 200, lines[2]),
  ])
  for sentence in sentences(planned, limits) {
    if not sentence.contains(" Hz") { continue }
    named = numbers_in(sentence)[if sentence.starts_with("By") { 1 } else { 0 }]
    there = figures(sentence, named, planned, limits)
    if sentence.contains(" at ") {
      // A frequency is rounded as well as a strength, and each can put it out by 0.005 g.
      expect there.all(((actual, said)) => (actual - said).abs() < 0.015)
      continue
    }

    sign = if sentence.contains(" just below ") { -1.0 } else { 1.0 }
    curves = limits.engineer.curves()
    beside = (corners(curves) + curves.flat_map(it => turns(planned, it))).filter(
      it => 0.0 < sign * (it - named) < 0.051
    )
    expect there.any(((actual, said)) => actual != said)
    expect beside.any(hertz => {
      figures(sentence, hertz, planned, limits)
        .all(((actual, said)) => (actual - said).abs() < 0.01)
    })
  }
}

test "whatever the lines, nowhere is worse than the worst that's named, or closer than the closest" (
  sketches: [Sketch; 3],
  lines: [Lines; 3],
) {
  planned = drawn(sketches[0], 100, lines[0], scale: each(1, 4))
  limits = limits_of(strong_part, curve_of("log 1:0.5 999:9"), [
    drawn(sketches[1], 100, lines[1]),
    drawn(sketches[2], 200, lines[2]),
  ])
  said = sentences(planned, limits).map(sentence => match numbers_in(sentence) {
    [_, wanted, allowed] => wanted - allowed
    _ if sentence.starts_with("By less than") => 0.01
    [_, room] => -room
    else => 0.0
  })

  (worst, curves) = (said.max() else never, limits.engineer.curves())
  for step in planned[0].hertz.units..=planned[3].hertz.units {
    hertz = F64(step) / 10.0
    allowed = curves.filter_map(curve => true_strength(curve, hertz)).max() else never

    // Each of the two figures is rounded.
    expect (true_strength(planned, hertz) else never) - allowed < worst + 0.011
  }
}
