import ../../../share/curve {
  Hertz, Lines, Point, Strength, curve_from, curve_of, is_log_log, max_points, true_strength,
}
import ../../../share/verdict { limits_of }
import ../chart/readings { corners, highest_at, strength_at }
import ./offer_checks { Loss, check_offer, check_steep_offer, true_ceiling }

// The engineer may use 4 g from 10 to 200 Hz.
fn trim(planned: Str, part: Str, increase: Str? = none) -> Curve? {
  increases: List<Curve> = if increase is some(points) { [curve_of(points)] } else { [] }
  trimmed(curve_of(planned), limits_of(curve_of(part), curve_of("10:4 200:4"), increases))
}

test "a test is notched where the part is weak, and otherwise left alone" {
  expect trim("20:3 150:3 180:1", "10:4 80:4 110:1.5 140:4 200:4")
    == curve_of("20:3 92:3 110:1.5 128:3 150:3 180:1")
}

test "a test is cut to the frequencies that its limits cover" {
  expect trim("5:2 300:2", "20:9 500:9") == curve_of("20:2 200:2")
}

test "an increase is used to the full" {
  expect trim("10:6 200:6", "10:9 200:9", "50:7 80:7")
    == curve_of("10:4 50:4 50.1:6 79.9:6 80:4 200:4")
}

test "a steep drop between two steps doesn't lower the long line that leads to it" {
  expect trim("10:5 200:5", "10:9 200:9", "10:9 100:9 100.1:3")
    == curve_of("10:5 99.9:5 100:4 200:4")
}

test "nothing is offered across a gap in the limits" {
  expect trim("100:1 400:1", "10:9 500:9", "300:7 400:7") is none
}

type Sketch = [(u8, u8); 5]

fn drawn(sketch: Sketch) -> Curve {
  var points = List<Point>(), step = 100
  for (width, height) in sketch {
    points.push(Point { hertz: Hertz.units(step), strength: Strength.units(Int(height) * 3) })
    step += 1 + Int(width) * 3
  }

  Curve.of(points) else panic("the frequencies rise")
}

test "something is offered whenever the limits have no gap" (sketches: [Sketch; 4]) {
  [planned, part, standing, points] = sketches.map(drawn) else never
  expect trimmed(planned, limits_of(part, standing, [points])) is not none
}

// The claim on `trimmed` would allow an offer that hardly shakes at all.
test "an offer keeps all the frequencies and nearly all the strength that it may" (
  sketches: [Sketch; 4],
) {
  [planned, part, standing, points] = sketches.map(drawn) else never
  offer = trimmed(planned, limits_of(part, standing, [points])) else panic("the limits have no gap")

  last = min(min(last_step(planned), last_step(part)), max(last_step(standing), last_step(points)))
  expect offer[0].hertz == 10 and last_step(offer) == last

  // A point may have to duck under a bend that's up to a step away.
  for step in 101..last {
    lowest = List
        .filled_by(21, i => room_at(F64(step * 10 + i - 10) / 100.0, planned, part, [
          standing,
          points,
        ]))
        .min()
      else never
    expect (strength_at(offer, F64(step) / 10.0) else 0.0) > lowest - 0.05
  }
}

fn last_step(curve: Curve) -> Int { curve[curve.size - 1].hertz.units }

fn room_at(hertz: F64, planned: Curve, part: Curve, engineer: [Curve]) -> F64 {
  [strength_at(planned, hertz), strength_at(part, hertz), highest_at(engineer, hertz)]
      .map(it => it else 0.0)
      .min()
    else never
}

// ## With log-log lines

fn under(part: Str) -> Limits { limits_of(curve_of(part), curve_of("0.1:1000 20000:1000")) }

test "a linear test is trimmed to follow a log-log limit, and the reverse" {
  offer = check_offer(curve_of("10:2 20:8"), under("log 5:0.5 20:8"))
  expect offer.size <= 6 and 4.41 <= (strength_at(offer, 15.0) else 0.0) <= 4.5
  _ = check_offer(curve_of("log 100:2 400:4"), under("100:2 400:4"))
  _ = check_offer(curve_of("100:10 2000:1"), under("log 100:10 2000:1"))
  _ = check_offer(curve_of("0.1:1000 20000:1000"), under("log 0.1:100 20000:99.99"))
}

test "a log-log test is notched where the part is weak, and otherwise left alone" {
  expect trimmed(
    curve_of("log 5:4 10:4 160:4 180:3.99 200:4 400:1"),
    under("log 10:16 40:1 160:16 500:16"),
  ) == curve_of("log 10:4 20:4 40:1 80:4 160:4 180:3.99 200:4 400:1")
}

test "a trim drops typed points that a line makes needless, unless a log-log line is involved" {
  planned = curve_of("10:3 50:3 100:3 200:3 1000:3")
  part = curve_of("10:4 500:4 510:2 520:4 2000:4")
  expect trimmed(planned, limits_of(part, curve_of("10:20 2000:20")))
    == curve_of("10:3 505:3 510:2 515:3 1000:3")
  expect trimmed(planned, limits_of(part, curve_of("log 10:20 2000:20")))
    == curve_of("10:3 50:3 100:3 200:3 505:3 510:2 515:3 1000:3")
}

test "under a part that takes 0 g, a linear test is trimmed to that, and a log-log one can't be" {
  limits = limits_of(curve_of("100:0 200:0"), curve_of("10:20 2000:20"))
  expect trimmed(curve_of("10:3 2000:3"), limits) == curve_of("100:0 200:0")
  expect trimmed(curve_of("log 10:3 2000:3"), limits) is none
}

test "a log-log test uses an increase to the full" {
  expect trim("log 10:6 200:6", "10:9 200:9", "log 50:7 80:7")
    == curve_of("log 10:4 50:4 50.1:6 79.9:6 80:4 200:4")
}

test "nothing is offered across a gap, or that would take a log-log zero" {
  expect trim("log 100:1 400:1", "10:9 500:9", "300:7 400:7") is none
  expect trim("log 300:1 400:1", "10:9 500:9") is none
  expect trim("log 10:3 200:3", each("10:0 20:4 200:4", "10:4 50:0 200:4")) is none
  expect trim("10:3 200:3", "10:4 50:0 200:4", "log 10:5 20:5") is not none
}

// It goes between 100 g and 400 g, and each of its lines doubles the frequency.
fn zigzag(lines: Lines, count: Int) -> Curve {
  curve_from(lines, List.filled_by(count, i => (10 << i, 10_000 + i % 2 * 30_000))) else never
}

test "nothing is offered that would take over 100 points" {
  planned = curve_of("1:1000 20000:1000")
  expect check_offer(planned, limits_of(zigzag(:log_log, 15), planned)).size <= max_points

  teeth = List.filled_by(60, i => (1000 + 1000 * i, 1_000 + i % 2 * 90_000))
  expect trimmed(planned, limits_of(curve_from(:log_log, teeth) else never, planned)) is none
}

test "a test of 100 points gives up some that make little difference, to make room for a notch" {
  ripple = List.filled_by(100, i => (100 + 100 * i, 1000 + i % 2 * 5))
  planned = curve_from(each(Lines.linear, Lines.log_log), ripple) else never
  _ = check_offer(planned, under("log 10:20 502:20 505:2 508:20 1000:20"))
}

// Each step of 0.1 Hz has 40% of the last, and a line across one is 10% above the limit in the
// middle.
test "where steps of 0.1 Hz are too coarse to follow a limit, a trim gives up only what that costs" {
  limits = under("log 100:1000 100.5:10")
  offer = check_steep_offer(curve_of("100:1000 100.5:1000"), limits)
  expect offer.size == 6
}

// Each line is at least 20 Hz wide, so that steps of 0.1 Hz are fine enough.
fn drawn_gently(lines: Lines, sketch: Sketch) -> Curve {
  var points = List<(Int, Int)>(), step = 200
  for (width, height) in sketch {
    points.push((step, 100 + Int(height) * 3))
    step += 200 + Int(width) * 9
  }

  curve_from(lines, points) else panic("the frequencies rise")
}

test "with any mixture of lines, a trim keeps all the frequencies and nearly all the strength" (
  sketches: [Sketch; 4],
  lines: [Lines; 4],
) {
  if not lines.has(:log_log) { return }
  [planned, part, standing, raised] =
    [0, 1, 2, 3].map(i => drawn_gently(lines[i], sketches[i])) else never
  _ = check_offer(planned, limits_of(part, standing, [raised]))
}

test "a line can duck far below a sheer step, to stay under a limit that sags on the way to zero" {
  limits = limits_of(curve_of("10:0.18 10.1:0 20:0"), curve_of("log 10:0.36 10.1:0.01 20:0.01"))
  _ = check_offer(curve_of("10:1 20:1"), limits)
}

test "something is offered for steep or faint curves too, unless it would take a log-log zero" (
  sketches: [Sketch; 4],
  lines: [Lines; 4],
) {
  if not lines.has(:log_log) { return }
  [planned, part, standing, raised] = [0, 1, 2, 3].map(i => {
    curve_from(lines[i], drawn(sketches[i]).map(it => (it.hertz.units, it.strength.units)))
      else never
  }) else never

  limits = limits_of(part, standing, [raised])
  takes_a_zero = lines[0] is :log_log and corners([planned, part, standing, raised])
    .any(hertz => { -0.5 < true_ceiling(planned, limits, hertz).0 < 0.01 - 1e-12 })

  if takes_a_zero {
    expect trimmed(planned, limits) is none
  } else {
    _ = check_steep_offer(planned, limits)
  }
}

test "a point of the part's limit counts as a bend even where an increase lies along it" {
  part = curve_of("10:0.03 11:0.12 11.4:0.12 11.5:0.12 11.6:0.03")
  limits = limits_of(part, curve_of("10:0 10.4:0"), [curve_of("10:0.03 10.7:0.12 11.7:0.12")])
  _ = check_offer(curve_of("log 10:0.01 10.7:0.06 11.4:0.15 11.8:0.06"), limits)
}

test "a log-log test is trimmed where an increase falls below a limit of 0.01 g" {
  planned = curve_of("log 10:0.01 10.2:0.01 10.3:0.15 10.7:0.12")
  raised = curve_of("10:0 10.1:0 10.2:0.24 10.6:0 10.7:0")
  _ = check_steep_offer(planned, limits_of(planned, curve_of("10:0.01 10.7:0.01"), [raised]))
}

test "a trim doesn't drop all the way at the foot of a slope that it can climb" {
  (standing, raised) = (curve_of("log 10:0.01 15.2:0.01"), curve_of("10:0 15.1:0 16.1:0.54"))
  limits = limits_of(curve_of("10:0.03 10.1:0.27 16.2:0.12"), standing, [raised])
  offer = check_steep_offer(curve_of("log 10:0.01 15.5:0.15 15.6:0.01 15.8:0.01"), limits)
  expect weakest_in(offer, 15.3, 15.3) >= 0.06
}

// Every point is a bend, and a line could skip any of them.
test "the largest curves are trimmed" {
  [planned, part, standing, raised] = [0, 1, 2, 3].map(which => {
    points = List.filled_by(100, i => (100 + 2000 * i + 500 * which, 50_000 + i % 2 * 300))
    curve_from(Lines.all[(which + 1) % 2], points) else never
  }) else never

  _ = check_offer(planned, limits_of(part, standing, [raised]))
}

// ## Under a deep step

const flat_test = curve_of("10:3 2000:3")
const wide_open = curve_of("10:20 2000:20")

// The offer for the flat test, which has to be linear and cover the same frequencies.
fn offer_under(limits: Limits) -> Curve {
  offer = trimmed(flat_test, limits) else panic("nothing was offered")
  expect judge(offer, limits).passes() and not is_log_log(offer)
  expect offer[0].hertz == 10 and offer[offer.size - 1].hertz == 2000
  offer
}

fn weakest_in(offer: Curve, from: F64, to: F64) -> F64 {
  inside = offer.map(point => F64(point.hertz)).filter(hertz => from < hertz < to)
  (inside + [from, to]).map(hertz => true_strength(offer, hertz) else never).min() else never
}

test "a linear test is trimmed under a log-log step from 20 g to 0.2 g, or the reverse" {
  down = offer_under(limits_of(curve_of("log 10:20 100:20 100.1:0.2 2000:0.2"), wide_open))
  expect down.size == 4
  expect weakest_in(down, 10.0, 99.9) == 3.0 and weakest_in(down, 100.2, 2000.0) >= 0.15

  up = offer_under(limits_of(curve_of("log 10:0.2 100:0.2 100.1:20 2000:20"), wide_open))
  expect up.size == 4
  expect weakest_in(up, 10.0, 99.9) >= 0.15 and weakest_in(up, 100.2, 2000.0) == 3.0
}

test "a linear test is trimmed under a deep notch in its engineer's log-log limit" {
  notch = curve_of("log 10:20 100:20 100.1:0.2 120:0.2 120.1:20 2000:20")
  offer = offer_under(limits_of(wide_open, notch))
  expect weakest_in(offer, 10.0, 99.8) >= 2.94 and weakest_in(offer, 120.3, 2000.0) >= 2.94
  expect weakest_in(offer, 100.3, 119.8) >= 0.15
}

// In hundredths of a g. These are spread evenly on a log axis, so most steps between them are deep.
fn level_of(pick: u8) -> Int { [1, 2, 3, 5, 8][Int(pick) % 5] * 10.pow(Int(pick) / 5 % 5) }

// A step of 0.1 to 0.3 Hz to a new level, which then lasts for up to 20 Hz.
data Stair { width: u8, level: u8, length: u8 }

type Holder = part | standing | increase

test "under any steps and notches, a test is offered that loses strength only beside them" (
  start: (u8, u8),
  stairs: [Stair; 3],
  ends: [u8; 2],
  holder: Holder,
) {
  (own_lines, their_lines) = (Lines.all[each(0, 1)], Lines.all[each(0, 1)])
  var at = [2, 50, 1_000, 190_000][Int(start.0) % 4], steps = List<(Int, Int)>()
  var points: List<(Int, Int)> = [(1, level_of(start.1)), (at, level_of(start.1))]
  for stair in stairs {
    foot = at + [1, 1, 2, 3][Int(stair.width) % 4]
    steps.push((at, foot))
    at = foot + [200, 0, 1, 2, 3, 10][Int(stair.length) % 6]
    points.push((foot, level_of(stair.level)))
    if at > foot { points.push((at, level_of(stair.level))) }
  }

  stepped = curve_from(their_lines, points) else never
  planned =
    curve_from(own_lines, [(1, level_of(ends[0])), (at, level_of(ends[each(0, 1)]))]) else never
  open = curve_of("0.1:1000 20000:1000")
  limits = match holder {
    :part => limits_of(stepped, open)
    :standing => limits_of(open, stepped)
    :increase => limits_of(open, curve_of("0.1:0.05 20000:0.05"), [stepped])
  }

  offer = trimmed(planned, limits) else panic("nothing was offered")
  expect offer[0].hertz == 0.1 and last_step(offer) == at and offer[0].lines == own_lines
  for (from, to) in steps {
    for hertz in [from - 100, from - 2, from - 1, to + 1, to + 2, to + 100].map(
      it => F64(it) / 10.0
    ) {
      if steps.any(it => F64(it.0 - 1) / 10.0 < hertz < F64(it.1 + 1) / 10.0) { continue }
      loss = Loss { planned, limits, hertz, kept: true_strength(offer, hertz) else continue }
      expect loss.is_within_tolerance() or loss.is_forced_by_steps() or loss.is_near_a_bend()
    }
  }
}
