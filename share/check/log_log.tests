// These compare the spans with the model in curve.tests, most closely where a slip would show: at
// each span's ends, and where the lines come nearest or are farthest apart.
import random
import ../curve { Lines, curve_from, true_strength_between }

fn line_from(lines: Lines, start: (Int, Int), end: (Int, Int)) -> Line {
  line.lines_of(curve_from(lines, [start, end]) else panic("the frequencies rise"))[0]
}

fn strength_of(piece: Line, tick: Int) -> F64 {
  true_strength_between(piece.start, piece.end, F64(tick) / F64(ticks_in_step) / 10.0)
}

// Takes ticks that are spread evenly on a log axis, so that a wide line's low end isn't missed.
fn spread(low: Int, high: Int) -> List<Int> {
  ratio = F64(high) / F64(low)
  List.filled_by(201, i => (F64(low) * ratio.pow(F64(i) / 200.0)).to_int_clamped(low, high))
}

// Closes in on where `height` is greatest.
fn peak_of(low: Int, high: Int, height: fn(Int) -> F64) -> Int {
  var from = low, to = high
  for _ in 0..4 {
    ticks = spread(from, to)
    best = List.filled_by(201, i => i).max_by(i => height(ticks[i])) else never
    (from, to) = (ticks[max(best - 1, 0)], ticks[min(best + 1, 200)])
  }

  from
}

fn shared_ticks(limit: Line, planned: Line) -> (Int, Int) {
  (
    max(limit.start.hertz, planned.start.hertz).units * ticks_in_step,
    min(limit.end.hertz, planned.end.hertz).units * ticks_in_step,
  )
}

fn compare(limit: Line, planned: Line) {
  (first, second) = allowed_spans(limit, planned)
  spans = [first, second].filter_map(span => span.map(it => (it.from.top, it.to.top)))
  (low, high) = shared_ticks(limit, planned)
  expect spans.all(((from, to)) => low <= from <= to <= high)

  extremes = [1.0, -1.0].map(
    sign => peak_of(
      low,
      high,
      tick => sign * (strength_of(planned, tick) - strength_of(limit, tick)),
    )
  )
  ends = spans.flat_map(((from, to)) => [from - 1, from, to, to + 1])
  for tick in (spread(low, high) + extremes + ends).filter(it => low <= it <= high) {
    excess = strength_of(planned, tick) - strength_of(limit, tick)
    is_allowed = spans.any(((from, to)) => from <= tick <= to)
    expect if is_allowed { excess < 0.000_01 } else { excess > 0.0 }
  }
}

const mixtures: List<(Lines, Lines)> = [
  (:log_log, :log_log), (:log_log, :linear), (:linear, :log_log),
]

test "the widest, narrowest, steepest and flattest lines are compared rightly" {
  set_time_limit(2m)
  (of_limit, of_test) = mixtures[each(0..3)]
  ranges = [(1, 2), (1, 200_000), (199_999, 200_000)]
  levels = [0, 2, 99_999, 100_000]
  ends = levels.flat_map(start => levels.map(end => (start, end)))
  for (from, to) in ranges {
    for (other_from, other_to) in ranges {
      if min(to, other_to) <= max(from, other_from) { continue }
      for (start, end) in ends {
        for (other_start, other_end) in ends {
          compare(
            line_from(of_limit, (from, start), (to, end)),
            line_from(of_test, (other_from, other_start), (other_to, other_end)),
          )
        }
      }
    }
  }
}

// Small numbers are as likely as large ones.
fn any_size(edit rng: random.Rng, most: Int) -> Int {
  F64(most + 1).pow(rng.float()).to_int_clamped(1, most)
}

fn any_line(edit rng: random.Rng, lines: Lines, step: Int) -> Line {
  (from, to) = (step + 1 - any_size(edit rng, step), step + any_size(edit rng, 200_000 - step))
  line_from(lines, (from, any_size(edit rng, 100_000)), (to, any_size(edit rng, 100_000)))
}

test "any two lines are compared rightly" (seed: u64) {
  var rng = random.new(seed)
  for (of_limit, of_test) in mixtures {
    step = any_size(edit rng, 199_999)
    compare(any_line(edit rng, of_limit, step), any_line(edit rng, of_test, step))
  }
}

// Lines that are drawn at random seldom come close. So this lays a linear one along a log-log one's
// tangent, as nearly as it can be entered.
test "lines that nearly touch between their points are compared rightly" (seed: u64) {
  var rng = random.new(seed)
  for _ in 0..3 {
    step = any_size(edit rng, 199_999)
    curved = any_line(edit rng, :log_log, step)
    middle = step * ticks_in_step + ticks_in_step / 2
    slope = (strength_of(curved, middle + (1 << 22)) - strength_of(curved, middle)) * 1024.0
    ends = [curved.start.hertz.units, curved.end.hertz.units].map(end => {
      strength = strength_of(curved, middle) + slope * (F64(end - step) - 0.5)
      (end, (strength * 100.0).round().to_int_clamped(0, 100_000))
    })

    tangent = line_from(:linear, ends[0], ends[1])
    compare(curved, tangent)
    compare(tangent, curved)
  }
}

// Both are g = f^power, exactly.
test "a line never goes over another that's laid along it" (starts: [u8; 2], widths: [u8; 2]) {
  power = each(1, 2)
  [limit, planned] = [0, 1].map(i => {
    (from, to) = (1 + Int(starts[i]) / 8, 40 + Int(widths[i]))
    line_from(:log_log, (from, from.pow(power)), (to, to.pow(power)))
  }) else never

  (low, high) = shared_ticks(limit, planned)
  expect allowed_spans(limit, planned).0.map(it => (it.from.top, it.to.top)) == (low, high)
}
