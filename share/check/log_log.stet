// Where a test's line is within a limit's, if either of them is log-log.
//
// No fraction is exactly where such lines cross, so this compares the logarithms of their
// strengths, and errs only toward allowing. It allows every frequency at which the test is within
// the limit, and none where it's over by 0.00001 g. That much is only tested.
import ./fraction { Fraction }
import ./line { Line }
import ./logarithm { Logarithm, one }
import ./span { Span }

// Frequencies are counted in ticks here, and this many make a step of 0.1 Hz. In one tick, two
// lines move apart by 0.000008 g at most.
const ticks_in_step = 1 << 32

type Tick = Int where ticks_in_step <= it <= 200_000 * ticks_in_step

// A test is taken to be within a limit if its logarithm is over by no more than this. It's several
// times what rounding can add, so a touch is never a fault. Twice this is 0.000002 g in 1,000 g.
const slack = one >> 30

// The lines draw apart or together, and may then turn back once. So there's at most one span on
// each side of the turn.
pub fn allowed_spans(limit: Line, planned: Line) -> (Span?, Span?) {
  claim never panics
  claim terminates

  // Nothing is allowed beyond the limit's points.
  claim every span in [result.0, result.1] {
    if span is some(it) {
      it.from.bottom == ticks_in_step
        and it.to.bottom == ticks_in_step
        and limit.start.hertz.units * ticks_in_step <= it.from.top
        and it.to.top <= limit.end.hertz.units * ticks_in_step
    }
  }

  low = max(limit.start.hertz, planned.start.hertz).units * ticks_in_step
  high = min(limit.end.hertz, planned.end.hertz).units * ticks_in_step

  // A fault is never just one frequency wide, so lines that only meet end to end don't matter.
  if high <= low { return (none, none) }

  // A line stays between the strengths of its ends, so most need no logarithms.
  strongest = max(planned.start.strength, planned.end.strength)
  if strongest <= min(limit.start.strength, limit.end.strength) {
    return (span_of(low, high), none)
  }

  pair = Pair { limit: Profile(limit), planned: Profile(planned) }
  (first, last) = (pair.at(low), pair.at(high))
  if pair.turn() is some(tick) and low < tick < high {
    turn = pair.at(Int(tick))
    return (pair.allowed_between(first, turn), pair.allowed_between(turn, last))
  }

  (pair.allowed_between(first, last), none)
}

fn span_of(from: Tick, to: Tick) -> Span {
  Span {
    from: Fraction { top: from, bottom: ticks_in_step },
    to: Fraction { top: to, bottom: ticks_in_step },
  }
}

// ## One line

// A line, with the logarithms of its first strength, of how many times stronger it gets, and of how
// many times higher its frequency does. Only a log-log line needs them.
data Profile { line: Line, base: Logarithm = 0, climb: Logarithm = 0, run: Logarithm = 1 }
  where run > 0

fn Profile.new(line: Line) -> Profile {
  claim result.line == line

  if line.is_linear() { return Profile { line } }
  Profile {
    line,
    base: logarithm.of_ratio(line.start.strength.units, 1),
    climb: logarithm.of_ratio(line.end.strength.units, line.start.strength.units),
    run: logarithm.of_ratio(line.end.hertz.units, line.start.hertz.units),
  }
}

spec fn Profile.reaches(self, tick: Int) -> Bool {
  @line.start.hertz.units * ticks_in_step <= tick <= @line.end.hertz.units * ticks_in_step
}

// The logarithm of the line's strength, in hundredths of a g.
fn Profile.level_at(self, tick: Tick) -> i128 {
  proved require @reaches(tick)
  claim never panics
  claim terminates
  claim -(1 << 64) <= result <= 1 << 64

  (start, end) = (@line.start.hertz.units * ticks_in_step, @line.end.hertz.units * ticks_in_step)
  if @line.is_linear() {
    weighted = i128(@line.start.strength.units) * (end - tick)
      + i128(@line.end.strength.units) * (tick - start)

    // This rounds up, so that a zero has a logarithm too. It's far below any log-log line.
    unit = 1 << 40
    return logarithm.of_ratio(Int(weighted * unit / (end - start)) + 1, unit)
  }

  if tick == start { return @base }
  along = if tick == end { @run } else { logarithm.of_ratio(tick, start) }

  // Rounding could put a tick that's just short of the end beyond it.
  if along >= @run { return i128(@base) + @climb }
  @base + i128(@climb) * along / @run
}

// ## Two lines

data Pair { limit: Profile, planned: Profile }

// `excess` is the logarithm of how many times stronger the test is than the limit.
data Reading { tick: Tick, excess: i128 } where -(1 << 65) <= excess <= 1 << 65

spec fn Pair.reaches(self, tick: Int) -> Bool { @limit.reaches(tick) and @planned.reaches(tick) }

fn Pair.at(self, tick: Tick) -> Reading {
  proved require @reaches(tick)
  claim result.tick == tick

  Reading { tick, excess: @planned.level_at(tick) - @limit.level_at(tick) }
}

// The tick at which the lines are parallel on log-log axes. There a log-log line's slope is
// climb / run, and a linear one's is rise × f / (rise × f + intercept).
fn Pair.turn(self) -> i128? {
  (linear, other) = if @limit.line.is_linear() { (@limit, @planned) } else { (@planned, @limit) }
  if not linear.line.is_linear() { return none }
  top = i128(other.climb) * linear.line.intercept()
  top.mul_div(ticks_in_step, (i128(other.run) - other.climb) * linear.line.rise(), :floor)
}

// The lines mustn't turn between the two readings.
fn Pair.allowed_between(self, left: Reading, right: Reading) -> Span? {
  proved require @reaches(left.tick) and @reaches(right.tick)

  match (left.excess <= slack, right.excess <= slack) {
    (true, true) => span_of(left.tick, right.tick)
    (true, false) => span_of(left.tick, @just_over(left, right))
    (false, true) => span_of(@just_over(right, left), right.tick)
    (false, false) => none
  }
}

// Finds a tick between the two where the test is over, but by at most twice the slack, or else
// where it was within a tick earlier.
fn Pair.just_over(self, first_within: Reading, first_over: Reading) -> Tick {
  proved require @reaches(first_within.tick) and @reaches(first_over.tick)
  proved require first_within.excess <= slack < first_over.excess
  claim never panics
  claim terminates

  var within = first_within, over = first_over

  // Each guess is where a straight line between the two would be just over. If one end stays for
  // long, the guesses would creep, so then they're moved further and further toward it.
  aim = slack + slack / 2
  var below = aim - within.excess, above = over.excess - aim, was_within: Bool? = none
  while over.excess > 2 * slack and (over.tick - within.tick).abs() > 1 {
    invariant @reaches(within.tick) and @reaches(over.tick)
    invariant 0 < below <= 1 << 66 and above <= 1 << 66 and (above >= 0 or over.excess <= 2 * slack)
    decreases (over.tick - within.tick).abs()

    guess = within.tick + Int((over.tick - within.tick) * below / (below + above))
    next = @at(guess.clamp(min(within.tick, over.tick) + 1, max(within.tick, over.tick) - 1))
    is_within = next.excess <= slack
    if is_within {
      (within, below) = (next, aim - next.excess)
      if was_within == true { above /= 2 }
    } else {
      (over, above) = (next, next.excess - aim)
      if was_within == false { below = below / 2 + 1 }
    }

    was_within = is_within
  }

  over.tick
}
