// Places values along one side of a chart.

// A chart is drawn in a square of this size, which is then stretched to fit.
pub const side = 1000.0

pub data Axis { low: F64, high: F64, is_log: Bool = false }

// From zero to a round number that leaves some room above `peak`.
pub fn Axis.up_to(peak: F64) -> Axis {
  needed = max(peak * 1.05, 0.05)
  step = round_step(needed)
  Axis { low: 0.0, high: (needed / step).ceil() * step }
}

// A log axis, with some room below `lowest` and above `peak`. It has no zero, so for a curve that
// has one, it goes down to the least strength that can be entered.
pub fn Axis.log_from(lowest: F64, peak: F64) -> Axis {
  Axis { low: max(lowest, 0.01) / 1.5, high: max(peak, max(lowest, 0.01)) * 1.25, is_log: true }
}

// The range, with a margin of this share of it on each side.
pub fn Axis.around(low: F64, high: F64, margin: F64, is_log: Bool) -> Axis {
  exact = Axis { low, high, is_log }
  Axis { low: max(0.0, exact.value_at(-margin)), high: exact.value_at(1.0 + margin), is_log }
}

// How far along the axis a value is, from 0 to 1.
pub fn Axis.share(self, value: F64) -> F64 {
  if @is_log { (value / @low).ln() / (@high / @low).ln() } else { (value - @low) / (@high - @low) }
}

pub fn Axis.value_at(self, share: F64) -> F64 {
  if @is_log { @low * (@high / @low).pow(share) } else { @low + share * (@high - @low) }
}

pub fn Axis.has(self, value: F64) -> Bool { @low <= value <= @high }

// The round values that get a label and a grid line.
pub fn Axis.ticks(self) -> List<F64> {
  if @is_log and @high / @low > 10.0 {
    multiples: List<F64> = if @high / @low > 1000.0 { [1.0] } else { [1.0, 2.0, 5.0] }
    decades = [0.01, 0.1, 1.0, 10.0, 100.0, 1000.0, 10000.0]
    return decades.flat_map(decade => multiples.map(it => it * decade)).filter(it => @has(it))
  }

  step = round_step(@high - @low)
  first = (@low / step).ceil()
  List.filled_by(9, i => (first + F64(i)) * step).filter(it => it <= @high + step / 1000.0)
}

// One, two or five times a power of ten, which divides the length into at most eight steps.
fn round_step(length: F64) -> F64 {
  least = length / 8.0
  decade = 10.0.pow(least.log10().floor())
  decade * ([1.0, 2.0, 5.0].first_where(it => it * decade >= least) else 10.0)
}

expect Axis.up_to(6.25).ticks() == [0.0, 1.0, 2.0, 3.0, 4.0, 5.0, 6.0, 7.0]
expect Axis.up_to(0.0).high > 0.0
expect Axis { low: 5.0, high: 520.0 }.ticks() == [100.0, 200.0, 300.0, 400.0, 500.0]
expect Axis { low: 8.0, high: 300.0, is_log: true }.ticks() == [10.0, 20.0, 50.0, 100.0, 200.0]
expect Axis.log_from(0.0, 1000.0).ticks() == [0.01, 0.1, 1.0, 10.0, 100.0, 1000.0]
expect Axis.log_from(0.0, 0.0).has(0.01)
