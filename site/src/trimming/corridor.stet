// The room that a trimmed test has to run through, where a log-log line is involved. It's between
// the ceiling and a floor, which is as far below that as a trim may go.
import ../../../share/curve { Curve, Lines }
import ../chart/readings { line_at, strength_at }
import ./ceiling { Ceiling }

// A place along the corridor. A line that's between `bottom` and `top` at each one that it passes
// is in the corridor all the way. Frequencies here count steps of 0.1 Hz, and strengths are in g.
pub data Gate { step: F64, top: F64, bottom: F64, steps_to_bend: F64 }

pub fn Gate.is_on_a_step(self) -> Bool { @step == @step.round() }
pub fn Gate.is_beside_a_bend(self) -> Bool { @steps_to_bend < 1.0 }

// These give a frequency's or a strength's place on the axis on which such lines are straight.
pub fn onto_axis(lines: Lines, value: F64) -> F64 {
  if lines is :log_log { value.ln() } else { value }
}

pub fn off_axis(lines: Lines, place: F64) -> F64 {
  if lines is :log_log { place.exp() } else { place }
}

// The least strength that can be entered.
pub fn least(lines: Lines) -> F64 {
  if lines is :log_log { 0.01 } else { 0.0 }
}

// Two strengths that differ by less than this, in g or as a share, differ only by rounding.
const rounding = 1e-12

// These have the strict floor. It's none if the limits have a gap, or leave a log-log test less
// than 0.01 g.
pub fn gates(top: Ceiling) -> List<Gate>? {
  (lines, pieces) = (top.trim_lines(), try pieces_of(top))
  if pieces.any(it => min(it.at(it.from), it.at(it.to)) < least(lines) - rounding) { return none }

  var corridor = Corridor { lines, bends: [pieces[0].from] + pieces.map(piece => piece.to) }
  marks = corridor.marks()
  for piece in pieces {
    corridor.add(piece, piece.from)
    for mark in marks.filter(it => piece.from < it <= piece.to) { corridor.extend_to(piece, mark) }
  }

  corridor.gates
}

// ## The ceiling

// A stretch of the ceiling that follows one line of one curve.
data Piece { from: F64, to: F64, line: Curve }

fn Piece.at(self, step: F64) -> F64 {
  hertz = (step / 10.0).clamp(F64(@line[0].hertz), F64(@line[1].hertz))
  strength_at(@line, hertz) else panic("that's on the line")
}

fn pieces_of(top: Ceiling) -> List<Piece>? {
  engineer = top.limits.engineer.curves()
  steps = top.possible_bends().map(hertz => snapped(hertz * 10.0))
  var pieces = List<Piece>()
  for i in 1..steps.size {
    (from, to) = (steps[i - 1], steps[i])
    if from == to { continue }
    line = lowest_line(top.planned, top.limits.part, engineer, (from + to) / 20.0) else continue
    if pieces.last() is some(last) and last.to != from { return none }
    if pieces.last()?.line == line {
      pieces[pieces.size - 1].to = to
    } else {
      pieces.push(Piece { from, to, line })
    }
  }

  if pieces.is_empty() { none } else { pieces }
}

// What's only a rounding away from a whole step is on it.
fn snapped(step: F64) -> F64 {
  if step.is_near(step.round(), 1e-9) { step.round() } else { step }
}

fn lowest_line(planned: Curve, part: Curve, engineer: [Curve], hertz: F64) -> Curve? {
  highest = try engineer.max_by(curve => strength_at(curve, hertz) else -1.0)
  lowest = try [planned, part, highest].min_by(curve => strength_at(curve, hertz) else -1.0)
  if strength_at(lowest, hertz) is none { return none }
  (left, right) = line_at(lowest, hertz)
  Curve.of([left, right])
}

// ## The gates

data Corridor { lines: Lines, bends: List<F64>, gates: List<Gate> = [] }

// How much a trim may give up under this ceiling: 2% or 0.05 g, as NOTES.md says.
fn tolerance(top: F64) -> F64 { max(0.02 * top, 0.05) }

// Gates are so close that the ceiling and the floor are straight between them, to within this share
// of the tolerance. The floor is raised to make up for that.
const precision = 0.01

fn Corridor.floor_under(self, top: F64) -> F64 {
  max(top - tolerance(top) * (1.0 - 3.0 * precision), least(@lines))
}

// Each bend, the frequencies 0.1 Hz from it, and those around it that can be entered.
fn Corridor.marks(self) -> List<F64> {
  @bends
    .flat_map(bend => [bend, bend.floor(), bend.ceil()].flat_map(it => [it - 1.0, it, it + 1.0]))
    .sorted()
}

// Where the ceiling jumps, the lower side counts.
fn Corridor.add(edit self, piece: Piece, step: F64, top: F64? = none) {
  height = piece.at(step)
  steps_to_bend = snapped(min(step - piece.from, piece.to - step))
  gate = Gate { step, top: top else height, bottom: @floor_under(height), steps_to_bend }
  if @gates.last() is not some(last) or last.step < step {
    @gates.push(gate)
  } else if gate.top < last.top {
    @gates[@gates.size - 1] = gate
  }
}

// Adds a gate at `to`, and as many before it as the piece needs.
fn Corridor.extend_to(edit self, piece: Piece, to: F64) {
  from = @gates[@gates.size - 1].step
  if to <= from { return }
  middle = @halfway(from, to)
  (left, top, right) = (piece.at(from), piece.at(middle), piece.at(to))
  sag = @halfway(left, right) - top
  floor_sag = @halfway(@floor_under(left), @floor_under(right)) - @floor_under(top)

  // Over a wide range, a curve can be farthest from its chord well away from the middle.
  is_rough = max(sag.abs(), floor_sag.abs()) > precision * tolerance(top) or to > 1.25 * from
  if is_rough and to - from > 0.001 {
    (first, last) = (from.floor() + 1.0, to.ceil() - 1.0)
    @extend_to(piece, if first <= last { middle.round().clamp(first, last) } else { middle })
    @extend_to(piece, to)
    return
  }

  // A ceiling that sags is above its two tangents, and they meet higher than this.
  if sag > rounding * top {
    @add(piece, middle, top: max(top - 2.0 * sag, least(@lines)))
  }

  @add(piece, to)
}

fn Corridor.halfway(self, a: F64, b: F64) -> F64 {
  off_axis(@lines, (onto_axis(@lines, a) + onto_axis(@lines, b)) / 2.0)
}

// ## Where steps of 0.1 Hz are too coarse

// A steep ceiling can bend so much within one step that no line follows it closely. Each of these
// leaves more room for that than the last.
pub type Floor =
  | strict      // It's the tolerance below the ceiling.
  | eased       // Around each step, it's lower by as much as both ends of a line must go down.
  | giving_way  // If the lower end hasn't room for that, as at a sheer step, it drops all the way.

pub fn with_floor(strict: [Gate], floor: Floor, lines: Lines) -> List<Gate> {
  if floor is :strict { return strict }

  var lowered: List<Gate> = strict
  whole = List.filled_by(strict.size, i => i).filter(i => strict[i].is_on_a_step())
  for i in 1..whole.size {
    (left, right) = (strict[whole[i - 1]], strict[whole[i]])
    if right.step - left.step > 1.0 { continue }
    sag = strict[whole[i - 1]..whole[i]].map(it => it.off_chord(left, right, lines)).max() else 0.0
    room = onto_axis(lines, min(left.top, right.top)) - onto_axis(lines, least(lines))
    forced = if floor is :giving_way and sag > room { F64.infinity() } else { sag }
    first = strict.partition_point(gate => gate.step <= left.step - 1.0)
    for at in first..strict.partition_point(gate => gate.step < right.step + 1.0) {
      bottom = max(off_axis(lines, onto_axis(lines, strict[at].bottom) - forced), least(lines))
      lowered[at].bottom = min(lowered[at].bottom, bottom)
    }
  }

  lowered
}

// How far its top is from the line between two others' tops. Beside a bend, being above is no loss.
fn Gate.off_chord(self, left: Gate, right: Gate, lines: Lines) -> F64 {
  [x, x0, x1, y, y0, y1] = [@step, left.step, right.step, @top, left.top, right.top].map(
    it => onto_axis(lines, it)
  ) else never
  sag = y0 + (y1 - y0) * (x - x0) / (x1 - x0) - y
  if @is_beside_a_bend() { max(sag, 0.0) } else { sag.abs() }
}
