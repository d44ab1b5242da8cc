// Finds few points whose lines run through a corridor. It goes from left to right, and keeps the
// cheapest way to each of several heights at each frequency that can be entered.
import ../../../share/curve { Curve, Hertz, Lines, Point, Strength, max_points }
import ./corridor { Gate, least, off_axis, onto_axis }

// It's none if no points that can be entered would do. There may be too many for a curve.
pub fn through(gates: [Gate], planned: Curve) -> List<Point>? {
  points = try cheapest(gates, planned, aim: :likeness)
  if points.size <= max_points { points } else { cheapest(gates, planned, aim: :fewest_points) }
}

// For likeness, it keeps the typed points that it can, stays near the top, and bends where the
// ceiling does.
type Aim = likeness | fewest_points

// The heights from a gate's top to its bottom, where 0 is the top. Beside a bend a point may be
// lower, so there are more below those.
const heights = 8

// The other costs are measured against this one.
const point_cost = 1000

// A typed point earns as much as another costs, so it's kept even where a line could skip it.
const typed_point_cost = -point_cost

// A point that ducks under the floor has to save two others to be worth it.
const ducking_point_cost = 3 * point_cost

// For each height below the top. Even the lowest adds less than half of a point, so two points
// along the floor are cheaper than three along the top.
const height_cost = 50

// It's less than one height's, so it mostly decides between points that are equally high.
const off_bend_cost = 10

fn Aim.cost(self, height: Int, is_typed: Bool, is_at_bend: Bool) -> Int {
  match self {
    :fewest_points => point_cost + height  // The height is just to break ties.
    :likeness if is_typed => typed_point_cost
    :likeness if height >= heights => ducking_point_cost
    :likeness => point_cost + height_cost * height + if is_at_bend { 0 } else { off_bend_cost }
  }
}

// A point, in hundredths of a g, with the gate and the height of the one before it.
data Way { strength: Int, cost: Int, before: (Int, Int)? }

// A gate, on the axes on which the test's lines are straight. If a point can be entered there,
// `levels` has the greatest strength at each height, and `ways` the cheapest way to each.
data Stop {
  x: F64,
  top: F64,
  bottom: F64,
  typed: Int?,
  is_at_bend: Bool,
  levels: List<Int>,
  ways: List<Way?>,
}

// Enough for rounding, and too little for the check to notice.
const leeway = 1e-10

fn Stop.new(gate: Gate, planned: Curve) -> Stop {
  lines = planned[0].lines
  top = onto_axis(lines, gate.top) + leeway
  var levels = List<Int>()
  if gate.is_on_a_step() {
    (highest, lowest) = (rounded_down(lines, top), rounded_up(lines, onto_axis(lines, gate.bottom)))
    levels = List.filled_by(heights, i => highest - (highest - lowest) * i / (heights - 1))
    if gate.is_beside_a_bend() {
      for quarters in reverse 0..=4 { levels.push((lowest - 1) * quarters / 4) }
    }
  }

  Stop {
    x: onto_axis(lines, gate.step),
    top,
    bottom: onto_axis(lines, if gate.is_beside_a_bend() { least(lines) } else { gate.bottom })
      - leeway,
    typed: planned.first_where(point => F64(point.hertz.units) == gate.step)?.strength.units,
    is_at_bend: gate.steps_to_bend <= 0.5,
    ways: levels.map(_ => none),
    levels,
  }
}

fn rounded_down(lines: Lines, y: F64) -> Int {
  (100.0 * off_axis(lines, y)).floor().to_int_clamped(-1, 100_000)
}

fn rounded_up(lines: Lines, y: F64) -> Int {
  (100.0 * off_axis(lines, y - leeway)).ceil().to_int_clamped(0, 100_001)
}

// Offers a way to any strength from `lowest` to `highest`. At each height, the highest is best.
fn Stop.reach(edit self, lowest: Int, highest: Int, aim: Aim, cost: Int, before: (Int, Int)?) {
  for height, level in @levels {
    strength = min(level, highest)
    if strength < lowest { return }
    if @levels.get(height + 1) is some(next) and strength <= next { continue }
    total = cost + aim.cost(height, is_typed: @typed == strength, is_at_bend: @is_at_bend)
    if @ways[height] is not some(known) or (total, -strength) < (known.cost, -known.strength) {
      @ways[height] = Way { strength, cost: total, before }
    }
  }
}

fn cheapest(gates: [Gate], planned: Curve, aim: Aim) -> List<Point>? {
  lines = planned[0].lines
  var stops = gates.map(gate => Stop(gate, planned))
  stops[0].reach(rounded_up(lines, stops[0].bottom), 100_000, aim, 0, none)
  for at in 0..stops.size {
    for height in 0..stops[at].ways.size { go_on(edit stops, lines, aim, at, height) }
  }

  last = stops.size - 1
  (end, _) = try List
    .filled_by(stops[last].ways.size, i => i)
    .filter_map(height => (height, try stops[last].ways[height]?.cost))
    .min_by(it => it.1)
  var points = List<Point>(), place: (Int, Int)? = (last, end)
  while place is some((at, height)) {
    way = stops[at].ways[height] else panic("a way only leads from another")
    hertz = Hertz.units(gates[at].step.to_int() else panic("a point is on a whole step"))
    points.push(Point { hertz, strength: Strength.units(way.strength), lines })
    place = way.before
  }

  points.reversed()
}

// Tries each line from one point. Every gate that it passes narrows the slopes that it may have.
fn go_on(edit stops: List<Stop>, lines: Lines, aim: Aim, at: Int, height: Int) {
  way = copy (stops[at].ways[height] else return)
  (x, y) = (stops[at].x, onto_axis(lines, F64(way.strength) / 100.0))
  var gentlest = -F64.infinity(), steepest = F64.infinity()
  for next in at + 1..stops.size {
    edit stop = stops[next]
    run = stop.x - x
    gentlest = max(gentlest, (stop.bottom - y) / run)
    steepest = min(steepest, (stop.top - y) / run)
    if steepest < gentlest { return }
    if stop.levels.is_empty() { continue }
    (lowest, highest) =
      (rounded_up(lines, y + gentlest * run), rounded_down(lines, y + steepest * run))
    stop.reach(lowest, highest, aim, way.cost, (at, height))
  }
}
