// The trimmer for when a log-log line is involved. corridor.stet lays out the room under the
// ceiling, and threading.stet finds points whose lines stay in it.
import ../../../share/curve { Point }
import ./ceiling { Ceiling }
import ./corridor { Floor }
import ./threading

// The search saves points by using whatever room it's given, even where it could have stayed close.
// With a floor that gives way, it would drop to the bottom at the foot of a slope that it can
// climb. So each floor is only tried if there's no way over the one before.
const floors = [Floor.strict, Floor.eased, Floor.giving_way]

// It's none if no points that can be entered would do. There may be too many for a curve.
pub fn points_under(top: Ceiling) -> List<Point>? {
  strict = try corridor.gates(top)
  for floor in floors {
    gates = corridor.with_floor(strict, floor, top.trim_lines())
    if threading.through(gates, top.planned) is some(points) { return points }
  }

  none
}
