// Looks up the limits that apply now. A Reader, from access.stet, says whose they are.
import server/private_rows { Reader }
import ../share/allowance { Allowance }
import ../share/curve { Curve }
import ./state { State }

pub fn standing(db: State, engineer: Reader) -> Curve? {
  stored = try db.limits.get(engineer.owner)
  stored.read(engineer)?.points
}

pub fn allowance(db: State, engineer: Reader) -> Allowance {
  Allowance { standing: standing(db, engineer) }
}
