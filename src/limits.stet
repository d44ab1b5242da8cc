// Looks up the limits that apply now. A Reader, from access.stet, says whose they are.
import server/private_rows { Reader }
import ../share/allowance { Allowance, Increase }
import ../share/curve { Curve }
import ../share/verdict { Limits }
import ./account
import ./state { Plan, State }

pub fn for_plan(db: State, engineer: Reader, plan: Plan, now: Moment) -> Limits {
  part = db.parts.get(plan.part_id) else panic("a test's part exists")
  Limits { part: part.limit, engineer: allowance(db, engineer, now) }
}

pub fn standing(db: State, engineer: Reader) -> Curve? {
  stored = try db.limits.get(engineer.owner)
  stored.read(engineer)?.points
}

pub fn allowance(db: State, engineer: Reader, now: Moment) -> Allowance {
  var increases = List<Increase>()
  for key in db.increases.all().under(engineer.owner).keys() {
    if increase_in_force(db, engineer, key.1, now) is some(increase) { increases.push(increase) }
  }

  increases.sort_by(increase => increase.last_day)
  Allowance { standing: standing(db, engineer), increases }
}

fn increase_in_force(db: State, engineer: Reader, id: Str, now: Moment) -> Increase? {
  stored = try db.increases.get((engineer.owner, id))
  saved = try stored.read(engineer)
  if saved.ends <= now { return none }
  Increase {
    id,
    points: saved.points,
    last_day: saved.last_day,
    reason: saved.reason,
    granted_by: account.name_of(db, saved.granted_by),
  }
}
