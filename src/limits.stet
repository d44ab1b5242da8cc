// Looks up the limits that apply now, and judges saved tests by them. A Reader, from access.stet,
// says whose they are.
import time
import server/private_rows { Reader }
import ../share/allowance { Allowance, Increase }
import ../share/curve { Curve }
import ../share/verdict { Limits, stays_within }
import ./account
import ./state { Plan, State }

// ## What a pass promises

pub spec fn saved_limit(db: State, engineer: Reader) -> Curve? {
  stored = try db.limits.row(engineer.owner)
  stored.read(engineer)?.points
}

// It's none if there's no such increase, or if it has ended.
spec fn saved_increase(db: State, engineer: Reader, id: Text, now: Moment) -> state.Increase? {
  stored = try db.increases.row((engineer.owner, id))
  increase = try stored.read(engineer)
  if now < increase.ends { copy increase } else { none }
}

// Whether `curve` is saved as the engineer's limit, or as an increase of theirs that hasn't ended.
spec fn is_granted(db: State, engineer: Reader, now: Moment, curve: Curve) -> Bool {
  saved_limit(db, engineer) == curve
    or any id: Text { saved_increase(db, engineer, id, now)?.points == curve }
}

// The same, without the increases whose last day is before `day`.
spec fn is_granted_on(
  day: time.Date,
  db: State,
  engineer: Reader,
  now: Moment,
  curve: Curve,
) -> Bool {
  saved_limit(db, engineer) == curve or any id: Text {
    saved_increase(db, engineer, id, now) is some(increase)
      and increase.points == curve
      and day <= increase.last_day
  }
}

// Whether `found` has each curve that the engineer has been granted, and no others.
pub spec fn is_all_granted(db: State, engineer: Reader, now: Moment, found: Allowance) -> Bool {
  (every curve: Curve { found.has(curve) == is_granted(db, engineer, now, curve) })
    and every day: time.Date {
      every curve: Curve {
        found.has_on(day, curve) == is_granted_on(day, db, engineer, now, curve)
      }
    }
}

// Whether a test is within the limits that are saved at this moment.
pub spec fn may_run(db: State, engineer: Reader, plan: Plan, now: Moment) -> Bool {
  db.parts.row(plan.part_id) is some(part)
    and stays_within(plan.points, [part.limit])
    and any curves: List<Curve> {
      stays_within(plan.points, curves)
        and every curve in curves { is_granted(db, engineer, now, curve) }
    }
}

// Whether it will still be within its engineer's limit on `day`, if nothing is changed.
spec fn lasts_to(day: time.Date, db: State, engineer: Reader, plan: Plan, now: Moment) -> Bool {
  any curves: List<Curve> {
    stays_within(plan.points, curves)
      and every curve in curves { is_granted_on(day, db, engineer, now, curve) }
  }
}

// Whether a pass lasts to each day through `last_day` and no later, or for good if that's none.
pub spec fn ends_on(
  last_day: time.Date?,
  db: State,
  engineer: Reader,
  plan: Plan,
  now: Moment,
) -> Bool {
  if may_run(db, engineer, plan, now) {
    every day: time.Date {
      lasts_to(day, db, engineer, plan, now) == (day <= (last_day else day))
    }
  } else {
    last_day is none
  }
}

// Whether that's how the saved test `id` stands.
pub spec fn is_true_of(
  db: State,
  id: Text,
  now: Moment,
  passes: Bool,
  pass_ends: time.Date?,
) -> Bool {
  stored = db.plans.row(id) else return false
  engineer = private_rows.read_as(stored.owner)
  plan = stored.read(engineer) else return false
  passes == may_run(db, engineer, plan, now) and ends_on(pass_ends, db, engineer, plan, now)
}

// ## Looking them up

// The limits to judge a saved test by. Look them up once, and ask share/verdict.stet the rest.
pub fn for_plan(db: State, engineer: Reader, plan: Plan, now: Moment) -> Limits {
  claim db.parts.row(plan.part_id)?.limit == result.part
  claim is_all_granted(db, engineer, now, result.engineer)

  // So what they say of the test is true of the limits that are saved.
  claim verdict.judge(plan.points, result).passes() == may_run(db, engineer, plan, now)
  claim if may_run(db, engineer, plan, now) {
    every day: time.Date {
      verdict.passes_on(day, plan.points, result) == lasts_to(day, db, engineer, plan, now)
    }
  }

  part = db.parts.get(plan.part_id) else panic("a test's part exists")
  Limits { part: part.limit, engineer: allowance(db, engineer, now) }
}

// For a history, which needs no marks and no last day.
pub fn passes(db: State, engineer: Reader, plan: Plan, now: Moment) -> Bool {
  claim result == may_run(db, engineer, plan, now)

  verdict.is_within_both(plan.points, for_plan(db, engineer, plan, now))
}

pub fn standing(db: State, engineer: Reader) -> Curve? {
  stored = try db.limits.get(engineer.owner)
  stored.read(engineer)?.points
}

pub fn allowance(db: State, engineer: Reader, now: Moment) -> Allowance {
  claim is_all_granted(db, engineer, now, result)

  Allowance { standing: standing(db, engineer), increases: increases_in_force(db, engineer, now) }
}

// Those that end soonest come first.
fn increases_in_force(db: State, engineer: Reader, now: Moment) -> List<Increase> {
  claim every found in result {
    saved_increase(db, engineer, found.id, now) is some(saved)
      and saved.points == found.points
      and saved.last_day == found.last_day
  }

  claim every id: Text {
    if saved_increase(db, engineer, id, now) is some(saved) {
      any found in result {
        saved.points == found.points and saved.last_day == found.last_day
      }
    }
  }

  keys = db.increases.all().under(engineer.owner).keys()
  prove every id: Text {
    if saved_increase(db, engineer, id, now) is not none { keys.has((engineer.owner, id)) }
  }

  var increases = keys.filter_map(key => increase_in_force(db, engineer, key.1, now))
  increases.sort_by(increase => increase.last_day)
  increases
}

fn increase_in_force(db: State, engineer: Reader, id: Str, now: Moment) -> Increase? {
  claim if result is some(increase) { increase.id == id }
  claim result?.points == saved_increase(db, engineer, id, now)?.points
  claim result?.last_day == saved_increase(db, engineer, id, now)?.last_day

  stored = try db.increases.get((engineer.owner, id))
  saved = try stored.read(engineer)
  if saved.ends <= now { return none }
  Increase {
    id,
    points: saved.points,
    last_day: saved.last_day,
    reason: saved.reason,
    granted_by: account.who(db, saved.granted_by),
  }
}
