// Looks up the limits that apply now, and judges saved tests by them. A Reader, from access.stet,
// says whose they are.
import server/private_rows { Reader }
import ../share/allowance { Allowance, Increase }
import ../share/curve { Curve }
import ../share/verdict { Limits, Verdict, stays_within }
import ./account
import ./state { Plan, State }

// ## What a pass promises

// Whether `curve` is saved as the engineer's limit, or as an increase of theirs that hasn't ended.
spec fn is_granted(db: State, engineer: Reader, now: Moment, curve: Curve) -> Bool {
  (db.limits.row(engineer.owner) is some(stored) and stored.read(engineer)?.points == curve)
    or any id: Text { is_raised_by(db, engineer, id, now, curve) }
}

spec fn is_raised_by(db: State, engineer: Reader, id: Text, now: Moment, curve: Curve) -> Bool {
  db.increases.row((engineer.owner, id)) is some(stored)
    and stored.read(engineer) is some(increase)
    and now < increase.ends
    and increase.points == curve
}

// Whether `found` has each curve that the engineer has been granted, and no others.
spec fn is_all_granted(db: State, engineer: Reader, now: Moment, found: Allowance) -> Bool {
  every curve: Curve {
    found.curves().has(curve) == is_granted(db, engineer, now, curve)
  }
}

// Whether a test is within the limits that are saved at this moment.
pub spec fn may_run(db: State, engineer: Reader, plan: Plan, now: Moment) -> Bool {
  db.parts.row(plan.part_id) is some(part)
    and stays_within(plan.points, [part.limit])
    and any curves: List<Curve> {
      stays_within(plan.points, curves)
        and every curve in curves { is_granted(db, engineer, now, curve) }
    }
}

pub spec fn saved_may_run(db: State, id: Text, now: Moment) -> Bool {
  stored = db.plans.row(id) else return false
  engineer = private_rows.read_as(stored.owner)
  stored.read(engineer) is some(plan) and may_run(db, engineer, plan, now)
}

// ## Looking them up

pub fn verdict_on(db: State, engineer: Reader, plan: Plan, now: Moment) -> Verdict {
  claim result.passes() == may_run(db, engineer, plan, now)

  verdict.judge(plan.points, for_plan(db, engineer, plan, now))
}

pub fn for_plan(db: State, engineer: Reader, plan: Plan, now: Moment) -> Limits {
  claim db.parts.row(plan.part_id)?.limit == result.part
  claim is_all_granted(db, engineer, now, result.engineer)

  part = db.parts.get(plan.part_id) else panic("a test's part exists")
  Limits { part: part.limit, engineer: allowance(db, engineer, now) }
}

pub fn standing(db: State, engineer: Reader) -> Curve? {
  stored = try db.limits.get(engineer.owner)
  stored.read(engineer)?.points
}

pub fn allowance(db: State, engineer: Reader, now: Moment) -> Allowance {
  claim is_all_granted(db, engineer, now, result)

  var increases = List<Increase>()
  keys = db.increases.all().under(engineer.owner).keys()
  for done, key in keys {
    invariant every increase in increases {
      is_raised_by(db, engineer, increase.id, now, increase.points)
    }

    invariant every i in 0..done {
      every curve: Curve {
        if is_raised_by(db, engineer, keys[i].1, now, curve) {
          any increase in increases { increase.points == curve }
        }
      }
    }

    if increase_in_force(db, engineer, key.1, now) is some(increase) { increases.push(increase) }
  }

  increases.sort_by(increase => increase.last_day)
  Allowance { standing: standing(db, engineer), increases }
}

fn increase_in_force(db: State, engineer: Reader, id: Str, now: Moment) -> Increase? {
  claim if result is some(increase) { increase.id == id }
  claim every curve: Curve {
    is_raised_by(db, engineer, id, now, curve) == (result?.points == curve)
  }

  stored = try db.increases.get((engineer.owner, id))
  saved = try stored.read(engineer)
  if saved.ends <= now { return none }
  Increase {
    id,
    points: saved.points,
    last_day: saved.last_day,
    reason: saved.reason,
    granted_by: account.name_of(db, saved.granted_by),
  }
}
