// The lists of tests, each with how it stands now.
import time
import server/backend { Now, User }
import ../share/curve { Hertz, Strength }
import ../share/verdict
import ../share/who { Who }
import ./access
import ./account
import ./limits
import ./outcomes
import ./state { State }

// Those that most need attention come first. `passes_for_now` rests on an increase.
pub type Status = lost_pass | refused | passes_for_now | passes

pub data Summary {
  key id: Text,
  title: Text,
  part: Text,
  engineer: Who,
  from: Hertz,
  to: Hertz,
  peak: Strength,
  status: Status,
  pass_ends: time.Date?,
}

// Whether a row says how its test really stands.
spec fn Summary.is_true(self, db: State, now: Moment) -> Bool {
  limits.is_true_of(db, @id, now, @status is :passes | :passes_for_now, @pass_ends)
    and (@status is :passes_for_now) == (@pass_ends is not none)
}

spec fn has_row(rows: [Summary], id: Text) -> Bool {
  any row in rows { row.id == id }
}

// These give the newest first, and only the tests that the user may see.
export query everything(user: User, db: State, now: Now) -> List<Summary> {
  claim if succeeds {
    every row in result { row.is_true(db, now) }
  }

  claim if succeeds {
    every id: Text { has_row(result, id) == access.may_see_plan(db, user, id) }
  }

  summaries(user, db, now, access.visible_plan_ids(db, user))
}

export query of_part(user: User, db: State, now: Now, id: Text) -> List<Summary> {
  claim if succeeds {
    every row in result { row.is_true(db, now) }
  }

  claim if succeeds {
    every plan_id: Text {
      has_row(result, plan_id)
        == (access.may_see_plan(db, user, plan_id)
          and db.plans.row(plan_id) is some(stored)
          and state.part_of(stored) == id)
    }
  }

  of_this_part = Set.of(db.plans.all_with_key(it => it.part, id).keys())
  summaries(user, db, now, access.visible_plan_ids(db, user).filter(it => of_this_part.has(it)))
}

export query of_engineer(user: User, db: State, now: Now, id: Text) -> List<Summary> {
  claim if succeeds {
    every row in result { row.is_true(db, now) }
  }

  claim if succeeds {
    every plan_id: Text {
      has_row(result, plan_id)
        == (access.may_see_plan(db, user, plan_id) and db.plans.row(plan_id)?.owner == id)
    }
  }

  engineer = access.engineer(db, user, id)
  summaries(user, db, now, db.plans.all_with_key(it => it.engineer, engineer.owner).keys())
}

fn summaries(user: User, db: State, now: Moment, ids: [Text]) -> List<Summary> {
  claim if succeeds {
    every row in result { row.is_true(db, now) }
  }

  claim if succeeds {
    every id: Text { has_row(result, id) == ids.has(id) }
  }

  ids.reversed().map(id => summary(user, db, now, id))
}

pub fn summary(user: User, db: State, now: Moment, id: Text) -> Summary {
  claim if succeeds { result.id == id and result.is_true(db, now) }

  (plan, engineer) = access.plan(db, user, id)
  current = limits.for_plan(db, engineer, plan, now)

  // A list has no marks, so it can stop at a test's first fault, where `verdict.assess` finds all.
  passes = verdict.is_within_both(plan.points, current)
  pass_ends = if passes { verdict.last_day_of_pass(plan.points, current) } else { none }
  Summary {
    id,
    title: plan.title,
    part: access.part(db, plan.part_id).name,
    engineer: account.who(db, engineer.owner),
    from: plan.points[0].hertz,
    to: plan.points[plan.points.size - 1].hertz,
    peak: curve.peak(plan.points),
    status: status(
      passes: passes,
      is_temporary: pass_ends is not none,
      has_passed: outcomes.has_passed(db, engineer, id),
    ),
    pass_ends,
  }
}

table status(passes: Bool, is_temporary: Bool, has_passed: Bool) -> Status {
  true  | false | _     => :passes
  true  | true  | _     => :passes_for_now
  false | _     | true  => :lost_pass
  false | _     | false => :refused
}
