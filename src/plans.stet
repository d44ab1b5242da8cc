// Planned tests. No verdict is saved with one. Each is judged whenever it's read, by the limits as
// they are then, so a pass can't outlive the limits that gave it.
import calls { Edit, Seen }
import time
import server/backend { Now, Tx, User }
import server/private_rows { Private }
import ../share/curve { Curve }
import ../share/verdict { Limits, Verdict }
import ../share/who { Who }
import ./access
import ./account
import ./limits
import ./outcomes
import ./state { Notes, Plan, State, max_plans }

pub type Title = state.Title

// `part_id` is none only in a form where no part has been chosen.
pub data Details { title: Title, part_id: Text?, points: Curve, notes: Notes = "" }

// A test as its engineer wrote it.
pub data Written { key id: Text, details: Details }

// `pass_ends` is the last day of a pass that rests on an increase. `checked_at` dates a printout,
// or a screen that has lost its connection.
pub data Report {
  written: Written,
  engineer: Who,
  part: Text,
  limits: Limits,
  verdict: Verdict,
  checked_at: Moment,
  pass_ends: time.Date?,
  has_passed: Bool,
  may_change: Bool,
  may_raise_limit: Bool,
}

fn Details.new(plan: Plan) -> Details {
  Details { title: plan.title, part_id: plan.part_id, points: plan.points, notes: plan.notes }
}

spec fn Report.shows_saved(self, db: State, id: Text, now: Moment) -> Bool {
  stored = db.plans.row(id) else return false
  engineer = private_rows.read_as(stored.owner)
  stored.read(engineer) is some(plan)
    and @written.details.points == plan.points
    and db.parts.row(plan.part_id)?.limit == @limits.part
    and limits.is_all_granted(db, engineer, now, @limits.engineer)
}

export query one(user: User, db: State, now: Now, id: Text) -> Report {
  claim if succeeds {
    limits.is_true_of(db, id, now, result.verdict.passes(), result.pass_ends)
  }

  claim if succeeds { access.may_see_plan(db, user, id) }

  // The page draws the saved test and its limits, and the marks are for just those.
  claim if succeeds { result.shows_saved(db, id, now) }
  claim if succeeds {
    result.verdict == verdict.judge(result.written.details.points, result.limits)
  }

  (plan, engineer) = access.plan(db, user, id)
  current = limits.for_plan(db, engineer, plan, now)
  assessed = verdict.assess(plan.points, current)
  Report {
    written: Written { id, details: Details(plan) },
    engineer: account.who(db, engineer.owner),
    part: access.part(db, plan.part_id).name,
    limits: current,
    verdict: assessed.verdict,
    checked_at: now,
    pass_ends: assessed.pass_ends,
    has_passed: outcomes.has_passed(db, engineer, id),
    may_change: access.may_change_plan(user, engineer.owner),
    may_raise_limit: access.may_change_limit(user, engineer.owner),
  }
}

// A pass is only worth something if it's for the points and the part that were entered.
spec fn Details.is_saved_as(self, db: State, id: Text, engineer_id: Text) -> Bool {
  db.plans.row(id) is some(stored)
    and stored.read(private_rows.read_as(engineer_id)) is some(plan)
    and plan.points == @points
    and plan.part_id == @part_id
}

// A test that doesn't pass can be saved too, to finish later or to show to a supervisor.
export mutation add(_: User, edit db: State, edit tx: Tx, details: Details) -> Text {
  claim if succeeds {
    details.is_saved_as(db, result, tx.user_id) and db.plans.differs_only_at(old db.plans, result)
  }

  if db.plans.count_by(it => it.engineer, tx.user_id) >= max_plans {
    fail calls.invalid(
      "You have as many saved tests as are allowed ({max_plans.with_commas()}). Delete some first."
    )
  }

  id = tx.new_id()
  plan = plan_from(db, details)
  db.plans.insert(id, Private(tx.user_id, plan))
  outcomes.record_saved(edit db, edit tx, id, plan)
  id
}

export mutation update(
  user: User,
  edit db: State,
  edit tx: Tx,
  id: Text,
  change: Edit<Details>,
) -> Details {
  claim if succeeds {
    result == change.over(Details(access.plan(old db, user, id).0))
      and result.is_saved_as(db, id, tx.user_id)
      and db.plans.differs_only_at(old db.plans, id)
  }

  saved = access.own_plan(db, user, tx, id)
  details = change.over(Details(saved))
  plan = plan_from(db, details)
  db.plans.put(id, Private(tx.user_id, plan))
  if plan.points != saved.points or plan.part_id != saved.part_id {
    outcomes.record_saved(edit db, edit tx, id, plan)
  }

  details
}

export mutation delete(user: User, edit db: State, edit tx: Tx, seen: Seen<Written>) {
  id = seen.value.id
  seen.check_unchanged(Written { id, details: Details(access.own_plan(db, user, tx, id)) })
  db.plans.remove(id)
  for key in db.outcomes.all().under(id).keys() { db.outcomes.remove(key) }
}

fn plan_from(db: State, details: Details) -> Plan {
  part_id = details.part_id else fail calls.invalid("Choose a part.", field: "part_id")
  if not db.parts.has(part_id) {
    fail calls.invalid("That part has been deleted.", field: "part_id")
  }

  Plan { title: details.title, part_id, points: details.points, notes: details.notes }
}
