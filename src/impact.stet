// What a change to a limit would do to the saved tests, for a supervisor to see before making it.
import time
import server/backend { Now, Staff, User }
import ../share/allowance { Increase }
import ../share/curve { Curve }
import ../share/verdict { Limits }
import ../share/who { Who }
import ./access
import ./account
import ./limits
import ./state { State }

pub type Change = part_limit | standing_limit | increase

// `id` is the part's or the engineer's.
pub data Proposal { change: Change, id: Text, points: Curve }

// A test whose verdict would change.
pub data Affected { key id: Text, title: Text, part: Text, engineer: Who, would_pass: Bool }

export query of(staff: Staff, db: State, now: Now, proposal: Proposal) -> List<Affected> {
  ids = if proposal.change is :part_limit {
    db.plans.all_with_key(it => it.part, proposal.id).keys()
  } else {
    db.plans.all_with_key(it => it.engineer, proposal.id).keys()
  }

  var affected = List<Affected>()
  for id in ids {
    (plan, engineer) = access.plan(db, User.of_staff(staff), id)
    current = limits.for_plan(db, engineer, plan, now)
    would_pass = verdict.is_within_both(plan.points, proposal.applied_to(current, now))
    if would_pass == verdict.is_within_both(plan.points, current) { continue }
    affected.push(Affected {
      id,
      title: plan.title,
      part: access.part(db, plan.part_id).name,
      engineer: account.who(db, engineer.owner),
      would_pass,
    })
  }

  affected
}

fn Proposal.applied_to(self, current: Limits, now: Moment) -> Limits {
  var changed = copy current
  match @change {
    :part_limit => changed.part = @points
    :standing_limit => changed.engineer.standing = @points
    :increase => changed.engineer.increases.push(Increase {
      id: "",
      points: @points,
      last_day: time.date(now),
    })
  }

  changed
}
