// Notes each time that a test gains or loses its pass, so that its engineer can see when and why.
// It's only a record, and never decides whether a test passes.
import server/backend { Tx, User }
import server/private_rows { Private, Reader }
import ../share/who { Who }
import ./access { opened }
import ./account
import ./limits
import ./state { Cause, Change, Outcome, Plan, State }

// `cause` is none if the engineer saved the test.
pub data Event { key id: Text, at: Moment, by: Who, cause: Cause?, passes: Bool }

// This gives the newest first.
export query of_plan(user: User, db: State, id: Text) -> List<Event> {
  (_, engineer) = access.plan(db, user, id)
  db.outcomes.all().under(id).reversed().map(row => {
    Outcome { at, by, cause, passes } = opened(row.value(), engineer)
    Event { id: row.key().1, at, by: account.who(db, by), cause, passes }
  })
}

// Whether the test has passed at any time since its points or its part were last saved.
pub fn has_passed(db: State, engineer: Reader, plan_id: Str) -> Bool {
  last = latest(db, engineer, plan_id) else return false
  last.passes or last.cause is not none
}

pub fn record_saved(edit db: State, edit tx: Tx, plan_id: Str, plan: Plan) {
  passes = limits.passes(db, access.for_upkeep(tx, tx.user_id), plan, tx.now)
  outcome = Outcome { at: tx.now, by: tx.user_id, cause: none, passes }
  db.outcomes.insert((plan_id, tx.new_id()), Private(tx.user_id, outcome))
}

// Call this after a change to a limit, with the tests that the limit applies to.
pub fn review(edit db: State, edit tx: Tx, plan_ids: [Text], change: Change) {
  for id in plan_ids {
    stored = db.plans.get(id) else panic("it has just been listed")
    engineer = access.for_upkeep(tx, stored.owner)

    // After an outage, several increases may have run out. Each is judged as of its own end, so
    // that the right one takes the pass. The test may have been saved since, and gains nothing.
    passes = limits.passes(db, engineer, opened(stored, engineer), change.at)
    if passes and change.cause is :increase_expired { continue }
    if latest(db, engineer, id)?.passes == passes { continue }
    outcome = Outcome { at: change.at, by: change.by, cause: change.cause, passes }
    db.outcomes.insert((id, tx.new_id()), Private(engineer.owner, outcome))
  }
}

fn latest(db: State, engineer: Reader, plan_id: Str) -> Outcome? {
  [stored] = db.outcomes.all().under(plan_id).reversed().limit(1).values() else return none
  opened(stored, engineer)
}
