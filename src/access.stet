// Who may do what. Queries and mutations ask these functions, and don't test the user themselves.
// An export that's only for supervisors says so by taking `Staff`.
import calls
import server/backend { Tx, User }
import server/private_rows { Private, Reader }
import ./roles { Role }
import ./state { Part, Plan, State }

pub fn is_supervisor(user: User) -> Bool { user.role >= Role.supervisor.rank() }

// Everyone in the lab may see every part.
pub fn part(db: State, id: Str) -> Part {
  db.parts.get(id) else fail calls.not_found("There's no such part. It may have been deleted.")
}

// ## An engineer's own rows
// These are private, and only a Reader from this file can look inside them.

// Another engineer gets the same answer as for somebody who doesn't exist.
pub fn engineer(db: State, user: User, id: Str) -> Reader {
  claim succeeds
    == (db.names.row(id) is not none and (user.id == id or user.role >= Role.supervisor.rank()))
  claim if succeeds { result.owner == id }

  if not db.names.has(id) or not (user.id == id or is_supervisor(user)) { fail no_such_engineer() }
  private_rows.read_as(id)
}

// To say that an engineer's limit was copied from Bo is to tell them what Bo's was.
pub fn may_see_sources(user: User) -> Bool { is_supervisor(user) }

pub fn may_change_limit(user: User, engineer_id: Str) -> Bool {
  is_supervisor(user) and user.id != engineer_id
}

pub fn limit_to_change(db: State, tx: Tx, id: Str) -> Reader {
  claim succeeds
    == (db.names.row(id) is not none and tx.user_id != id and tx.role >= Role.supervisor.rank())
  claim if succeeds { result.owner == id }

  if tx.role < Role.supervisor.rank() {
    fail calls.forbidden("Only a supervisor can change a limit.")
  }

  if tx.user_id == id {
    fail calls.forbidden("You can't change your own limit. Ask another supervisor.")
  }

  if not db.names.has(id) { fail no_such_engineer() }
  private_rows.read_as(id)
}

// For keeping the records that follow a change. The server's own jobs have no user.
pub fn for_upkeep(tx: Tx, id: Str) -> Reader {
  require tx.user_id == id or tx.user_id == "" or tx.role >= Role.supervisor.rank()
  claim result.owner == id

  private_rows.read_as(id)
}

pub fn opened<T: Copy>(stored: Private<T>, owner: Reader) -> T {
  copy (stored.read(owner) else panic("a row is kept under its owner"))
}

fn no_such_engineer() -> calls.CallError { calls.not_found("There's no such engineer.") }

// ## Planned tests

pub spec fn may_see_plan(db: State, user: User, id: Str) -> Bool {
  db.plans.row(id) is some(stored)
    and (stored.owner == user.id or user.role >= Role.supervisor.rank())
}

// Gives the test, and a Reader for its engineer's limits.
pub fn plan(db: State, user: User, id: Str) -> (Plan, Reader) {
  claim if succeeds {
    db.plans.row(id) is some(stored)
      and stored.owner == result.1.owner
      and stored.read(result.1) == result.0
  }

  claim succeeds
    == (may_see_plan(db, user, id)
      and db.plans.row(id) is some(stored)
      and db.names.row(stored.owner) is not none)

  stored = db.plans.get(id) else fail no_such_test()
  reader = engineer(db, user, stored.owner) catch _ { fail no_such_test() }
  (opened(stored, reader), reader)
}

// This gives the oldest first.
pub fn visible_plan_ids(db: State, user: User) -> List<Text> {
  claim every id: Text { result.has(id) == may_see_plan(db, user, id) }

  if is_supervisor(user) {
    db.plans.all().keys()
  } else {
    db.plans.all_with_key(it => it.engineer, user.id).keys()
  }
}

pub fn may_change_plan(user: User, engineer_id: Str) -> Bool { user.id == engineer_id }

// This goes by `tx`, since that's whom `State.rules` takes the caller to be.
pub fn own_plan(db: State, user: User, tx: Tx, id: Str) -> Plan {
  (found, reader) = plan(db, user, id)
  if reader.owner != tx.user_id { fail calls.forbidden("Only its engineer can change a test.") }
  found
}

fn no_such_test() -> calls.CallError {
  calls.not_found("There's no such test. It may have been deleted.")
}
