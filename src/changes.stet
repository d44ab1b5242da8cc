// The record of who changed which limit, and when.
import time
import server/backend { Tx, User }
import server/private_rows { Private, Reader }
import ../share/curve { Curve }
import ../share/who { Who }
import ./access
import ./account
import ./outcomes
import ./roles { Role }
import ./state { Change, Increase, State }

pub type Cause = state.Cause

// Whom a limit was copied from.
pub type Source = person(Who) | never_joined

// Only a withdrawn invitation takes a name away.
fn Source.new(db: State, id: Str) -> Source {
  if db.names.has(id) { :person(account.who(db, id)) } else { :never_joined }
}

// `by` is empty for an increase that ran out.
pub data Entry {
  key id: Text,
  at: Moment,
  by: Who,
  cause: Cause,
  points: Curve,
  last_day: time.Date?,
  reason: Text,
  copied_from: Source?,
}

fn Entry.new(db: State, user: User, id: Str, change: Change) -> Entry {
  Change { at, by, cause, points, last_day, reason, copied_from } = change
  source = if access.may_see_sources(user) { copied_from.map(it => Source(db, it)) } else { none }
  Entry { id, at, by: account.who(db, by), cause, points, last_day, reason, copied_from: source }
}

// These give the newest first.
export query of_part(user: User, db: State, id: Text) -> List<Entry> {
  db.part_changes.all().under(id).reversed().map(row => Entry(db, user, row.key().1, row.value()))
}

export query of_engineer(user: User, db: State, id: Text) -> List<Entry> {
  claim if succeeds and user.role < Role.supervisor.rank() {
    every entry in result { entry.copied_from is none }
  }

  reader = access.engineer(db, user, id)
  db.engineer_changes.all()
    .under(id)
    .reversed()
    .map(row => Entry(db, user, row.key().1, access.opened(row.value(), reader)))
}

// Call these once the limit has been changed. They also note which tests that has affected.
pub fn record_part_limit(edit db: State, edit tx: Tx, part_id: Str, points: Curve) {
  change = Change { at: tx.now, by: tx.user_id, cause: :part_limit, points }
  db.part_changes.insert((part_id, tx.new_id()), change)
  outcomes.review(edit db, edit tx, db.plans.all_with_key(it => it.part, part_id).keys(), change)
}

pub fn record_standing_limit(
  edit db: State,
  edit tx: Tx,
  engineer: Reader,
  points: Curve,
  copied_from: Text?,
) {
  record(edit db, edit tx, engineer, Change {
    at: tx.now,
    by: tx.user_id,
    cause: :standing_limit,
    points,
    copied_from,
  })
}

pub fn record_increase(
  edit db: State,
  edit tx: Tx,
  engineer: Reader,
  cause: Cause,
  increase: Increase,
) {
  Increase { points, last_day, reason, .. } = increase
  at = if cause is :increase_expired { increase.ends } else { tx.now }
  record(edit db, edit tx, engineer, Change { at, by: tx.user_id, cause, points, last_day, reason })
}

fn record(edit db: State, edit tx: Tx, engineer: Reader, change: Change) {
  key: (Text, Text) = (engineer.owner, tx.new_id())
  db.engineer_changes.insert(key, Private(engineer.owner, change))

  // The proof of `State.rules` needs this to see inside the new row.
  prove db.engineer_changes.row(key) is some(stored)
    and stored.read(engineer) is some(saved)
    and identical(saved, change)

  outcomes.review(
    edit db,
    edit tx,
    db.plans.all_with_key(it => it.engineer, engineer.owner).keys(),
    change,
  )
}
