// Temporary increases to an engineer's limit.
import calls
import time
import server/backend { Now, ServerZone, Staff, Tx }
import server/jobs
import server/private_rows { Private, Reader }
import ../share/check/faults
import ../share/curve { Curve }
import ./access
import ./changes
import ./limits
import ./state { Cause, Increase, Reason, State, database }

pub data Grant { points: Curve, last_day: time.Date, reason: Reason }

// Days are the lab's, which are those of the server's time zone.
export query today(_: Staff, now: Now, zone: ServerZone) -> time.Date { zone.to_local(now).date }

export mutation grant(
  _: Staff,
  edit db: State,
  edit tx: Tx,
  zone: ServerZone,
  engineer_id: Text,
  granted: Grant,
) {
  engineer = access.limit_to_change(db, tx, engineer_id)
  Grant { points, last_day, reason } = granted
  ends = zone.start_of_day(day_after(last_day, today: zone.to_local(tx.now).date))
  if limits.standing(db, engineer) is some(standing)
      and faults.faults(points, [standing]).is_empty() {
    fail calls.invalid("That's nowhere above their standing limit, so it would change nothing.")
  }

  increase = Increase { points, last_day, ends, reason, granted_by: tx.user_id }
  key: (Text, Text) = (engineer.owner, tx.new_id())
  db.increases.insert(key, Private(engineer.owner, increase))
  prove db.increases.row(key) is some(stored)
    and stored.read(engineer) is some(saved)
    and identical(saved, increase)
  changes.record_increase(edit db, edit tx, engineer, :increase_granted, increase)
}

// The limit of a year keeps a mistyped date from making an increase permanent.
fn day_after(last_day: time.Date, today: time.Date) -> time.Date {
  if last_day < today {
    fail calls.invalid("That day has already passed.", field: "last_day")
  }

  if today.plus_months(12) is some(latest) and last_day <= latest {
    return last_day.plus_days(1) else panic("the calendar doesn't end within a year")
  }

  fail calls.invalid(
    "An increase lasts a year at most. For longer, change their limit.",
    field: "last_day",
  )
}

// An increase is never edited, so its id says all that the supervisor saw.
export mutation withdraw(_: Staff, edit db: State, edit tx: Tx, engineer_id: Text, id: Text) {
  engineer = access.limit_to_change(db, tx, engineer_id)
  if db.increases.get((engineer_id, id)) is not some(stored) or state.is_over(stored, tx.now) {
    fail calls.not_found("That increase has already ended.")
  }

  end(edit db, edit tx, engineer, id, :increase_withdrawn)
}

// An increase stops counting on time whether or not this has run. Removing it is a change, which
// brings the screens that are open up to date.
pub fn remove_when_over() {
  jobs.when_due(database, db => db.increases.times(it => it.ends), remove_expired)
}

fn remove_expired(edit db: State, edit tx: Tx, key: (Text, Text)) {
  stored = db.increases.get(key) else panic("a row that's due is there")
  if not state.is_over(stored, tx.now) { panic("an increase is due when it ends") }
  end(edit db, edit tx, access.for_upkeep(tx, key.0), key.1, :increase_expired)
}

fn end(edit db: State, edit tx: Tx, engineer: Reader, id: Str, cause: Cause) {
  stored = db.increases.get((engineer.owner, id)) else panic("its caller has found it")
  increase = access.opened(stored, engineer)
  db.increases.remove((engineer.owner, id))
  changes.record_increase(edit db, edit tx, engineer, cause, increase)
}
