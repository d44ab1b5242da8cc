// Temporary increases to an engineer's limit.
import calls
import time
import server/backend { Now, ServerZone, Staff, Tx }
import server/jobs
import server/private_rows { Private, Reader }
import ../share/check/faults
import ../share/curve { Curve }
import ./access
import ./changes
import ./limits
import ./state { Cause, Increase, Reason, State, database, max_increases }

pub data Grant { points: Curve, last_day: time.Date, reason: Reason }

// Days are the lab's, which are those of the server's time zone.
export query today(_: Staff, now: Now, zone: ServerZone) -> time.Date { zone.to_local(now).date }

// Whether `ends` is the first moment at which `day` is over in the lab. Stet's time zones promise
// nothing at the very ends of the calendar.
spec fn is_end_of(day: time.Date, ends: Moment, zone: ServerZone) -> Bool {
  if 0 < day.year < 9998 {
    day < zone.to_local(ends).date and every earlier: Moment {
      if earlier < ends { zone.to_local(earlier).date <= day }
    }
  } else {
    true
  }
}

spec fn is_within_a_year(day: time.Date, today: time.Date) -> Bool {
  today <= day and (day.year - 1, day.month, day.day) <= (today.year, today.month, today.day)
}

spec fn is_saved_at(db: State, key: (Text, Text), granted: Grant, zone: ServerZone) -> Bool {
  db.increases.row(key) is some(stored)
    and stored.read(private_rows.read_as(key.0)) is some(saved)
    and saved.points == granted.points
    and saved.last_day == granted.last_day
    and is_end_of(granted.last_day, saved.ends, zone)
}

export mutation grant(
  _: Staff,
  edit db: State,
  edit tx: Tx,
  zone: ServerZone,
  engineer_id: Text,
  granted: Grant,
) {
  claim if succeeds {
    is_within_a_year(granted.last_day, zone.to_local(tx.now).date)
  }

  // It adds one increase, which is the one that was asked for, and ends at the lab's midnight.
  claim if succeeds {
    any key: (Text, Text) {
      key.0 == engineer_id
        and (old db.increases).row(key) is none
        and db.increases.differs_only_at(old db.increases, key)
        and is_saved_at(db, key, granted, zone)
    }
  }

  engineer = access.limit_to_change(db, tx, engineer_id)
  Grant { points, last_day, reason } = granted
  check_last_day(last_day, today: zone.to_local(tx.now).date)
  ends = end_of(last_day, zone)
  if limits.standing(db, engineer) is some(standing)
      and faults.faults(points, [standing]).is_empty() {
    fail calls.invalid("That's nowhere above their standing limit, so it would change nothing.")
  }

  increase = Increase { points, last_day, ends, reason, granted_by: tx.user_id }
  key: (Text, Text) = (engineer.owner, tx.new_id())
  db.increases.insert(key, Private(engineer.owner, increase))

  // A refusal undoes the insert.
  if state.count_in_force(db, engineer.owner, tx.now) > max_increases {
    fail calls.invalid(
      "An engineer can have at most {max_increases} increases at once. Withdraw one first."
    )
  }

  // The proof of `State.rules` needs this to see inside the new row.
  prove db.increases.row(key) is some(stored)
    and stored.read(engineer) is some(saved)
    and identical(saved, increase)

  changes.record_increase(edit db, edit tx, engineer, :increase_granted, increase)
}

// The limit of a year keeps a mistyped date from making an increase permanent.
fn check_last_day(last_day: time.Date, today: time.Date) {
  claim if today.year < 9999 { succeeds == is_within_a_year(last_day, today) } else { fails }

  if last_day < today {
    fail calls.invalid("That day has already passed.", field: "last_day")
  }

  if today.plus_months(12) is not some(latest) or latest < last_day {
    fail calls.invalid(
      "An increase lasts a year at most. For longer, change their limit.",
      field: "last_day",
    )
  }
}

fn end_of(day: time.Date, zone: ServerZone) -> Moment {
  claim is_end_of(day, result, zone)

  zone.start_of_day(day.plus_days(1) else panic("the calendar doesn't end within a year"))
}

// An increase is never edited, so its id says all that the supervisor saw.
export mutation withdraw(_: Staff, edit db: State, edit tx: Tx, engineer_id: Text, id: Text) {
  claim if succeeds {
    db.increases.row((engineer_id, id)) is none
      and db.increases.differs_only_at(old db.increases, (engineer_id, id))
  }

  engineer = access.limit_to_change(db, tx, engineer_id)
  if db.increases.get((engineer_id, id)) is not some(stored) or state.is_over(stored, tx.now) {
    fail calls.not_found("That increase has already ended.")
  }

  end(edit db, edit tx, engineer, id, :increase_withdrawn)
}

// An increase stops counting on time whether or not this has run. Removing it is a change, which
// brings the screens that are open up to date.
pub fn remove_when_over() {
  jobs.when_due(database, db => db.increases.times(it => it.ends), remove_expired)
}

fn remove_expired(edit db: State, edit tx: Tx, key: (Text, Text)) {
  stored = db.increases.get(key) else panic("a row that's due is there")
  if not state.is_over(stored, tx.now) { panic("an increase is due when it ends") }
  end(edit db, edit tx, access.for_upkeep(tx, key.0), key.1, :increase_expired)
}

fn end(edit db: State, edit tx: Tx, engineer: Reader, id: Str, cause: Cause) {
  stored = db.increases.get((engineer.owner, id)) else panic("its caller has found it")
  increase = access.opened(stored, engineer)
  db.increases.remove((engineer.owner, id))
  changes.record_increase(edit db, edit tx, engineer, cause, increase)
}
