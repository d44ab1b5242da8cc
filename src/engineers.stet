// Each engineer's limit. A supervisor who plans tests is an engineer here too.
import calls { Edit }
import server/backend { Now, Staff, Tx, User }
import server/private_rows { Private, Reader }
import ../share/allowance { Allowance }
import ../share/limit_form { LimitForm, form_for }
import ../share/who { Who }
import ./access
import ./account
import ./changes
import ./limits
import ./state { Limit, State }

pub data Engineer { key id: Text, who: Who, allowance: Allowance, may_change: Bool }

export query list(staff: Staff, db: State, now: Now) -> List<Engineer> {
  db.names.all().keys().map(id => one(User.of_staff(staff), db, now, id))
}

export query one(user: User, db: State, now: Now, id: Text) -> Engineer {
  claim if succeeds {
    limits.is_all_granted(db, private_rows.read_as(id), now, result.allowance)
  }

  reader = access.engineer(db, user, id)
  Engineer {
    id,
    who: account.who(db, id),
    allowance: limits.allowance(db, reader, now),
    may_change: access.may_change_limit(user, id),
  }
}

// The page judges a new test by this, as it's typed.
export query own_allowance(user: User, db: State, now: Now) -> Allowance {
  claim if succeeds {
    limits.is_all_granted(db, private_rows.read_as(user.id), now, result)
  }

  limits.allowance(db, access.engineer(db, user, user.id), now)
}

spec fn due_source(db: State, entered: LimitForm) -> Text? {
  chosen = try entered.copy_from
  is_theirs = db.names.row(chosen) is not none
    and limits.saved_limit(db, private_rows.read_as(chosen)) == entered.points
  if is_theirs { chosen } else { none }
}

// Whether each entry that's new in `after` is the engineer's, and says this of its source.
spec fn new_entries_name(source: Text?, before: State, after: State, engineer: Reader) -> Bool {
  every key: (Text, Text) {
    if before.engineer_changes.row(key) is none
        and after.engineer_changes.row(key) is some(stored) {
      stored.read(engineer) is some(entry) and entry.copied_from == source
    }
  }
}

export mutation set_limit(
  staff: Staff,
  edit db: State,
  edit tx: Tx,
  id: Text,
  change: Edit<LimitForm?>,
) -> LimitForm? {
  spec engineer = private_rows.read_as(id)
  spec was = limits.saved_limit(old db, engineer)

  // The limit that was entered is the one that's saved. A new entry names whoever was chosen if
  // that was exactly their limit, and otherwise nobody.
  claim if succeeds {
    change.over(form_for(was)) is some(entered)
      and limits.saved_limit(db, engineer) == entered.points
      and new_entries_name(due_source(old db, entered), old db, db, engineer)
  }

  // The form goes on from what's saved, and nobody else's limit changes.
  claim if succeeds { result == form_for(limits.saved_limit(db, engineer)) }
  claim if succeeds { db.limits.differs_only_at(old db.limits, id) }

  // Saving the limit that they already have changes nothing, whoever was chosen.
  claim if succeeds and limits.saved_limit(db, engineer) == was { identical(db, old db) }

  // It gives nobody an increase, and takes none away.
  claim identical(db.increases, old db.increases)

  reader = access.limit_to_change(db, tx, id)
  saved = limits.standing(db, reader)
  entered = change.over(form_for(saved)) else fail calls.invalid("Enter the limit's points.")
  if entered.points != saved {
    source = source_of(db, User.of_staff(staff), entered)
    db.limits.put(id, Private(id, Limit { points: entered.points }))
    changes.record_standing_limit(edit db, edit tx, reader, entered.points, copied_from: source)
  }

  form_for(entered.points)
}

// The person who was chosen, if that's exactly their standing limit now. Since they were chosen,
// the form or their limit may have been changed, or their invitation withdrawn.
fn source_of(db: State, user: User, entered: LimitForm) -> Text? {
  chosen = try entered.copy_from
  if not db.names.has(chosen) { return none }
  if limits.standing(db, access.engineer(db, user, chosen)) == entered.points {
    chosen
  } else {
    none
  }
}
