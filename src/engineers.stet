// Each engineer's limit. A supervisor who plans tests is an engineer here too.
import calls { Edit }
import server/backend { Now, Staff, Tx, User }
import server/private_rows { Private }
import ../share/allowance { Allowance }
import ../share/curve { Curve }
import ../share/who { Who }
import ./access
import ./account
import ./changes
import ./limits
import ./state { State }

// `copy_from` is the last person who was chosen in the form. It's here so that an unfinished form
// keeps it with the points, and a saved limit never has one.
pub data Limit { points: Curve, copy_from: Text? = none }

pub data Engineer { key id: Text, who: Who, allowance: Allowance, may_change: Bool }

export query list(staff: Staff, db: State, now: Now) -> List<Engineer> {
  db.names.all().keys().map(id => one(User.of_staff(staff), db, now, id))
}

export query one(user: User, db: State, now: Now, id: Text) -> Engineer {
  claim if succeeds {
    limits.is_all_granted(db, private_rows.read_as(id), now, result.allowance)
  }

  reader = access.engineer(db, user, id)
  Engineer {
    id,
    who: account.who(db, id),
    allowance: limits.allowance(db, reader, now),
    may_change: access.may_change_limit(user, id),
  }
}

// The page judges a new test by this, as it's typed.
export query own_allowance(user: User, db: State, now: Now) -> Allowance {
  claim if succeeds {
    limits.is_all_granted(db, private_rows.read_as(user.id), now, result)
  }

  limits.allowance(db, access.engineer(db, user, user.id), now)
}

spec fn due_source(db: State, entered: Limit) -> Text? {
  chosen = try entered.copy_from
  is_theirs = db.names.row(chosen) is not none
    and limits.saved_limit(db, private_rows.read_as(chosen)) == entered.points
  if is_theirs { chosen } else { none }
}

// The form begins from none if the engineer has no limit yet.
export mutation set_limit(
  staff: Staff,
  edit db: State,
  edit tx: Tx,
  id: Text,
  change: Edit<Limit?>,
) -> Limit? {
  // The limit that was entered is the one that's saved, and nobody else's changes.
  spec engineer = private_rows.read_as(id)
  claim if succeeds {
    change.over(limits.standing(old db, engineer).map(points => Limit { points })) is some(entered)
      and result == Limit { points: entered.points }
      and limits.saved_limit(db, engineer) == entered.points
      and db.limits.differs_only_at(old db.limits, id)
  }

  // A new entry names whoever was chosen if that was exactly their limit, and otherwise nobody.
  claim if succeeds
      and change.over(limits.standing(old db, engineer).map(points => Limit { points }))
        is some(entered) {
    every key: (Text, Text) {
      if (old db).engineer_changes.row(key) is none
          and db.engineer_changes.row(key) is some(stored) {
        stored.read(engineer) is some(entry) and entry.copied_from == due_source(old db, entered)
      }
    }
  }

  // Saving the limit that they already have changes nothing, whoever was chosen.
  claim if succeeds and limits.saved_limit(db, engineer) == limits.saved_limit(old db, engineer) {
    identical(db, old db)
  }

  // It gives nobody an increase, and takes none away.
  claim identical(db.increases, old db.increases)

  reader = access.limit_to_change(db, tx, id)
  saved = limits.standing(db, reader).map(points => Limit { points })
  entered = change.over(saved) else fail calls.invalid("Enter the limit's points.")
  limit = Limit { points: entered.points }
  if limit != saved {
    source = source_of(db, User.of_staff(staff), entered)
    db.limits.put(id, Private(id, state.Limit { points: limit.points }))
    changes.record_standing_limit(edit db, edit tx, reader, limit.points, copied_from: source)
  }

  limit
}

// The person who was chosen, if that's exactly their standing limit now. Since they were chosen,
// the form or their limit may have been changed, or their invitation withdrawn.
fn source_of(db: State, user: User, entered: Limit) -> Text? {
  chosen = try entered.copy_from
  if not db.names.has(chosen) { return none }
  if limits.standing(db, access.engineer(db, user, chosen)) == entered.points {
    chosen
  } else {
    none
  }
}
