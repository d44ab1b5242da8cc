// The parts that the lab tests. Everyone may see them, and only supervisors may change them.
import calls { Edit, Seen }
import server/backend { Staff, Tx, User }
import ../share/curve { Curve }
import ./access
import ./changes
import ./state { Notes, State, Title }

pub data Details { name: Title, notes: Notes = "", limit: Curve }
pub data Part { key id: Text, details: Details }

fn Part.new(id: Str, saved: state.Part) -> Part {
  Part { id, details: Details { name: saved.name, notes: saved.notes, limit: saved.limit } }
}

// In the order of their names.
export query list(_: User, db: State) -> List<Part> {
  // The page judges a test by these, as it's typed.
  claim if succeeds {
    every part in result { db.parts.row(part.id)?.limit == part.details.limit }
  }

  db.parts.all_by(it => it.name).map(row => Part(row.key(), row.value()))
}

export query one(_: User, db: State, id: Text) -> Part {
  claim if succeeds { db.parts.row(id)?.limit == result.details.limit }

  Part(id, access.part(db, id))
}

export mutation add(_: Staff, edit db: State, edit tx: Tx, details: Details) -> Text {
  claim if succeeds {
    db.parts.row(result)?.limit == details.limit and db.parts.differs_only_at(old db.parts, result)
  }

  id = tx.new_id()
  save(edit db, edit tx, id, details)
  id
}

export mutation update(
  _: Staff,
  edit db: State,
  edit tx: Tx,
  id: Text,
  change: Edit<Details>,
) -> Details {
  // The limit that was entered is the one that's saved, and no other part changes.
  claim if succeeds {
    result == change.over(Part(id, access.part(old db, id)).details)
      and db.parts.row(id)?.limit == result.limit
      and db.parts.differs_only_at(old db.parts, id)
  }

  details = change.over(Part(id, access.part(db, id)).details)
  save(edit db, edit tx, id, details)
  details
}

export mutation delete(_: Staff, edit db: State, seen: Seen<Part>) {
  id = seen.value.id
  seen.check_unchanged(Part(id, access.part(db, id)))
  if db.plans.count_by(it => it.part, id) > 0 {
    fail calls.invalid("This part can't be deleted while there are tests of it.")
  }

  db.parts.remove(id)
}

fn save(edit db: State, edit tx: Tx, id: Str, details: Details) {
  Details { name, notes, limit } = details
  key = state.name_key(name)
  is_new_name = db.parts.get(id).map(part => state.name_key(part.name)) != key
  if is_new_name and db.parts.count_by(it => it.name, key) > 0 {
    fail calls.invalid("Another part already has that name.", field: "name")
  }

  is_new_limit = db.parts.get(id)?.limit != limit
  db.parts.put(id, state.Part { name, notes, limit })
  if is_new_limit { changes.record_part_limit(edit db, edit tx, id, limit) }
}
