// What the record has to say of each change to a limit. `State.rules` holds changes.stet to this,
// so don't have either of them call the other.
part of state

// Who is making a change, and when.
data Author { id: Text, now: Moment }

// ## Whether an entry tells of a row's change

fn Change.is_of_part(self, author: Author, old_part: Part?, new_part: Part?) -> Bool {
  new_part is some(part)
    and old_part?.limit != part.limit
    and @sets(part.limit, :part_limit, author)
    and @copied_from is none
}

fn Change.is_of_limit(self, author: Author, engineer: Reader, new_row: Private<Limit>?) -> Bool {
  new_row is some(stored)
    and stored.read(engineer) is some(limit)
    and @sets(limit.points, :standing_limit, author)
}

fn Change.sets(self, points: Curve, cause: Cause, author: Author) -> Bool {
  @by == author.id
    and @at == author.now
    and @cause == cause
    and @points == points
    and @last_day is none
    and @reason == ""
}

// No entry tells of an edit, so an increase can't be edited.
fn Change.is_of_increase(
  self,
  author: Author,
  was: read Increase?,
  is_now: read Increase?,
) -> Bool {
  match (was, is_now) {
    (none, some(added)) => @is_of_grant(author, added)
    (some(removed), none) => @is_of_end(author, removed)
    else => false
  }
}

fn Change.is_of_grant(self, author: Author, increase: Increase) -> Bool {
  @describes(increase, author) and @cause == :increase_granted and @at == author.now
}

fn Change.is_of_end(self, author: Author, increase: Increase) -> Bool {
  @describes(increase, author)
    and if author.now < increase.ends {
      @cause == :increase_withdrawn and @at == author.now
    } else {
      @cause == :increase_expired and @at == increase.ends
    }
}

fn Change.describes(self, increase: Increase, author: Author) -> Bool {
  @by == author.id
    and @points == increase.points
    and @last_day == increase.last_day
    and @reason == increase.reason
    and @copied_from is none
}

// If it names someone as copied from, the change found them with just those points and lines, and
// left their limit alone.
fn Change.has_true_source(self, before: State, after: State) -> Bool {
  source_id = @copied_from else return true
  stored = before.limits.get(source_id) else return false
  stored.read(private_rows.read_as(source_id))?.points == @points
    and after.limits.get(source_id) == stored
}

// ## Every change has its entry

// Only a part that's deleted or an invitation that's withdrawn takes its limit away unrecorded.
fn is_recorded(before: State, after: State, author: Author) -> Bool {
  after.parts.all_changes(before.parts, (id, old_part, new_part) => {
    new_part is none
      or new_part?.limit == old_part?.limit
      or any_change(
        after.part_changes,
        before.part_changes,
        id,
        (_, row) => row is some(entry) and entry.is_of_part(author, old_part, new_part),
      )
  })
    and after.limits.all_changes(before.limits, (id, _, new_row) => {
      engineer = private_rows.read_as(id)
      (new_row is none and has_left(before, after, id))
        or has_new_entry(
          before,
          after,
          engineer,
          entry => entry.is_of_limit(author, engineer, new_row),
        )
    })
    and after.increases.all_changes(before.increases, (key, old_row, new_row) => {
      if new_row is none and has_left(before, after, key.0) { return true }
      engineer = private_rows.read_as(key.0)
      (was, is_now) = (old_row?.read(engineer), new_row?.read(engineer))
      has_new_entry(before, after, engineer, entry => entry.is_of_increase(author, was, is_now))
    })
}

fn has_left(before: State, after: State, engineer_id: Str) -> Bool {
  before.names.has(engineer_id) and not after.names.has(engineer_id)
}

fn has_new_entry(before: State, after: State, engineer: Reader, fits: fn(Change) -> Bool) -> Bool {
  any_change(after.engineer_changes, before.engineer_changes, engineer.owner, (_, row) => {
    row is some(stored) and stored.read(engineer) is some(entry) and fits(entry)
  })
}

// Whether a row under `id` has changed in a way that `fits`.
fn any_change<V: Copy + Owned + Equal, By: store.Indexes<(Text, Text), V>>(
  after: store.Table<(Text, Text), V, store.InMemory, By>,
  before: store.Table<(Text, Text), V, store.InMemory, By>,
  id: Str,
  fits: fn(V?, V?) -> Bool,
) -> Bool {
  not after.all_changes(
    before,
    (key, old_row, new_row) => key.0 != id or not fits(old_row, new_row),
  )
}

// ## Every entry tells of a change

fn is_truthful(before: State, after: State, author: Author) -> Bool {
  after.part_changes.all_changes(before.part_changes, (key, _, row) => {
    row is some(entry) and entry.is_of_part(author, before.parts.get(key.0), after.parts.get(key.0))
  })
    and after.engineer_changes.all_changes(before.engineer_changes, (key, _, row) => {
      engineer = private_rows.read_as(key.0)
      stored = row else return false
      entry = stored.read(engineer) else return false
      limit = after.limits.get(key.0)
      is_of_limit = limit != before.limits.get(key.0)
        and entry.is_of_limit(author, engineer, limit)
        and entry.has_true_source(before, after)
      is_of_limit or any_change(after.increases, before.increases, key.0, (old_row, new_row) => {
        entry.is_of_increase(author, old_row?.read(engineer), new_row?.read(engineer))
      })
    })
}
