// The rows that the server saves, and their indexes.
part of state

// A form shows the message that follows each `where`.
pub type UserName = Text
  where not it.is_blank() and it.char_count() <= 100, "Enter a name of up to 100 characters."

pub type Title = Text
  where not it.is_blank() and it.char_count() <= 100, "Enter a name of up to 100 characters."

pub type Notes = Text where it.char_count() <= 2_000, "Keep this to 2,000 characters."

pub type Reason = Text
  where not it.is_blank() and it.char_count() <= 200, "Give a reason of up to 200 characters."

pub data Part { name: Title, notes: Notes, limit: Curve }

// Two parts with one name could be mistaken for each other, and tested to the wrong limit.
pub fn name_key(name: Str) -> Text {
  var seen = ""
  for char in name.chars {
    if char.is_space() {
      seen.push(' ')
    } else if not unicode.is_default_ignorable(char) {
      seen.push_char(char)
    }
  }

  unicode.name_key(seen.words().list().join(" "))
}

// `State.rules` keeps new names apart. A unique index would stop the server from starting if two
// saved names had come to count as one.
pub data PartIndexes { name: store.Index<Text> }

pub PartIndexes is store.Indexes<Text, Part> {
  fn add_keys(edit self, _id: Text, part: Part) { @name.add(name_key(part.name)) }
}

// An engineer's standing limit.
pub data Limit { points: Curve }

// `ends` is the midnight after `last_day`, in the lab's time zone.
pub data Increase {
  points: Curve,
  last_day: time.Date,
  ends: Moment,
  reason: Reason,
  granted_by: Text,
}

// In force at once, for each person. A change to a limit judges all of their tests by all of these.
pub const max_increases = 20

pub data IncreaseIndexes { ends: store.Due }

pub IncreaseIndexes is store.Indexes<(Text, Text), Private<Increase>> {
  fn add_keys(edit self, _key: (Text, Text), stored: Private<Increase>) {
    @ends.add(stored.read_for_index(@ends).ends)
  }
}

// This is all that can be learned about an increase without a Reader.
pub fn is_over(stored: Private<Increase>, now: Moment) -> Bool {
  stored.read(private_rows.read_as(stored.owner)) is some(increase) and increase.ends <= now
}

// One that has ended doesn't count, even if it hasn't been removed yet.
pub fn count_in_force(db: State, engineer_id: Text, now: Moment) -> Int {
  db.increases.all().under(engineer_id).values().count(stored => not is_over(stored, now))
}

// A planned test.
pub data Plan { title: Title, part_id: Text, points: Curve, notes: Notes }

// For each person. A change to a limit judges all of its tests again, so they have to be bounded.
pub const max_plans = 5_000

pub data PlanIndexes { engineer: store.Index<Text>, part: store.Index<Text> }

pub PlanIndexes is store.Indexes<Text, Private<Plan>> {
  fn add_keys(edit self, _id: Text, stored: Private<Plan>) {
    @engineer.add(stored.owner)
    @part.add(stored.read_for_index(@part).part_id)
  }
}

// This is all that can be learned about a test without a Reader.
pub fn part_of(stored: Private<Plan>) -> Text {
  stored.read(private_rows.read_as(stored.owner))?.part_id else panic("that's its owner")
}

// The ways in which a limit changes.
pub type Cause =
  | part_limit
  | standing_limit
  | increase_granted
  | increase_withdrawn
  | increase_expired

// `by` is a user's id, or empty for the server itself. Only an increase has a day and a reason,
// and only a standing limit can have been copied from someone.
pub data Change {
  at: Moment,
  by: Text,
  cause: Cause,
  points: Curve,
  last_day: time.Date? = none,
  reason: Text = "",
  copied_from: Text? = none,
}

// How a test stood after a change to a limit, or after it was saved if `cause` is none.
pub data Outcome { at: Moment, by: Text, cause: Cause?, passes: Bool }
