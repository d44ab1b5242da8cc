// These tests break each rule in `State.rules` on purpose. The mutations never do, so nothing else
// would notice if a rule were weakened or removed.
import ../share/curve { curve_of }

fn mirror(limit: Str) -> Part { Part { name: "Mirror", notes: "", limit: curve_of(limit) } }

fn increase_for(engineer: Str, time_left: Duration) -> Private<Increase> {
  ends = Moment.epoch() + time_left
  points = curve_of("10:9 100:9")
  Private(engineer, Increase {
    points,
    last_day: time.date(ends - 1ms),
    ends,
    reason: "A trial",
    granted_by: "sue",
  })
}

fn plan_by(engineer: Str, part_id: Str = "seat") -> Private<Plan> {
  Private(engineer, Plan { title: "Sweep", part_id, points: curve_of("10:1 100:1"), notes: "" })
}

fn change_by(user_id: Str) -> Change {
  Change { at: Moment.epoch(), by: user_id, cause: :part_limit, points: curve_of("10:5 100:5") }
}

fn outcome(passes: Bool) -> Private<Outcome> {
  Private("ann", Outcome { at: Moment.epoch(), by: "ann", cause: none, passes })
}

fn sample_state() -> State {
  var sample = State {}
  sample.names.insert("ann", "A. N. Other")
  sample.parts.insert("mirror", mirror("10:5 100:5"))
  sample.increases.insert(("ann", "over"), increase_for("ann", 0s))
  sample.increases.insert(("ann", "current"), increase_for("ann", 1s))
  sample.parts.insert("seat", Part { ..mirror("10:5 100:5"), name: "Seat" })
  sample.plans.insert("sweep", plan_by("ann"))
  sample.part_changes.insert(("mirror", "1"), change_by("sue"))
  sample.engineer_changes.insert(("ann", "1"), Private("ann", change_by("sue")))
  sample.outcomes.insert(("sweep", "1"), outcome(passes: false))
  sample
}

// Sue is a supervisor, and everyone else is an engineer.
fn broken_by(user_id: Str, make_edit: fn(edit State)) -> Text? {
  broken_from(sample_state(), user_id, make_edit)
}

fn broken_from(before: State, user_id: Str, make_edit: fn(edit State)) -> Text? {
  role = if user_id == "sue" { Role.supervisor } else { Role.engineer }
  var after = copy before, tx = saved_state.fake_tx(user_id, Moment.epoch(), role.rank())
  make_edit(edit after)
  saved_state.run_rules(before, after, edit tx)
  tx.broken_rule.map(error => Text(error.text()))
}

fn is_allowed(user_id: Str, make_edit: fn(edit State)) -> Bool {
  broken_by(user_id, make_edit) is none
}

// ## Changes to a limit
// Each of these is about the mirror or an engineer, and any new points are at 9 g.

type Act = set_part | set_limit | grant | withdraw | tidy

fn Act.perform(self, edit current: State, engineer: Str) {
  match self {
    :set_part => current.parts.put("mirror", mirror("10:9 100:9"))
    :set_limit =>
      current.limits.put(engineer, Private(engineer, Limit { points: curve_of("10:9 100:9") }))
    :grant => current.increases.put((engineer, "new"), increase_for(engineer, 24h))
    :withdraw => current.increases.remove((engineer, "current"))
    :tidy => current.increases.remove((engineer, "over"))
  }
}

fn Act.true_entry(self, user_id: Str) -> Change {
  plain = Change { ..change_by(user_id), points: curve_of("10:9 100:9") }
  of_increase = Change { ..plain, last_day: time.date(Moment.epoch()), reason: "A trial" }
  match self {
    :set_part => plain
    :set_limit => Change { ..plain, cause: :standing_limit }
    :grant => Change { ..of_increase, cause: :increase_granted }
    :withdraw => Change { ..of_increase, cause: :increase_withdrawn }
    :tidy => Change {
      ..of_increase,
      cause: :increase_expired,
      last_day: time.Date.of(1969, 12, 31),
    }
  }
}

fn Act.record(self, edit current: State, engineer: Str, entry: Change, id: Str = "2") {
  if self is :set_part {
    current.part_changes.insert(("mirror", id), entry)
  } else {
    current.engineer_changes.insert((engineer, id), Private(engineer, entry))
  }
}

// This records it truly, so that a test meets only the rule that it's about.
fn may(user_id: Str, act: Act, engineer: Str = "ann") -> Bool {
  is_allowed(user_id, current => {
    act.perform(edit current, engineer)
    act.record(edit current, engineer, act.true_entry(user_id))
  })
}

// ## Names

test "no spacing or unseen character makes a part's name a new one" {
  for code in 0..=0xe0fff {
    char = Char.of(code) else continue
    if char.is_space() {
      expect name_key("{char}Door{char}{char}mirror {char}") == name_key("Door mirror")
    } else if unicode.is_default_ignorable(char) {
      expect name_key("{char} Do{char}or {char} mirror{char}") == name_key("Door mirror")
    }
  }

  expect name_key("M1 2") != name_key("M 12")
}

// ## The rules

test "only a supervisor sets someone else's name" {
  expect is_allowed(each("ann", "sue"), current => current.names.put("ann", "Ann"))
  expect not is_allowed("bo", current => current.names.put("ann", "Ann"))
}

test "only a supervisor adds or changes a part" {
  user = each("ann", "sue")
  expect may(user, :set_part) == (user == "sue")
  expect is_allowed(user, current => current.parts.remove("mirror")) == (user == "sue")
}

test "no part is given another's name" {
  renamed = Part { ..mirror("10:5 100:5"), name: each("SEAT", "MIRROR", "Wheel") }
  expect is_allowed("sue", current => current.parts.put("mirror", renamed))
    == (renamed.name != "SEAT")
}

test "only a supervisor sets a limit, and never their own" {
  (user, engineer) = (each("ann", "bo", "sue"), each("ann", "sue"))
  expect may(user, :set_limit, engineer) == (user == "sue" and engineer == "ann")
}

test "only a supervisor grants an increase, and never their own" {
  (user, engineer) = (each("", "ann", "bo", "sue"), each("ann", "sue"))
  expect may(user, :grant, engineer) == (user == "sue" and engineer == "ann")
}

// Sue grants an increase that ends that long after its last day does in UTC.
fn broken_by_dates(last_day: Str, lateness: Duration) -> Text? {
  day = time.Date.parse(last_day) else panic("that isn't a date")
  increase = Increase {
    points: curve_of("10:9 100:9"),
    last_day: day,
    ends: day.start_of_day() + 24h + lateness,
    reason: "A trial",
    granted_by: "sue",
  }

  broken_by("sue", current => {
    current.increases.put(("ann", "new"), Private("ann", increase))
    Act.grant.record(edit current, "ann", Change { ..Act.grant.true_entry("sue"), last_day: day })
  })
}

test "an increase ends with its last day, within a year" {
  rule = "an increase ends with its last day, within a year"
  expect broken_by_dates(each("1970-01-05", "1971-01-01"), each(-14h, 0s, 12h)) is none
  expect broken_by_dates("1970-01-05", each(-24h, -14h - 1s, 12h + 1s, 24h)) == rule
  expect broken_by_dates(each("1971-01-02", "9999-12-30"), 0s) == rule
}

test "an increase is never edited" {
  (user, id) = (each("", "ann", "bo", "sue"), each("over", "current"))
  expect not is_allowed(user, current => {
    current.increases.put(("ann", id), increase_for("ann", 24h))
    Act.grant.record(edit current, "ann", Act.grant.true_entry(user))
  })
}

test "only a supervisor removes an increase before it's over" {
  expect may("", :tidy) and may("sue", :withdraw)
  expect not may(each("", "ann", "bo"), :withdraw)
}

test "no grant takes anyone beyond 20 increases in force, and someone who has more can lose them" {
  // She starts with one that's in force, and one that's over but hasn't been removed.
  count = each(19, 20, 25)
  var before = sample_state()
  for i in 1..count {
    before.increases.insert(("ann", "{i}"), increase_for("ann", 24h))
  }

  (act, engineer) =
    each((Act.grant, "ann"), (Act.grant, "bo"), (Act.withdraw, "ann"), (Act.tidy, "ann"))
  refusal = broken_from(before, "sue", current => {
    act.perform(edit current, engineer)
    act.record(edit current, engineer, act.true_entry("sue"))
  })

  if act is :grant and engineer == "ann" and count >= 20 {
    expect refusal == "no grant takes anyone beyond 20 increases in force"
  } else {
    expect refusal is none
  }
}

test "only its engineer saves or deletes a test" {
  (user, id) = (each("ann", "bo", "sue"), each("sweep", "new"))
  expect is_allowed(user, current => current.plans.put(id, plan_by("ann", "mirror")))
    == (user == "ann")
  expect is_allowed(user, current => current.plans.remove("sweep")) == (user == "ann")
  expect not is_allowed("bo", current => current.plans.put("sweep", plan_by("bo")))
}

test "no save takes anyone beyond 5,000 tests, and someone who has more can edit or delete them" {
  (user, count) = (each("bo", "sue"), each(4_999, 5_000, 5_002))
  var before = sample_state()
  for i in 0..count { before.plans.insert("{i}", plan_by(user)) }

  refusal = broken_from(before, user, current => current.plans.put("new", plan_by(user)))
  expect refusal
    == if count >= 5_000 { some("no save takes anyone beyond their quota of tests") } else { none }
  expect broken_from(before, user, current => current.plans.put("0", plan_by(user, "mirror")))
    is none
  expect broken_from(before, user, current => current.plans.remove("0")) is none
  expect broken_from(before, "ann", current => current.plans.put("new", plan_by("ann"))) is none
}

test "a limit is kept under its engineer" {
  (owner, act) = (each("ann", "bo"), each(Act.set_limit, Act.grant))
  expect (owner == "ann") == is_allowed("sue", current => {
    if act is :grant {
      current.increases.put(("ann", "new"), increase_for(owner, 24h))
    } else {
      current.limits.put("ann", Private(owner, Limit { points: curve_of("10:9 100:9") }))
    }

    act.record(edit current, "ann", act.true_entry("sue"))
  })
}

test "a test's part exists" {
  expect not is_allowed("ann", current => current.plans.put("new", plan_by("ann", "wheel")))
  expect not is_allowed("sue", current => current.parts.remove("seat"))
}

test "every change to a limit is recorded" {
  act = Act.all[each(0..5)]
  expect may("sue", act)
  expect broken_by("sue", current => act.perform(edit current, "ann"))
    == "every change to a limit is recorded"
}

test "an entry with anything wrong in it doesn't count" {
  act = Act.all[each(0..5)]
  right = act.true_entry("sue")
  wrong = each(
    Change { ..right, by: "bo" },
    Change { ..right, at: right.at - 1s },
    Change { ..right, points: curve_of("10:9 100:8") },
    Change { ..right, points: curve_of("log 10:9 100:9") },
    Change { ..right, cause: Cause.all[(Int(right.cause) + each(1..5)) % 5] },
    Change { ..right, last_day: time.Date.of(1970, 2, 1) },
    Change { ..right, reason: "Another" },
  )

  expect broken_by("sue", current => {
    act.perform(edit current, "ann")
    act.record(edit current, "ann", wrong)
  }) == "every change to a limit is recorded"
}

test "an entry doesn't count for another engineer, or for a second change" {
  (engineer, second) = each(("bo", Act.set_limit), ("ann", Act.withdraw))
  expect broken_by("sue", current => {
    Act.set_limit.perform(edit current, "ann")
    second.perform(edit current, engineer)
    Act.set_limit.record(edit current, "ann", Act.set_limit.true_entry("sue"))
  }) == "every change to a limit is recorded"
}

test "someone who is removed takes their limits away unrecorded, but isn't given any" {
  act = each(Act.set_limit, Act.grant, Act.withdraw)
  expect (act is :withdraw) == is_allowed("sue", current => {
    current.names.remove("ann")
    act.perform(edit current, "ann")
  })
}

test "the record has only what happened" {
  act = Act.all[each(0..5)]
  expect broken_by("sue", current => act.record(edit current, "ann", act.true_entry("sue")))
    == "the record has only what happened"
  expect broken_by("sue", current => {
    act.perform(edit current, "ann")
    act.record(edit current, "ann", act.true_entry("sue"))
    act.record(edit current, "ann", act.true_entry("bo"), id: "3")
  }) == "the record has only what happened"
}

// Bo's standing limit is `his`, and Sue's entry for Ann says that it was copied from `source`.
fn broken_by_copy(
  his: Str,
  source: Str,
  act: Act = :set_limit,
  changes_his: Bool = false,
) -> Text? {
  var before = sample_state()
  before.limits.put("bo", Private("bo", Limit { points: curve_of(his) }))
  broken_from(before, "sue", current => {
    act.perform(edit current, "ann")
    act.record(edit current, "ann", Change { ..act.true_entry("sue"), copied_from: source })
    if changes_his {
      points = curve_of(if his == "10:9 100:9" { "10:1 100:1" } else { "10:9 100:9" })
      current.limits.put("bo", Private("bo", Limit { points }))
      act.record(edit current, "bo", Change { ..act.true_entry("sue"), points })
    }
  })
}

test "an entry says that a limit was copied only from someone who had just that one, and keeps it" {
  (same, rule) = ("10:9 100:9", "the record has only what happened")
  expect broken_by_copy(same, "bo") is none
  expect broken_by_copy(each("10:9 100:8", "log 10:9 100:9", "10:9 50:9 100:9"), "bo") == rule
  expect broken_by_copy(same, each("ann", "cy")) == rule
  expect broken_by_copy(each(same, "10:1 100:1"), "bo", changes_his: true) == rule
}

test "nothing but a standing limit is recorded as copied" {
  act = each(Act.set_part, Act.grant, Act.withdraw, Act.tidy)
  expect broken_by_copy("10:9 100:9", "bo", act: act) == "every change to a limit is recorded"
}

test "the record of changes is never edited" {
  expect not is_allowed(
    "sue",
    current => current.part_changes.put(("mirror", "1"), change_by("bo")),
  )
  expect not is_allowed("sue", current => current.engineer_changes.remove(("ann", "1")))
}

test "a test's history is kept for as long as the test" {
  expect not is_allowed(
    "ann",
    current => current.outcomes.put(("sweep", "1"), outcome(passes: true)),
  )
  expect not is_allowed("ann", current => current.outcomes.remove(("sweep", "1")))
}
