// These tests break each rule in `State.rules` on purpose. The mutations never do, so nothing else
// would notice if a rule were weakened or removed.
import ../share/curve { curve_of }

fn mirror(limit: Str) -> Part { Part { name: "Mirror", notes: "", limit: curve_of(limit) } }

fn increase_for(engineer: Str, time_left: Duration) -> Private<Increase> {
  ends = Moment.epoch() + time_left
  points = curve_of("10:9 100:9")
  Private(engineer, Increase {
    points,
    last_day: time.date(ends),
    ends,
    reason: "A trial",
    granted_by: "sue",
  })
}

fn plan_by(engineer: Str, part_id: Str = "seat") -> Private<Plan> {
  Private(engineer, Plan { title: "Sweep", part_id, points: curve_of("10:1 100:1"), notes: "" })
}

fn change_by(user_id: Str) -> Change {
  Change { at: Moment.epoch(), by: user_id, cause: :part_limit, points: curve_of("10:5 100:5") }
}

fn outcome(passes: Bool) -> Private<Outcome> {
  Private("ann", Outcome { at: Moment.epoch(), by: "ann", cause: none, passes })
}

fn sample_state() -> State {
  var sample = State {}
  sample.parts.insert("mirror", mirror("10:5 100:5"))
  sample.increases.insert(("ann", "over"), increase_for("ann", 0s))
  sample.increases.insert(("ann", "current"), increase_for("ann", 1s))
  sample.parts.insert("seat", Part { ..mirror("10:5 100:5"), name: "Seat" })
  sample.plans.insert("sweep", plan_by("ann"))
  sample.part_changes.insert(("mirror", "1"), change_by("sue"))
  sample.engineer_changes.insert(("ann", "1"), Private("ann", change_by("sue")))
  sample.outcomes.insert(("sweep", "1"), outcome(passes: false))
  sample
}

// This records a change for everyone too, so that each test meets only the rule that it's about.
fn is_allowed(user_id: Str, make_edit: fn(edit State)) -> Bool {
  is_allowed_unrecorded(user_id, current => {
    make_edit(edit current)
    current.part_changes.insert(("mirror", "2"), change_by(user_id))
    for id in ["ann", "sue"] {
      current.engineer_changes.insert((id, "2"), Private(id, change_by(user_id)))
    }
  })
}

// Sue is a supervisor, and everyone else is an engineer.
fn is_allowed_unrecorded(user_id: Str, make_edit: fn(edit State)) -> Bool {
  role = if user_id == "sue" { Role.supervisor } else { Role.engineer }
  before = sample_state()
  var after = copy before, tx = saved_state.fake_tx(user_id, Moment.epoch(), role.rank())
  make_edit(edit after)
  saved_state.run_rules(before, after, edit tx)
  tx.broken_rule is none
}

test "only a supervisor sets someone else's name" {
  expect is_allowed(each("ann", "sue"), current => current.names.put("ann", "Ann"))
  expect not is_allowed("bo", current => current.names.put("ann", "Ann"))
}

test "only a supervisor adds or changes a part" {
  user = each("ann", "sue")
  expect is_allowed(user, current => current.parts.put("mirror", mirror("10:9 100:9")))
    == (user == "sue")
  expect is_allowed(user, current => current.parts.remove("mirror")) == (user == "sue")
}

test "only a supervisor sets a limit, and never their own" {
  (user, engineer) = (each("ann", "bo", "sue"), each("ann", "sue"))
  limit = Private(engineer, Limit { points: curve_of("10:9 100:9") })
  expect is_allowed(user, current => current.limits.put(engineer, limit))
    == (user == "sue" and engineer == "ann")
}

test "only a supervisor grants an increase, and never their own" {
  (user, engineer) = (each("", "ann", "bo", "sue"), each("ann", "sue"))
  key: (Text, Text) = (engineer, each("new", "over", "current"))
  increase = increase_for(engineer, 24h)
  expect is_allowed(user, current => current.increases.put(key, increase))
    == (user == "sue" and engineer == "ann")
}

test "only a supervisor removes an increase before it's over" {
  expect is_allowed("", current => current.increases.remove(("ann", "over")))
  expect is_allowed("sue", current => current.increases.remove(("ann", "current")))
  expect not is_allowed(each("", "bo"), current => current.increases.remove(("ann", "current")))
}

test "only its engineer saves or deletes a test" {
  (user, id) = (each("ann", "bo", "sue"), each("sweep", "new"))
  expect is_allowed(user, current => current.plans.put(id, plan_by("ann", "mirror")))
    == (user == "ann")
  expect is_allowed(user, current => current.plans.remove("sweep")) == (user == "ann")
  expect not is_allowed("bo", current => current.plans.put("sweep", plan_by("bo")))
}

test "a limit is kept under its engineer" {
  owner = each("ann", "bo")
  limit = Private(owner, Limit { points: curve_of("10:9 100:9") })
  increase = increase_for(owner, 24h)
  expect is_allowed("sue", current => current.limits.put("ann", limit)) == (owner == "ann")
  expect is_allowed("sue", current => current.increases.put(("ann", "new"), increase))
    == (owner == "ann")
}

test "a test's part exists" {
  expect not is_allowed("ann", current => current.plans.put("new", plan_by("ann", "wheel")))
  expect not is_allowed("sue", current => current.parts.remove("seat"))
}

test "every change to a limit is recorded" {
  limit = Private("ann", Limit { points: curve_of("10:9 100:9") })
  expect not is_allowed_unrecorded(
    "sue",
    current => current.parts.put("mirror", mirror("10:9 100:9")),
  )
  expect not is_allowed_unrecorded("sue", current => current.limits.put("ann", limit))
  expect not is_allowed_unrecorded("sue", current => current.increases.remove(("ann", "current")))
}

test "the record of changes is never edited" {
  expect not is_allowed(
    "sue",
    current => current.part_changes.put(("mirror", "1"), change_by("bo")),
  )
  expect not is_allowed("sue", current => current.engineer_changes.remove(("ann", "1")))
}

test "a test's history is kept for as long as the test" {
  expect not is_allowed(
    "ann",
    current => current.outcomes.put(("sweep", "1"), outcome(passes: true)),
  )
  expect not is_allowed("ann", current => current.outcomes.remove(("sweep", "1")))
}
