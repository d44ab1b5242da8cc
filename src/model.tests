// Runs generated steps on the real server and on a plain model of the lab, which is written from
// NOTES.md alone. Every curve here is flat, since share/check/ has the geometry's own proofs and
// tests.
import calls { Edit, Seen }
import time
import server/scenarios { TestClient, kill, start, wait }
import ../share/curve { Curve, Lines, curve_of }
import ./account { signed_in }
import ./changes { Cause }
import ./engineers { set_limit_of }
import ./impact { Proposal }
import ./increases { grant_until }
import ./main { play }
import ./outcomes
import ./overview { Status }
import ./parts { add_part, set_part_limit }
import ./people { invited }
import ./plans { Details }

type Level = Int where 1 <= it <= 4  // in g
type Which = Int where 0 <= it <= 1  // of two engineers, or of two parts
type Days = Int where 0 <= it <= 2

type Step =
  | set_part(Which, Level, Lines)
  | set_limit(Which, Level, Lines)
  | copy_limit(Which, Which, Level?, Lines?)  // to whom, from whom, and what's then changed
  | grant(Which, Level, Days)
  | withdraw(Which)
  | save(Which, Which, Level)
  | rewrite(Which, Which, Level, Lines)
  | delete(Which)
  | next_day
  | outage(Days)

type Steps = List<Step> where it.size <= 12

fn flat(level: Int, lines: Lines = :linear) -> Text {
  "{if lines is :log_log { "log " } else { "" }}10:{level} 200:{level}"
}

fn march(day: Int) -> time.Date { time.Date.of(2027, 3, 1)?.plus_days(day - 1) else never }

// ## The model

data Raise { engineer: Which, level: Level, last_day: Int }
data Event { day: time.Date, cause: Cause?, passes: Bool }
data Setting { engineer: Which, level: Level, lines: Lines, copied_from: Which? = none }

data Planned {
  id: Text,
  engineer: Which,
  part: Which,
  level: Level,
  lines: Lines = :linear,
  has_passed: Bool = false,
  history: List<Event> = [],
}

// The first engineer starts with a limit of 1 g, and the second with none.
data Model {
  today: Int = 1,
  parts: List<Int> = [4, 2],
  limits: List<Int> = [1, 0],
  settings: List<Setting> = [Setting { engineer: 0, level: 1, lines: :linear }],
  raises: List<Raise> = [],
  tests: List<Planned> = [],
}

fn Model.limit_of(self, engineer: Which) -> (Level, Lines)? {
  @settings.last_where(it => it.engineer == engineer).map(it => (it.level, it.lines))
}

fn Model.set_limit(edit self, engineer: Which, level: Level, lines: Lines, chosen: Which?) {
  if @limit_of(engineer) == (level, lines) { return }
  is_copy = chosen is some(source) and @limit_of(source) == (level, lines)
  @settings.push(Setting {
    engineer,
    level,
    lines,
    copied_from: if is_copy { chosen } else { none },
  })

  @limits[engineer] = level
}

fn Model.passes_on(self, day: Int, planned: Planned) -> Bool {
  is_raised = @raises.any(
    it => it.engineer == planned.engineer and planned.level <= it.level and day <= it.last_day
  )
  planned.level <= @parts[planned.part]
    and (planned.level <= @limits[planned.engineer] or is_raised)
}

// No increase lasts more than three days.
fn Model.standing_of(self, planned: Planned) -> (Status, time.Date?) {
  days = List.filled_by(4, i => @today + i).count(day => @passes_on(day, planned))
  match days {
    0 => (if planned.has_passed { :lost_pass } else { :refused }, none)
    4 => (:passes, none)
    else => (:passes_for_now, march(@today + days - 1))
  }
}

fn Model.note(edit self, at: Int, cause: Cause?) {
  passes = @passes_on(@today, @tests[at])
  edit planned = @tests[at]
  planned.has_passed = passes or (planned.has_passed and cause is not none)
  planned.history.push(Event { day: march(@today), cause, passes })
}

// Gives each test whose verdict has changed, and whether it passes now.
fn Model.review(edit self, cause: Cause) -> List<(Text, Bool)> {
  var changed = List<(Text, Bool)>()
  for at in 0..@tests.size {
    passes = @passes_on(@today, @tests[at])
    if @tests[at].history.last()?.passes == passes { continue }
    @note(at, cause)
    changed.push((@tests[at].id, passes))
  }

  changed
}

fn Model.pass_days(edit self, count: Int) {
  for _ in 0..count {
    @today += 1
    today = @today
    @raises.retain(it => today <= it.last_day)
    _ = @review(:increase_expired)
  }
}

// ## The server beside it

data World { admin: TestClient, people: List<(TestClient, Text)>, part_ids: List<Text> }

fn World.new() -> World {
  (admin, ann, bo) = (signed_in("admin"), invited("ann"), invited("bo"))
  set_limit_of(admin, ann.1, flat(1))
  part_ids: List<Text> = [add_part(admin, "Mirror", flat(4)), add_part(admin, "Seat", flat(2))]
  World { admin, people: [ann, bo], part_ids }
}

fn World.details(self, part: Which, level: Level, lines: Lines = :linear) -> Details {
  Details { title: "Sweep", part_id: @part_ids[part], points: curve_of(flat(level, lines: lines)) }
}

fn World.preview(
  self,
  change: impact.Change,
  id: Str,
  level: Level,
  lines: Lines,
) -> List<(Text, Bool)> {
  proposal = Proposal { change, id, points: curve_of(flat(level, lines: lines)) }
  @admin.send(Server.impact.of(proposal)).map(it => (it.id, it.would_pass))
}

fn World.take_step(self, step: Step, edit model: Model) {
  match step {
    :set_part(part, level, lines) => {
      preview = @preview(:part_limit, @part_ids[part], level, lines)
      set_part_limit(@admin, @part_ids[part], flat(level, lines: lines))
      model.parts[part] = level
      expect preview == model.review(:part_limit)
    }
    :set_limit(engineer, level, lines) => @set_limit(engineer, level, lines, none, edit model)
    :copy_limit(engineer, chosen, level, lines) => {
      // The server can be sent someone who has no limit, though the form wouldn't offer them.
      theirs = model.limit_of(chosen) else (1, :linear)
      @set_limit(engineer, level else theirs.0, lines else theirs.1, chosen, edit model)
    }
    :grant(engineer, level, days) =>
      @grant(Raise { engineer, level, last_day: model.today + days }, edit model)
    :withdraw(engineer) => @withdraw(engineer, edit model)
    :save(engineer, part, level) => {
      id = @people[engineer].0.send(Server.plans.add(@details(part, level)))
      model.tests.push(Planned { id, engineer, part, level })
      model.note(model.tests.size - 1, none)
    }
    :rewrite(engineer, part, level, lines) => @rewrite(engineer, part, level, lines, edit model)
    :delete(engineer) => if model.tests.find_where(it => it.engineer == engineer) is some(at) {
      Planned { id, part, level, lines, .. } = model.tests.remove(at)
      @people[engineer].0.send(Server.plans.delete(Seen.of(plans.Written {
        id,
        details: @details(part, level, lines: lines),
      })))
    }
    :next_day => {
      wait(24h)
      model.pass_days(1)
    }
    :outage(days) => {
      kill()
      wait(24h * (days + 1))
      start([])
      wait(1s)
      model.pass_days(days + 1)
    }
  }
}

fn World.set_limit(
  self,
  engineer: Which,
  level: Level,
  lines: Lines,
  chosen: Which?,
  edit model: Model,
) {
  (id, copy_from) = (@people[engineer].1, chosen.map(it => @people[it].1))
  preview = @preview(:standing_limit, id, level, lines)
  set_limit_of(@admin, id, flat(level, lines: lines), copy_from: copy_from)
  model.set_limit(engineer, level, lines, chosen)
  expect preview == model.review(:standing_limit)
}

fn World.grant(self, raise: Raise, edit model: Model) {
  (id, last_day) = (@people[raise.engineer].1, "{march(raise.last_day)}")
  if raise.level <= model.limits[raise.engineer] {
    expect grant_until(@admin, id, flat(raise.level), last_day) fails e
      and e.message.contains("nowhere above")
    return
  }

  if model.raises.count(it => it.engineer == raise.engineer) >= 20 {
    expect grant_until(@admin, id, flat(raise.level), last_day) fails e
      and e.message.contains("at most 20 increases")
    return
  }

  preview = @preview(:increase, id, raise.level, :linear)
  grant_until(@admin, id, flat(raise.level), last_day)
  model.raises.push(raise)
  expect preview == model.review(:increase_granted)
}

// Withdraws the oldest.
fn World.withdraw(self, engineer: Which, edit model: Model) {
  at = model.raises.find_where(it => it.engineer == engineer) else return
  id = @people[engineer].1
  ids = increases.increase_ids(@admin, id)
  @admin.send(Server.increases.withdraw(id, ids.min() else panic("the model has one")))
  _ = model.raises.remove(at)
  _ = model.review(:increase_withdrawn)
}

// Rewrites the oldest.
fn World.rewrite(
  self,
  engineer: Which,
  part: Which,
  level: Level,
  lines: Lines,
  edit model: Model,
) {
  at = model.tests.find_where(it => it.engineer == engineer) else return
  was = copy model.tests[at]
  change =
    Edit.of(@details(was.part, was.level, lines: was.lines), @details(part, level, lines: lines))
  _ = @people[engineer].0.send(Server.plans.update(was.id, change))
  model.tests[at] = Planned { ..was, part, level, lines }
  if (part, level, lines) != (was.part, was.level, was.lines) { model.note(at, none) }
}

fn World.compare_limits(self, model: Model, engineer: Which) {
  (person, id) = @people[engineer]
  expect person.send(Server.engineers.own_allowance()).standing
    == model.limit_of(engineer).map(((level, lines)) => curve_of(flat(level, lines: lines)))
  expect person.send(Server.changes.of_engineer(id)).all(it => it.copied_from is none)

  due = model.settings.filter(it => it.engineer == engineer).reversed()
  entries = @admin.send(Server.changes.of_engineer(id)).filter(it => it.cause is :standing_limit)
  expect entries.map(it => it.points) == due.map(it => curve_of(flat(it.level, lines: it.lines)))
  expect entries.map(it => if it.copied_from is some(:person(who)) { some(who.id) } else { none })
    == due.map(it => it.copied_from.map(source => @people[source].1))
}

fn World.compare(self, model: Model) {
  for engineer, (person, _) in @people {
    @compare_limits(model, engineer)
    own = model.tests.filter(it => it.engineer == engineer).reversed()
    rows = person.send(Server.overview.everything())
    expect rows.map(row => row.id) == own.map(it => it.id)
    expect rows.map(row => (row.status, row.pass_ends)) == own.map(it => model.standing_of(it))
    for planned in own {
      events = person.send(Server.outcomes.of_plan(planned.id)).reversed()
      expect events.map(it => Event { day: time.date(it.at), cause: it.cause, passes: it.passes })
        == planned.history
    }
  }
}

fn follow(steps: [Step]) {
  play(() => {
    world = World()
    var model = Model {}
    for step in steps {
      world.take_step(step, edit model)
      world.compare(model)
    }
  })
}

test "the lists, the histories and the previews agree with a plain model" (steps: Steps)
    with scenarios {
  set_time_limit(2m)
  opening: List<Step> = [:save(0, 0, 2), :save(0, 1, 3), :save(1, 0, 1)]
  follow(opening + steps)
}

test "if two increases run out during an outage, the pass is lost with the later one"
    with scenarios {
  follow([:save(0, 0, 2), :grant(0, 2, 1), :grant(0, 2, 0), :outage(1)])
}

test "a 21st increase gives no pass, until another has run out or been withdrawn" with scenarios {
  opening: List<Step> = [:save(0, 0, 3), :grant(0, 2, 0)]
  follow(
    opening + List.filled(19, Step.grant(0, 2, 2)) + [
      :grant(0, 3, 0),
      :grant(1, 3, 0),
      :outage(0),
      :grant(0, 3, 0),
      :grant(0, 4, 0),
      :withdraw(0),
      :grant(0, 4, 0),
    ]
  )
}

test "a copy can be copied back, and nobody is their own source" with scenarios {
  follow([
    :copy_limit(1, 0, none, none),
    :set_limit(0, 3, :log_log),
    :copy_limit(0, 1, none, none),
    :copy_limit(0, 0, 2, none),
    :copy_limit(1, 0, none, :log_log),
    :copy_limit(1, 0, 2, :linear),
  ])
}
