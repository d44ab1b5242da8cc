// What the server saves, and the rules that it follows. Rows are held in memory, and each change is
// synced to a log on disk before the reply is sent.
part rows
part record_rules

import time
import unicode
import server/members
import server/private_rows { Private, Reader }
import server/saved_state
import server/store
import ../share/curve { Curve }
import ./roles { Role }

// Each private row's owner is the engineer whom it's about.
pub type State {
  // By user id. Anyone may be shown these, but only a supervisor an email address.
  pub names: store.Table<Text, UserName> = store.Table(),
  pub parts: store.Table<Text, Part, store.InMemory, PartIndexes> = store.Table(),  // by id
  pub limits: store.Table<Text, Private<Limit>> = store.Table(),                    // by engineer

  // By engineer and id.
  pub increases: store.Table<(Text, Text), Private<Increase>, store.InMemory, IncreaseIndexes> =
    store.Table(),

  // By id.
  pub plans: store.Table<Text, Private<Plan>, store.InMemory, PlanIndexes> = store.Table(),

  // By part or engineer, and then in the order that they were made.
  pub part_changes: store.Table<(Text, Text), Change> = store.Table(),
  pub engineer_changes: store.Table<(Text, Text), Private<Change>> = store.Table(),

  // By test, and then in order.
  pub outcomes: store.Table<(Text, Text), Private<Outcome>> = store.Table(),
}

pub State is store.Tables

pub const database = saved_state.Database<State>.new()

// Users sign in with an email address that they've shown is theirs. Their session is in a cookie.
pub const store_options: saved_state.Options = saved_state.Options {
  members: members.Options {
    token_transport: :cookie,
    names: :confirmed_emails,
    // So that an admin who leaves can be removed by another.
    top_role: Role.admin.rank(),
  },
}

pub State is saved_state.Stored {
  keeps_members = true
  keeps_jobs = true
  staff_role = Role.supervisor.rank()  // The lowest rank for an export that takes `Staff`.

  // This runs after every change, whichever mutation or job made it. If a rule is broken, nothing
  // is saved. Each `proved require` has `stet prove` show that no change can break that rule.
  fn rules(before: State, after: State, edit tx: saved_state.Tx) {
    State { names, parts, limits, increases, plans, part_changes, engineer_changes, outcomes } =
      after
    is_supervisor = tx.role >= Role.supervisor.rank()

    only_own_name = names.all_changes(before.names, (member_id, _, _) => member_id == tx.user_id)
    tx.guard_rule("only a supervisor sets someone else's name", only_own_name or is_supervisor)

    parts_guarded = parts.all_changes(before.parts, (_, _, _) => is_supervisor)
    kept_parts = tx.keeps_rule("only a supervisor adds or changes a part", parts_guarded)
    proved require kept_parts

    names_differ = parts.all_new_values(
      before.parts,
      part => name_key(part.name),
      key => parts.count_by(it => it.name, key) == 1,
    )
    tx.guard_rule("no part is given another's name", names_differ)

    limits_guarded = limits.all_changes(
      before.limits,
      (engineer_id, _, _) => is_supervisor and engineer_id != tx.user_id,
    )
    kept_limits =
      tx.keeps_rule("only a supervisor sets a limit, and never their own", limits_guarded)
    proved require kept_limits

    increases_guarded = increases.all_changes(before.increases, (key, old_row, new_row) => {
      is_tidying = new_row is none and old_row is some(stored) and is_over(stored, tx.now)
      is_tidying or (is_supervisor and key.0 != tx.user_id)
    })

    kept_increases = tx.keeps_rule(
      "only a supervisor grants or withdraws an increase, and never their own",
      increases_guarded,
    )
    proved require kept_increases

    dates_are_sound = increases.all_changes(before.increases, (_, _, new_row) => {
      new_row is not some(stored) or has_sound_dates(stored, tx.now)
    })

    tx.guard_rule("an increase ends with its last day, within a year", dates_are_sound)

    // This isn't an invariant, since someone who already has more keeps them.
    few_increases = increases.all_changes(before.increases, (key, _, new_row) => {
      new_row is none or count_in_force(after, key.0, tx.now) <= max_increases
    })

    kept_few = tx.keeps_rule("no grant takes anyone beyond 20 increases in force", few_increases)
    proved require kept_few

    only_own_plans = plans.all_old_rows(before.plans, row => row.owner == tx.user_id)
      and plans.all_new_values(before.plans, row => row.owner, owner => owner == tx.user_id)
    kept_plans = tx.keeps_rule("only its engineer saves or deletes a test", only_own_plans)
    proved require kept_plans

    // This isn't an invariant, since someone who already has more keeps them.
    within_quota = plans.all_new_values(
      before.plans,
      row => row.owner,
      owner => plans.count_by(it => it.engineer, owner) <= max_plans,
    )
    kept_quota = tx.keeps_rule("no save takes anyone beyond their quota of tests", within_quota)
    proved require kept_quota

    author = Author { id: tx.user_id, now: tx.now }
    kept_is_recorded =
      tx.keeps_rule("every change to a limit is recorded", is_recorded(before, after, author))
    proved require kept_is_recorded

    kept_is_truthful =
      tx.keeps_rule("the record has only what happened", is_truthful(before, after, author))
    proved require kept_is_truthful

    record_is_fixed = part_changes.all_old_rows(before.part_changes, _ => false)
      and engineer_changes.all_old_rows(before.engineer_changes, _ => false)
    kept_record = tx.keeps_rule("the record of changes is never edited", record_is_fixed)
    proved require kept_record

    history_is_fixed = outcomes.all_changes(
      before.outcomes,
      (key, old_row, _) => old_row is none or not plans.has(key.0),
    )
    tx.guard_rule("a test's history is kept for as long as the test", history_is_fixed)
  }

  // A release also tests these on the rows that it starts with.
  fn invariants(before: State, after: State, edit checks: saved_state.Checks) {
    State { parts, limits, increases, plans, .. } = after

    // A row that had another owner couldn't be read, and would silently count for nothing.
    owners_match = limits.all_changes(before.limits, (id, _, row) => (row?.owner else id) == id)
      and increases.all_changes(before.increases, (key, _, row) => (row?.owner else key.0) == key.0)
    kept_owners = checks.keeps_rule("a limit is kept under its engineer", owners_match)
    proved require kept_owners

    part_exists = plans.all_new_values(before.plans, row => part_of(row), id => parts.has(id))
    kept_part_exists = checks.keeps_rule("a test's part exists", part_exists)
    proved require kept_part_exists

    none_in_use = parts.all_changes(
      before.parts,
      (id, _, _) => parts.has(id) or plans.count_by(it => it.part, id) == 0,
    )
    kept_none_in_use = checks.keeps_rule("a part that has tests isn't deleted", none_in_use)
    proved require kept_none_in_use
  }
}

// The rules aren't told the lab's time zone, so this allows any from 12 hours behind UTC to 14
// ahead. `increases.grant` claims the exact dates.
fn has_sound_dates(stored: Private<Increase>, now: Moment) -> Bool {
  increase = stored.read(private_rows.read_as(stored.owner)) else return false
  midnight = increase.last_day.start_of_day() + 24h
  latest = time.date(now + 14h).plus_months(12) else return false
  midnight - 14h <= increase.ends <= midnight + 12h and increase.last_day <= latest
}
