// The only code that writes a drill's tree. An entry's profile isn't stored with it, but is read
// from the register.
import error
import json { Json }
import sql { Row }
import server/db { Tx }
import server/row
import ./access
import ./tree { Change, Pause, Profile, Refusal, Report, Status, Tree }
import ./tree_rows { EntryRow, Loaded }

data Registered is Row { id: Int, profile: Profile }

// Plans the tree of a new drill.
pub fn start(edit tx: Tx, drill_id: Int, confirmed_safe: Set<Int>, account_id: Int) {
  households = tx.all<Registered>("""
    select id, block_id, languages, max_calls, needs_assistance from {access.households_for_tree()}
    """)
  register = Map.of(households, household => (household.id, household.profile))
  if not confirmed_safe.keys().all(id => register.has(id)) {
    fail error.with_field(error.bad_request("That isn't a household."), "confirmed_safe")
  }

  _ = update(edit tx, drill_id, :start(register, confirmed_safe))
  reports = confirmed_safe.keys()
    .map(household_id => Report { household_id, outcome: :safe, caller_id: none })
  log(edit tx, drill_id, reports, account_id)
}

pub data Recorded is Json { household_id: Int, status: Status }

pub fn record(edit tx: Tx, drill_id: Int, report: Report, account_id: Int) -> Recorded {
  changed = update(edit tx, drill_id, :report(report))
  log(edit tx, drill_id, [report], account_id)
  Recorded {
    household_id: report.household_id,
    status: changed.entries[report.household_id].status,
  }
}

// Brings a household that has just been registered into the drill.
pub fn add_household(edit tx: Tx, drill_id: Int, household_id: Int) {
  add_uncalled(edit tx, drill_id, household_id)
  follow_register(edit tx, drill_id)
}

fn add_uncalled(edit tx: Tx, drill_id: Int, household_id: Int) {
  tx.insert(access.entries_for_tree(), EntryRow {
    drill_id,
    household_id,
    status: :no_caller,
    caller_id: none,
    calls: 0,
    tier: 0,
    paused: none,
    former_callers: [],
    due_at: none,
  })
}

// Call this after a change to the register that alters nobody's languages or limit.
pub fn follow_register(edit tx: Tx, drill_id: Int) {
  _ = update(edit tx, drill_id, :follow_register)
}

// Call this after a change to a household's languages or limit, which may move calls.
pub fn correct(edit tx: Tx, drill_id: Int, household_id: Int) {
  _ = update(edit tx, drill_id, :correct(household_id))
}

pub data Caller is Json { household_id: Int, status: Status, paused: Pause? }

pub fn set_paused(edit tx: Tx, drill_id: Int, household_id: Int, is_paused: Bool) -> Caller {
  change: Change = if is_paused { :pause(household_id) } else { :resume(household_id) }
  changed = update(edit tx, drill_id, change)
  entry = changed.entries[household_id]
  Caller { household_id, status: entry.status, paused: entry.paused }
}

pub fn set_deadline(edit tx: Tx, drill_id: Int, call_seconds: Int?) {
  _ = update(edit tx, drill_id, :set_deadline(call_seconds))
}

// Pauses every caller whose time had run out by `due_by`.
pub fn time_out(edit tx: Tx, drill_id: Int, due_by: Moment) {
  _ = update(edit tx, drill_id, :time_out(due_by))
}

pub fn stop_calling(edit tx: Tx, drill_id: Int) { _ = update(edit tx, drill_id, :end) }

// Makes a change, and returns the tree that it led to.
fn update(edit tx: Tx, drill_id: Int, change: Change) -> Tree {
  claim if succeeds { apply(_, drill_id, change, _) returned _ }

  lock_drill(edit tx, drill_id)
  apply(edit tx, drill_id, change, database_time(edit tx))
}

// In a drill with a deadline, a change first writes the drill's row. So another copy's quicker
// changes can't overtake a time-out, or deadlock it.
fn lock_drill(edit tx: Tx, drill_id: Int) {
  tx.execute("""
    update {access.drills_for_tree()} set next_due_at = next_due_at
    where id = {drill_id} and call_seconds is not null
    """)
}

// Loads a tree, changes it and saves it. main.stet claims that nothing else saves one.
fn apply(edit tx: Tx, drill_id: Int, change: Change, now: Moment) -> Tree {
  claim before save(_, saved_id, stored, _, _, _) {
    saved_id == drill_id and last load(_, drill_id) returned loaded and identical(loaded, stored)
  }

  claim save.calls.size <= 1
  claim if succeeds { save returned _ }

  stored = load(edit tx, drill_id)
  if not stored.is_valid(change.corrected()) {
    if change is :follow_register | :correct(_) { fail does_not_fit() }
    fail error.other("the tree of drill {drill_id} is damaged")
  }

  var changed = copy stored
  changed.apply(change, now) catch reason { fail explain(reason) }
  save(edit tx, drill_id, stored, changed, change, now)
  changed
}

// Every copy of the service goes by this one clock.
fn database_time(edit tx: Tx) -> Moment { row.required(tx.one<Moment>("select now()")) }

fn explain(reason: Refusal) -> error.Error {
  match reason {
    :unknown_household => error.not_found()
    :not_your_call =>
      error.conflict("That household isn't on this caller's list.", code: "not_your_call")
    :needs_a_visit => error.conflict(
      "They asked for help, so someone has to go to the door.",
      code: "needs_a_visit",
    )
    :calls_already_made => does_not_fit()
    :already_started => error.other("a new drill already has a tree")
  }
}

fn does_not_fit() -> error.Error {
  error.conflict("That doesn't fit the calls in the open drill.", code: "drill_open")
}

// One copy of the service makes its changes in turn, but another copy's may overlap them. Each
// reads the whole tree, so the two then conflict, and one of them runs again.
fn load(edit tx: Tx, drill_id: Int) -> Tree {
  rows = tx.all<Loaded>("""
    select id, block_id, languages, max_calls, needs_assistance, status, caller_id, calls, tier,
      paused, former_callers, due_at
    from {access.entries_for_tree()}
      join {access.households_for_tree()} on household.id = entry.household_id
    where drill_id = {drill_id}
    """)
  call_seconds = tx.one<Int>("""
    select call_seconds from {access.drills()} where id = {drill_id} and call_seconds is not null
    """)
  tree_rows.tree_of(rows, call_seconds)
}

// Writes what differs from the stored tree.
fn save(edit tx: Tx, drill_id: Int, stored: Tree, changed: Tree, change: Change, now: Moment) {
  proved require tree.is_sound(changed)
  proved require tree.is_result_of(change, stored, changed, now)
  proved require tree.does_no_harm(change, stored, changed)
  proved require tree.pauses_stand(change, stored, changed, now)
  proved require tree.keeps_time(change, stored, changed, now)

  (call_seconds, next_due_at) = (changed.call_seconds, changed.next_due_at())
  tx.execute("""
    update {access.drills_for_tree()} set call_seconds = {call_seconds}, next_due_at = {next_due_at}
    where id = {drill_id}
      and (call_seconds is distinct from {call_seconds} or next_due_at is distinct from {next_due_at})
    """)

  rows = tree_rows.rows_to_write(drill_id, stored, changed)
  _ = tx.insert_all(access.entries_for_tree(), rows, on_conflict: """
    (drill_id, household_id) do update set
      status = excluded.status, caller_id = excluded.caller_id, calls = excluded.calls,
      tier = excluded.tier, paused = excluded.paused, former_callers = excluded.former_callers,
      due_at = excluded.due_at
    """)
}

data ReportRow is Row { drill_id: Int, report: Report, account_id: Int }

fn log(edit tx: Tx, drill_id: Int, reports: [Report], account_id: Int) {
  rows = reports.map(report => ReportRow { drill_id, report, account_id })
  _ = tx.insert_all(access.reports_for_tree(), rows)
}
