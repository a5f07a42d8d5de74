// Starting on the database of an earlier build, in the middle of a drill.
import keys { KeyChecks }
import sql
import server/db { Schema }
import server/scenarios { kill, start, wait }
import server/test_db
import ../database
import ../main as service
import ./scene { admin, call, due_times, set_deadline, shown_pauses, shown_tree }

with scenarios
with Keys, KeyChecks = scene.fake_keys()

// Abe is to call Baba, who is to call Doi.
const open_drill: Sql = """
  insert into block (name) values ('North');
  insert into household (name, max_calls, block_id, address, phone, languages, needs_assistance)
  select name, max_calls, 1, '1-2-3', '03', array['ja'], false
  from (values ('Abe', 2), ('Baba', 1), ('Doi', 0)) home (name, max_calls);
  with started as (insert into drill (name) values ('September')), planned as (
    insert into entry (drill_id, household_id, status, caller_id, calls, tier)
    values (1, 1, 'reached', null, 1, 0), (1, 2, 'assigned', 1, 1, 1), (1, 3, 'assigned', 2, 0, 2))
  insert into report (drill_id, household_id, outcome, account_id) values (1, 1, 'safe', 1)
  """

// Runs a scene on a database that has `open_drill`, and whose build stopped short of the migration
// with these words in it. The server runs that one and the rest as it starts.
fn with_upgrade(first_migration: Str, run_scene: fn()) {
  steps = database.Migrations.steps
  first = steps.find_where(step => step.statement().with_placeholders().contains(first_migration))
  already_run = steps[..(first else panic("no migration has those words"))]
  test_db.run(service.main, already_run, inserts: [open_drill], run_scene)
}

test "a drill that began before former callers were stored has them from then on" {
  with_upgrade(first_migration: "add column former_callers", () => {
    expect call(admin(), 1, 2, "no_answer").status() == 200
    expect shown_tree() == "reached no_answer 1"

    kill()
    start([])
    expect call(admin(), 2, 3, "needs_help").text_at("status") == "needs_help"
  })
}

// That build had no pauses either.
test "a drill that was open before deadlines existed carries on without one, until it's given one" {
  with_upgrade(first_migration: "add column paused", () => {
    expect call(admin(), 1, 2, "safe").status() == 200
    expect not admin().get("/drills/1").contains("call_seconds")
    expect shown_pauses() == "- - -" and due_times() == [none, none, none]

    expect set_deadline(admin(), "1").status() == 200
    wait(6s)
    expect shown_pauses() == "overdue overdue -" and shown_tree() == "reached reached no_caller"
  })
}
