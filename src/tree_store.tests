// The proofs assume that the SQL stores the rows that it's given. These tests try that on Postgres.
import error
import fake_net
import tasks
import server/db { Db, Schema }
import server/row
import server/test_db
import ./database
import ./samples { CallOrKnock, Few, Limit, Resident, plain_resident, report_of }

with fake_net.Network = test_db.network(), Net = fake_net.FakeNet {}
with test_db.TestDb = test_db.new(database.Migrations.steps)

type Residents = List<Resident> where 3 <= it.size <= 8
type ShortTime = Int where 1 <= it <= 9

// Each report comes this many seconds after the last.
type Steps = List<(Few, CallOrKnock)> where it.size <= 8

// Fills the register, and returns what it says. The first household can always make some calls.
fn register(edit tx: Tx, residents: [Resident]) -> Map<Int, Profile> {
  _ = tx.execute("insert into block (name) values ('North'), ('South')")
  var profiles = Map<Int, Profile>()
  for at, resident in residents {
    var profile = resident.profile()
    if at == 0 { profile.max_calls += 2 }
    id = row.required(tx.execute_one<Int>("""
      insert into household (name, address, phone, block_id, languages, max_calls, needs_assistance)
      values ('Sato', '1-2-3', '03', {profile.block_id}, {profile.languages}::text[],
        {profile.max_calls}, {profile.needs_assistance})
      returning id
      """))
    profiles[id] = profile
  }

  profiles
}

test "after each change, the tree that's loaded is the one that was saved" (
  residents: Residents,
  drills: [Steps; 2],
  call_seconds: ShortTime?,
) {
  set_time_limit(120s)
  test_db.connect(connection => with db.Pool = db.new_pool(), Db = connection {
    profiles = db.transaction(tx => register(edit tx, residents))
    var ended = Map<Int, Tree>()
    for steps in drills {
      (drill_id, started_at) = db.transaction(tx => {
        id = row.required(
          tx.execute_one<Int>(
            "insert into drill (name, call_seconds) values ('a', {call_seconds}) returning id"
          )
        )
        start(edit tx, id, Set.of([1]), account_id: 1)
        (id, database_time(edit tx))
      })

      var in_memory = Tree { call_seconds }
      in_memory.apply(:start(profiles, Set.of([1])), started_at)
      expect db.snapshot(tx => load(edit tx, drill_id)) == in_memory

      for (seconds_later, step) in steps {
        report = report_of(step, in_memory)
        _ = tasks.sleep(Duration.from_seconds(seconds_later))
        now = db.transaction(tx => {
          _ = record(edit tx, drill_id, report, account_id: 1)
          began_at = database_time(edit tx)
          time_out(edit tx, drill_id, began_at)
          began_at
        }) catch error.Error { status: 409, .. } {
          expect in_memory.apply(:report(report), started_at) fails :needs_a_visit
          continue
        }

        in_memory.apply(:report(report), now)
        in_memory.apply(:time_out(now), now)
        expect db.snapshot(tx => load(edit tx, drill_id)) == in_memory
      }

      db.transaction(tx => {
        stop_calling(edit tx, drill_id)
        tx.must_change("update drill set ended_at = now() where id = {drill_id}")
      })

      in_memory.apply(:end, started_at)
      ended[drill_id] = in_memory
    }

    // Each drill has rows of its own.
    for drill_id, saved in ended { expect db.snapshot(tx => load(edit tx, drill_id)) == saved }
  })
}

test "a report pauses nobody, and a call that it hands to an overdue caller goes at the time-out" {
  test_db.connect(connection => with db.Pool = db.new_pool(), Db = connection {
    db.transaction(tx => {
      _ = register(edit tx, [1, 2, 2, 0].map(max_calls => plain_resident(Limit(max_calls))))
      _ = tx.execute("insert into drill (name, call_seconds) values ('a', 5)")
      start(edit tx, 1, Set.of([1]), account_id: 1)
    })

    _ = tasks.sleep(5s)
    silence = Report { household_id: 2, outcome: :no_answer, caller_id: none }
    _ = db.transaction(tx => record(edit tx, 1, silence, account_id: 1))
    expect db.snapshot(tx => load(edit tx, 1)).entries[4].caller_id == 1

    db.transaction(tx => time_out(edit tx, 1, database_time(edit tx)))
    saved = db.snapshot(tx => load(edit tx, 1))
    expect saved.entries[1].paused == :overdue and saved.due_at.is_empty()
    expect saved.entries[4].status == :no_caller and saved.entries[4].former_callers == [2, 1]
  })
}
