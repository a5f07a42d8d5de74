// Writes that go round the service, and straight to its database.
import error
import json
import keys { KeyChecks }
import sql
import server/scenarios { wait }
import ./scene {
  Home, add_household, add_resident, admin, call, correct, knock, listed, pause, run_sql,
  set_deadline, shown_pauses, start_sample_drill, start_small_drill, stored_rows, with_server,
}

with scenarios
with Keys, KeyChecks = scene.fake_keys()

// ## What the database refuses

fn expect_broken_rule(statement: sql.Statement) {
  expect run_sql(statement) fails error.Error { status: 500, .. }
}

test "the database refuses to mark a household as reached with no report that it's safe" {
  with_server(() => {
    start_sample_drill()
    _ = call(admin(), 1, 2, "safe")
    _ = call(admin(), 1, 2, "no_answer")
    for id in [2, 3] {
      expect_broken_rule("update entry set status = 'reached' where household_id = {id}")
    }

    expect_broken_rule("update report set outcome = 'safe'")
    expect run_sql("update entry set tier = tier where household_id = 2") == 1
  })
}

test "the database refuses to drop a request for help, or to make one up" {
  with_server(() => {
    start_sample_drill()
    _ = call(admin(), 1, 2, "needs_help")
    _ = call(admin(), 1, 2, "no_answer")
    expect_broken_rule("update entry set status = 'no_answer' where household_id = 2")
    expect_broken_rule("update entry set status = 'needs_help' where household_id = 3")

    // Only a report from the door clears it.
    expect_broken_rule("""
      with said as (
        insert into report (drill_id, household_id, outcome, caller_id, account_id)
        values (1, 2, 'safe', 1, 1))
      update entry set status = 'reached' where household_id = 2
      """)
    expect knock(admin(), 2, "safe").text_at("status") == "reached"
  })
}

test "the database refuses a replacement caller who hasn't been reached" {
  with_server(() => {
    start_sample_drill()
    expect_broken_rule("update entry set caller_id = 2 where household_id = 5")
    expect run_sql("update entry set caller_id = 1 where household_id = 5") == 1
  })
}

test "the database refuses to leave a paused household with a call to make" {
  with_server(() => {
    start_small_drill()
    expect_broken_rule("update entry set paused = 'asked' where household_id = 2")
    _ = pause(admin(), 1)
    expect_broken_rule("update entry set status = 'assigned', caller_id = 1 where household_id = 2")
  })
}

test "the database refuses to lose a household or a report" {
  with_server(() => {
    start_sample_drill()
    _ = call(admin(), 1, 3, "no_answer")
    expect_broken_rule("delete from household where id = 8")
    expect_broken_rule("""
      insert into household (name, block_id, address, phone, languages, max_calls, needs_assistance)
      select name, block_id, address, phone, languages, max_calls, needs_assistance from household
      """)

    _ = admin().post("/drills/1/end", "")
    expect_broken_rule("delete from report where household_id = 3")
    expect_broken_rule("delete from entry where household_id = 8")
    expect run_sql("delete from household where id = 8") == 1
  })
}

test "the database refuses to drop a household that joined during the drill" {
  with_server(() => {
    start_sample_drill()
    for name in ["Ito", "Jin"] { _ = add_household(Home { name }) }
    expect_broken_rule("delete from entry where household_id = 10")
  })
}

// ## Damaged trees

// Ways to make the sample tree unsound that the database doesn't refuse.
type Damage = miscounted | overloaded | no_language | not_below_caller | stranded | leftover_caller

fn Damage.inflict(self) {
  changed = match self {
    :miscounted => run_sql("update entry set calls = 0 where household_id = 3")
    :overloaded => run_sql("update household set max_calls = 1 where id = 4")
    :no_language => run_sql("update household set languages = array['vi'] where id = 6")
    :not_below_caller => run_sql("update entry set tier = 9 where household_id = 4")
    :stranded => run_sql("""
      with freed as (update entry set calls = 0 where household_id = 2)
      update entry set status = 'no_caller', caller_id = null where household_id = 4
      """)
    :leftover_caller => run_sql("update entry set status = 'no_caller' where household_id = 5")
  }

  expect changed == 1
}

test "a damaged tree takes no report or change, and its door-knock list can still be read" {
  damage = each(Damage.all)
  with_server(() => {
    start_sample_drill()
    abe = add_resident("abe", 1)
    damage.inflict()
    damaged = stored_rows()

    expect call(abe, 1, 2, "safe").status() == 500
    expect knock(admin(), 8, "safe").status() == 500
    expect pause(abe, 1).status() == 500
    expect set_deadline(admin(), "60").status() == 500
    expect admin().post("/drills/1/end", "").status() == 500
    expect admin().post("/households", json.encode(Home { name: "Ito" })).status() == 409
    expect admin().patch("/households/8", `{"languages":["ja"]}`).status() == 409
    expect admin().patch("/households/4", `{"name":"Dohi"}`).status() == 409
    expect stored_rows() == damaged
    expect listed(admin().get("/drills/1/door-knocks")).has(8)
  })
}

test "reports are taken again once a damaged tree is repaired" {
  with_server(() => {
    start_sample_drill()
    Damage.overloaded.inflict()
    expect call(admin(), 1, 2, "safe").status() == 500
    expect admin().patch("/households/4", `{"max_calls":2}`).status() == 200
    expect call(admin(), 1, 2, "safe").text_at("status") == "reached"
  })
}

test "time-outs come back once a damaged tree is repaired" {
  is_by_sql = each(false, true)
  with_server(() => {
    start_small_drill(call_seconds: 2)
    _ = run_sql("update household set languages = array['vi'] where id = 4")
    wait(70s)
    expect shown_pauses() == "- - - -"

    if is_by_sql {
      _ = run_sql("update household set languages = array['ja'] where id = 4")
    } else {
      correct(4, `{"languages":["ja"]}`)
    }

    wait(5s)
    expect shown_pauses() == "overdue - - -"
  })
}
