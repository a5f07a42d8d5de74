// A drill's deadline, the callers' clocks and time-outs.
import keys { KeyChecks }
import server/scenarios { kill, set_peer, start, wait }
import ./scene {
  Home, add_block, add_household, add_leader, add_resident, admin, call, correct, drill_start,
  due_times, knock, listed, pause, resume, set_deadline, shown_pauses, shown_tree,
  start_small_drill, wait_until, with_server,
}

with scenarios
with Keys, KeyChecks = scene.fake_keys()

test "a drill may have a deadline of a whole number of seconds, up to a day" {
  with_server(() => {
    _ = add_household(Home { name: "Sato", block_id: add_block("North") })
    body = `{"name":"a","confirmed_safe":[1],"call_seconds":N}`
    for value in ["0", "-1", "86401", "1.5", `"60"`, "true"] {
      expect admin().post("/drills", body.replace("N", value)).status() == 400
    }

    for at, value in ["1", "86400"] {
      expect admin().post("/drills", body.replace("N", value)).json_at("call_seconds") == value
      expect admin().get("/drills/{at + 1}").json_at("drill.call_seconds") == value
      expect admin().post("/drills/{at + 1}/end", "").json_at("call_seconds") == value
    }

    without = admin().post("/drills", body.replace("N", "null"))
    expect without.status() == 201 and not without.contains("call_seconds")
  })
}

// Abe makes both calls, and Baba never calls Doi.
fn leave_baba_idle() {
  start_small_drill(call_seconds: 60)
  abe = add_resident("abe", 1)
  expect due_times() == [60, none, none, none]
  for elapsed in [20s, 30s] {
    wait_until(drill_start() + elapsed)
    expect call(abe, 1, 2, "safe").status() == 200
    expect due_times() == [80, 80, none, none]
  }

  wait_until(drill_start() + 40s)
  expect call(abe, 1, 3, "safe").status() == 200
  expect due_times() == [none, 80, none, none]
}

test "a caller sees when they're due, until they have no call to make or the drill ends" {
  with_server(() => {
    leave_baba_idle()
    expect add_resident("baba", 2).get("/drills/1/callers/2/calls").text_at("due_at")
      == admin().get("/drills/1/households").text_at("items.1.due_at")
    expect not admin().get("/drills/1/callers/1/calls").contains("due_at")

    _ = admin().post("/drills/1/end", "")
    expect due_times() == [none, none, none, none]
  })
}

test "a correction doesn't restart a clock, and nor does being handed another call" {
  with_server(() => {
    start_small_drill(call_seconds: 60)
    wait_until(drill_start() + 10s)
    correct(1, `{"max_calls":4}`)
    _ = add_household(Home { name: "Endo" })
    _ = pause(admin(), 2)
    expect shown_tree() == "reached 1 1 1 1" and due_times() == [60, none, none, none, none]
  })
}

test "an organizer changes the deadline, which starts the clocks afresh, and then removes it" {
  with_server(() => {
    start_small_drill(call_seconds: 60)
    north = add_leader("north", 1)
    wait_until(drill_start() + 30s)
    _ = knock(north, 2, "no_answer")
    expect shown_tree() == "reached no_answer 1 1" and due_times() == [60, none, none, none]

    wait_until(drill_start() + 40s)
    changed = set_deadline(admin(), "120")
    expect changed.int_at("call_seconds") == 120
    expect changed.body == admin().get("/drills/1").json_at("drill")
    for value in ["0", "86401", "1.5"] { expect set_deadline(admin(), value).status() == 400 }
    expect set_deadline(north, "90").status() == 403
    expect due_times() == [160, none, none, none]

    wait_until(drill_start() + 50s)
    removed = set_deadline(admin(), "null")
    expect removed.status() == 200 and not removed.contains("call_seconds")
    wait_until(drill_start() + 200s)
    expect shown_pauses() == "- - - -" and due_times() == [none, none, none, none]
  })
}

test "a deadline can be added to an open drill, and setting it again changes nothing" {
  with_server(() => {
    start_small_drill()
    _ = pause(admin(), 3)
    wait_until(drill_start() + 5s)
    expect set_deadline(admin(), "60").status() == 200

    wait_until(drill_start() + 10s)
    expect set_deadline(admin(), "60").status() == 200
    expect admin().patch("/drills/1", "\{}").int_at("call_seconds") == 60
    expect admin().patch("/drills/1", `{"name":"March"}`).status() == 400
    expect due_times() == [65, none, none, none] and shown_pauses() == "- - asked -"

    expect admin().patch("/drills/2", `{"call_seconds":60}`).status() == 404
    _ = admin().post("/drills/1/end", "")
    refused = set_deadline(admin(), "90")
    expect refused.status() == 409 and refused.text_at("code") == "drill_ended"
  })
}

test "a caller whose time runs out is paused, and the next one's clock starts" {
  with_server(() => {
    leave_baba_idle()
    wait_until(drill_start() + 79s)
    expect shown_pauses() == "- - - -"

    wait_until(drill_start() + 85s)
    expect shown_pauses() == "- overdue - -" and shown_tree() == "reached reached reached 1"
    expect due_times() is [some(140..=144), none, none, none]
    expect admin().get("/drills/1/callers/2/calls").body == `{"items":[],"paused":"overdue"}`
  })
}

test "with no request at all, a call passes from one idle caller to the next, and to the door" {
  with_server(() => {
    leave_baba_idle()
    wait_until(drill_start() + 220s)
    expect shown_pauses() == "overdue overdue overdue -"
    expect shown_tree() == "reached reached reached no_caller"
    expect listed(admin().get("/drills/1/reports")) == [1, 2, 2, 3]
  })
}

test "callers who fall due while the service is stopped are paused together" {
  with_server(() => {
    start_small_drill(call_seconds: 60)
    wait_until(drill_start() + 20s)
    _ = call(admin(), 1, 2, "safe")
    wait_until(drill_start() + 30s)
    kill()
    wait(70s)
    start([])

    wait_until(drill_start() + 105s)
    expect shown_pauses() == "overdue overdue - -"
    expect shown_tree() == "reached reached no_caller no_caller"
    for refused in [call(admin(), 1, 4, "needs_help"), call(admin(), 2, 3, "needs_help")] {
      expect refused.status() == 409 and refused.text_at("code") == "not_your_call"
    }

    expect pause(admin(), 2).text_at("paused") == "overdue"
    wait_until(drill_start() + 110s)
    expect resume(admin(), 2).status() == 200
    expect shown_tree() == "reached reached 2 2" and due_times() == [none, 170, none, none]
  })
}

test "a caller who falls due while the database is away is paused once it's back" {
  with_server(() => {
    start_small_drill(call_seconds: 5)
    set_peer("sql", :down)
    wait(60s)
    set_peer("sql", :ok)
    wait(5s)
    expect shown_pauses() == "overdue - - -"
  })
}

test "nobody is paused once the drill has ended" {
  with_server(() => {
    start_small_drill(call_seconds: 2)
    expect admin().post("/drills/1/end", "").status() == 200
    wait_until(drill_start() + 8s)
    expect shown_pauses() == "- - - -"
  })
}
