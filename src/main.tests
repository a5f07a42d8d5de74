// These tests run the real server beside an empty database, on a simulated network and clock.
import json
import keys { KeyChecks }
import tasks
import server/db { Db }
import server/scenarios { Reply, TestClient, kill, set_peer, start, wait }
import server/test_db
import ./tree { Outcome }
import ./scenes/scene {
  Home, add_block, add_calling_leader, add_household, add_leader, add_resident, admin, ask_to_start,
  call, correct, drill_start, due_times, keyed, knock, listed, pause, resume, scene_time,
  set_deadline, shown_callers, shown_pauses, shown_tree, start_drill, start_pair,
  start_sample_drill, start_small_drill, wait_until, with_server, with_token,
}

with scenarios
with Keys, KeyChecks = scene.fake_keys()

// ## Deadlines

test "a drill may have a deadline of a whole number of seconds, up to a day" {
  with_server(() => {
    _ = add_household(Home { name: "Sato", block_id: add_block("North") })
    body = `{"name":"a","confirmed_safe":[1],"call_seconds":N}`
    for value in ["0", "-1", "86401", "1.5", `"60"`, "true"] {
      expect admin().post("/drills", body.replace("N", value)).status() == 400
    }

    for at, value in ["1", "86400"] {
      expect admin().post("/drills", body.replace("N", value)).json_at("call_seconds") == value
      expect admin().get("/drills/{at + 1}").json_at("drill.call_seconds") == value
      expect admin().post("/drills/{at + 1}/end", "").json_at("call_seconds") == value
    }

    without = admin().post("/drills", body.replace("N", "null"))
    expect without.status() == 201 and not without.contains("call_seconds")
  })
}

// Abe makes both calls, and Baba never calls Doi.
fn leave_baba_idle() {
  start_small_drill(call_seconds: 60)
  abe = add_resident("abe", 1)
  expect due_times() == [60, none, none, none]
  for elapsed in [20s, 30s] {
    wait_until(drill_start() + elapsed)
    expect call(abe, 1, 2, "safe").status() == 200
    expect due_times() == [80, 80, none, none]
  }

  wait_until(drill_start() + 40s)
  expect call(abe, 1, 3, "safe").status() == 200
  expect due_times() == [none, 80, none, none]
}

test "a caller sees when they're due, until they have no call to make or the drill ends" {
  with_server(() => {
    leave_baba_idle()
    expect add_resident("baba", 2).get("/drills/1/callers/2/calls").text_at("due_at")
      == admin().get("/drills/1/households").text_at("items.1.due_at")
    expect not admin().get("/drills/1/callers/1/calls").contains("due_at")

    _ = admin().post("/drills/1/end", "")
    expect due_times() == [none, none, none, none]
  })
}

test "a correction doesn't restart a clock, and nor does being handed another call" {
  with_server(() => {
    start_small_drill(call_seconds: 60)
    wait_until(drill_start() + 10s)
    correct(1, `{"max_calls":4}`)
    _ = add_household(Home { name: "Endo" })
    _ = pause(admin(), 2)
    expect shown_tree() == "reached 1 1 1 1" and due_times() == [60, none, none, none, none]
  })
}

test "an organizer changes the deadline, which starts the clocks afresh, and then removes it" {
  with_server(() => {
    start_small_drill(call_seconds: 60)
    north = add_leader("north", 1)
    wait_until(drill_start() + 30s)
    _ = knock(north, 2, "no_answer")
    expect shown_tree() == "reached no_answer 1 1" and due_times() == [60, none, none, none]

    wait_until(drill_start() + 40s)
    changed = set_deadline(admin(), "120")
    expect changed.int_at("call_seconds") == 120
    expect changed.body == admin().get("/drills/1").json_at("drill")
    for value in ["0", "86401", "1.5"] { expect set_deadline(admin(), value).status() == 400 }
    expect set_deadline(north, "90").status() == 403
    expect due_times() == [160, none, none, none]

    wait_until(drill_start() + 50s)
    removed = set_deadline(admin(), "null")
    expect removed.status() == 200 and not removed.contains("call_seconds")
    wait_until(drill_start() + 200s)
    expect shown_pauses() == "- - - -" and due_times() == [none, none, none, none]
  })
}

test "a deadline can be added to an open drill, and setting it again changes nothing" {
  with_server(() => {
    start_small_drill()
    _ = pause(admin(), 3)
    wait_until(drill_start() + 5s)
    expect set_deadline(admin(), "60").status() == 200

    wait_until(drill_start() + 10s)
    expect set_deadline(admin(), "60").status() == 200
    expect admin().patch("/drills/1", "\{}").int_at("call_seconds") == 60
    expect admin().patch("/drills/1", `{"name":"March"}`).status() == 400
    expect due_times() == [65, none, none, none] and shown_pauses() == "- - asked -"

    expect admin().patch("/drills/2", `{"call_seconds":60}`).status() == 404
    _ = admin().post("/drills/1/end", "")
    refused = set_deadline(admin(), "90")
    expect refused.status() == 409 and refused.text_at("code") == "drill_ended"
  })
}

test "a caller whose time runs out is paused, and the next one's clock starts" {
  with_server(() => {
    leave_baba_idle()
    wait_until(drill_start() + 79s)
    expect shown_pauses() == "- - - -"

    wait_until(drill_start() + 85s)
    expect shown_pauses() == "- overdue - -" and shown_tree() == "reached reached reached 1"
    expect due_times() is [some(140..=144), none, none, none]
    expect admin().get("/drills/1/callers/2/calls").body == `{"items":[],"paused":"overdue"}`
  })
}

test "with no request at all, a call passes from one idle caller to the next, and to the door" {
  with_server(() => {
    leave_baba_idle()
    wait_until(drill_start() + 220s)
    expect shown_pauses() == "overdue overdue overdue -"
    expect shown_tree() == "reached reached reached no_caller"
    expect listed(admin().get("/drills/1/reports")) == [1, 2, 2, 3]
  })
}

test "callers who fall due while the service is stopped are paused together" {
  with_server(() => {
    start_small_drill(call_seconds: 60)
    wait_until(drill_start() + 20s)
    _ = call(admin(), 1, 2, "safe")
    wait_until(drill_start() + 30s)
    kill()
    wait(70s)
    start([])

    wait_until(drill_start() + 105s)
    expect shown_pauses() == "overdue overdue - -"
    expect shown_tree() == "reached reached no_caller no_caller"
    for refused in [call(admin(), 1, 4, "needs_help"), call(admin(), 2, 3, "needs_help")] {
      expect refused.status() == 409 and refused.text_at("code") == "not_your_call"
    }

    expect pause(admin(), 2).text_at("paused") == "overdue"
    wait_until(drill_start() + 110s)
    expect resume(admin(), 2).status() == 200
    expect shown_tree() == "reached reached 2 2" and due_times() == [none, 170, none, none]
  })
}

test "a caller who falls due while the database is away is paused once it's back" {
  with_server(() => {
    start_small_drill(call_seconds: 5)
    set_peer("sql", :down)
    wait(60s)
    set_peer("sql", :ok)
    wait(5s)
    expect shown_pauses() == "overdue - - -"
  })
}

test "nobody is paused once the drill has ended" {
  with_server(() => {
    start_small_drill(call_seconds: 2)
    expect admin().post("/drills/1/end", "").status() == 200
    wait_until(drill_start() + 8s)
    expect shown_pauses() == "- - - -"
  })
}

// ## Deadlines on a busy service
// A slow database stands in for a full register. slow/busy_deadlines.py has the real size.

fn slow_down_database(delay: Duration) { set_peer("sql", :slow(delay)) }

// Starts a drill in which each of this many households is reached, and all are due at once. Each
// household n of those is to call n + `callers`, with whom nobody else can talk. Returns that time.
fn start_callers(callers: Int) -> Moment {
  _ = add_block("North")
  languages = List.filled_by(callers, at => "z{Char(u8(97 + at))}")
  for max_calls in [1, 0] {
    for language in languages {
      _ = add_household(Home { name: "Sato", languages: [language], max_calls })
    }
  }

  start_drill(List.filled_by(callers, at => at + 1), call_seconds: 20)
  drill_start() + 20s
}

test "reports that arrive in time are taken, however long they wait" {
  with_server(() => {
    due = start_callers(12)
    slow_down_database(100ms)
    wait_until(due - 1s)
    statuses = tasks.map_index(12, at => call(admin(), at + 1, at + 13, "safe").status())
    expect statuses == List.filled(12, 200) and scene_time() > due + 1s
    expect not shown_pauses().contains("overdue") and not shown_tree().contains("no_caller")
  })
}

test "a report that's in line is taken even if its client hangs up, but not if its token is revoked" {
  with_server(() => {
    due = start_callers(12)
    (leaver, thief) = (add_resident("leaver", 11), add_resident("thief", 12))
    slow_down_database(100ms)
    wait_until(due - 3s)
    (_, left, (revoked, _)) = tasks.all(
      () => tasks.map_index(10, at => call(admin(), at + 1, at + 13, "safe").status()),
      () => {
        wait_until(due - 2s)
        call(leaver.with_timeout(1s), 11, 23, "safe").end is not :status(_)
      },
      () => {
        wait_until(due - 2s)
        tasks.all(
          () => call(thief, 12, 24, "safe").status(),
          () => {
            wait_until(due - 1s)
            expect admin().delete("/accounts/3").status() == 204
          },
        )
      },
    )

    wait(5s)
    expect left and revoked == 401
    expect shown_tree() == "reached ".repeat(23) + "no_caller"
  })
}

test "a report that waits too long gets 503, and runs again with its key" {
  with_server(() => {
    _ = start_pair()
    slow_down_database(500ms)
    statuses = tasks.map_index(30, at => knock(keyed(admin(), "k{at}"), 2, "safe").status())
    expect statuses.has(503) and statuses.all(status => status is 200 | 503)

    set_peer("sql", :ok)
    expect listed(admin().get("/drills/1/reports")).size
      == 1 + statuses.count(status => status == 200)
    for at in 0..30 {
      expect knock(keyed(admin(), "k{at}"), 2, "safe").status() == 200
    }

    expect listed(admin().get("/drills/1/reports")).size == 31
  })
}

test "a report that arrives in time is taken, though its token can't be looked up until later" {
  with_server(() => {
    due = start_callers(2)
    sato = add_resident("sato", 2)
    wait_until(due - 2s)
    (_, status) = tasks.all(
      () => with db.Pool = db.new_pool(), Db = test_db.of_scene() {
        db.transaction_no_retry(tx => {
          _ = tx.execute_and_count("lock table account")
          for _ in 0..8 {
            _ = tasks.sleep(1s)
            _ = tx.one<Int>("select 1")
          }
        })
      },
      () => {
        wait_until(due - 1s)
        call(sato, 2, 4, "safe").status()
      },
    )

    wait(5s)
    expect status == 200 and shown_pauses() == "overdue - - -"
  })
}

// It reads the table, since a request would have to wait for the slow database.
fn is_overdue(id: Int) -> Bool {
  test_db.rows("select household_id from entry where paused = 'overdue'").has([some("{id}")])
}

// Sends again as soon as it's answered, until `end`, and returns the statuses that it got.
fn keep_sending(end: Moment, send: fn(Int) -> Reply) -> List<Int> {
  var statuses = List<Int>()
  while scene_time() < end { statuses.push(send(statuses.size).status()) }
  statuses
}

test "refused reports don't hold off a time-out" {
  (connections, has_keys) = (each(4, 100), each(false, true))
  set_time_limit(120s)
  with_server(() => {
    due = start_callers(1)
    resident = add_resident("ito", 2)
    slow_down_database(30ms)
    wait_until(due + 10ms)
    (statuses, is_paused) = tasks.all(
      () => tasks.map_index(connections, connection => keep_sending(due + 5s, count => {
        call(
          if has_keys { keyed(resident, "{connection}-{count}") } else { resident },
          2,
          1,
          "safe",
        )
      })),
      () => {
        wait_until(due + 5s)
        is_overdue(1)
      },
    )

    expect is_paused and listed(admin().get("/drills/1/door-knocks")) == [2]
    expect statuses.all(sent => sent.all(status => status == 409))
  })
}

// Each of these times is in quarters of a second after the callers are due.
type Quarters = Int where -8 <= it <= 4
type Connections = Int where 1 <= it <= 12
type Traffic = refused | refused_with_key | forbidden | stranger | knock | resume | read | slow_body
data Load { traffic: Traffic, from: Quarters, connections: Connections }
type Loads = List<Load> where it.size <= 3
type Reporters = List<(Quarters, Outcome)> where it.size <= 6

// None of these moves a call or a clock. The resident has no calls to make.
fn Traffic.send(self, resident: TestClient, own_id: Int, key: Str) -> Reply {
  match self {
    :refused => call(resident, own_id, 1, "safe")
    :refused_with_key => call(keyed(resident, key), own_id, 1, "safe")
    :forbidden => pause(resident, 1)
    :stranger => pause(with_token("eve", "a guess that's long enough"), 1)
    :knock => knock(admin(), 1, "safe")
    :resume => resume(resident, own_id)
    :read => admin().get("/drills/1/door-knocks")
    :slow_body => call(resident.with_slow_body(10s), own_id, 1, "safe")
  }
}

// Returns when the last of its requests that had arrived by `due` was answered.
fn Load.run(self, resident: TestClient, own_id: Int, due: Moment) -> Moment {
  wait_until(due + 250ms * @from)
  answered = tasks.map_index(@connections, connection => {
    var last = due
    while scene_time() < due + 6s {
      is_in_time = scene_time() <= due and @traffic != :slow_body
      reply = @traffic.send(resident, own_id, "{connection}-{scene_time().ms()}")
      expect reply.status() < 500
      if is_in_time { last = max(last, scene_time()) }
      _ = tasks.sleep(500ms)
    }

    last
  })

  answered.max() else due
}

// Household 1 is idle. The other callers report at the times that are drawn.
test "under any load, a report in time is taken, and a time-out waits only for what came before" (
  reporters: Reporters,
  loads: Loads,
) {
  set_time_limit(5m)
  with_server(() => {
    callers = reporters.size + 1
    due = start_callers(callers)
    resident = add_resident("ito", callers + 1)
    wait_until(due - 3s)
    slow_down_database(80ms)
    (reported, loaded, paused_at) = tasks.all(
      () => tasks.map_index(reporters.size, at => {
        (quarters, outcome) = reporters[at]
        wait_until(due + 250ms * quarters)
        status = call(admin(), at + 2, at + 2 + callers, outcome.name).status()
        is_paused = is_overdue(at + 2)
        expect quarters >= 0 or not is_paused

        // A paused caller may still ask for help.
        expect status == if is_paused and outcome != :needs_help { 409 } else { 200 }
        if quarters <= 0 { scene_time() } else { due }
      }),
      () => tasks.map(loads, load => load.run(resident, callers + 1, due)),
      () => {
        while not is_overdue(1) and scene_time() < due + 60s { _ = tasks.sleep(250ms) }
        scene_time()
      },
    )

    expect due <= paused_at <= max(due, (reported + loaded).max() else due) + 5s
  })
}

// ## A household's caller

test "each row has its caller's name and phone, however the list is paged" {
  with_server(() => {
    start_small_drill()
    rows = [
      `{"household_id":1,"name":"Abe","status":"reached","calls":2}`,
      `{"household_id":2,"name":"Baba","status":"assigned","caller_id":1,"caller":{"name":"Abe","phone":"03-0000-0001"},"calls":1}`,
      `{"household_id":3,"name":"Chiba","status":"assigned","caller_id":1,"caller":{"name":"Abe","phone":"03-0000-0001"},"calls":0}`,
      `{"household_id":4,"name":"Doi","status":"assigned","caller_id":2,"caller":{"name":"Baba","phone":"03-0000-0002"},"calls":0}`,
    ]

    for reader in [admin(), add_leader("north", 1)] {
      expect reader.get("/drills/1/households").json_at("items") == "[{rows.join(",")}]"

      var after = ""
      for row in rows {
        page = reader.get("/drills/1/households?limit=1&after={after}")
        expect page.json_at("items") == "[{row}]"
        after = json.parse(page.body).at("next").opt_text() else ""
      }

      expect after == ""
    }
  })
}

test "a caller is shown once the call is made, and a hand-over shows at once" {
  with_server(() => {
    start_small_drill()
    expect call(admin(), 1, 2, "no_answer").status() == 200
    expect shown_callers(admin().get("/drills/1/households")) == "- Abe Abe Abe"
    expect admin().get("/drills/1/door-knocks").json_at("items")
      == `[{"household_id":2,"name":"Baba","block_id":1,"address":"1-2-3","phone":"03-0000-0002","languages":["ja"],"needs_assistance":false,"status":"no_answer","caller":{"name":"Abe","phone":"03-0000-0001"}}]`

    expect knock(add_leader("north", 1), 2, "safe").status() == 200
    expect shown_callers(admin().get("/drills/1/households")) == "- Abe Abe Abe"
  })
}

test "a caller who has paused isn't shown until they get a call back" {
  with_server(() => {
    start_small_drill()
    expect pause(admin(), 1).status() == 200
    expect listed(admin().get("/drills/1/door-knocks")) == [2, 3, 4]
    for list in ["households", "door-knocks"] {
      expect not admin().get("/drills/1/{list}").body.contains(`"caller"`)
    }

    expect resume(admin(), 1).status() == 200
    expect shown_callers(admin().get("/drills/1/households")) == "- Abe Abe Abe"
  })
}

test "a door knock has the caller who heard the request for help, and no former caller" {
  with_server(() => {
    start_small_drill()
    leader = add_leader("north", 1)
    expect knock(leader, 3, "no_answer").status() == 200
    expect call(admin(), 1, 2, "safe").status() == 200
    expect call(admin(), 2, 4, "needs_help").status() == 200

    knocks = leader.get("/drills/1/door-knocks")
    expect listed(knocks) == [4, 3] and shown_callers(knocks) == "Baba -"
    expect knocks.json_at("items.0.caller") == `{"name":"Baba","phone":"03-0000-0002"}`
  })
}

test "an ended drill shows a caller until they're removed from the register" {
  with_server(() => {
    start_small_drill()
    expect call(admin(), 1, 2, "safe").status() == 200
    expect call(admin(), 2, 4, "no_answer").status() == 200
    expect admin().post("/drills/1/end", "").status() == 200
    before = admin().get("/drills/1/door-knocks")
    expect listed(before) == [4, 3] and shown_callers(before) == "Baba -"

    expect admin().delete("/households/2").status() == 204
    after = admin().get("/drills/1/door-knocks")
    expect listed(after) == [4, 3] and not after.body.contains(`"caller"`)
    rows = admin().get("/drills/1/households")
    expect rows.json_at("items.3")
      == `{"household_id":4,"name":"Doi","status":"no_answer","caller_id":2,"calls":0}`
    expect rows.json_at("items.1")
      == `{"household_id":2,"status":"reached","caller_id":1,"caller":{"name":"Abe","phone":"03-0000-0001"},"calls":1}`
  })
}

test "a correction to a caller shows at once, and a caller's own list has no new field" {
  with_server(() => {
    start_small_drill()
    corrected = `{"name":"馬場 花子","phone":"090-0000-0002"}`
    correct(2, corrected)
    expect admin().get("/drills/1/households").json_at("items.3.caller") == corrected
    expect add_resident("abe", 1).get("/drills/1/callers/1/calls").json_at("items.0")
      == `{"household_id":2,"name":"馬場 花子","phone":"090-0000-0002","languages":["ja"],"status":"assigned"}`
  })
}

test "a leader is shown a caller only while that caller lives in their block" {
  with_server(() => {
    start_sample_drill()
    (north, south) = (add_leader("north", 1), add_leader("south", 2))
    expect shown_callers(admin().get("/drills/1/households")) == "- Abe Abe Baba Chiba Doi Doi -"
    expect shown_callers(north.get("/drills/1/households")) == "- Abe Baba Doi Doi"
    expect shown_callers(south.get("/drills/1/households")) == "- Chiba -"

    // Abe moves south.
    correct(1, `{"block_id":2}`)
    expect shown_callers(north.get("/drills/1/households")) == "- Baba Doi Doi"
    expect shown_callers(south.get("/drills/1/households")) == "- Abe Chiba -"

    // Abe reports on one household in each block.
    for id in [2, 3] { _ = call(admin(), 1, id, "needs_help") }
    expect shown_callers(admin().get("/drills/1/door-knocks?block_id=1")) == "Abe - - -"
    expect shown_callers(north.get("/drills/1/door-knocks")) == "- - - -"
    expect shown_callers(south.get("/drills/1/door-knocks")) == "Abe -"
  })
}

test "a leader is shown a caller from another block while it's on their own list of calls" {
  with_server(() => {
    start_sample_drill()

    // Abe leads the north, and calls Chiba in the south, who calls Endo in the north.
    correct(5, `{"block_id":1}`)
    (abe, baba) = (add_calling_leader("abe", 1, 1), add_calling_leader("baba", 1, 2))
    expect call(admin(), 3, 5, "no_answer").status() == 200
    expect shown_callers(abe.get("/drills/1/households")) == "- Abe Baba Chiba Doi Doi"
    expect shown_callers(baba.get("/drills/1/households")) == "- Abe Baba - Doi Doi"

    // Abe's list closes with the drill, though the call to Chiba stays on record.
    expect call(abe, 1, 3, "safe").status() == 200
    expect admin().post("/drills/1/end", "").status() == 200
    expect shown_callers(admin().get("/drills/1/households")) == "- - Abe - Chiba - - -"
    expect shown_callers(abe.get("/drills/1/households")) == "- - - - - -"
  })
}

// ## Random drills
// The model knows only the register and what was said. It learns who calls whom as residents do.

type Few = Int where 0 <= it <= 3
data Resident { max_calls: Few, speaks_pt: Bool, lives_south: Bool, needs_assistance: Bool }

type Action =
  | phone(pick: u8, said: Outcome)
  | visit(pick: u8, said: Outcome)
  | move_block(pick: u8)
  | change_assistance(pick: u8)
  | change_details(pick: u8)
  | register(Resident)

type Actions = List<Action> where it.size <= 8

// Each is keyed by the household's id. `callers` has only the calls that are still to be made.
data Model {
  homes: Map<Int, Home> = Map(),
  said: Map<Int, Outcome> = Map(),
  callers: Map<Int, Int> = Map(),
}

fn Model.register(edit self, resident: Resident) {
  home = Home {
    name: "Sato {@homes.size + 1}",
    phone: "03-{@homes.size + 1}",
    block_id: if resident.lives_south { 2 } else { 1 },
    languages: if resident.speaks_pt { ["pt"] } else { ["ja"] },
    max_calls: resident.max_calls,
    needs_assistance: resident.needs_assistance,
  }

  @homes[add_household(home)] = home
}

fn Model.hear(edit self, id: Int, said: Outcome) {
  if not (said == :no_answer and @said.get(id) == :needs_help) { @said[id] = said }
}

fn Model.picked(self, pick: u8) -> Int { 1 + Int(pick) % @homes.size }

fn Model.act(edit self, action: Action, leaders: [TestClient]) {
  match action {
    :phone(pick, said) => if not @callers.is_empty() {
      id = @callers.keys()[Int(pick) % @callers.size]
      expect call(admin(), @callers[id], id, said.name).status() == 200
      @hear(id, said)
    }
    :visit(pick, said) => {
      id = @picked(pick)
      expect knock(leaders[@homes[id].block_id - 1], id, said.name).status() == 200
      @hear(id, said)
    }
    :move_block(pick) => {
      id = @picked(pick)
      @homes[id].block_id = 3 - @homes[id].block_id
      expect admin().patch("/households/{id}", json.encode(@homes[id])).status() == 200
    }
    :change_assistance(pick) => {
      id = @picked(pick)
      @homes[id].needs_assistance = not @homes[id].needs_assistance
      expect admin().patch("/households/{id}", json.encode(@homes[id])).status() == 200
    }
    :change_details(pick) => {
      id = @picked(pick)
      @homes[id].name += "'"
      @homes[id].phone += "-0"
      expect admin().patch("/households/{id}", json.encode(@homes[id])).status() == 200
    }
    :register(resident) => @register(resident)
  }
}

// Reads every household's list of calls, and returns who is to call whom.
fn Model.read_callers(self) -> Map<Int, Int> {
  var callers = Map<Int, Int>()
  for caller_id, caller in @homes {
    calls = admin().get("/drills/1/callers/{caller_id}/calls")
    expect listed(calls).size <= caller.max_calls
    for at, id in listed(calls) {
      if calls.text_at("items.{at}.status") != "assigned" { continue }
      expect not callers.has(id) and not @said.has(id) and @homes[id].languages == caller.languages
      callers[id] = caller_id
    }
  }

  callers
}

fn Model.knocks_in(self, block_id: Int) -> List<Int> {
  @homes.keys()
    .filter(
      id => @homes[id].block_id == block_id and @said.get(id) != :safe and not @callers.has(id)
    )
    .sorted_by(
      id => (@said.get(id) != :needs_help, not @homes[id].needs_assistance, not @said.has(id))
    )
}

// Each of the reader's two lists shows the caller that `caller_id` names, if they may see it.
fn Model.check_callers(self, reader: TestClient, may_see: fn(Int) -> Bool) {
  var caller_ids = Map<Int, Int?>()
  for list in ["households", "door-knocks"] {
    reply = json.parse(reader.get("/drills/1/{list}").body)
    for item in reply.at("items").items() {
      id = item.at("household_id").int()
      if list == "households" { caller_ids[id] = item.at("caller_id").opt_int() }

      shown = (item.at("caller").at("name").opt_text(), item.at("caller").at("phone").opt_text())
      if caller_ids[id] is some(caller_id) and may_see(caller_id) {
        expect shown.0 == @homes[caller_id].name and shown.1 == @homes[caller_id].phone
      } else {
        expect shown.0 is none and shown.1 is none
      }
    }
  }
}

// The leader of block n also makes the calls of household n, wherever that lives.
fn Model.check_lists(self, leaders: [TestClient]) {
  @check_callers(admin(), _ => true)
  for at, leader in leaders {
    expect listed(leader.get("/drills/1/door-knocks")) == @knocks_in(at + 1)

    calls = leader.get("/drills/1/callers/{at + 1}/calls")
    own_calls: List<Int> = if calls.contains("drill_ended") { [] } else { listed(calls) }
    @check_callers(leader, id => @homes[id].block_id == at + 1 or own_calls.has(id))
  }
}

test "a leader's list has all of their block who are neither safe nor waiting for a call" (
  residents: [Resident; 6],
  actions: Actions,
) {
  set_time_limit(120s)
  with_server(() => {
    blocks = ["north", "south"].map(name => add_block(name))
    var model = Model {}
    model.register(Resident {
      max_calls: 3,
      speaks_pt: false,
      lives_south: false,
      needs_assistance: false,
    })

    for resident in residents { model.register(resident) }
    leaders = blocks.map(id => add_calling_leader("leader {id}", id, id))
    start_drill()
    model.said[1] = :safe
    model.callers = model.read_callers()
    model.check_lists(leaders)

    for action in actions {
      model.act(action, leaders)
      callers = model.read_callers()
      for id, caller_id in callers {
        expect model.callers.get(id) == caller_id or model.said.get(caller_id) == :safe
      }

      model.callers = callers
      model.check_lists(leaders)
    }

    expect admin().post("/drills/1/end", "").status() == 200
    model.callers.clear()
    model.check_lists(leaders)
  })
}

// ## Races and failures

test "two branches that are stranded at once don't both take the last free call" {
  with_server(() => {
    _ = add_block("North")
    for max_calls in [3, 1, 1, 0, 0] { _ = add_household(Home { name: "Sato", max_calls }) }
    start_drill()
    expect shown_tree() == "reached 1 1 2 3"

    statuses = simulate(only: [], () => {
      tasks.map_index(2, at => call(admin(), 1, 2 + at, "no_answer").status())
    })

    expect statuses == [200, 200]
    expect shown_tree() is "reached no_answer no_answer 1 no_caller"
      | "reached no_answer no_answer no_caller 1"
  })
}

test "if a request for help races a knock that finds them safe, the last in the log stands" {
  with_server(() => {
    _ = add_block("North")
    for max_calls in [1, 0] { _ = add_household(Home { name: "Sato", max_calls }) }
    start_drill()

    // The second request changes no entry, so only the log shows that the two reports overlap.
    _ = call(admin(), 1, 2, "needs_help")
    statuses = simulate(only: [], () => {
      tasks.map_index(2, at => {
        reply = if at == 0 { call(admin(), 1, 2, "needs_help") } else { knock(admin(), 2, "safe") }
        reply.status()
      })
    })

    expect statuses == [200, 200]
    is_safe = admin().get("/drills/1/reports").text_at("items.3.outcome") == "safe"
    expect shown_tree() == if is_safe { "reached reached" } else { "reached needs_help" }
  })
}

test "if a lower limit races the call that it would shed, just one of them is taken" {
  with_server(() => {
    start_small_drill()
    statuses = simulate(only: [], () => {
      tasks.all(
        () => admin().patch("/households/2", `{"max_calls":0}`).status(),
        () => call(admin(), 2, 4, "safe").status(),
      )
    })

    is_shed = admin().get("/households/2").int_at("max_calls") == 0
    expect statuses == if is_shed { (200, 409) } else { (409, 200) }
    expect shown_tree() == if is_shed { "reached 1 1 1" } else { "reached 1 1 reached" }
  })
}

test "two callers who pause at once don't leave their calls with each other" {
  with_server(() => {
    start_small_drill()
    _ = call(admin(), 1, 2, "safe")
    statuses = simulate(only: [], () => tasks.map_index(2, at => pause(admin(), 1 + at).status()))
    expect statuses == [200, 200] and shown_tree() == "reached reached no_caller no_caller"
  })
}

// The pause comes half a second to a second late, so these come before it, beside it and after it.
test "a late report is either taken and restarts the clock, or is refused after the pause" {
  late = each(0ms, 125ms, 250ms, 375ms, 500ms, 625ms, 750ms, 875ms, 1s, 1125ms)
  with_server(() => {
    start_small_drill(call_seconds: 10)
    wait_until(drill_start() + 10s)
    wait(late)
    status = simulate(only: [], () => call(admin(), 1, 3, "safe").status())
    wait(5s)
    expect (status, shown_pauses(), shown_tree()) is (200, "- - - -", "reached 1 reached 2")
      | (409, "overdue - - -", "reached no_caller no_caller no_caller")
  })
}

test "a request for help gets through as its call is being taken away" {
  (method, path, body) = each(
    ("POST", "/drills/1/callers/2/pause", ""),
    ("PATCH", "/households/4", `{"languages":["pt"]}`),
    ("POST", "/drills/1/callers/1/calls", `{"household_id":2,"outcome":"no_answer"}`),
  )
  with_server(() => {
    start_small_drill()
    statuses = simulate(only: [], () => {
      tasks.all(
        () => admin().call(method, path, body).status(),
        () => call(admin(), 2, 4, "needs_help").status(),
      )
    })

    expect statuses == (200, 200)
    knocks = admin().get("/drills/1/door-knocks")
    expect listed(knocks)[0] == 4 and knocks.text_at("items.0.status") == "needs_help"
  })
}

test "a household that's registered as a drill starts is in that drill" {
  with_server(() => {
    _ = add_household(Home { name: "Abe", block_id: add_block("North"), max_calls: 1 })
    statuses = simulate(only: [], () => {
      tasks.all(
        () => ask_to_start(admin(), [1]).status(),
        () => admin().post("/households", json.encode(Home { name: "Baba" })).status(),
      )
    })

    expect statuses == (201, 201)

    // A transaction that's run again uses up an id.
    expect shown_tree(admin().get("/drills").int_at("items.0.id")) == "reached 1"
  })
}

test "a report and its hand-over are saved together and once, whatever fails" {
  set_time_limit(5m)
  with_server(() => {
    start_sample_drill()
    abe = keyed(add_resident("abe", 1), "k")
    _ = simulate(() => call(abe, 1, 3, "no_answer"))

    kill()
    start([])
    handed_over = "reached 1 no_answer 2 1 4 4 no_caller"
    expect [handed_over, "reached 1 1 2 3 4 4 no_caller"].has(shown_tree())
    expect call(abe, 1, 3, "no_answer").status() == 200
    expect shown_tree() == handed_over
    expect listed(admin().get("/drills/1/reports")) == [1, 3]
  })
}

test "an overdue caller is paused and their calls are handed over together, whatever fails" {
  set_time_limit(5m)
  with_server(() => {
    start_small_drill()
    _ = call(admin(), 1, 3, "safe")
    _ = knock(admin(), 2, "safe")
    _ = pause(admin(), 3)
    _ = set_deadline(admin(), "1")
    simulate(() => wait(2100ms))

    kill()
    start([])
    wait(5s)
    expect shown_pauses() == "overdue overdue asked -"
    expect shown_tree() == "reached reached reached no_caller"
    expect listed(admin().get("/drills/1/reports")) == [1, 3, 2]
  })
}
