// These tests run the real server beside an empty database, on a simulated network and clock.
import json
import keys { KeyChecks }
import tasks
import server/scenarios { TestClient, kill, start, wait }
import ./tree { Outcome }
import ./scenes/scene {
  Home, add_block, add_calling_leader, add_household, add_leader, add_resident, admin, ask_to_start,
  call, correct, drill_start, keyed, knock, listed, pause, resume, set_deadline, shown_callers,
  shown_pauses, shown_tree, start_drill, start_sample_drill, start_small_drill, wait_until,
  with_server,
}

with scenarios
with Keys, KeyChecks = scene.fake_keys()

// ## A household's caller

test "each row has its caller's name and phone, however the list is paged" {
  with_server(() => {
    start_small_drill()
    rows = [
      `{"household_id":1,"name":"Abe","status":"reached","calls":2}`,
      `{"household_id":2,"name":"Baba","status":"assigned","caller_id":1,"caller":{"name":"Abe","phone":"03-0000-0001"},"calls":1}`,
      `{"household_id":3,"name":"Chiba","status":"assigned","caller_id":1,"caller":{"name":"Abe","phone":"03-0000-0001"},"calls":0}`,
      `{"household_id":4,"name":"Doi","status":"assigned","caller_id":2,"caller":{"name":"Baba","phone":"03-0000-0002"},"calls":0}`,
    ]

    for reader in [admin(), add_leader("north", 1)] {
      expect reader.get("/drills/1/households").json_at("items") == "[{rows.join(",")}]"

      var after = ""
      for row in rows {
        page = reader.get("/drills/1/households?limit=1&after={after}")
        expect page.json_at("items") == "[{row}]"
        after = json.parse(page.body).at("next").opt_text() else ""
      }

      expect after == ""
    }
  })
}

test "a caller is shown once the call is made, and a hand-over shows at once" {
  with_server(() => {
    start_small_drill()
    expect call(admin(), 1, 2, "no_answer").status() == 200
    expect shown_callers(admin().get("/drills/1/households")) == "- Abe Abe Abe"
    expect admin().get("/drills/1/door-knocks").json_at("items")
      == `[{"household_id":2,"name":"Baba","block_id":1,"address":"1-2-3","phone":"03-0000-0002","languages":["ja"],"needs_assistance":false,"status":"no_answer","caller":{"name":"Abe","phone":"03-0000-0001"}}]`

    expect knock(add_leader("north", 1), 2, "safe").status() == 200
    expect shown_callers(admin().get("/drills/1/households")) == "- Abe Abe Abe"
  })
}

test "a caller who has paused isn't shown until they get a call back" {
  with_server(() => {
    start_small_drill()
    expect pause(admin(), 1).status() == 200
    expect listed(admin().get("/drills/1/door-knocks")) == [2, 3, 4]
    for list in ["households", "door-knocks"] {
      expect not admin().get("/drills/1/{list}").body.contains(`"caller"`)
    }

    expect resume(admin(), 1).status() == 200
    expect shown_callers(admin().get("/drills/1/households")) == "- Abe Abe Abe"
  })
}

test "a door knock has the caller who heard the request for help, and no former caller" {
  with_server(() => {
    start_small_drill()
    leader = add_leader("north", 1)
    expect knock(leader, 3, "no_answer").status() == 200
    expect call(admin(), 1, 2, "safe").status() == 200
    expect call(admin(), 2, 4, "needs_help").status() == 200

    knocks = leader.get("/drills/1/door-knocks")
    expect listed(knocks) == [4, 3] and shown_callers(knocks) == "Baba -"
    expect knocks.json_at("items.0.caller") == `{"name":"Baba","phone":"03-0000-0002"}`
  })
}

test "an ended drill shows a caller until they're removed from the register" {
  with_server(() => {
    start_small_drill()
    expect call(admin(), 1, 2, "safe").status() == 200
    expect call(admin(), 2, 4, "no_answer").status() == 200
    expect admin().post("/drills/1/end", "").status() == 200
    before = admin().get("/drills/1/door-knocks")
    expect listed(before) == [4, 3] and shown_callers(before) == "Baba -"

    expect admin().delete("/households/2").status() == 204
    after = admin().get("/drills/1/door-knocks")
    expect listed(after) == [4, 3] and not after.body.contains(`"caller"`)
    rows = admin().get("/drills/1/households")
    expect rows.json_at("items.3")
      == `{"household_id":4,"name":"Doi","status":"no_answer","caller_id":2,"calls":0}`
    expect rows.json_at("items.1")
      == `{"household_id":2,"status":"reached","caller_id":1,"caller":{"name":"Abe","phone":"03-0000-0001"},"calls":1}`
  })
}

test "a correction to a caller shows at once, and a caller's own list has no new field" {
  with_server(() => {
    start_small_drill()
    corrected = `{"name":"馬場 花子","phone":"090-0000-0002"}`
    correct(2, corrected)
    expect admin().get("/drills/1/households").json_at("items.3.caller") == corrected
    expect add_resident("abe", 1).get("/drills/1/callers/1/calls").json_at("items.0")
      == `{"household_id":2,"name":"馬場 花子","phone":"090-0000-0002","languages":["ja"],"status":"assigned"}`
  })
}

test "a leader is shown a caller only while that caller lives in their block" {
  with_server(() => {
    start_sample_drill()
    (north, south) = (add_leader("north", 1), add_leader("south", 2))
    expect shown_callers(admin().get("/drills/1/households")) == "- Abe Abe Baba Chiba Doi Doi -"
    expect shown_callers(north.get("/drills/1/households")) == "- Abe Baba Doi Doi"
    expect shown_callers(south.get("/drills/1/households")) == "- Chiba -"

    // Abe moves south.
    correct(1, `{"block_id":2}`)
    expect shown_callers(north.get("/drills/1/households")) == "- Baba Doi Doi"
    expect shown_callers(south.get("/drills/1/households")) == "- Abe Chiba -"

    // Abe reports on one household in each block.
    for id in [2, 3] { _ = call(admin(), 1, id, "needs_help") }
    expect shown_callers(admin().get("/drills/1/door-knocks?block_id=1")) == "Abe - - -"
    expect shown_callers(north.get("/drills/1/door-knocks")) == "- - - -"
    expect shown_callers(south.get("/drills/1/door-knocks")) == "Abe -"
  })
}

test "a leader is shown a caller from another block while it's on their own list of calls" {
  with_server(() => {
    start_sample_drill()

    // Abe leads the north, and calls Chiba in the south, who calls Endo in the north.
    correct(5, `{"block_id":1}`)
    (abe, baba) = (add_calling_leader("abe", 1, 1), add_calling_leader("baba", 1, 2))
    expect call(admin(), 3, 5, "no_answer").status() == 200
    expect shown_callers(abe.get("/drills/1/households")) == "- Abe Baba Chiba Doi Doi"
    expect shown_callers(baba.get("/drills/1/households")) == "- Abe Baba - Doi Doi"

    // Abe's list closes with the drill, though the call to Chiba stays on record.
    expect call(abe, 1, 3, "safe").status() == 200
    expect admin().post("/drills/1/end", "").status() == 200
    expect shown_callers(admin().get("/drills/1/households")) == "- - Abe - Chiba - - -"
    expect shown_callers(abe.get("/drills/1/households")) == "- - - - - -"
  })
}

// ## Random drills
// The model knows only the register and what was said. It learns who calls whom as residents do.

type Few = Int where 0 <= it <= 3
data Resident { max_calls: Few, speaks_pt: Bool, lives_south: Bool, needs_assistance: Bool }

type Action =
  | phone(pick: u8, said: Outcome)
  | visit(pick: u8, said: Outcome)
  | move_block(pick: u8)
  | change_assistance(pick: u8)
  | change_details(pick: u8)
  | register(Resident)

type Actions = List<Action> where it.size <= 8

// Each is keyed by the household's id. `callers` has only the calls that are still to be made.
data Model {
  homes: Map<Int, Home> = Map(),
  said: Map<Int, Outcome> = Map(),
  callers: Map<Int, Int> = Map(),
}

fn Model.register(edit self, resident: Resident) {
  home = Home {
    name: "Sato {@homes.size + 1}",
    phone: "03-{@homes.size + 1}",
    block_id: if resident.lives_south { 2 } else { 1 },
    languages: if resident.speaks_pt { ["pt"] } else { ["ja"] },
    max_calls: resident.max_calls,
    needs_assistance: resident.needs_assistance,
  }

  @homes[add_household(home)] = home
}

fn Model.hear(edit self, id: Int, said: Outcome) {
  if not (said == :no_answer and @said.get(id) == :needs_help) { @said[id] = said }
}

fn Model.picked(self, pick: u8) -> Int { 1 + Int(pick) % @homes.size }

fn Model.act(edit self, action: Action, leaders: [TestClient]) {
  match action {
    :phone(pick, said) => if not @callers.is_empty() {
      id = @callers.keys()[Int(pick) % @callers.size]
      expect call(admin(), @callers[id], id, said.name).status() == 200
      @hear(id, said)
    }
    :visit(pick, said) => {
      id = @picked(pick)
      expect knock(leaders[@homes[id].block_id - 1], id, said.name).status() == 200
      @hear(id, said)
    }
    :move_block(pick) => {
      id = @picked(pick)
      @homes[id].block_id = 3 - @homes[id].block_id
      expect admin().patch("/households/{id}", json.encode(@homes[id])).status() == 200
    }
    :change_assistance(pick) => {
      id = @picked(pick)
      @homes[id].needs_assistance = not @homes[id].needs_assistance
      expect admin().patch("/households/{id}", json.encode(@homes[id])).status() == 200
    }
    :change_details(pick) => {
      id = @picked(pick)
      @homes[id].name += "'"
      @homes[id].phone += "-0"
      expect admin().patch("/households/{id}", json.encode(@homes[id])).status() == 200
    }
    :register(resident) => @register(resident)
  }
}

// Reads every household's list of calls, and returns who is to call whom.
fn Model.read_callers(self) -> Map<Int, Int> {
  var callers = Map<Int, Int>()
  for caller_id, caller in @homes {
    calls = admin().get("/drills/1/callers/{caller_id}/calls")
    expect listed(calls).size <= caller.max_calls
    for at, id in listed(calls) {
      if calls.text_at("items.{at}.status") != "assigned" { continue }
      expect not callers.has(id) and not @said.has(id) and @homes[id].languages == caller.languages
      callers[id] = caller_id
    }
  }

  callers
}

fn Model.knocks_in(self, block_id: Int) -> List<Int> {
  @homes.keys()
    .filter(
      id => @homes[id].block_id == block_id and @said.get(id) != :safe and not @callers.has(id)
    )
    .sorted_by(
      id => (@said.get(id) != :needs_help, not @homes[id].needs_assistance, not @said.has(id))
    )
}

// Each of the reader's two lists shows the caller that `caller_id` names, if they may see it.
fn Model.check_callers(self, reader: TestClient, may_see: fn(Int) -> Bool) {
  var caller_ids = Map<Int, Int?>()
  for list in ["households", "door-knocks"] {
    reply = json.parse(reader.get("/drills/1/{list}").body)
    for item in reply.at("items").items() {
      id = item.at("household_id").int()
      if list == "households" { caller_ids[id] = item.at("caller_id").opt_int() }

      shown = (item.at("caller").at("name").opt_text(), item.at("caller").at("phone").opt_text())
      if caller_ids[id] is some(caller_id) and may_see(caller_id) {
        expect shown.0 == @homes[caller_id].name and shown.1 == @homes[caller_id].phone
      } else {
        expect shown.0 is none and shown.1 is none
      }
    }
  }
}

// The leader of block n also makes the calls of household n, wherever that lives.
fn Model.check_lists(self, leaders: [TestClient]) {
  @check_callers(admin(), _ => true)
  for at, leader in leaders {
    expect listed(leader.get("/drills/1/door-knocks")) == @knocks_in(at + 1)

    calls = leader.get("/drills/1/callers/{at + 1}/calls")
    own_calls: List<Int> = if calls.contains("drill_ended") { [] } else { listed(calls) }
    @check_callers(leader, id => @homes[id].block_id == at + 1 or own_calls.has(id))
  }
}

test "a leader's list has all of their block who are neither safe nor waiting for a call" (
  residents: [Resident; 6],
  actions: Actions,
) {
  set_time_limit(120s)
  with_server(() => {
    blocks = ["north", "south"].map(name => add_block(name))
    var model = Model {}
    model.register(Resident {
      max_calls: 3,
      speaks_pt: false,
      lives_south: false,
      needs_assistance: false,
    })

    for resident in residents { model.register(resident) }
    leaders = blocks.map(id => add_calling_leader("leader {id}", id, id))
    start_drill()
    model.said[1] = :safe
    model.callers = model.read_callers()
    model.check_lists(leaders)

    for action in actions {
      model.act(action, leaders)
      callers = model.read_callers()
      for id, caller_id in callers {
        expect model.callers.get(id) == caller_id or model.said.get(caller_id) == :safe
      }

      model.callers = callers
      model.check_lists(leaders)
    }

    expect admin().post("/drills/1/end", "").status() == 200
    model.callers.clear()
    model.check_lists(leaders)
  })
}

// ## Races and failures

test "two branches that are stranded at once don't both take the last free call" {
  with_server(() => {
    _ = add_block("North")
    for max_calls in [3, 1, 1, 0, 0] { _ = add_household(Home { name: "Sato", max_calls }) }
    start_drill()
    expect shown_tree() == "reached 1 1 2 3"

    statuses = simulate(only: [], () => {
      tasks.map_index(2, at => call(admin(), 1, 2 + at, "no_answer").status())
    })

    expect statuses == [200, 200]
    expect shown_tree() is "reached no_answer no_answer 1 no_caller"
      | "reached no_answer no_answer no_caller 1"
  })
}

test "if a request for help races a knock that finds them safe, the last in the log stands" {
  with_server(() => {
    _ = add_block("North")
    for max_calls in [1, 0] { _ = add_household(Home { name: "Sato", max_calls }) }
    start_drill()

    // The second request changes no entry, so only the log shows that the two reports overlap.
    _ = call(admin(), 1, 2, "needs_help")
    statuses = simulate(only: [], () => {
      tasks.map_index(2, at => {
        reply = if at == 0 { call(admin(), 1, 2, "needs_help") } else { knock(admin(), 2, "safe") }
        reply.status()
      })
    })

    expect statuses == [200, 200]
    is_safe = admin().get("/drills/1/reports").text_at("items.3.outcome") == "safe"
    expect shown_tree() == if is_safe { "reached reached" } else { "reached needs_help" }
  })
}

test "if a lower limit races the call that it would shed, just one of them is taken" {
  with_server(() => {
    start_small_drill()
    statuses = simulate(only: [], () => {
      tasks.all(
        () => admin().patch("/households/2", `{"max_calls":0}`).status(),
        () => call(admin(), 2, 4, "safe").status(),
      )
    })

    is_shed = admin().get("/households/2").int_at("max_calls") == 0
    expect statuses == if is_shed { (200, 409) } else { (409, 200) }
    expect shown_tree() == if is_shed { "reached 1 1 1" } else { "reached 1 1 reached" }
  })
}

test "two callers who pause at once don't leave their calls with each other" {
  with_server(() => {
    start_small_drill()
    _ = call(admin(), 1, 2, "safe")
    statuses = simulate(only: [], () => tasks.map_index(2, at => pause(admin(), 1 + at).status()))
    expect statuses == [200, 200] and shown_tree() == "reached reached no_caller no_caller"
  })
}

// The pause comes half a second to a second late, so these come before it, beside it and after it.
test "a late report is either taken and restarts the clock, or is refused after the pause" {
  late = each(0ms, 125ms, 250ms, 375ms, 500ms, 625ms, 750ms, 875ms, 1s, 1125ms)
  with_server(() => {
    start_small_drill(call_seconds: 10)
    wait_until(drill_start() + 10s)
    wait(late)
    status = simulate(only: [], () => call(admin(), 1, 3, "safe").status())
    wait(5s)
    expect (status, shown_pauses(), shown_tree()) is (200, "- - - -", "reached 1 reached 2")
      | (409, "overdue - - -", "reached no_caller no_caller no_caller")
  })
}

test "a request for help gets through as its call is being taken away" {
  (method, path, body) = each(
    ("POST", "/drills/1/callers/2/pause", ""),
    ("PATCH", "/households/4", `{"languages":["pt"]}`),
    ("POST", "/drills/1/callers/1/calls", `{"household_id":2,"outcome":"no_answer"}`),
  )
  with_server(() => {
    start_small_drill()
    statuses = simulate(only: [], () => {
      tasks.all(
        () => admin().call(method, path, body).status(),
        () => call(admin(), 2, 4, "needs_help").status(),
      )
    })

    expect statuses == (200, 200)
    knocks = admin().get("/drills/1/door-knocks")
    expect listed(knocks)[0] == 4 and knocks.text_at("items.0.status") == "needs_help"
  })
}

test "a household that's registered as a drill starts is in that drill" {
  with_server(() => {
    _ = add_household(Home { name: "Abe", block_id: add_block("North"), max_calls: 1 })
    statuses = simulate(only: [], () => {
      tasks.all(
        () => ask_to_start(admin(), [1]).status(),
        () => admin().post("/households", json.encode(Home { name: "Baba" })).status(),
      )
    })

    expect statuses == (201, 201)

    // A transaction that's run again uses up an id.
    expect shown_tree(admin().get("/drills").int_at("items.0.id")) == "reached 1"
  })
}

test "a report and its hand-over are saved together and once, whatever fails" {
  set_time_limit(5m)
  with_server(() => {
    start_sample_drill()
    abe = keyed(add_resident("abe", 1), "k")
    _ = simulate(() => call(abe, 1, 3, "no_answer"))

    kill()
    start([])
    handed_over = "reached 1 no_answer 2 1 4 4 no_caller"
    expect [handed_over, "reached 1 1 2 3 4 4 no_caller"].has(shown_tree())
    expect call(abe, 1, 3, "no_answer").status() == 200
    expect shown_tree() == handed_over
    expect listed(admin().get("/drills/1/reports")) == [1, 3]
  })
}

test "an overdue caller is paused and their calls are handed over together, whatever fails" {
  set_time_limit(5m)
  with_server(() => {
    start_small_drill()
    _ = call(admin(), 1, 3, "safe")
    _ = knock(admin(), 2, "safe")
    _ = pause(admin(), 3)
    _ = set_deadline(admin(), "1")
    simulate(() => wait(2100ms))

    kill()
    start([])
    wait(5s)
    expect shown_pauses() == "overdue overdue asked -"
    expect shown_tree() == "reached reached reached no_caller"
    expect listed(admin().get("/drills/1/reports")) == [1, 3, 2]
  })
}
