// Writes that come at the same time, and writes that are cut short.
import json
import keys { KeyChecks }
import tasks
import server/scenarios { kill, start, wait }
import ./scene {
  Home, add_block, add_household, add_resident, admin, ask_to_start, call, drill_start, keyed,
  knock, listed, pause, set_deadline, shown_pauses, shown_tree, start_drill, start_sample_drill,
  start_small_drill, wait_until, with_server,
}

with scenarios
with Keys, KeyChecks = scene.fake_keys()

test "two branches that are stranded at once don't both take the last free call" {
  with_server(() => {
    _ = add_block("North")
    for max_calls in [3, 1, 1, 0, 0] { _ = add_household(Home { name: "Sato", max_calls }) }
    start_drill()
    expect shown_tree() == "reached 1 1 2 3"

    statuses = simulate(only: [], () => {
      tasks.map_index(2, at => call(admin(), 1, 2 + at, "no_answer").status())
    })

    expect statuses == [200, 200]
    expect shown_tree() is "reached no_answer no_answer 1 no_caller"
      | "reached no_answer no_answer no_caller 1"
  })
}

test "if a request for help races a knock that finds them safe, the last in the log stands" {
  with_server(() => {
    _ = add_block("North")
    for max_calls in [1, 0] { _ = add_household(Home { name: "Sato", max_calls }) }
    start_drill()

    // The second request changes no entry, so only the log shows that the two reports overlap.
    _ = call(admin(), 1, 2, "needs_help")
    statuses = simulate(only: [], () => {
      tasks.map_index(2, at => {
        reply = if at == 0 { call(admin(), 1, 2, "needs_help") } else { knock(admin(), 2, "safe") }
        reply.status()
      })
    })

    expect statuses == [200, 200]
    is_safe = admin().get("/drills/1/reports").text_at("items.3.outcome") == "safe"
    expect shown_tree() == if is_safe { "reached reached" } else { "reached needs_help" }
  })
}

test "if a lower limit races the call that it would shed, just one of them is taken" {
  with_server(() => {
    start_small_drill()
    statuses = simulate(only: [], () => {
      tasks.all(
        () => admin().patch("/households/2", `{"max_calls":0}`).status(),
        () => call(admin(), 2, 4, "safe").status(),
      )
    })

    is_shed = admin().get("/households/2").int_at("max_calls") == 0
    expect statuses == if is_shed { (200, 409) } else { (409, 200) }
    expect shown_tree() == if is_shed { "reached 1 1 1" } else { "reached 1 1 reached" }
  })
}

test "two callers who pause at once don't leave their calls with each other" {
  with_server(() => {
    start_small_drill()
    _ = call(admin(), 1, 2, "safe")
    statuses = simulate(only: [], () => tasks.map_index(2, at => pause(admin(), 1 + at).status()))
    expect statuses == [200, 200] and shown_tree() == "reached reached no_caller no_caller"
  })
}

// The pause comes half a second to a second late, so these come before it, beside it and after it.
test "a late report is either taken and restarts the clock, or is refused after the pause" {
  late = each(0ms, 125ms, 250ms, 375ms, 500ms, 625ms, 750ms, 875ms, 1s, 1125ms)
  with_server(() => {
    start_small_drill(call_seconds: 10)
    wait_until(drill_start() + 10s)
    wait(late)
    status = simulate(only: [], () => call(admin(), 1, 3, "safe").status())
    wait(5s)
    expect (status, shown_pauses(), shown_tree()) is (200, "- - - -", "reached 1 reached 2")
      | (409, "overdue - - -", "reached no_caller no_caller no_caller")
  })
}

test "a request for help gets through as its call is being taken away" {
  (method, path, body) = each(
    ("POST", "/drills/1/callers/2/pause", ""),
    ("PATCH", "/households/4", `{"languages":["pt"]}`),
    ("POST", "/drills/1/callers/1/calls", `{"household_id":2,"outcome":"no_answer"}`),
  )
  with_server(() => {
    start_small_drill()
    statuses = simulate(only: [], () => {
      tasks.all(
        () => admin().call(method, path, body).status(),
        () => call(admin(), 2, 4, "needs_help").status(),
      )
    })

    expect statuses == (200, 200)
    knocks = admin().get("/drills/1/door-knocks")
    expect listed(knocks)[0] == 4 and knocks.text_at("items.0.status") == "needs_help"
  })
}

test "a household that's registered as a drill starts is in that drill" {
  with_server(() => {
    _ = add_household(Home { name: "Abe", block_id: add_block("North"), max_calls: 1 })
    statuses = simulate(only: [], () => {
      tasks.all(
        () => ask_to_start(admin(), [1]).status(),
        () => admin().post("/households", json.encode(Home { name: "Baba" })).status(),
      )
    })

    expect statuses == (201, 201)

    // A transaction that's run again uses up an id.
    expect shown_tree(admin().get("/drills").int_at("items.0.id")) == "reached 1"
  })
}

// ## Failures

test "a report and its hand-over are saved together and once, whatever fails" {
  set_time_limit(5m)
  with_server(() => {
    start_sample_drill()
    abe = keyed(add_resident("abe", 1), "k")
    _ = simulate(() => call(abe, 1, 3, "no_answer"))

    kill()
    start([])
    handed_over = "reached 1 no_answer 2 1 4 4 no_caller"
    expect [handed_over, "reached 1 1 2 3 4 4 no_caller"].has(shown_tree())
    expect call(abe, 1, 3, "no_answer").status() == 200
    expect shown_tree() == handed_over
    expect listed(admin().get("/drills/1/reports")) == [1, 3]
  })
}

test "an overdue caller is paused and their calls are handed over together, whatever fails" {
  set_time_limit(5m)
  with_server(() => {
    start_small_drill()
    _ = call(admin(), 1, 3, "safe")
    _ = knock(admin(), 2, "safe")
    _ = pause(admin(), 3)
    _ = set_deadline(admin(), "1")
    simulate(() => wait(2100ms))

    kill()
    start([])
    wait(5s)
    expect shown_pauses() == "overdue overdue asked -"
    expect shown_tree() == "reached reached reached no_caller"
    expect listed(admin().get("/drills/1/reports")) == [1, 3, 2]
  })
}
