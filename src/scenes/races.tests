// Writes that come at the same time, and writes that are cut short.
import json
import keys { KeyChecks }
import tasks
import server/db { Db }
import server/row
import server/scenarios { Reply, TestClient, kill, main_host, start, wait }
import server/test_db
import ./scene {
  Home, add_block, add_household, add_resident, admin, ask_to_start, call, drill_start, keyed,
  knock, listed, pause, resume, set_deadline, shown_pauses, shown_tree, start_drill, start_pair,
  start_sample_drill, start_small_drill, wait_until, with_server,
}

with scenarios
with Keys, KeyChecks = scene.fake_keys()

// ## Races

// Each copy of the service takes its writes in turn. So on one copy a race only varies their order,
// and it takes two for their transactions to overlap and conflict.
type Copies = one | two

// Starts the second copy, if there's to be one, and points a client at it.
fn Copies.last_copy_for(self, client: TestClient) -> TestClient {
  if self == :one { return client }
  main_host().start_service("PORT=9000")
  client.with_port(9000)
}

// Has the admin send two requests at once, in many orders, and returns their statuses.
fn Copies.race(
  self,
  first: concurrent fn(TestClient) -> Reply,
  second: concurrent fn(TestClient) -> Reply,
) -> (Int, Int) {
  other = @last_copy_for(admin())
  simulate(only: [], () => tasks.all(() => first(admin()).status(), () => second(other).status()))
}

// Household 1 calls 2 and 3, who each have a branch. It has room to take over just one of those.
fn start_two_branches() {
  _ = add_block("North")
  for max_calls in [3, 1, 1, 0, 0] { _ = add_household(Home { name: "Sato", max_calls }) }
  start_drill()
  expect shown_tree() == "reached 1 1 2 3"
}

fn has_taken_one_branch() -> Bool {
  shown_tree() is "reached no_answer no_answer 1 no_caller"
    | "reached no_answer no_answer no_caller 1"
}

test "two branches that are stranded at once don't both take the last free call" {
  copies = each(Copies.all)
  with_server(() => {
    start_two_branches()
    statuses = copies.race(by => call(by, 1, 2, "no_answer"), by => call(by, 1, 3, "no_answer"))
    expect statuses == (200, 200) and has_taken_one_branch()
  })
}

// Lets the tree be read but not written for a second, and returns how many transactions then wait.
fn hold_up_saves() -> Int {
  with db.Pool = db.new_pool(), Db = test_db.of_scene() {
    db.transaction_no_retry(tx => {
      _ = tx.execute_and_count("lock table entry in share mode")
      _ = tasks.sleep(1s)
      row.required(tx.one<Int>("""
        select count(*) from pg_locks
        where not granted and relation = 'entry'::regclass
          and database = (select oid from pg_database where datname = current_database())
        """))
    })
  }
}

// This leaves nothing to chance, and fails if the two transactions ever stop overlapping.
test "two reports that have both read the tree before either saves it are both taken" {
  with_server(() => {
    start_two_branches()
    clients = [admin(), Copies.two.last_copy_for(admin())]
    (waiting, statuses) = tasks.all(hold_up_saves, () => {
      wait(500ms)
      tasks.map_index(2, at => call(clients[at], 1, 2 + at, "no_answer").status())
    })

    expect waiting == 2 and statuses == [200, 200] and has_taken_one_branch()
  })
}

test "if a request for help races a knock that finds them safe, the last in the log stands" {
  copies = each(Copies.all)
  with_server(() => {
    _ = start_pair()

    // The second request changes no entry, so only the log shows that the two reports overlap.
    _ = call(admin(), 1, 2, "needs_help")
    statuses = copies.race(by => call(by, 1, 2, "needs_help"), by => knock(by, 2, "safe"))
    expect statuses == (200, 200)
    is_safe = admin().get("/drills/1/reports").text_at("items.3.outcome") == "safe"
    expect shown_tree() == if is_safe { "reached reached" } else { "reached needs_help" }
  })
}

test "if a lower limit races the call that it would shed, just one of them is taken" {
  copies = each(Copies.all)
  with_server(() => {
    start_small_drill()
    statuses =
      copies.race(by => by.patch("/households/2", `{"max_calls":0}`), by => call(by, 2, 4, "safe"))

    is_shed = admin().get("/households/2").int_at("max_calls") == 0
    expect statuses == if is_shed { (200, 409) } else { (409, 200) }
    expect shown_tree() == if is_shed { "reached 1 1 1" } else { "reached 1 1 reached" }
  })
}

test "two callers who pause at once don't leave their calls with each other" {
  copies = each(Copies.all)
  with_server(() => {
    start_small_drill()
    _ = call(admin(), 1, 2, "safe")
    statuses = copies.race(by => pause(by, 1), by => pause(by, 2))
    expect statuses == (200, 200) and shown_tree() == "reached reached no_caller no_caller"
  })
}

// The pause comes half a second to a second late, so these come before it, beside it and after it.
test "a late report is either taken and restarts the clock, or is refused after the pause" {
  late = each(0ms, 125ms, 250ms, 375ms, 500ms, 625ms, 750ms, 875ms, 1s, 1125ms)
  copies = each(Copies.all)
  with_server(() => {
    start_small_drill(call_seconds: 10)
    reporter = copies.last_copy_for(admin())
    wait_until(drill_start() + 10s + late)
    status = simulate(only: [], () => call(reporter, 1, 3, "safe").status())
    wait(5s)
    expect (status, shown_pauses(), shown_tree()) is (200, "- - - -", "reached 1 reached 2")
      | (409, "overdue - - -", "reached no_caller no_caller no_caller")
  })
}

test "a request for help gets through as its call is being taken away" {
  (method, path, body) = each(
    ("POST", "/drills/1/callers/2/pause", ""),
    ("PATCH", "/households/4", `{"languages":["pt"]}`),
    ("POST", "/drills/1/callers/1/calls", `{"household_id":2,"outcome":"no_answer"}`),
  )
  copies = each(Copies.all)
  with_server(() => {
    start_small_drill()
    statuses = copies.race(by => by.call(method, path, body), by => call(by, 2, 4, "needs_help"))
    expect statuses == (200, 200)
    knocks = admin().get("/drills/1/door-knocks")
    expect listed(knocks)[0] == 4 and knocks.text_at("items.0.status") == "needs_help"
  })
}

test "a household that's registered as a drill starts is in that drill" {
  copies = each(Copies.all)
  with_server(() => {
    _ = add_household(Home { name: "Abe", block_id: add_block("North"), max_calls: 1 })
    statuses = copies.race(
      by => ask_to_start(by, [1]),
      by => by.post("/households", json.encode(Home { name: "Baba" })),
    )

    expect statuses == (201, 201)

    // A transaction that's run again uses up an id.
    expect shown_tree(admin().get("/drills").int_at("items.0.id")) == "reached 1"
  })
}

test "of two drills that start at once, just one opens" {
  copies = each(Copies.all)
  with_server(() => {
    _ = add_household(Home { name: "Abe", block_id: add_block("North") })
    statuses = copies.race(by => ask_to_start(by, [1]), by => ask_to_start(by, [1]))
    expect statuses is (201, 409) | (409, 201)
  })
}

test "a refused report that's sent twice at once, as its caller resumes, gets one answer" {
  copies = each(Copies.all)
  with_server(() => {
    abe = keyed(start_pair(), "k1")
    _ = pause(admin(), 1)
    twin = copies.last_copy_for(abe)
    statuses = simulate(only: [], () => {
      tasks.all(
        () => call(abe, 1, 2, "safe").status(),
        () => resume(admin(), 1).status(),
        () => call(twin, 1, 2, "safe").status(),
      )
    })

    expect (statuses, shown_tree()) is ((409, 200, 409), "reached 1")
      | ((200, 200, 200), "reached reached")
  })
}

// ## Failures

test "a report and its hand-over are saved together and once, whatever fails" {
  set_time_limit(5m)
  with_server(() => {
    start_sample_drill()
    abe = keyed(add_resident("abe", 1), "k")
    _ = simulate(() => call(abe, 1, 3, "no_answer"))

    kill()
    start([])
    handed_over = "reached 1 no_answer 2 1 4 4 no_caller"
    expect [handed_over, "reached 1 1 2 3 4 4 no_caller"].has(shown_tree())
    expect call(abe, 1, 3, "no_answer").status() == 200
    expect shown_tree() == handed_over
    expect listed(admin().get("/drills/1/reports")) == [1, 3]
  })
}

test "an overdue caller is paused and their calls are handed over together, whatever fails" {
  set_time_limit(5m)
  with_server(() => {
    start_small_drill()
    _ = call(admin(), 1, 3, "safe")
    _ = knock(admin(), 2, "safe")
    _ = pause(admin(), 3)
    _ = set_deadline(admin(), "1")
    simulate(() => wait(2100ms))

    kill()
    start([])
    wait(5s)
    expect shown_pauses() == "overdue overdue asked -"
    expect shown_tree() == "reached reached reached no_caller"
    expect listed(admin().get("/drills/1/reports")) == [1, 3, 2]
  })
}
