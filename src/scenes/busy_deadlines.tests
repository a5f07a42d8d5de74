// Deadlines on a busy service. A slow database stands in for a full register, and
// slow/busy_deadlines.py has the real size.
import keys { KeyChecks }
import tasks
import server/db { Db }
import server/scenarios { Reply, TestClient, set_peer, wait }
import server/test_db
import ../tree { Outcome }
import ./scene {
  Home, add_block, add_household, add_resident, admin, call, drill_start, keyed, knock, listed,
  pause, resume, scene_time, shown_pauses, shown_tree, start_drill, start_pair, wait_until,
  with_server, with_token,
}

with scenarios
with Keys, KeyChecks = scene.fake_keys()

fn slow_down_database(delay: Duration) { set_peer("sql", :slow(delay)) }

// Starts a drill in which each of this many households is reached, and all are due at once. Each
// household n of those is to call n + `callers`, with whom nobody else can talk. Returns that time.
fn start_callers(callers: Int) -> Moment {
  _ = add_block("North")
  languages = List.filled_by(callers, at => "z{Char(u8(97 + at))}")
  for max_calls in [1, 0] {
    for language in languages {
      _ = add_household(Home { name: "Sato", languages: [language], max_calls })
    }
  }

  start_drill(List.filled_by(callers, at => at + 1), call_seconds: 20)
  drill_start() + 20s
}

test "reports that arrive in time are taken, however long they wait" {
  with_server(() => {
    due = start_callers(12)
    slow_down_database(100ms)
    wait_until(due - 1s)
    statuses = tasks.map_index(12, at => call(admin(), at + 1, at + 13, "safe").status())
    expect statuses == List.filled(12, 200) and scene_time() > due + 1s
    expect not shown_pauses().contains("overdue") and not shown_tree().contains("no_caller")
  })
}

test "a report that's in line is taken even if its client hangs up, but not if its token is revoked" {
  with_server(() => {
    due = start_callers(12)
    (leaver, thief) = (add_resident("leaver", 11), add_resident("thief", 12))
    slow_down_database(100ms)
    wait_until(due - 3s)
    (_, left, (revoked, _)) = tasks.all(
      () => tasks.map_index(10, at => call(admin(), at + 1, at + 13, "safe").status()),
      () => {
        wait_until(due - 2s)
        call(leaver.with_timeout(1s), 11, 23, "safe").end is not :status(_)
      },
      () => {
        wait_until(due - 2s)
        tasks.all(
          () => call(thief, 12, 24, "safe").status(),
          () => {
            wait_until(due - 1s)
            expect admin().delete("/accounts/3").status() == 204
          },
        )
      },
    )

    wait(5s)
    expect left and revoked == 401
    expect shown_tree() == "reached ".repeat(23) + "no_caller"
  })
}

test "a report that waits too long gets 503, and runs again with its key" {
  with_server(() => {
    _ = start_pair()
    slow_down_database(500ms)
    statuses = tasks.map_index(30, at => knock(keyed(admin(), "k{at}"), 2, "safe").status())
    expect statuses.has(503) and statuses.all(status => status is 200 | 503)

    set_peer("sql", :ok)
    expect listed(admin().get("/drills/1/reports")).size
      == 1 + statuses.count(status => status == 200)
    for at in 0..30 {
      expect knock(keyed(admin(), "k{at}"), 2, "safe").status() == 200
    }

    expect listed(admin().get("/drills/1/reports")).size == 31
  })
}

// No token can be looked up for eight seconds. The admin's needn't be.
fn hold_up_sign_ins() {
  with db.Pool = db.new_pool(), Db = test_db.of_scene() {
    db.transaction_no_retry(tx => {
      _ = tx.execute_and_count("lock table account")
      for _ in 0..8 {
        _ = tasks.sleep(1s)
        _ = tx.one<Int>("select 1")
      }
    })
  }
}

test "a report that arrives in time is taken, though its token can't be looked up until later" {
  with_server(() => {
    due = start_callers(2)
    sato = add_resident("sato", 2)
    wait_until(due - 2s)
    (_, status) = tasks.all(hold_up_sign_ins, () => {
      wait_until(due - 1s)
      call(sato, 2, 4, "safe").status()
    })

    wait(5s)
    expect status == 200 and shown_pauses() == "overdue - - -"
  })
}

test "the wait for its token doesn't send a report to the back of the line" {
  with_server(() => {
    abe = start_pair()
    _ = tasks.all(
      hold_up_sign_ins,
      () => {
        wait(1s)
        expect call(abe, 1, 2, "safe").status() == 200
      },
      () => {
        wait(2s)
        expect tasks.map_index(4, _ => knock(admin(), 1, "safe").status()) == [200, 200, 200, 200]
      },
    )

    // One knock may begin between the end of the report's sign-in and the reading of its body.
    expect listed(admin().get("/drills/1/reports")) is [1, 2, 1, 1, 1, 1] | [1, 1, 2, 1, 1, 1]
  })
}

// It reads the table, since a request would have to wait for the slow database.
fn is_overdue(id: Int) -> Bool {
  test_db.rows("select household_id from entry where paused = 'overdue'").has([some("{id}")])
}

// Sends again as soon as it's answered, until `end`, and returns the statuses that it got.
fn keep_sending(end: Moment, send: fn(Int) -> Reply) -> List<Int> {
  var statuses = List<Int>()
  while scene_time() < end { statuses.push(send(statuses.size).status()) }
  statuses
}

test "refused reports don't hold off a time-out" {
  (connections, has_keys) = (each(4, 100), each(false, true))
  set_time_limit(120s)
  with_server(() => {
    due = start_callers(1)
    resident = add_resident("ito", 2)
    slow_down_database(30ms)
    wait_until(due + 10ms)
    (statuses, is_paused) = tasks.all(
      () => tasks.map_index(connections, connection => keep_sending(due + 5s, count => {
        call(
          if has_keys { keyed(resident, "{connection}-{count}") } else { resident },
          2,
          1,
          "safe",
        )
      })),
      () => {
        wait_until(due + 5s)
        is_overdue(1)
      },
    )

    expect is_paused and listed(admin().get("/drills/1/door-knocks")) == [2]
    expect statuses.all(sent => sent.all(status => status == 409))
  })
}

// ## Random loads

// Each of these times is in quarters of a second after the callers are due.
type Quarters = Int where -8 <= it <= 4
type Connections = Int where 1 <= it <= 12
type Traffic = refused | refused_with_key | forbidden | stranger | knock | resume | read | slow_body
data Load { traffic: Traffic, from: Quarters, connections: Connections }
type Loads = List<Load> where it.size <= 3
type Reporters = List<(Quarters, Outcome)> where it.size <= 6

// None of these moves a call or a clock. The resident has no calls to make.
fn Traffic.send(self, resident: TestClient, own_id: Int, key: Str) -> Reply {
  match self {
    :refused => call(resident, own_id, 1, "safe")
    :refused_with_key => call(keyed(resident, key), own_id, 1, "safe")
    :forbidden => pause(resident, 1)
    :stranger => pause(with_token("eve", "a guess that's long enough"), 1)
    :knock => knock(admin(), 1, "safe")
    :resume => resume(resident, own_id)
    :read => admin().get("/drills/1/door-knocks")
    :slow_body => call(resident.with_slow_body(10s), own_id, 1, "safe")
  }
}

// Returns when the last of its requests that had arrived by `due` was answered.
fn Load.run(self, resident: TestClient, own_id: Int, due: Moment) -> Moment {
  wait_until(due + 250ms * @from)
  answered = tasks.map_index(@connections, connection => {
    var last = due
    while scene_time() < due + 6s {
      is_in_time = scene_time() <= due and @traffic != :slow_body
      reply = @traffic.send(resident, own_id, "{connection}-{scene_time().ms()}")
      expect reply.status() < 500
      if is_in_time { last = max(last, scene_time()) }
      _ = tasks.sleep(500ms)
    }

    last
  })

  answered.max() else due
}

// Household 1 is idle. The other callers report at the times that are drawn.
test "under any load, a report in time is taken, and a time-out waits only for what came before" (
  reporters: Reporters,
  loads: Loads,
) {
  set_time_limit(5m)
  with_server(() => {
    callers = reporters.size + 1
    due = start_callers(callers)
    resident = add_resident("ito", callers + 1)
    wait_until(due - 3s)
    slow_down_database(80ms)
    (reported, loaded, paused_at) = tasks.all(
      () => tasks.map_index(reporters.size, at => {
        (quarters, outcome) = reporters[at]
        wait_until(due + 250ms * quarters)
        status = call(admin(), at + 2, at + 2 + callers, outcome.name).status()
        is_paused = is_overdue(at + 2)
        expect quarters >= 0 or not is_paused

        // A paused caller may still ask for help.
        expect status == if is_paused and outcome != :needs_help { 409 } else { 200 }
        if quarters <= 0 { scene_time() } else { due }
      }),
      () => tasks.map(loads, load => load.run(resident, callers + 1, due)),
      () => {
        while not is_overdue(1) and scene_time() < due + 60s { _ = tasks.sleep(250ms) }
        scene_time()
      },
    )

    expect due <= paused_at <= max(due, (reported + loaded).max() else due) + 5s
  })
}
