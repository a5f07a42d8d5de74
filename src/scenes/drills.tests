// Starting a drill, following it and ending it.
import keys { KeyChecks }
import tasks
import server/scenarios
import ./scene {
  Home, add_block, add_household, add_leader, add_resident, admin, ask_to_start, call, knock,
  listed, shown_tree, start_drill, start_sample_drill, stored_rows, with_server,
}

with scenarios
with Keys, KeyChecks = scene.fake_keys()

// ## Starting

test "a drill starts with everyone reached, assigned or on the door-knock list" {
  with_server(() => {
    start_sample_drill()
    expect shown_tree() == "reached 1 1 2 3 4 4 no_caller"
    expect admin().get("/drills/1").json_at("households")
      == `{"reached":1,"assigned":6,"door_knock":1}`

    // A leader sees their own block, and a resident only that there's a drill.
    (leader, endo) = (add_leader("leader", 2), add_resident("endo", 5))
    expect leader.get("/drills/1").json_at("households")
      == `{"reached":0,"assigned":2,"door_knock":1}`
    expect listed(leader.get("/drills/1/households")) == [3, 5, 8]
    expect leader.get("/drills/1/households").text_at("items.1.name") == "Endo"
    expect endo.get("/drills").text_at("items.0.name") == "September"
    expect endo.get("/drills/1/households").status() == 403
    expect ask_to_start(leader, [3]).status() == 403
  })
}

test "a drill starts from real households, and only one is open at a time" {
  with_server(() => {
    _ = add_household(Home { name: "Sato", block_id: add_block("North") })
    expect ask_to_start(admin(), []).status() == 400
    expect ask_to_start(admin(), [1, 2]).status() == 400
    expect tasks.map_index(3, _ => ask_to_start(admin(), [1]).status()).sorted() == [201, 409, 409]
  })
}

// Registers two volunteers with a limit of 3, in blocks 1 and 2, and others in these blocks.
fn add_two_blocks(others: [Int]) {
  for name in ["North", "South"] {
    _ = add_household(Home { name: "Sato", block_id: add_block(name), max_calls: 3 })
  }

  for block_id in others { _ = add_household(Home { name: "Ito", block_id }) }
}

test "of two callers who are down to their last call, the one in the same block is chosen" {
  is_late = each(false, true)
  with_server(() => {
    add_two_blocks(if is_late { [1, 1, 2, 2][..] } else { [1, 1, 2, 2, 2, 1][..] })
    start_drill([1, 2])
    if is_late {
      for block_id in [2, 1] { _ = add_household(Home { name: "Ito", block_id }) }
    }

    expect shown_tree() == "reached reached 1 1 2 2 2 1"
  })
}

test "the last call that's furthest from the top is used first, even in another block" {
  with_server(() => {
    add_two_blocks([1, 2, 2, 1])
    start_drill()
    expect shown_tree() == "reached 1 1 2 2 2"
  })
}

// ## Ending, and the log of reports

test "when a drill ends, everyone who wasn't reached is left on the door-knock list" {
  with_server(() => {
    start_sample_drill()
    abe = add_resident("abe", 1)
    _ = call(abe, 1, 2, "safe")
    _ = call(abe, 1, 3, "no_answer")
    before = stored_rows()
    for client in [add_leader("north", 1), abe] {
      expect client.post("/drills/1/end", "").status() == 403
    }

    expect stored_rows() == before
    expect admin().post("/drills/1/end", "").contains("ended_at")
    expect listed(admin().get("/drills/1/door-knocks")) == [7, 3, 4, 5, 6, 8]

    refused = [
      call(abe, 1, 3, "safe"),
      knock(admin(), 3, "safe"),
      abe.get("/drills/1/callers/1/calls"),
      admin().post("/drills/1/end", ""),
    ]
    for reply in refused { expect reply.text_at("code") == "drill_ended" }

    // The next drill begins afresh, and leaves this one as it was.
    start_drill()
    expect shown_tree(2) == "reached 1 1 2 3 4 4 no_caller"
    expect shown_tree(1) == "reached reached no_answer" + " no_caller".repeat(5)
  })
}

test "an organizer sees who reported what" {
  with_server(() => {
    start_sample_drill()
    abe = add_resident("abe", 1)
    _ = call(abe, 1, 3, "no_answer")
    _ = knock(add_leader("south", 2), 3, "safe")

    reports = admin().get("/drills/1/reports")
    expect listed(reports) == [1, 3, 3]
    expect [0, 1, 2].map(at => reports.int_at("items.{at}.account_id")) == [1, 2, 3]
    expect reports.text_at("items.1.outcome") == "no_answer"
    expect reports.int_at("items.1.caller_id") == 1
    expect abe.get("/drills/1/reports").status() == 403
  })
}
