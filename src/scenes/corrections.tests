// Changing the register during a drill.
import keys { KeyChecks }
import server/scenarios
import ./scene {
  Home, add_block, add_household, add_leader, admin, call, correct, knock, listed, loads,
  shown_tree, start_drill, start_sample_drill, start_small_drill, with_server,
}

with scenarios
with Keys, KeyChecks = scene.fake_keys()

test "a household that's registered during a drill joins it" {
  with_server(() => {
    start_sample_drill()
    _ = add_household(Home { name: "Ito" })
    _ = add_household(Home { name: "Jin" })
    expect shown_tree() == "reached 1 1 2 3 4 4 no_caller 1 no_caller"
  })
}

test "a household that had no place in the plan counts as being at the top" {
  with_server(() => {
    _ = add_household(Home { name: "Abe", block_id: add_block("North"), max_calls: 1 })
    _ = add_household(Home { name: "Baba", max_calls: 2 })
    start_drill()
    expect call(admin(), 1, 2, "safe").status() == 200
    _ = add_household(Home { name: "Chiba", max_calls: 2 })
    expect shown_tree() == "reached reached 2"

    expect call(admin(), 2, 3, "safe").status() == 200
    _ = add_household(Home { name: "Doi" })
    expect shown_tree() == "reached reached reached 3"
  })
}

test "a change to a household counts at once" {
  with_server(() => {
    start_sample_drill()
    expect admin().patch("/households/1", `{"languages":["ja","vi"]}`).status() == 200
    expect shown_tree() == "reached 1 1 2 3 4 4 1"

    for body in [`{"max_calls":2}`, `{"languages":["ja"]}`] {
      correct(1, body)
      expect shown_tree() == "reached 1 1 2 3 4 4 no_caller"
      correct(1, `{"max_calls":3,"languages":["ja","vi"]}`)
    }

    expect admin().get("/households/1").int_at("max_calls") == 3

    _ = call(admin(), 1, 8, "no_answer")
    _ = call(admin(), 1, 2, "no_answer")
    _ = admin().patch("/households/8", `{"block_id":1,"needs_assistance":true}`)
    expect listed(add_leader("north", 1).get("/drills/1/door-knocks")) == [8, 7, 2, 4, 6]
  })
}

test "a household whose language is corrected waits for a caller that it can talk to" {
  with_server(() => {
    start_small_drill()
    correct(4, `{"languages":["pt"]}`)
    expect shown_tree() == "reached 1 1 no_caller" and loads() == [2, 0, 0, 0]
    _ = call(admin(), 1, 3, "safe")
    expect shown_tree() == "reached 1 reached 3"
    _ = knock(add_leader("north", 1), 3, "no_answer")
    expect shown_tree() == "reached 1 no_answer no_caller"

    expect call(admin(), 2, 4, "needs_help").status() == 200
    expect listed(admin().get("/drills/1/door-knocks")) == [4, 3]
  })
}

test "a caller whose language is corrected hands over a whole branch" {
  with_server(() => {
    start_small_drill()
    _ = call(admin(), 1, 3, "safe")
    correct(1, `{"languages":["pt"]}`)
    expect shown_tree() == "reached 3 reached 2" and loads() == [1, 1, 1, 0]
    expect listed(admin().get("/drills/1/door-knocks")).is_empty()
  })
}

test "a call that has been made stays and counts, whatever the languages become" {
  with_server(() => {
    start_small_drill()
    _ = call(admin(), 2, 4, "no_answer")
    correct(4, `{"languages":["pt"]}`)
    expect admin().get("/drills/1/households").json_at("items.3")
      == `{"household_id":4,"name":"Doi","status":"no_answer","caller_id":2,"caller":{"name":"Baba","phone":"03-0000-0002"},"calls":0}`
    expect admin().get("/drills/1/door-knocks").json_at("items.0.languages") == `["pt"]`

    refused = admin().patch("/households/2", `{"name":"Banba","max_calls":0}`)
    expect refused.status() == 409 and refused.text_at("code") == "drill_open"
    expect admin().get("/households/2").text_at("name") == "Baba"
    expect call(admin(), 2, 4, "safe").text_at("status") == "reached"
  })
}

test "a lower limit sheds a call, which waits for a reached caller with room" {
  with_server(() => {
    start_small_drill()
    correct(1, `{"max_calls":1}`)
    expect shown_tree() == "reached 1 no_caller 2"
    _ = call(admin(), 1, 2, "safe")
    expect shown_tree() == "reached reached 2 2"
    expect call(admin(), 1, 3, "needs_help").status() == 200
    expect loads() == [1, 1, 0, 0]
  })
}

test "a volunteer whose limit is lowered keeps the household that needs assistance" {
  with_server(() => {
    start_small_drill()
    correct(3, `{"needs_assistance":true}`)
    correct(1, `{"max_calls":1}`)
    expect shown_tree() == "reached no_caller 1 no_caller"
  })
}

test "a household is only removed between drills, and its details go with it" {
  with_server(() => {
    start_sample_drill()
    expect admin().delete("/households/8").text_at("code") == "drill_open"
    _ = admin().post("/drills/1/end", "")
    expect admin().delete("/households/8").status() == 204
    expect not admin().get("/drills/1/door-knocks").contains("Hoang")
    expect admin().get("/drills/1/households").json_at("items.7")
      == `{"household_id":8,"status":"no_caller","calls":0}`
    expect admin().get("/drills/1").int_at("households.door_knock") == 7
  })
}
