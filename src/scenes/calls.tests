// A caller's list, and their reports.
import keys { KeyChecks }
import server/scenarios
import ./scene {
  Home, add_block, add_household, add_leader, add_resident, admin, call, knock, listed, loads,
  shown_tree, start_drill, start_sample_drill, start_small_drill, with_server,
}

with scenarios
with Keys, KeyChecks = scene.fake_keys()

test "a silent household's branch goes to one that has been reached" {
  with_server(() => {
    start_sample_drill()
    (abe, chiba) = (add_resident("abe", 1), add_resident("chiba", 3))
    expect chiba.get("/drills/1/callers/3/calls").json_at("items")
      == `[{"household_id":5,"name":"Endo","phone":"03-0000-0000","languages":["ja"],"status":"assigned"}]`

    expect call(abe, 1, 2, "safe").text_at("status") == "reached"
    expect call(abe, 1, 3, "no_answer").text_at("status") == "no_answer"
    expect shown_tree() == "reached reached no_answer 2 1 4 4 no_caller"
    expect listed(abe.get("/drills/1/callers/1/calls")) == [5, 2, 3]

    // Chiba's call was taken away, so they no longer see it, and can't report it.
    expect listed(chiba.get("/drills/1/callers/3/calls")).is_empty()
    expect call(chiba, 3, 5, "safe").text_at("code") == "not_your_call"

    // Chiba rings back.
    expect call(abe, 1, 3, "safe").text_at("status") == "reached"
  })
}

test "a caller's list has unmade calls first, and then those who need assistance" {
  with_server(() => {
    _ = add_household(Home { name: "Abe", block_id: add_block("North"), max_calls: 4 })
    for id in 2..=5 {
      _ = add_household(Home { name: "Ito", needs_assistance: id is 3 | 5 })
    }

    start_drill()
    expect listed(admin().get("/drills/1/callers/1/calls")) == [3, 5, 2, 4]

    expect call(admin(), 1, 2, "safe").status() == 200
    expect call(admin(), 1, 5, "no_answer").status() == 200
    expect listed(admin().get("/drills/1/callers/1/calls")) == [3, 4, 5, 2]
  })
}

test "only a household's own caller, or an organizer in their name, reports on it" {
  with_server(() => {
    start_sample_drill()
    (abe, baba, leader) = (add_resident("abe", 1), add_resident("baba", 2), add_leader("leader", 1))
    for client in [baba, leader] {
      expect client.get("/drills/1/callers/1/calls").status() == 403
      expect call(client, 1, 2, "safe").status() == 403
    }

    for id in [1, 4, 8, 99] {
      expect call(abe, 1, id, "safe").text_at("code") == "not_your_call"
    }

    expect call(abe, 1, 2, "").status() == 400
    expect abe.post("/drills/1/callers/1/calls", `{"household_id":2}`).status() == 400
    expect abe.get("/drills/2/callers/1/calls").status() == 404
    expect shown_tree() == "reached 1 1 2 3 4 4 no_caller"

    expect call(admin(), 1, 2, "needs_help").text_at("status") == "needs_help"
    expect call(abe, 1, 2, "safe").text_at("code") == "needs_a_visit"
  })
}

// ## Former callers

test "a caller whose call was handed over can still ask for help" {
  with_server(() => {
    start_small_drill()
    baba = add_resident("baba", 2)
    _ = call(admin(), 1, 2, "no_answer")
    expect shown_tree() == "reached no_answer 1 1"

    expect call(baba, 2, 4, "needs_help").status() == 200
    expect admin().get("/drills/1/households").json_at("items.3")
      == `{"household_id":4,"name":"Doi","status":"needs_help","calls":0}`
    expect loads() == [2, 0, 0, 0]
    expect listed(baba.get("/drills/1/callers/2/calls")).is_empty()
    expect listed(admin().get("/drills/1/door-knocks")) == [4, 2]

    reports = admin().get("/drills/1/reports")
    expect listed(reports) == [1, 2, 4] and reports.int_at("items.2.caller_id") == 2
  })
}

test "a former caller can only ask for help, and that outranks the new caller's report" {
  with_server(() => {
    start_small_drill()
    _ = call(admin(), 1, 2, "no_answer")
    for (caller_id, outcome) in [(2, "safe"), (2, "no_answer"), (3, "needs_help")] {
      refused = call(admin(), caller_id, 4, outcome)
      expect refused.status() == 409 and refused.text_at("code") == "not_your_call"
    }

    expect call(admin(), 1, 4, "safe").status() == 200
    expect call(admin(), 2, 4, "needs_help").status() == 200
    expect admin().get("/drills/1/households").json_at("items.3")
      == `{"household_id":4,"name":"Doi","status":"needs_help","caller_id":1,"caller":{"name":"Abe","phone":"03-0000-0001"},"calls":0}`
    expect loads() == [3, 0, 0, 0]
    expect call(admin(), 1, 4, "safe").text_at("code") == "needs_a_visit"
    expect call(admin(), 2, 4, "safe").text_at("code") == "not_your_call"
  })
}

test "a caller whose call a knock took away can still ask for help" {
  with_server(() => {
    start_small_drill()
    _ = knock(add_leader("north", 1), 4, "no_answer")
    expect call(admin(), 2, 4, "needs_help").status() == 200
    expect shown_tree() == "reached 1 1 needs_help"
    expect loads() == [2, 0, 0, 0]
  })
}

test "having had a call counts only in that drill, while it's open" {
  with_server(() => {
    start_small_drill()
    _ = call(admin(), 1, 2, "no_answer")
    _ = admin().post("/drills/1/end", "")
    expect call(admin(), 1, 4, "needs_help").text_at("code") == "drill_ended"

    start_drill()
    reply = admin().post("/drills/2/callers/1/calls", `{"household_id":4,"outcome":"needs_help"}`)
    expect reply.text_at("code") == "not_your_call"
  })
}
