// Pausing a caller, and resuming.
import keys { KeyChecks }
import server/scenarios
import ./scene {
  add_block, add_leader, add_resident, admin, call, correct, knock, listed, loads, pause, resume,
  shown_pauses, shown_tree, start_drill, start_small_drill, with_server,
}

with scenarios
with Keys, KeyChecks = scene.fake_keys()

test "a caller who pauses hands over their calls, and doesn't get them back by resuming" {
  with_server(() => {
    start_small_drill()
    baba = add_resident("baba", 2)
    for id in [2, 3] { _ = call(admin(), 1, id, "safe") }

    paused = pause(baba, 2)
    expect paused.status() == 200
    expect paused.body == `{"household_id":2,"status":"reached","paused":"asked"}`
    expect shown_tree() == "reached reached reached 1" and shown_pauses() == "- asked - -"
    expect baba.get("/drills/1/callers/2/calls").body == `{"items":[],"paused":"asked"}`
    expect admin().get("/households/2").int_at("max_calls") == 2

    expect resume(baba, 2).body == `{"household_id":2,"status":"reached"}`
    expect shown_tree() == "reached reached reached 1"
    expect baba.get("/drills/1/callers/2/calls").body == `{"items":[]}`
    refused = call(baba, 2, 4, "safe")
    expect refused.status() == 409 and refused.text_at("code") == "not_your_call"
    expect call(baba, 2, 4, "needs_help").status() == 200
  })
}

test "only resuming lifts a pause" {
  with_server(() => {
    start_small_drill()
    abe = add_resident("abe", 1)
    expect pause(abe, 1).text_at("status") == "reached"
    knocks = admin().get("/drills/1/door-knocks")
    expect listed(knocks) == [2, 3, 4] and shown_tree() == "reached no_caller no_caller no_caller"

    expect knock(add_leader("north", 1), 1, "safe").status() == 200
    correct(1, `{"max_calls":4}`)
    expect admin().get("/drills/1/door-knocks").body == knocks.body

    expect resume(abe, 1).status() == 200
    expect shown_tree() == "reached 1 1 1"
    expect listed(admin().get("/drills/1/reports")) == [1, 1]
  })
}

test "a paused household counts as having a limit of 0 when its caller sheds a call" {
  with_server(() => {
    start_small_drill()
    expect pause(add_leader("north", 1), 2).text_at("status") == "assigned"
    expect shown_tree() == "reached 1 1 1"
    correct(4, `{"needs_assistance":true}`)
    correct(1, `{"max_calls":2}`)
    expect shown_tree() == "reached no_caller 1 1"
  })
}

test "a paused caller's made calls still count, and they can report on them again" {
  with_server(() => {
    start_small_drill()
    abe = add_resident("abe", 1)
    _ = call(abe, 1, 3, "no_answer")
    _ = pause(abe, 1)
    expect listed(abe.get("/drills/1/callers/1/calls")) == [3]
    expect admin().patch("/households/1", `{"max_calls":0}`).status() == 409

    expect call(abe, 1, 2, "needs_help").status() == 200
    expect call(abe, 1, 3, "safe").status() == 200
    expect shown_tree() == "reached needs_help reached 3" and loads() == [1, 0, 1, 0]
  })
}

test "a pause is for the household, its leaders and organizers to make, and lasts one drill" {
  with_server(() => {
    start_small_drill()
    outsiders = [add_resident("chiba", 3), add_leader("south", add_block("South"))]
    for client in outsiders {
      for id in [2, 999] {
        expect pause(client, id).status() == 403 and resume(client, id).status() == 403
        expect pause(client, id).body == pause(client, 2).body
      }
    }

    expect pause(add_leader("north", 1), 999).status() == 403
    expect pause(admin(), 999).status() == 404 and resume(admin(), 999).status() == 404
    expect admin().post("/drills/2/callers/2/pause", "").status() == 404
    expect pause(admin(), 2).status() == 200

    _ = admin().post("/drills/1/end", "")
    expect shown_pauses() == "- asked - -"
    for refused in [resume(admin(), 2), pause(admin(), 3)] {
      expect refused.status() == 409 and refused.text_at("code") == "drill_ended"
    }

    expect pause(outsiders[0], 2).status() == 403
    start_drill()
    expect shown_pauses(2) == "- - - -" and shown_tree(2) == "reached 1 1 2"
  })
}
