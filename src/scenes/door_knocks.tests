// The door-knock list, and reports from the door.
import keys { KeyChecks }
import server/scenarios
import ./scene {
  add_leader, add_resident, admin, call, knock, listed, shown_tree, start_sample_drill, with_server,
}

with scenarios
with Keys, KeyChecks = scene.fake_keys()

test "a leader sees who needs a knock in their block, with those needing assistance first" {
  with_server(() => {
    start_sample_drill()
    (north, south) = (add_leader("north", 1), add_leader("south", 2))
    _ = call(admin(), 1, 2, "no_answer")

    // Nobody who has been reached speaks English or Korean, so all of Baba's branch needs a knock.
    list = north.get("/drills/1/door-knocks")
    expect listed(list) == [7, 2, 4, 6]
    expect list.text_at("items.0.address") == "1-2-3"
    expect list.text_at("items.0.status") == "no_caller"
    expect list.text_at("items.1.status") == "no_answer"
    expect listed(south.get("/drills/1/door-knocks")) == [8]
    expect listed(south.get("/drills/1/door-knocks?block_id=1")).is_empty()
    expect listed(admin().get("/drills/1/door-knocks")) == [7, 2, 4, 6, 8]
    expect listed(admin().get("/drills/1/door-knocks?block_id=2")) == [8]

    // A knock that isn't answered leaves them on the list, and a request for help goes to its top.
    expect knock(north, 7, "no_answer").text_at("status") == "no_answer"
    expect knock(north, 6, "needs_help").text_at("status") == "needs_help"
    expect listed(north.get("/drills/1/door-knocks")) == [6, 7, 2, 4]

    // Baba is found safe, and takes up their call to Doi again.
    expect knock(north, 2, "safe").text_at("status") == "reached"
    expect shown_tree() == "reached reached 1 2 3 needs_help no_answer no_caller"
    expect listed(north.get("/drills/1/door-knocks")) == [6, 7]
  })
}

test "a silent household is listed before one that hasn't been tried" {
  with_server(() => {
    start_sample_drill()
    _ = call(admin(), 1, 2, "no_answer")
    _ = knock(admin(), 8, "no_answer")
    expect listed(admin().get("/drills/1/door-knocks")) == [7, 2, 8, 4, 6]
  })
}

test "only organizers and the block's own leaders see or report knocks" {
  with_server(() => {
    start_sample_drill()
    (north, hoang) = (add_leader("north", 1), add_resident("hoang", 8))
    expect knock(north, 8, "safe").status() == 404
    expect knock(admin(), 99, "safe").status() == 404
    expect knock(hoang, 8, "safe").status() == 403
    expect hoang.get("/drills/1/door-knocks").status() == 403
    expect north.get("/drills/2/door-knocks").status() == 404
    expect shown_tree() == "reached 1 1 2 3 4 4 no_caller"
  })
}
