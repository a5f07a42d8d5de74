// The name and phone of a household's caller, in a drill's two lists.
import json
import keys { KeyChecks }
import server/scenarios
import ./scene {
  add_calling_leader, add_leader, add_resident, admin, call, correct, knock, listed, pause, resume,
  shown_callers, start_sample_drill, start_small_drill, with_server,
}

with scenarios
with Keys, KeyChecks = scene.fake_keys()

test "each row has its caller's name and phone, however the list is paged" {
  with_server(() => {
    start_small_drill()
    rows = [
      `{"household_id":1,"name":"Abe","status":"reached","calls":2}`,
      `{"household_id":2,"name":"Baba","status":"assigned","caller_id":1,"caller":{"name":"Abe","phone":"03-0000-0001"},"calls":1}`,
      `{"household_id":3,"name":"Chiba","status":"assigned","caller_id":1,"caller":{"name":"Abe","phone":"03-0000-0001"},"calls":0}`,
      `{"household_id":4,"name":"Doi","status":"assigned","caller_id":2,"caller":{"name":"Baba","phone":"03-0000-0002"},"calls":0}`,
    ]

    for reader in [admin(), add_leader("north", 1)] {
      expect reader.get("/drills/1/households").json_at("items") == "[{rows.join(",")}]"

      var after = ""
      for row in rows {
        page = reader.get("/drills/1/households?limit=1&after={after}")
        expect page.json_at("items") == "[{row}]"
        after = json.parse(page.body).at("next").opt_text() else ""
      }

      expect after == ""
    }
  })
}

test "a caller is shown once the call is made, and a hand-over shows at once" {
  with_server(() => {
    start_small_drill()
    expect call(admin(), 1, 2, "no_answer").status() == 200
    expect shown_callers(admin().get("/drills/1/households")) == "- Abe Abe Abe"
    expect admin().get("/drills/1/door-knocks").json_at("items")
      == `[{"household_id":2,"name":"Baba","block_id":1,"address":"1-2-3","phone":"03-0000-0002","languages":["ja"],"needs_assistance":false,"status":"no_answer","caller":{"name":"Abe","phone":"03-0000-0001"}}]`

    expect knock(add_leader("north", 1), 2, "safe").status() == 200
    expect shown_callers(admin().get("/drills/1/households")) == "- Abe Abe Abe"
  })
}

test "a caller who has paused isn't shown until they get a call back" {
  with_server(() => {
    start_small_drill()
    expect pause(admin(), 1).status() == 200
    expect listed(admin().get("/drills/1/door-knocks")) == [2, 3, 4]
    for list in ["households", "door-knocks"] {
      expect not admin().get("/drills/1/{list}").body.contains(`"caller"`)
    }

    expect resume(admin(), 1).status() == 200
    expect shown_callers(admin().get("/drills/1/households")) == "- Abe Abe Abe"
  })
}

test "a door knock has the caller who heard the request for help, and no former caller" {
  with_server(() => {
    start_small_drill()
    leader = add_leader("north", 1)
    expect knock(leader, 3, "no_answer").status() == 200
    expect call(admin(), 1, 2, "safe").status() == 200
    expect call(admin(), 2, 4, "needs_help").status() == 200

    knocks = leader.get("/drills/1/door-knocks")
    expect listed(knocks) == [4, 3] and shown_callers(knocks) == "Baba -"
    expect knocks.json_at("items.0.caller") == `{"name":"Baba","phone":"03-0000-0002"}`
  })
}

test "an ended drill shows a caller until they're removed from the register" {
  with_server(() => {
    start_small_drill()
    expect call(admin(), 1, 2, "safe").status() == 200
    expect call(admin(), 2, 4, "no_answer").status() == 200
    expect admin().post("/drills/1/end", "").status() == 200
    before = admin().get("/drills/1/door-knocks")
    expect listed(before) == [4, 3] and shown_callers(before) == "Baba -"

    expect admin().delete("/households/2").status() == 204
    after = admin().get("/drills/1/door-knocks")
    expect listed(after) == [4, 3] and not after.body.contains(`"caller"`)
    rows = admin().get("/drills/1/households")
    expect rows.json_at("items.3")
      == `{"household_id":4,"name":"Doi","status":"no_answer","caller_id":2,"calls":0}`
    expect rows.json_at("items.1")
      == `{"household_id":2,"status":"reached","caller_id":1,"caller":{"name":"Abe","phone":"03-0000-0001"},"calls":1}`
  })
}

test "a correction to a caller shows at once, and a caller's own list has no new field" {
  with_server(() => {
    start_small_drill()
    corrected = `{"name":"馬場 花子","phone":"090-0000-0002"}`
    correct(2, corrected)
    expect admin().get("/drills/1/households").json_at("items.3.caller") == corrected
    expect add_resident("abe", 1).get("/drills/1/callers/1/calls").json_at("items.0")
      == `{"household_id":2,"name":"馬場 花子","phone":"090-0000-0002","languages":["ja"],"status":"assigned"}`
  })
}

test "a leader is shown a caller only while that caller lives in their block" {
  with_server(() => {
    start_sample_drill()
    (north, south) = (add_leader("north", 1), add_leader("south", 2))
    expect shown_callers(admin().get("/drills/1/households")) == "- Abe Abe Baba Chiba Doi Doi -"
    expect shown_callers(north.get("/drills/1/households")) == "- Abe Baba Doi Doi"
    expect shown_callers(south.get("/drills/1/households")) == "- Chiba -"

    // Abe moves south.
    correct(1, `{"block_id":2}`)
    expect shown_callers(north.get("/drills/1/households")) == "- Baba Doi Doi"
    expect shown_callers(south.get("/drills/1/households")) == "- Abe Chiba -"

    // Abe reports on one household in each block.
    for id in [2, 3] { _ = call(admin(), 1, id, "needs_help") }
    expect shown_callers(admin().get("/drills/1/door-knocks?block_id=1")) == "Abe - - -"
    expect shown_callers(north.get("/drills/1/door-knocks")) == "- - - -"
    expect shown_callers(south.get("/drills/1/door-knocks")) == "Abe -"
  })
}

test "a leader is shown a caller from another block while it's on their own list of calls" {
  with_server(() => {
    start_sample_drill()

    // Abe leads the north, and calls Chiba in the south, who calls Endo in the north.
    correct(5, `{"block_id":1}`)
    (abe, baba) = (add_calling_leader("abe", 1, 1), add_calling_leader("baba", 1, 2))
    expect call(admin(), 3, 5, "no_answer").status() == 200
    expect shown_callers(abe.get("/drills/1/households")) == "- Abe Baba Chiba Doi Doi"
    expect shown_callers(baba.get("/drills/1/households")) == "- Abe Baba - Doi Doi"

    // Abe's list closes with the drill, though the call to Chiba stays on record.
    expect call(abe, 1, 3, "safe").status() == 200
    expect admin().post("/drills/1/end", "").status() == 200
    expect shown_callers(admin().get("/drills/1/households")) == "- - Abe - Chiba - - -"
    expect shown_callers(abe.get("/drills/1/households")) == "- - - - - -"
  })
}
