// What an outsider can tell of a household. The first two tests compare every reply in two worlds,
// with and without a secret, so a count, an order or a refusal would show.
import json
import keys { KeyChecks }
import server/scenarios
import server/two_worlds
import ./scene {
  Home, add_leader, add_resident, admin, call, knock, pause, resume, start_sample_drill,
  with_server,
}

with scenarios
with Keys, KeyChecks = scene.fake_keys()

const new_details: Str = `{"name":"Aoki","address":"9-9-9","phone":"090-1","needs_assistance":true}`

const filtered_lists: List<Text> = [
  "/drills/1/door-knocks?block_id=1",
  "/drills/1/door-knocks?block_id=2",
  "/drills/1/households?limit=1",
  "/drills/1/households?limit=3",
  "/drills/1/households?limit=5",
]

test "a block can't tell who lives in another, or what was reported of them" {
  set_time_limit(5m)
  two_worlds.run(with_server, worlds => {
    start_sample_drill()
    (north, south) = (add_leader("north", 1), add_leader("south", 2))
    _ = worlds.secretly(owner: south, outsiders: [north, add_resident("baba", 2)], () => {
      expect admin().patch("/households/3", new_details).status() == 200
      expect call(admin(), 3, 5, "needs_help").status() == 200
      expect knock(south, 8, "safe").status() == 200
      expect pause(south, 3).status() == 200
      admin().post("/households", json.encode(Home { name: "Ito", block_id: 2, languages: ["th"] }))
    })

    for id in [3, 5, 8, 9] { _ = knock(north, id, "safe") }
    for id in [3, 9] { _ = resume(north, id) }
    worlds.also_get(filtered_lists)
  })
}

test "a caller can't tell anything of the neighbors that they don't call" {
  set_time_limit(5m)
  two_worlds.run(with_server, worlds => {
    start_sample_drill()
    (north, abe) = (add_leader("north", 1), add_resident("abe", 1))
    _ = worlds.secretly(owner: north, outsiders: [abe, add_leader("south", 2)], () => {
      // Abe's own details are hidden too, from the leader of Chiba, whom Abe calls.
      expect admin().patch("/households/1", new_details).status() == 200
      expect admin().patch("/households/6", new_details).status() == 200
      expect knock(north, 7, "needs_help").status() == 200
      expect call(admin(), 2, 4, "no_answer").status() == 200
      admin().post("/households", json.encode(Home { name: "Ito", languages: ["th"] }))
    })

    for id in [4, 6, 7, 9] { _ = call(abe, 1, id, "safe") }
    worlds.also_get(filtered_lists)
  })
}

test "a call that crosses blocks shows a leader an id or a count, and no details" {
  with_server(() => {
    start_sample_drill()
    (north, south) = (add_leader("north", 1), add_leader("south", 2))
    expect south.get("/drills/1/households").json_at("items.0")
      == `{"household_id":3,"name":"Chiba","status":"assigned","caller_id":1,"calls":1}`

    // Abe takes over the call to Endo, who lives in the south.
    expect north.get("/drills/1/households").int_at("items.0.calls") == 2
    _ = call(admin(), 1, 3, "no_answer")
    expect north.get("/drills/1/households").json_at("items.0")
      == `{"household_id":1,"name":"Abe","status":"reached","calls":3}`
  })
}
