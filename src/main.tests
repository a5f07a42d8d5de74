// These tests run the real server beside an empty database, on a simulated network and clock.
import json
import server/db { Schema }
import server/scenarios { anonymous }
import server/test_db
import ./scene { Home, add_block, add_household, admin, with_token }

with scenarios
with Keys, KeyChecks = scene.fake_keys()

fn with_server(steps: fn()) { test_db.run(main, database.Migrations.steps, steps) }

// ## The register

test "an organizer adds blocks, each with a name of its own" {
  with_server(() => {
    expect add_block("一丁目") == 1
    expect admin().post("/blocks", `{"name":"一丁目"}`).text_at("code") == "name_taken"
    expect admin().post("/blocks", `{"name":"\u3000"}`).status() == 400
    expect anonymous().post("/blocks", `{"name":"二丁目"}`).status() == 401
    expect with_token("eve", "a guess").post("/blocks", `{"name":"二丁目"}`).status() == 401
    expect admin().get("/blocks").json_at("items") == `[{"id":1,"name":"一丁目"}]`
  })
}

test "an organizer records, changes and removes households" {
  with_server(() => {
    (north, south) = (add_block("North"), add_block("South"))
    id = add_household(Home { name: "佐藤", block_id: north, needs_assistance: true })
    _ = add_household(Home { name: "Silva", block_id: north, languages: ["pt", "ja"] })

    changed = admin().patch("/households/{id}", `{"block_id":2,"max_calls":3}`)
    expect changed.int_at("max_calls") == 3 and changed.json_at("needs_assistance") == "true"
    expect admin().get("/households/{id}").body == changed.body

    in_south = admin().get("/households?block_id={south}")
    expect in_south.int_at("items.size") == 1 and in_south.text_at("items.0.name") == "佐藤"

    expect admin().delete("/households/{id}").status() == 204
    expect admin().get("/households/{id}").status() == 404
    expect admin().get("/households").json_at("items.0.languages") == `["pt","ja"]`
  })
}

test "a household needs a real block, a language and a sensible limit" {
  with_server(() => {
    id = add_household(Home { name: "Sato", block_id: add_block("North") })
    refused = [
      Home { name: "Ito", block_id: 9 },
      Home { name: "Ito", languages: [] },
      Home { name: "Ito", languages: ["JA"] },
      Home { name: "Ito", languages: ["ja-JP"] },
      Home { name: "Ito", max_calls: -1 },
      Home { name: "Ito", max_calls: 101 },
      Home { name: "Ito", phone: "" },
    ]

    for home in refused {
      expect admin().post("/households", json.encode(home)).status() == 400
      expect admin().patch("/households/{id}", json.encode(home)).status() == 400
    }
  })
}
