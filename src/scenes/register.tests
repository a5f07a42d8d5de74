// Keeping the register of blocks and households, between drills.
import json
import keys { KeyChecks }
import server/scenarios { anonymous }
import ./scene {
  Home, add_block, add_household, admin, shown_tree, start_drill, with_server, with_token,
}

with scenarios
with Keys, KeyChecks = scene.fake_keys()

test "an organizer adds blocks, each with a name of its own" {
  with_server(() => {
    expect add_block("一丁目") == 1
    expect admin().post("/blocks", `{"name":"一丁目"}`).text_at("code") == "name_taken"
    expect admin().post("/blocks", `{"name":"\u3000"}`).status() == 400
    expect anonymous().post("/blocks", `{"name":"二丁目"}`).status() == 401
    expect with_token("eve", "a guess").post("/blocks", `{"name":"二丁目"}`).status() == 401
    expect admin().get("/blocks").json_at("items") == `[{"id":1,"name":"一丁目"}]`
  })
}

test "an organizer records, changes and removes households" {
  with_server(() => {
    (north, south) = (add_block("North"), add_block("South"))
    id = add_household(Home { name: "佐藤", block_id: north, needs_assistance: true })
    _ = add_household(Home { name: "Silva", block_id: north, languages: ["pt", "ja"] })

    changed = admin().patch("/households/{id}", `{"block_id":2,"max_calls":3}`)
    expect changed.int_at("max_calls") == 3 and changed.json_at("needs_assistance") == "true"
    expect admin().get("/households/{id}").body == changed.body

    in_south = admin().get("/households?block_id={south}")
    expect in_south.int_at("items.size") == 1 and in_south.text_at("items.0.name") == "佐藤"

    expect admin().delete("/households/{id}").status() == 204
    expect admin().get("/households/{id}").status() == 404
    expect admin().get("/households").json_at("items.0.languages") == `["pt","ja"]`
  })
}

test "a household needs a real block, a language and a sensible limit" {
  with_server(() => {
    id = add_household(Home { name: "Sato", block_id: add_block("North") })
    refused = [
      Home { name: "Ito", block_id: 9 },
      Home { name: "Ito", languages: [] },
      Home { name: "Ito", languages: ["JA"] },
      Home { name: "Ito", languages: ["ja-JP"] },
      Home { name: "Ito", max_calls: -1 },
      Home { name: "Ito", max_calls: 101 },
      Home { name: "Ito", phone: "" },
    ]

    for home in refused {
      expect admin().post("/households", json.encode(home)).status() == 400
      expect admin().patch("/households/{id}", json.encode(home)).status() == 400
    }
  })
}

test "a household's fields are limited in characters, and its languages to ten" {
  with_server(() => {
    longest = Home {
      name: "佐".repeat(100),
      block_id: add_block("North"),
      address: "町".repeat(200),
      phone: "0".repeat(50),
      languages: "abcdefghij".char_list().map(letter => "a{letter}"),
    }

    too_long = [
      Home { ..longest, name: "佐".repeat(101) },
      Home { ..longest, address: "町".repeat(201) },
      Home { ..longest, phone: "0".repeat(51) },
      Home { ..longest, languages: longest.languages + ["ak"] },
    ]

    expect admin().post("/households", json.encode(longest)).status() == 201
    for home in too_long {
      expect admin().post("/households", json.encode(home)).status() == 400
    }
  })
}

test "a language that's listed twice counts once" {
  is_patched = each(false, true)
  with_server(() => {
    _ = add_block("North")
    _ = add_household(Home { name: "Silva", languages: ["ja", "pt"], max_calls: 1 })
    sato = Home { name: "Sato", languages: ["ja", "ja"], max_calls: 1 }
    _ = add_household(if is_patched { Home { name: "Sato" } } else { sato })
    if is_patched {
      expect admin().patch("/households/2", json.encode(sato)).status() == 200
    }

    for language in ["ja", "pt"] {
      _ = add_household(Home { name: "Ito", languages: [language] })
    }

    // Silva is saved for the household that speaks only Portuguese.
    start_drill([1, 2])
    expect shown_tree() == "reached reached 2 1"
    expect admin().get("/households/2").json_at("languages") == `["ja"]`
  })
}
