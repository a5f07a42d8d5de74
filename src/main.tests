// These tests run the real server beside an empty database, on a simulated network and clock.
import server/db { Schema }
import server/scenarios { anonymous }
import server/test_db
import ./scene { add_block, admin, with_token }

with scenarios
with Keys, KeyChecks = scene.fake_keys()

fn with_server(steps: fn()) { test_db.run(main, database.Migrations.steps, steps) }

// ## The register

test "an organizer adds blocks, each with a name of its own" {
  with_server(() => {
    expect add_block("一丁目") == 1
    expect admin().post("/blocks", `{"name":"一丁目"}`).text_at("code") == "name_taken"
    expect admin().post("/blocks", `{"name":"\u3000"}`).status() == 400
    expect anonymous().post("/blocks", `{"name":"二丁目"}`).status() == 401
    expect with_token("eve", "a guess").post("/blocks", `{"name":"二丁目"}`).status() == 401
  })
}
