// Tests that find the routes by themselves, and so also cover any that are added later.
import json
import keys { KeyChecks }
import server/access_test { Customer }
import server/request_search
import server/scenarios { TestClient }
import server/test_db
import ./scene {
  Home, add_block, add_household, add_leader, add_resident, admin, call, knock, pause, resume,
  set_deadline, start_drill, with_open_drill, with_server,
}

with scenarios
with Keys, KeyChecks = scene.fake_keys()

fn private_home(name: Str, block_id: Int) -> Home {
  Home { name, block_id, address: "{name}'s house", phone: "{name}'s phone" }
}

// A block's leader, and the account of a volunteer who can make one call.
data Neighbors {
  block_id: Int,
  volunteer: Int,
  callee: Int,
  uncalled: Int,  // Nobody shares their language.
  leader: TestClient,
  resident: TestClient,
}

fn add_neighbors(name: Str) -> Neighbors {
  block_id = add_block("Block {admin().get("/blocks").int_at("items.size") + 1}")
  volunteer = add_household(Home { ..private_home(name, block_id), max_calls: 1 })
  callee = add_household(private_home("{name}'s neighbor", block_id))
  uncalled = add_household(Home { ..private_home("{name}'s tenant", block_id), languages: ["vi"] })
  (leader, resident) = (add_leader(name, block_id), add_resident("{name} at home", volunteer))
  _ = admin().post("/accounts", json.object().put("name", name).put("role", "organizer").finish())
  Neighbors { block_id, volunteer, callee, uncalled, leader, resident }
}

fn Neighbors.as_customer(self) -> Customer {
  Neighbors { block_id, volunteer, uncalled, leader, resident, callee: _ } = self
  Customer {
    people: [leader, resident],
    staff: [admin()],
    staff_only: [
      "/households/*",
      "/accounts/*",
      "POST /blocks /drills",
      "PATCH /drills/:drill_id",
      "/drills/:drill_id/end",
      "/drills/:drill_id/reports",
    ],
    refused: [(resident, "/drills/:drill_id/* except /drills/:drill_id/callers/*")],
    never_sees: [
      ([resident], "select address from household"),
      ([resident], "select name, phone from household where id = {uncalled}"),
      ([leader], "select address, phone from household where block_id <> {block_id}"),
    ],
    never_changes: [
      ([leader, resident], "select * from household"),
      (
        [leader, resident],
        "select id, role, household_id, block_id, token_hash::text from account",
      ),
      ([leader, resident], "select * from drill"),
      (
        [resident],
        "select household_id from entry where paused is not null and household_id <> {volunteer}",
      ),
      ([resident], "select * from report where caller_id is distinct from {volunteer}"),
    ],
  }
}

fn set_up_block(name: Str) -> Customer {
  block = add_neighbors(name)
  _ = knock(block.leader, block.volunteer, "safe")
  _ = call(block.resident, block.volunteer, block.callee, "no_answer")
  _ = pause(block.leader, block.uncalled)
  _ = pause(block.resident, block.volunteer)
  _ = resume(block.leader, block.volunteer)
  _ = block.resident.get("/drills/1/callers/{block.volunteer}/calls")
  _ = block.leader.get("/drills/1/door-knocks")
  block.as_customer()
}

// This fails if one block's people can see or change another's.
test "each route keeps blocks apart during a drill" {
  set_time_limit(5m)
  access_test.run(
    with_open_drill,
    set_up_block,
    [
      :shared("/blocks"),
      :shared("/drills"),
      // These don't work while both blocks share an open drill. The next test has them.
      :untested("POST /drills"),
      :untested("/drills/:drill_id/end"),
      :untested("DELETE /households/:id"),
    ],
    read_rows: test_db.rows,
  )
}

// Each block has a drill of its own, which ends before the next block's begins.
fn set_up_past_drill(name: Str) -> Customer {
  block = add_neighbors(name)
  _ = admin().delete("/households/{add_household(private_home("{name}'s lodger", block.block_id))}")

  drill_id = start_drill([block.volunteer])
  _ = block.leader.post("/drills/{drill_id}/callers/{block.uncalled}/pause", "")
  _ = admin().post("/drills/{drill_id}/end", "")
  _ = block.leader.get("/drills/{drill_id}/door-knocks")
  block.as_customer()
}

test "each route keeps blocks apart as drills start and end" {
  set_time_limit(5m)
  access_test.run(
    with_server,
    set_up_past_drill,
    [
      :shared("/blocks"),
      :shared("/drills"),
      // A drill is the whole neighborhood's, though each block sees only its own part.
      :shared_input("GET /drills/:drill_id/*", "drill_id"),
      // These need an open drill. The test above has them.
      :untested("PATCH /drills/:drill_id"),
      :untested("/drills/:drill_id/callers/*"),
      :untested("POST /drills/:drill_id/door-knocks"),
    ],
    read_rows: test_db.rows,
  )
}

// Without an example of a deadline, the search spends most of its time looking for one.
fn set_up_timed_block(name: Str) -> Customer {
  for call_seconds in ["3600", "60"] { _ = set_deadline(admin(), call_seconds) }
  set_up_block(name)
}

test "no sequence of requests breaks a rule or gets a 500" (seed: request_search.Seed) {
  set_time_limit(5m)
  request_search.run(with_open_drill, seed, set_up_timed_block)
}
