// Helpers for tests that run the real server beside an empty database, on a simulated network.
import json { Json }
import keys { FakeKeys }
import server/scenarios { TestClient, as_user }

const admin_token: Str = "the admin's token for tests"

// The test database accepts any client, so its password is empty.
pub fn fake_keys() -> FakeKeys {
  FakeKeys.with_keys([("DATABASE_URL", "".bytes), ("ADMIN_TOKEN", admin_token.bytes)])
}

pub fn with_token(name: Str, token: Str) -> TestClient {
  as_user(name).with_header("authorization", "Bearer {token}")
}

pub fn admin() -> TestClient { with_token("admin", admin_token) }

pub fn add_block(name: Str) -> Int {
  admin().post("/blocks", json.object().put("name", name).finish()).int_at("id")
}

pub data Home is Json {
  name: Text,
  block_id: Int = 1,
  address: Text = "1-2-3",
  phone: Text = "03-0000-0000",
  languages: List<Text> = ["ja"],
  max_calls: Int = 0,
  needs_assistance: Bool = false,
}

pub fn add_household(home: Home) -> Int {
  admin().post("/households", json.encode(home)).int_at("id")
}

fn add_account(name: Str, take fields: json.Writer) -> TestClient {
  id = admin().post("/accounts", fields.put("name", name).finish()).int_at("id")
  with_token(name, admin().post("/accounts/{id}/token", "").text_at("token"))
}

pub fn add_resident(name: Str, household_id: Int) -> TestClient {
  add_account(name, json.object().put("role", "resident").put("household_id", household_id))
}

pub fn add_leader(name: Str, block_id: Int) -> TestClient {
  add_account(name, json.object().put("role", "leader").put("block_id", block_id))
}
