// What the scenes share. A scene runs the real server beside an empty database, on a simulated
// network and clock. A helper that only one subject needs is beside that subject's tests.
import json { Json }
import keys { FakeKeys }
import sql
import time
import server/db { Db, Schema }
import server/scenarios { Reply, TestClient, as_user, checkpoint, wait }
import server/test_db
import ../database
import ../main as service

// ## The server and its clients

pub fn with_server(steps: fn()) { test_db.run(service.main, database.Migrations.steps, steps) }

const admin_token: Str = "the admin's token for tests"

// The test database accepts any client, so its password is empty.
pub fn fake_keys() -> FakeKeys {
  FakeKeys.with_keys([("DATABASE_URL", "".bytes), ("ADMIN_TOKEN", admin_token.bytes)])
}

pub fn with_token(name: Str, token: Str) -> TestClient {
  as_user(name).with_header("authorization", "Bearer {token}")
}

pub fn admin() -> TestClient { with_token("admin", admin_token) }

pub fn keyed(client: TestClient, key: Str) -> TestClient {
  client.with_header("idempotency-key", key)
}

// ## The register and accounts

pub fn add_block(name: Str) -> Int {
  admin().post("/blocks", json.object().put("name", name).finish()).int_at("id")
}

pub data Home is Json {
  name: Text,
  block_id: Int = 1,
  address: Text = "1-2-3",
  phone: Text = "03-0000-0000",
  languages: List<Text> = ["ja"],
  max_calls: Int = 0,
  needs_assistance: Bool = false,
}

pub fn add_household(home: Home) -> Int {
  admin().post("/households", json.encode(home)).int_at("id")
}

pub fn correct(id: Int, body: Str) {
  expect admin().patch("/households/{id}", body).status() == 200
}

fn add_account(name: Str, take fields: json.Writer) -> TestClient {
  id = admin().post("/accounts", fields.put("name", name).finish()).int_at("id")
  with_token(name, admin().post("/accounts/{id}/token", "").text_at("token"))
}

pub fn add_resident(name: Str, household_id: Int) -> TestClient {
  add_account(name, json.object().put("role", "resident").put("household_id", household_id))
}

pub fn add_organizer(name: Str) -> TestClient {
  add_account(name, json.object().put("role", "organizer"))
}

pub fn add_leader(name: Str, block_id: Int) -> TestClient {
  add_account(name, json.object().put("role", "leader").put("block_id", block_id))
}

pub fn add_calling_leader(name: Str, block_id: Int, household_id: Int) -> TestClient {
  fields = json.object().put("role", "leader").put("block_id", block_id)
  add_account(name, fields.put("household_id", household_id))
}

// ## Starting a drill

data NewDrill is Json { name: Text, confirmed_safe: List<Int>, call_seconds: Int? }

pub fn ask_to_start(client: TestClient, confirmed_safe: [Int], call_seconds: Int? = none) -> Reply {
  client.post("/drills", json.encode(NewDrill { name: "September", confirmed_safe, call_seconds }))
}

// Returns the new drill's id.
pub fn start_drill(confirmed_safe: [Int] = [1], call_seconds: Int? = none) -> ignorable Int {
  started = ask_to_start(admin(), confirmed_safe, call_seconds)
  expect started.status() == 201
  started.int_at("id")
}

// Registers this neighborhood, where those in [brackets] live in block 2, and starts drill 1.
//
//     1 Abe ─┬─ 2 Baba ─── 4 Doi ─┬─ 6 Fujii
//            │                    └─ 7 Goto, who needs assistance
//            └─ [3 Chiba] ─ [5 Endo]        [8 Hoang], with whom nobody shares a language
pub fn start_sample_drill() {
  for name in ["North", "South"] { _ = add_block(name) }
  homes = [
    Home { name: "Abe", max_calls: 3 },
    Home { name: "Baba", max_calls: 2, languages: ["ja", "en"] },
    Home { name: "Chiba", max_calls: 2, block_id: 2 },
    Home { name: "Doi", max_calls: 2, languages: ["en", "ko"] },
    Home { name: "Endo", block_id: 2 },
    Home { name: "Fujii", languages: ["ko"] },
    Home { name: "Goto", languages: ["ko"], needs_assistance: true },
    Home { name: "Hoang", languages: ["vi"], block_id: 2 },
  ]

  for home in homes { _ = add_household(home) }
  expect start_drill() == 1
}

// Registers one block, where all speak Japanese and Chiba Portuguese too, and starts drill 1.
//
//     1 Abe ─┬─ 2 Baba ─── 4 Doi
//            └─ 3 Chiba
pub fn start_small_drill(call_seconds: Int? = none) {
  _ = add_block("North")
  homes = [
    Home { name: "Abe", phone: "03-0000-0001", max_calls: 3 },
    Home { name: "Baba", phone: "03-0000-0002", max_calls: 2 },
    Home { name: "Chiba", phone: "03-0000-0003", max_calls: 2, languages: ["ja", "pt"] },
    Home { name: "Doi", phone: "03-0000-0004" },
  ]

  for home in homes { _ = add_household(home) }
  expect start_drill([1], call_seconds) == 1
  expect shown_tree() == "reached 1 1 2"
}

// Starts drill 1, in which Abe is to call Baba and can make no other call. Returns Abe's account.
pub fn start_pair() -> TestClient {
  _ = add_household(Home { name: "Abe", block_id: add_block("North"), max_calls: 1 })
  _ = add_household(Home { name: "Baba" })
  start_drill()
  add_resident("abe", 1)
}

// Runs a scene in which a drill is already open, on a register of one household.
pub fn with_open_drill(steps: fn()) {
  with_server(() => {
    _ = add_household(Home { name: "Chair", block_id: add_block("Center") })
    start_drill()
    steps()
  })
}

// ## Changing drill 1

fn report_body(household_id: Int, outcome: Str) -> Text {
  json.object().put("household_id", household_id).put("outcome", outcome).finish()
}

pub fn call(client: TestClient, caller_id: Int, household_id: Int, outcome: Str) -> Reply {
  client.post("/drills/1/callers/{caller_id}/calls", report_body(household_id, outcome))
}

pub fn knock(client: TestClient, household_id: Int, outcome: Str) -> Reply {
  client.post("/drills/1/door-knocks", report_body(household_id, outcome))
}

pub fn pause(client: TestClient, caller_id: Int) -> Reply {
  client.post("/drills/1/callers/{caller_id}/pause", "")
}

pub fn resume(client: TestClient, caller_id: Int) -> Reply {
  client.post("/drills/1/callers/{caller_id}/resume", "")
}

pub fn set_deadline(client: TestClient, value: Str) -> Reply {
  client.patch("/drills/1", "\{\"call_seconds\":{value}}")
}

// ## Reading a drill

// Returns the `household_id` of each of a list's items.
pub fn listed(reply: Reply) -> List<Int> {
  List.filled_by(reply.int_at("items.size"), at => reply.int_at("items.{at}.household_id"))
}

// Shows the name of the `caller` of each of a list's items, or "-" if it has none.
pub fn shown_callers(reply: Reply) -> Text {
  list = json.parse(reply.body)
  list.at("items").items().map(item => item.at("caller").at("name").opt_text() else "-").join(" ")
}

// Returns how many calls each household has in drill 1, made or not.
pub fn loads() -> List<Int> {
  reply = admin().get("/drills/1/households")
  List.filled_by(reply.int_at("items.size"), at => reply.int_at("items.{at}.calls"))
}

// Shows each household's caller if it's assigned, and otherwise its status.
pub fn shown_tree(drill_id: Int = 1) -> Text {
  reply = admin().get("/drills/{drill_id}/households")
  List
    .filled_by(reply.int_at("items.size"), at => {
      status = reply.text_at("items.{at}.status")
      if status == "assigned" { reply.json_at("items.{at}.caller_id") } else { status }
    })
    .join(" ")
}

// Shows why each household is paused, or "-" if it isn't.
pub fn shown_pauses(drill_id: Int = 1) -> Text {
  page = json.parse(admin().get("/drills/{drill_id}/households").body)
  page.at("items").items().map(item => item.at("paused").opt_text() else "-").join(" ")
}

// ## Time

pub fn scene_time() -> Moment { Moment.from_ms(checkpoint().at) }

pub fn wait_until(moment: Moment) { wait(moment - scene_time()) }

fn moment_of(text: Str) -> Moment { time.parse(text) else panic("that isn't a time") }

// Returns when drill 1 started.
pub fn drill_start() -> Moment {
  moment_of(admin().get("/drills/1").text_at("drill.started_at"))
}

// Returns the second of drill 1 in which each household is due, if its clock is running.
pub fn due_times() -> List<Int?> {
  started_at = drill_start()
  page = json.parse(admin().get("/drills/1/households").body)
  page.at("items").items().map(item => {
    item.at("due_at").opt_text().map(due => (moment_of(due) - started_at).seconds())
  })
}

// ## Going round the service

// Returns how many rows the statement changed.
pub fn run_sql(statement: sql.Statement) -> Int {
  with db.Pool = db.new_pool(), Db = test_db.of_scene() { db.execute(statement) }
}

// Returns all that's stored of the register and the drills, to show that a request changed nothing.
pub fn stored_rows() -> List<List<Text?>> {
  test_db.rows("select * from household order by id")
    + test_db.rows("select * from drill")
    + test_db.rows("select * from entry order by household_id")
    + test_db.rows("select * from report order by id")
}
