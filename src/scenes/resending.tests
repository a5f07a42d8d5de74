// Sending a write again with its Idempotency-Key.
import json
import keys { KeyChecks }
import server/scenarios { Reply, kill, move_clock, start }
import ../tree { Outcome }
import ./scene {
  Home, add_block, add_household, add_resident, admin, call, correct, keyed, knock, listed, pause,
  resume, run_sql, shown_tree, start_drill, start_pair, stored_rows, with_server, with_token,
}

with scenarios
with Keys, KeyChecks = scene.fake_keys()

test "a refused safe that's resent with its key doesn't clear a later silence at the door" {
  with_server(() => {
    abe = start_pair()
    _ = call(abe, 1, 2, "needs_help")
    first = call(keyed(abe, "k1"), 1, 2, "safe")
    expect first.status() == 409 and first.text_at("code") == "needs_a_visit"
    for outcome in ["safe", "no_answer"] { expect knock(admin(), 2, outcome).status() == 200 }

    before = stored_rows()
    for _ in 0..2 {
      again = call(keyed(abe, "k1"), 1, 2, "safe")
      expect again.status() == 409 and again.body == first.body
      expect admin().get("/drills/1/door-knocks").text_at("items.0.status") == "no_answer"
      expect stored_rows() == before
      kill()
      start([])
    }
  })
}

test "a report that was refused during a pause is taken only with a new key, or none" {
  key = each(some("k2"), none)
  with_server(() => {
    abe = start_pair()
    _ = pause(abe, 1)
    expect call(keyed(abe, "k1"), 1, 2, "safe").text_at("code") == "not_your_call"
    _ = resume(abe, 1)

    again = call(keyed(abe, "k1"), 1, 2, "safe")
    expect again.status() == 409 and again.text_at("code") == "not_your_call"
    expect shown_tree() == "reached 1"

    expect call(key.map(text => keyed(abe, text)) else abe, 1, 2, "safe").status() == 200
    expect shown_tree() == "reached reached"
  })
}

test "a key lasts a day from its first use" {
  with_server(() => {
    abe = keyed(start_pair(), "k1")
    _ = pause(admin(), 1)
    expect call(abe, 1, 2, "safe").status() == 409
    _ = resume(admin(), 1)

    move_clock(24h - 1m)
    expect call(abe, 1, 2, "safe").status() == 409
    move_clock(2m)
    expect call(abe, 1, 2, "safe").status() == 200
  })
}

test "a report that got 500, or another write that was refused, runs again with its key" {
  with_server(() => {
    abe = keyed(start_pair(), "k1")
    _ = run_sql("update household set max_calls = 0 where id = 1")
    expect call(abe, 1, 2, "safe").status() == 500
    correct(1, `{"max_calls":1}`)
    expect call(abe, 1, 2, "safe").status() == 200

    expect keyed(admin(), "k1").delete("/households/2").status() == 409
    _ = admin().post("/drills/1/end", "")
    expect keyed(admin(), "k1").delete("/households/2").status() == 204
  })
}

test "a key is for one request, and belongs to its account" {
  with_server(() => {
    _ = add_household(Home { name: "Abe", block_id: add_block("North"), max_calls: 2 })
    for name in ["Baba", "Chiba"] { _ = add_household(Home { name }) }
    abe = keyed(add_resident("abe", 1), "k1")
    start_drill()
    expect call(abe, 1, 2, "safe").status() == 200

    reused = call(abe, 1, 3, "safe")
    expect reused.status() == 409 and reused.text_at("code") == "key_reused"
    expect shown_tree() == "reached reached 1"

    expect call(keyed(admin(), "k1"), 1, 3, "safe").status() == 200
    expect listed(admin().get("/drills/1/reports")) == [1, 2, 3]
  })
}

test "a report that got 404 runs again with its key" {
  with_server(() => {
    _ = add_household(Home { name: "Abe", block_id: add_block("North"), max_calls: 1 })
    start_drill()
    expect knock(keyed(admin(), "k1"), 2, "needs_help").status() == 404

    expect add_household(Home { name: "Baba" }) == 2
    expect knock(keyed(admin(), "k1"), 2, "needs_help").status() == 200
    knocks = admin().get("/drills/1/door-knocks")
    expect listed(knocks) == [2] and knocks.text_at("items.0.status") == "needs_help"
  })
}

test "a household is registered once for its key, even if it has since been removed" {
  with_server(() => {
    home = json.encode(Home { name: "Abe", block_id: add_block("North") })
    organizer = keyed(admin(), "k1")
    (first, again) = (organizer.post("/households", home), organizer.post("/households", home))
    expect first.status() == 201 and again.status() == 201 and again.body == first.body
    expect admin().get("/households").int_at("items.size") == 1

    expect admin().delete("/households/1").status() == 204
    expect organizer.post("/households", home).status() == 409
    expect admin().get("/households").int_at("items.size") == 0
  })
}

test "a request for a token runs again with its key, and replaces the last" {
  with_server(() => {
    expect admin().post("/accounts", `{"name":"chair","role":"organizer"}`).int_at("id") == 2
    tokens =
      List.filled_by(2, _ => keyed(admin(), "k1").post("/accounts/2/token", "").text_at("token"))
    expect tokens.map(token => with_token("chair", token).get("/me").status()) == [401, 200]
    expect admin().get("/accounts").json_at("items")
      == `[{"id":2,"name":"chair","role":"organizer"}]`
  })
}

// ## Random requests

type KeyNumber = Int where 1 <= it <= 3
data Sent { key: KeyNumber, outcome: Outcome, is_at_door: Bool }
type Happening = send(Sent) | visit(Outcome) | pause(key: KeyNumber?) | resume | end
type Happenings = List<Happening> where it.size <= 10

fn Sent.send(self) -> Reply {
  client = keyed(admin(), "k{@key}")
  if @is_at_door { knock(client, 2, @outcome.name) } else { call(client, 1, 2, @outcome.name) }
}

// A key may also be used for other requests in between, though no client should do that.
test "whatever happens, a report that's resent with its key gets the same reply and changes nothing" (
  happenings: Happenings,
) {
  set_time_limit(120s)
  with_server(() => {
    _ = start_pair()
    var first_replies = Map<Sent, (Int, Text)>()
    for happening in happenings {
      match happening {
        :send(sent) => {
          reply = sent.send()
          expect reply.status() is 200 | 409
          _ = first_replies.get_or_insert(sent, (reply.status(), reply.body))
        }
        :visit(outcome) => _ = knock(admin(), 2, outcome.name)
        :pause(key) => _ = pause(key.map(number => keyed(admin(), "k{number}")) else admin(), 1)
        :resume => _ = resume(admin(), 1)
        :end => _ = admin().post("/drills/1/end", "")
      }

      before = stored_rows()
      for sent, first in first_replies {
        again = sent.send()
        expect (again.status(), again.body) == first
      }

      expect stored_rows() == before
    }
  })
}
