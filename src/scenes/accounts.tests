// Accounts and their tokens.
import keys { KeyChecks }
import tasks
import server/scenarios { TestClient }
import ./scene {
  Home, add_block, add_household, add_leader, add_organizer, add_resident, admin, with_open_drill,
  with_server,
}

with scenarios
with Keys, KeyChecks = scene.fake_keys()

test "only organizers keep the register and hand out tokens" {
  with_server(() => {
    home = add_household(Home { name: "Sato", block_id: add_block("North") })
    (sato, leader) = (add_resident("sato", home), add_leader("leader", 1))
    expect sato.get("/me").int_at("household_id") == home
    expect leader.get("/me").int_at("block_id") == 1

    for client in [sato, leader] {
      expect client.get("/blocks").status() == 200
      for path in ["/households", "/households/1", "/accounts"] {
        expect client.get(path).status() == 403
      }

      for path in ["/blocks", "/households", "/accounts", "/accounts/2/token"] {
        expect client.post(path, "").status() == 403
      }

      expect client.patch("/households/1", `{"max_calls":9}`).status() == 403
      expect client.delete("/households/1").status() == 403
      expect client.delete("/accounts/2").status() == 403
    }
  })
}

test "a token ends when it's replaced, or its account or household is removed" {
  with_server(() => {
    home = add_household(Home { name: "Sato", block_id: add_block("North") })
    clients = ["replaced", "removed", "moved"].map(name => add_resident(name, home))
    expect admin().post("/accounts/2/token", "").status() == 201
    expect admin().delete("/accounts/3").status() == 204
    expect clients.map(client => client.get("/me").status()) == [401, 401, 200]

    expect admin().delete("/households/{home}").status() == 204
    expect clients[2].get("/me").status() == 401

    expect admin().delete("/accounts/1").status() == 404
    expect admin().post("/accounts/1/token", "").status() == 404
  })
}

test "a resident needs a household, and a leader a block" {
  with_server(() => {
    _ = add_block("North")
    refused = [
      `{"name":"a","role":"resident"}`,
      `{"name":"a","role":"resident","household_id":1}`,
      `{"name":"a","role":"leader"}`,
      `{"name":"a","role":"leader","block_id":2}`,
      `{"name":"a","role":"organizer","block_id":1}`,
    ]

    for body in refused { expect admin().post("/accounts", body).status() == 400 }
    expect admin().post("/accounts", `{"name":"a","role":"organizer"}`).status() == 201
  })
}

// ## A token that's revoked while its request is arriving

// Sends a request slowly, and has the admin send another before all of it has arrived.
fn overtaken(client: TestClient, request: (Str, Str), by_admin: (Str, Str)) -> Int {
  (status, _) = tasks.all(
    () => client.with_slow_body(1s).call(request.0, request.1, `{      }`).status(),
    () => {
      _ = tasks.sleep(500ms)
      expect admin().call(by_admin.0, by_admin.1, "").status() is 201 | 204
    },
  )
  status
}

test "an organizer who's removed can't get another's token by a request that they had begun" {
  with_server(() => {
    (leaver, chair) = (add_organizer("leaver"), add_organizer("chair"))
    expect overtaken(leaver, ("POST", "/accounts/3/token"), ("DELETE", "/accounts/2")) == 401
    expect chair.get("/me").status() == 200
  })
}

test "a token that's replaced can't get the next one by a request that it had begun" {
  with_server(() => {
    renew = ("POST", "/accounts/2/token")
    expect overtaken(add_organizer("thief"), renew, renew) == 401
  })
}

// This finds each route by itself. An organizer may use them all, so only the token is at fault.
test "no route takes a write whose token was revoked while it was arriving" {
  (method, suffix) = each(("DELETE", ""), ("POST", "/token"))
  with_open_drill(() => {
    writes = scenarios.served_routes().filter(route => route.0 != "GET")
    expect not writes.is_empty()

    var let_in = List<Text>()
    for (verb, pattern) in writes {
      organizer = add_organizer("organizer")
      revoke = "/accounts/{organizer.get("/me").int_at("id")}{suffix}"
      path = scenarios.fill_in_path(pattern, ["1"])[0]
      if overtaken(organizer, (verb, path), (method, revoke)) != 401 {
        let_in.push("{verb} {pattern}")
      }
    }

    expect let_in == []
  })
}
