// Random drills, compared with a model that knows only the register and what was said. It learns
// who calls whom as residents do.
import json
import keys { KeyChecks }
import server/scenarios { TestClient }
import ../samples { Resident, plain_resident }
import ../tree { Outcome }
import ./scene {
  Home, add_block, add_calling_leader, add_household, admin, call, knock, listed, start_drill,
  with_server,
}

with scenarios
with Keys, KeyChecks = scene.fake_keys()

type Action =
  | phone(pick: u8, said: Outcome)
  | visit(pick: u8, said: Outcome)
  | move_block(pick: u8)
  | change_assistance(pick: u8)
  | change_details(pick: u8)
  | register(Resident)

type Actions = List<Action> where it.size <= 8

// Each is keyed by the household's id. `callers` has only the calls that are still to be made.
data Model {
  homes: Map<Int, Home> = Map(),
  said: Map<Int, Outcome> = Map(),
  callers: Map<Int, Int> = Map(),
}

fn Model.register(edit self, resident: Resident) {
  home = Home {
    name: "Sato {@homes.size + 1}",
    phone: "03-{@homes.size + 1}",
    block_id: resident.block_id(),
    languages: resident.languages(["ja", "pt"]),
    max_calls: resident.max_calls,
    needs_assistance: resident.needs_assistance,
  }

  @homes[add_household(home)] = home
}

fn Model.hear(edit self, id: Int, said: Outcome) {
  if not (said == :no_answer and @said.get(id) == :needs_help) { @said[id] = said }
}

fn Model.picked(self, pick: u8) -> Int { 1 + Int(pick) % @homes.size }

fn Model.act(edit self, action: Action, leaders: [TestClient]) {
  match action {
    :phone(pick, said) => if not @callers.is_empty() {
      id = @callers.keys()[Int(pick) % @callers.size]
      expect call(admin(), @callers[id], id, said.name).status() == 200
      @hear(id, said)
    }
    :visit(pick, said) => {
      id = @picked(pick)
      expect knock(leaders[@homes[id].block_id - 1], id, said.name).status() == 200
      @hear(id, said)
    }
    :move_block(pick) => {
      id = @picked(pick)
      @homes[id].block_id = 3 - @homes[id].block_id
      expect admin().patch("/households/{id}", json.encode(@homes[id])).status() == 200
    }
    :change_assistance(pick) => {
      id = @picked(pick)
      @homes[id].needs_assistance = not @homes[id].needs_assistance
      expect admin().patch("/households/{id}", json.encode(@homes[id])).status() == 200
    }
    :change_details(pick) => {
      id = @picked(pick)
      @homes[id].name += "'"
      @homes[id].phone += "-0"
      expect admin().patch("/households/{id}", json.encode(@homes[id])).status() == 200
    }
    :register(resident) => @register(resident)
  }
}

// Reads every household's list of calls, and returns who is to call whom.
fn Model.read_callers(self) -> Map<Int, Int> {
  var callers = Map<Int, Int>()
  for caller_id, caller in @homes {
    calls = admin().get("/drills/1/callers/{caller_id}/calls")
    expect listed(calls).size <= caller.max_calls
    for at, id in listed(calls) {
      if calls.text_at("items.{at}.status") != "assigned" { continue }
      expect not callers.has(id) and not @said.has(id) and @homes[id].languages == caller.languages
      callers[id] = caller_id
    }
  }

  callers
}

fn Model.knocks_in(self, block_id: Int) -> List<Int> {
  @homes.keys()
    .filter(
      id => @homes[id].block_id == block_id and @said.get(id) != :safe and not @callers.has(id)
    )
    .sorted_by(
      id => (@said.get(id) != :needs_help, not @homes[id].needs_assistance, not @said.has(id))
    )
}

// Each of the reader's two lists shows the caller that `caller_id` names, if they may see it.
fn Model.check_callers(self, reader: TestClient, may_see: fn(Int) -> Bool) {
  var caller_ids = Map<Int, Int?>()
  for list in ["households", "door-knocks"] {
    reply = json.parse(reader.get("/drills/1/{list}").body)
    for item in reply.at("items").items() {
      id = item.at("household_id").int()
      if list == "households" { caller_ids[id] = item.at("caller_id").opt_int() }

      shown = (item.at("caller").at("name").opt_text(), item.at("caller").at("phone").opt_text())
      if caller_ids[id] is some(caller_id) and may_see(caller_id) {
        expect shown.0 == @homes[caller_id].name and shown.1 == @homes[caller_id].phone
      } else {
        expect shown.0 is none and shown.1 is none
      }
    }
  }
}

// The leader of block n also makes the calls of household n, wherever that lives.
fn Model.check_lists(self, leaders: [TestClient]) {
  @check_callers(admin(), _ => true)
  for at, leader in leaders {
    expect listed(leader.get("/drills/1/door-knocks")) == @knocks_in(at + 1)

    calls = leader.get("/drills/1/callers/{at + 1}/calls")
    own_calls: List<Int> = if calls.contains("drill_ended") { [] } else { listed(calls) }
    @check_callers(leader, id => @homes[id].block_id == at + 1 or own_calls.has(id))
  }
}

test "a leader's list has all of their block who are neither safe nor waiting for a call" (
  residents: [Resident; 6],
  actions: Actions,
) {
  set_time_limit(120s)
  with_server(() => {
    blocks = ["north", "south"].map(name => add_block(name))
    var model = Model {}
    model.register(plain_resident(max_calls: 3))
    for resident in residents { model.register(resident) }
    leaders = blocks.map(id => add_calling_leader("leader {id}", id, id))
    start_drill()
    model.said[1] = :safe
    model.callers = model.read_callers()
    model.check_lists(leaders)

    for action in actions {
      model.act(action, leaders)
      callers = model.read_callers()
      for id, caller_id in callers {
        expect model.callers.get(id) == caller_id or model.said.get(caller_id) == :safe
      }

      model.callers = callers
      model.check_lists(leaders)
    }

    expect admin().post("/drills/1/end", "").status() == 200
    model.callers.clear()
    model.check_lists(leaders)
  })
}
