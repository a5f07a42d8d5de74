// In these tests, a household's id is its position in the register.

fn home(
  max_calls: Size = 0,
  speaks: Str = "ja",
  block_id: Int = 1,
  needs_assistance: Bool = false,
) -> Profile {
  Profile {
    block_id,
    languages: speaks.words().map(word => copy word),
    max_calls,
    needs_assistance,
  }
}

// Only household 0 is confirmed to be safe.
fn planned(homes: [Profile]) -> Tree {
  var register = Map<Int, Profile>()
  for id, profile in homes { register[id] = profile }
  plan(register, Set.of([0]))
}

// Shows each household's caller if it's assigned, and otherwise its status.
fn Tree.shown(self) -> Text {
  @entries.values()
    .map(entry => match entry.caller_id {
      some(caller_id) if entry.status == :assigned => "{caller_id}"
      else => copy entry.status.name
    })
    .join(" ")
}

// ## Planning

test "volunteers go at the top, and keep their last call free" {
  expect planned([home(3), home(), home(), home(3), home(3), home()]).shown() == "reached 3 4 0 0 3"
}

test "a caller from the same block is preferred" {
  homes = [home(3), home(3), home(3, block_id: 2), home(block_id: 2), home(block_id: 2), home()]
  expect planned(homes).shown() == "reached 0 0 2 2 1"
}

test "a bilingual volunteer connects those who speak another language" {
  homes = [home(2), home(5, "pt"), home(2, "ja pt"), home(), home(0, "pt"), home(0, "vi")]
  expect planned(homes).shown() == "reached 2 0 0 1 no_caller"
}

test "when calls are short, a household that needs assistance gets one first" {
  expect planned([home(1), home(), home(needs_assistance: true)]).shown() == "reached no_caller 0"
}

test "a thousand households with a volunteer in every three are at most ten calls deep" {
  tree = planned(List.filled_by(1000, id => home(if id % 3 == 0 { 5 } else { 0 }, "ja", id / 20)))
  expect tree.entries.all((_, entry) => not entry.status.needs_knock and entry.tier <= 10)
}
