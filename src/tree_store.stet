// The only code that writes a drill's tree. An entry's profile isn't stored with it, but is read
// from the register.
import error
import sql { Row }
import server/db { Tx }
import ./access
import ./tree { Entry, Profile, Status, Tree }

data Registered is Row { id: Int, profile: Profile }

// Plans the tree of a new drill.
pub fn start(edit tx: Tx, drill_id: Int, confirmed_safe: Set<Int>) {
  households = tx.all<Registered>("""
    select id, block_id, languages, max_calls, needs_assistance from {access.households_for_tree()}
    """)
  register = Map.of(households, household => (household.id, household.profile))
  if not confirmed_safe.keys().all(id => register.has(id)) {
    fail error.with_field(error.bad_request("That isn't a household."), "confirmed_safe")
  }

  save(edit tx, drill_id, Tree {}, tree.plan(register, confirmed_safe))
}

data EntryRow is Row {
  drill_id: Int,
  household_id: Int,
  status: Status,
  caller_id: Int?,
  calls: Int,
  tier: Int,
}

// Writes the entries that differ from the stored ones.
fn save(edit tx: Tx, drill_id: Int, stored: Tree, changed: Tree) {
  proved require tree.is_sound(changed)

  var rows = List<EntryRow>()
  for household_id, entry in changed.entries {
    if stored.entries.get(household_id) == entry { continue }
    Entry { status, caller_id, calls, tier, profile: _ } = entry
    rows.push(EntryRow { drill_id, household_id, status, caller_id, calls, tier })
  }

  _ = tx.insert_all(access.entries_for_tree(), rows, on_conflict: """
    (drill_id, household_id) do update set
      status = excluded.status, caller_id = excluded.caller_id, calls = excluded.calls,
      tier = excluded.tier
    """)
}
