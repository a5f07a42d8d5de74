// A tree as rows of the table `entry`. tree_store.stet has the statements that read and write them.
import sql { Row }
import ./tree { Entry, Pause, Profile, Status, Tree }

// An entry as it's read, with its household's profile from the register.
pub data Loaded { id: Int, entry: Entry }
pub Loaded is Row

// An entry as it's written.
pub data EntryRow {
  drill_id: Int,
  household_id: Int,
  status: Status,
  caller_id: Int?,
  calls: Int,
  tier: Int,
  paused: Pause?,
  former_callers: List<Int>,
}

pub EntryRow is Row

spec fn matches(row: EntryRow, entry: Entry) -> Bool {
  // A field that's added to Entry won't compile here until it's been given a column.
  Entry { status, caller_id, calls, tier, paused, former_callers, profile: _ } = entry
  row.status == status
    and row.caller_id == caller_id
    and row.calls == calls
    and row.tier == tier
    and row.paused == paused
    and row.former_callers == former_callers
}

pub fn tree_of(rows: [Loaded]) -> Tree {
  claim every row in rows { result.entries.has(row.id) }
  claim every id, entry in result.entries {
    any row in rows { row.id == id and row.entry == entry }
  }

  Tree { entries: Map.of(rows, row => (row.id, row.entry)) }
}

// Returns a row for each entry that differs from the stored one.
pub fn rows_to_write(drill_id: Int, stored: Tree, changed: Tree) -> List<EntryRow> {
  claim every row in result {
    row.drill_id == drill_id
      and changed.entries.get(row.household_id) is some(entry)
      and matches(row, entry)
  }

  claim every id, entry in changed.entries {
    stored.entries.get(id) == entry or any row in result { row.household_id == id }
  }

  var rows = List<EntryRow>()
  for household_id, entry in changed.entries {
    if stored.entries.get(household_id) == entry { continue }
    Entry { status, caller_id, calls, tier, paused, former_callers, profile: _ } = entry
    rows.push(EntryRow {
      drill_id,
      household_id,
      status,
      caller_id,
      calls,
      tier,
      paused,
      former_callers,
    })
  }

  rows
}

// ## The round trip

// What's assumed of the SQL, and only tested: a drill's rows are then those that were written, and
// the earlier ones of the other households.
spec fn is_upsert(before: [Loaded], written: [EntryRow], after: [Loaded]) -> Bool {
  (every was in before {
    any now in after { now.id == was.id }
  })
    and (every row in written {
      any now in after { now.id == row.household_id }
    })
    and every now in after {
      (any row in written { row.household_id == now.id and matches(row, now.entry) })
        or before.has(now) and every row in written { row.household_id != now.id }
    }
}

// The next tree that's loaded is the one that was saved, while the register stays as it is.
pub proof fn loads_what_was_saved(drill_id: Int, before: [Loaded], changed: Tree, after: [Loaded]) {
  require every a in before {
    every b in before { a.id != b.id or a == b }
  }

  require every was in before { changed.entries.has(was.id) }
  require is_upsert(before, rows_to_write(drill_id, tree_of(before), changed), after)
  require every now in after {
    if changed.entries.get(now.id) is some(entry) { now.entry.profile == entry.profile }
  }

  claim every id: Int { tree_of(after).entries.get(id) == changed.entries.get(id) }
}
