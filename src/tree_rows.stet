// A tree as rows of the table `entry`. tree_store.stet has the statements that read and write them.
import sql { Row }
import ./tree { Entry, Pause, Profile, Status, Tree }

// An entry as it's read, with its household's profile from the register.
pub data Loaded { id: Int, entry: Entry, due_at: Moment? }
pub Loaded is Row

// An entry as it's written.
pub data EntryRow {
  drill_id: Int,
  household_id: Int,
  status: Status,
  caller_id: Int?,
  calls: Int,
  tier: Int,
  paused: Pause?,
  former_callers: List<Int>,
  due_at: Moment?,
}

pub EntryRow is Row

spec fn matches(row: EntryRow, entry: Entry, due_at: Moment?) -> Bool {
  // A field that's added to Entry won't compile here until it's been given a column.
  Entry { status, caller_id, calls, tier, paused, former_callers, profile: _ } = entry
  row.status == status
    and row.caller_id == caller_id
    and row.calls == calls
    and row.tier == tier
    and row.paused == paused
    and row.former_callers == former_callers
    and row.due_at == due_at
}

pub fn tree_of(rows: [Loaded], call_seconds: Int?) -> Tree {
  claim every row in rows { result.entries.has(row.id) }
  claim every id, entry in result.entries {
    any row in rows { row.id == id and row.entry == entry }
  }

  claim every row in rows { row.due_at is none or result.due_at.has(row.id) }
  claim every id, due in result.due_at {
    any row in rows { row.id == id and row.due_at == due }
  }

  claim result.call_seconds == call_seconds

  var due_at = Map<Int, Moment>()
  for row in rows {
    if row.due_at is some(due) { due_at[row.id] = due }
  }

  Tree { entries: Map.of(rows, row => (row.id, row.entry)), call_seconds, due_at }
}

// Returns a row for each household whose entry or clock differs from the stored one.
pub fn rows_to_write(drill_id: Int, stored: Tree, changed: Tree) -> List<EntryRow> {
  claim every row in result {
    row.drill_id == drill_id
      and changed.entries.get(row.household_id) is some(entry)
      and matches(row, entry, changed.due_at.get(row.household_id))
  }

  claim every id, entry in changed.entries {
    stored.entries.get(id) == entry and stored.due_at.get(id) == changed.due_at.get(id)
      or any row in result { row.household_id == id }
  }

  var rows = List<EntryRow>()
  for household_id, entry in changed.entries {
    due_at = changed.due_at.get(household_id)
    if stored.entries.get(household_id) == entry and stored.due_at.get(household_id) == due_at {
      continue
    }

    Entry { status, caller_id, calls, tier, paused, former_callers, profile: _ } = entry
    rows.push(EntryRow {
      drill_id,
      household_id,
      status,
      caller_id,
      calls,
      tier,
      paused,
      former_callers,
      due_at,
    })
  }

  rows
}

// ## The round trip

// What's assumed of the SQL, and only tested: a drill's rows are then those that were written, and
// the earlier ones of the other households.
spec fn is_upsert(before: [Loaded], written: [EntryRow], after: [Loaded]) -> Bool {
  (every was in before {
    any now in after { now.id == was.id }
  })
    and (every row in written {
      any now in after { now.id == row.household_id }
    })
    and every now in after {
      (any row in written {
        row.household_id == now.id and matches(row, now.entry, now.due_at)
      }) or before.has(now) and every row in written { row.household_id != now.id }
    }
}

// The next tree that's loaded is the one that was saved, while the register stays as it is.
pub proof fn loads_what_was_saved(drill_id: Int, before: [Loaded], changed: Tree, after: [Loaded]) {
  require every a in before {
    every b in before { a.id != b.id or a == b }
  }

  require every was in before { changed.entries.has(was.id) }
  require is_upsert(
    before,
    rows_to_write(drill_id, tree_of(before, changed.call_seconds), changed),
    after,
  )
  require every now in after {
    if changed.entries.get(now.id) is some(entry) { now.entry.profile == entry.profile }
  }

  claim every id: Int {
    tree_of(after, changed.call_seconds).entries.get(id) == changed.entries.get(id)
  }

  claim every id, _ in changed.entries {
    tree_of(after, changed.call_seconds).due_at.get(id) == changed.due_at.get(id)
  }
}
