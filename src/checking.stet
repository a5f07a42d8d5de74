// Testing a tree that comes from the database. The proofs start from a sound one.
part of tree

// If a household has just been corrected, its calls needn't fit its profile.
pub fn Tree.is_valid(self, corrected: Int?) -> Bool {
  claim result == is_sound_except(self, corrected)
  claim terminates
  claim never panics

  calls_given = @count_calls()
  @entries.all((id, entry) => {
    entry.calls == (calls_given.get(id) else 0)
      and (id == corrected or entry.calls <= entry.profile.max_calls)
      and @has_valid_caller(id, entry)
      and (is_call_with(corrected, id, entry) or not @has_lost_language(entry))
  })
}

// Returns whether this household is at either end of the call to `callee`.
fn is_call_with(household: Int?, callee_id: Int, callee: Entry) -> Bool {
  household is some(id) and (callee_id == id or callee.caller_id == id)
}

// Returns how many calls each caller has been given.
fn Tree.count_calls(self) -> Map<Int, Int> {
  claim every id: Int {
    (result.get(id) else 0) == @entries.values().count(entry => entry.caller_id == id)
  }

  var counts = Map<Int, Int>()
  entries = @entries.values()
  for at, entry in entries {
    invariant every id: Int {
      (counts.get(id) else 0) == entries[..at].count(done => done.caller_id == id)
    }

    if entry.caller_id is some(caller_id) { counts.increment(caller_id) }
  }

  counts
}

fn Tree.has_valid_caller(self, id: Int, entry: Entry) -> Bool {
  caller_id = entry.caller_id else return entry.status != :assigned
  caller = @entries.get(caller_id) else return false
  if caller_id == id { return false }

  match entry.status {
    :assigned => caller.paused is none
      and (caller.status == :reached or caller.status == :assigned and caller.tier < entry.tier)
    :no_caller => false
    :reached | :no_answer | :needs_help => true
  }
}
