// One drill's calling tree, as a plain value. Nothing here reads the database or the clock.
part changes, checking, choosing, correcting, deadlines, handover, languages, need, pausing
part planning, reporting

import json { Json }
import sql { Row }

// A household with a status that `needs_knock` is on the door-knock list. It has `no_caller` if
// nobody suitable has room to call it.
pub table Status | needs_knock: Bool {
  reached        | false
  assigned       | false
  no_caller      | true
  no_answer      | true
  needs_help     | true
}

pub Status is Json
pub Status is Row

// Why a household is making no more calls.
pub type Pause = asked | overdue
pub Pause is Json
pub Pause is Row

// What the register says of a household.
pub data Profile {
  block_id: Int,
  languages: List<Language>,
  max_calls: Size,
  needs_assistance: Bool,
}

pub Profile is Row

// Where a household stands in the tree.
pub data Entry {
  profile: Profile,
  status: Status = :no_caller,
  caller_id: Int? = none,  // Who is to call it. That stays once they've called.
  calls: Size = 0,         // How many calls it has been given, whether or not it has made them.
  tier: Size = 0,          // How many calls from the top it was in the plan.
  paused: Pause? = none,

  // Those from whom the call to it has been taken away. They may still report that it needs help.
  former_callers: List<Int> = [],
}

pub Entry is Row

// The keys are the households' ids.
pub data Tree {
  entries: Map<Int, Entry> = Map(),
  call_seconds: Int? = none,         // How long a caller has for each call, if there's a deadline.
  due_at: Map<Int, Moment> = Map(),  // When each clock that's running runs out.
}

// ## What makes a tree sound

spec fn can_talk(a: Profile, b: Profile) -> Bool {
  any language in a.languages { b.languages.has(language) }
}

// An assigned household has one caller, who is another household.
spec fn callers_fit(tree: Tree) -> Bool {
  every id, entry in tree.entries {
    match entry.caller_id {
      some(caller_id) =>
        entry.status != :no_caller and caller_id != id and tree.entries.has(caller_id)
      none => entry.status != :assigned
    }
  }
}

spec fn loads_add_up(tree: Tree) -> Bool {
  every id, entry in tree.entries {
    entry.calls == tree.entries.values().count(other => other.caller_id == id)
  }
}

// Nobody has more calls than they can manage, or is to call someone that they can't talk to. A
// household that has just been corrected is let off.
spec fn fits_register(tree: Tree, corrected: Int?) -> Bool {
  every id, entry in tree.entries {
    id == corrected
      or entry.calls <= entry.profile.max_calls
        and (not lacks_language(entry, tree) or entry.caller_id == corrected)
  }
}

// A call that has been made needs no language in common.
spec fn lacks_language(entry: Entry, tree: Tree) -> Bool {
  entry.status == :assigned
    and entry.caller_id is some(caller_id)
    and tree.entries.get(caller_id) is some(caller)
    and not can_talk(caller.profile, entry.profile)
}

// A household only waits for one that has no report yet if that's nearer the top. So no households
// wait for each other in a circle.
spec fn has_no_circle(tree: Tree) -> Bool {
  every _, entry in tree.entries {
    if entry.status == :assigned
        and entry.caller_id is some(caller_id)
        and tree.entries.get(caller_id) is some(caller)
        and caller.status is :assigned | :no_caller {
      caller.tier < entry.tier
    }
  }
}

// Nobody waits for a call from a household that's paused, or on the door-knock list.
spec fn none_stranded(tree: Tree) -> Bool {
  every _, entry in tree.entries {
    if entry.status == :assigned
        and entry.caller_id is some(caller_id)
        and tree.entries.get(caller_id) is some(caller) {
      caller.status is :reached | :assigned and caller.paused is none
    }
  }
}

// This much holds whatever the register says.
spec fn is_well_formed(tree: Tree) -> Bool {
  callers_fit(tree) and loads_add_up(tree) and has_no_circle(tree)
}

// This much holds even while a branch is being moved.
spec fn is_consistent(tree: Tree) -> Bool { is_well_formed(tree) and fits_register(tree, none) }

pub spec fn is_sound(tree: Tree) -> Bool { is_consistent(tree) and none_stranded(tree) }

pub spec fn is_sound_except(tree: Tree, corrected: Int?) -> Bool {
  is_well_formed(tree) and fits_register(tree, corrected) and none_stranded(tree)
}

// Following the callers up from this household gets to a reached one within this many steps.
spec fn leads_to_reached(tree: Tree, id: Int, steps: Int) -> Bool {
  decreases steps

  entry = tree.entries.get(id) else return false
  if entry.status != :assigned or steps <= 0 { return entry.status == :reached }
  entry.caller_id is some(caller_id) and leads_to_reached(tree, caller_id, steps - 1)
}

// Nobody waits for a call that can't come.
pub proof fn every_call_can_come(tree: Tree, id: Int, steps: Int) {
  require is_sound(tree)
  require tree.entries.get(id) is some(entry) and entry.status == :assigned and steps > entry.tier
  claim leads_to_reached(tree, id, steps)
  decreases steps

  if tree.entries[id].caller_id is some(caller_id) and tree.entries[caller_id].status == :assigned {
    every_call_can_come(tree, caller_id, steps - 1)
  }
}
