// One drill's calling tree, as a plain value. Nothing here reads the database or the clock.
part changes, checking, correcting, deadlines, handover, languages, pausing, planning, reporting

import json { Json }
import sql { Row }

// A household with a status that `needs_knock` is on the door-knock list. It has `no_caller` if
// nobody suitable has room to call it.
pub table Status | needs_knock: Bool {
  reached        | false
  assigned       | false
  no_caller      | true
  no_answer      | true
  needs_help     | true
}

pub Status is Json
pub Status is Row

// Why a household is making no more calls.
pub type Pause = asked | overdue
pub Pause is Json
pub Pause is Row

// What the register says of a household.
pub data Profile {
  block_id: Int,
  languages: List<Language>,
  max_calls: Size,
  needs_assistance: Bool,
}

pub Profile is Row

// A household's place in the tree.
pub data Entry {
  profile: Profile,
  status: Status = :no_caller,
  caller_id: Int? = none,  // Who is to call it. That stays once they've called.
  calls: Size = 0,         // How many calls it has been given, whether or not it has made them.
  tier: Size = 0,          // How many calls from the top it was in the plan.
  paused: Pause? = none,

  // Those from whom the call to it has been taken away. They may still report that it needs help.
  former_callers: List<Int> = [],
}

pub Entry is Row

// The keys are the households' ids.
pub data Tree {
  entries: Map<Int, Entry> = Map(),
  call_seconds: Int? = none,         // How long a caller has for each call, if there's a deadline.
  due_at: Map<Int, Moment> = Map(),  // When each clock that's running runs out.
}

// ## The rules

spec fn can_talk(a: Profile, b: Profile) -> Bool {
  any language in a.languages { b.languages.has(language) }
}

// An assigned household has one caller, who is another household.
spec fn callers_fit(tree: Tree) -> Bool {
  every id, entry in tree.entries {
    match entry.caller_id {
      some(caller_id) =>
        entry.status != :no_caller and caller_id != id and tree.entries.has(caller_id)
      none => entry.status != :assigned
    }
  }
}

spec fn loads_add_up(tree: Tree) -> Bool {
  every id, entry in tree.entries {
    entry.calls == tree.entries.values().count(other => other.caller_id == id)
  }
}

// Nobody has more calls than they can manage, or is to call someone that they can't talk to. A
// household that has just been corrected is let off.
spec fn fits_register(tree: Tree, corrected: Int?) -> Bool {
  every id, entry in tree.entries {
    id == corrected
      or entry.calls <= entry.profile.max_calls
        and (not lacks_language(entry, tree) or entry.caller_id == corrected)
  }
}

// A call that has been made needs no language in common.
spec fn lacks_language(entry: Entry, tree: Tree) -> Bool {
  entry.status == :assigned
    and entry.caller_id is some(caller_id)
    and tree.entries.get(caller_id) is some(caller)
    and not can_talk(caller.profile, entry.profile)
}

// A household only waits for one that has no report yet if that's nearer the top. So no households
// wait for each other in a circle.
spec fn has_no_circle(tree: Tree) -> Bool {
  every _, entry in tree.entries {
    if entry.status == :assigned
        and entry.caller_id is some(caller_id)
        and tree.entries.get(caller_id) is some(caller)
        and caller.status is :assigned | :no_caller {
      caller.tier < entry.tier
    }
  }
}

// Nobody waits for a call from a household that's paused, or on the door-knock list.
spec fn none_stranded(tree: Tree) -> Bool {
  every _, entry in tree.entries {
    if entry.status == :assigned
        and entry.caller_id is some(caller_id)
        and tree.entries.get(caller_id) is some(caller) {
      caller.status is :reached | :assigned and caller.paused is none
    }
  }
}

// This much holds whatever the register says.
spec fn is_well_formed(tree: Tree) -> Bool {
  callers_fit(tree) and loads_add_up(tree) and has_no_circle(tree)
}

// This much holds even while a branch is being moved.
spec fn is_consistent(tree: Tree) -> Bool { is_well_formed(tree) and fits_register(tree, none) }

pub spec fn is_sound(tree: Tree) -> Bool { is_consistent(tree) and none_stranded(tree) }

pub spec fn is_sound_except(tree: Tree, corrected: Int?) -> Bool {
  is_well_formed(tree) and fits_register(tree, corrected) and none_stranded(tree)
}

// Following the callers up from this household gets to a reached one within this many steps.
spec fn leads_to_reached(tree: Tree, id: Int, steps: Int) -> Bool {
  decreases steps

  entry = tree.entries.get(id) else return false
  if entry.status != :assigned or steps <= 0 { return entry.status == :reached }
  entry.caller_id is some(caller_id) and leads_to_reached(tree, caller_id, steps - 1)
}

// Nobody waits for a call that can't come.
pub proof fn every_call_can_come(tree: Tree, id: Int, steps: Int) {
  require is_sound(tree)
  require tree.entries.get(id) is some(entry) and entry.status == :assigned and steps > entry.tier
  claim leads_to_reached(tree, id, steps)
  decreases steps

  if tree.entries[id].caller_id is some(caller_id) and tree.entries[caller_id].status == :assigned {
    every_call_can_come(tree, caller_id, steps - 1)
  }
}

// This household has no caller, though one with one of these statuses isn't paused, has room and
// could talk to it.
spec fn is_overlooked(tree: Tree, entry: Entry, statuses: [Status]) -> Bool {
  entry.status == :no_caller and any _, caller in tree.entries {
    statuses.has(caller.status)
      and caller.paused is none
      and caller.calls < caller.profile.max_calls
      and can_talk(caller.profile, entry.profile)
  }
}

spec fn none_overlooked(tree: Tree, statuses: [Status]) -> Bool {
  every _, entry in tree.entries { not is_overlooked(tree, entry, statuses) }
}

// ## Giving out calls

fn share_language(a: Profile, b: Profile) -> Bool {
  claim result == can_talk(a, b)

  a.languages.any(language => b.languages.has(language))
}

// The limit to go by wherever volunteers or higher limits come first.
fn Entry.limit(self) -> Size {
  if @paused is none { @profile.max_calls } else { 0 }
}

fn Entry.has_room(self) -> Bool { @calls < @limit() }

fn Entry.can_call(self, callee: Entry) -> Bool {
  @has_room() and share_language(@profile, callee.profile)
}

type Rank = (Int, Bool, Int, Bool, Int, Int)

// The caller with the lowest rank is chosen. Those with more languages are saved for the households
// that need them.
fn Entry.rank_as_caller(self, callee: Entry) -> Rank {
  // A last call is saved for a stranded branch. With a limit of 2, that would leave a single chain.
  is_last_call = @profile.max_calls >= 3 and @calls == @profile.max_calls - 1

  // Those near the top are reached first, so theirs are the most useful last calls to save.
  furthest_first = if is_last_call { -@tier } else { 0 }

  is_in_other_block = @profile.block_id != callee.profile.block_id
  (@profile.languages.size, is_last_call, furthest_first, is_in_other_block, @tier, @calls)
}

// Returns the best caller for `callee` among the households that have one of these statuses.
fn Tree.best_caller(self, callee: Entry, statuses: [Status]) -> Int? {
  claim match result {
    some(id) =>
      @entries.get(id) is some(caller) and statuses.has(caller.status) and caller.can_call(callee)
    none => every _, caller in @entries {
      not (statuses.has(caller.status) and caller.can_call(callee))
    }
  }

  var spoken = LanguageSet {}
  spoken.add_all_of(callee.profile)

  var best: (Rank, Int)? = none
  for id, caller in @entries {
    if not (caller.has_room() and statuses.has(caller.status)) { continue }
    candidate = (caller.rank_as_caller(callee), id)
    if best is some(earlier) and earlier < candidate { continue }

    // These are the slowest tests, so they come last.
    if spoken.has_any_of(caller.profile) and share_language(caller.profile, callee.profile) {
      best = candidate
    }
  }

  best.map(found => found.1)
}

spec fn is_ahead(first_id: Int, first: Entry, second_id: Int, second: Entry) -> Bool {
  has_more_need(first, second) or not has_more_need(second, first) and first_id < second_id
}

spec fn is_in_order_of_need(tree: Tree, ids: [Int]) -> Bool {
  every later in 0..ids.size {
    every earlier in 0..later {
      tree.entries.get(ids[earlier]) is some(first)
        and tree.entries.get(ids[later]) is some(second)
        and is_ahead(ids[earlier], first, ids[later], second)
    }
  }
}

// Returns the households that pass `test`, in the order that they get callers. Volunteers are
// first, since each makes room for others, and then those who need assistance.
fn Tree.in_order_of_need(self, test: pure fn(Entry) -> Bool) -> List<Int> {
  claim every id: Int {
    result.has(id) == (@entries.get(id) is some(entry) and test(entry))
  }

  claim is_in_order_of_need(self, result)

  var ids = List<Int>()
  for id, entry in @entries {
    invariant every other: Int {
      ids.count(found => found == other)
        == if not _rest.has(other) and @entries.get(other) is some(done) and test(done) {
          1
        } else {
          0
        }
    }

    if test(entry) { ids.push(id) }
  }

  ids.sorted_by(id => {
    entry = @entries[id]
    (-entry.limit(), not entry.profile.needs_assistance, id)
  })
}

// Returns the households with no caller that are worth a search for one, out of those that can make
// at least `min_calls`. A search looks at the whole tree, so this saves one for each of the rest.
fn Tree.callable(self, statuses: [Status], min_calls: Int = 0) -> List<Int> {
  claim every id in result { @entries.has(id) }
  claim every id, entry in @entries {
    if counted_limit(entry) >= min_calls and is_overlooked(self, entry, statuses) { result.has(id) }
  }

  claim is_in_order_of_need(self, result)

  on_offer = @languages_on_offer(statuses)
  @in_order_of_need(entry => {
    entry.status == :no_caller and entry.limit() >= min_calls and on_offer.has_any_of(entry.profile)
  })
}

// The set has every language of each caller who has one of these statuses, and room.
spec fn covers_callers(languages: LanguageSet, tree: Tree, statuses: [Status]) -> Bool {
  every _, caller in tree.entries {
    if caller.has_room() and statuses.has(caller.status) { has_all_of(languages, caller.profile) }
  }
}

fn Tree.languages_on_offer(self, statuses: [Status]) -> LanguageSet {
  claim covers_callers(result, self, statuses)

  var languages = LanguageSet {}
  for _, caller in @entries {
    if caller.has_room() and statuses.has(caller.status) { languages.add_all_of(caller.profile) }
  }

  languages
}

fn Tree.assign(edit self, id: Int, caller_id: Int) {
  proved require is_consistent(self)
  proved require @entries.get(id) is some(callee)
    and callee.status == :no_caller
    and @entries.get(caller_id) is some(caller)
    and caller.can_call(callee)
    and (caller.status == :reached or caller.status == :assigned and caller.tier < callee.tier)

  claim is_consistent(self)
  claim @entries.get(id) == Entry { ..(old @entries)[id], status: :assigned, caller_id }
  claim @entries.get(caller_id)
    == Entry { ..(old @entries)[caller_id], calls: (old @entries)[caller_id].calls + 1 }
  claim every other: Int {
    other == id or other == caller_id or @entries.get(other) == (old @entries).get(other)
  }

  claim count_uncalled(self) == count_uncalled(old self) - 1

  @entries[id].status = :assigned
  @entries[id].caller_id = caller_id
  @entries[caller_id].calls += 1
}
