// Choosing a caller for a household, in the plan or in a hand-over.
part of tree

// When a call is given out.
type Stage = planning | handing_over

// ## The rules

// The plan may count on a caller who is still to be called. A replacement has already been reached.
spec fn may_be_chosen(status: Status, stage: Stage) -> Bool {
  status == :reached or stage == :planning and status == :assigned
}

// This household has no caller, though one that may be chosen isn't paused, has room and could talk
// to it.
spec fn is_overlooked(tree: Tree, entry: Entry, stage: Stage) -> Bool {
  entry.status == :no_caller and any _, caller in tree.entries {
    may_be_chosen(caller.status, stage)
      and caller.paused is none
      and caller.calls < caller.profile.max_calls
      and can_talk(caller.profile, entry.profile)
  }
}

spec fn none_overlooked(tree: Tree, stage: Stage) -> Bool {
  every _, entry in tree.entries { not is_overlooked(tree, entry, stage) }
}

// ## Giving out calls

fn share_language(a: Profile, b: Profile) -> Bool {
  claim result == can_talk(a, b)

  a.languages.any(language => b.languages.has(language))
}

fn Entry.has_room(self) -> Bool { @calls < @limit() }

fn Entry.is_free_at(self, stage: Stage) -> Bool {
  claim result == (@has_room() and may_be_chosen(@status, stage))

  @has_room() and match stage {
    :planning => not @status.needs_knock
    :handing_over => @status == :reached
  }
}

fn Entry.can_call(self, callee: Entry) -> Bool {
  @has_room() and share_language(@profile, callee.profile)
}

// The caller with the lowest rank is chosen. The fields are compared in order, and false is lower.
type Rank {
  // Those with more languages are saved for the households that need them.
  language_count: Int,

  // A last call is saved for a stranded branch.
  is_last_call: Bool,

  // Those near the top are reached first, so theirs are the most useful last calls to save.
  last_call_height: Int,
  is_in_other_block: Bool,
  tier: Int,
  calls: Int,
}

Rank is Ordered

fn Entry.rank_as_caller(self, callee: Entry) -> Rank {
  // With a limit of 2, saving the last call would leave a single chain.
  is_last_call = @profile.max_calls >= 3 and @calls == @profile.max_calls - 1
  Rank {
    language_count: @profile.languages.size,
    is_last_call,
    last_call_height: if is_last_call { -@tier } else { 0 },
    is_in_other_block: @profile.block_id != callee.profile.block_id,
    tier: @tier,
    calls: @calls,
  }
}

// Returns the best caller for `callee` among those that may be chosen at this stage.
fn Tree.best_caller(self, callee: Entry, stage: Stage) -> Int? {
  claim match result {
    some(id) => @entries.get(id) is some(caller)
      and may_be_chosen(caller.status, stage)
      and caller.can_call(callee)
    none => every _, caller in @entries {
      not (may_be_chosen(caller.status, stage) and caller.can_call(callee))
    }
  }

  var spoken = LanguageSet {}
  spoken.add_all_of(callee.profile)

  var best: (Rank, Int)? = none
  for id, caller in @entries {
    if not caller.is_free_at(stage) { continue }
    candidate = (caller.rank_as_caller(callee), id)
    if best is some(earlier) and earlier < candidate { continue }

    // Languages are the slowest to test, so they come last. The set quickly rules out a caller who
    // shares none. It goes by slots, which other text than the register's codes may share, so only
    // comparing the lists makes sure of a match.
    if spoken.has_any_of(caller.profile) and share_language(caller.profile, callee.profile) {
      best = candidate
    }
  }

  best.map(found => found.1)
}

// Returns the households with no caller that are worth a search for one, out of those that can make
// at least `min_calls`. A search looks at the whole tree, so this saves one for each of the rest.
fn Tree.callable(self, stage: Stage, min_calls: Int = 0) -> List<Int> {
  claim every id in result { @entries.has(id) }
  claim every id, entry in @entries {
    if counted_limit(entry) >= min_calls and is_overlooked(self, entry, stage) { result.has(id) }
  }

  claim is_in_order_of_need(self, result)

  on_offer = @languages_on_offer(stage)
  @in_order_of_need(entry => {
    entry.status == :no_caller and entry.limit() >= min_calls and on_offer.has_any_of(entry.profile)
  })
}

// The set has every language of each caller who may be chosen at this stage, and has room.
spec fn covers_callers(languages: LanguageSet, tree: Tree, stage: Stage) -> Bool {
  every _, caller in tree.entries {
    if caller.has_room() and may_be_chosen(caller.status, stage) {
      has_all_of(languages, caller.profile)
    }
  }
}

fn Tree.languages_on_offer(self, stage: Stage) -> LanguageSet {
  claim covers_callers(result, self, stage)

  var languages = LanguageSet {}
  for _, caller in @entries {
    if caller.is_free_at(stage) { languages.add_all_of(caller.profile) }
  }

  languages
}

fn Tree.assign(edit self, id: Int, caller_id: Int) {
  proved require is_consistent(self)
  proved require @entries.get(id) is some(callee)
    and callee.status == :no_caller
    and @entries.get(caller_id) is some(caller)
    and caller.can_call(callee)
    and (caller.status == :reached or caller.status == :assigned and caller.tier < callee.tier)

  claim is_consistent(self)
  claim @entries.get(id) == Entry { ..(old @entries)[id], status: :assigned, caller_id }
  claim @entries.get(caller_id)
    == Entry { ..(old @entries)[caller_id], calls: (old @entries)[caller_id].calls + 1 }
  claim every other: Int {
    other == id or other == caller_id or @entries.get(other) == (old @entries).get(other)
  }

  claim count_uncalled(self) == count_uncalled(old self) - 1

  @entries[id].status = :assigned
  @entries[id].caller_id = caller_id
  @entries[caller_id].calls += 1
}
