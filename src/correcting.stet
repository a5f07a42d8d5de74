// Following a correction to one household's languages or limit. The tree already has its new
// profile, so some of its calls may no longer fit.
part of tree

// ## The rules

// Any correction is taken, except a limit that's below the calls already made.
spec fn may_correct(tree: Tree, id: Int) -> Bool {
  tree.entries.get(id) is some(entry) and calls_made(tree, id) <= entry.profile.max_calls
}

spec fn calls_made(tree: Tree, caller_id: Int) -> Int {
  tree.entries.values().count(entry => entry.caller_id == caller_id and entry.status != :assigned)
}

// Calls are taken away first. What follows is held to the rule for any hand-over.
spec fn is_corrected(before: Tree, after: Tree, id: Int) -> Bool {
  any taken: Tree {
    took_just_enough(before, taken, id) and moved_fairly(taken, after, none)
  }
}

// The calls that are left fit. Each that went had no shared language, or didn't fit the limit.
spec fn took_just_enough(before: Tree, taken: Tree, corrected: Int) -> Bool {
  only_released(before, taken) and is_consistent(taken) and every id, was in before.entries {
    if was.status == :assigned and taken.entries.get(id)?.status == :no_caller {
      lacks_language(was, before)
        or was.caller_id == corrected
          and no_longer_fits(was, before)
          and is_crowded_out(taken, corrected, id, was)
    }
  }
}

// This caller is at their limit, and each call that they've still to make is ahead of this one.
spec fn is_crowded_out(tree: Tree, caller_id: Int, id: Int, entry: Entry) -> Bool {
  tree.entries.get(caller_id) is some(caller)
    and caller.calls >= caller.profile.max_calls
    and every kept_id, kept in tree.entries {
      if kept.status == :assigned and kept.caller_id == caller_id {
        is_ahead(kept_id, kept, id, entry)
      }
    }
}

spec fn no_longer_fits(entry: Entry, tree: Tree) -> Bool {
  lacks_language(entry, tree)
    or entry.status == :assigned
      and entry.caller_id is some(caller_id)
      and tree.entries.get(caller_id) is some(caller)
      and caller.calls > caller.profile.max_calls
}

// ## Correcting

fn Tree.correct(edit self, id: Int) {
  proved require is_sound_except(self, id)
  claim succeeds == may_correct(old self, id)
  claim if fails { identical(self, old self) }
  claim if succeeds { is_sound(self) and none_overlooked(self, :handing_over) }
  claim if succeeds { is_corrected(old self, self, id) }
  claim if succeeds { none_passed_over(old self, self) }
  claim if succeeds { leaves_reports_alone(old self, self) }
  claim if succeeds { does_no_harm(:correct(id), old self, self) }
  claim terminates
  claim never panics

  corrected = @entries.get(id) else fail Refusal.unknown_household
  made = @entries.values().count(entry => entry.caller_id == id and entry.status != :assigned)
  if made > corrected.profile.max_calls { fail Refusal.calls_already_made }

  heads = @in_order_of_need(entry => entry.status == :assigned and entry.limit() > 0)
  @take_away_calls(id)
  spec taken = self
  @offer_released(heads)
  spec offered = self
  @hand_over_branches()
  spec handed_over = self
  @offer_uncalled()
  proof heads_went_first(old self, taken, offered, handed_over, heads)
  proof leftovers_stay_fair(taken, handed_over, self)
  proof leftovers_pass_nobody(old self, handed_over, self)
  proof correction_does_no_harm(old self, taken, self, id)
}

fn Tree.take_away_calls(edit self, id: Int) {
  proved require is_sound_except(self, id) and may_correct(self, id)
  claim took_just_enough(old self, self, id)

  @release_without_language()
  spec talking = self
  @shed_calls(id)
  proof still_fits(old self, talking, self, id)
  proof shed_only_what_did_not_fit(old self, talking, self, id)
}

fn Tree.release_without_language(edit self) {
  proved require is_well_formed(self)
  claim is_well_formed(self) and only_released(old self, self) and only_lightened(old self, self)
  claim every id, was in old @entries {
    (@entries.get(id)?.status != was.status) == lacks_language(was, old self)
  }

  ids = @entries.keys()
  for at, id in ids {
    invariant is_well_formed(self)
      and only_released(old self, self)
      and only_lightened(old self, self)
    invariant every other, was in old @entries {
      if @entries.get(other)?.status == was.status {
        ids[at..].has(other) or not lacks_language(was, old self)
      } else {
        lacks_language(was, old self)
      }
    }

    if @has_lost_language(@entries[id]) { @release(id) }
  }
}

fn Tree.has_lost_language(self, entry: Entry) -> Bool {
  claim result == lacks_language(entry, self)

  entry.status == :assigned
    and entry.caller_id is some(caller_id)
    and @entries.get(caller_id) is some(caller)
    and not share_language(caller.profile, entry.profile)
}

// Brings a caller within their limit, by taking away the unmade calls with the least need.
fn Tree.shed_calls(edit self, caller_id: Int) {
  proved require is_well_formed(self) and may_correct(self, caller_id)
  claim is_well_formed(self) and only_released(old self, self) and only_lightened(old self, self)
  claim @entries.get(caller_id) is some(caller) and caller.calls <= caller.profile.max_calls
  claim only_shed(old self, self, caller_id)

  unmade = @in_order_of_need(entry => entry.status == :assigned and entry.caller_id == caller_id)
  for at, id in reverse unmade {
    invariant is_well_formed(self)
      and only_released(old self, self)
      and only_lightened(old self, self)
    invariant only_shed(old self, self, caller_id)
    invariant lists_unmade_calls(unmade[..at], self, caller_id)
    invariant every other in unmade[..at] { @entries.get(other)?.status == :assigned }

    if @entries[caller_id].calls <= @entries[caller_id].profile.max_calls { return }
    spec before = self
    prove unmade.has(id)
    @release(id)
    prove lists_unmade_calls(unmade[..at], self, caller_id)
    proof last_is_crowded_out(old self, self, caller_id, unmade, at)
    proof sheds_one_more(old self, before, self, caller_id, id)
  }

  proof all_were_made(self, caller_id)
}

// Offers, in order, those of these heads of branches that have been taken from their callers.
fn Tree.offer_released(edit self, heads: [Int]) {
  proved require is_consistent(self) and every id in heads { @entries.has(id) }
  claim is_consistent(self) and only_offered(old self, self, heads)

  for at, id in heads {
    invariant is_consistent(self) and only_offered(old self, self, heads[..at])

    if @entries[id].status != :no_caller { continue }
    spec before = self
    @offer(id)
    proof makes_no_room(before, self, id)
  }
}

// ## For the proofs

// Nobody has more calls than they had, or has lost one that they made.
spec fn only_lightened(before: Tree, after: Tree) -> Bool {
  every id, was in before.entries {
    after.entries.get(id) is some(now)
      and now.calls <= was.calls
      and calls_made(after, id) == calls_made(before, id)
  }
}

spec fn lists_unmade_calls(ids: [Int], tree: Tree, caller_id: Int) -> Bool {
  every id, entry in tree.entries {
    if entry.status == :assigned and entry.caller_id == caller_id { ids.has(id) }
  }
}

spec fn only_shed(before: Tree, after: Tree, caller_id: Int) -> Bool {
  every id, was in before.entries {
    if was.status == :assigned and after.entries.get(id)?.status == :no_caller {
      was.caller_id == caller_id
        and no_longer_fits(was, before)
        and is_crowded_out(after, caller_id, id, was)
    }
  }
}

// Only these households have new callers, and any of them that has none couldn't be taken.
spec fn only_offered(before: Tree, after: Tree, ids: [Int]) -> Bool {
  only_uncalled_moved(before, after) and every id, was in before.entries {
    after.entries.get(id) is some(now)
      and if ids.has(id) {
        not is_overlooked(after, now, :handing_over)
      } else {
        now.caller_id == was.caller_id
      }
  }
}

proof fn still_fits(first: Tree, talking: Tree, after: Tree, corrected: Int) {
  require fits_register(first, corrected)
    and only_released(first, talking)
    and only_lightened(first, talking)
  require every _, entry in talking.entries { not lacks_language(entry, talking) }
  require only_released(talking, after) and only_lightened(talking, after)
  require after.entries.get(corrected) is some(caller) and caller.calls <= caller.profile.max_calls
  claim fits_register(after, none)
}

proof fn shed_only_what_did_not_fit(first: Tree, talking: Tree, after: Tree, corrected: Int) {
  require only_released(first, talking) and only_lightened(first, talking)
  require every id, was in first.entries {
    (talking.entries.get(id)?.status != was.status) == lacks_language(was, first)
  }

  require only_shed(talking, after, corrected)
  require only_released(first, after) and is_consistent(after)
  claim took_just_enough(first, after, corrected)
}

proof fn last_is_crowded_out(first: Tree, now: Tree, caller_id: Int, ids: [Int], at: Int) {
  require 0 <= at < ids.size and first.entries.has(ids[at])
  require is_in_order_of_need(first, ids) and only_released(first, now)
  require now.entries.get(caller_id) is some(caller) and caller.calls >= caller.profile.max_calls
  require lists_unmade_calls(ids[..at], now, caller_id)
  claim is_crowded_out(now, caller_id, ids[at], first.entries[ids[at]])
}

proof fn sheds_one_more(first: Tree, before: Tree, after: Tree, caller_id: Int, id: Int) {
  require only_released(first, before) and only_shed(first, before, caller_id)
  require first.entries.get(id) is some(was)
    and was.caller_id == caller_id
    and no_longer_fits(was, first)
    and is_crowded_out(after, caller_id, id, was)
  require only_released(before, after) and every other, now in after.entries {
    other == id or before.entries.get(other)?.status == now.status
  }

  require after.entries.get(caller_id) is some(caller) and caller.calls >= caller.profile.max_calls
  claim only_shed(first, after, caller_id)
}

proof fn all_were_made(tree: Tree, caller_id: Int) {
  require every _, entry in tree.entries {
    entry.status != :assigned or entry.caller_id != caller_id
  }

  claim calls_made(tree, caller_id)
    == tree.entries.values().count(entry => entry.caller_id == caller_id)
}

proof fn heads_went_first(first: Tree, taken: Tree, offered: Tree, after: Tree, heads: [Int]) {
  require none_stranded(first) and only_released(first, taken) and is_consistent(taken)
  require every id, was in first.entries { heads.has(id) == heads_branch(was) }
  require only_offered(taken, offered, heads) and callers_fit(offered) and callers_fit(after)
  require moved_fairly(offered, after, none) and branches_went_first(offered, after)
  require frees_no_call(offered, after)
  claim moved_fairly(taken, after, none) and broken_for_good(taken, after)
  claim has_same_volunteers(first, after) and branches_went_first(first, after)

  callers_are_volunteers(taken)
  prove branches_went_first(first, after)
}

proof fn correction_does_no_harm(first: Tree, taken: Tree, after: Tree, id: Int) {
  require took_just_enough(first, taken, id)
    and moved_fairly(taken, after, none)
    and callers_fit(after)
  claim is_corrected(first, after, id) and leaves_reports_alone(first, after)
  claim does_no_harm(:correct(id), first, after)
}
