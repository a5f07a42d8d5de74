// Moving the branches that are stranded, and finding callers for households that have none.
part of tree

// ## The rules

// What may happen to a household that no report was about.
spec fn is_fair_move(was: Entry, now: Entry, after: Tree) -> Bool {
  is_same_volunteer(was, now) and remembers_callers(was, now) and match was.status {
    // What was reported stands.
    :reached | :no_answer | :needs_help =>
      now.status == was.status and now.caller_id == was.caller_id
    :no_caller => now.status == :no_caller or has_reached_caller(now, after)
    // It stays with its caller unless they're paused or need a knock. So a branch moves whole.
    :assigned => now.status == :assigned and now.caller_id == was.caller_id
      or is_stranded(was, after) and (now.status == :no_caller or has_reached_caller(now, after))
  }
}

spec fn has_reached_caller(entry: Entry, tree: Tree) -> Bool {
  entry.status == :assigned
    and entry.caller_id is some(caller_id)
    and tree.entries.get(caller_id) is some(caller)
    and caller.status == :reached
    and caller.paused is none
}

spec fn is_stranded(entry: Entry, tree: Tree) -> Bool {
  entry.status == :assigned
    and entry.caller_id is some(caller_id)
    and tree.entries.get(caller_id) is some(caller)
    and (caller.status is not :reached | :assigned or caller.paused is not none)
}

// No household is added or lost, and each but `reported` has moved fairly, if at all.
spec fn moved_fairly(before: Tree, after: Tree, reported: Int?) -> Bool {
  (every id, _ in after.entries { before.entries.has(id) }) and every id, was in before.entries {
    after.entries.get(id) is some(now) and (id == reported or is_fair_move(was, now, after))
  }
}

// ## Handing over

// Finds a reached caller, if there's a suitable one, for each household that needs one.
fn Tree.settle(edit self) {
  proved require is_consistent(self) and none_waits_on_uncalled(self)
  claim is_sound(self) and none_overlooked(self, :handing_over)
  claim moved_fairly(old self, self, none)
  claim none_passed_over(old self, self)
  claim terminates
  claim never panics

  @hand_over_branches()
  spec handed_over = self
  @offer_uncalled()
  proof callers_are_volunteers(old self)
  proof leftovers_stay_fair(old self, handed_over, self)
  proof leftovers_pass_nobody(old self, handed_over, self)
}

// Takes every stranded household from its caller, and offers those that head a branch. The rest
// are left with no caller, so that none of them takes a call that a branch needs.
fn Tree.hand_over_branches(edit self) {
  proved require is_consistent(self)
  claim is_sound(self) and moved_fairly(old self, self, none)
  claim branches_went_first(old self, self) and frees_no_call(old self, self)

  // If nobody can take a branch, its head goes on the door-knock list. That strands the branches
  // below it, and the next round offers those.
  loop {
    invariant is_consistent(self) and moved_fairly(old self, self, none)
    invariant branches_went_first(old self, self) and frees_no_call(old self, self)
    decreases calls_of_unreached_or_paused(self)

    spec at_start = self
    stranded = @in_order_of_need(entry => @has_lost_caller(entry))
    if stranded.is_empty() { return }
    prove stranded.has(stranded[0])
    for at, id in stranded {
      invariant is_consistent(self) and moved_fairly(old self, self, none)
      invariant branches_went_first(old self, self) and frees_no_call(old self, self)
      invariant if at == 0 {
        identical(self, at_start)
      } else {
        calls_of_unreached_or_paused(self) < calls_of_unreached_or_paused(at_start)
      }

      // Going by way of the first tree keeps this proof short.
      prove stranded.has(id)
        and at_start.entries.has(id)
        and (old @entries).has(id)
        and @entries.has(id)
      if @has_lost_caller(@entries[id]) {
        // Only the head of a branch changes callers. Those below it keep theirs.
        spec before = self
        @release(id)
        if @entries[id].limit() > 0 { @offer(id) }
        proof stays_fair(old self, before, self, id)
        proof makes_no_room(before, self, id)
      }
    }
  }
}

fn Tree.offer_uncalled(edit self) {
  proved require is_consistent(self)
  claim is_consistent(self) and none_overlooked(self, :handing_over)
  claim only_uncalled_moved(old self, self)
  claim if none_stranded(old self) { none_stranded(self) }
  claim none_passed_over(old self, self)
  claim only_used_free_calls(old self, self)

  uncalled = @callable(:handing_over)
  for at, id in uncalled {
    invariant is_consistent(self) and only_uncalled_moved(old self, self)
    invariant every other, entry in @entries {
      uncalled[at..].has(other) or not is_overlooked(self, entry, :handing_over)
    }

    if @entries[id].status != :no_caller { continue }
    spec before = self
    prove is_neediest(before, id) by { first_is_neediest(old self, before, uncalled, at) }
    @offer(id)
    proof makes_no_room(before, self, id)
    proof uses_a_free_call(old self, before, self, id)
    proof passes_nobody(old self, before, self, id)
  }
}

fn Tree.has_lost_caller(self, entry: Entry) -> Bool {
  claim result == is_stranded(entry, self)

  entry.status == :assigned
    and entry.caller_id is some(caller_id)
    and @entries.get(caller_id) is some(caller)
    and (caller.status.needs_knock or caller.paused is not none)
}

fn Tree.offer(edit self, id: Int) {
  proved require is_consistent(self) and @entries.get(id)?.status == :no_caller
  claim is_consistent(self) and found_caller_or_none(old self, self, id)
  claim not is_overlooked(self, @entries[id], :handing_over)
  claim calls_of_unreached_or_paused(self) == calls_of_unreached_or_paused(old self)
  claim only_used_free_calls(old self, self)

  if @best_caller(@entries[id], :handing_over) is some(caller_id) { @assign(id, caller_id) }
}

// Gives up the calls that haven't been made. Everyone who hasn't been reached then needs a knock.
fn Tree.stop_calling(edit self) {
  proved require is_sound(self)
  claim is_sound(self) and only_released(old self, self)
  claim every _, entry in @entries { entry.status != :assigned }
  claim terminates
  claim never panics

  ids = @entries.keys()
  for at, id in ids {
    invariant is_consistent(self) and only_released(old self, self)
    invariant every other, entry in @entries { entry.status != :assigned or ids[at..].has(other) }

    if @entries[id].status == :assigned { @release(id) }
  }
}

// Takes a call that hasn't been made away from its caller.
fn Tree.release(edit self, id: Int) {
  proved require is_well_formed(self) and @entries.get(id)?.status == :assigned
  claim is_well_formed(self) and only_lightened(old self, self)
  claim if is_consistent(old self) { is_consistent(self) }
  claim @entries.get(id) is some(now)
    and remembers_callers((old @entries)[id], now)
    and now == Entry {
      ..(old @entries)[id],
      status: :no_caller,
      caller_id: none,
      former_callers: now.former_callers,
    }

  claim every other: Int {
    other == id
      or @entries.get(other) == match (old @entries).get(other) {
        some(was) if other == (old @entries)[id].caller_id => Entry { ..was, calls: was.calls - 1 }
        unchanged => unchanged
      }
  }

  claim if is_stranded((old @entries)[id], old self) {
    calls_of_unreached_or_paused(self) == calls_of_unreached_or_paused(old self) - 1
  }

  caller_id = @entries[id].caller_id else panic("an assigned household has a caller")
  @entries[id].status = :no_caller
  @entries[id].caller_id = none
  @entries[id].former_callers.push_unique(caller_id)
  @entries[caller_id].calls -= 1
}

// ## For the proofs

// Each branch that's handed over takes one of these away, so handing over comes to an end.
spec fn calls_of_unreached_or_paused(tree: Tree) -> Int {
  tree.entries.values().sum(entry => if can_take_over(entry) { 0 } else { entry.calls })
}

spec fn can_take_over(entry: Entry) -> Bool { entry.status == :reached and entry.paused is none }

spec fn has_same_volunteers(before: Tree, after: Tree) -> Bool {
  (every id, _ in after.entries { before.entries.has(id) }) and every id, was in before.entries {
    after.entries.get(id) is some(now) and is_same_volunteer(was, now)
  }
}

// No branch is halfway through being broken up.
spec fn none_waits_on_uncalled(tree: Tree) -> Bool {
  every _, entry in tree.entries {
    if entry.status == :assigned and entry.caller_id is some(caller_id) {
      tree.entries.get(caller_id)?.status != :no_caller
    }
  }
}

spec fn callers_volunteered(tree: Tree) -> Bool {
  every _, entry in tree.entries {
    if entry.caller_id is some(caller_id) and tree.entries.get(caller_id) is some(caller) {
      caller.profile.max_calls > 0
    }
  }
}

// Only heads of branches have new callers, and any that has none couldn't be taken.
spec fn branches_went_first(before: Tree, after: Tree) -> Bool {
  every id, was in before.entries {
    after.entries.get(id) is some(now)
      and if heads_branch(was) {
        not is_overlooked(after, now, :handing_over)
      } else {
        now.caller_id is none or now.caller_id == was.caller_id
      }
  }
}

// Nobody can take the head of a branch that has been broken up, unless it was by their own pause.
spec fn broken_for_good(before: Tree, after: Tree) -> Bool {
  every _, was in before.entries {
    if was.status == :assigned
        and was.caller_id is some(caller_id)
        and after.entries.get(caller_id) is some(caller) {
      caller.paused is not none or not is_overlooked(after, caller, :handing_over)
    }
  }
}

// No household that could take over a call has more room than it had.
spec fn frees_no_call(before: Tree, after: Tree) -> Bool {
  every id, was in before.entries {
    after.entries.get(id) is some(now) and (not can_take_over(was) or now.calls >= was.calls)
  }
}

// Each new caller had been reached, and had room.
spec fn only_used_free_calls(before: Tree, after: Tree) -> Bool {
  every id, was in before.entries {
    after.entries.get(id) is some(now)
      and now.calls >= was.calls
      and if now.caller_id is some(caller_id) and now.caller_id != was.caller_id {
        before.entries.get(caller_id) is some(caller)
          and caller.status == :reached
          and caller.has_room()
      } else {
        true
      }
  }
}

// No household that could get a caller has more need of one.
spec fn is_neediest(tree: Tree, id: Int) -> Bool {
  tree.entries.get(id) is some(entry) and every _, other in tree.entries {
    not (is_overlooked(tree, other, :handing_over) and has_more_need(other, entry))
  }
}

spec fn only_uncalled_moved(before: Tree, after: Tree) -> Bool {
  (every id, _ in after.entries { before.entries.has(id) }) and every id, was in before.entries {
    after.entries.get(id) is some(now)
      and is_same_volunteer(was, now)
      and now.former_callers == was.former_callers
      and (now.status == was.status and now.caller_id == was.caller_id
        or was.status == :no_caller
          and (now.status == :no_caller or has_reached_caller(now, after)))
  }
}

// This household now has a reached caller or none, and the others differ only in their loads.
spec fn found_caller_or_none(before: Tree, after: Tree, id: Int) -> Bool {
  (every other, _ in after.entries { before.entries.has(other) })
    and every other, was in before.entries {
      after.entries.get(other) is some(now)
        and is_same_volunteer(was, now)
        and if other == id {
          remembers_callers(was, now)
            and (now.status == :no_caller or has_reached_caller(now, after))
        } else {
          now.status == was.status
            and now.former_callers == was.former_callers
            and now.caller_id == was.caller_id
            and (not can_take_over(was) or now.calls >= was.calls)
        }
    }
}

proof fn stays_fair(first: Tree, before: Tree, after: Tree, id: Int) {
  require moved_fairly(first, before, none) and found_caller_or_none(before, after, id)
  require before.entries.get(id) is some(was) and is_stranded(was, before)
  claim moved_fairly(first, after, none)
}

proof fn makes_no_room(before: Tree, after: Tree, id: Int) {
  require found_caller_or_none(before, after, id)
  claim every other, now in after.entries {
    other == id
      or is_overlooked(before, before.entries[other], :handing_over)
      or not is_overlooked(after, now, :handing_over)
  }
}

proof fn callers_are_volunteers(tree: Tree) {
  require is_consistent(tree)
  claim callers_volunteered(tree)
}

proof fn leftovers_stay_fair(first: Tree, before: Tree, after: Tree) {
  require moved_fairly(first, before, none) and broken_for_good(first, before)
  require only_uncalled_moved(before, after) and only_used_free_calls(before, after)
  require callers_fit(first) and callers_fit(before) and is_consistent(after)
  claim moved_fairly(first, after, none)
}

proof fn leftovers_pass_nobody(first: Tree, before: Tree, after: Tree) {
  require has_same_volunteers(first, before) and branches_went_first(first, before)
  require only_uncalled_moved(before, after) and only_used_free_calls(before, after)
  require callers_fit(before) and callers_fit(after)
  require none_passed_over(before, after)
  claim none_passed_over(first, after)
}

proof fn first_is_neediest(first: Tree, now: Tree, ids: [Int], at: Int) {
  require 0 <= at < ids.size and now.entries.has(ids[at])
  require is_in_order_of_need(first, ids) and only_uncalled_moved(first, now)
  require every other, entry in now.entries {
    ids[at..].has(other) or not is_overlooked(now, entry, :handing_over)
  }

  claim is_neediest(now, ids[at])
}

proof fn uses_a_free_call(first: Tree, before: Tree, after: Tree, id: Int) {
  require only_uncalled_moved(first, before) and only_used_free_calls(first, before)
  require found_caller_or_none(before, after, id) and only_used_free_calls(before, after)
  claim only_used_free_calls(first, after)
}

proof fn passes_nobody(first: Tree, before: Tree, after: Tree, id: Int) {
  require only_uncalled_moved(first, before) and none_passed_over(first, before)
  require found_caller_or_none(before, after, id) and only_used_free_calls(before, after)
  require before.entries.get(id)?.status == :no_caller and is_neediest(before, id)
  require callers_fit(before) and callers_fit(after)
  claim none_passed_over(first, after)
}
