// Drawing the tree at the start of a drill.
part of tree

// Every household is in the tree, and just those that were confirmed count as reached.
spec fn is_plan_for(tree: Tree, register: Map<Int, Profile>, confirmed_safe: Set<Int>) -> Bool {
  (every id, _ in register { tree.entries.has(id) }) and every id, entry in tree.entries {
    register.get(id) == entry.profile
      and entry.former_callers.is_empty()
      and entry.paused is none
      and if confirmed_safe.has(id) {
        entry.status == :reached
      } else {
        entry.status is :assigned | :no_caller
      }
  }
}

// Nothing has changed, except that some households which had no caller now have one.
spec fn only_gained_callers(before: Tree, after: Tree) -> Bool {
  (every id, _ in after.entries { before.entries.has(id) }) and every id, was in before.entries {
    after.entries.get(id) is some(now)
      and is_same_volunteer(was, now)
      and now.former_callers == was.former_callers
      and (now.status == was.status or was.status == :no_caller and now.status == :assigned)
  }
}

// Each round of planning lowers this, or is the last.
spec fn count_uncalled(tree: Tree) -> Int {
  tree.entries.values().count(entry => entry.status == :no_caller)
}

// The plan is no deeper than the number of households in it so far, so a tier can't overflow.
spec fn tiers_fit(tree: Tree) -> Bool {
  every _, entry in tree.entries { entry.tier + count_uncalled(tree) <= tree.entries.size }
}

// Plans who calls whom, starting from the households that are confirmed to be safe.
fn plan(register: Map<Int, Profile>, confirmed_safe: Set<Int>) -> Tree {
  claim is_sound(result)
  claim is_plan_for(result, register, confirmed_safe)
  claim none_overlooked(result, :planning)
  claim terminates
  claim never panics

  var tree = without_callers(register, confirmed_safe)
  tree.plan_calls(min_calls: 1)
  tree.plan_calls(min_calls: 0)
  tree
}

fn without_callers(register: Map<Int, Profile>, confirmed_safe: Set<Int>) -> Tree {
  claim is_sound(result) and tiers_fit(result)
  claim is_plan_for(result, register, confirmed_safe)

  var tree = Tree {}
  for id, profile in register {
    invariant every _, entry in tree.entries {
      entry.caller_id is none and entry.calls == 0 and entry.tier == 0 and entry.status != :assigned
    }

    status: Status = if confirmed_safe.has(id) { :reached } else { :no_caller }
    tree.entries[id] = Entry { profile, status }
  }

  tree
}

// Finds callers for the households that can make at least `min_calls`. It goes round until nothing
// changes, since one may have to wait until a volunteer who shares their language has a caller.
fn Tree.plan_calls(edit self, min_calls: Int) {
  proved require is_sound(self) and tiers_fit(self)
  claim is_sound(self) and tiers_fit(self) and only_gained_callers(old self, self)
  claim if min_calls == 0 { none_overlooked(self, :planning) }

  loop {
    decreases count_uncalled(self)

    if not @plan_round(@callable(:planning, min_calls)) { return }
  }
}

// Returns whether any of these households got a caller.
fn Tree.plan_round(edit self, ids: [Int]) -> Bool {
  proved require is_sound(self) and tiers_fit(self) and every id in ids { @entries.has(id) }
  claim is_sound(self) and tiers_fit(self) and only_gained_callers(old self, self)
  claim result or identical(self, old self)
  claim if result { count_uncalled(self) < count_uncalled(old self) }
  claim result or every id in ids { not is_overlooked(self, @entries[id], :planning) }

  // A search that finds nobody shows that some language has run out. Noting which saves a search
  // for each of the others who wait for it, in each round.
  var on_offer = LanguageSet.full(), has_planned = false
  for at, id in ids {
    invariant covers_callers(on_offer, self, :planning)
    invariant has_planned
      or every done in ids[..at] { not is_overlooked(self, @entries[done], :planning) }

    if @entries[id].status != :no_caller or not on_offer.has_any_of(@entries[id].profile) {
      continue
    }

    caller_id = @best_caller(@entries[id], :planning) else {
      on_offer = @languages_on_offer(:planning)
      continue
    }

    @plan_call(id, caller_id)
    on_offer.add_all_of(@entries[id].profile)
    has_planned = true
  }

  has_planned
}

fn Tree.plan_call(edit self, id: Int, caller_id: Int) {
  proved require is_sound(self) and tiers_fit(self)
  proved require @entries.get(id) is some(callee)
    and callee.status == :no_caller
    and @entries.get(caller_id) is some(caller)
    and caller.can_call(callee)
    and caller.status is :reached | :assigned
  claim is_sound(self) and tiers_fit(self) and only_gained_callers(old self, self)
  claim count_uncalled(self) == count_uncalled(old self) - 1
  claim every other, now in @entries {
    other == id
      or (old @entries).get(other) is some(was)
        and now.status == was.status
        and now.calls >= was.calls
  }

  @entries[id].tier = @entries[caller_id].tier + 1
  prove count_uncalled(self) == count_uncalled(old self)
  @assign(id, caller_id)
}
