// Who gets a caller first, when there aren't enough calls for everyone.
part of tree

// ## The rules

// A paused household counts as having a limit of 0.
spec fn counted_limit(entry: Entry) -> Int {
  match entry.paused {
    some(_) => 0
    none => entry.profile.max_calls
  }
}

spec fn has_more_need(first: Entry, second: Entry) -> Bool {
  counted_limit(first) > counted_limit(second)
    or counted_limit(first) == counted_limit(second)
      and first.profile.needs_assistance
      and not second.profile.needs_assistance
}

spec fn is_ahead(first_id: Int, first: Entry, second_id: Int, second: Entry) -> Bool {
  has_more_need(first, second) or not has_more_need(second, first) and first_id < second_id
}

spec fn is_in_order_of_need(tree: Tree, ids: [Int]) -> Bool {
  every later in 0..ids.size {
    every earlier in 0..later {
      tree.entries.get(ids[earlier]) is some(first)
        and tree.entries.get(ids[later]) is some(second)
        and is_ahead(ids[earlier], first, ids[later], second)
    }
  }
}

// A volunteer counts even if they have no calls yet, since they make room for others.
spec fn heads_branch(entry: Entry) -> Bool {
  entry.status == :assigned and counted_limit(entry) > 0
}

// Of the households that need a new caller, the heads of branches are first.
spec fn comes_before(first: Entry, second: Entry) -> Bool {
  not heads_branch(second) and (heads_branch(first) or has_more_need(first, second))
}

// No caller takes a household while leaving one with no caller that should have come before it.
spec fn none_passed_over(before: Tree, after: Tree) -> Bool {
  every id, was in before.entries {
    if new_caller(was, after, id) is some(caller) {
      every other, waiting in before.entries {
        if after.entries.get(other)?.status == :no_caller and can_talk(caller, waiting.profile) {
          not comes_before(waiting, was)
        }
      }
    }
  }
}

spec fn new_caller(was: Entry, after: Tree, id: Int) -> Profile? {
  caller_id = try (try after.entries.get(id)).caller_id
  if caller_id == was.caller_id { none } else { after.entries.get(caller_id)?.profile }
}

// ## Putting households in order

// The limit to go by wherever volunteers or higher limits come first.
fn Entry.limit(self) -> Size {
  if @paused is none { @profile.max_calls } else { 0 }
}

// Returns the households that pass `test`, in the order that they get callers. Volunteers are
// first, since each makes room for others, and then those who need assistance.
fn Tree.in_order_of_need(self, test: pure fn(Entry) -> Bool) -> List<Int> {
  claim every id: Int {
    result.has(id) == (@entries.get(id) is some(entry) and test(entry))
  }

  claim is_in_order_of_need(self, result)

  var ids = List<Int>()
  for id, entry in @entries {
    invariant every other: Int {
      ids.count(found => found == other)
        == if not _rest.has(other) and @entries.get(other) is some(done) and test(done) {
          1
        } else {
          0
        }
    }

    if test(entry) { ids.push(id) }
  }

  ids.sorted_by(id => {
    entry = @entries[id]
    (-entry.limit(), not entry.profile.needs_assistance, id)
  })
}
