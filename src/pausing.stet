// Pausing a caller who can't go on, and letting them resume.
part of tree

// ## The rules

// Pausing a paused household, or resuming one that isn't, changes nothing.
spec fn is_pause_set(before: Tree, after: Tree, id: Int, paused: Pause?) -> Bool {
  before.entries.get(id) is some(was)
    and if (was.paused is none) == (paused is none) {
      identical(after.entries, before.entries)
    } else {
      is_marked_then_settled(before, after, [id], paused)
    }
}

// All of these households are marked first. What follows is held to the rules for any hand-over.
spec fn is_marked_then_settled(before: Tree, after: Tree, ids: [Int], paused: Pause?) -> Bool {
  any marked: Tree {
    only_marked(before, marked, ids, paused)
      and moved_fairly(marked, after, none)
      and none_overlooked(after, :handing_over)
      and none_passed_over(marked, after)
  }
}

spec fn only_marked(before: Tree, after: Tree, ids: [Int], paused: Pause?) -> Bool {
  (every id, _ in after.entries { before.entries.has(id) }) and every id, was in before.entries {
    after.entries.get(id) == if ids.has(id) { Entry { ..was, paused } } else { was }
  }
}

// Whatever the change, only resuming lifts a pause, and nobody is overdue before they're due.
pub spec fn pauses_stand(change: Change, before: Tree, after: Tree, now: Moment) -> Bool {
  every id, was in before.entries {
    if after.entries.get(id) is some(entry) and entry.paused != was.paused {
      match entry.paused {
        none => change is :resume(resumed) and resumed == id
        some(:asked) => was.paused is none and change is :pause(asked) and asked == id
        some(:overdue) => was.paused is none
          and change is :time_out(due_by)
          and before.due_at.get(id) is some(due)
          and due <= min(due_by, now)
      }
    }
  }
}

// ## Pausing

// Pauses a household, or with none resumes it.
fn Tree.set_paused(edit self, id: Int, paused: Pause?) {
  proved require is_sound(self)
  claim is_sound(self)
  claim succeeds == (old @entries).has(id)
  claim if succeeds { is_pause_set(old self, self, id, paused) } else { identical(self, old self) }
  claim harms_no_call(old self, self)
  claim terminates
  claim never panics

  entry = @entries.get(id) else fail Refusal.unknown_household
  if (entry.paused is none) != (paused is none) { @mark_then_settle([id], paused) }
}

// A pause strands the calls that its household hasn't made, so settling hands them over.
fn Tree.mark_then_settle(edit self, ids: [Int], paused: Pause?) {
  proved require is_sound(self) and every id in ids { @entries.has(id) }
  claim is_sound(self) and is_marked_then_settled(old self, self, ids, paused)
  claim harms_no_call(old self, self)
  claim every id, was in old @entries {
    @entries.get(id) is some(now) and now.paused == if ids.has(id) { paused } else { was.paused }
  }

  for at, id in ids {
    invariant is_consistent(self) and only_marked(old self, self, ids[..at], paused)

    @entries[id].paused = paused
  }

  spec marked = self
  @settle()
  proof marking_does_no_harm(old self, marked, self, ids, paused)
}

// ## For the proofs

proof fn marking_does_no_harm(first: Tree, marked: Tree, after: Tree, ids: [Int], paused: Pause?) {
  require only_marked(first, marked, ids, paused) and moved_fairly(marked, after, none)
  require callers_fit(after)
  claim harms_no_call(first, after)
}
