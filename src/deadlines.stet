// The callers' clocks, in a drill that has a deadline.
part of tree

// ## The rules

// A caller's clock runs just while they're reached and have an unmade call.
spec fn is_on_the_clock(tree: Tree, id: Int) -> Bool {
  tree.entries.get(id)?.status == :reached
    and any _, callee in tree.entries { callee.status == :assigned and callee.caller_id == id }
}

// Only a different deadline or their next call gives a caller a fresh start.
spec fn restarts_clock(change: Change, before: Tree, id: Int) -> Bool {
  change is :set_deadline(call_seconds) and call_seconds != before.call_seconds
    or makes_call(change, before, id)
}

// One of this caller's unmade calls is reported in their name.
spec fn makes_call(change: Change, before: Tree, id: Int) -> Bool {
  change is :report(report)
    and report.caller_id == id
    and before.entries.get(report.household_id) is some(callee)
    and callee.status == :assigned
    and callee.caller_id == id
}

// What a change that's made at `now` does to the clocks.
pub spec fn keeps_time(change: Change, before: Tree, after: Tree, now: Moment) -> Bool {
  call_seconds = if change is :set_deadline(given) { given } else { before.call_seconds }
  after.call_seconds == call_seconds and every id: Int {
    after.due_at.get(id) == match call_seconds {
      some(seconds) if is_on_the_clock(after, id) => match before.due_at.get(id) {
        some(due) if not restarts_clock(change, before, id) => due
        else => now + Duration.from_seconds(seconds)
      }
      else => none
    }
  }
}

spec fn is_overdue(tree: Tree, id: Int, now: Moment) -> Bool {
  is_on_the_clock(tree, id) and tree.due_at.get(id) is some(due) and due <= now
}

// All who were due by then are paused before any of their calls is handed over.
spec fn is_timed_out(before: Tree, after: Tree, due_by: Moment) -> Bool {
  overdue = before.entries.keys().filter(id => is_overdue(before, id, due_by))
  if overdue.is_empty() {
    identical(after.entries, before.entries)
  } else {
    is_marked_then_settled(before, after, overdue, :overdue)
  }
}

// ## Nobody waits for ever
// While anyone is assigned, a clock is running. A time-out at or after its time pauses that caller,
// and only resuming lifts a pause. So if requests stop, the callers run out, and nobody is
// assigned.

pub proof fn a_clock_is_running(change: Change, before: Tree, tree: Tree, now: Moment, id: Int) {
  require is_sound(tree) and keeps_time(change, before, tree, now) and tree.call_seconds is not none
  require tree.entries.get(id)?.status == :assigned
  claim any caller_id, _ in tree.due_at { is_on_the_clock(tree, caller_id) }
  decreases tree.entries[id].tier

  if tree.entries[id].caller_id is some(caller_id) {
    if tree.entries[caller_id].status == :assigned {
      a_clock_is_running(change, before, tree, now, caller_id)
    }
  }
}

pub proof fn an_overdue_caller_is_paused(
  before: Tree,
  after: Tree,
  due_by: Moment,
  now: Moment,
  id: Int,
) {
  require is_sound(before) and is_overdue(before, id, due_by) and due_by <= now
  require is_result_of(:time_out(due_by), before, after, now)
  claim before.entries[id].paused is none and after.entries.get(id)?.paused == :overdue
}

// ## Keeping time

// Returns the caller who makes a call by this change, unless they had made it before.
fn Tree.caller_making_call(self, change: Change) -> Int? {
  claim every id: Int { (result == id) == makes_call(change, self, id) }

  :report(report) = change else return none
  callee = try @entries.get(report.household_id)
  if callee.status == :assigned and callee.caller_id == report.caller_id {
    report.caller_id
  } else {
    none
  }
}

fn Tree.callers_on_the_clock(self) -> Set<Int> {
  claim every id: Int { result.has(id) == is_on_the_clock(self, id) }

  var callers = Set<Int>()
  for _, callee in @entries {
    invariant every id in callers { is_on_the_clock(self, id) }
    invariant every other, done in @entries {
      if not _rest.has(other) and done.status == :assigned and done.caller_id is some(id) {
        callers.has(id) or @entries.get(id)?.status != :reached
      }
    }

    if callee.status == :assigned
        and callee.caller_id is some(caller_id)
        and @entries.get(caller_id)?.status == :reached {
      callers.add(caller_id)
    }
  }

  callers
}

fn Tree.time_out(edit self, due_by: Moment) {
  proved require is_sound(self)
  claim is_sound(self) and is_timed_out(old self, self, due_by)
  claim harms_no_call(old self, self)
  claim pauses_stand(:time_out(due_by), old self, self, due_by)
  claim terminates
  claim never panics

  on_the_clock = @callers_on_the_clock()
  overdue = @entries.keys()
    .filter(id => on_the_clock.has(id) and @due_at.get(id) is some(due) and due <= due_by)
  if not overdue.is_empty() { @mark_then_settle(overdue, :overdue) }
}

// Returns when the first clock runs out.
pub fn Tree.next_due_at(self) -> Moment? {
  claim (result is none) == @due_at.is_empty()
  claim if result is some(first) {
    (any _, due in @due_at { due == first }) and every _, due in @due_at { first <= due }
  }

  @due_at.values().min()
}

fn Tree.set_deadline(edit self, call_seconds: Int?) {
  if call_seconds != @call_seconds { @due_at.clear() }
  @call_seconds = call_seconds
}

// Leaves just the clocks that should be running. Each runs on if it was, but for `restarted`'s.
fn Tree.set_clocks(edit self, restarted: Int?, now: Moment) {
  claim every id: Int {
    @due_at.get(id) == match @call_seconds {
      some(seconds) if is_on_the_clock(old self, id) => match (old @due_at).get(id) {
        some(due) if id != restarted => due
        else => now + Duration.from_seconds(seconds)
      }
      else => none
    }
  }

  seconds = @call_seconds else return @due_at.clear()
  afresh = now + Duration.from_seconds(seconds)
  @due_at = Map.of(@callers_on_the_clock().keys(), id => {
    (id, if id == restarted { afresh } else { @due_at.get(id) else afresh })
  })
}
