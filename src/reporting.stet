// Recording what callers and block leaders report.
part of tree

pub type Outcome = safe | needs_help | no_answer
pub Outcome is Json
pub Outcome is Row

// A report with no caller is from a knock on the door.
pub data Report { household_id: Int, outcome: Outcome, caller_id: Int? }
pub Report is Row

// ## The rules

// Any household's door may be knocked on. A call is reported by the household's own caller, who
// can't clear a request for help. A former caller can only make one.
spec fn may_report(tree: Tree, report: Report) -> Bool {
  tree.entries.get(report.household_id) is some(entry) and match report.caller_id {
    none => true
    some(caller_id) => match report.outcome {
      :safe => entry.caller_id == caller_id and entry.status != :needs_help
      :no_answer => entry.caller_id == caller_id
      :needs_help => has_had_call(entry, caller_id)
    }
  }
}

// What a report does to the household that it's about.
spec fn is_recorded(before: Tree, after: Tree, report: Report) -> Bool {
  before.entries.get(report.household_id) is some(was)
    and after.entries.get(report.household_id) is some(now)
    and is_same_volunteer(was, now)
    and remembers_callers(was, now)
    and match report.outcome {
      :safe => now.status == :reached
      :needs_help => now.status == :needs_help
      :no_answer => now.status == if was.status == :needs_help { :needs_help } else { :no_answer }
    }
    // A call that has been made goes on counting toward its caller's limit.
    and if was.status == :assigned and report.caller_id != was.caller_id {
      now.caller_id is none
    } else {
      now.caller_id == was.caller_id
    }
}

// ## Recording

// Records a report, and hands over whatever it strands.
fn Tree.record(edit self, report: Report) {
  proved require is_sound(self)
  claim is_sound(self)
  claim succeeds == may_report(old self, report)
  claim if fails { identical(self, old self) }
  claim if succeeds { is_recorded(old self, self, report) }
  claim if succeeds { moved_fairly(old self, self, report.household_id) }
  claim if succeeds { none_overlooked(self, :handing_over) }
  claim if succeeds { none_passed_over(old self, self) }
  claim terminates
  claim never panics

  // No request for help is missed, and none is made up.
  claim if succeeds and report.outcome == :needs_help {
    @entries.get(report.household_id)?.status == :needs_help
  }

  claim every id, now in @entries {
    if now.status == :needs_help and (old @entries)[id].status != :needs_help {
      id == report.household_id and report.outcome == :needs_help
    }
  }

  // Silence is never recorded as safe: nobody becomes reached but by a report that they are safe.
  claim every id, now in @entries {
    if now.status == :reached and (old @entries)[id].status != :reached {
      id == report.household_id and report.outcome == :safe
    }
  }

  // A request for help stands until someone at the door finds them safe.
  claim every id, was in old @entries {
    if was.status == :needs_help and @entries[id].status != :needs_help {
      id == report.household_id and report.outcome == :safe and report.caller_id is none
    }
  }

  if @refusal(report) is some(reason) { fail reason }

  id = report.household_id
  status = status_after(report.outcome, @entries[id].status)

  // Anyone else's report takes the place of the call, so the caller has room for another.
  if @entries[id].status == :assigned and @entries[id].caller_id != report.caller_id {
    @release(id)
  }

  @set_reported(id, status)
  spec reported = self
  @settle()
  proof others_move_fairly(old self, reported, self, id)
  proof others_pass_nobody(old self, reported, self, id)
}

fn Tree.refusal(self, report: Report) -> Refusal? {
  claim (result is none) == may_report(self, report)

  entry = @entries.get(report.household_id)
  caller_id = report.caller_id else return if entry is none { :unknown_household } else { none }
  callee = entry else return :not_your_call
  if report.outcome == :needs_help and callee.former_callers.has(caller_id) { return none }
  if callee.caller_id != caller_id { return :not_your_call }
  if report.outcome == :safe and callee.status == :needs_help { return :needs_a_visit }
  none
}

table status_after(outcome: Outcome, before: Status) -> Status {
  :safe       | _           => :reached
  :needs_help | _           => :needs_help
  :no_answer  | :needs_help => :needs_help
  :no_answer  | _           => :no_answer
}

fn Tree.set_reported(edit self, id: Int, status: Status) {
  proved require is_consistent(self)
    and @entries.has(id)
    and status is :reached | :no_answer | :needs_help
  claim is_consistent(self)
  claim @entries.get(id) == Entry { ..(old @entries)[id], status }
  claim every other: Int {
    other == id or @entries.get(other) == (old @entries).get(other)
  }

  @entries[id].status = status
}

// ## For the proofs

proof fn others_move_fairly(first: Tree, reported: Tree, after: Tree, id: Int) {
  require every other, _ in reported.entries { first.entries.has(other) }
  require every other, was in first.entries {
    reported.entries.get(other) is some(now)
      and (other == id or now == Entry { ..was, calls: now.calls })
  }

  require moved_fairly(reported, after, none)
  claim moved_fairly(first, after, id)
}

proof fn others_pass_nobody(first: Tree, reported: Tree, after: Tree, id: Int) {
  require every other, was in first.entries {
    reported.entries.get(other) is some(now)
      and (other == id or now == Entry { ..was, calls: now.calls })
  }

  require first.entries.get(id) is some(was)
    and after.entries.get(id) is some(now)
    and now.status != :no_caller
    and (now.caller_id is none or now.caller_id == was.caller_id)
  require none_passed_over(reported, after)
  claim none_passed_over(first, after)
}
