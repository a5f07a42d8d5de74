// Recording what callers and block leaders report.
part of tree

pub type Outcome = safe | needs_help | no_answer
pub Outcome is Json
pub Outcome is Row

// A report with no caller is from a knock on the door.
pub data Report { household_id: Int, outcome: Outcome, caller_id: Int? }
pub Report is Row

pub type Refusal = unknown_household | not_your_call | needs_a_visit

// Records a report, and hands over whatever it strands.
pub fn Tree.record(edit self, report: Report) {
  proved require is_sound(self)
  claim is_sound(self)
  claim fails == ((old self).refusal(report) is not none)
  claim if fails { identical(self, old self) }
  claim if succeeds { moved_fairly(old self, self, report.household_id) }
  claim if succeeds { none_overlooked(self, [:reached]) }

  // The household is reached if it's said to be safe, and otherwise on the door-knock list.
  claim if succeeds {
    @entries.get(report.household_id) is some(now)
      and if report.outcome == :safe {
        now.status == :reached
      } else {
        now.status is :no_answer | :needs_help
      }
  }

  // A call that has been made goes on counting toward its caller's limit.
  claim if succeeds {
    (old @entries).get(report.household_id) is some(was)
      and @entries.get(report.household_id) is some(now)
      and now.profile == was.profile
      and now.caller_id
        == if report.caller_id is none and was.status == :assigned { none } else { was.caller_id }
  }

  // Silence is never recorded as safe: nobody becomes reached but by a report that they are safe.
  claim every id, now in @entries {
    if now.status == :reached and (old @entries)[id].status != :reached {
      id == report.household_id and report.outcome == :safe
    }
  }

  // A request for help stands until someone at the door finds them safe.
  claim every id, was in old @entries {
    if was.status == :needs_help and @entries[id].status != :needs_help {
      id == report.household_id and report.outcome == :safe and report.caller_id is none
    }
  }

  if @refusal(report) is some(reason) { fail reason }

  id = report.household_id
  status = status_after(report.outcome, @entries[id].status)

  // A knock takes the place of the call, so the caller has room for another.
  if report.caller_id is none and @entries[id].status == :assigned { @release(id) }
  @set_reported(id, status)
  @settle()
}

fn Tree.refusal(self, report: Report) -> Refusal? {
  // Only its own caller may report a call to a household.
  claim if result is none and report.caller_id is some(caller_id) {
    @entries.get(report.household_id) is some(entry) and entry.caller_id == caller_id
  }

  // A knock on any household's door may be reported, and so may any call that's waiting.
  claim if @entries.get(report.household_id) is some(entry)
      and (report.caller_id is none
        or entry.status == :assigned and entry.caller_id == report.caller_id) {
    result is none
  }

  entry = @entries.get(report.household_id)
  caller_id = report.caller_id else return if entry is none { :unknown_household } else { none }
  if not (entry is some(callee) and callee.caller_id == caller_id) { return :not_your_call }
  if report.outcome == :safe and entry?.status == :needs_help { return :needs_a_visit }
  none
}

table status_after(outcome: Outcome, before: Status) -> Status {
  :safe       | _           => :reached
  :needs_help | _           => :needs_help
  :no_answer  | :needs_help => :needs_help
  :no_answer  | _           => :no_answer
}

fn Tree.set_reported(edit self, id: Int, status: Status) {
  proved require is_consistent(self)
    and @entries.has(id)
    and status is :reached | :no_answer | :needs_help
  claim is_consistent(self)
  claim @entries.get(id) == Entry { ..(old @entries)[id], status }
  claim every other: Int {
    other == id or @entries.get(other) == (old @entries).get(other)
  }

  @entries[id].status = status
}
