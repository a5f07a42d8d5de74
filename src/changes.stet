// Every way that a stored tree can change. tree_store.stet saves only what meets these rules.
part of tree

pub type Change =
  | start(register: Map<Int, Profile>, confirmed_safe: Set<Int>)
  | report(Report)
  | follow_register
  | correct(household_id: Int)
  | pause(household_id: Int)
  | resume(household_id: Int)
  | set_deadline(call_seconds: Int?)
  | time_out(due_by: Moment)
  | end

// Why a change wasn't made. tree_store.stet turns each into a reply.
pub type Refusal =
  | unknown_household
  | not_your_call
  | needs_a_visit
  | already_started
  | calls_already_made

// The household whose calls needn't fit the register before this change.
pub fn Change.corrected(self) -> Int? {
  if self is :correct(household_id) { household_id } else { none }
}

// ## The rules

spec fn may_change(tree: Tree, change: Change) -> Bool {
  match change {
    :start(_, _) => tree.entries.is_empty()
    :report(report) => may_report(tree, report)
    :correct(id) => may_correct(tree, id)
    :pause(id) | :resume(id) => tree.entries.has(id)
    :follow_register | :set_deadline(_) | :time_out(_) | :end => true
  }
}

// What each kind of change does, if it's made at `now`.
pub spec fn is_result_of(change: Change, before: Tree, after: Tree, now: Moment) -> Bool {
  match change {
    :start(register, confirmed_safe) => before.entries.is_empty()
      and is_plan_for(after, register, confirmed_safe)
      and none_overlooked(after, :planning)
    :report(report) => may_report(before, report)
      and is_recorded(before, after, report)
      and moved_fairly(before, after, report.household_id)
      and none_overlooked(after, :handing_over)
      and none_passed_over(before, after)
    :follow_register => moved_fairly(before, after, none)
      and none_overlooked(after, :handing_over)
      and none_passed_over(before, after)
    :correct(id) => may_correct(before, id)
      and is_corrected(before, after, id)
      and leaves_reports_alone(before, after)
      and none_overlooked(after, :handing_over)
      and none_passed_over(before, after)
    :pause(id) => is_pause_set(before, after, id, :asked)
    :resume(id) => is_pause_set(before, after, id, none)
    :set_deadline(_) => identical(after.entries, before.entries)
    :time_out(due_by) => is_timed_out(before, after, min(due_by, now))
    :end => only_released(before, after)
      and every _, entry in after.entries { entry.status != :assigned }
  }
}

// What no change may do, including a kind that's added later.
pub spec fn does_no_harm(change: Change, before: Tree, after: Tree) -> Bool {
  has_same_households(before, after)
    and replacements_are_reached(before, after)
    and reports_stand(change, before, after)
    and callers_are_still_heard(before, after)
}

// Once a tree is planned, nobody is dropped from it or slipped into it. The profiles come from the
// register, so a change to one here would be lost.
spec fn has_same_households(before: Tree, after: Tree) -> Bool {
  (before.entries.is_empty() or every id, _ in after.entries { before.entries.has(id) })
    and every id, was in before.entries { after.entries.get(id)?.profile == was.profile }
}

// A new caller has been reached, and only takes a call whose caller can't make it.
spec fn replacements_are_reached(before: Tree, after: Tree) -> Bool {
  every id, was in before.entries {
    if after.entries.get(id) is some(now)
        and now.caller_id is not none
        and now.caller_id != was.caller_id {
      has_reached_caller(now, after)
        and (was.status == :no_caller or is_stranded(was, after) or no_longer_fits(was, before))
    }
  }
}

// Only a report on a household makes it reached, or undoes an earlier report on it.
spec fn reports_stand(change: Change, before: Tree, after: Tree) -> Bool {
  every id, was in before.entries {
    if after.entries.get(id) is some(now)
        and now.status != was.status
        and not (was.status is :assigned | :no_caller and now.status is :assigned | :no_caller) {
      change is :report(report)
        and report.household_id == id
        and (now.status != :reached or report.outcome == :safe)
        and (was.status != :needs_help or report.outcome == :safe and report.caller_id is none)
    }
  }
}

// Those who can ask for help for a household are whoever could before, and its caller. So they're
// just those who have had the call, however often it has moved.
spec fn callers_are_still_heard(before: Tree, after: Tree) -> Bool {
  every id, now in after.entries {
    every caller_id: Int {
      may_ask_for_help(after, id, caller_id)
        == (may_ask_for_help(before, id, caller_id) or now.caller_id == caller_id)
    }
  }
}

spec fn may_ask_for_help(tree: Tree, household_id: Int, caller_id: Int) -> Bool {
  may_report(tree, Report { household_id, outcome: :needs_help, caller_id })
}

// ## Rules that several kinds of change share

// Nobody becomes reached, and each household that has a report keeps its status and its caller.
spec fn leaves_reports_alone(before: Tree, after: Tree) -> Bool {
  every id, was in before.entries {
    after.entries.get(id) is some(now)
      and if was.status is :assigned | :no_caller {
        now.status is :assigned | :no_caller
      } else {
        now.status == was.status and now.caller_id == was.caller_id
      }
  }
}

// What `does_no_harm` asks of a change that isn't a report.
spec fn harms_no_call(before: Tree, after: Tree) -> Bool {
  does_no_harm(:follow_register, before, after) and leaves_reports_alone(before, after)
}

// Nothing has changed, except that some calls which hadn't been made have been given up.
spec fn only_released(before: Tree, after: Tree) -> Bool {
  (every id, _ in after.entries { before.entries.has(id) }) and every id, was in before.entries {
    after.entries.get(id) is some(now)
      and is_same_volunteer(was, now)
      and remembers_callers(was, now)
      and (now.status == was.status and now.caller_id == was.caller_id
        or was.status == :assigned and now.status == :no_caller)
  }
}

spec fn is_same_volunteer(was: Entry, now: Entry) -> Bool {
  now.profile == was.profile and now.paused == was.paused
}

spec fn remembers_callers(was: Entry, now: Entry) -> Bool {
  every caller_id: Int {
    has_had_call(now, caller_id) == (has_had_call(was, caller_id) or now.caller_id == caller_id)
  }
}

spec fn has_had_call(entry: Entry, caller_id: Int) -> Bool {
  entry.caller_id == caller_id or entry.former_callers.has(caller_id)
}

// ## Making a change

pub fn Tree.apply(edit self, change: Change, now: Moment) {
  proved require is_sound_except(self, change.corrected())
  claim if succeeds { is_sound(self) } else { identical(self, old self) }
  claim succeeds == may_change(old self, change)
  claim if succeeds { is_result_of(change, old self, self, now) }
  claim if succeeds { does_no_harm(change, old self, self) }
  claim if succeeds { pauses_stand(change, old self, self, now) }
  claim if succeeds { keeps_time(change, old self, self, now) }
  claim if succeeds and change is :pause(_) | :resume(_) | :set_deadline(_) | :time_out(_) {
    leaves_reports_alone(old self, self)
  }

  claim terminates
  claim never panics

  making_call = @caller_making_call(change)
  @change_entries(change, now)
  spec changed = self
  if change is :set_deadline(call_seconds) { @set_deadline(call_seconds) }
  @set_clocks(making_call, now)
  proof clocks_change_no_result(change, old self, changed, self, now)
}

fn Tree.change_entries(edit self, change: Change, now: Moment) {
  proved require is_sound_except(self, change.corrected())
  claim if succeeds { is_sound(self) } else { identical(self, old self) }
  claim succeeds == may_change(old self, change)
  claim if succeeds { is_result_of(change, old self, self, now) }
  claim if succeeds { does_no_harm(change, old self, self) }
  claim if succeeds { pauses_stand(change, old self, self, now) }
  claim if succeeds and change is :pause(_) | :resume(_) | :set_deadline(_) | :time_out(_) {
    leaves_reports_alone(old self, self)
  }

  claim identical(self, Tree { ..old self, entries: @entries })

  match change {
    :start(register, confirmed_safe) => {
      if not @entries.is_empty() { fail Refusal.already_started }
      @entries = plan(register, confirmed_safe).entries
    }
    :report(report) => @record(report)
    :follow_register => @settle()
    :correct(id) => @correct(id)
    :pause(id) => @set_paused(id, :asked)
    :resume(id) => @set_paused(id, none)
    :set_deadline(_) => {}
    :time_out(due_by) => @time_out(min(due_by, now))
    :end => @stop_calling()
  }
}

// ## For the proofs

proof fn clocks_change_no_result(
  change: Change,
  before: Tree,
  changed: Tree,
  after: Tree,
  now: Moment,
) {
  require identical(after.entries, changed.entries) and is_result_of(change, before, changed, now)
  claim is_result_of(change, before, after, now)
}
