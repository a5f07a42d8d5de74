// A caller's list, their reports of answers and silences, and pausing them.
import json { Json }
import server/db { Tx }
import server/http
import server/verbs { Verbs }
import ./access { Bearer, Call, Member, Standing }
import ./drills
import ./report_routes { NewReport }
import ./tree { Pause }
import ./tree_routes
import ./tree_store { Caller, Recorded }

pub fn add_routes(edit router: http.Router<Bearer>) {
  router.query("GET /drills/:drill_id/callers/:caller_id/calls", list_calls)
  report_routes.add(edit router, "POST /drills/:drill_id/callers/:caller_id/calls", report_call)
  tree_routes.change(edit router, "POST /drills/:drill_id/callers/:caller_id/pause", pause)
  tree_routes.change(edit router, "POST /drills/:drill_id/callers/:caller_id/resume", resume)
}

data Calls is Json { items: List<Call>, paused: Pause?, due_at: Moment? }

// It isn't paged, since the caller's limit keeps it short.
fn list_calls(member: Member, edit tx: Tx, drill_id: Int, caller_id: Int) -> Calls {
  // A caller sees only their own list, and only while the drill is open.
  claim if succeeds {
    drills.check_open(_, drill_id) returned _
      and any access.calls_of(asker, _, asked_drill, asked_caller) returned calls {
        asker.account == member.account
          and asked_drill == drill_id
          and asked_caller == caller_id
          and result.items == calls
      }
  }

  access.check_speaks_for(member, caller_id)
  drills.check_open(edit tx, drill_id)
  Standing { paused, due_at } = access.standing_of(member, edit tx, drill_id, caller_id)
  Calls { items: access.calls_of(member, edit tx, drill_id, caller_id), paused, due_at }
}

fn report_call(
  member: Member,
  edit tx: Tx,
  drill_id: Int,
  caller_id: Int,
  new: NewReport,
) -> Recorded {
  access.check_speaks_for(member, caller_id)
  drills.check_open(edit tx, drill_id)
  tree_store.record(edit tx, drill_id, new.made_by(caller_id), member.account.id.value)
}

fn pause(member: Member, edit tx: Tx, drill_id: Int, caller_id: Int) -> Caller {
  claim never uses access.reports_for_tree

  access.check_may_pause(member, edit tx, caller_id)
  drills.check_open(edit tx, drill_id)
  tree_store.set_paused(edit tx, drill_id, caller_id, is_paused: true)
}

fn resume(member: Member, edit tx: Tx, drill_id: Int, caller_id: Int) -> Caller {
  claim never uses access.reports_for_tree

  access.check_may_pause(member, edit tx, caller_id)
  drills.check_open(edit tx, drill_id)
  tree_store.set_paused(edit tx, drill_id, caller_id, is_paused: false)
}
