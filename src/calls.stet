// A caller's list, and their reports of answers and silences.
import json { Json }
import sql { Row }
import server/db { Tx }
import server/http
import server/verbs { Verbs }
import ./access { Member }
import ./drills
import ./tree { Outcome, Report, Status }
import ./tree_store { Recorded }

pub fn add_routes(edit router: http.Router<Text>) {
  router.query("GET /drills/:drill_id/callers/:caller_id/calls", list_calls)
  router.change("POST /drills/:drill_id/callers/:caller_id/calls", report_call)
}

// A caller is told only what they need to make the call.
data Call is Json, Row {
  household_id: Int,
  name: Text,
  phone: Text,
  languages: List<Text>,
  status: Status,
}

data Calls is Json { items: List<Call> }

// The calls that are still to be made come first. The caller's limit keeps the list short.
fn list_calls(member: Member, edit tx: Tx, drill_id: Int, caller_id: Int) -> Calls {
  access.check_speaks_for(member, caller_id)
  drills.check_open(edit tx, drill_id)

  items = tx.all<Call>("""
    select household_id, name, phone, languages, status
    from {access.callees(member, drill_id, caller_id)} callee
    order by status <> 'assigned', needs_assistance desc, household_id
    """)
  Calls { items }
}

data NewReport is Json { household_id: Int, outcome: Outcome }

fn report_call(
  member: Member,
  edit tx: Tx,
  drill_id: Int,
  caller_id: Int,
  new: NewReport,
) -> Recorded {
  access.check_speaks_for(member, caller_id)
  drills.check_open(edit tx, drill_id)

  report = Report { household_id: new.household_id, outcome: new.outcome, caller_id }
  tree_store.record(edit tx, drill_id, report, member.account.id.value)
}
