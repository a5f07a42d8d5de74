// The kind of route that takes a report. It's `tree_routes.change`, except that a report which got
// 409 gets the same 409 when it's resent with its Idempotency-Key.
//
// The library holds a key only for a success. It does remember an `http.Attempt` that's refused,
// but forgets that if another request uses the key, and the report would then be carried out. So a
// refusal is saved with a status that counts as a success, and gets its own back as it's sent.
import error
import json { Json }
import server/db { Tx }
import server/http { Input, Reply }
import server/marks
import server/row_ids
import ./access { Bearer, Member }
import ./tree { Outcome, Report }
import ./tree_routes { Route }
import ./tree_store { Recorded }

// The body of a report, from a call or a door.
pub data NewReport is Json { household_id: Int, outcome: Outcome }

pub fn NewReport.made_by(self, caller_id: Int?) -> Report {
  Report { household_id: @household_id, outcome: @outcome, caller_id }
}

pub fn add<A: Copy + record of Input>(
  edit router: http.Router<Bearer>,
  route: Route<Member, A>,
  handler: pure fn(Member, edit Tx, ..A) -> Recorded fails error.Error allowing marks.InTx,
) {
  from handler

  use = router.use_of_keys<Answer>(:optional)
  router.with(tree_routes.options, group => group.writes(route.planned, call => {
    as_sent(tree_routes.carry_out<Member, A, Answer>(call, use, (member, tx) => {
      inputs = call.inputs<A>()
      answer(edit tx, call.request, same => handler(member, edit same, ..inputs))
    }))
  }))
}

// No route replies with this, and no client would take it to mean that its report was taken.
const status_while_saved = 300

data Refused is Json { body: Text }
Refused is row_ids.Searchable { skip body }

type Answer = taken(Recorded) | refused(Refused)

Answer is Reply {
  fn respond(take self) -> http.Response {
    match take self {
      :taken(recorded) => http.json(200, json.encode(recorded))
      :refused(refusal) => http.json(status_while_saved, refusal.body)
    }
  }
}

// Makes a report. If that fails with 409, it's undone, and only its key is saved.
inline fn answer(edit tx: Tx, request: http.Request, report: marks.Change<Tx, Recorded>) -> Answer {
  recorded = tx.savepoint(report) catch e {
    if e.status != 409 { fail e }
    return :refused(Refused { body: text_of(http.json_errors(request, e)) })
  }

  :taken(recorded)
}

// Gives a saved refusal its own status back.
fn as_sent(take response: http.Response) -> http.Response {
  if response.status == status_while_saved { http.json(409, text_of(response)) } else { response }
}

fn text_of(response: http.Response) -> Text {
  body = response.bytes() else panic("a refusal has a body")
  body.utf8() else panic("JSON is text")
}
