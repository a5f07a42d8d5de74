// A report that got 409 gets the same 409 when it's resent with its Idempotency-Key.
//
// The library holds a key only for a success. It does remember an `http.Attempt` that's refused,
// but forgets that if another request uses the key, and the report would then be carried out. So a
// refusal is saved with a status that counts as a success, and gets its own back as it's sent.
import json { Json }
import server/db { Tx }
import server/http { Reply }
import server/marks
import server/row_ids
import ./tree_store { Recorded }

// No route replies with this, and no client would take it to mean that its report was taken.
const status_while_saved = 300

pub data Refused is Json { body: Text }
pub Refused is row_ids.Searchable { skip body }

pub type Answer = taken(Recorded) | refused(Refused)

pub Answer is Reply {
  fn respond(take self) -> http.Response {
    match take self {
      :taken(recorded) => http.json(200, json.encode(recorded))
      :refused(refusal) => http.json(status_while_saved, refusal.body)
    }
  }
}

// Makes a report. If that fails with 409, it's undone, and only its key is saved.
pub inline fn answer(
  edit tx: Tx,
  request: http.Request,
  report: marks.Change<Tx, Recorded>,
) -> Answer {
  recorded = tx.savepoint(report) catch e {
    if e.status != 409 { fail e }
    return :refused(Refused { body: text_of(http.json_errors(request, e)) })
  }

  :taken(recorded)
}

// Gives a saved refusal its own status back. tree_routes.stet passes each response through this.
pub fn as_sent(take response: http.Response) -> http.Response {
  if response.status == status_while_saved { http.json(409, text_of(response)) } else { response }
}

fn text_of(response: http.Response) -> Text {
  body = response.bytes() else panic("a refusal has a body")
  body.utf8() else panic("JSON is text")
}
