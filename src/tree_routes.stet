// The kind of route that may change a tree. It's `router.change`, but waits for its turn first.
import error
import type_parts
import server/db { Tx }
import server/http { Input }
import server/marks
import server/repeats
import server/row_ids { Searchable }
import server/verbs
import ./access { Bearer }
import ./turns { Writer }

// A route with a time limit of its own waits without one of the server's slots. Those would run
// out, and leave later reports with no place in line. It's carried out even if its client hangs up.
pub const options = http.Options { time_limit: turns.time_limit, slow: :finish }

pub fn change<W: Writer, A: record of Input, O: Searchable + verbs.Outcome of db.Recorded>(
  edit router: http.Router<Bearer>,
  route: Route<W, A>,
  handler: pure fn(W, edit Tx, ..A) -> O fails error.Error allowing marks.InTx,
) {
  from handler

  use = router.use_of_keys<O>(:optional)
  router.with(options, group => group.writes(route.planned, call => {
    carry_out<W, A, O>(call, use, (writer, tx) => handler(writer, edit tx, ..call.inputs<A>()))
  }))
}

// Waits for a request's turn, and then makes its change unless it's a repeat.
pub inline fn carry_out<W: Writer, A: record of Input, O: Searchable + verbs.Outcome of db.Recorded>(
  call: http.Call<W.By>,
  use: repeats.Use,
  make: marks.ChangeBy<W, Tx, O, error.Error>,
) -> http.Response {
  key = repeats.key_sent(call, use)
  turns.write_in_turn<W, http.Response>(call.by, () => {
    verbs.change_once<http.Router<Bearer>, W, A, O, error.Error>(call, key, use, make)
  })
}

// A method and a path. It doesn't compile unless the handler reads each `:name`.
pub type Route<W: Writer, A> { pub readonly planned: read http.Planned<http.Writes, W.By> }

pub Route<W: Writer, A: record of Input> is FromLiteral<()> {
  fn plan(pieces: [Str], _known: [type_parts.Nothing?]) -> http.Planned<http.Writes, W.By>
      fails type_parts.Refused {
    http.plan<http.Writes, Bearer, W.By>(pieces[0], W.checks, http.taken_by<A>, role: W.role)
  }

  fn fill(plan: http.Planned<http.Writes, W.By>, .._holes: ()) -> Route<W, A> {
    Route { planned: plan }
  }
}
