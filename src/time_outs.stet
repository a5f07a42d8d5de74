// The job that pauses callers whose time has run out. Each copy of the service runs it.
import sql { Row }
import tasks
import server/db
import ./access
import ./tree_store
import ./turns { Cutoff }

// A round that fails is left to the next, which is soon enough once the fault has gone.
pub fn keep_time() {
  var is_failing = false
  loop {
    cutoff = turns.wait_for_cutoff() else return
    tasks.limit_waits(turns.time_limit, () => pause_overdue(cutoff)) catch e {
      if not is_failing { Log.line("time-outs are failing: {e.detail()}") }
      is_failing = true
      continue
    }

    is_failing = false
  }
}

data Due is Row { id: Int, next_due_at: Moment, now: Moment }

// Pauses those who were due by the cutoff. Anyone who's due later may have a report in the line.
pub fn pause_overdue(cutoff: Cutoff) {
  claim never uses access.reports_for_tree

  found =
    db.one<Due>("select id, next_due_at, now() from {access.drills()} where next_due_at <= now()")
  drill = found else return

  due_by = cutoff.as_moment(database_now: drill.now)
  if drill.next_due_at > due_by { return }
  turns.time_out_in_turn(
    cutoff,
    () => db.transaction(tx => tree_store.time_out(edit tx, drill.id, due_by)),
  )
}
