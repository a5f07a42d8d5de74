// The job that pauses callers whose time has run out. Each copy of the service runs it.
import sql { Row }
import tasks
import server/db
import ./access
import ./tree_store
import ./turns

// A busy core may be a moment late in reading a request, so each round goes by how far the line had
// got this long before.
const interval = 500ms

// A round that fails is left to the next, which is soon enough once the fault has gone.
pub fn keep_time() {
  var is_failing = false
  loop {
    done_until = turns.done_until()
    if tasks.sleep(interval) is not :woke { return }
    tasks.limit_waits(turns.time_limit, () => pause_overdue(done_until)) catch e {
      if not is_failing { Log.line("time-outs are failing: {e.detail()}") }
      is_failing = true
      continue
    }

    is_failing = false
  }
}

data Due is Row { id: Int, next_due_at: Moment, now: Moment }

// Pauses those who were due by `done_until`. Anyone who's due later may have a report in the line.
pub fn pause_overdue(done_until: MonotonicTime) {
  claim never uses access.reports_for_tree

  found =
    db.one<Due>("select id, next_due_at, now() from {access.drills()} where next_due_at <= now()")
  drill = found else return

  // This is `done_until` by the database's clock. That was read first, so it can only be early.
  due_by = drill.now - (Clock.monotonic() - done_until)
  if drill.next_due_at > due_by { return }

  // It goes just ahead of whatever was then first in line.
  turns.in_turn(
    done_until - 1us,
    () => db.transaction(tx => tree_store.time_out(edit tx, drill.id, due_by)),
  )
}
