// Changes to a tree take turns, in the order that they arrived at this copy of the service. They'd
// conflict anyway, and waiting here holds no connection to the database. A time-out has a place in
// the same line, so it comes after the reports that were in time, and before all that's later.
import error
import sorted { SortedMap }
import tasks

const max_wait = 45s

// This leaves time for the turn itself.
pub const time_limit = 60s

// When something arrived, and a number that tells apart those that arrived together.
type Ticket = (MonotonicTime, Int)

pub locked port Line = Waiting { join, leave, begin_turn, first_arrival }

// Each ticket has the key that its task waits on. `current` has its turn, and is still in line.
pub type Waiting {
  tickets: SortedMap<Ticket, tasks.Notify> = SortedMap(),
  current: Ticket? = none,
  issued: Int = 0,
}

pub fn Waiting.new() -> Waiting { Waiting {} }

fn Waiting.join(edit self, arrived_at: MonotonicTime, wake: tasks.Notify) -> Ticket {
  @issued += 1
  _ = @tickets.put((arrived_at, @issued), wake)
  (arrived_at, @issued)
}

fn Waiting.leave(edit self, ticket: Ticket) {
  _ = @tickets.remove(ticket)
  if @current == ticket { @current = none }
  if @tickets.first() is some(next) { next.value.wake_all() }
}

// Returns whether it's this ticket's turn.
fn Waiting.begin_turn(edit self, ticket: Ticket) -> Bool {
  if @current is none and @tickets.first()?.key == ticket { @current = ticket }
  @current == ticket
}

fn Waiting.first_arrival(self) -> MonotonicTime? { @tickets.first().map(first => first.key.0) }

// It's given up however its task ends.
unique type Place { ticket: Ticket, wake: tasks.Notify } cleanup Line.leave(ticket)

fn join(arrived_at: MonotonicTime) -> Place {
  wake = tasks.Notify.new()
  Place { ticket: Line.join(arrived_at, wake), wake }
}

// Keeps a place for a request while `prepare` gets it ready to ask for its turn.
pub fn hold_place<R>(arrived_at: MonotonicTime, prepare: fn() -> R) -> R {
  _place = join(arrived_at)
  prepare()
}

// Makes a change, once all that arrived before it are done. Fails with 503 if that takes too long.
pub fn in_turn<R>(arrived_at: MonotonicTime, change: fn() -> R fails error.Error) -> R {
  place = join(arrived_at)
  if not place.wake.wait_until(max_wait, () => Line.begin_turn(place.ticket)) {
    fail error.with_retry_after(error.unavailable("too many changes are waiting"), 5s)
  }

  change()
}

// Returns a time before which everything that arrived is done.
pub fn done_until() -> MonotonicTime {
  now = Clock.monotonic()
  min(now, Line.first_arrival() else now)
}
