// When a write arrived, and where that puts it in line. Changes to a tree take turns, in the order
// that they arrived at this copy of the service. They'd conflict anyway, and waiting here holds no
// connection to the database.
//
// A time-out has a place in the same line, at its cutoff, and pauses only those who were due by
// then. So a report that was in time is always ahead of it, and nothing later can hold it off.
import error
import keys
import sorted { SortedMap }
import tasks
import server/auth
import server/http { SignedIn, Staff }
import server/verbs
import ./access { Bearer, Member, Organizer }

const max_wait = 45s

// This leaves time for the turn itself.
pub const time_limit = 60s

// ## Writes
// A write has arrived once all of it has been read, so one that's sent slowly holds nobody up. But
// the server signs it in before it reads the body, and that can wait for the database. That wait
// isn't the sender's doing, so a place is kept meanwhile, and its time is taken off afterwards.

pub fn sign_in(request: http.SignInRequest, admin_token: keys.Key) -> auth.SignIn<Bearer> {
  began_at = Clock.monotonic()
  is_write = request.without_body().method != "GET"
  _place = if is_write { join(began_at, is_write) } else { none }
  access.sign_in(request, admin_token, time_taken: () => Clock.monotonic() - began_at)
}

// Call this once a write's body has been read. It makes the change when all that arrived earlier
// are done, and fails with 503 if that takes too long.
pub fn write_in_turn<W: Writer, R>(by: W.By, change: fn() -> R fails error.Error) -> R {
  arrived_at = Clock.monotonic() - W.bearer(by).sign_in_time
  in_turn(arrived_at, is_write: true, change)
}

// Whoever may send a write. The library has a type of its own for each role, around the Bearer.
pub trait Writer: verbs.Caller<Bearer> { bearer(by: Self.By) -> Bearer }

pub Member is Writer {
  fn bearer(by: SignedIn<Bearer>) -> Bearer { by.id }
}

pub Organizer is Writer {
  fn bearer(by: Staff<Bearer>) -> Bearer { by.id }
}

// ## Time-outs

// Every write that had arrived before this time was done when the cutoff was taken.
pub type Cutoff { at: MonotonicTime }

// A busy core may be a moment late in reading a request, so a cutoff is left this long before use.
const reading_allowance = 500ms

// Takes a cutoff, and waits until it can be used. Returns none if the service is stopping.
pub fn wait_for_cutoff() -> Cutoff? {
  now = Clock.monotonic()
  cutoff = Cutoff { at: min(now, Line.first_arrival() else now) }
  if tasks.sleep(reading_allowance) is :woke { cutoff } else { none }
}

// Returns the cutoff by the database's clock. That was read first, so this can only be early.
pub fn Cutoff.as_moment(self, database_now: Moment) -> Moment {
  database_now - (Clock.monotonic() - @at)
}

// Makes a time-out, ahead of every write that arrived at its cutoff or later.
pub fn time_out_in_turn(cutoff: Cutoff, time_out: fn() fails error.Error) {
  in_turn(cutoff.at, is_write: false, time_out)
}

// ## The line

// The lowest goes first. So of those with the same time, a time-out is ahead of the writes, which
// are in the order that they joined.
type Ticket { arrived_at: MonotonicTime, is_write: Bool, number: Int }
Ticket is Ordered

pub locked port Line = Waiting { join, leave, begin_turn, first_arrival }

// Each ticket has the key that its task waits on. `current` has its turn, and is still in line.
pub type Waiting {
  tickets: SortedMap<Ticket, tasks.Notify> = SortedMap(),
  current: Ticket? = none,
  issued: Int = 0,
}

pub fn Waiting.new() -> Waiting { Waiting {} }

fn Waiting.join(
  edit self,
  arrived_at: MonotonicTime,
  is_write: Bool,
  wake: tasks.Notify,
) -> Ticket {
  @issued += 1
  ticket = Ticket { arrived_at, is_write, number: @issued }
  _ = @tickets.put(ticket, wake)
  ticket
}

fn Waiting.leave(edit self, ticket: Ticket) {
  _ = @tickets.remove(ticket)
  if @current == ticket { @current = none }
  if @tickets.first() is some(next) { next.value.wake_all() }
}

// Returns whether it's this ticket's turn.
fn Waiting.begin_turn(edit self, ticket: Ticket) -> Bool {
  if @current is none and @tickets.first()?.key == ticket { @current = ticket }
  @current == ticket
}

fn Waiting.first_arrival(self) -> MonotonicTime? { @tickets.first()?.key.arrived_at }

// It's given up however its task ends.
unique type Place { ticket: Ticket, wake: tasks.Notify } cleanup Line.leave(ticket)

fn join(arrived_at: MonotonicTime, is_write: Bool) -> Place {
  wake = tasks.Notify.new()
  Place { ticket: Line.join(arrived_at, is_write, wake), wake }
}

fn in_turn<R>(arrived_at: MonotonicTime, is_write: Bool, change: fn() -> R fails error.Error) -> R {
  place = join(arrived_at, is_write)
  if not place.wake.wait_until(max_wait, () => Line.begin_turn(place.ticket)) {
    fail error.with_retry_after(error.unavailable("too many changes are waiting"), 5s)
  }

  change()
}
