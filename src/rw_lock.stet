// Reader-writer locks for real threads. Requests are served in the order that they came, so neither
// readers nor writers can starve.
import tasks
import ./design { Mode }

// How many requests of each mode have been made, or have been released.
data Counts { reads: Int = 0, writes: Int = 0 }

// A place in a lock's line.
data Ticket { mode: Mode, ahead: Counts }

// The first argument of each operation picks the lock from a list of them.
pub port Locks {
  request(lock: Int, mode: Mode) -> Turn
  is_granted(lock: Int, ticket: Ticket) -> Bool
  release(lock: Int, mode: Mode)
}

type Turn = now | later(Ticket, tasks.Notify)

// The runtime's own lock covers only these short methods, and isn't held while a routine runs.
pub locked type RwLock { requested: Counts, released: Counts, turn_ended: tasks.Notify }

pub fn RwLock.new() -> RwLock {
  RwLock { requested: Counts {}, released: Counts {}, turn_ended: tasks.Notify.new() }
}

fn Counts.add(edit self, mode: Mode) {
  match mode {
    :read => @reads += 1
    :write => @writes += 1
  }
}

// A reader waits for the writers that came before it, and a writer for everyone who did.
fn Ticket.is_due(self, released: Counts) -> Bool {
  released.writes == @ahead.writes and (@mode == :read or released.reads == @ahead.reads)
}

pub RwLock is Locks {
  fn request(edit self, _lock: Int, mode: Mode) -> Turn {
    ticket = Ticket { mode, ahead: @requested }
    @requested.add(mode)
    if ticket.is_due(@released) { :now } else { :later(ticket, @turn_ended) }
  }

  fn is_granted(self, _lock: Int, ticket: Ticket) -> Bool { ticket.is_due(@released) }

  fn release(edit self, _lock: Int, mode: Mode) {
    @released.add(mode)
    if @released != @requested { @turn_ended.wake_all() }
  }
}

// Takes the lock. Returns how long that took if it wasn't free, and none if it was.
pub fn acquire(lock: Size, mode: Mode) -> Duration? {
  :later(ticket, turn_ended) = Locks.request(lock, mode) else return none
  start = Clock.monotonic()
  if not turn_ended.wait_until(forever, () => Locks.is_granted(lock, ticket)) {
    panic("nothing cancels a thread that waits for a lock")
  }

  Clock.monotonic() - start
}
