// Reader-writer locks for real threads. Requests are served in the order that they came, so neither
// readers nor writers can starve.
import tasks
import ./deadlock { Deadlock, Request, Stalls }
import ./design { Mode }

// How many requests of each mode have been made, or have been released.
data Counts { reads: Int = 0, writes: Int = 0 }

// A place in a lock's line.
pub data Ticket { mode: Mode, ahead: Counts }

// The first argument of each operation picks the lock from a list of them.
pub port Locks {
  request(lock: Int, mode: Mode) -> Turn
  is_granted(lock: Int, ticket: Ticket) -> Bool
  release(lock: Int, mode: Mode)
}

type Turn = now | later(Ticket, tasks.Notify)

// The runtime's own lock covers only these short methods, and isn't held while a routine runs.
pub locked type RwLock { requested: Counts, released: Counts, bells: tasks.Notify }

// The lock only keeps counts. Its claims are about the *line* that those stand for, which has the
// requests that were made and haven't been released, in the order that they came.
spec fn RwLock.has_line(self, line: [Ticket]) -> Bool {
  @requested.reads == @released.reads + count_in(line, :read)
    and @requested.writes == @released.writes + count_in(line, :write)
    and every at, ticket in line {
      ticket.ahead.writes == @released.writes + count_in(line[..at], :write)
        and (ticket.mode == :read
          or ticket.ahead.reads == @released.reads + count_in(line[..at], :read))
    }
}

spec fn count_in(line: [Ticket], mode: Mode) -> Int { line.count(ticket => ticket.mode == mode) }

// It's a request's turn when it's first in line, or when it and all those ahead of it are reads.
spec fn has_turn(line: [Ticket], at: Int) -> Bool {
  0 <= at < line.size and (at == 0 or every ahead in 0..=at { line[ahead].mode == :read })
}

// A writer never shares the lock with anyone.
pub proof fn a_writer_is_alone(line: [Ticket], writer: Int, other: Int) {
  require has_turn(line, writer), line[writer].mode == :write, has_turn(line, other)
  claim other == writer
}

// Nobody waits forever, so long as those whose turn it is release the lock. While a request waits,
// someone has a turn, and each release moves it up the line. Later requests only join the end.
pub proof fn a_waiter_moves_up(line: [Ticket], waiter: Int) {
  require 0 <= waiter < line.size, not has_turn(line, waiter)
  claim has_turn(line, 0)
  claim every holder in 0..line.size {
    if has_turn(line, holder) {
      holder < waiter and line.without(holder)[waiter - 1] == line[waiter]
    }
  }
}

// A turn lasts until it's released, whoever else comes or goes.
pub proof fn a_turn_is_kept(line: [Ticket], holder: Int) {
  require has_turn(line, holder)
  claim every newcomer: Ticket { has_turn(line + [newcomer], holder) }
  claim every leaver in 0..line.size {
    leaver == holder
      or has_turn(line.without(leaver), if leaver < holder { holder - 1 } else { holder })
  }
}

pub fn RwLock.new() -> RwLock {
  claim result.has_line([])

  RwLock { requested: Counts {}, released: Counts {}, bells: tasks.Notify.new() }
}

fn Counts.add(edit self, mode: Mode) {
  match mode {
    :read => @reads += 1
    :write => @writes += 1
  }
}

// A reader waits for the writers that came before it, and a writer for everyone who did. A
// ticket is still due after it's released, which the search for a deadlock relies on.
fn Ticket.is_due(self, released: Counts) -> Bool {
  released.writes >= @ahead.writes and (@mode == :read or released.reads >= @ahead.reads)
}

// The bell that a waiter listens for. Reads that wait for the same writes share one, and each write
// has its own. With one bell for the whole line, the trial would mostly measure its own wakes.
fn Ticket.bell(self) -> Int {
  match @mode {
    :read => 2 * @ahead.writes
    :write => 2 * (@ahead.reads + @ahead.writes) + 1
  }
}

// A claim can name this function, though not `wake_all`.
fn ring(bells: tasks.Notify, bell: Int) { bells.derive(bell).wake_all() }

pub RwLock is Locks {
  fn request(edit self, _lock: Int, mode: Mode) -> Turn {
    spec joined = Ticket { mode, ahead: old @requested }
    claim result is not :later(given, bell)
      or (given == joined and bell == @bells.derive(joined.bell()))
    claim every line: List<Ticket> {
      if (old self).has_line(line) {
        @has_line(line + [joined]) and (result is :now) == has_turn(line + [joined], line.size)
      }
    }

    ticket = Ticket { mode, ahead: @requested }
    @requested.add(mode)
    if ticket.is_due(@released) { :now } else { :later(ticket, @bells.derive(ticket.bell())) }
  }

  fn is_granted(self, _lock: Int, ticket: Ticket) -> Bool {
    claim every line: List<Ticket> {
      every at, waiting in line {
        if @has_line(line) and waiting == ticket { result == has_turn(line, at) }
      }
    }

    ticket.is_due(@released)
  }

  fn release(edit self, _lock: Int, mode: Mode) {
    claim every line: List<Ticket> {
      every at, ticket in line {
        if (old self).has_line(line) and has_turn(line, at) and ticket.mode == mode {
          @has_line(line.without(at))
        }
      }
    }

    // A request that has been granted stays granted.
    claim every ticket: Ticket {
      if ticket.is_due(old @released) { ticket.is_due(@released) }
    }

    // It rings for each request whose turn this release brings.
    claim every line: List<Ticket> {
      every at, ticket in line {
        if (old self).has_line(line) and has_turn(line, at) and ticket.mode == mode {
          every waiter in at + 1..line.size {
            if not has_turn(line, waiter) and has_turn(line.without(at), waiter - 1) {
              ring(@bells, line[waiter].bell()) called
            }
          }
        }
      }
    }

    @released.add(mode)
    if @released == @requested { return }

    // The tickets that are due now have just the released requests ahead of them.
    ring(@bells, Ticket { mode: :write, ahead: @released }.bell())
    if mode == :write {
      ring(@bells, Ticket { mode: :read, ahead: @released }.bell())
    }
  }
}

// Takes the lock. Returns how long that took if it wasn't free, and none if it was. While it waits,
// it looks for a deadlock each time that its `patience` runs out, and fails if there is one.
pub fn acquire(lock: Size, mode: Mode, patience: Duration = forever) -> Duration? {
  // It makes one request, and only returns once the lock has granted it.
  claim Locks.request.calls.size == 1 and Locks.release never called
  claim if succeeds {
    Locks.request(lock, mode) returned :now
      or any Locks.request(asked, wanted) returned :later(ticket, _) {
        asked == lock and wanted == mode and Locks.is_granted(lock, ticket) returned true
      }
  }

  claim if fails { deadlock.has_happened returned true }

  :later(ticket, bell) = Locks.request(lock, mode) else return none
  start = Clock.monotonic()
  if not bell.wait_until(patience, () => Locks.is_granted(lock, ticket)) {
    Stalls.add(Request { lock, ticket })
    loop {
      if deadlock.has_happened() { fail Deadlock {} }
      if tasks.is_canceled() {
        panic("only a deadlock cancels a thread that waits for a lock")
      }

      if bell.wait_until(patience, () => Locks.is_granted(lock, ticket)) { break }
    }

    Stalls.remove(Request { lock, ticket })
  }

  Clock.monotonic() - start
}
