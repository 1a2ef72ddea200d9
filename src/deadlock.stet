// Notices when threads that take their locks in different orders have deadlocked. It goes by the
// locks and not by the clock, so no wait is taken for a deadlock, however long it is.
import ./rw_lock { Locks, Ticket }

pub data Deadlock {}

pub data Request { lock: Size, ticket: Ticket }

pub locked port Stalls = StallList

// The requests that have waited a while, and how many threads haven't ended. A thread has at most
// one request here, and removes it before it goes on.
pub port type StallList { threads: Size, requests: List<Request> = [] }

pub fn StallList.new(threads: Size) -> StallList { StallList { threads } }

pub fn StallList.add(edit self, request: Request) { @requests.push(request) }

pub fn StallList.remove(edit self, request: Request) { @requests.retain(each => each != request) }

pub fn StallList.end_thread(edit self) { @threads -= 1 }

// Returns what each thread waits for, if they've all stalled.
pub fn StallList.of_every_thread(self) -> List<Request>? {
  if @requests.size == @threads { @requests } else { none }
}

// The threads may move while this looks. But a request stays granted for good, so any that isn't
// granted now wasn't when the list was copied. If none was, there's no thread left to release a
// lock.
pub fn has_happened() -> Bool {
  requests = Stalls.of_every_thread() else return false
  not requests.any(request => Locks.is_granted(request.lock, request.ticket))
}
