// Tries lock lists on real threads, one for each thread of the design, and measures the waiting.
import bitset { BitSet }
import cores
import tasks
import ./deadlock { StallList, Stalls }
import ./design { Design, Span }
import ./plan { Hold, LockList }
import ./rw_lock { Locks, RwLock }
import ./schedule { Schedule }
import ./watch { Hazards, Watch, Watcher }

pub const max_threads = 256  // The runtime can't start more.

// The runtime opens these for each thread that it starts, and ends the program if it can't. It also
// starts a thread of its own, which has one more and may get to them first.
const files_per_thread = 2
const runtime_files = files_per_thread + 1

// A thread that has fallen behind gives up this long after the trial should have ended.
const grace = 100ms

// How often a waiting thread looks for a deadlock, under lists that could have one.
const deadlock_interval = 100ms

// A sleep may run over by about this much, so the last of a routine's time is spent spinning.
const sleep_error = 200us

// `count` is of calls of a routine, or of requests for a lock. `blocked` is how many had to wait.
pub data Waits { count: Int = 0, blocked: Int = 0, total: Duration = 0s, longest: Duration = 0s }

pub data Outcome { routines: List<Waits>, locks: List<Waits>, collisions: Int = 0 }

fn Waits.add(edit self, other: Waits) {
  @count += other.count
  @blocked += other.blocked
  @total += other.total
  @longest = max(@longest, other.longest)
}

fn Waits.record(edit self, wait: Duration?) {
  time = wait else 0s
  @add(Waits { count: 1, blocked: Int(wait is not none), total: time, longest: time })
}

pub fn Outcome.all_calls(self) -> Waits {
  var all = Waits {}
  for waits in @routines { all.add(waits) }
  all
}

locked port Meeting = MeetingPoint

// Where the threads wait to start together, and later leave their results.
port type MeetingPoint { absent: Size, start: MonotonicTime?, all_here: tasks.Notify, sum: Outcome }

pub fn MeetingPoint.arrive(edit self) {
  @absent -= 1
  if @absent == 0 {
    @start = Clock.monotonic()
    @all_here.wake_all()
  }
}

pub fn MeetingPoint.start_time(self) -> MonotonicTime? { @start }

pub fn MeetingPoint.hand_in(edit self, outcome: Outcome) {
  for at, waits in outcome.routines { @sum.routines[at].add(waits) }
  for at, waits in outcome.locks { @sum.locks[at].add(waits) }
  @sum.collisions += outcome.collisions
}

pub fn MeetingPoint.outcome(self) -> Outcome { @sum }

// How many more files may be open during a trial. Its first thread is the one that's running.
pub fn files_to_open(thread_count: Size) -> Int {
  if thread_count <= 1 { 0 } else { files_per_thread * (thread_count - 1) + runtime_files }
}

// Stands for a routine's work. It sleeps for most of a long one, which leaves the processor to the
// other threads, as if each had its own.
pub fn keep_busy(time: Duration) {
  end = Clock.monotonic() + time
  if time > sleep_error { _ = Timer.sleep(time - sleep_error) }
  while Clock.monotonic() < end {}
}

// `work` is `keep_busy`, except in tests, whose clock doesn't move while a thread spins.
pub fn run(
  design: Design,
  lists: [LockList],
  length: Span,
  work: concurrent fn(Duration),
) -> Outcome {
  claim before measure(_, tried, _, _, _) { tried == lists.map(list => list.holds) }

  measure(design, lists.map(list => list.holds), length, forever, work) catch _ {
    panic("locks that are taken in one order can't deadlock")
  }
}

// These lists may take their locks in any order. Returns none if the threads deadlocked.
pub fn run_as_written(
  design: Design,
  lists: [List<Hold>],
  length: Span,
  work: concurrent fn(Duration),
) -> Outcome? {
  claim before measure(_, tried, _, _, _) { tried == lists }
  claim if result is some(outcome) { measure returned outcome } else { measure failed _ }

  measure(design, lists, length, deadlock_interval, work) catch _ { none }
}

fn measure(
  design: Design,
  lists: [List<Hold>],
  length: Span,
  patience: Duration,
  work: concurrent fn(Duration),
) -> Outcome {
  require design.threads.size <= max_threads, lists.size == design.routines.size

  lock_count: Size = lists.flat_map(list => list.map(hold => hold.lock + 1)).max() else 0
  blank = Outcome {
    routines: List.filled(design.routines.size, Waits {}),
    locks: List.filled(lock_count, Waits {}),
  }

  hazards = Hazards.new(design)

  // A list of providers can't be empty.
  var locks = List.filled_by(max(lock_count, 1), _ => RwLock.new())
  all_here = tasks.Notify.new()
  with Locks = edit locks,
      Watch = Watcher.new(),
      Stalls = StallList.new(design.threads.size),
      Meeting = MeetingPoint { absent: design.threads.size, start: none, all_here, sum: blank } {
    cores.each(design.threads.size, thread => {
      var outcome = copy blank, calls = Schedule.new(design, thread, length)
      start = start_together(all_here)
      while calls.next() is some(call) {
        elapsed = Clock.monotonic() - start
        if elapsed > length + grace { break }
        if elapsed < call.due { _ = Timer.sleep(call.due - elapsed) }

        at = call.routine
        outcome.make_call(at, lists[at], hazards, patience, () => work(design.routines[at].takes))
      }

      Stalls.end_thread()
      Meeting.hand_in(outcome)
    })

    Meeting.outcome()
  }
}

fn start_together(all_here: tasks.Notify) -> MonotonicTime {
  Meeting.arrive()
  _ = all_here.wait_until(forever, () => Meeting.start_time() is not none)
  Meeting.start_time() else panic("nothing cancels a thread that waits to start")
}

// Runs a routine as the controller would, and records what happened.
fn Outcome.make_call(
  edit self,
  routine: Size,
  holds: [Hold],
  hazards: Hazards,
  patience: Duration,
  work: fn(),
) {
  // It asks for the list's locks from left to right, works while it has them all, and then gives
  // each one back. It only fails if it's deadlocked.
  claim before Locks.request(lock, mode) {
    holds.get(Locks.request.calls.size) is some(hold) and hold.lock == lock and hold.mode == mode
  }

  claim before use_variables(_, _, _) {
    Locks.request.calls.size == holds.size
      and not rw_lock.acquire failed _
      and Locks.release never called
  }

  // Asking for a lock isn't having it. Only `acquire` waits until a request is granted.
  claim never uses Locks.request except [rw_lock.acquire]

  claim before Locks.release(lock, mode) {
    holds.get(holds.size - 1 - Locks.release.calls.size) is some(hold)
      and hold.lock == lock
      and hold.mode == mode
  }

  claim if succeeds {
    use_variables called and Locks.release.calls.size == holds.size
  }

  // Counting collisions takes longer with more variables, so no lock is held for it.
  claim before Hazards.collisions(_, _, _) { Locks.release.calls.size == holds.size }

  claim if fails { deadlock.has_happened returned true }

  var wait: Duration? = none
  for hold in holds {
    lock_wait = rw_lock.acquire(hold.lock, hold.mode, patience)
    @locks[hold.lock].record(lock_wait)
    if lock_wait is some(time) { wait = (wait else 0s) + time }
  }

  met = use_variables(routine, hazards.sharers[routine], work)
  for hold in reverse holds { Locks.release(hold.lock, hold.mode) }
  @collisions += hazards.collisions(routine, met)
  @routines[routine].record(wait)
}

// Does a routine's work, and returns the sharers that were at work when it began.
fn use_variables(routine: Size, sharers: BitSet, work: fn()) -> List<Size> {
  met = Watch.enter(routine, sharers)
  work()
  Watch.leave(routine)
  met
}
