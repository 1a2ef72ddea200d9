import random
import sim
import ./design { Caller }
import ./drawn_locking
import ./model
import ./parser
import ./planner
import ./schedule { Call }
import ./setup { plan_for }

fn sleep_for(time: Duration) { _ = Timer.sleep(time) }

fn try_plan(design: Design, budget: planner.Budget?, length: Span) -> Outcome {
  run(design, plan_for(design, budget).plan.lists, length, sleep_for)
}

// Each thread makes one call in the trial's only microsecond, so all four calls begin together.
const rush = """
  routine set_x
    writes x
    takes 10ms
  routine set_y
    writes y
    takes 10ms
  thread a b
    calls set_x every 1s
  thread c d
    calls set_y every 1s
  """

test "it measures the waiting of calls that meet" {
  design = parser.parse(rush)
  one_wait = Waits { count: 2, blocked: 1, total: 10ms, longest: 10ms }
  expect try_plan(design, none, 1us)
    == Outcome { routines: [one_wait, one_wait], locks: [one_wait, one_wait] }
  expect try_plan(design, 1, 1us).locks
    == [Waits { count: 4, blocked: 3, total: 60ms, longest: 30ms }]
}

test "without locks, the same calls collide" {
  outcome = run(parser.parse(rush), [LockList.new(), LockList.new()], 1us, sleep_for)
  expect outcome.collisions == 2 and outcome.routines.all(waits => waits.blocked == 0)
}

// Goes by README.md, a variable at a time, for threads that each make one call and take no locks.
fn expected_collisions(design: Design, calls: [Call]) -> Int {
  var count = 0
  for call in calls {
    under_way = calls.filter(other => {
      other.due < call.due < other.due + design.routines[other.routine].takes
    })

    for variable in design.variables {
      own = variable.uses.first_where(use => use.routine == call.routine) else continue
      others = variable.uses.filter(use => under_way.any(other => other.routine == use.routine))
      if others.any(other => own.mode == :write or other.mode == :write) { count += 1 }
    }
  }

  count
}

test "each use that overlaps another thread's is one collision, if either is a write" (seed: u64) {
  var design = model.random_design(seed, 5, 70), rng = random.new(seed)
  for edit routine in design.routines {
    routine.callers.clear()
    routine.takes = 1s * rng.between(1, 900)
  }

  design.threads = List.filled_by(8, at => "t{at}")
  for thread in 0..8 {
    design.routines[rng.below(5)].callers.push(Caller { thread, period: 1000s })
  }

  calls = List.filled_by(8, thread => first_call(design, thread, 1000s))

  // Simulated sleeps end on a whole millisecond, and no call may begin as another begins or ends.
  expect Set.of(calls.map(call => call.due.micros().ceil_div(1000) % 1000)).size == calls.size

  outcome = run(design, List.filled(5, LockList.new()), 1000s, sleep_for)
  expect outcome.collisions == expected_collisions(design, calls)
}

test "a thread that can't keep up stops soon after the trial's end" {
  design = parser.parse("routine a\ntakes 60ms\nthread t\ncalls a every 1ms")
  expect try_plan(design, none, 100ms).routines[0].count == 4
}

test "a design may have no threads" {
  expect try_plan(parser.parse("routine a"), none, 1s).routines == [Waits {}]
}

test "in any order of threads, every call ends and none collides" (seed: u8, is_prompt: Bool) {
  design = model.random_design(u64(seed), 6, 6)

  // The simulation can hold a thread up past the trial's end, and then it rightly misses calls.
  if is_prompt { sim.set_max_delay(100us) }
  simulate(only: [], () => {
    outcome = try_plan(design, 3, 2ms)
    expect outcome.collisions == 0
    if is_prompt {
      expect outcome.routines.sum(waits => waits.count) == schedule.total_calls(design, 2ms)
    }
  })
}

// Each list is written like "w0 r1". Its routine writes x, and has a thread that calls it once. The
// calls all begin within 1ms, in the order of their lists.
fn try_lists(lists: [Str], takes: Str = "10ms") -> Outcome? {
  threads = List.filled_by(lists.size, at => at)
  design = parser.parse(
    threads
      .map(at => {
        "routine r{at}\nwrites x\ntakes {takes}\nthread t{at}\ncalls r{at} every 1s\n"
      })
      .join("")
  )

  var holds = List.filled(lists.size, List<Hold>())
  for at, thread in threads.sorted_by(thread => first_call(design, thread, 1ms).due) {
    holds[thread] = lists[at].words().map(word => hold_of(word))
  }

  run_as_written(design, holds, 1ms, sleep_for)
}

fn first_call(design: Design, thread: Size, length: Span) -> Call {
  var calls = Schedule.new(design, thread, length)
  calls.next() else panic("each thread makes a call")
}

fn hold_of(word: Str) -> Hold {
  lock = word[1..].to_int() else panic("a lock's number follows its mode")
  Hold { lock, mode: if word.starts_with("w") { :write } else { :read } }
}

test "lists are taken as they're written, in any order and either mode" {
  outcome = try_lists(["w2 w0", "w2 w0"]) else panic("these share an order")
  expect outcome.locks.map(waits => (waits.count, waits.blocked)) == [(2, 0), (0, 0), (2, 1)]
  expect outcome.collisions == 0
  expect try_lists(["r1 r0", "r0 r1"])?.collisions == 1
}

// In each, the first thread holds the others up until they've all taken their first lock.
test "a deadlock ends the trial, with no outcome" {
  expect try_lists(["w0 w1", "w0 w1", "w1 w0"]) is none
  expect try_lists(["w0 w1 w2", "w0 w1", "w1 w2", "w2 w0"]) is none

  // A thread that isn't caught in it may still be at work when the others first look.
  expect try_lists(["w0 w1", "w0 w1", "w1 w0", "w2", "w2"], takes: "1s") is none

  // These two only read, but each is behind a writer that waits for the other.
  expect try_lists(["w0 w1", "r0 r1", "r1 r0", "w0", "w1"]) is none
}

test "neither a long wait nor opposite orders are taken for a deadlock" {
  lists = ["w2 w0 w1", "w2 w1 w0", "w2 w0 w1"]
  waits = try_lists(lists, takes: "1m")?.all_calls() else panic("lock 2 lets in one at a time")
  expect waits.count == 3 and waits.blocked == 2 and 2m - 1ms < waits.longest <= 2m
}

test "in any order of threads, a trial of any lists ends" (seed: u8, is_sorted: Bool) {
  design = model.random_design(u64(seed), 6, 6)
  locking = drawn_locking.draw(u64(seed), design)
  var rng = random.new(u64(seed))
  var lists = locking.lists_for(design)
  for edit list in lists {
    if is_sorted { list.sort_by(hold => -hold.lock) } else { rng.shuffle(edit list) }
  }

  // The calls are slow enough for the threads to stall, and to look while others are moving.
  simulate(only: [], () => {
    outcome = run_as_written(design, lists, 2ms, _ => sleep_for(deadlock_interval))
    if is_sorted { expect outcome is not none }
  })
}
