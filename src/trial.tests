import sim
import ./conflicts { Graph }
import ./model
import ./overlap { Overlaps }
import ./parser
import ./planner

fn sleep_for(time: Duration) { _ = Timer.sleep(time) }

fn try_plan(design: Design, budget: planner.Budget?, length: Span) -> Outcome {
  plan = planner.make_plan(design, Graph.new(design), Overlaps.new(design), budget).plan
  run(design, plan.lists, length, sleep_for)
}

// Each thread makes one call in the trial's only microsecond, so all four calls begin together.
const rush = """
  routine set_x
    writes x
    takes 10ms
  routine set_y
    writes y
    takes 10ms
  thread a b
    calls set_x every 1s
  thread c d
    calls set_y every 1s
  """

test "it measures the waiting of calls that meet" {
  design = parser.parse(rush)
  one_wait = Waits { count: 2, blocked: 1, total: 10ms, longest: 10ms }
  expect try_plan(design, none, 1us)
    == Outcome { routines: [one_wait, one_wait], locks: [one_wait, one_wait] }
  expect try_plan(design, 1, 1us).locks
    == [Waits { count: 4, blocked: 3, total: 60ms, longest: 30ms }]
}

test "without locks, the same calls collide" {
  outcome = run(parser.parse(rush), [LockList.new(), LockList.new()], 1us, sleep_for)
  expect outcome.collisions == 2 and outcome.routines.all(waits => waits.blocked == 0)
}

test "a thread that can't keep up stops soon after the trial's end" {
  design = parser.parse("routine a\ntakes 60ms\nthread t\ncalls a every 1ms")
  expect try_plan(design, none, 100ms).routines[0].count == 4
}

test "a design may have no threads" {
  expect try_plan(parser.parse("routine a"), none, 1s).routines == [Waits {}]
}

test "in any order of threads, every call ends and none collides" (seed: u8, is_prompt: Bool) {
  design = model.random_design(u64(seed), 6, 6)

  // The simulation can hold a thread up past the trial's end, and then it rightly misses calls.
  if is_prompt { sim.set_max_delay(100us) }
  simulate(only: [], () => {
    outcome = try_plan(design, 3, 2ms)
    expect outcome.collisions == 0
    if is_prompt {
      expect outcome.routines.sum(waits => waits.count) == schedule.total_calls(design, 2ms)
    }
  })
}
