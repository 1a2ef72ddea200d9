import ./model
import ./parser

test "each period has one call, and a rare routine is called once" {
  design = parser.parse("routine a\nroutine b\nthread t\ncalls a every 30ms\ncalls b every 1h")
  calls = Schedule.new(design, 0, 100ms).list()
  expect calls.filter(call => call.routine == 0).map(call => call.due / 30ms) == [0, 1, 2]
  expect calls.count(call => call.routine == 1) == 1
}

test "the calls are in order, inside the trial, and all counted" (seed: u64) {
  design = model.random_design(seed, 5, 0)
  var count = 0
  for thread in 0..design.threads.size {
    calls = Schedule.new(design, thread, 30ms).list()
    expect calls.map(call => call.due).is_sorted() and calls.all(call => 0s <= call.due < 30ms)
    for call in calls {
      expect design.routines[call.routine].callers.any(caller => caller.thread == thread)
    }

    count += calls.size
  }

  expect count == total_calls(design, 30ms)
}
