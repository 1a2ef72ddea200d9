import ./parser

const two_threads = "routine a\nwrites x\nroutine unused\nthread t u\ncalls a every 1ms"

fn outcome_of(count: Int, collisions: Int) -> Outcome {
  waits = Waits { count, blocked: 7, total: 1500us, longest: 420us }
  Outcome { routines: [waits, Waits {}], locks: [waits], collisions }
}

test "it shows the waiting by routine and by lock" {
  expect describe(parser.parse(two_threads), outcome_of(2000, 0), 1s, ["L1"]) == """

    Trial: 2 threads for 1s
      routine  calls  waited  total wait  longest
      a        2,000       7     1.500ms  0.420ms
      (all)    2,000       7     1.500ms  0.420ms

      lock  requests  waited  total wait  longest
      L1       2,000       7     1.500ms  0.420ms

      There were 0 collisions on variables.

    """
}

test "it owns up to collisions and missed calls" {
  expect describe(parser.parse(two_threads), outcome_of(1997, 1), 1s, ["L1"])
    .ends_with("There was 1 collision on variables.\n  Threads fell behind, and missed 3 calls.\n")
}

test "it sets trials side by side" {
  trials: List<(Str, Outcome?)> = [
    ("this plan", outcome_of(1990, 0)),
    ("none", outcome_of(2000, 31)),
  ]
  expect compare(parser.parse(two_threads), trials, 1s) == """

    The same calls under other locking
      locking    calls  waited  total wait  longest  missed  collisions
      this plan  1,990       7     1.500ms  0.420ms      10           0
      none       2,000       7     1.500ms  0.420ms       0          31

    """
}

test "a trial that deadlocked has no figures" {
  trials: List<(Str, Outcome?)> = [("your locks", none), ("one lock", outcome_of(2000, 0))]
  expect compare(parser.parse(two_threads), trials, 1s) == """

    The same calls under other locking
      locking     calls  waited  total wait  longest  missed  collisions
      your locks      -       -           -        -       -           -
      one lock    2,000       7     1.500ms  0.420ms       0           0

      The threads deadlocked under your locks, so that trial was stopped.

    """
}
