import ./model
import ./parser

// Returns the routines that have to lock the first variable.
fn lockers(text: Str) -> List<Text> {
  design = parser.parse(text)
  Graph.new(design).needs[0].map(need => design.routines[need.use.routine].name)
}

test "a routine conflicts with itself only if two threads call it" {
  expect lockers("routine a\nwrites x\nthread t u\ncalls a every 1s") == ["a"]
  expect lockers("routine a\nwrites x\nthread t\ncalls a every 1s\ncalls a every 2s") == []
}

test "readers don't conflict, and nor does a writer that no thread calls" {
  expect lockers("routine a\nreads x\nroutine b\nwrites x\nthread t u\ncalls a every 1s") == []
}

test "a read on the only thread that writes needs no lock" {
  routines = "routine set\nwrites x\nroutine own\nreads x\nroutine far\nreads x\n"
  threads = "thread t\ncalls set every 1s\ncalls own every 1s\nthread u\ncalls far every 1s\n"
  expect lockers(routines + threads) == ["set", "far"]
  expect lockers(routines + threads + "calls set every 1s") == ["set", "own", "far"]
}

test "the graph is the model's" (seed: u64) {
  design = model.random_design(seed, 7, 6)
  graph = Graph.new(design)
  for a in 0..7 {
    for b in 0..7 {
      conflict = model.conflict(design, a, b)
      expect graph.conflicting[a].has(b) == conflict
      expect graph.independent[a].has(b) == (model.run_together(design, a, b) and not conflict)
    }
  }
}
