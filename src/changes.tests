import ./conflicts { Graph }
import ./drawn_locking
import ./locking { Locking }
import ./model

// The dangers that README.md and NOTES.md call for, worked out one pair of routines at a time.
fn expected_dangers(design: Design, locking: Locking) -> List<Text> {
  lists = design.routines.map(routine => copy locking.lists.get(routine.name) else [])
  var lines = List<Text>()
  for a, first in design.routines {
    for b in a..design.routines.size {
      is_apart = lists[a].any(x => {
        lists[b].any(y => x.lock == y.lock and (x.mode == :write or y.mode == :write))
      })

      on = design.variables.filter(each => model.conflict_on(design, each, a, b))
      if is_apart or on.is_empty() { continue }
      second: Text = if a == b { "(itself)" } else { design.routines[b].name }
      lines.push(
        "  {first.name} and {second} can collide on {on.map(each => each.name).join(", ")}"
      )
    }
  }

  for at, routine in design.routines {
    if routine.callers.is_empty() or lists[at].map(hold => hold.lock).is_sorted() { continue }
    lines.push("  {routine.name} takes its locks out of order")
  }

  lines
}

test "the dangers are just those that the model finds" (seed: u64, is_small: Bool) {
  design = model.random_design(seed, if is_small { 3 } else { 9 }, 6)
  locking = drawn_locking.draw(seed, design)
  lines = describe_dangers(design, dangers.find(design, Graph.new(design), locking)).lines()
  expected = expected_dangers(design, locking)
  if expected.is_empty() {
    expect lines.is_empty()
  } else {
    expect lines.join("\n") == "\nDangers in the locking that you have\n{expected.join("\n")}"
  }
}
