import random
import ./design { Design, Span }
import ./drawn
import ./drawn_locking
import ./parser { complaint }
import ./planner
import ./setup { plan_for, report_on }
import ./trial
import ./trial_report

const locks_heading = "Locks, in the order that they are taken"
const routines_heading = "Routines, with the locks to take from left to right"

test "a file is read whatever its order, spacing and other lines" {
  locking = parse("""
    \u{feff}Routines with the locks to take, from left to right\r
    it: write read,read it
    it: it writes x, which L1 reads on another thread
    it reads y with no lock, since only its own thread writes that
    \t\tL1: read\rit,\r
      idle: NOT PLANNED, since no thread calls it
      spare: NOT PLANNED
      no: no locks
     ,\t
    Variables with no lock
    L9 guards nothing, since it's in another section
      Locks, in the order that they are taken
    it guards y
    read guards x, guards
    """)

  expect locking.locks == ["it", "read"]
  expect locking.lock_of == Map.of_pairs([("y", 0), ("x", 1), ("guards", 1)])
  expect locking.lists.keys() == ["it", "L1", "idle", "spare", "no"]
  expect locking.list_of("it") == [Hold { lock: 1, mode: :write }, Hold { lock: 0, mode: :read }]
  expect locking.list_of("L1") == [Hold { lock: 0, mode: :read }]
  expect locking.list_of(each("idle", "spare", "no", "missing")).is_empty()
}

test "a report is read back as the plan that it gives" (seed: u64, budget: planner.Budget?) {
  design = drawn.draw(seed).design
  planned = plan_for(design, budget)
  plan = planned.plan
  names = List.filled_by(plan.lock_count(), at => "L{at + 1}")
  locking = parse(report_on(design, planned))

  expect locking.locks == names
  expect design.variables.map(variable => locking.lock_of.get(variable.name)) == plan.lock_of
  expect locking.lists.keys() == design.routines.map(routine => routine.name)
  expect locking.lists.values() == plan.lists.map(list => list.holds)
}

test "any trial's report ends the section before it" (threads: u8, length: Span) {
  names = List.filled_by(Int(threads), at => "t{at}")
  design = Design { threads: names, routines: [], variables: [] }
  outcome = trial.Outcome { routines: [], locks: [] }
  saved = with_routine(trial_report.describe(design, outcome, length, []))
  expect parse(saved).lists.keys() == ["a"]
}

test "what's read from a drawn file is just what it says" (seed: u64) {
  locking = drawn_locking.draw(seed, drawn.draw(seed).design)
  expect parse(drawn_locking.file_of(locking)) == locking
}

test "comments change nothing in a drawn file, wherever they stand" (seed: u64) {
  locking = drawn_locking.draw(seed, drawn.draw(seed).design)
  comments = ["#", " # b: read L1", ",#L9 guards z\r", "\t# {routines_heading}"]
  var rng = random.new(seed), text = ""
  for line in drawn_locking.file_of(locking).lines() {
    if rng.chance(0.3) { text.add("{comments[rng.below(comments.size)]}\n") }
    text.add(line)
    if not line.is_empty() and rng.chance(0.5) { text.add(comments[rng.below(comments.size)]) }
    text.add("\n")
  }

  expect parse(text) == locking
}

// Every heading that a report can have, apart from the two that are read.
const other_headings: List<Text> = [
  "Conflicts: the routines that each one must not overlap",
  "Variables with no lock",
  "What the budget costs: pairs that wait though they don't conflict",
  "What sharing locks costs: pairs that wait though they don't conflict",
  "Dangers in the locking that you have",
  "What to change",
  "Trial: 1 thread for 200ms",
  "Trial: 16 threads for 1m30s",
  "The same calls under other locking",
]

fn pick(edit rng: random.Rng, choices: [Text]) -> Text { choices[rng.below(choices.size)] }

// The lines of a file that says just what `locking` does. Its two sections are in either order,
// among the report's others, and it has blank lines and comments anywhere.
fn scattered(edit rng: random.Rng, locking: Locking) -> List<Text> {
  var sections = drawn_locking.file_of(locking).split_text("\n\n").map(section => Text(section))
  for heading in other_headings {
    if rng.chance(0.3) {
      sections.push("{heading}\n  L99 guards z\n\n  z: read L99\nnotes")
    }
  }

  rng.shuffle(edit sections)
  var lines: List<Text> = ["Cabinet 12", "z: no locks"]
  for section in sections {
    lines.push("")
    for line in section.lines() {
      while rng.chance(0.3) { lines.push(pick(edit rng, ["", " ,\t", "\r", "# a note"])) }
      lines.push(line)
    }
  }

  lines
}

test "every lock and list is read, however a drawn file is laid out" (seed: u64) {
  locking = drawn_locking.draw(seed, drawn.draw(seed).design)
  var rng = random.new(seed)
  expect parse(scattered(edit rng, locking).join("\n")) == locking
}

test "a stray line is refused, or else it hides no lock or list" (seed: u64) {
  locking = drawn_locking.draw(seed, drawn.draw(seed).design)
  var rng = random.new(seed)
  lines = scattered(edit rng, locking)

  // A heading only counts if it's whole, and follows a blank line.
  heading = pick(edit rng, other_headings)
  strays: List<Text> = [
    "\nThe output side",
    "\n{heading.cut_last(' ').0}",
    "\n{heading}:",
    "\n{heading} and more",
    "\n{heading}\rz: no locks",
    "\n{heading.lower_ascii()}",
    "\nTrial: some threads for 1s",
    "\nTrial: 2 routines for 1s",
    "\nTrial: 2 threads every 1s",
    "\nit reads x\n{heading}",
  ]

  for stray in strays {
    at = rng.below(lines.size + 1)
    text = (lines[..at] + [stray] + lines[at..]).join("\n")
    read = parse(text) catch _ { continue }
    expect read == locking
  }
}

test "a bare carriage return ends a comment" {
  expect parse(with_routine("# new\rb: write L1")).list_of("b") == [Hold { lock: 0, mode: :write }]
}

// These two put a line of their own at line 3, and at line 6.
fn with_lock(line: Str) -> Text { "{locks_heading}\nL1 guards x\n{line}\n\n{routines_heading}" }

fn with_routine(line: Str) -> Text {
  "{locks_heading}\nL1 guards x\n\n{routines_heading}\na: read L1\n{line}"
}

test "nothing may be listed twice" {
  expect complaint(parse, with_lock("L1 guards y")) == "3: there's already a lock named `L1`"
  expect complaint(parse, with_lock("L2 guards y x")) == "3: the variable `x` is already listed"
  expect complaint(parse, with_lock("L2 guards y y")) == "3: the variable `y` is already listed"
  expect complaint(parse, with_routine("a: NOT PLANNED")) == "6: the routine `a` is already listed"
  expect complaint(parse, with_routine("b: read L1, write L1")) == "6: the routine takes `L1` twice"

  heading = each(locks_heading, routines_heading)
  expect complaint(parse, with_routine(heading)) == "6: there's already a heading `{heading}`"
  expect complaint(parse, with_routine("\n{heading}")) == "7: there's already a heading `{heading}`"
}

test "only the Routines heading is required, and a lock that's taken has to be listed" {
  expect complaint(parse, routines_heading) == "accepted"
  expect complaint(parse, each("", "\n\n{locks_heading}\nL1 guards x", "{routines_heading}:"))
    == "1: there's no heading `{routines_heading}`"

  expect complaint(parse, with_routine("b: read L1, write l1")) == "6: there's no lock named `l1`"
  expect complaint(parse, "{routines_heading}\na: read L1") == "2: there's no lock named `L1`"
}

test "a line with only a comment is counted, but is neither a heading nor blank" {
  expect complaint(parse, "# {routines_heading}") == "1: there's no heading `{routines_heading}`"
  expect complaint(parse, with_lock("# spare\nL1 guards y"))
    == "4: there's already a lock named `L1`"
  expect complaint(parse, with_lock("# spare\n{locks_heading} # again"))
    == "4: there's already a heading `{locks_heading}`"
  expect complaint(parse, "{locks_heading}\n#\n{routines_heading}").starts_with("3: expected")
  expect complaint(parse, "{locks_heading}\n\n#\n{routines_heading}") == "accepted"
}

test "any other line among the locks is a mistake" {
  for line in ["L2", "L2 guards", "L2 holds y", "a: read L1", "L2 guards # y", "L1: it reads x"] {
    expect complaint(parse, with_lock(line)).starts_with("3: expected `LOCK guards VARIABLE...`")
    expect complaint(parse, with_lock("\n{line}"))
      .starts_with("4: expected `LOCK guards VARIABLE...`")
  }

  for line in ["L-2 guards y", "L2 guards y[1]", "L2 guards y // z", "L2 guards calls"] {
    expect complaint(parse, with_lock(line)).starts_with("3: `")
  }

  expect complaint(parse, "{locks_heading}\nL1 guards x\n{routines_heading}")
    .starts_with("3: expected")
}

test "any other line among the routines is a mistake" {
  shapes = [
    "b",
    "b:",
    "b read L1",
    "b: L1",
    "b: read",
    "b: take L1",
    "b: read L1 L1",
    "b: no locks read L1",
    "b: NOT PLANNED, write L1",
    "L2 guards y",
    "b: # read L1",
    "b: read L1 # for now\rc: read L1",
    "L1: it matters",
    "it reads",
    "b: read L1\rc: read L1",
    "L1: it reads x, which c writes on another thread\rc: write L1",
  ]

  for line in shapes {
    expect complaint(parse, with_routine(line)).starts_with("6: expected `ROUTINE: ")
    expect complaint(parse, with_routine("\n{line}")).starts_with("7: expected `ROUTINE: ")
  }

  for line in [": read L1", "b.c: read L1", "thread: no locks", "b:: it reads x"] {
    expect complaint(parse, with_routine(line)).starts_with("6: `")
  }
}
