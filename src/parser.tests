import random
import ./drawn

// Returns the mistake that a parser finds in a text, with its line. locking.tests uses this too.
pub fn complaint<T>(read: fn(Str) -> T fails Mistake, text: Str) -> Text {
  _ = read(text) catch mistake { return "{mistake.line}: {mistake.message}" }
  "accepted"
}

test "a description is read whatever its order, spacing and comments" {
  design = parse("""
    thread north, south  # two threads that do the same
    \tcalls sense every 10ms\r

    routine sense
      reads plan,demand
      writes demand
      reads demand
      takes 1.5ms
    routine show
      reads demand
    thread lamps
      calls show every 1s
    """)

  expect design.threads == ["north", "south", "lamps"]
  expect design.routines == [
    Routine {
      name: "sense",
      takes: 1500us,
      callers: [Caller { thread: 0, period: 10ms }, Caller { thread: 1, period: 10ms }],
    },
    Routine { name: "show", takes: 50us, callers: [Caller { thread: 2, period: 1s }] },
  ]
  expect design.variables == [
    Variable { name: "plan", uses: [Use { routine: 0, mode: :read }] },
    Variable {
      name: "demand",
      uses: [Use { routine: 0, mode: :write }, Use { routine: 1, mode: :read }],
    },
  ]
}

test "what's read from a description is just what it says" (seed: u64) {
  description = drawn.draw(seed)
  expect parse(description.text()) == description.design
  expect parse("\u{feff}{description.text()}\n") == description.design
}

test "each mistake is reported with its line" {
  expect complaint(parse, "# nothing") == "1: no routines are described"
  expect complaint(parse, "routine a\n\nwrite x")
    == "3: expected routine, reads, writes, takes, thread or calls, not `write`"
  expect complaint(parse, "routine a b") == "1: expected `routine NAME`"
  expect complaint(parse, "routine a\nroutine a") == "2: there's already a routine named `a`"
  expect complaint(parse, "routine a\nreads") == "2: expected `reads VARIABLE...`"
  expect complaint(parse, "routine a\nreads x[1]")
    == "2: `x[1]` isn't a name: use only A to Z, a to z, digits and _"
  expect complaint(parse, "routine a\nthread t\nwrites x")
    == "3: `writes` belongs under a `routine` line"
  expect complaint(parse, "routine a\ntakes 1 ms") == "2: expected `takes TIME`, as in `takes 20us`"
  expect complaint(parse, "routine a\ntakes 1s\ntakes 2s")
    == "3: this routine already has a `takes` line"
  expect complaint(parse, "thread") == "1: expected `thread NAME...`"
  expect complaint(parse, "thread t u t") == "1: there's already a thread named `t`"
  expect complaint(parse, "routine a\ncalls a every 1s")
    == "2: `calls` belongs under a `thread` line"
  expect complaint(parse, "thread t\ncalls a 1s") == "2: expected `calls ROUTINE every TIME`"
  expect complaint(parse, "thread t\ncalls b every 1s\nroutine a")
    == "2: there's no routine named `b`"
}

// Each of these is wrong wherever it stands.
const bad_lines: List<Text> = [
  "write a",
  "Routine b",
  "routine",
  "routine b c",
  "routine b.c",
  "thread",
  "thread twin twin",
  "reads",
  "writes a-b",
  "writes é",
  "reads a writes b",
  "takes 0s",
  "takes 1ms 2ms",
  "calls a",
  "calls a each 1ms",
  "calls a every never",
  "calls nobody every 1ms",
]

test "a mistake anywhere in a description is reported with its line" (seed: u64, place: u8) {
  lines = drawn.draw(seed).lines
  at = Int(place) % (lines.size + 1)
  for bad_line in bad_lines {
    var spoiled = copy lines
    spoiled.insert(at, bad_line)
    expect complaint(parse, spoiled.join("\n")).cut(':').0 == "{at + 1}"
  }
}

test "a call to a missing routine is only reported if no line has another mistake" {
  expect complaint(parse, "thread t\ncalls a every 1s\nroutine a b") == "3: expected `routine NAME`"
}

test "a time has to be positive and have a unit" {
  word = each("0s", "-1s", "20", "900ns", "soon", "99999999999y")
  expect complaint(parse, "routine a\ntakes {word}")
    == "2: `{word}` isn't a time of 1us or more, such as 20us, 1.5ms or 2s"
}

test "a damaged description is read or refused, without a panic" (position: u8, new_byte: u8?) {
  var input = copy "routine a\nreads x y\nwrites z\ntakes 5us\nthread t u\ncalls a every 1s".bytes
  at = Int(position) % input.size
  if new_byte is some(byte) { input[at] = byte } else { input.truncate(at) }
  _ = complaint(parse, input.utf8_lossy())
}

fn not_a_name(line: Int, word: Str) -> Text {
  "{line}: `{word}` begins a statement, so it can't be a name: put each statement on its own line"
}

test "a second statement on a line isn't read as more names" {
  expect complaint(parse, "routine a\nreads timing_plan, writes phase") == not_a_name(2, "writes")
  expect complaint(parse, "routine a\nwrites phase takes 20us") == not_a_name(2, "takes")
  expect complaint(parse, "routine a\nthread outputs calls a every 2ms") == not_a_name(2, "calls")
}

test "a line of the wrong shape is reported for that, even if it has a second statement" {
  expect complaint(parse, "routine a reads x") == "1: expected `routine NAME`"
  expect complaint(parse, "routine a\ntakes 1s writes x")
    == "2: expected `takes TIME`, as in `takes 20us`"
  expect complaint(parse, "thread t\ncalls a every 1s thread u")
    == "2: expected `calls ROUTINE every TIME`"
  expect complaint(parse, "thread t\nreads x writes y")
    == "2: `reads` belongs under a `routine` line"
}

test "of the wrong words on a line, the first is reported" {
  expect complaint(parse, "routine a\nwrites x takes 1.5ms") == not_a_name(2, "takes")
  expect complaint(parse, "thread t\ncalls thread every soon") == not_a_name(2, "thread")
  expect complaint(parse, "routine a\nreads x[1] writes y")
    == "2: `x[1]` isn't a name: use only A to Z, a to z, digits and _"
  expect complaint(parse, "thread t\nthread t calls a every 1s")
    == "2: there's already a thread named `t`"
}

test "a call to a badly spelled routine is reported as a call to a missing one" {
  expect complaint(parse, "routine a\nthread t\ncalls a.b every 1s")
    == "3: there's no routine named `a.b`"
}

// The lines of a correct description, in which no two things have the same name.
fn random_lines(seed: u64) -> List<Text> {
  var rng = random.new(seed), lines = List<Text>()
  block_count = rng.between(1, 4)
  for at in 0..block_count {
    lines.push("routine r{at}")
    var body = List.filled_by(rng.below(4), line => {
      variables = List.filled_by(rng.between(1, 3), item => "v{line}_{item}").join(", ")
      if rng.chance(0.5) { "reads {variables}" } else { "writes {variables}" }
    })

    if rng.chance(0.5) { body.push("takes {rng.between(1, 500)}us") }
    rng.shuffle(edit body)
    lines.append(body)

    if rng.chance(0.25) { continue }
    threads = List.filled_by(rng.between(1, 3), item => "t{at}_{item}").join(" ")
    lines.push("thread {threads}")
    for _ in 0..rng.below(3) {
      lines.push("calls r{rng.below(block_count)} every {rng.between(1, 50)}ms")
    }
  }

  lines
}

test "any two statements that are run together are reported with their line" (seed: u64) {
  lines = random_lines(seed)
  expect complaint(parse, lines.join("\n")) == "accepted"

  for at in 1..lines.size {
    for gap in [" ", ",", ", ", "\t", "\r"] {
      text = lines[..at].join("\n") + gap + lines[at..].join("\n")
      expect complaint(parse, text).cut(':').0 == "{at}"
    }
  }
}

test "a line that ends in a bare carriage return never hides the next one" (seed: u64) {
  description = drawn.draw(seed)
  lines = description.lines
  for at in 1..lines.size {
    text = lines[..at].join("\n") + "\r" + lines[at..].join("\n")
    design = parse(text) catch mistake {
      expect mistake.line == at
      continue
    }

    expect design == description.design
  }
}

// Each place where a name can go, with the first line that has it.
fn descriptions_naming(name: Str) -> List<(Int, Text)> {
  [
    (2, "# a comment\nroutine {name}\nwrites x"),
    (2, "routine a\nreads {name}"),
    (2, "routine a\nwrites x, {name}, y"),
    (2, "routine a\nthread {name}"),
    (3, "routine a\n\nthread t {name}"),
    (2, "thread t\ncalls {name} every 1s\nroutine {name}"),
  ]
}

test "the six words that begin a statement are never names, but words like them are" {
  word = each("routine", "reads", "writes", "takes", "thread", "calls")
  for (line, text) in descriptions_naming(word) {
    expect complaint(parse, text) == not_a_name(line, word)
  }

  capitalized = word[..1].upper_ascii() + word[1..]
  names: List<Text> = [capitalized, "{word}1", "my_{word}", word[..word.size - 1], "every"]
  for name in names {
    for (_, text) in descriptions_naming(name) { expect complaint(parse, text) == "accepted" }
  }
}
