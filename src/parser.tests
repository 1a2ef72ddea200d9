test "a description is read whatever its order, spacing and comments" {
  design = parse("""
    thread north, south  # two threads that do the same
    \tcalls sense every 10ms\r

    routine sense
      reads plan,demand
      writes demand
      reads demand
      takes 1.5ms
    routine show
      reads demand
    thread lamps
      calls show every 1s
    """)

  expect design.threads == ["north", "south", "lamps"]
  expect design.routines == [
    Routine {
      name: "sense",
      takes: 1500us,
      callers: [Caller { thread: 0, period: 10ms }, Caller { thread: 1, period: 10ms }],
    },
    Routine { name: "show", takes: 50us, callers: [Caller { thread: 2, period: 1s }] },
  ]
  expect design.variables == [
    Variable { name: "plan", uses: [Use { routine: 0, mode: :read }] },
    Variable {
      name: "demand",
      uses: [Use { routine: 0, mode: :write }, Use { routine: 1, mode: :read }],
    },
  ]
}

fn complaint(text: Str) -> Text {
  _ = parse(text) catch mistake { return "{mistake.line}: {mistake.message}" }
  "accepted"
}

test "each mistake is reported with its line" {
  expect complaint("# nothing") == "1: no routines are described"
  expect complaint("routine a\n\nwrite x")
    == "3: expected routine, reads, writes, takes, thread or calls, not `write`"
  expect complaint("routine a b") == "1: expected `routine NAME`"
  expect complaint("routine a\nroutine a") == "2: there's already a routine named `a`"
  expect complaint("routine a\nreads") == "2: expected `reads VARIABLE...`"
  expect complaint("routine a\nreads x[1]")
    == "2: `x[1]` isn't a name: use only A to Z, a to z, digits and _"
  expect complaint("routine a\nthread t\nwrites x") == "3: `writes` belongs under a `routine` line"
  expect complaint("routine a\ntakes 1 ms") == "2: expected `takes TIME`, as in `takes 20us`"
  expect complaint("routine a\ntakes 1s\ntakes 2s") == "3: this routine already has a `takes` line"
  expect complaint("thread") == "1: expected `thread NAME...`"
  expect complaint("thread t u t") == "1: there's already a thread named `t`"
  expect complaint("routine a\ncalls a every 1s") == "2: `calls` belongs under a `thread` line"
  expect complaint("thread t\ncalls a 1s") == "2: expected `calls ROUTINE every TIME`"
  expect complaint("thread t\ncalls b every 1s\nroutine a") == "2: there's no routine named `b`"
}

test "a time has to be positive and have a unit" {
  word = each("0s", "-1s", "20", "900ns", "soon", "99999999999y")
  expect complaint("routine a\ntakes {word}")
    == "2: `{word}` isn't a time of 1us or more, such as 20us, 1.5ms or 2s"
}

test "a damaged description is read or refused, without a panic" (position: u8, new_byte: u8?) {
  var input = copy "routine a\nreads x y\nwrites z\ntakes 5us\nthread t u\ncalls a every 1s".bytes
  at = Int(position) % input.size
  if new_byte is some(byte) { input[at] = byte } else { input.truncate(at) }
  _ = complaint(input.utf8_lossy())
}

fn not_a_name(line: Int, word: Str) -> Text {
  "{line}: `{word}` begins a statement, so it can't be a name: put each statement on its own line"
}

test "a second statement on a line isn't read as more names" {
  expect complaint("routine a\nreads timing_plan, writes phase") == not_a_name(2, "writes")
  expect complaint("routine a\nwrites phase takes 20us") == not_a_name(2, "takes")
  expect complaint("routine a\nthread outputs calls a every 2ms") == not_a_name(2, "calls")
}
