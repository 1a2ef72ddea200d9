// Draws a description in any of the ways that README.md and NOTES.md allow, along with the design
// that it means.
import random { Rng }
import ./design { Caller, Design, Mode, Routine, Span, Use, Variable }

pub data Drawn { lines: List<Text>, design: Design }

// Routines, threads and variables all take their names from here, so they often have the same ones.
const names: List<Text> = [
  "a", "A", "ab", "a_b", "_", "7", "1ms", "every", "Reads", "call", "L1", "x9", "itself",
]

const times: List<(Text, Span)> = [
  ("1us", 1us),
  ("20us", 20us),
  ("0.25ms", 250us),
  ("1.5ms", 1500us),
  ("10ms", 10ms),
  ("2s", 2s),
  ("1h30m", 90m),
  ("10000y", 87_600_000h),
]

type Writer {
  rng: Rng,
  lines: List<Text> = [],
  mentioned: Set<Size> = Set(),  // the variables, in the order that they first came up
}

pub fn draw(seed: u64) -> Drawn {
  var rng = random.new(seed)
  routine_names = some_names(edit rng, rng.between(1, 10))
  variable_names = some_names(edit rng, rng.between(1, 12))
  var unused_thread_names = some_names(edit rng, rng.between(0, 6))

  var routines = routine_names.map(name => Routine { name, takes: 50us, callers: [] })
  var variables = variable_names.map(name => Variable { name, uses: [] })
  var writer = Writer { rng }, threads = List<Text>(), next = 0
  while next < routines.size or not unused_thread_names.is_empty() {
    if next < routines.size and (unused_thread_names.is_empty() or writer.rng.chance(0.7)) {
      writer.add_routine(next, edit routines[next], edit variables)
      next += 1
    } else {
      count = min(unused_thread_names.size, [1, 1, 1, 2, 3][writer.rng.below(5)])
      thread_names = unused_thread_names.split_off(unused_thread_names.size - count)
      writer.add_threads(threads.size, thread_names, edit routines)
      threads.append(thread_names)
    }
  }

  design = Design { threads, routines, variables: writer.mentioned.map(at => copy variables[at]) }
  Drawn { lines: writer.lines, design }
}

pub fn Drawn.text(self) -> Text { @lines.join("\n") }

fn some_names(edit rng: Rng, count: Int) -> List<Text> {
  var shuffled = copy names
  rng.shuffle(edit shuffled)
  shuffled.truncate(count)
  shuffled
}

fn Writer.add_routine(edit self, at: Size, edit routine: Routine, edit variables: [Variable]) {
  @add_line(["routine", routine.name])
  var read = Set<Size>(), written = Set<Size>()
  line_count = @rng.below(4)
  takes_at = @rng.below(6)
  for line in 0..=line_count {
    if line == takes_at {
      (word, length) = times[@rng.below(times.size)]
      routine.takes = length
      @add_line(["takes", word])
    }

    if line == line_count { break }

    // A variable may be named again, on this line or another, and in either mode.
    named = List<Size>.filled_by(@rng.between(1, 3), _ => @rng.below(variables.size))
    is_write = @rng.chance(0.4)
    if is_write { written.extend(named) } else { read.extend(named) }
    @mentioned.extend(named)
    keyword: List<Text> = [if is_write { "writes" } else { "reads" }]
    @add_line(keyword + named.map(variable => variables[variable].name))
  }

  for variable in read.union(written) {
    mode: Mode = if written.has(variable) { :write } else { :read }
    variables[variable].uses.push(Use { routine: at, mode })
  }
}

// The calls may be to routines that come later, and to one routine more than once.
fn Writer.add_threads(edit self, first: Size, thread_names: List<Text>, edit routines: [Routine]) {
  keyword: List<Text> = ["thread"]
  @add_line(keyword + thread_names)
  for _ in 0..@rng.below(6) {
    edit routine = routines[@rng.below(routines.size)]
    (word, period) = times[@rng.below(times.size)]
    @add_line(["calls", routine.name, "every", word])
    for thread in first..first + thread_names.size {
      routine.callers.push(Caller { thread, period })
    }
  }
}

fn Writer.add_line(edit self, words: List<Text>) {
  if @rng.chance(0.2) {
    @lines.push(@pick(["", " \t", ",", "# routine a", "  # writes a é", "\r"]))
  }

  var line = @pick(["", "", "  ", "\t"])
  for at, word in words {
    if at > 0 { line.add(@pick([" ", " ", ", ", ",", "\t", "   "])) }
    line.add(word)
  }

  @lines.push(line + @pick(["", "", "", " ", ",", "\r", "#a", " # writes ab # calls a\r"]))
}

fn Writer.pick(edit self, choices: [Str]) -> Text { choices[@rng.below(choices.size)] }
