// Reads a description, whose format is in README.md.
import time
import ./design { Caller, Design, Mode, Routine, Span, Use, Variable }

const default_takes = 50us
const separators = ascii_set(" \t\r,")

pub data Mistake { line: Int, message: Text }

// The words that begin a statement.
type Keyword = routine | reads | writes | takes | thread | calls

// A `calls` line. It may name a routine that comes later, so it's looked up at the end.
data Call { line: Int, routine: Text, threads: List<Size>, period: Span }

// The heading that the next line belongs to.
type Block = start | routine(Size) | threads(List<Size>)

type Parser {
  line: Int = 0,
  block: Block = :start,
  has_takes: Bool = false,
  threads: Set<Text> = Set(),
  routines: List<Routine> = [],
  routine_ids: Map<Text, Size> = Map(),
  uses: Map<Text, List<Use>> = Map(),
  calls: List<Call> = [],
}
  claim every thread in @threads { not is_keyword(thread) }
  claim every routine in @routines { not is_keyword(routine.name) }
  claim every variable, _ in @uses { not is_keyword(variable) }

// The words of one line, without its comment.
type Words = List<Str>

spec fn is_keyword(word: [u8]) -> Bool {
  word == "routine"
    or word == "reads"
    or word == "writes"
    or word == "takes"
    or word == "thread"
    or word == "calls"
}

// The words are just one statement, and none of its names is a word that could begin another.
spec fn is_one_statement(first: Str, rest: [Str]) -> Bool {
  if first == "takes" { return rest.size == 1 }
  if first == "calls" {
    return rest.size == 3 and not is_keyword(rest[0]) and rest[1] == "every"
  }

  is_keyword(first)
    and (if first == "routine" { rest.size == 1 } else { rest.size > 0 })
    and every name in rest { not is_keyword(name) }
}

spec fn has_no_keyword(design: Design) -> Bool {
  (every thread in design.threads { not is_keyword(thread) })
    and (every routine in design.routines { not is_keyword(routine.name) })
    and every variable in design.variables { not is_keyword(variable.name) }
}

pub fn parse(text: Str) -> Design {
  claim if succeeds { has_no_keyword(result) }

  read_lines(text.lines().map(line => {
    (content, _) = line.cut('#')
    content.split_in(separators).filter(word => not word.is_empty())
  }))
}

fn read_lines(lines: [Words]) -> Design {
  claim if succeeds { has_no_keyword(result) }
  claim if succeeds {
    every words in lines { words.is_empty() or is_one_statement(words[0], words[1..]) }
  }

  var parser = Parser {}
  for at, words in lines {
    parser.line = at + 1
    if not words.is_empty() { parser.add_line(words[0], words[1..]) }
  }

  parser.finish()
}

fn Parser.add_line(edit self, first: Str, words: [Str]) {
  claim if succeeds { is_one_statement(first, words) }

  keyword = Keyword.from_name(first)
    else fail @mistake("expected routine, reads, writes, takes, thread or calls, not `{first}`")

  match keyword {
    :routine => @begin_routine(words)
    :reads => @add_uses(keyword.name, words, :read)
    :writes => @add_uses(keyword.name, words, :write)
    :takes => @set_takes(words)
    :thread => @begin_threads(words)
    :calls => @add_call(words)
  }
}

fn Parser.begin_routine(edit self, words: [Str]) {
  [name] = words else fail @mistake("expected `routine NAME`")
  @check_name(name)
  if @routine_ids.has(name) { fail @mistake("there's already a routine named `{name}`") }

  @block = :routine(@routines.size)
  @has_takes = false
  @routine_ids[name] = @routines.size
  @routines.push(Routine { name, takes: default_takes, callers: [] })
}

fn Parser.add_uses(edit self, keyword: Str, names: [Str], mode: Mode) {
  routine = @current_routine(keyword)
  if names.is_empty() { fail @mistake("expected `{keyword} VARIABLE...`") }

  for name in names {
    @check_name(name)

    // A routine's lines are together, so if it has named this variable before, that use is last.
    edit uses = @uses.get_or_insert(name, [])
    if uses.is_empty() or uses[uses.size - 1].routine != routine {
      uses.push(Use { routine, mode })
    } else if mode == :write {
      uses[uses.size - 1].mode = :write
    }
  }
}

fn Parser.set_takes(edit self, words: [Str]) {
  routine = @current_routine("takes")
  [length] = words else fail @mistake("expected `takes TIME`, as in `takes 20us`")
  if @has_takes { fail @mistake("this routine already has a `takes` line") }

  @routines[routine].takes = @span(length)
  @has_takes = true
}

fn Parser.begin_threads(edit self, names: [Str]) {
  if names.is_empty() { fail @mistake("expected `thread NAME...`") }

  var threads = List<Size>()
  for name in names {
    @check_name(name)
    if @threads.has(name) { fail @mistake("there's already a thread named `{name}`") }
    threads.push(@threads.size)
    @threads.add(name)
  }

  @block = :threads(threads)
}

fn Parser.add_call(edit self, words: [Str]) {
  :threads(threads) = @block else fail @mistake("`calls` belongs under a `thread` line")
  [routine, "every", period] = words else fail @mistake("expected `calls ROUTINE every TIME`")
  @refuse_keyword(routine)
  @calls.push(Call { line: @line, routine, threads, period: @span(period) })
}

fn Parser.finish(take self) -> Design {
  if @routines.is_empty() {
    fail Mistake { line: 1, message: "no routines are described" }
  }

  for call in @calls {
    routine = @routine_ids.get(call.routine)
      else fail Mistake { line: call.line, message: "there's no routine named `{call.routine}`" }

    for thread in call.threads {
      @routines[routine].callers.push(Caller { thread, period: call.period })
    }
  }

  variables = @uses.map((name, uses) => Variable { name, uses })
  Design { threads: @threads.keys(), routines: @routines, variables }
}

fn Parser.current_routine(self, keyword: Str) -> Size {
  :routine(routine) = @block else fail @mistake("`{keyword}` belongs under a `routine` line")
  routine
}

// Names such as `lamps[2]` or `plan.cycle` are refused, since they'd look like parts of `lamps` and
// `plan`, but be locked as unrelated variables.
fn Parser.check_name(self, name: Str) {
  @refuse_keyword(name)
  if not name.bytes.all(byte => byte.is_letter() or byte.is_digit() or byte == '_') {
    fail @mistake("`{name}` isn't a name: use only A to Z, a to z, digits and _")
  }
}

// If a keyword could be a name, a second statement on a line would be read as more names, and lost.
fn Parser.refuse_keyword(self, name: Str) {
  if Keyword.from_name(name) is none { return }
  fail @mistake(
    "`{name}` begins a statement, so it can't be a name: put each statement on its own line"
  )
}

fn Parser.span(self, word: Str) -> Span {
  if time.parse_duration(word) is some(length) and Span.of(length) is some(span) { return span }
  fail @mistake("`{word}` isn't a time of 1us or more, such as 20us, 1.5ms or 2s")
}

fn Parser.mistake(self, message: Str) -> Mistake { Mistake { line: @line, message } }
