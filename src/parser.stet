// Reads a description, whose format is in README.md.
part proofs/parser

import time
import ./design { Caller, Design, Mode, Routine, Span, Use, Variable }

const default_takes = 50us
const separators = ascii_set(" \t,")

pub data Mistake { line: Int, message: Text }

// The words that begin a statement.
type Keyword = routine | reads | writes | takes | thread | calls

// A `calls` line. It may name a routine that comes later, so it's looked up at the end.
data Call { line: Int, routine: Text, threads: List<Size>, period: Span }

// What the next line belongs to. A `routine` or `thread` line is the opener of a block.
type Block = start | routine(Size) | threads(List<Size>)

type Parser {
  line: Int = 0,
  block: Block = :start,
  has_takes: Bool = false,
  threads: Set<Text> = Set(),
  routines: List<Routine> = [],
  routine_ids: Map<Text, Size> = Map(),
  uses: Map<Text, List<Use>> = Map(),
  calls: List<Call> = [],
}
  claim every thread in @threads { not is_keyword(thread) }
  claim every routine in @routines { not is_keyword(routine.name) }
  claim every variable, _ in @uses { not is_keyword(variable) }
  claim every at, routine in @routines { @routine_ids.get(routine.name) == at }
  claim @block is not :routine(at) or at < @routines.size
  claim every name, at in @routine_ids { at < @routines.size and @routines[at].name == name }

// The words of one line, without its comment.
type Words = List<Str>

spec fn is_keyword(word: [u8]) -> Bool {
  word == "routine"
    or word == "reads"
    or word == "writes"
    or word == "takes"
    or word == "thread"
    or word == "calls"
}

// The words are just one statement, and none of its names is a word that could begin another.
spec fn is_one_statement(first: Str, rest: [Str]) -> Bool {
  if first == "takes" { return rest.size == 1 }
  if first == "calls" {
    return rest.size == 3 and not is_keyword(rest[0]) and rest[1] == "every"
  }

  is_keyword(first)
    and (if first == "routine" { rest.size == 1 } else { rest.size > 0 })
    and every name in rest { not is_keyword(name) }
}

spec fn has_no_keyword(design: Design) -> Bool {
  (every thread in design.threads { not is_keyword(thread) })
    and (every routine in design.routines { not is_keyword(routine.name) })
    and every variable in design.variables { not is_keyword(variable.name) }
}

// The `routine` or `thread` line that's in force after these lines.
spec fn last_opener(lines: [Words]) -> [Str] {
  words = lines.last() else return []
  if words.size > 0 and (words[0] == "routine" or words[0] == "thread") { return words }
  last_opener(lines[..lines.size - 1])
}

spec fn lists_use(routines: [Routine], uses: [Use], routine: [u8], is_write: Bool) -> Bool {
  any use in uses {
    use.routine < routines.size
      and routines[use.routine].name == routine
      and (use.mode == :write or not is_write)
  }
}

spec fn has_use(design: Design, routine: [u8], name: [u8], is_write: Bool) -> Bool {
  any variable in design.variables {
    variable.name == name and lists_use(design.routines, variable.uses, routine, is_write)
  }
}

spec fn has_call(design: Design, thread: [u8], name: [u8]) -> Bool {
  any routine in design.routines {
    routine.name == name and any caller in routine.callers {
      caller.thread < design.threads.size and design.threads[caller.thread] == thread
    }
  }
}

// The design has each read, write and call that this line lists in the block with this opener.
spec fn has_line(design: Design, opener: [Str], words: [Str]) -> Bool {
  if words.size < 2 { return true }
  if words[0] == "reads" or words[0] == "writes" {
    return opener.size == 2
      and opener[0] == "routine"
      and every at in 1..words.size { has_use(design, opener[1], words[at], words[0] == "writes") }
  }

  words[0] != "calls"
    or (opener.size > 1
      and opener[0] == "thread"
      and every at in 1..opener.size { has_call(design, opener[at], words[1]) })
}

pub fn parse(text: Str) -> Design {
  claim if succeeds { has_no_keyword(result) }

  read_lines(text.lines().map(line => words_of(line)))
}

// Editors show a carriage return as a new line, so a comment mustn't swallow what follows one.
pub fn words_of(line: Str) -> Words {
  line.split('\r').list().flat_map(piece => {
    (content, _) = piece.cut('#')
    content.split_in(separators).filter(word => not word.is_empty())
  })
}

fn read_lines(lines: [Words]) -> Design {
  claim if succeeds { has_no_keyword(result) }
  claim if succeeds {
    every words in lines { words.is_empty() or is_one_statement(words[0], words[1..]) }
  }

  // No read, write or call is lost, or given to the wrong routine or thread.
  claim if succeeds {
    every at, words in lines { has_line(result, last_opener(lines[..at]), words) }
  }

  // Nor is one name taken for two variables or two routines, whose conflicts would then be missed.
  claim if succeeds {
    result.variables.all_distinct(variable => variable.name)
      and result.routines.all_distinct(routine => routine.name)
  }

  var parser = Parser {}
  for at, words in lines {
    invariant parser.is_under(last_opener(lines[..at]))
    invariant every done in 0..at { parser.has_line(last_opener(lines[..done]), lines[done]) }
    invariant every done in 0..at {
      lines[done].is_empty() or is_one_statement(lines[done][0], lines[done][1..])
    }

    parser.line = at + 1
    if not words.is_empty() { parser.add_line(words[0], words[1..]) }
  }

  parser.finish()
}

fn Parser.add_line(edit self, first: Str, words: [Str]) {
  claim if succeeds { is_one_statement(first, words) }
  claim if succeeds { @keeps(old self) }
  claim if succeeds {
    if first == "routine" {
      @is_in_routine(words[0])
    } else if first == "thread" {
      @is_in_threads(words)
    } else {
      @has_same_block(old self)
    }
  }

  claim if succeeds and (first == "reads" or first == "writes") {
    @block is :routine(routine)
      and routine < @routines.size
      and every name in words { @has_use(@routines[routine].name, name, first == "writes") }
  }

  claim if succeeds and first == "calls" {
    @block is :threads(threads)
      and any call in @calls { call.routine == words[0] and call.threads == threads }
  }

  keyword = Keyword.from_name(first)
    else fail @mistake("expected routine, reads, writes, takes, thread or calls, not `{first}`")

  match keyword {
    :routine => @begin_routine(words)
    :reads => @add_uses(keyword.name, words, :read)
    :writes => @add_uses(keyword.name, words, :write)
    :takes => @set_takes(words)
    :thread => @begin_threads(words)
    :calls => @add_call(words)
  }
}

fn Parser.begin_routine(edit self, words: [Str]) {
  [name] = words else fail @mistake("expected `routine NAME`")
  @check_name(name)
  if @routine_ids.has(name) { fail @mistake("there's already a routine named `{name}`") }

  @block = :routine(@routines.size)
  @has_takes = false
  @routine_ids[name] = @routines.size
  @routines.push(Routine { name, takes: default_takes, callers: [] })
}

fn Parser.add_uses(edit self, keyword: Str, names: [Str], mode: Mode) {
  claim if succeeds { @keeps(old self) }
  claim if succeeds {
    @has_same_block(old self) and names.size > 0 and every name in names { not is_keyword(name) }
  }

  claim if succeeds {
    @block is :routine(routine)
      and every name in names { @has_use(@routines[routine].name, name, mode == :write) }
  }

  routine = @current_routine(keyword)
  if names.is_empty() { fail @mistake("expected `{keyword} VARIABLE...`") }

  for name in names {
    @check_name(name)

    // A routine's lines are together, so if it has named this variable before, that use is last.
    edit uses = @uses.get_or_insert(name, [])
    if uses.is_empty() or uses[uses.size - 1].routine != routine {
      uses.push(Use { routine, mode })
    } else if mode == :write {
      uses[uses.size - 1].mode = :write
    }
  }
}

fn Parser.set_takes(edit self, words: [Str]) {
  routine = @current_routine("takes")
  [length] = words else fail @mistake("expected `takes TIME`, as in `takes 20us`")
  if @has_takes { fail @mistake("this routine already has a `takes` line") }

  @routines[routine].takes = @span(length)
  @has_takes = true
}

fn Parser.begin_threads(edit self, names: [Str]) {
  claim if succeeds { @keeps(old self) }
  claim if succeeds {
    @is_in_threads(names) and every name in names { not is_keyword(name) }
  }

  if names.is_empty() { fail @mistake("expected `thread NAME...`") }

  var threads = List<Size>()
  for name in names {
    @check_name(name)
    if @threads.has(name) { fail @mistake("there's already a thread named `{name}`") }
    threads.push(@threads.size)
    @threads.add(name)
  }

  @block = :threads(threads)
}

fn Parser.add_call(edit self, words: [Str]) {
  :threads(threads) = @block else fail @mistake("`calls` belongs under a `thread` line")
  [routine, "every", period] = words else fail @mistake("expected `calls ROUTINE every TIME`")
  @refuse_keyword(routine)
  @calls.push(Call { line: @line, routine, threads, period: @span(period) })
}

fn Parser.finish(take self) -> Design {
  claim if succeeds { has_no_keyword(result) }
  claim if succeeds {
    result.variables.all_distinct(variable => variable.name)
      and result.routines.all_distinct(routine => routine.name)
  }

  claim if succeeds {
    every opener: List<Str> {
      every words: List<Str> {
        if (old self).has_line(opener, words) { has_line(result, opener, words) }
      }
    }
  }

  if @routines.is_empty() {
    fail Mistake { line: 1, message: "no routines are described" }
  }

  for at, call in @calls {
    invariant every done in @calls[..at] {
      @routine_ids.get(done.routine) is some(called) and every thread in done.threads {
        any caller in @routines[called].callers { caller.thread == thread }
      }
    }

    routine = @routine_ids.get(call.routine)
      else fail Mistake { line: call.line, message: "there's no routine named `{call.routine}`" }

    @routines[routine].callers.append(call.threads.map(thread => Caller {
      thread,
      period: call.period,
    }))
  }

  variables = @uses.map((name, uses) => Variable { name, uses })
  Design { threads: @threads.keys(), routines: @routines, variables }
}

fn Parser.current_routine(self, keyword: Str) -> Size {
  :routine(routine) = @block else fail @mistake("`{keyword}` belongs under a `routine` line")
  routine
}

pub fn is_name(word: Str) -> Bool {
  not word.is_empty()
    and word.bytes.all(byte => byte.is_letter() or byte.is_digit() or byte == '_')
    and Keyword.from_name(word) is none
}

// Names such as `lamps[2]` or `plan.cycle` are refused, since they'd look like parts of `lamps` and
// `plan`, but be locked as unrelated variables.
fn Parser.check_name(self, name: Str) {
  @refuse_keyword(name)
  if not is_name(name) {
    fail @mistake("`{name}` isn't a name: use only A to Z, a to z, digits and _")
  }
}

// If a keyword could be a name, a second statement on a line would be read as more names, and lost.
fn Parser.refuse_keyword(self, name: Str) {
  if Keyword.from_name(name) is none { return }
  fail @mistake(
    "`{name}` begins a statement, so it can't be a name: put each statement on its own line"
  )
}

fn Parser.span(self, word: Str) -> Span {
  if time.parse_duration(word) is some(length) and Span.of(length) is some(span) { return span }
  fail @mistake("`{word}` isn't a time of 1us or more, such as 20us, 1.5ms or 2s")
}

fn Parser.mistake(self, message: Str) -> Mistake { Mistake { line: @line, message } }
