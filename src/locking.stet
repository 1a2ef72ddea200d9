// Reads the locking that a controller already has, from a saved report or a file that's like one.
import ./design { Design, Mode }
import ./headings { Heading, is_heading }
import ./parser { Mistake }
import ./plan { Hold }

// A lock's number here is its position in `locks`. Everything is in the file's order.
pub data Locking {
  locks: List<Text> = [],
  lock_of: Map<Text, Size> = Map(),      // for each variable
  lists: Map<Text, List<Hold>> = Map(),  // for each routine
}

// A routine that's left out has no locks.
pub fn Locking.list_of(self, routine: Str) -> [Hold] {
  if @lists.get(routine) is some(list) { list } else { [] }
}

// Returns the list of each of the design's routines, as the file has it.
pub fn Locking.lists_for(self, design: Design) -> List<List<Hold>> {
  design.routines.map(routine => copy @list_of(routine.name))
}

pub fn Locking.variables_by_lock(self) -> List<List<Text>> {
  var guarded = List.filled(@locks.size, List<Text>())
  for variable, lock in @lock_of { guarded[lock].push(variable) }
  guarded
}

data Line { number: Int, words: List<Str> }

pub fn parse(text: Str) -> Locking {
  lines = lines_of(text)
  lock_lines = lines_under(lines, :locks)
  routine_lines = lines_under(lines, :routines)

  var locking = Locking {}, numbers = Map<Text, Size>()
  for line in lock_lines else [] { locking.add_lock(line, edit numbers) }
  if routine_lines is none {
    fail Mistake { line: 1, message: "there's no heading `{Heading.routines.title}`" }
  }

  for line in routine_lines else [] {
    if not is_reason(line.words) { locking.add_routine(line, numbers) }
  }

  locking
}

// A line with only a comment is left out, so that it doesn't set a heading apart as a blank does.
fn lines_of(text: Str) -> List<Line> {
  var lines = List<Line>()
  for at, line in text.lines() {
    words = parser.words_of(line)
    if words.is_empty() and line.has('#') { continue }
    lines.push(Line { number: at + 1, words })
  }

  lines
}

// Returns a section's lines, other than blank ones, if the file has its heading. Only a blank line
// and then another heading can end it early.
fn lines_under(lines: [Line], heading: Heading) -> List<Line>? {
  title = parser.words_of(heading.title)
  start = 1 + try lines.find_where(line => line.words == title)
  rest = lines[start..]
  if rest.first_where(line => line.words == title) is some(again) {
    fail again.mistake("there's already a heading `{heading.title}`")
  }

  var body = List<Line>()
  for at, line in rest {
    if line.words.is_empty() { continue }
    if at > 0 and rest[at - 1].words.is_empty() and is_heading(line.words) { break }
    body.push(line)
  }

  body
}

fn Locking.add_lock(edit self, line: Line, edit numbers: Map<Text, Size>) {
  [lock, "guards", _, ..] = line.words else fail line.expected("`LOCK guards VARIABLE...`")

  line.check_name(lock)
  if numbers.has(lock) { fail line.mistake("there's already a lock named `{lock}`") }

  for variable in line.words[2..] {
    line.check_name(variable)
    if @lock_of.has(variable) {
      fail line.mistake("the variable `{variable}` is already listed")
    }

    @lock_of[variable] = @locks.size
  }

  numbers[lock] = @locks.size
  @locks.push(lock)
}

// Indentation is free and a routine may have a lock's name, so only its words tell a reason. One
// that has a second colon may have run into a routine's line, which mustn't be skipped with it.
fn is_reason(words: [Str]) -> Bool {
  has_lock = words[0].strip_suffix(":") is some(lock) and parser.is_name(lock)
  rest = if has_lock { words[1..] } else { words }
  rest is ["it", "reads" | "writes", _, ..] and not rest.any(word => word.has(':'))
}

fn Locking.add_routine(edit self, line: Line, numbers: Map<Text, Size>) {
  routine = line.words[0].strip_suffix(":") else fail line.not_a_list()
  line.check_name(routine)
  if @lists.has(routine) {
    fail line.mistake("the routine `{routine}` is already listed")
  }

  @lists[routine] = line.holds(numbers)
}

const no_locks: List<Text> = ["no locks", "NOT PLANNED", "NOT PLANNED since no thread calls it"]

fn Line.holds(self, numbers: Map<Text, Size>) -> List<Hold> {
  words = @words[1..]
  if no_locks.has(words.join(" ")) { return [] }
  if words.is_empty() { fail @not_a_list() }

  var holds = List<Hold>(), taken = Set<Size>()
  for pair in words.chunks(2) {
    [word, name] = pair else fail @not_a_list()
    mode = Mode.from_name(word) else fail @not_a_list()
    lock = numbers.get(name) else fail @mistake("there's no lock named `{name}`")
    if not taken.add(lock) { fail @mistake("the routine takes `{name}` twice") }
    holds.push(Hold { lock, mode })
  }

  holds
}

fn Line.not_a_list(self) -> Mistake {
  @expected("`ROUTINE: read LOCK, write LOCK...`, `ROUTINE: no locks`, a reason")
}

fn Line.expected(self, shapes: Str) -> Mistake {
  @mistake("expected {shapes}, a note that begins with `#`, or a blank line and then a heading")
}

fn Line.check_name(self, name: Str) {
  if parser.is_name(name) { return }
  fail @mistake(
    "`{name}` isn't a name: use only A to Z, a to z, digits and _, "
      + "and no word that begins a statement"
  )
}

fn Line.mistake(self, message: Str) -> Mistake { Mistake { line: @number, message } }
