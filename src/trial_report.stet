// Writes what a trial measured.
import unicode
import ./design { Design, Span }
import ./headings { Heading, trial_title }
import ./schedule
import ./trial { Outcome, Waits }

pub fn describe(design: Design, outcome: Outcome, length: Span, lock_names: [Text]) -> Text {
  var routines: List<List<Text>> = [column_names("routine", "calls")]
  for at, waits in outcome.routines {
    routine = design.routines[at]
    if not routine.callers.is_empty() { routines.push(row(routine.name, waits)) }
  }

  routines.push(row("(all)", outcome.all_calls()))

  var locks: List<List<Text>> = [column_names("lock", "requests")]
  for at, waits in outcome.locks { locks.push(row(lock_names[at], waits)) }

  var out = "\n{trial_title(design.threads.size, length)}\n{aligned(routines)}"
  if not outcome.locks.is_empty() { out.add("\n{aligned(locks)}") }

  collisions = outcome.collisions.with_noun("collision", "collisions")
  out.add(
    "\n  There {if outcome.collisions == 1 { "was" } else { "were" }} {collisions} on variables.\n"
  )
  missed = missed_calls(design, outcome, length)
  if missed > 0 {
    out.add("  Threads fell behind, and missed {missed.with_noun("call", "calls")}.\n")
  }

  out
}

// Sets whole trials side by side, each under the name of the locking that it tried. One that
// deadlocked has no outcome.
pub fn compare(design: Design, trials: [(Str, Outcome?)], length: Span) -> Text {
  var rows: List<List<Text>> = [column_names("locking", "calls") + ["missed", "collisions"]]
  var notes = ""
  for (name, tried) in trials {
    if tried is some(outcome) {
      missed = missed_calls(design, outcome, length)
      rows.push(
        row(name, outcome.all_calls()) + [missed.with_commas(), outcome.collisions.with_commas()]
      )
    } else {
      rows.push([name, "-", "-", "-", "-", "-", "-"])
      notes.add("\n  The threads deadlocked under {name}, so that trial was stopped.\n")
    }
  }

  "\n{Heading.comparison.title}\n{aligned(rows)}{notes}"
}

fn missed_calls(design: Design, outcome: Outcome, length: Span) -> Int {
  schedule.total_calls(design, length) - outcome.all_calls().count
}

fn column_names(subject: Str, counted: Str) -> List<Text> {
  [subject, counted, "waited", "total wait", "longest"]
}

fn row(name: Str, waits: Waits) -> List<Text> {
  [name, waits.count.with_commas(), waits.blocked.with_commas(), ms(waits.total), ms(waits.longest)]
}

fn ms(time: Duration) -> Text { "{(1000.0 * time.float_seconds()).to_fixed(3)}ms" }

// Lines up a column of names and columns of numbers.
fn aligned(rows: [List<Text>]) -> Text {
  alignments =
    List<unicode.Align>.filled_by(rows[0].size, at => if at == 0 { :left } else { :right })
  unicode.format_table(rows, alignments).lines().map(line => "  {line}\n").join("")
}
