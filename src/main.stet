import cli
import io
import runtime
import system
import time
import ./changes
import ./conflicts { Graph }
import ./dangers
import ./design { Design, Span }
import ./kept { find_kept, honors, is_kept_from, name_locks }
import ./locking { Locking }
import ./overlap { Overlaps }
import ./parser { Mistake }
import ./plan {
  Hold, LockList, Plan, guards_every_conflict, is_within, locks_only_shared_variables,
  takes_only_needed_locks,
}
import ./planner
import ./report
import ./trial
import ./trial_report

// Works out which locks each routine needs, from what it reads and writes.
data Options {
  file: cli.FileOrDash,     // the description, or - for standard input
  budget: planner.Budget?,  // use at most N locks, even if that loses parallelism
  keep: cli.FileOrDash?,    // keep the locks in a saved report, and check its routines' lists
  trial: Span = 1s,         // how long to try the plan on real threads
  no_trial: Bool,           // only print the plan
  compare: Bool,            // also try the --keep lists, one reader-writer lock, and no locks
}
  where not (no_trial and compare), "--compare needs a trial",
    not (file.text() == "-" and keep?.text() == "-"), "only one file can be standard input"

Options is cli.Cli {
  file as "FILE", budget as "-b --budget N", keep as "--keep FILE", trial as "-t --trial TIME"
}

// Why the command can't go on, in words for the user.
data Stop { exit_code: u8, message: Text }

// No routine that a thread calls takes longer than this.
spec fn do_calls_fit(design: Design, length: Span) -> Bool {
  every routine in design.routines { routine.callers.is_empty() or routine.takes <= length }
}

// No trial starts with a call that's longer than the trial, wherever it's started from.
claim before trial.run(design, _, length, _) { do_calls_fit(design, length) }
claim before trial.run_as_written(design, _, length, _) { do_calls_fit(design, length) }

// Each routine has just the locks that the file lists for it, in the file's modes and order.
spec fn are_as_written(design: Design, file: Locking, lists: [List<Hold>]) -> Bool {
  lists.size == design.routines.size and every at, routine in design.routines {
    if file.lists.get(routine.name) is some(list) {
      lists[at] == list
    } else {
      lists[at].is_empty()
    }
  }
}

// Bytes that aren't UTF-8 do no harm in what's skipped, and the parsers refuse them anywhere else.
fn read_text(file: cli.FileOrDash) -> Text {
  bytes = io.reader_or_stdin(file.path()).read_all() catch e {
    fail Stop { exit_code: 2, message: "{e}" }
  }

  bytes.utf8_lossy()
}

fn stop_at(file: cli.FileOrDash, mistake: Mistake) -> Stop {
  Stop { exit_code: 1, message: "{file.text()}:{mistake.line}: {mistake.message}" }
}

fn read_design(file: cli.FileOrDash) -> Design {
  text = read_text(file)
  parser.parse(text) catch mistake { fail stop_at(file, mistake) }
}

fn read_locking(keep: cli.FileOrDash?) -> Locking? {
  file = try keep
  text = read_text(file)
  locking.parse(text) catch mistake { fail stop_at(file, mistake) }
}

fn check_budget(budget: planner.Budget?, kept_count: Size) {
  claim succeeds == (budget is not some(limit) or kept_count <= limit)

  if budget is some(limit) and limit < kept_count {
    message = "the budget of {limit} is below the {kept_count} locks that are kept, "
      + "so raise --budget or keep fewer"
    fail Stop { exit_code: 2, message }
  }
}

fn print(text: Str) {
  io.with_stdout(add => add(text)) catch e {
    fail Stop { exit_code: 3, message: "the output is incomplete: {e}" }
  }
}

fn check_trial(design: Design, length: Span) {
  claim succeeds == (design.threads.size <= trial.max_threads and do_calls_fit(design, length))

  if design.threads.size > trial.max_threads {
    message = "a trial can start at most {trial.max_threads} threads, so use --no-trial"
    fail Stop { exit_code: 2, message }
  }

  for routine in design.routines {
    if routine.callers.is_empty() or routine.takes <= length { continue }
    message = "`{routine.name}` takes {time.format_duration(routine.takes)}, which is longer than "
      + "the trial of {time.format_duration(length)}, so correct its `takes`, lengthen --trial or "
      + "use --no-trial"
    fail Stop { exit_code: 2, message }
  }
}

// Where the runtime can't tell the limit or what's open, the trial goes ahead.
fn check_open_files(thread_count: Size) {
  limit = runtime.read(:handles) else return
  open = runtime.read(:handles_open) else return
  more = trial.files_to_open(thread_count)
  if more > 0 and open + more > limit {
    message = "a trial of {thread_count} threads needs {open + more} open files, but the limit on "
      + "open files is {limit}, so raise it with `ulimit -n` or use --no-trial"
    fail Stop { exit_code: 2, message }
  }
}

fn try_plan(design: Design, plan: Plan, lock_names: [Text], length: Span) -> trial.Outcome {
  claim before trial.run(tried_design, lists, _, _) {
    identical(tried_design, design) and lists == plan.lists
  }

  outcome = trial.run(design, plan.lists, length, trial.keep_busy)
  print(trial_report.describe(design, outcome, length, lock_names))
  if outcome.collisions > 0 {
    fail Stop {
      exit_code: 4,
      message: "the plan let routines collide, which is a bug in this tool",
    }
  }

  outcome
}

fn compare(design: Design, planned: trial.Outcome, existing: Locking?, length: Span) {
  // With a file, the second row is what came of a trial of its lists. No other row has that name.
  claim before trial_report.compare(_, rows, _) {
    (every at, row in rows {
      (row.0 == "your locks") == (at == 1 and existing is not none)
    })
      and if existing is some(file) {
        rows.size > 1 and any trial.run_as_written(tried, lists, time, _) returned outcome {
          identical(tried, design)
            and are_as_written(design, file, lists)
            and time == length
            and rows[1].1 == outcome
        }
      }
  }

  var trials: List<(Str, trial.Outcome?)> = [("this plan", planned)]
  if existing is some(file) {
    lists = file.lists_for(design)
    trials.push(("your locks", trial.run_as_written(design, lists, length, trial.keep_busy)))
  }

  one_lock = Plan.new(design, List<Size?>.filled(design.variables.size, 0)).lists
  no_locks = List.filled(design.routines.size, LockList.new())
  trials.push(("one lock", trial.run(design, one_lock, length, trial.keep_busy)))
  trials.push(("no locks", trial.run(design, no_locks, length, trial.keep_busy)))
  print(trial_report.compare(design, trials, length))
}

fn run(options: Options) {
  // The plan that's reported is for the description that was read, and meets the user's budget.
  claim before report.describe(described, _, shown, _, _, _) {
    (any parser.parse(_) returned parsed { identical(parsed, described) })
      and guards_every_conflict(described, shown.plan)
      and (options.budget is not some(limit) or is_within(shown.plan, limit))
  }

  // It has no lock that the description doesn't call for, and comes with that description's graph.
  claim before report.describe(described, drawn, shown, _, _, _) {
    locks_only_shared_variables(described, shown.plan)
      and takes_only_needed_locks(described, shown.plan)
      and any Graph.new(given) returned made {
        identical(given, described) and identical(made, drawn)
      }
  }

  // The locks that are kept are those of the file that was read, or none if there's no file.
  claim before find_kept(_, _, existing) {
    (existing is none) == (options.keep is none)
      and if existing is some(file) {
        any locking.parse(_) returned parsed { identical(parsed, file) }
      }
  }

  // Each of those that's still needed has its name, its place in the order and its variables.
  claim before report.describe(described, _, shown, _, names, _) {
    any find_kept(_, _, existing) returned kept {
      is_kept_from(described, existing, kept) and honors(described, existing, shown.plan, names)
    }
  }

  // Beyond what they hold up, it only holds up routines that don't conflict if the budget forces
  // that, or else it owns up.
  claim before report.describe(described, _, shown, _, _, _) {
    every find_kept(_, _, _) returned kept {
      planner.is_lossless(described, kept, shown.plan)
        or (options.budget is some(limit)
          and (shown.doubt == :needless_loss or planner.is_loss_forced(described, kept, limit)))
    }
  }

  // It has no more locks than it needs, or else it owns up.
  claim before report.describe(described, _, shown, _, _, _) {
    every find_kept(_, _, _) returned kept {
      shown.doubt is some(:needless_loss | :spare_locks)
        or planner.has_no_spare_lock(described, kept, shown.plan)
    }
  }

  // The dangers that are reported are none just if the file's lists are safe for this description.
  claim before changes.describe_dangers(described, found) {
    any locking.parse(_) returned parsed { found.is_empty() == dangers.is_safe(described, parsed) }
  }

  // The plan that's tried is the one that was reported, under the same names.
  claim before try_plan(tried_design, tried, tried_names, _) {
    any report.describe(described, _, shown, _, names, _) returned _ {
      identical(described, tried_design) and identical(shown.plan, tried) and names == tried_names
    }
  }

  // What's compared with it is the file that was read, if there is one, in a trial that's as long.
  claim before compare(compared, _, file, length) {
    (any try_plan(tried, _, _, time) returned _ { identical(tried, compared) and time == length })
      and (file is none) == (options.keep is none)
      and if file is some(given) {
        any locking.parse(_) returned parsed { identical(parsed, given) }
      }
  }

  // A mistake in either file gets no plan and no trial.
  claim if parser.parse failed _ or locking.parse failed _ {
    print never called and trial.run never called and trial.run_as_written never called
  }

  design = read_design(options.file)
  existing = read_locking(options.keep)
  graph = Graph.new(design)
  kept = find_kept(design, graph, existing)
  check_budget(options.budget, kept.size)

  overlaps = Overlaps.new(design)
  planned = planner.make_plan(design, graph, overlaps, options.budget, kept: kept)
  names = name_locks(design, existing, kept, planned.plan)
  losses = overlaps.losses(graph, planned.plan)
  print(report.describe(design, graph, planned, losses, names, existing))
  if existing is some(file) {
    print(changes.describe_dangers(design, dangers.find(design, graph, file)))
    print(changes.describe(design, file, planned.plan, names))
  }

  if options.no_trial { return }

  check_trial(design, options.trial)
  check_open_files(design.threads.size)
  outcome = try_plan(design, planned.plan, names, options.trial)
  if options.compare { compare(design, outcome, existing, options.trial) }
}

fn main() -> u8 {
  options = cli.read<Options>("locks") catch e { return cli.report(e) }
  run(options) catch stop {
    return io.report(stop.exit_code, "locks: {system.unquoted_line(stop.message)}")
  }

  0
}
