import cli
import io
import system
import ./changes
import ./command/input { read_design, read_locking }
import ./command/options { Options }
import ./command/output { print }
import ./command/refusals { check_budget, check_open_files, check_trial, do_calls_fit }
import ./command/trying { compare, try_plan }
import ./conflicts { Graph }
import ./dangers
import ./kept { find_kept, honors, is_kept_from, name_locks }
import ./locking { Locking }
import ./overlap { Overlaps }
import ./parser { Mistake }
import ./plan {
  Hold, LockList, Plan, guards_every_conflict, is_within, locks_only_shared_variables,
  takes_only_needed_locks,
}
import ./planner
import ./report
import ./trial
import ./trial_report

// No trial starts with a call that's longer than the trial, wherever it's started from.
claim before trial.run(design, _, length, _) { do_calls_fit(design, length) }
claim before trial.run_as_written(design, _, length, _) { do_calls_fit(design, length) }

fn run(options: Options) {
  // The plan that's reported is for the description that was read, and meets the user's budget.
  claim before report.describe(described, _, shown, _, _, _) {
    (any parser.parse(_) returned parsed { identical(parsed, described) })
      and guards_every_conflict(described, shown.plan)
      and (options.budget is not some(limit) or is_within(shown.plan, limit))
  }

  // It has no lock that the description doesn't call for, and comes with that description's graph.
  claim before report.describe(described, drawn, shown, _, _, _) {
    locks_only_shared_variables(described, shown.plan)
      and takes_only_needed_locks(described, shown.plan)
      and any Graph.new(given) returned made {
        identical(given, described) and identical(made, drawn)
      }
  }

  // The locks that are kept are those of the file that was read, or none if there's no file.
  claim before find_kept(_, _, existing) {
    (existing is none) == (options.keep is none)
      and if existing is some(file) {
        any locking.parse(_) returned parsed { identical(parsed, file) }
      }
  }

  // Each of those that's still needed has its name, its place in the order and its variables.
  claim before report.describe(described, _, shown, _, names, _) {
    any find_kept(_, _, existing) returned kept {
      is_kept_from(described, existing, kept) and honors(described, existing, shown.plan, names)
    }
  }

  // Beyond what they hold up, it only holds up routines that don't conflict if the budget forces
  // that, or else it owns up.
  claim before report.describe(described, _, shown, _, _, _) {
    every find_kept(_, _, _) returned kept {
      planner.is_lossless(described, kept, shown.plan)
        or (options.budget is some(limit)
          and (shown.doubt == :needless_loss or planner.is_loss_forced(described, kept, limit)))
    }
  }

  // It has no more locks than it needs, or else it owns up.
  claim before report.describe(described, _, shown, _, _, _) {
    every find_kept(_, _, _) returned kept {
      shown.doubt is some(:needless_loss | :spare_locks)
        or planner.has_no_spare_lock(described, kept, shown.plan)
    }
  }

  // The dangers that are reported are none just if the file's lists are safe for this description.
  claim before changes.describe_dangers(described, found) {
    any locking.parse(_) returned parsed { found.is_empty() == dangers.is_safe(described, parsed) }
  }

  // The plan that's tried is the one that was reported, under the same names.
  claim before try_plan(tried_design, tried, tried_names, _) {
    any report.describe(described, _, shown, _, names, _) returned _ {
      identical(described, tried_design) and identical(shown.plan, tried) and names == tried_names
    }
  }

  // What's compared with it is the file that was read, if there is one, in a trial that's as long.
  claim before compare(compared, _, file, length) {
    (any try_plan(tried, _, _, time) returned _ { identical(tried, compared) and time == length })
      and (file is none) == (options.keep is none)
      and if file is some(given) {
        any locking.parse(_) returned parsed { identical(parsed, given) }
      }
  }

  // A mistake in either file gets no plan and no trial.
  claim if parser.parse failed _ or locking.parse failed _ {
    print never called and trial.run never called and trial.run_as_written never called
  }

  design = read_design(options.file)
  existing = read_locking(options.keep)
  graph = Graph.new(design)
  kept = find_kept(design, graph, existing)
  check_budget(options.budget, kept.size)

  overlaps = Overlaps.new(design)
  planned = planner.make_plan(design, graph, overlaps, options.budget, kept: kept)
  names = name_locks(design, existing, kept, planned.plan)
  losses = overlaps.losses(graph, planned.plan)
  print(report.describe(design, graph, planned, losses, names, existing))
  if existing is some(file) {
    print(changes.describe_dangers(design, dangers.find(design, graph, file)))
    print(changes.describe(design, file, planned.plan, names))
  }

  if options.no_trial { return }

  check_trial(design, options.trial)
  check_open_files(design.threads.size)
  outcome = try_plan(design, planned.plan, names, options.trial)
  if options.compare { compare(design, outcome, existing, options.trial) }
}

fn main() -> u8 {
  options = cli.read<Options>("locks") catch e { return cli.report(e) }
  run(options) catch stop {
    return io.report(stop.exit_code, "locks: {system.unquoted_line(stop.message)}")
  }

  0
}
