// Runs the plan's trial and those that it's compared with, and prints what they measured.
import ../design { Design, Span }
import ../locking { Locking }
import ../plan { Hold, LockList, Plan }
import ../trial
import ../trial_report
import ./output { Stop, print }
import ./planning { NamedPlan }
import ./refusals { check_open_files, check_trial }

pub fn run_trials(
  design: Design,
  existing: Locking?,
  named: NamedPlan,
  length: Span,
  is_comparing: Bool,
) {
  // It tries this plan, under its own names.
  claim before try_plan(tried_design, plan, names, _) {
    identical(tried_design, design) and identical(plan, named.plan) and names == named.lock_names
  }

  // What's compared with it is this file, in a trial that's as long.
  claim before compare(compared, _, file, compared_length) {
    identical(file, existing) and any try_plan(tried, _, _, time) returned _ {
      identical(tried, compared) and time == compared_length
    }
  }

  check_trial(design, length)
  check_open_files(design.threads.size)
  outcome = try_plan(design, named.plan, named.lock_names, length)
  if is_comparing { compare(design, outcome, existing, length) }
}

fn try_plan(design: Design, plan: Plan, lock_names: [Text], length: Span) -> trial.Outcome {
  claim before trial.run(tried_design, lists, _, _) {
    identical(tried_design, design) and lists == plan.lists
  }

  outcome = trial.run(design, plan.lists, length, trial.keep_busy)
  print(trial_report.describe(design, outcome, length, lock_names))
  if outcome.collisions > 0 {
    fail Stop {
      exit_code: 4,
      message: "the plan let routines collide, which is a bug in this tool",
    }
  }

  outcome
}

// Each routine has just the locks that the file lists for it, in the file's modes and order.
spec fn are_as_written(design: Design, file: Locking, lists: [List<Hold>]) -> Bool {
  lists.size == design.routines.size and every at, routine in design.routines {
    if file.lists.get(routine.name) is some(list) {
      lists[at] == list
    } else {
      lists[at].is_empty()
    }
  }
}

fn compare(design: Design, planned: trial.Outcome, existing: Locking?, length: Span) {
  // With a file, the second row is what came of a trial of its lists. No other row has that name.
  claim before trial_report.compare(_, rows, _) {
    (every at, row in rows {
      (row.0 == "your locks") == (at == 1 and existing is not none)
    })
      and if existing is some(file) {
        rows.size > 1 and any trial.run_as_written(tried, lists, time, _) returned outcome {
          identical(tried, design)
            and are_as_written(design, file, lists)
            and time == length
            and rows[1].1 == outcome
        }
      }
  }

  var trials: List<(Str, trial.Outcome?)> = [("this plan", planned)]
  if existing is some(file) {
    lists = file.lists_for(design)
    trials.push(("your locks", trial.run_as_written(design, lists, length, trial.keep_busy)))
  }

  one_lock = Plan.new(design, List<Size?>.filled(design.variables.size, 0)).lists
  no_locks = List.filled(design.routines.size, LockList.new())
  trials.push(("one lock", trial.run(design, one_lock, length, trial.keep_busy)))
  trials.push(("no locks", trial.run(design, no_locks, length, trial.keep_busy)))
  print(trial_report.compare(design, trials, length))
}
