// Stops the command if it can't meet the budget, or can't run the trial.
import runtime
import time
import ../design { Design, Span }
import ../planner
import ../trial
import ./output { Stop }

pub fn check_budget(budget: planner.Budget?, kept_count: Size) {
  claim succeeds == (budget is not some(limit) or kept_count <= limit)

  if budget is some(limit) and limit < kept_count {
    message = "the budget of {limit} is below the {kept_count} locks that are kept, "
      + "so raise --budget or keep fewer"
    fail Stop { exit_code: 2, message }
  }
}

// No routine that a thread calls takes longer than this.
pub spec fn do_calls_fit(design: Design, length: Span) -> Bool {
  every routine in design.routines { routine.callers.is_empty() or routine.takes <= length }
}

pub fn check_trial(design: Design, length: Span) {
  claim succeeds == (design.threads.size <= trial.max_threads and do_calls_fit(design, length))

  if design.threads.size > trial.max_threads {
    message = "a trial can start at most {trial.max_threads} threads, so use --no-trial"
    fail Stop { exit_code: 2, message }
  }

  for routine in design.routines {
    if routine.callers.is_empty() or routine.takes <= length { continue }
    message = "`{routine.name}` takes {time.format_duration(routine.takes)}, which is longer than "
      + "the trial of {time.format_duration(length)}, so correct its `takes`, lengthen --trial or "
      + "use --no-trial"
    fail Stop { exit_code: 2, message }
  }
}

// Where the runtime can't tell the limit or what's open, the trial goes ahead.
pub fn check_open_files(thread_count: Size) {
  limit = runtime.read(:handles) else return
  open = runtime.read(:handles_open) else return
  more = trial.files_to_open(thread_count)
  if more > 0 and open + more > limit {
    message = "a trial of {thread_count} threads needs {open + more} open files, but the limit on "
      + "open files is {limit}, so raise it with `ulimit -n` or use --no-trial"
    fail Stop { exit_code: 2, message }
  }
}
