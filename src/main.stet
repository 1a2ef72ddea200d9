// The command's steps, in order. Each is in command/, with the claims about what it prints. The
// claims here say that each is given the right input, and that nothing else does its job.
import cli
import io
import system
import ./changes
import ./command/input { read_design, read_locking }
import ./command/options { Options }
import ./command/output { print }
import ./command/planning { print_plan }
import ./command/refusals { do_calls_fit }
import ./command/trying { run_trials }
import ./design { Design }
import ./locking { Locking }
import ./parser
import ./report
import ./trial

claim never uses report.describe except [print_plan]
claim never uses changes.describe_dangers except [print_plan]
claim never uses trial.run except [run_trials]
claim never uses trial.run_as_written except [run_trials]

// No trial starts with a call that's longer than the trial.
claim before trial.run(design, _, length, _) { do_calls_fit(design, length) }
claim before trial.run_as_written(design, _, length, _) { do_calls_fit(design, length) }

// These are the description that was read, and the `--keep` file that was, if one was named.
spec fn were_read(options: Options, design: Design, existing: Locking?) -> Bool {
  (any parser.parse(_) returned parsed { identical(parsed, design) })
    and (existing is none) == (options.keep is none)
    and if existing is some(file) {
      any locking.parse(_) returned parsed { identical(parsed, file) }
    }
}

fn run(options: Options) {
  // The plan is for the user's files and budget.
  claim before print_plan(design, existing, budget) {
    were_read(options, design, existing) and budget == options.budget
  }

  // The plan that's tried is the one that was printed, and it's compared with the same file.
  claim before run_trials(design, existing, tried, _, _) {
    were_read(options, design, existing) and any print_plan(planned_for, _, _) returned printed {
      identical(planned_for, design) and identical(printed, tried)
    }
  }

  // A mistake in either file gets no plan and no trial.
  claim if parser.parse failed _ or locking.parse failed _ {
    print never called and trial.run never called and trial.run_as_written never called
  }

  design = read_design(options.file)
  existing = read_locking(options.keep)
  plan = print_plan(design, existing, options.budget)
  if not options.no_trial {
    run_trials(design, existing, plan, options.trial, options.compare)
  }
}

fn main() -> u8 {
  options = cli.read<Options>("locks") catch e { return cli.report(e) }
  run(options) catch stop {
    return io.report(stop.exit_code, "locks: {system.unquoted_line(stop.message)}")
  }

  0
}
