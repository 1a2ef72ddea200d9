// The command line. The comments on `Options` are the text of `--help`.
import cli
import ../design { Span }
import ../planner

// Works out which locks each routine needs, from what it reads and writes.
pub data Options {
  file: cli.FileOrDash,     // the description, or - for standard input
  budget: planner.Budget?,  // use at most N locks, even if that loses parallelism
  keep: cli.FileOrDash?,    // keep the locks in a saved report, and check its routines' lists
  trial: Span = 1s,         // how long to try the plan on real threads
  no_trial: Bool,           // only print the plan
  compare: Bool,            // also try the --keep lists, one reader-writer lock, and no locks
}
  where not (no_trial and compare), "--compare needs a trial",
    not (file.text() == "-" and keep?.text() == "-"), "only one file can be standard input"

pub Options is cli.Cli {
  file as "FILE", budget as "-b --budget N", keep as "--keep FILE", trial as "-t --trial TIME"
}
