# locks

`locks` works out the locks for a threaded program, such as a traffic signal controller. You list
its routines, what they read and write, and which threads call them how often. The command prints
the reader-writer locks that each routine has to take, in order and with reasons. Then it tries that
plan on real threads and measures the waiting.

Build it from the top of this project:

```sh
stet build -o tmp/locks
cd tmp
```

## 1. Describe your program

```sh
cat > lamps.txt <<END
routine advance_phase
  reads  timing_plan
  writes phase

routine drive_lamps
  reads  phase
  takes  150us

thread sequencer
  calls advance_phase every 10ms

thread north_lamps south_lamps
  calls drive_lamps every 2ms
END
```

| Line | Meaning |
|-|-|
| `routine NAME` | Begins a routine, which is one critical section |
| `reads VARIABLE...` | Lists what it reads, even through code that it calls |
| `writes VARIABLE...` | Lists what it writes, and may also read |
| `takes TIME` | Says how long a call takes, such as `20us` or `1.5ms`. The default is `50us` |
| `thread NAME...` | Begins a thread, or several that each make the same calls |
| `calls ROUTINE every TIME` | Says that the thread calls a routine, and how often |

Each statement has its own line. Indentation is free, commas count as spaces, and `#` begins a
comment. A name is made of ASCII letters, digits and `_`, and case matters. It can't be one of the
six words that begin a statement. examples/junction.txt is a larger description.

## 2. Get the plan

```sh
./locks lamps.txt > plan.txt
cat plan.txt
```

The report lists the conflicts, where `(itself)` marks a routine that must not overlap its own calls
on other threads. Then it gives the plan:

```
Locks, in the order that they are taken
  L1 guards phase

Variables with no lock
  timing_plan: never written

Routines, with the locks to take from left to right
  advance_phase: write L1
    L1: it writes phase, which drive_lamps reads on another thread
  drive_lamps: read L1
    L1: it reads phase, which advance_phase writes on another thread
```

Have each routine take all of its locks as it starts, from left to right, and release them as it
ends. The plan is only as good as the description. So look for misspelled names under "Variables
with no lock", and for `NOT PLANNED`, which marks a routine that no thread calls.

By default, you get the fewest locks that never hold up two routines that could safely run together.
The report then says that it "loses no parallelism". With `--budget N` you get at most N locks. If
that forces a loss, the report estimates how much, and names the routines that wait needlessly.

A large design can be too hard to search in full. Then the report's third line says that the search
was cut short. The plan is still safe and within your budget, but a better one may exist.

## 3. Read the trial
The report ends with a trial, which runs for a second on one real thread for each of yours. Each
call takes its locks, stays busy for its `takes`, and releases them.

```
Trial: 3 threads for 1s
  routine        calls  waited  total wait  longest
  advance_phase    100      15     1.763ms  0.310ms
  drive_lamps    1,000       5     0.379ms  0.110ms
  (all)          1,100      20     2.142ms  0.310ms

  lock  requests  waited  total wait  longest
  L1       1,100      20     2.142ms  0.310ms

  There were 0 collisions on variables.
```

`waited` counts those that weren't let in at once. A collision is a use of a variable that overlaps
another thread's, where either is a write, so a plan should never have one.

The waiting varies from run to run, and with far more threads than processors it can be mostly
noise. A routine whose period is longer than the trial is still called once, so a rare, slow call
can look worse here than it is in your program.

## 4. Extend your program with `--keep`
A fresh plan may number and group every lock differently. To keep the locks that you've already put
in, pass the saved report. Write the new report to another file, or the shell will empty the old one
before it's read.

```sh
cat >> lamps.txt <<END
routine load_timing
  writes timing_plan

thread office_link
  calls load_timing every 100ms
END
./locks lamps.txt --keep plan.txt > new_plan.txt
cat new_plan.txt
```

The kept locks have the same names and order, and are never merged or split. Two sections follow
the plan:

```
Dangers in the locking that you have
  advance_phase and load_timing can collide on timing_plan

What to change
  add L2
  advance_phase: was write L1; now write L1, read L2
  load_timing: was no locks; now write L2
```

The dangers are in your old locking, and not in the new plan. A routine that takes its locks out of
order is listed there too, since it risks a deadlock. Make the changes, and save new_plan.txt for
next time. If you're told to `retire` a lock, read the reasons first, since a slip in the
description can retire one that you need.

To check locking of your own, write the file by hand, with the report's "Locks" and "Routines"
sections. They need their whole headings, but not the reasons. A note has to begin with `#`.

## Options and exit codes

| Option | Meaning |
|-|-|
| `-b`, `--budget N` | Uses at most N locks, counting any that are kept |
| `--keep FILE` | Keeps the locks in a saved report, and checks its routines' lists |
| `-t`, `--trial TIME` | Runs the trial for this long |
| `--no-trial` | Only prints the plan |
| `--compare` | Also tries the same calls with one lock, with no locks, and with your `--keep` file's lists |

Either file may be `-`, for standard input. The exit code is 1 for a mistake in a file, and 2 for a
bad option, an unreadable file, a budget below the number of kept locks or a trial that can't be
run. It's 3 if output was lost, and 4 if routines collided under the plan, which would be a bug in
this tool. [NOTES.md](NOTES.md) has the finer rules and the limits.

## What's proved, and what's tested
These are **proved** for every run that finishes. The proofs of the plan and the dangers start once
the files have been read, and stop before the printing.
- Two routines that can run together and conflict on a variable share a lock, which at least one of
  them takes for writing. This relies on a check in every run that each such variable got a lock.
- Every routine takes its locks in one common order, so the threads can't deadlock on them.
- A variable that's never written, or that only one thread uses, gets no lock. A routine only takes
  the locks that its own conflicts call for.
- The plan meets your budget. Each kept lock that's still needed keeps its name, its place in the
  order and those of its variables that need a lock.
- Unless the search was cut short, the plan only loses parallelism if your budget forces it to, and
  any plan with fewer locks would lose some. This compares plans that give each variable one lock
  and keep your locks, and it doesn't count what those already lose. That a plan with no budget
  loses nothing is checked in every run.
- No danger is found exactly when your file's lists keep every conflicting pair apart, and every
  routine that's called takes its locks in the file's order.
- Once its lines are split into words, an accepted description loses none of its reads, writes or
  calls. A file that's refused gets no plan and no trial.
- The trial is given the plan that was reported, and the comparison is given your file's lists. No
  trial starts with a call that's longer than it.
- The trial's locks serve requests in order, and only readers share them, so long as each holder
  releases once. A call takes all the locks in its list before it works, and then releases each
  once.

These are **only tested,** many of them on random input against a slow model:
- The command doesn't crash or hang.
- The rest of a description and all of a `--keep` file are read correctly, and a mistake is reported
  with its line.
- The printed report is true, including the estimate of what's lost, the names of new locks, which
  dangers are named and what to change.
- When the budget forces a loss, the plan loses the least that it can, unless the report says that
  the search was cut short. That doesn't happen on small designs.
- The trial's parts work together on real threads. It measures the waiting, counts collisions
  without relying on the plan, and stops if your own lists deadlock.

## Where things are

| In src/ | What it does |
|-|-|
| main.stet, command/ | Run the command's steps. command/ also tests the whole command, and its reports/ has the expected output |
| parser.stet, design.stet, locking.stet | Read the description and the `--keep` file |
| conflicts.stet, kept.stet, problem.stet | Work out the conflicts, the kept locks, and what's left to decide |
| planner.stet | Chooses which variables share a lock, by the heuristic in merging.stet and the searches in lossless.stet and cheapest.stet |
| overlap.stet, layout.stet | Estimate what it costs to share a lock |
| plan.stet, dangers.stet | Make each routine's list, and judge the lists in your file |
| report.stet, changes.stet, trial_report.stet | Write the report |
| trial.stet | Runs a trial, with rw_lock.stet, schedule.stet, watch.stet and deadlock.stet |
| proofs/ | Holds the longer proofs |

A module's tests are in the .tests file beside it. The slow models are in model.tests and
printed.tests. The scripts in test/ run the built command on real threads, on large designs and at
its limits. To check everything, run `stet prove --thorough` and then `stet test --thorough
--scripts`.
