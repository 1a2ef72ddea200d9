# locks

Works out the locks for a threaded program, such as a traffic signal controller. You list its
routines, what they read and write, and which threads call them how often. `locks` finds the
conflicts, assigns reader-writer locks, and merges them to fit your budget while trying to lose
little parallelism. It prints each routine's locks in order, with reasons, and then tries the plan on
real threads and measures the waiting.

    stet build -o tmp/locks
    tmp/locks examples/junction.txt
    tmp/locks examples/junction.txt --budget 4 --compare

| Option | Meaning |
|-|-|
| `-b`, `--budget N` | Use at most N locks in the whole plan. Without it, locks are merged only where that loses nothing |
| `-t`, `--trial TIME` | How long the trial runs. It's `1s` if you don't say |
| `--no-trial` | Only print the plan |
| `--compare` | Also try the same calls with one reader-writer lock, and with no locks |

The file `-` is standard input. The exit code is 1 for a mistake in the description, 2 for a bad
option, an unreadable file or a trial of more than 256 threads, 3 if output was lost, and 4 if
routines collided under the plan, which would be a bug in this tool.

## The description
One statement goes on each line. Indentation is free, commas count as spaces, and `#` begins a
comment. Names are made of ASCII letters, digits and `_`, and case matters.

The six words that begin a statement are `routine`, `reads`, `writes`, `takes`, `thread` and
`calls`. None of them can be the name of a variable, a thread or a routine, so two statements on one
line are reported as a mistake. If your program has a real variable called `calls`, give it another
name in the description, such as `vehicle_calls`. Only those exact words are refused, and a comment
may say anything.

| Line | Meaning |
|-|-|
| `routine NAME` | Begins a routine, which is one critical section |
| `reads VARIABLE...` | What it reads |
| `writes VARIABLE...` | What it writes, and may also read |
| `takes TIME` | How long a call takes, such as `20us` or `1.5ms`. It's `50us` if you don't say |
| `thread NAME...` | Begins a thread, or several that each make the same calls |
| `calls ROUTINE every TIME` | A routine that the thread calls, and how often |

```
routine advance_phase
  reads  timing_plan
  writes phase

routine drive_lamps
  reads  phase
  takes  150us

thread sequencer
  calls advance_phase every 10ms

thread north_lamps south_lamps
  calls drive_lamps every 2ms
```

That gets one lock, and these lists:

```
Routines, with the locks to take from left to right
  advance_phase: write L1
    L1: it writes phase, which drive_lamps reads on another thread
  drive_lamps: read L1
    L1: it reads phase, which advance_phase writes on another thread
```

## Using the plan
A routine takes all of its locks as it starts, from left to right, and releases them as it ends.
It's one critical section, so it has to list all that it reads and writes, even through code that it
calls.

The plan is only as good as the description, so run the command again after each change to the
controller. Look over "Variables with no lock", where a misspelled variable is likely to turn up,
and look for `NOT PLANNED`, which marks a routine that you gave no caller.

**Lost parallelism** is an estimate. A thread is in a routine for `takes / every` of its time, and
two calls on different threads overlap for the product of those shares. The report gives the part
of all harmless overlap that the plan's locks forbid. If your budget can be met without losing any,
the plan loses none. That can be too hard to settle for a design with hundreds of variables, and
then the report says `The search was cut short`. When something has to be lost, the choice is a
heuristic, and may miss the best plan. Without a budget, the plan may have a few more locks than it
needs, so try a smaller number. With a budget of 16, it plans 2,000 routines and 3,000 variables in
about two seconds.

**The trial** starts a real thread for each of yours. Each call takes its locks, stays busy for its
`takes`, and releases them. `waited` counts the calls or requests that weren't let in at once. A
collision is a use of a variable that overlaps another thread's, where either is a write. The times
include the operating system's delays, so they vary from run to run, most of all on a machine that
has too few free processors.

## What's proved, and what's tested
These are proved of the plan, for every description once it's been read, and whichever locks are
merged (src/plan.stet):
- Any two routines that can run together and conflict on a variable share a lock, and at least one
  of them takes it for writing. That includes a routine that two threads call.
- Every routine takes its locks in one common order. So there's never a circle of threads in which
  each waits for a lock that the next one holds.
- A variable that's never written, or that only one thread uses, gets no lock.
- A routine only takes locks that guard variables it uses, and takes one for writing only if it
  writes a variable that the lock guards.

The rest is only tested:
- Reading the description, and printing the report. Statements are run together in random
  descriptions, and each has to be reported with its line. A script checks the first three rules on
  the printed plan of 2,000 routines.
- The conflict graph, the estimate of what's lost, that the budget is met, and that nothing is lost
  unless the budget forces a merge. These are checked against a slow model on random designs.
- That the search nearly always finds the best plan of a small design.
- The trial and its locks, in simulated orders of threads and on real ones. Every trial also watches
  each variable for collisions as it runs, without relying on the plan.
