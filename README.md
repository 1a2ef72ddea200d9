# locks

Works out the locks for a threaded program, such as a traffic signal controller. You list its
routines, what they read and write, and which threads call them how often. `locks` finds the
conflicts, assigns reader-writer locks, and merges them to fit your budget while trying to lose
little parallelism. It prints each routine's locks in order, with reasons, and then tries the plan on
real threads and measures the waiting.

    stet build -o tmp/locks
    tmp/locks examples/junction.txt
    tmp/locks examples/junction.txt --budget 4 --compare

| Option | Meaning |
|-|-|
| `-b`, `--budget N` | Use at most N locks in the whole plan. Without it, the plan has the fewest locks that lose nothing |
| `-t`, `--trial TIME` | How long the trial runs. It's `1s` if you don't say |
| `--no-trial` | Only print the plan |
| `--compare` | Also try the same calls with one reader-writer lock, and with no locks |

The file `-` is standard input. The exit code is 1 for a mistake in the description, 2 for a bad
option, an unreadable file or a trial that's refused, 3 if output was lost, and 4 if routines
collided under the plan, which would be a bug in this tool. It's 141 if the output's reader goes
away, as `head` does.

## The description
One statement goes on each line. Indentation is free, commas count as spaces, and `#` begins a
comment. Names are made of ASCII letters, digits and `_`, and case matters. Lines end in LF or CR LF.
A CR alone ends a comment, and otherwise counts as a space.

The six words that begin a statement are `routine`, `reads`, `writes`, `takes`, `thread` and
`calls`. None of them can be the name of a variable, a thread or a routine, so two statements on one
line are reported as a mistake. If your program has a real variable called `calls`, give it another
name in the description, such as `vehicle_calls`. Only those exact words are refused, and a comment
may say anything.

| Line | Meaning |
|-|-|
| `routine NAME` | Begins a routine, which is one critical section |
| `reads VARIABLE...` | What it reads |
| `writes VARIABLE...` | What it writes, and may also read |
| `takes TIME` | How long a call takes, such as `20us` or `1.5ms`. It's `50us` if you don't say |
| `thread NAME...` | Begins a thread, or several that each make the same calls |
| `calls ROUTINE every TIME` | A routine that the thread calls, and how often |

```
routine advance_phase
  reads  timing_plan
  writes phase

routine drive_lamps
  reads  phase
  takes  150us

thread sequencer
  calls advance_phase every 10ms

thread north_lamps south_lamps
  calls drive_lamps every 2ms
```

That gets one lock, and these lists:

```
Routines, with the locks to take from left to right
  advance_phase: write L1
    L1: it writes phase, which drive_lamps reads on another thread
  drive_lamps: read L1
    L1: it reads phase, which advance_phase writes on another thread
```

## Using the plan
A routine takes all of its locks as it starts, from left to right, and releases them as it ends.
It's one critical section, so it has to list all that it reads and writes, even through code that it
calls.

In the list of conflicts, `(itself)` marks a routine that must not overlap its own calls on other
threads.

The plan is only as good as the description, so run the command again after each change to the
controller. Look over "Variables with no lock", where a misspelled variable is likely to turn up,
and look for `NOT PLANNED`, which marks a routine that you gave no caller.

**Lost parallelism** is an estimate. A thread is in a routine for `takes / every` of its time, and
two calls on different threads overlap for the product of those shares. The report gives the part
of all harmless overlap that the plan's locks forbid.

A plan gives each variable one lock, which its writers take for writing and its readers for reading.
With no budget, you get the fewest locks of any such plan that loses nothing, and a budget of that
many or more gives the same plan. The search for it adds about a second at most, which may not be
enough for a design with over a hundred variables. Then you get the smallest plan that it found, and
the report's third line is `The search was cut short, so fewer locks may also lose nothing.`

If such a plan can meet your budget and lose nothing, yours loses nothing. That too can be too hard
to settle, and then the third line is `The search was cut short, so a plan that loses nothing may
still fit.` When something has to be lost, a small design, such as a dozen routines and ten
variables, gets the plan that loses least. For a larger one the choice is a heuristic, and may miss
the best plan.

With a budget of 16, it plans 2,000 routines that each use 8 of 3,000 variables in two or three
seconds. Time and memory grow with about the square of the design's size.

**The trial** starts a real thread for each of yours. Each call takes its locks, stays busy for its
`takes`, and releases them. `waited` counts the calls or requests that weren't let in at once. A
collision is a use of a variable that overlaps another thread's, where either is a write. The times
include the operating system's delays, so they vary from run to run, most of all on a machine that
has too few free processors.

A trial is refused, after the plan is printed, if it has more than 256 threads, or if a routine that
some thread calls takes longer than the whole trial. A call that has begun still finishes, so calls
that queue for a lock can overrun a trial: ten threads that each hold one for 1s can take 10s.

## What's proved, and what's tested
The proofs are about runs that finish. That the command doesn't crash or hang is only tested.

**Proved of the plan,** for every description once it's been read (src/plan.stet, src/planner.stet).
These stop where the plan is handed to the code that prints it.
- Any two routines that can run together and conflict on a variable share a lock, and at least one
  of them takes it for writing. That includes a routine that two threads call.
- Every routine takes its locks in one common order. So there's never a circle of threads in which
  each waits for a lock that the next one holds, or is in line for ahead of it.
- A variable gets no lock if only one thread uses it, or if no routine that's called writes it.
- A routine only takes locks that guard variables on which it has a conflict, and takes one for
  writing only if it writes such a variable. So a routine that's never called takes none, and a read
  on the only thread that writes the variable adds none.
- The plan has no more locks than your budget.
- If any way of giving each variable one lock, which its writers take for writing, meets your budget
  and keeps apart only routines that conflict, then so does this plan, unless it's marked that a
  plan that loses nothing may still fit.
- Every such way that has fewer locks than this plan holds up some routines that don't conflict,
  unless the plan is marked that a search was cut short. So it has no spare lock.
- The conflict graph has just the pairs of routines that conflict (src/conflicts.stet).

**Proved of reading** (src/parser.stet). These start from the words of each line.
- Every read, write and call that an accepted description lists is kept, for the right routine and
  threads, and one name is never taken for two variables or two routines.
- Each line of an accepted description is one statement, and none of the six words is a name.
- A description that's refused gets no plan and no trial (src/main.stet).

**Proved of the trial** (src/rw_lock.stet, src/trial.stet).
- It's given the plan that was handed to the code that prints it (src/main.stet).
- No trial starts if a routine that some thread calls takes longer than it does. The check before a
  trial refuses it only for that, or for too many threads (src/main.stet).
- So long as each holder releases a lock once, the lock is granted to the first request in its line,
  to the reads that have only reads ahead of them, and to nobody else. So a writer is alone, and
  each release moves every waiting request up the line. A release also signals each request whose
  turn it brings.
- A call asks for the locks on its list from left to right, uses its variables only once they're all
  granted, and then releases each one once. This and the lock are proved apart, and not as threads
  that run together.

**Checked on every run.**
- A plan with no budget keeps apart only routines that conflict. The command would crash before it
  printed one that didn't.
- Every trial watches each variable for collisions, without relying on the plan.

**Only tested.**
- The rest of reading: splitting lines into words, the times, that nothing is added, that a correct
  description is accepted, and the line and message of a mistake. Random descriptions are compared
  with what they were written to mean, and have bad lines put in and statements run together.
- Printing. Each line of the plan's report is checked against a slow model, for random descriptions
  under several budgets. A script checks the printed locks of two designs of 2,000 routines.
- The estimate of what's lost, and that locks are numbered from the quietest to the busiest.
- That the searches aren't cut short on small designs, and that the report has the right line when
  one is.
- That a budget with room for the plan with no budget gives that same plan.
- That when something has to be lost, the plan of a small design loses the least.
- The message for a trial that's refused, and which routine it names.
- That a signal wakes the thread that it's for, and no other, and the trial's schedule and
  measurements, in simulated orders of threads and on real ones.
