# locks

Works out the locks for a threaded program, such as a traffic signal controller. You list its
routines, what they read and write, and which threads call them how often. `locks` finds the
conflicts, assigns reader-writer locks, and merges them to fit your budget while trying to lose
little parallelism. It prints each routine's locks in order, with reasons, and then tries the plan on
real threads and measures the waiting.

    stet build -o tmp/locks
    tmp/locks examples/junction.txt
    tmp/locks examples/junction.txt --budget 4 --compare

| Option | Meaning |
|-|-|
| `-b`, `--budget N` | Use at most N locks in the whole plan. Without it, the plan has the fewest locks that lose nothing |
| `--keep FILE` | Keep the locks in a saved report, and check its routines' lists. See "Extending a controller" |
| `-t`, `--trial TIME` | How long the trial runs. It's `1s` if you don't say |
| `--no-trial` | Only print the plan |
| `--compare` | Also try the same calls with one reader-writer lock, and with no locks. With `--keep`, try your file's lists too |

Either file may be `-`, for standard input. The exit code is 1 for a mistake in a file, 2 for a bad
option, an unreadable file, a budget below the number of kept locks or a trial that's refused, 3 if
output was lost, and 4 if routines collided under the plan, which would be a bug in this tool. It's
141 if the output's reader goes away, as `head` does.

## The description
One statement goes on each line. Indentation is free, commas count as spaces, and `#` begins a
comment. Names are made of ASCII letters, digits and `_`, and case matters. Lines end in LF or CR LF.
A CR alone ends a comment, and otherwise counts as a space.

The six words that begin a statement are `routine`, `reads`, `writes`, `takes`, `thread` and
`calls`. None of them can be the name of a variable, a thread or a routine, so two statements on one
line are reported as a mistake. If your program has a real variable called `calls`, give it another
name in the description, such as `vehicle_calls`. Only those exact words are refused, and a comment
may say anything.

| Line | Meaning |
|-|-|
| `routine NAME` | Begins a routine, which is one critical section |
| `reads VARIABLE...` | What it reads |
| `writes VARIABLE...` | What it writes, and may also read |
| `takes TIME` | How long a call takes, such as `20us` or `1.5ms`. It's `50us` if you don't say |
| `thread NAME...` | Begins a thread, or several that each make the same calls |
| `calls ROUTINE every TIME` | A routine that the thread calls, and how often |

```
routine advance_phase
  reads  timing_plan
  writes phase

routine drive_lamps
  reads  phase
  takes  150us

thread sequencer
  calls advance_phase every 10ms

thread north_lamps south_lamps
  calls drive_lamps every 2ms
```

That gets one lock, and these lists:

```
Routines, with the locks to take from left to right
  advance_phase: write L1
    L1: it writes phase, which drive_lamps reads on another thread
  drive_lamps: read L1
    L1: it reads phase, which advance_phase writes on another thread
```

## Using the plan
A routine takes all of its locks as it starts, from left to right, and releases them as it ends.
It's one critical section, so it has to list all that it reads and writes, even through code that it
calls.

In the list of conflicts, `(itself)` marks a routine that must not overlap its own calls on other
threads.

The plan is only as good as the description, so run the command again after each change to the
controller. Look over "Variables with no lock", where a misspelled variable is likely to turn up,
and look for `NOT PLANNED`, which marks a routine that you gave no caller.

**Lost parallelism** is an estimate. A thread is in a routine for `takes / every` of its time, and
two calls on different threads overlap for the product of those shares. The report gives the part
of all harmless overlap that the plan's locks forbid.

A plan gives each variable one lock, which its writers take for writing and its readers for reading.
With no budget, you get the fewest locks of any such plan that loses nothing, and a budget of that
many or more gives the same plan. The search for it adds about a second at most, which may not be
enough for a design with over a hundred variables. Then you get the smallest plan that it found, and
the report's third line is `The search was cut short, so fewer locks may also lose nothing.`

If such a plan can meet your budget and lose nothing, yours loses nothing. That too can be too hard
to settle, and then the third line is `The search was cut short, so a plan that loses nothing may
still fit.` When something has to be lost, a small design, such as a dozen routines and ten
variables, gets the plan that loses least. For a larger one the choice may be a heuristic, which can
even do worse than it does with a smaller budget. Then the third line is `The search was cut short,
so another plan may lose less.` A report has at most one of these three lines. If it has none, no
such plan that fits your budget loses less, rounding aside.

With a budget of 16, it plans 2,000 routines that each use 8 of 3,000 variables in two or three
seconds. Time and memory grow with about the square of the design's size.

**The trial** starts a real thread for each of yours. Each call takes its locks, stays busy for its
`takes`, and releases them, however many variables it uses. `waited` counts the calls or requests
that weren't let in at once. A collision is a use of a variable that overlaps another thread's,
where either is a write. The times include the operating system's delays, so they vary from run to
run, most of all on a machine that has too few free processors. With far more threads than
processors, the waiting can be mostly noise.

A routine whose period is longer than the trial is still called once, so that it's tried. A rare,
slow call can therefore hold others up far more in a trial than it does in your program.

A trial is refused, after the plan is printed, if it has more than 256 threads, if a routine that
some thread calls takes longer than the whole trial, or else if the hard limit on open files is too
low. It needs two for each thread and a few more, so `ulimit -n 256` allows about 125 threads.

A call that has begun still finishes, so calls that queue for a lock can overrun a trial: ten
threads that each hold one for 1s can take 10s.

## Extending a controller
A new plan may number and group every lock afresh. To keep the locks that your controller has, save
its report:

    cp examples/junction.txt junction.txt
    tmp/locks junction.txt > plan.txt

Then change the description. For a bus sensor, add `reads bus_priority` to `advance_phase`, and:

```
routine sense_bus
  writes bus_priority

thread bus_radio
  calls sense_bus every 100ms
```

Plan again, into another file, since `> plan.txt` would empty that one before it's read:

    tmp/locks junction.txt --keep plan.txt > new_plan.txt

L1 to L7 stay as they were, and two sections follow the plan:

```
Dangers in the locking that you have
  advance_phase and sense_bus can collide on bus_priority

What to change
  add L8
  advance_phase: was read L1, write L2, write L4, write L5; now read L1, write L2, write L4, write L5, read L8
  sense_bus: was no locks; now write L8
```

Make those changes, and keep new_plan.txt for next time.

**The plan.** A kept lock keeps its name, its place in the order, and each of its variables that
still needs a lock. One left with none is retired, and kept locks are never merged or split. Any
other variable joins a kept lock or a new one. New locks come last, quietest first, and are numbered
on from the file's highest `L` number.

Under each `retire` are the variables that the file gives that lock, with the reason that each needs
none. Read them before you remove a lock, since a slip in the description can retire one that you
need:

```
  retire setup_lock
    safe_pairs: never written
    old_plan: not in the description
```

Kept locks may already hold up routines that don't conflict. With no budget, the plan holds up no
other pair, and adds the fewest locks that allow that. A budget counts kept and new locks, and holds
up other pairs only if it has to. All three "cut short" lines apply. The loss that's reported counts
every pair, under `What sharing locks costs`.

**The dangers** are in the file's lists, under today's description, and not in the new plan. They
are the pairs that conflict with no lock to keep them apart, and then each routine that `takes its
locks out of order`, which risks a deadlock. The section is left out if there are none, and doesn't
change the exit code. Only routines that are described and called are judged. Any other that has
locks in the file is `not checked` under `What to change`.

**What you'd gain.** With `--compare` as well, the same calls are tried once more, in the row `your
locks`. Each routine takes the locks that the file lists for it, as they're written there, even
those that the plan retires. A routine that's left out takes none. This is the example junction,
with a file in which every routine takes the same write lock:

```
The same calls under other locking
  locking     calls  waited  total wait  longest  missed  collisions
  this plan   2,421     211    50.404ms  2.183ms       0           0
  your locks  2,421     686   189.999ms  3.425ms       0           0
  one lock    2,421     681   180.375ms  2.475ms       0           0
  no locks    2,421       0     0.000ms  0.000ms       0         235
```

Lists that take their locks in different orders may deadlock. If they do, that trial is stopped, the
row has dashes for figures, and a line below the table says so. Neither that nor a collision in the
row changes the exit code. A trial can be lucky, so go by the dangers for what's safe.

**The file** can also be written by hand, to check locking of your own:

```
Locks, in the order that they are taken
  phase_lock guards phase
  count_lock guards counts, total

Routines, with the locks to take from left to right
  count_cars: write count_lock
  advance_phase: write phase_lock, read count_lock
  send_status: no locks
```

Only these two sections count, and only the second is required. Each goes on past blank lines, and
ends only at the file's end, or at a blank line followed by any heading that a report can have.
Lines before the first heading, or under the report's other headings, are skipped.

Indentation, commas, comments, line ends and names are as in a description. A report's reasons are
skipped, and a routine that's left out or `NOT PLANNED` has no locks. Any other line in the two
sections is a mistake, so a note needs `#`. So is a heading, lock, variable or routine that's listed
twice, and a routine that takes an unlisted lock, or one lock twice.

## What's proved, and what's tested
The proofs are about runs that finish. That the command doesn't crash or hang is only tested.

**Proved of the plan,** for every description and `--keep` file once they've been read
(src/plan.stet, src/planner.stet, src/kept.stet). These stop where the plan is handed to the code
that prints it.
- Any two routines that can run together and conflict on a variable share a lock, and at least one
  of them takes it for writing. That includes a routine that two threads call.
- Every routine takes its locks in one common order. So threads that follow the plan can't deadlock
  on its locks, by waiting for each other in a circle.
- A variable gets no lock if only one thread uses it, or if no routine that's called writes it.
- A routine only takes locks that guard variables on which it has a conflict, and takes one for
  writing only if it writes such a variable. So a routine that's never called takes none, and a read
  on the only thread that writes the variable adds none.
- The plan has no more locks than your budget. The check of a budget refuses it only if it's below
  the number of kept locks (src/main.stet).
- Each variable in your file that still needs a lock has one of the same name. Two of them share a
  lock just if they did in the file, and otherwise their locks are in the file's order.
- The conflict graph has just the pairs of routines that conflict (src/conflicts.stet).
- If any plan can meet your budget and lose nothing, yours loses nothing, unless it's marked to say
  that such a plan may still fit.
- Any plan with fewer locks than yours loses something, unless yours has that mark, or the one that
  says fewer locks may also lose nothing.
- It's only marked to say that another plan may lose less if your budget is over 1, and every plan
  that meets it loses something.

The last three compare it with plans that give each variable one lock, which its writers take for
writing. A plan "loses nothing" if it never keeps apart two routines that could safely run together.
With `--keep`, only plans that keep your locks are compared, and what those locks already lose isn't
counted.

**Proved of the dangers,** once both files have been read (src/dangers.stet, src/changes.stet). Their
section is empty just if, under the file's lists, every two routines that conflict share a lock that
one takes for writing, and every routine that's called takes its locks in the file's order. That's
the order that rules out a circle of waiting threads, as above. That the section is then printed is
only tested.

**Proved of reading** a description (src/parser.stet). These start from the words of each line.
- Every read, write and call that an accepted description lists is kept, for the right routine and
  threads, and one name is never taken for two variables or two routines.
- Each line of an accepted description is one statement, and none of the six words is a name.
- A description or a `--keep` file that's refused gets no plan and no trial (src/main.stet).

**Proved of the trial** (src/rw_lock.stet, src/trial.stet).
- It's given the same plan as the code that prints the report (src/main.stet).
- A comparison has the row `your locks` just if there's a `--keep` file. That row comes from a trial
  that's as long as the plan's, and that was given your file's lists (src/main.stet).
- No trial starts if a routine that some thread calls takes longer than the whole trial. The check
  of the description refuses a trial only for that, or for too many threads (src/main.stet).
- A lock serves requests in the order that they came, and only reads share it, so long as each holder
  releases it once. Each release moves every waiting request up the line, and signals those whose
  turn has come.
- Given a list of locks, a call asks for them from left to right, uses its variables only once it
  has them all, and then releases each one once. It only stops short if the check for a deadlock
  finds one.

These parts are proved one at a time. That they work together on threads is only tested. That
includes giving each call its own routine's list, and printing the figures that were measured.

**Checked on every run.**
- The search gave a lock to every variable that needs one, or else the command would crash. The
  proof that conflicting routines share a lock rests on this check.
- A plan with no budget keeps apart only routines that conflict, or that your kept locks hold up
  already. The command would crash before it printed one that didn't.
- Every trial watches for collisions on every variable, without relying on the plan.

**Only tested.**
- The rest of reading: splitting lines into words, the times, that nothing is added, that a correct
  description is accepted, and the line and message of a mistake. Random descriptions are compared
  with what they were written to mean, and have bad lines put in and statements run together.
- Printing. Each line of the plan's report is checked against a slow model, for random descriptions
  under several budgets. A script checks the printed locks of two designs of 2,000 routines.
- Reading a `--keep` file, its mistakes, and that no lock or list in its two sections is dropped.
  Random reports and files are read back, with blank lines, stray lines and other sections put in.
- Which dangers are named, the names of new locks, and each line of `What to change`, against a slow
  model, and that keeping a report with its own description changes nothing.
- The estimate of what's lost, and that new locks are numbered from the quietest to the busiest.
- That the searches aren't cut short on small designs, and that the report has the right line when
  one is.
- That a budget with room for the plan with no budget gives that same plan.
- That when something has to be lost, the plan loses the least or the report says that it may not.
- The message for a trial that's refused, and which routine it names.
- That a trial either runs or is refused, under each limit on open files near what it needs.
- That collisions are counted rightly, against a slow model, and that thousands of variables don't
  add to the waiting, on real threads.
- That the check for a deadlock finds one just when there is one, in simulated orders of threads and
  on real ones.
- That `--compare` changes neither the plan, the dangers nor `What to change`, and that what happens
  under `your locks` doesn't change the exit code.
- That a signal wakes the thread that it's for, and no other, and the trial's schedule and
  measurements, in simulated orders of threads and on real ones.
