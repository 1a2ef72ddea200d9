# Notes

## Rules that must always hold
1. Whatever the `--keep` file says, the plan is safe and within the budget:
   - Two routines that can run together, where one writes a variable that the other uses, share a
     lock that keeps them apart. That includes one routine that two threads call.
   - Every routine takes its locks in the same order, so the threads can't deadlock.
   - A variable that's never written, or that only one thread uses, gets no lock.
   - The plan has no more locks than the budget, counting those that are kept.
2. Unless the report says that a search was cut short, the plan is the best of those that fit the
   budget, keep the kept locks and give each variable one lock. None of them loses less, rounding
   aside, so routines that don't conflict only wait for each other if the budget forces that or the
   kept locks already hold them up. If the plan loses nothing beyond what the kept locks do, it also
   adds no more locks than it needs.
3. A mistake in the description or the `--keep` file is reported with its line, and never turned
   into a plan. That includes two statements on one line, so the six words that begin a statement
   are never the name of a variable, a thread or a routine.
4. No lock or list in either section of the `--keep` file is ever dropped without a word.
5. A kept lock never changes its name or its order among the others, never loses a variable that
   still needs a lock, and is never merged or split. Keeping any report with its own description
   changes nothing.
6. If no danger is listed, the called routines can't collide or deadlock under the file's lists.
7. No trial starts with a call that's longer than the trial.
8. In the trial, a writer never shares a lock with anyone, and nobody waits forever. If the file's
   own lists deadlock, their trial is stopped.
9. Asking for the comparison never changes the plan, the dangers or what to change. Any figures in
   `your locks` were measured under the file's lists, and not the plan's.

## Other rules

### Reading a description
- Lines end in LF or CR LF. A CR alone ends a comment, and otherwise counts as a space.
- Only the six exact words are refused as names, and a comment may say anything.
- Only the first mistake is reported. A routine may be called before it's described, and a thread
  may have several `calls` lines for one routine. So a call to a missing routine is found last, and
  a mistake on a later line is reported ahead of it.
- A line of the wrong shape, or in the wrong place, is reported for that, whatever names it has.
  Otherwise its words are checked from left to right, so `reads x[1] writes y` is reported for
  `x[1]`, and `writes x takes 1.5ms` for `takes`.

### The plan
- The reads and writes of a routine that no thread calls don't count. A read on the only thread that
  writes the variable takes no lock, and the report says so.
- A plan gives each variable one lock. A routine that writes any of a lock's variables takes it for
  writing, so writers never share a lock, even where their variables differ.
- Any budget that has room for the plan with no budget gives that same plan.
- New locks are numbered from the quietest to the busiest. The same description, budget and kept
  locks always give the same plan.
- Lost parallelism is an estimate. A thread is in a routine for `takes / every` of its time, and two
  calls on different threads overlap for the product of those shares. The report gives the part of
  all harmless overlap that the locks forbid. It names the ten pairs that lose most, and adds up the
  rest.
- With a budget of 16, planning 2,000 routines that each use 8 of 3,000 variables takes two or three
  seconds. Time and memory grow with about the square of the design's size.

### The searches
- Each search has a fixed limit on its work, and not on the time. Variables with no lock don't count
  toward it, and each kept lock counts as one variable. A report has at most one line that begins
  `The search was cut short, so`.
- `a plan that loses nothing may still fit` means that the plan loses something, and the search for
  one that doesn't was cut short. That search counts variables that are used alike as one. With over
  5,000 that differ, it can rule a plan out, but is cut short before it finds one.
- `fewer locks may also lose nothing` means that the plan loses nothing, and the search for the
  fewest locks was cut short, as it may be with over a hundred variables. That search has three
  times the other's limit, and less as the routines grow in number, so it adds about a second at
  most. It starts from the plan that merging free pairs of locks gives, and keeps that unless it
  finds a smaller one. A budget below that size may still get a plan that loses nothing, which has
  this line too unless all its locks are kept.
- `another plan may lose less` means that a loss is known to be forced, and the search for the least
  was cut short, or wasn't tried because over 40 variables need a lock and have no kept one. The
  line appears even if no plan does lose less, and the plan may be worse than a smaller budget's. A
  budget of 1 never gets it, and nor do a dozen routines and ten variables. "Rounding" is a
  millionth of the loss.

### Kept locks
- A lock that's left with no variable that needs one is retired. Under `retire` is each variable
  that the file gives it, with the reason that it needs none. Any variable with no kept lock joins a
  kept lock or a new one.
- Kept locks "already hold up" the pairs that they'd keep apart under today's description if they
  guarded just the variables that they keep. The file's routine lists don't count. In a "cut short"
  line, "loses nothing" means nothing beyond those pairs. But the loss that's reported counts every
  pair, under `What sharing locks costs`.
- New locks come last, and are numbered on from the file's highest `L` number. That's the number of
  any listed lock, even a retired one, whose name is `L` and digits. It may be of any size, and
  `L007` counts as 7. A retired lock doesn't count toward the budget.
- The dangers are the pairs that can collide, and then the routines that are out of order. The
  section is left out if there are none, and doesn't change the exit code. Only routines that are
  described and called are judged. Any other that has locks in the file is `not checked` under
  `What to change`.

### Reading a `--keep` file
- Only the Locks and Routines sections count, and only the second is required. Each goes on past
  blank lines, and ends only at the file's end, or at a blank line followed by any heading that a
  report can have. Lines before the first heading, or under the other headings, are skipped.
- Indentation, commas, comments, line ends and names are as in a description. Reasons are skipped,
  and a routine that's left out or `NOT PLANNED` has no locks. Any other line in the two sections is
  a mistake. So is a heading, lock, variable or routine that's listed twice, and a routine that
  takes an unlisted lock, or one lock twice.
- Only one mistake is reported. A repeated heading is found first, then the lines of the Locks
  section, then those of the Routines section, and a missing Routines heading last. The description
  is read first, so its mistake also comes ahead of a file that can't be read.
- The two sections may come in either order. A heading that follows a line of either, with no blank
  line between, is a line of that section, and so a mistake. A line of only commas is blank. A line
  with only a comment isn't, but may stand between a blank line and a heading.
- A heading has to have all of its words, and no others. A trial's is `Trial: N threads for TIME`,
  with any count and time, and with `thread` or `threads`.
- A reason is a line of the Routines section that begins `it reads` or `it writes`, perhaps after a
  name and a colon, and has no other colon. `NOT PLANNED` may stand with or without the report's
  `since no thread calls it`.
- A lock has to list a variable, and its name can't be one of the six words either. The file may
  name variables that the description doesn't have. They're dropped, and only named if their lock is
  retired.

### The trial
- A trial is refused, after the plan is printed, for the first of these that applies:
  - It has more than 256 threads.
  - A routine that's called takes longer than the trial. The message names the first such routine in
    the description, with its time and the trial's.
  - The hard limit on open files is too low. The message gives the limit and the number needed.
- A trial needs two open files for each thread after the first, so `ulimit -n 256` allows about 125
  threads. Those that are open already count, as do three that the runtime may or may not open in
  time to matter. So a trial that might just have fitted is refused. One thread needs no more files.
- A call holds its locks for about its `takes`, however many variables it uses, and uses them all
  for that whole time. It counts one collision for each variable on which it conflicts with any call
  that's under way as it begins.
- Each call falls at a random time in its period, which is the same in every run. After the first,
  only whole periods count, so `every 600ms` is called once in a trial of 1s.
- A thread that falls behind starts no call later than 100ms after the trial's end, and the report
  counts the calls that it missed. A call that has begun still finishes, so calls that queue for a
  lock can overrun a trial: ten threads that each hold one for 1s can take 10s.
- In the comparison's row `your locks`, each routine takes its locks just as the file lists them,
  even those that the plan retires. If they deadlock, the row has dashes, and a line below the table
  says so. Neither that nor a collision in the row changes the exit code.
- A deadlock is noticed once no thread can go on, so threads that aren't caught in it first make the
  rest of their calls. A long wait is never taken for a deadlock.

### Exiting
- The exit code is 141 if the output's reader goes away, as `head` does.
