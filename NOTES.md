# Notes

## Rules that must always hold
1. Whatever the `--keep` file says, the plan is safe and within the budget:
   - Two routines that can run together, where one writes a variable that the other uses, share a
     lock that keeps them apart. That includes one routine that two threads call.
   - Every routine takes its locks in the same order, so the threads can't deadlock.
   - A variable that's never written, or that only one thread uses, gets no lock.
   - The plan has no more locks than the budget, counting those that are kept.
2. Unless the report says that a search was cut short, the plan is the best of those that fit the
   budget, keep the kept locks and give each variable one lock. None of them loses less, rounding
   aside, so routines that don't conflict only wait for each other if the budget forces that or the
   kept locks already hold them up. If the plan loses nothing beyond what the kept locks do, it also
   adds no more locks than it needs.
3. A mistake in the description or the `--keep` file is reported with its line, and never turned
   into a plan. That includes two statements on one line, so the six words that begin a statement
   are never the name of a variable, a thread or a routine.
4. No lock or list in either section of the `--keep` file is ever dropped without a word.
5. A kept lock never changes its name or its order among the others, never loses a variable that
   still needs a lock, and is never merged or split. Keeping any report with its own description
   changes nothing.
6. If no danger is listed, the called routines can't collide or deadlock under the file's lists.
7. No trial starts with a call that's longer than the trial.
8. In the trial, a writer never shares a lock with anyone, and nobody waits forever. If the file's
   own lists deadlock, their trial is stopped.
9. Asking for the comparison never changes the plan, the dangers or what to change. Any figures in
   `your locks` were measured under the file's lists, and not the plan's.

## Other rules

### Reading a description
- Only the first mistake is reported. A routine may be called before it's described, and a thread
  may have several `calls` lines for one routine. So a call to a missing routine is found last, and
  a mistake on a later line is reported ahead of it.
- A line of the wrong shape, or in the wrong place, is reported for that, whatever names it has.
  Otherwise its words are checked from left to right, so `reads x[1] writes y` is reported for
  `x[1]`, and `writes x takes 1.5ms` for `takes`.

### The plan
- The reads and writes of a routine that no thread calls don't count.
- A routine that writes any of a lock's variables takes it for writing. Writers never share a lock
  in read mode, even where their variables differ.
- New locks are numbered from the quietest to the busiest. The same description, budget and kept
  locks always give the same plan.
- Only the ten pairs that lose most are named. The rest are added up.

### The searches
- Each search has a fixed limit on its work, and not on the time. Variables with no lock don't count
  toward it, and each kept lock counts as one variable.
- The search for a plan that loses nothing counts variables that are used alike as one. With over
  5,000 that differ, it can rule such a plan out, but is cut short before it finds one.
- The search for the fewest locks has three times that limit, and less as the routines grow in
  number. It starts from the plan that merging free pairs of locks gives, and keeps that plan unless
  it finds a smaller one. If it's cut short, a budget below its plan's size may still get a plan that
  loses nothing. That report also says that fewer locks may lose nothing, unless all its locks are
  kept.
- The search for the plan that loses least only runs once a loss is known to be forced, and not with
  over 40 locked variables that aren't kept. If it's cut short or has too many variables, the report
  says that another plan may lose less, even if none does, unless the budget is 1. "Rounding" is a
  millionth of the loss.

### Kept locks
- Kept locks "already hold up" the pairs that they'd keep apart under today's description if they
  guarded just the variables that they keep. The file's routine lists don't count. In a "cut short"
  line, "loses nothing" means nothing beyond those pairs.
- An `L` number is that of a listed lock, even a retired one, whose name is `L` and digits. It may
  be of any size, and `L007` counts as 7. A retired lock doesn't count toward the budget.

### Reading a `--keep` file
- Only one mistake is reported. A repeated heading is found first, then the lines of the Locks
  section, then those of the Routines section, and a missing Routines heading last. The description
  is read first, so its mistake also comes ahead of a file that can't be read.
- The two sections may come in either order. A heading that follows a line of either, with no blank
  line between, is a line of that section, and so a mistake. A line of only commas is blank. A line
  with only a comment isn't, but may stand between a blank line and a heading.
- A heading has to have all of its words, and no others. A trial's is `Trial: N threads for TIME`,
  with any count and time, and with `thread` or `threads`.
- A reason is a line of the Routines section that begins `it reads` or `it writes`, perhaps after a
  name and a colon, and has no other colon. `NOT PLANNED` may stand with or without the report's
  `since no thread calls it`.
- A lock has to list a variable, and its name can't be one of the six words either. The file may
  name variables that the description doesn't have. They're dropped, and only named if their lock is
  retired.

### The trial
- A trial that's refused for a long call names the first such routine in the description, with its
  time and the trial's. Too many threads is reported ahead of that.
- A trial that's refused for open files says how many it needs, and the limit. Those that are open
  already count, as do three that the runtime may or may not open in time to matter. So a trial that
  might just have fitted is refused. One thread needs no more files.
- A call uses all of its variables for the whole of its `takes`. It counts one collision for each
  variable on which it conflicts with any call that's under way as it begins.
- Each call falls at a random time in its period, which is the same in every run. After the first,
  only whole periods count, so `every 600ms` is called once in a trial of 1s.
- A thread that falls behind starts no call later than 100ms after the trial's end, and the report
  counts the calls that it missed.
- A deadlock under `your locks` is noticed once no thread can go on, so threads that aren't caught
  in it first make the rest of their calls. A long wait is never taken for a deadlock.
