# Notes

## Open questions
None.

## Rules that must always hold
1. Two routines that can run together, where one writes a variable that the other uses, share a
   lock that keeps them apart. That includes one routine that two threads call.
2. In the plan, every routine takes its locks in the same order, so the threads can't deadlock.
3. A variable that's never written, or that only one thread uses, gets no lock.
4. The whole plan never has more locks than my budget, counting those that I keep.
5. Routines that don't conflict only wait for each other if my budget forces a merge, or the locks
   that I keep already hold them up. If some way of giving each variable a lock keeps those, meets
   the budget and loses nothing more, my plan loses nothing more. The one exception is a search
   that's cut short, and then the report says so.
6. In the trial, a writer never shares a lock with anyone, and nobody waits forever. If my own
   lists deadlock, their trial is stopped.
7. A mistake in my description is reported with its line, and never turned into a plan. That
   includes a line that runs two statements together. Nor is a mistake in a `--keep` file.
8. The six words that begin a statement are never the name of a variable, a thread or a routine.
9. A plan that loses nothing, beyond what my kept locks do, adds no more locks than it needs, or the
   report tells me that it may have. Saving a lock never breaks rule 1 or rule 5.
10. No trial starts with a call that's longer than the trial.
11. A lock that I keep never changes its name or its order among the others, and never loses a
    variable that still needs a lock. Kept locks are never merged or split.
12. Keeping any report with its own description changes nothing.
13. Rules 1 to 4 hold whatever the `--keep` file says.
14. If no danger is listed, my called routines can't collide or deadlock under the file's lists.
15. Any figures in `your locks` were measured under my file's lists, and not the plan's.
16. Asking for the comparison never changes the plan, the dangers or what to change.
17. No lock or list in either section of my `--keep` file is ever dropped without a word.
18. Unless the report says that a search was cut short, no plan that fits my budget, keeps my locks
    and gives each variable one lock loses less, rounding aside.

## Other rules
- A read on the only thread that writes the variable takes no lock, and the report says so.
- A routine that no thread calls gets no locks, and its reads and writes don't count.
- A routine that writes any of a lock's variables takes it for writing. Writers never share a lock
  in read mode, even where their variables differ.
- New locks are numbered from the quietest to the busiest, so without `--keep` an edit to the
  description may renumber them. The same description, budget and kept locks always give the same
  plan.
- A plan may have fewer locks than its budget.
- When a search is cut short, the line in the report is enough, since the plan is still safe and
  within the budget. The budget isn't refused, and there's no flag to search for longer.
- The search for a plan that loses nothing has a fixed limit on its work, and not on the time.
  Variables with no lock don't count toward it, and those that are used alike count as one. With
  over 5,000 that differ, it can rule such a plan out, but is cut short before it finds one.
- The search for the fewest locks has three times that limit, and less as the routines grow in
  number, so that it adds about a second at most. It starts from the plan that merging free pairs
  of locks gives, and keeps that plan unless it finds a smaller one.
- If that search is cut short, a budget below its plan's size may still get a plan that loses
  nothing. That report also says that fewer locks may lose nothing, unless all its locks are kept.
- What that search learns never changes a plan that loses something, or its "cut short" line.
- The search for the plan that loses least has a fixed limit too, and isn't tried with over 40
  locked variables that aren't kept. Either way the report says that another plan may lose less,
  even if none does, unless the budget is 1. Nor is it tried when the first search was cut short,
  whose line then stands alone. "Rounding" is a millionth of the loss.
- With `--keep`, "loses nothing" in a "cut short" line means nothing beyond what the kept locks
  lose. Each kept lock counts as one variable toward the searches' limits.
- Kept locks "already hold up" the pairs that they'd keep apart under today's description if they
  guarded just the variables that they keep. The file's routine lists don't count.
- Only the ten pairs that lose most to the budget are named. The rest are added up.
- A bare carriage return ends a comment, so a statement after one is reported as run together with
  the statement before the comment. It ends one in a `--keep` file too.
- Only the first mistake in a description is reported. A routine may be called before it's
  described, and a thread may have several `calls` lines for one routine. So a call to a missing
  routine is found last, and a mistake on a later line is reported ahead of it.
- A line of the wrong shape, or under the wrong heading, is reported for that, whatever names it
  has. Otherwise its words are checked from left to right, so `reads x[1] writes y` is reported for
  `x[1]`, and `writes x takes 1.5ms` for `takes`.
- Only one mistake in a `--keep` file is reported. A repeated heading is found first, then the lines
  of the Locks section, then those of the Routines section, and a missing Routines heading last.
  The description is read first, so its mistake also comes ahead of a file that can't be read.
- The file's two sections may come in either order. A heading that follows a line of either, with no
  blank line between, is a line of that section, and so a mistake. A line of only commas is blank. A
  line with only a comment isn't, but may stand between a blank line and a heading.
- A heading has to have all of its words, and no others. A trial's is `Trial: N threads for TIME`,
  with any count and time, and with `thread` or `threads`.
- A reason is a line of the Routines section that begins `it reads` or `it writes`, perhaps after a
  name and a colon, and has no other colon. `NOT PLANNED` may stand with or without the report's
  `since no thread calls it`.
- A lock has to list a variable, and its name can't be one of the six words either. The file may
  name variables that the description doesn't have. They're dropped, and only named if their lock is
  retired.
- An `L` number is that of a listed lock, even a retired one, whose name is `L` and digits. It may
  be of any size, and `L007` counts as 7. A retired lock doesn't count toward the budget.
- A trial that's refused for a long call names the first such routine in the description, with its
  time and the trial's. Too many threads is reported ahead of that. A routine with no `takes` line
  counts as 50us.
- A trial that's refused for open files says how many it needs, and the limit. Those that are open
  already count, as do three that the runtime may or may not open in time to matter. So a trial that
  might just have fitted is refused. One thread needs no more files.
- A call uses all of its variables for the whole of its `takes`. It counts one collision for each
  variable on which it conflicts with any call that's under way as it begins.
- The trial's locks serve requests in the order that they came.
- In a trial, each call falls at a random time in its period, which is the same in every run. After
  the first, only whole periods count, so `every 600ms` is called once in a trial of 1s.
- A thread that falls behind starts no call later than 100ms after the trial's end, and the report
  counts the calls that it missed. A call that has begun always finishes, however long it takes,
  unless it's deadlocked.
- A deadlock under `your locks` is noticed once no thread can go on, so threads that aren't caught
  in it first make the rest of their calls. A long wait is never taken for a deadlock.
