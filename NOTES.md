# Notes

## Open questions
- Is it enough for rule 5 that the report says when it couldn't be settled? Whether some plan meets
  a budget for free is graph coloring, which can take longer than anyone would wait. So the search
  has a limit, and on reaching it the command prints the cheapest plan that it found, with a line
  that says the search was cut short. It could refuse that budget instead, or take a flag to go on.
- Should a plan with no budget have the fewest locks that lose nothing? Today it merges free pairs
  and stops, which leaves spare locks in about a third of random designs. Searching for the fewest
  would change those plans, and could add half a second or so to a large one.
- May two writers share a lock in read mode? If `a` writes x, `b` writes y and `c` reads both, one
  lock loses nothing when `a` and `b` take it for reading and `c` for writing. Today a writer always
  takes it for writing, which is easier to follow, so `--budget 1` loses all the parallelism there.
- A comment may say anything, but two statements that are run together must be reported. These clash
  when a bare carriage return follows a comment, since editors show a new line there. I took the
  safer side, and end the comment at it. Is that right?
- Should a trial be refused, or stopped, when its calls would far outlast it? Today a call always
  finishes, so `takes 20m`, written for `20ms`, makes a trial of 1s run for 20 minutes.
- Should a call to a missing routine be reported ahead of a mistake on a later line? Today it isn't.
  That would take a first pass for the routines' names.

## Rules that must always hold
1. Two routines that can run together, where one writes a variable that the other uses, share a
   lock that keeps them apart. That includes one routine that two threads call.
2. Every routine takes its locks in the same order, so the threads can't deadlock.
3. A variable that's never written, or that only one thread uses, gets no lock.
4. The whole plan never has more locks than my budget.
5. Routines that don't conflict only wait for each other if my budget forces a merge. If some
   way of giving each variable a lock meets the budget and loses nothing, my plan loses nothing.
6. In the trial, a writer never shares a lock with anyone, and nobody waits forever.
7. A mistake in my description is reported with its line, and never turned into a plan. That
   includes a line that runs two statements together.
8. The six words that begin a statement are never the name of a variable, a thread or a routine.

## Other rules
- A read on the only thread that writes the variable takes no lock, and the report says so.
- A routine that no thread calls gets no locks, and its reads and writes don't count.
- A routine that writes any of a lock's variables takes it for writing. Writers never share a lock
  in read mode, even where their variables differ.
- Locks are numbered from the quietest to the busiest, so an edit to the description may renumber
  them. The same description and budget always give the same plan.
- A plan may have fewer locks than its budget.
- The search for a plan that loses nothing has a fixed limit on its work, and not on the time.
  Variables with no lock don't count toward it, and those that are used alike count as one. With
  over 5,000 that differ, it can rule such a plan out, but is cut short before it finds one.
- The search for the plan that loses least has a fixed limit too, which the report doesn't mention.
  It isn't tried with over 40 locked variables, or when the first search was cut short.
- Only the ten pairs that lose most to the budget are named. The rest are added up.
- Only the first mistake in a description is reported. A routine may be called before it's
  described, and a thread may have several `calls` lines for one routine. So a call to a missing
  routine is found last, and a mistake on a later line is reported ahead of it.
- A line of the wrong shape, or under the wrong heading, is reported for that, whatever names it
  has. Otherwise its words are checked from left to right, so `reads x[1] writes y` is reported for
  `x[1]`, and `writes x takes 1.5ms` for `takes`.
- The trial's locks serve requests in the order that they came.
- In a trial, each call falls at a random time in its period, which is the same in every run. A
  routine whose period is longer than the trial is scheduled once. Otherwise only whole periods
  count, so `every 600ms` is called once in a trial of 1s.
- A thread that falls behind starts no call later than 100ms after the trial's end, and the report
  counts the calls that it missed. A call that has begun always finishes, however long it takes.
