# Notes

## Open questions
- The spec doesn't say what the budget counts. I took it to be the number of locks in the whole
  plan, and not the number that one routine takes.
- The spec doesn't say whether routines call each other. I took each to be one critical section,
  which takes all of its locks as it starts and releases them as it ends. A routine that calls
  another has to list that one's reads and writes as its own.

## Rules that must always hold
1. Two routines that can run together, where one writes a variable that the other uses, share a
   lock that keeps them apart. That includes one routine that two threads call.
2. Every routine takes its locks in the same order, so the threads can't deadlock.
3. A variable that's never written, or that only one thread uses, gets no lock.
4. The plan never has more locks than my budget.
5. Routines that don't conflict only wait for each other if my budget forces a merge.
6. In the trial, a writer never shares a lock with anyone, and nobody waits forever.
7. A mistake in my description is reported with its line, and never turned into a plan.
