3 routines, 2 threads, 3 variables.
The plan has 2 locks, and loses under 0.01% of the safe parallelism.

Conflicts: the routines that each one must not overlap
  count_cars: (itself)
  save_faults: (itself)
  load_timing: (itself)

Locks, in the order that they are taken
  L1 guards faults, timing_plan
  L2 guards counts

Routines, with the locks to take from left to right
  count_cars: write L2
    L2: it writes counts, and more than one thread calls it
  save_faults: write L1
    L1: it writes faults, and more than one thread calls it
  load_timing: write L1
    L1: it writes timing_plan, and more than one thread calls it

What the budget costs: pairs that wait though they don't conflict
  save_faults and load_timing share L1: under 0.01%
