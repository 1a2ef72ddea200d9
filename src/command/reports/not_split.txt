3 routines, 3 threads, 2 variables.
The plan has 1 lock, and loses 100.00% of the safe parallelism.

Conflicts: the routines that each one must not overlap
  advance_phase: drive_lamps, load_timing
  drive_lamps: advance_phase
  load_timing: advance_phase

Locks, in the order that they are taken
  L1 guards timing_plan, phase

Routines, with the locks to take from left to right
  advance_phase: write L1
    L1: it reads timing_plan, which load_timing writes on another thread
    L1: it writes phase, which drive_lamps reads on another thread
  drive_lamps: read L1
    L1: it reads phase, which advance_phase writes on another thread
  load_timing: write L1
    L1: it writes timing_plan, which advance_phase reads on another thread

What sharing locks costs: pairs that wait though they don't conflict
  drive_lamps and load_timing share L1: 100.00%

What to change
  nothing
