4 routines, 3 threads, 4 variables.
The plan has 2 locks, and loses no parallelism.

Conflicts: the routines that each one must not overlap
  reset_junction: log_faults, advance_phase, log_phase
  log_faults: reset_junction, log_phase
  advance_phase: reset_junction
  log_phase: reset_junction, log_faults

Locks, in the order that they are taken
  L1 guards faults, log
  L2 guards phase, timing_plan

Routines, with the locks to take from left to right
  reset_junction: write L1, write L2
    L1: it writes faults, which log_faults reads on another thread
    L2: it writes phase, which advance_phase writes on another thread
    L2: it writes timing_plan, which advance_phase reads on another thread
  log_faults: write L1
    L1: it reads faults, which reset_junction writes on another thread
    L1: it writes log, which log_phase writes on another thread
  advance_phase: write L2
    L2: it writes phase, which reset_junction writes on another thread
    L2: it reads timing_plan, which reset_junction writes on another thread
  log_phase: write L1, read L2
    L1: it writes log, which log_faults writes on another thread
    L2: it reads phase, which reset_junction writes on another thread
