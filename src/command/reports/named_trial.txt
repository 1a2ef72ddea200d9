2 routines, 3 threads, 2 variables.
The plan has 2 locks, and loses no parallelism.

Conflicts: the routines that each one must not overlap
  advance_phase: Trial
  Trial: advance_phase, (itself)

Locks, in the order that they are taken
  phase_lock guards phase
  fault_lock guards faults

Routines, with the locks to take from left to right
  advance_phase: write phase_lock
    phase_lock: it writes phase, which Trial reads on another thread
  Trial: read phase_lock, write fault_lock
    phase_lock: it reads phase, which advance_phase writes on another thread
    fault_lock: it writes faults, and more than one thread calls it

What to change
  nothing
