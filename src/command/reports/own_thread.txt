3 routines, 2 threads, 2 variables.
The plan has 1 lock, and loses no parallelism.

Conflicts: the routines that each one must not overlap
  advance_phase: drive_lamps
  drive_lamps: advance_phase

Locks, in the order that they are taken
  L1 guards phase

Variables with no lock
  phase_history: only thread sequencer uses it

Routines, with the locks to take from left to right
  advance_phase: write L1
    L1: it writes phase, which drive_lamps reads on another thread
  remember_phase: no locks
    it reads phase with no lock, since only its own thread writes that
  drive_lamps: read L1
    L1: it reads phase, which advance_phase writes on another thread
