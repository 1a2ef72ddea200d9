2 routines, 2 threads, 2 variables.
The plan has 0 locks, and loses no parallelism.

Variables with no lock
  phase: only thread sequencer uses it
  Phase: never written

Routines, with the locks to take from left to right
  advance_phase: no locks
  drive_lamps: no locks

What to change
  retire L1
    phase: only thread sequencer uses it
  advance_phase: was write L1; now no locks
  drive_lamps: was read L1; now no locks
