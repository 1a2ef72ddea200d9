3 routines, 2 threads, 3 variables.
The plan has 1 lock, and loses no parallelism.

Conflicts: the routines that each one must not overlap
  advance_phase: drive_lamps
  drive_lamps: advance_phase

Locks, in the order that they are taken
  phase_lock guards phase

Variables with no lock
  timing_plan: never written, since no thread calls a routine that writes it
  safe_pairs: never written

Routines, with the locks to take from left to right
  advance_phase: write phase_lock
    phase_lock: it writes phase, which drive_lamps reads on another thread
  drive_lamps: read phase_lock
    phase_lock: it reads phase, which advance_phase writes on another thread
  load_timing: NOT PLANNED, since no thread calls it

What to change
  retire setup_lock
    safe_pairs: never written
    old_plan: not in the description
    timing_plan: never written, since no thread calls a routine that writes it
  advance_phase: was read setup_lock, write phase_lock; now write phase_lock
  load_timing: not checked
