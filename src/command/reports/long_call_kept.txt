2 routines, 2 threads, 1 variable.
The plan has 1 lock, and loses no parallelism.

Conflicts: the routines that each one must not overlap
  advance_phase: drive_lamps
  drive_lamps: advance_phase

Locks, in the order that they are taken
  phase_lock guards phase

Routines, with the locks to take from left to right
  advance_phase: write phase_lock
    phase_lock: it writes phase, which drive_lamps reads on another thread
  drive_lamps: read phase_lock
    phase_lock: it reads phase, which advance_phase writes on another thread

Dangers in the locking that you have
  advance_phase and drive_lamps can collide on phase

What to change
  drive_lamps: was no locks; now read phase_lock
