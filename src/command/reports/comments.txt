3 routines, 3 threads, 2 variables.
The plan has 2 locks, and loses no parallelism.

Conflicts: the routines that each one must not overlap
  advance_phase: drive_lamps
  drive_lamps: advance_phase, check_lamps
  check_lamps: drive_lamps

Locks, in the order that they are taken
  phase_lock guards phase
  lamp_lock guards lamps

Routines, with the locks to take from left to right
  advance_phase: write phase_lock
    phase_lock: it writes phase, which drive_lamps reads on another thread
  drive_lamps: read phase_lock, write lamp_lock
    phase_lock: it reads phase, which advance_phase writes on another thread
    lamp_lock: it writes lamps, which check_lamps reads on another thread
  check_lamps: read lamp_lock
    lamp_lock: it reads lamps, which drive_lamps writes on another thread

Dangers in the locking that you have
  drive_lamps and check_lamps can collide on lamps

What to change
  check_lamps: was no locks; now read lamp_lock
