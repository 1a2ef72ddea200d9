3 routines, 3 threads, 2 variables.
The plan has 2 locks, and loses no parallelism.

Conflicts: the routines that each one must not overlap
  advance_phase: flash_amber
  flash_amber: advance_phase

Locks, in the order that they are taken
  phase_lock guards phase
  lamp_lock guards lamps

Routines, with the locks to take from left to right
  advance_phase: write phase_lock, write lamp_lock
    phase_lock: it writes phase, which flash_amber writes on another thread
    lamp_lock: it writes lamps, which flash_amber writes on another thread
  flash_amber: write phase_lock, write lamp_lock
    phase_lock: it writes phase, which advance_phase writes on another thread
    lamp_lock: it writes lamps, which advance_phase writes on another thread
  send_status: no locks

Dangers in the locking that you have
  send_status takes its locks out of order

What to change
  send_status: was write lamp_lock, write phase_lock; now no locks
