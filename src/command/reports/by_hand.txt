4 routines, 5 threads, 3 variables.
The plan has 2 locks, and loses no parallelism.

Conflicts: the routines that each one must not overlap
  count_cars: (itself), advance_phase, send_status
  advance_phase: count_cars, drive_lamps
  drive_lamps: advance_phase
  send_status: count_cars

Locks, in the order that they are taken
  phase_lock guards phase
  count_lock guards counts, total

Routines, with the locks to take from left to right
  count_cars: write count_lock
    count_lock: it writes counts, and more than one thread calls it
    count_lock: it writes total, and more than one thread calls it
  advance_phase: write phase_lock, read count_lock
    phase_lock: it writes phase, which drive_lamps reads on another thread
    count_lock: it reads counts, which count_cars writes on another thread
  drive_lamps: read phase_lock
    phase_lock: it reads phase, which advance_phase writes on another thread
  send_status: read count_lock
    count_lock: it reads counts, which count_cars writes on another thread
    count_lock: it reads total, which count_cars writes on another thread

Dangers in the locking that you have
  count_cars and (itself) can collide on counts, total
  count_cars and advance_phase can collide on counts
  count_cars and send_status can collide on counts, total
  advance_phase takes its locks out of order

What to change
  count_cars: was read count_lock; now write count_lock
  advance_phase: was read count_lock, write phase_lock; now write phase_lock, read count_lock
  send_status: was no locks; now read count_lock
