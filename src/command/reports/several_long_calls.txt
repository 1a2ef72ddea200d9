4 routines, 2 threads, 1 variable.
The plan has 1 lock, and loses no parallelism.

Conflicts: the routines that each one must not overlap
  check_lamps: save_faults, send_status
  save_faults: check_lamps
  send_status: check_lamps

Locks, in the order that they are taken
  L1 guards faults

Routines, with the locks to take from left to right
  self_test: NOT PLANNED, since no thread calls it
  check_lamps: write L1
    L1: it writes faults, which save_faults reads on another thread
  save_faults: read L1
    L1: it reads faults, which check_lamps writes on another thread
  send_status: read L1
    L1: it reads faults, which check_lamps writes on another thread
