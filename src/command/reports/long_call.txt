2 routines, 2 threads, 1 variable.
The plan has 1 lock, and loses no parallelism.

Conflicts: the routines that each one must not overlap
  check_lamps: send_status
  send_status: check_lamps

Locks, in the order that they are taken
  L1 guards faults

Routines, with the locks to take from left to right
  check_lamps: write L1
    L1: it writes faults, which send_status reads on another thread
  send_status: read L1
    L1: it reads faults, which check_lamps writes on another thread
