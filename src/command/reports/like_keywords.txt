1 routine, 2 threads, 3 variables.
The plan has 1 lock, and loses no parallelism.

Conflicts: the routines that each one must not overlap
  routine_check: (itself)

Locks, in the order that they are taken
  L1 guards vehicle_calls

Variables with no lock
  Writes: never written
  every: never written

Routines, with the locks to take from left to right
  routine_check: write L1
    L1: it writes vehicle_calls, and more than one thread calls it
