1 routine, 257 threads, 1 variable.
The plan has 1 lock, and loses no parallelism.

Conflicts: the routines that each one must not overlap
  count_cars: (itself)

Locks, in the order that they are taken
  L1 guards counts

Routines, with the locks to take from left to right
  count_cars: write L1
    L1: it writes counts, and more than one thread calls it
