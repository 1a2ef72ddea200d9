2 routines, 3 threads, 1 variable.
The plan has 1 lock, and loses no parallelism.

Conflicts: the routines that each one must not overlap
  count_cars: (itself), itself
  itself: count_cars

Locks, in the order that they are taken
  L1 guards total

Routines, with the locks to take from left to right
  count_cars: write L1
    L1: it writes total, and more than one thread calls it
  itself: read L1
    L1: it reads total, which count_cars writes on another thread
