5 routines, 4 threads, 4 variables.
The plan has 2 locks, and loses no parallelism.

Conflicts: the routines that each one must not overlap
  advance: sense, show
  sense: advance, (itself)
  show: advance

Locks, in the order that they are taken
  L1 guards phase
  L2 guards demand

Variables with no lock
  timing: never written, since no thread calls a routine that writes it
  history: only thread sequencer uses it

Routines, with the locks to take from left to right
  advance: write L1, read L2
    L1: it writes phase, which show reads on another thread
    L2: it reads demand, which sense writes on another thread
  log_phase: no locks
    it reads phase with no lock, since only its own thread writes that
  sense: write L2
    L2: it writes demand, which advance reads on another thread
  show: read L1
    L1: it reads phase, which advance writes on another thread
  self_test: NOT PLANNED, since no thread calls it
