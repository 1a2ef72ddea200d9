4 routines, 4 threads, 3 variables.
The plan has 2 locks, and loses 0.63% of the safe parallelism.

Conflicts: the routines that each one must not overlap
  advance_phase: drive_lamps, load_timing, sense_bus
  drive_lamps: advance_phase
  load_timing: advance_phase
  sense_bus: advance_phase

Locks, in the order that they are taken
  L1 guards timing_plan, bus_priority
  L2 guards phase

Routines, with the locks to take from left to right
  advance_phase: read L1, write L2
    L1: it reads timing_plan, which load_timing writes on another thread
    L1: it reads bus_priority, which sense_bus writes on another thread
    L2: it writes phase, which drive_lamps reads on another thread
  drive_lamps: read L2
    L2: it reads phase, which advance_phase writes on another thread
  load_timing: write L1
    L1: it writes timing_plan, which advance_phase reads on another thread
  sense_bus: write L1
    L1: it writes bus_priority, which advance_phase reads on another thread

What sharing locks costs: pairs that wait though they don't conflict
  load_timing and sense_bus share L1: 0.63%

Dangers in the locking that you have
  advance_phase and sense_bus can collide on bus_priority

What to change
  sense_bus: was no locks; now write L1
