3 routines, 3 threads, 4 variables.
The plan has 2 locks, and loses no parallelism.

Conflicts: the routines that each one must not overlap
  advance_phase: drive_lamps, sense_button
  drive_lamps: advance_phase
  sense_button: advance_phase

Locks, in the order that they are taken
  L2 guards phase, phase_timer
  L8 guards walk_calls

Variables with no lock
  timing_plan: never written

Routines, with the locks to take from left to right
  advance_phase: write L2, read L8
    L2: it writes phase, which drive_lamps reads on another thread
    L2: it writes phase_timer, which drive_lamps reads on another thread
    L8: it reads walk_calls, which sense_button writes on another thread
  drive_lamps: read L2
    L2: it reads phase, which advance_phase writes on another thread
    L2: it reads phase_timer, which advance_phase writes on another thread
  sense_button: write L8
    L8: it writes walk_calls, which advance_phase reads on another thread

Dangers in the locking that you have
  advance_phase and sense_button can collide on walk_calls

What to change
  retire L7
    timing_plan: never written
  add L8
  advance_phase: was read L7, write L2; now write L2, read L8
  sense_button: was no locks; now write L8
  load_timing: not checked
