3 routines, 3 threads, 2 variables.
The plan has 2 locks, and loses no parallelism.

Conflicts: the routines that each one must not overlap
  advance_phase: drive_lamps, sense_button
  drive_lamps: advance_phase
  sense_button: advance_phase

Locks, in the order that they are taken
  L007 guards phase
  L8 guards walk_calls

Routines, with the locks to take from left to right
  advance_phase: write L007, read L8
    L007: it writes phase, which drive_lamps reads on another thread
    L8: it reads walk_calls, which sense_button writes on another thread
  drive_lamps: read L007
    L007: it reads phase, which advance_phase writes on another thread
  sense_button: write L8
    L8: it writes walk_calls, which advance_phase reads on another thread

Dangers in the locking that you have
  advance_phase and sense_button can collide on walk_calls

What to change
  add L8
  advance_phase: was write L007; now write L007, read L8
  sense_button: was no locks; now write L8
