#!/bin/sh
# Tests the row `your locks` on real threads. In the first cases nothing waits, so the whole output
# is known.
set -eu

# Runs the program with these arguments. It has to succeed, and print what's on standard input.
expect_output() {
  "$PROGRAM" "$@" > out < /dev/null
  diff - out
}

cat > one_thread <<END
routine advance_phase
  writes phase
routine drive_lamps
  reads phase
thread sequencer
  calls advance_phase every 200ms
  calls drive_lamps every 200ms
END

cat > phase_lock <<END
Locks, in the order that they are taken
  phase_lock guards phase

Routines, with the locks to take from left to right
  advance_phase: write phase_lock
  drive_lamps: read phase_lock
END

# A lock that the plan retires.
expect_output one_thread --keep phase_lock --compare --trial 200ms <<END
2 routines, 1 thread, 1 variable.
The plan has 0 locks, and loses no parallelism.

Variables with no lock
  phase: only thread sequencer uses it

Routines, with the locks to take from left to right
  advance_phase: no locks
  drive_lamps: no locks

What to change
  retire phase_lock
  advance_phase: was write phase_lock; now no locks
  drive_lamps: was read phase_lock; now no locks

Trial: 1 thread for 200ms
  routine        calls  waited  total wait  longest
  advance_phase      1       0     0.000ms  0.000ms
  drive_lamps        1       0     0.000ms  0.000ms
  (all)              2       0     0.000ms  0.000ms

  There were 0 collisions on variables.

The same calls under other locking
  locking     calls  waited  total wait  longest  missed  collisions
  this plan       2       0     0.000ms  0.000ms       0           0
  your locks      2       0     0.000ms  0.000ms       0           0
  one lock        2       0     0.000ms  0.000ms       0           0
  no locks        2       0     0.000ms  0.000ms       0           0
END

# Without both options, there's no such row.
expect_output one_thread --keep phase_lock --trial 200ms <<END
2 routines, 1 thread, 1 variable.
The plan has 0 locks, and loses no parallelism.

Variables with no lock
  phase: only thread sequencer uses it

Routines, with the locks to take from left to right
  advance_phase: no locks
  drive_lamps: no locks

What to change
  retire phase_lock
  advance_phase: was write phase_lock; now no locks
  drive_lamps: was read phase_lock; now no locks

Trial: 1 thread for 200ms
  routine        calls  waited  total wait  longest
  advance_phase      1       0     0.000ms  0.000ms
  drive_lamps        1       0     0.000ms  0.000ms
  (all)              2       0     0.000ms  0.000ms

  There were 0 collisions on variables.
END

expect_output one_thread --compare --trial 200ms <<END
2 routines, 1 thread, 1 variable.
The plan has 0 locks, and loses no parallelism.

Variables with no lock
  phase: only thread sequencer uses it

Routines, with the locks to take from left to right
  advance_phase: no locks
  drive_lamps: no locks

Trial: 1 thread for 200ms
  routine        calls  waited  total wait  longest
  advance_phase      1       0     0.000ms  0.000ms
  drive_lamps        1       0     0.000ms  0.000ms
  (all)              2       0     0.000ms  0.000ms

  There were 0 collisions on variables.

The same calls under other locking
  locking    calls  waited  total wait  longest  missed  collisions
  this plan      2       0     0.000ms  0.000ms       0           0
  one lock       2       0     0.000ms  0.000ms       0           0
  no locks       2       0     0.000ms  0.000ms       0           0
END

# A file that lists nothing still gets its row.
cat > empty <<END
Routines, with the locks to take from left to right
END

expect_output one_thread --keep empty --compare --trial 200ms <<END
2 routines, 1 thread, 1 variable.
The plan has 0 locks, and loses no parallelism.

Variables with no lock
  phase: only thread sequencer uses it

Routines, with the locks to take from left to right
  advance_phase: no locks
  drive_lamps: no locks

What to change
  nothing

Trial: 1 thread for 200ms
  routine        calls  waited  total wait  longest
  advance_phase      1       0     0.000ms  0.000ms
  drive_lamps        1       0     0.000ms  0.000ms
  (all)              2       0     0.000ms  0.000ms

  There were 0 collisions on variables.

The same calls under other locking
  locking     calls  waited  total wait  longest  missed  collisions
  this plan       2       0     0.000ms  0.000ms       0           0
  your locks      2       0     0.000ms  0.000ms       0           0
  one lock        2       0     0.000ms  0.000ms       0           0
  no locks        2       0     0.000ms  0.000ms       0           0
END

# The file may list routines that aren't called or described, and leave out others.
cat > readers <<END
routine check_lamps
  reads safe_pairs, timing_plan
routine send_status
  reads timing_plan
routine load_timing
  writes timing_plan
thread north_monitor south_monitor
  calls check_lamps every 200ms
thread office_link
  calls send_status every 200ms
END

cat > stale <<END
Locks, in the order that they are taken
  L1 guards safe_pairs
  L2 guards timing_plan
  L3 guards faults

Routines, with the locks to take from left to right
  check_lamps: read L1, read L2
  load_timing: write L2
  save_faults: write L3
END

expect_output readers --keep stale --compare --trial 200ms <<END
3 routines, 3 threads, 2 variables.
The plan has 0 locks, and loses no parallelism.

Variables with no lock
  safe_pairs: never written
  timing_plan: never written, since no thread calls a routine that writes it

Routines, with the locks to take from left to right
  check_lamps: no locks
  send_status: no locks
  load_timing: NOT PLANNED, since no thread calls it

What to change
  retire L1
  retire L2
  retire L3
  check_lamps: was read L1, read L2; now no locks
  load_timing: not checked
  save_faults: not checked

Trial: 3 threads for 200ms
  routine      calls  waited  total wait  longest
  check_lamps      2       0     0.000ms  0.000ms
  send_status      1       0     0.000ms  0.000ms
  (all)            3       0     0.000ms  0.000ms

  There were 0 collisions on variables.

The same calls under other locking
  locking     calls  waited  total wait  longest  missed  collisions
  this plan       3       0     0.000ms  0.000ms       0           0
  your locks      3       0     0.000ms  0.000ms       0           0
  one lock        3       0     0.000ms  0.000ms       0           0
  no locks        3       0     0.000ms  0.000ms       0           0
END
