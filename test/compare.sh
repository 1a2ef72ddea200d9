#!/bin/sh
# Tests the row `your locks` on real threads. In the first cases nothing waits, so the whole output
# is known.
set -eu

# Runs the program with these arguments. It has to succeed, and print what's on standard input.
expect_output() {
  "$PROGRAM" "$@" > out < /dev/null
  diff - out
}

cat > one_thread <<END
routine advance_phase
  writes phase
routine drive_lamps
  reads phase
thread sequencer
  calls advance_phase every 200ms
  calls drive_lamps every 200ms
END

cat > phase_lock <<END
Locks, in the order that they are taken
  phase_lock guards phase

Routines, with the locks to take from left to right
  advance_phase: write phase_lock
  drive_lamps: read phase_lock
END

cat > empty <<END
Routines, with the locks to take from left to right
END

# These are the parts of the reports on one_thread.
plan='2 routines, 1 thread, 1 variable.
The plan has 0 locks, and loses no parallelism.

Variables with no lock
  phase: only thread sequencer uses it

Routines, with the locks to take from left to right
  advance_phase: no locks
  drive_lamps: no locks'

retirement='What to change
  retire phase_lock
    phase: only thread sequencer uses it
  advance_phase: was write phase_lock; now no locks
  drive_lamps: was read phase_lock; now no locks'

no_change='What to change
  nothing'

trial='Trial: 1 thread for 200ms
  routine        calls  waited  total wait  longest
  advance_phase      1       0     0.000ms  0.000ms
  drive_lamps        1       0     0.000ms  0.000ms
  (all)              2       0     0.000ms  0.000ms

  There were 0 collisions on variables.'

with_your_locks='The same calls under other locking
  locking     calls  waited  total wait  longest  missed  collisions
  this plan       2       0     0.000ms  0.000ms       0           0
  your locks      2       0     0.000ms  0.000ms       0           0
  one lock        2       0     0.000ms  0.000ms       0           0
  no locks        2       0     0.000ms  0.000ms       0           0'

without_your_locks='The same calls under other locking
  locking    calls  waited  total wait  longest  missed  collisions
  this plan      2       0     0.000ms  0.000ms       0           0
  one lock       2       0     0.000ms  0.000ms       0           0
  no locks       2       0     0.000ms  0.000ms       0           0'

# Prints its arguments, with a blank line between them.
report() { printf '%s\n\n' "$@" | sed '$d'; }

# A lock is tried even if the plan retires it.
report "$plan" "$retirement" "$trial" "$with_your_locks" \
  | expect_output one_thread --keep phase_lock --compare --trial 200ms

# Without both options, there's no such row.
report "$plan" "$retirement" "$trial" | expect_output one_thread --keep phase_lock --trial 200ms
report "$plan" "$trial" "$without_your_locks" | expect_output one_thread --compare --trial 200ms

# A file that lists nothing still gets its row.
report "$plan" "$no_change" "$trial" "$with_your_locks" \
  | expect_output one_thread --keep empty --compare --trial 200ms

# The file may list routines that aren't called or described, and leave out others.
cat > readers <<END
routine check_lamps
  reads safe_pairs, timing_plan
routine send_status
  reads timing_plan
routine load_timing
  writes timing_plan
thread north_monitor south_monitor
  calls check_lamps every 200ms
thread office_link
  calls send_status every 200ms
END

cat > stale <<END
Locks, in the order that they are taken
  L1 guards safe_pairs
  L2 guards timing_plan
  L3 guards faults

Routines, with the locks to take from left to right
  check_lamps: read L1, read L2
  load_timing: write L2
  save_faults: write L3
END

expect_output readers --keep stale --compare --trial 200ms <<END
3 routines, 3 threads, 2 variables.
The plan has 0 locks, and loses no parallelism.

Variables with no lock
  safe_pairs: never written
  timing_plan: never written, since no thread calls a routine that writes it

Routines, with the locks to take from left to right
  check_lamps: no locks
  send_status: no locks
  load_timing: NOT PLANNED, since no thread calls it

What to change
  retire L1
    safe_pairs: never written
  retire L2
    timing_plan: never written, since no thread calls a routine that writes it
  retire L3
    faults: not in the description
  check_lamps: was read L1, read L2; now no locks
  load_timing: not checked
  save_faults: not checked

Trial: 3 threads for 200ms
  routine      calls  waited  total wait  longest
  check_lamps      2       0     0.000ms  0.000ms
  send_status      1       0     0.000ms  0.000ms
  (all)            3       0     0.000ms  0.000ms

  There were 0 collisions on variables.

The same calls under other locking
  locking     calls  waited  total wait  longest  missed  collisions
  this plan       3       0     0.000ms  0.000ms       0           0
  your locks      3       0     0.000ms  0.000ms       0           0
  one lock        3       0     0.000ms  0.000ms       0           0
  no locks        3       0     0.000ms  0.000ms       0           0
END

# With no comparison, the plan's own trial lists the kept lock by its name. These two calls are too
# short to meet.
cat > rare <<END
routine advance_phase
  writes phase
  takes 1us
routine drive_lamps
  reads phase
  takes 1us
thread sequencer
  calls advance_phase every 1h
thread outputs
  calls drive_lamps every 1h
END

expect_output rare --keep phase_lock -t 500ms <<END
2 routines, 2 threads, 1 variable.
The plan has 1 lock, and loses no parallelism.

Conflicts: the routines that each one must not overlap
  advance_phase: drive_lamps
  drive_lamps: advance_phase

Locks, in the order that they are taken
  phase_lock guards phase

Routines, with the locks to take from left to right
  advance_phase: write phase_lock
    phase_lock: it writes phase, which drive_lamps reads on another thread
  drive_lamps: read phase_lock
    phase_lock: it reads phase, which advance_phase writes on another thread

What to change
  nothing

Trial: 2 threads for 500ms
  routine        calls  waited  total wait  longest
  advance_phase      1       0     0.000ms  0.000ms
  drive_lamps        1       0     0.000ms  0.000ms
  (all)              2       0     0.000ms  0.000ms

  lock        requests  waited  total wait  longest
  phase_lock         2       0     0.000ms  0.000ms

  There were 0 collisions on variables.
END

# Compares a description's plan with a file, and leaves the report in out. Whatever happens under
# the file's lists, it has to end, succeed and begin with the report that has no trial.
compare() {
  "$PROGRAM" "$1" --keep "$2" --no-trial > plain
  timeout 30 "$PROGRAM" "$1" --keep "$2" --compare --trial "$3" > out
  sed '/^Trial: /,$d' out | sed '$d' | diff plain -
}

# Checks an awk condition on the figures in out.
expect_row() {
  tr -d , < out | awk '
    /^  this plan / { plan_calls = $3 + $7; plan_waited = $4; plan_wait = $5 + 0 }
    /^  your locks / { calls = $3 + $7; waited = $4; wait = $5 + 0; collisions = $8 }
    END { exit !(calls > 0 && calls == plan_calls && ('"$1"')) }' \
    || { echo "expected $1, but got: $(tail -n 8 out)"; exit 1; }
}

expect_deadlock() {
  grep -q '^  your locks  *-  *-  *-  *-  *-  *-$' out
  grep -q '^  no locks  *[1-9]' out
  tail -n 1 out | grep -qx '  The threads deadlocked under your locks, so that trial was stopped.'
}

# Prints a file with the locks A, B and C, and these lists. The plan retires all three.
lists() {
  printf 'Locks, in the order that they are taken\nA guards a\nB guards b\nC guards c\n\n'
  printf '%s\n' 'Routines, with the locks to take from left to right' "$@"
}

# On the example junction, no locks let routines collide, and one write lock makes them wait more.
cp "$(dirname "$0")/../examples/junction.txt" junction
compare junction empty 1s
expect_row 'collisions > 0 && waited == 0'

{ lists; awk '$1 == "routine" { print $2 ": write B" }' junction; } > one_lock
compare junction one_lock 1s
expect_row 'collisions == 0 && waited > plan_waited && wait > plan_wait'

# These threads always have a call to make, so one waits whenever the other has a lock.
cat > busy <<END
routine left
  writes x
  takes 2ms
routine right
  writes x
  takes 2ms
thread t
  calls left every 1ms
thread u
  calls right every 1ms
END

lists 'left: write A, write B' 'right: write B, write A' > crossed
compare busy crossed 500ms
expect_deadlock

# Lists that are out of order but can't deadlock are measured: those that share another order, that
# only read, that are behind one lock, or that are on one thread.
lists 'left: write C, write A' 'right: write C, write A' > backward
compare busy backward 100ms
expect_row 'collisions == 0 && waited > 0'

lists 'left: read A, read B' 'right: read B, read A' > reading
compare busy reading 100ms
expect_row 'collisions > 0 && waited == 0'

lists 'left: write C, write A, write B' 'right: write C, write B, write A' > gated
compare busy gated 100ms
expect_row 'collisions == 0 && waited > 0'

grep -v '^thread u' busy > alone
compare alone crossed 100ms
expect_row 'collisions == 0 && waited == 0'

# The most threads that a trial can have, in a line that's long enough for them to look for a
# deadlock. They only find one if there is one.
sed "s/^thread t/thread $(seq -s ' ' -f 't%g' 255)/" busy > crowd
compare crowd gated 500ms
expect_row 'collisions == 0 && waited > 255'
compare crowd crossed 500ms
expect_deadlock
