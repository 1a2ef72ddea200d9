#!/bin/sh
# Tests the trials and exit codes of the built program, $PROGRAM. It runs in an empty folder.
set -eu
. "$(dirname "$0")/helpers.sh"

# Eight real threads keep three locks busy. Exit code 0 means that no routines collided, and the
# end of the run means that they didn't deadlock.
cat > ring <<END
routine xy
  writes x y
routine yz
  writes y z
routine zx
  writes z x
routine look
  reads z y x
routine only_x
  writes x
routine only_y
  writes y
routine only_z
  writes z
  takes 500us
thread a b c d e f g h
  calls xy every 2ms
  calls yz every 2ms
  calls zx every 2ms
  calls look every 1ms
  calls only_x every 2ms
  calls only_y every 2ms
  calls only_z every 10ms
END
expect_exit 0 "$PROGRAM" ring --trial 500ms
expect_text out 'The plan has 3 locks'
expect_text out 'zx: write L1, write L3'
expect_text out 'Trial: 8 threads for 500ms'
expect_text out 'There were 0 collisions'
awk '$1 == "(all)" && $3 != "0" { waited = 1 } END { exit !waited }' out

# The same calls do collide when nothing is locked, so the watch that found no collision works.
expect_exit 0 "$PROGRAM" ring --trial 500ms --compare
awk '/^  one lock/ && $NF == "0" { safe = 1 } /^  no locks/ && $NF != "0" { unsafe = 1 }
  END { exit !(safe && unsafe) }' out
expect_exit 2 "$PROGRAM" ring --no-trial --compare

# The trial of a plan that keeps locks is under their names.
cat > named <<END
Locks, in the order that they are taken
  z_lock guards z
  L8 guards x

Routines, with the locks to take from left to right
END
expect_exit 0 "$PROGRAM" ring --keep named --trial 200ms --compare
expect_text out 'zx: write z_lock, write L8'
expect_text out 'There were 0 collisions'
[ "$(grep -A3 '^  lock  ' out | awk '{ printf "%s ", $1 }')" = 'lock z_lock L8 L9 ' ]

# A slip in `takes` is refused at once, and doesn't leave the trial running for two minutes.
printf 'routine send_status\nwrites x\ntakes 2m\nthread t u\ncalls send_status every 100ms\n' > slip
expect_exit 2 timeout 10 "$PROGRAM" slip
expect_text out 'send_status: write L1'
expect_text err 'send_status'

# A call may be just as long as the trial, and a routine that nobody calls may be longer.
printf 'routine idle\ntakes 1h\nroutine a\nwrites x\ntakes 20ms\nthread t u\ncalls a every 1s\n' > exact
expect_exit 0 timeout 10 "$PROGRAM" exact --trial 20ms --compare
expect_text out 'Trial: 2 threads for 20ms'
expect_exit 2 "$PROGRAM" exact --trial 19999us

# The most threads that a trial can have.
printf 'routine a\nwrites x\nthread %s\ncalls a every 100ms\n' "$(seq -s ' ' -f 't%g' 256)" > crowd
expect_exit 0 "$PROGRAM" crowd --trial 200ms
expect_text out 'Trial: 256 threads'

expect_exit 2 "$PROGRAM" missing
expect_text err 'no such file or folder'

# A plan that couldn't all be written mustn't pass for a whole one.
expect_exit 3 sh -c '"$PROGRAM" ring --no-trial > /dev/full'
expect_text err 'the output is incomplete'

expect_exit 0 "$PROGRAM" --help
expect_text out usage
