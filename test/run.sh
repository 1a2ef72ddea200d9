#!/bin/sh
# Tests the output and exit codes of the built program, $PROGRAM. It runs in an empty folder.
set -eu

# Runs a command, saves what it prints in the files out and err, and checks its exit code.
expect_exit() {
  expected_code=$1
  shift
  code=0
  "$@" > out 2> err || code=$?
  if [ "$code" != "$expected_code" ]; then
    echo "$*: expected exit code $expected_code, but got $code: $(cat err)"
    exit 1
  fi
}

expect_text() {
  grep -qF -- "$2" "$1" || { echo "expected '$2' in $1, but got: $(cat "$1")"; exit 1; }
}

# Eight real threads keep three locks busy. Exit code 0 means that no routines collided, and the
# end of the run means that they didn't deadlock.
cat > ring <<END
routine xy
  writes x y
routine yz
  writes y z
routine zx
  writes z x
routine look
  reads z y x
routine only_x
  writes x
routine only_y
  writes y
routine only_z
  writes z
  takes 500us
thread a b c d e f g h
  calls xy every 2ms
  calls yz every 2ms
  calls zx every 2ms
  calls look every 1ms
  calls only_x every 2ms
  calls only_y every 2ms
  calls only_z every 10ms
END
expect_exit 0 "$PROGRAM" ring --trial 500ms
expect_text out 'The plan has 3 locks'
expect_text out 'zx: write L1, write L3'
expect_text out 'Trial: 8 threads for 500ms'
expect_text out 'There were 0 collisions'
awk '$1 == "(all)" && $3 != "0" { waited = 1 } END { exit !waited }' out

# The same calls do collide when nothing is locked, so the watch that found no collision works.
expect_exit 0 "$PROGRAM" ring --trial 500ms --compare
awk '/^  one lock/ && $NF == "0" { safe = 1 } /^  no locks/ && $NF != "0" { unsafe = 1 }
  END { exit !(safe && unsafe) }' out
expect_exit 2 "$PROGRAM" ring --no-trial --compare

# The trial of a plan that keeps locks is under their names.
cat > named <<END
Locks, in the order that they are taken
  z_lock guards z
  L8 guards x

Routines, with the locks to take from left to right
END
expect_exit 0 "$PROGRAM" ring --keep named --trial 200ms --compare
expect_text out 'zx: write z_lock, write L8'
expect_text out 'There were 0 collisions'
[ "$(grep -A3 '^  lock  ' out | awk '{ printf "%s ", $1 }')" = 'lock z_lock L8 L9 ' ]

# A slip in `takes` is refused at once, and doesn't leave the trial running for two minutes.
printf 'routine send_status\nwrites x\ntakes 2m\nthread t u\ncalls send_status every 100ms\n' > slip
expect_exit 2 timeout 10 "$PROGRAM" slip
expect_text out 'send_status: write L1'
expect_text err 'send_status'

# A call may be just as long as the trial, and a routine that nobody calls may be longer.
printf 'routine idle\ntakes 1h\nroutine a\nwrites x\ntakes 20ms\nthread t u\ncalls a every 1s\n' > exact
expect_exit 0 timeout 10 "$PROGRAM" exact --trial 20ms --compare
expect_text out 'Trial: 2 threads for 20ms'
expect_exit 2 "$PROGRAM" exact --trial 19999us

# The most threads that a trial can have.
printf 'routine a\nwrites x\nthread %s\ncalls a every 100ms\n' "$(seq -s ' ' -f 't%g' 256)" > crowd
expect_exit 0 "$PROGRAM" crowd --trial 200ms
expect_text out 'Trial: 256 threads'

# With one lock fewer than it has writers, this design is too hard for the search, which says so.
awk 'function below(n) { seed = seed * 16807 % 2147483647; return seed % n }
BEGIN {
  seed = 1
  for (v = 0; v < 300; v++) {
    writer = below(40); writes[writer] = writes[writer] " v" v
    for (k = below(2); k < 2; k++) { reader = below(40); reads[reader] = reads[reader] " v" v }
  }
  for (r = 0; r < 40; r++) {
    print "routine r" r "\nreads settings" reads[r] "\nwrites own" r writes[r]
    print "thread t" r "\ncalls r" r " every 10ms"
  }
}' > hard
expect_exit 0 "$PROGRAM" hard --budget 39 --no-trial
expect_text out 'The plan has 39 locks'
expect_text out 'The search was cut short, so a plan that loses nothing may still fit.'
expect_exit 0 "$PROGRAM" hard --budget 40 --no-trial
expect_text out 'The plan has 40 locks, and loses no parallelism.'

# The search for the fewest locks has more work, and settles that it needs those 40.
mv out with_budget
expect_exit 0 "$PROGRAM" hard --no-trial
cmp out with_budget
if grep 'cut short' out; then exit 1; fi

# It has less beside many more routines, which slow each comparison. Then it can't, and says so.
{ seq -f 'routine spare%g' 2000; cat hard; } > wide
for budget in '' '--budget 40' '--budget 300'; do
  expect_exit 0 "$PROGRAM" wide $budget --no-trial
  expect_text out 'The plan has 40 locks, and loses no parallelism.'
  sed -n 3p out > third
  expect_text third 'The search was cut short, so fewer locks may also lose nothing.'
done

# Only the search finds that two locks are enough here. The arguments are more variables that are
# used just as x is, and optionally more routines, and more calls for thread t.
misleading() {
  cat <<END
routine a
  writes x
  reads y z
  writes $1
  takes 222us
routine b
  reads w x $1 z
  writes y
  takes 158us
routine c
  reads x $1
  writes w
  takes 404us
routine d
  reads x $1 y
  writes z
  takes 157us
routine e
  reads z
  writes y
  takes 494us
thread t
  calls c every 4ms
  calls d every 13ms
${3-}
thread u
  calls e every 14ms
thread v
  calls a every 1ms
  calls b every 31ms
${2-}
END
}

expect_two_free_locks() {
  for budget in '--budget 2' ''; do
    expect_exit 0 "$PROGRAM" "$1" $budget --no-trial
    expect_text out 'The plan has 2 locks, and loses no parallelism.'
    if grep 'cut short' out; then exit 1; fi
  done
}

# The search takes a level of recursion for each kind of variable, and this adds $1 kinds. These
# routines are like c, but tell the variables apart by the bits of their numbers.
deep() {
  readers=$(awk -v count="$1" 'BEGIN {
    for (bit = 1; bit < count; bit *= 2) {
      print "routine c" bit "\nreads x\nwrites w\ntakes 404us"
      for (v = 1; v <= count; v++) if (int(v / bit) % 2) print "reads x" v
    }
  }')
  callers=$(echo "$readers" | awk '$1 == "routine" { print "calls", $2, "every 4ms" }')
  misleading "$(seq -s ' ' -f 'x%g' "$1")" "$readers" "$callers"
}

# The deepest that the search for a budget can go, and then the search for the fewest locks.
for count in 4990 8520; do
  deep $count > deep
  expect_two_free_locks deep
done

# It's no harder with a large table whose entries are all used alike, or with many constants.
misleading "$(seq -s ' ' -f 'x%g' 6000)" > table
expect_two_free_locks table
misleading "$(seq -s ' ' -f 'x%g' 1000)" "routine f
reads $(seq -s ' ' -f 'k%g' 25000)" > constants
expect_two_free_locks constants

expect_exit 2 "$PROGRAM" missing
expect_text err 'no such file or folder'

# A plan that couldn't all be written mustn't pass for a whole one.
expect_exit 3 sh -c '"$PROGRAM" ring --no-trial > /dev/full'
expect_text err 'the output is incomplete'

expect_exit 0 "$PROGRAM" --help
expect_text out usage
