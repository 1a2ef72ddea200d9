#!/bin/sh
# Tests on real threads that the number of variables doesn't change a trial's waiting.
set -eu

# Prints a description in which two threads call a routine that writes status, and has these lines.
snapshot() {
  printf '%s\n' 'routine snapshot' 'writes status' "$@" 'thread a b' 'calls snapshot every 1ms'
}

names() { seq -s ' ' -f "$1%g" "$2"; }

# Prints how many calls waited, and then how many were missed.
figures() {
  "$PROGRAM" "$1" | tr -d , | awk '
    $1 == "(all)" { waited = $3 }
    /^  Threads fell behind/ { missed = $6 }
    END { print waited, missed + 0 }'
}

# The second description has to wait about as often as the first, and miss nothing. A busy machine
# can spoil any one run, so it gets several.
expect_like() {
  for _ in 1 2 3 4 5 6; do
    set -- "$1" "$2" $(figures "$1") $(figures "$2")
    if [ "$5" -le $(($3 * 3 / 2 + 20)) ] && [ "$6" = 0 ]; then return; fi
  done

  echo "$2: $5 calls waited and $6 were missed, but in $1, $3 waited"
  exit 1
}

snapshot > plain
snapshot "reads $(names setting 3000)" > reads_3000
snapshot "writes $(names count 3000)" > writes_3000
snapshot "reads $(names setting 20000)" > reads_20000
for many in reads_3000 writes_3000 reads_20000; do expect_like plain $many; done

# It's the same for any kind of variable, so none can be left to be watched one at a time. These are
# read under the lock, and written by a rare call.
rare='thread c
calls load every 1s'
snapshot "reads $(names plan 10000)" 'routine load' "writes $(names plan 10000)" "$rare" > shared
expect_like plain shared

# No two of these have the same users, since routines tell them apart by the bits of their numbers.
readers=$(awk 'BEGIN {
  for (bit = 1; bit < 8000; bit *= 2) {
    print "routine idle" bit
    for (v = 1; v <= 8000; v++) if (int(v / bit) % 2) print "reads count" v
  }
}')
snapshot "writes $(names count 8000)" "$readers" > unalike
expect_like plain unalike

# These are used by only one thread.
owners() {
  for thread in a b; do
    printf '%s\n' "routine $thread" "writes status $(names $thread "$1")" \
      "thread $thread" "calls $thread every 1ms"
  done
}

owners 1 > few_owned
owners 20000 > many_owned
expect_like few_owned many_owned

# Counting collisions doesn't make the threads fall behind either, and each variable counts.
snapshot "writes $(names count 19999)" > writes_20000
for _ in 1 2 3 4 5 6; do
  "$PROGRAM" writes_20000 --compare | tail -n 1 | tr -d , > row
  if awk '{ exit !($7 == 0 && $8 > 0 && $8 % 20000 == 0) }' row; then exit 0; fi
done

echo "expected no missed calls, and 20,000 collisions for each overlap, but got: $(cat row)"
exit 1
