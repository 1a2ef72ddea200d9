#!/bin/sh
# Tests on real threads that the number of variables doesn't change a trial's waiting.
set -eu

# Prints a description in which two threads call a routine that writes status, and has these lines.
snapshot() {
  printf '%s\n' 'routine snapshot' 'writes status' "$@" 'thread a b' 'calls snapshot every 1ms'
}

names() { seq -s ' ' -f "$1%g" "$2"; }

# Prints how many calls waited, and then how many were missed.
figures() {
  "$PROGRAM" "$1" | tr -d , | awk '
    $1 == "(all)" { waited = $3 }
    /^  Threads fell behind/ { missed = $6 }
    END { print waited, missed + 0 }'
}

# The second description has to wait about as often as the first, and miss nothing. A busy machine
# can spoil any one run, so it gets several.
expect_like() {
  for _ in 1 2 3 4 5 6; do
    set -- "$1" "$2" $(figures "$1") $(figures "$2")
    if [ "$5" -le $(($3 * 3 / 2 + 20)) ] && [ "$6" = 0 ]; then return; fi
  done

  echo "$2: $5 calls waited and $6 were missed, but in $1, $3 waited"
  exit 1
}

snapshot > plain
snapshot "reads $(names setting 3000)" > reads_3000
snapshot "writes $(names count 3000)" > writes_3000
snapshot "reads $(names setting 20000)" > reads_20000
for many in reads_3000 writes_3000 reads_20000; do expect_like plain $many; done
