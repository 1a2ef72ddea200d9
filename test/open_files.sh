#!/bin/sh
# Tests trials under a low limit on open files.
set -eu

# Prints a description in which this many threads call one routine.
crowd() {
  printf 'routine a\nwrites x\ntakes %s\nthread %s\ncalls a every 100ms\n' \
    "${2-10us}" "$(seq -s ' ' -f 't%g' "$1")"
}

fail() {
  echo "$1, but got exit code $code: $(cat err)"
  exit 1
}

# Runs the program after the shell command $1. It has to print the plan. Sets `code`.
run_after() {
  setup=$1
  shift
  code=0
  sh -c "$setup"' && exec "$PROGRAM" "$@"' sh "$@" > out 2> err || code=$?
  grep -q '^Routines, with the locks' out || fail "$setup: expected the plan"
}

has_run() { [ "$code" = 0 ] && grep -q 'There were 0 collisions' out; }

is_refused() {
  [ "$code" = 2 ] && grep -q "limit on open files is $1," err && ! grep -q '^Trial' out
}

crowd 200 > crowd200
run_after 'ulimit -n 256' crowd200 --trial 200ms
is_refused 256 || fail 'expected 200 threads to be refused'
run_after 'ulimit -n 256' crowd200 --no-trial
[ "$code" = 0 ] || fail 'expected the plan alone to need no files'
run_after 'ulimit -Sn 256' crowd200 --trial 200ms
has_run || fail 'expected 200 threads to run under a soft limit'

crowd 100 > crowd100
run_after 'ulimit -n 256' crowd100 --trial 200ms --compare
has_run || fail 'expected 100 threads to run'

# The other two refusals come first.
crowd 257 > crowd257
run_after 'ulimit -n 256' crowd257
[ "$code" = 2 ] && grep -q 'at most 256 threads' err || fail 'expected too many threads'
crowd 200 2m > slow200
run_after 'ulimit -n 256' slow200
[ "$code" = 2 ] && grep -q 'longer than the trial' err || fail 'expected too long a call'

# Whatever the limit, a trial runs or is refused. That includes when the program inherits open
# files, and when planning is slow, since the runtime opens more of its own after a moment.
crowd 20 > quick
{ cat quick; echo "routine b
writes $(seq -s ' ' -f 'y%g' 10000)
thread t21 t22
calls b every 1s"; } > slow

inherit='exec 3< quick 4< quick 5< quick 6< quick 7< quick 8< quick 9< quick'
for limit in $(seq 40 60) 80; do
  for setting in "quick:true" "quick:$inherit" "slow:true"; do
    run_after "${setting#*:} && ulimit -n $limit" "${setting%%:*}" --trial 20ms --compare
    has_run || { [ "$limit" != 80 ] && is_refused "$limit"; } \
      || fail "expected a trial or a refusal under a limit of $limit, for $setting"
  done
done

# A refusal says how many files the trial needs, and that many are enough.
run_after 'ulimit -n 40' slow --trial 400ms
needed=$(sed 's/.* needs \([0-9]*\) .*/\1/' err)
run_after "ulimit -n $needed" slow --trial 400ms
has_run || fail "expected a limit of $needed to be enough"
