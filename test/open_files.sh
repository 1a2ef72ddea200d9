#!/bin/sh
# Tests trials under a low limit on open files.
set -eu

# Prints a description in which this many threads call one routine.
crowd() {
  printf 'routine a\nwrites x\ntakes %s\nthread %s\ncalls a every 100ms\n' \
    "${2-10us}" "$(seq -s ' ' -f 't%g' "$1")"
}

fail() {
  echo "$1, but got exit code $code: $(cat err)"
  exit 1
}

# Runs the program after the shell command $1. It has to print the plan. Sets `code`.
run_after() {
  setup=$1
  shift
  code=0
  sh -c "$setup"' && exec "$PROGRAM" "$@"' sh "$@" > out 2> err || code=$?
  grep -q '^Routines, with the locks' out || fail "$setup: expected the plan"
}

has_run() { [ "$code" = 0 ] && grep -q 'There were 0 collisions' out; }

is_refused() {
  [ "$code" = 2 ] && grep -q "limit on open files is $1," err && ! grep -q '^Trial' out
}

crowd 200 > crowd200
run_after 'ulimit -n 256' crowd200 --trial 200ms
is_refused 256 || fail 'expected 200 threads to be refused'
run_after 'ulimit -n 256' crowd200 --no-trial
[ "$code" = 0 ] || fail 'expected the plan alone to need no files'
run_after 'ulimit -Sn 256' crowd200 --trial 200ms
has_run || fail 'expected 200 threads to run under a soft limit'

crowd 100 > crowd100
run_after 'ulimit -n 256' crowd100 --trial 200ms --compare
has_run || fail 'expected 100 threads to run'

# The other two refusals come first.
crowd 257 > crowd257
run_after 'ulimit -n 256' crowd257
[ "$code" = 2 ] && grep -q 'at most 256 threads' err || fail 'expected too many threads'
crowd 200 2m > slow200
run_after 'ulimit -n 256' slow200
[ "$code" = 2 ] && grep -q 'longer than the trial' err || fail 'expected too long a call'
