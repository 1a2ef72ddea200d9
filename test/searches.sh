#!/bin/sh
# Tests the limits of the planner's searches: which designs cut them short, what the report says
# then, and that the deepest searches fit on the stack.
set -eu
. "$(dirname "$0")/helpers.sh"

# With one lock fewer than it has writers, this design is too hard for the search, which says so.
awk 'function below(n) { seed = seed * 16807 % 2147483647; return seed % n }
BEGIN {
  seed = 1
  for (v = 0; v < 300; v++) {
    writer = below(40); writes[writer] = writes[writer] " v" v
    for (k = below(2); k < 2; k++) { reader = below(40); reads[reader] = reads[reader] " v" v }
  }
  for (r = 0; r < 40; r++) {
    print "routine r" r "\nreads settings" reads[r] "\nwrites own" r writes[r]
    print "thread t" r "\ncalls r" r " every 10ms"
  }
}' > hard
expect_exit 0 "$PROGRAM" hard --budget 39 --no-trial
expect_text out 'The plan has 39 locks'
expect_text out 'The search was cut short, so a plan that loses nothing may still fit.'
expect_exit 0 "$PROGRAM" hard --budget 40 --no-trial
expect_text out 'The plan has 40 locks, and loses no parallelism.'

# The search for the fewest locks has more work, and settles that it needs those 40.
mv out with_budget
expect_exit 0 "$PROGRAM" hard --no-trial
cmp out with_budget
if grep 'cut short' out; then exit 1; fi

# It has less beside many more routines, which slow each comparison. Then it can't, and says so.
{ seq -f 'routine spare%g' 2000; cat hard; } > wide
for budget in '' '--budget 40' '--budget 300'; do
  expect_exit 0 "$PROGRAM" wide $budget --no-trial
  expect_text out 'The plan has 40 locks, and loses no parallelism.'
  sed -n 3p out > third
  expect_text third 'The search was cut short, so fewer locks may also lose nothing.'
done

# Prints misleading.txt, where only a search finds that two locks are enough. The argument is more
# variables, which each routine uses just as it does x. They go ahead of its `takes` line.
misleading() {
  awk -v copies="$1" '
    $1 == "routine" { mode = "" }
    ($1 == "reads" || $1 == "writes") && / x( |$)/ { mode = $1 }
    $1 == "takes" && mode != "" { print mode, copies }
    { print }' "$(dirname "$0")/misleading.txt"
}

expect_two_free_locks() {
  for budget in '--budget 2' ''; do
    expect_exit 0 "$PROGRAM" "$1" $budget --no-trial
    expect_text out 'The plan has 2 locks, and loses no parallelism.'
    if grep 'cut short' out; then exit 1; fi
  done
}

# The search takes a level of recursion for each kind of variable, and this adds $1 kinds. These
# routines are like c, but tell the variables apart by the bits of their numbers.
deep() {
  readers=$(awk -v count="$1" 'BEGIN {
    for (bit = 1; bit < count; bit *= 2) {
      print "routine c" bit "\nreads x\nwrites w\ntakes 404us"
      for (v = 1; v <= count; v++) if (int(v / bit) % 2) print "reads x" v
    }
  }')
  echo "$readers" | awk '$1 == "routine" { print "calls", $2, "every 4ms" }' > calls
  misleading "$(seq -s ' ' -f 'x%g' "$1")" | sed '/^thread t$/r calls'
  echo "$readers"
}

# The deepest that the search for a budget can go, and then the search for the fewest locks.
for count in 4990 8520; do
  deep $count > deep
  expect_two_free_locks deep
done

# It's no harder with a large table whose entries are all used alike, or with many constants.
misleading "$(seq -s ' ' -f 'x%g' 6000)" > table
expect_two_free_locks table
misleading "$(seq -s ' ' -f 'x%g' 1000)" > constants
printf 'routine f\nreads %s\n' "$(seq -s ' ' -f 'k%g' 25000)" >> constants
expect_two_free_locks constants
