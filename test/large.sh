#!/bin/sh
# Plans and tries 2,000 routines on 16 threads, and checks the printed plan against the description.
set -eu

routines() {
  awk 'BEGIN {
    srand(1)
    for (r = 0; r < 2000; r++) {
      print "routine r" r
      for (k = 0; k < 8; k++) print (rand() < 0.3 ? "writes" : "reads"), "v" int(rand() * 3000)
    }
  }'
}

# Each routine has one caller.
{ routines; awk 'BEGIN {
  srand(2)
  for (t = 0; t < 16; t++) {
    print "thread t" t
    for (r = t; r < 2000; r += 16) print "calls r" r, "every", (100 + int(rand() * 900)) "ms"
  }
}'; } > simple

# Routines have several callers or none, some threads share a line, and one makes most of the calls.
{ routines; awk 'BEGIN {
  srand(3)
  count = split("t0;t1;t2;t3;t4;t5 t6;t7, t8;t9 t10 t11;t12 t13 t14 t15", openers, ";")
  for (h = 1; h <= count; h++) {
    print "thread", openers[h]
    for (k = 0; k < (h == 1 ? 2000 : 100); k++) {
      print "calls r" int(rand() * 2000), "every", (100 + int(rand() * 900)) "ms"
    }
  }
}'; } > mixed

# Checks the plan in the file out against a description and a budget.
check_plan() {
  tr -d ',:' < out | awk -v budget="$2" '
    function refuse(why) { print why; failed = 1; exit 1 }

    function run_together(a, b) {
      if (thread_of[a] == "" || thread_of[b] == "") return 0
      return thread_of[a] == "several" || thread_of[a] != thread_of[b]
    }

    NR == FNR {
      if ($1 == "routine") routine = $2
      if ($1 == "reads" || $1 == "writes") users[$2] = users[$2] " " routine
      if ($1 == "writes") writes[routine, $2] = 1
      if ($1 == "thread") thread = NF > 2 ? "several" : $2
      if ($1 == "calls") {
        is_alone = thread_of[$2] == "" || thread_of[$2] == thread
        thread_of[$2] = is_alone ? thread : "several"
      }
      next
    }

    $2 == "guards" {
      if (++lock_count > budget) refuse("the plan is over its budget")
      for (i = 3; i <= NF; i++) lock_of[$i] = $1
    }

    /^  r[0-9]+ (read|write) L/ {
      for (i = 2; i < NF; i += 2) {
        held[$1 " " $(i + 1)] = $i
        if (i > 2 && substr($(i - 1), 2) + 0 >= substr($(i + 1), 2) + 0) refuse($1 " is out of order")
      }
    }

    END {
      if (failed) exit 1
      for (variable in users) {
        count = split(users[variable], names, " ")
        lock = lock_of[variable]
        is_shared = 0
        for (i = 1; i <= count; i++) for (j = 1; j <= count; j++) {
          a = names[i]; b = names[j]
          if (!writes[a, variable] || !run_together(a, b)) continue
          is_shared = 1
          if (held[a " " lock] != "write" || held[b " " lock] == "") refuse(a " and " b " can collide")
          needed[a " " lock] = "write"
          if (needed[b " " lock] == "") needed[b " " lock] = "read"
        }
        if (!is_shared && lock != "") refuse(variable " needs no lock")
      }
      for (hold in held) if (held[hold] != needed[hold]) refuse(hold " is more than is needed")
    }' "$1" -
}

for description in simple mixed; do
  "$PROGRAM" $description --budget 16 --trial 300ms > out
  grep -q '^The plan has 16 locks' out
  grep -q 'There were 0 collisions' out
  check_plan $description 16

  # With no budget nothing is lost, and a budget of that many locks gives the same report.
  "$PROGRAM" $description --no-trial > out
  grep -q '^The plan has .* locks, and loses no parallelism' out
  count=$(sed -n 2p out | tr -cd 0-9)
  check_plan $description "$count"
  "$PROGRAM" $description --budget "$count" --no-trial | cmp - out
done

# Prints each variable in a report, with its lock.
guards() {
  tr -d ',' < "$1" | awk '$2 == "guards" { for (i = 3; i <= NF; i++) print $i, $1 }' | sort
}

# 200 more routines use old variables and new ones.
{ cat mixed; awk 'BEGIN {
  srand(4)
  for (r = 2000; r < 2200; r++) {
    print "routine r" r "\nwrites n" int(rand() * 300)
    print "reads n" int(rand() * 300) "\nreads v" int(rand() * 3000)
  }
  for (r = 2000; r < 2200; r++) print "thread u" r "\ncalls r" r, "every 500ms"
}'; } > extended

for budget in '--budget 16' ''; do
  "$PROGRAM" mixed $budget --no-trial > saved
  guards saved > before
  count=$(grep -c ' guards ' saved)

  # Keeping a report with its own description changes nothing.
  "$PROGRAM" mixed --keep saved --no-trial > out
  { sed 's/^What the budget costs/What sharing locks costs/; /cut short/d' saved
    printf '\nWhat to change\n  nothing\n'; } | cmp - out

  # Every variable keeps its lock as the design grows, with room for no new lock, a few or any.
  for limit in "$count" $((count + 4)) 5000; do
    "$PROGRAM" extended --keep saved --budget "$limit" --no-trial > out
    check_plan extended "$limit"
    grep -q ' can collide on ' out
    [ -z "$(guards out | comm -23 before -)" ]
  done
done

# The saved report is tried as a controller's own locking, and nothing collides under it.
"$PROGRAM" mixed --keep saved --compare --trial 300ms > out
grep -q '^  your locks  *[1-9].* 0$' out
