#!/bin/sh
# Plans and tries 2,000 routines on 16 threads, and checks the printed plan against the description.
set -eu

awk 'BEGIN {
  srand(1)
  for (r = 0; r < 2000; r++) {
    print "routine r" r
    for (k = 0; k < 8; k++) print (rand() < 0.3 ? "writes" : "reads"), "v" int(rand() * 3000)
  }
  for (t = 0; t < 16; t++) {
    print "thread t" t
    for (r = t; r < 2000; r += 16) print "calls r" r, "every", (100 + int(rand() * 900)) "ms"
  }
}' > large

"$PROGRAM" large --budget 16 --trial 300ms > out
grep -q '^The plan has 16 locks' out
grep -q 'There were 0 collisions' out

tr -d ',:' < out | awk '
  function refuse(why) { print why; failed = 1; exit 1 }

  FILENAME == "large" {
    if ($1 == "routine") routine = $2
    if ($1 == "reads" || $1 == "writes") users[$2] = users[$2] " " routine
    if ($1 == "writes") writes[routine, $2] = 1
    if ($1 == "thread") thread = $2
    if ($1 == "calls") thread_of[$2] = thread
    next
  }

  $2 == "guards" { for (i = 3; i <= NF; i++) lock_of[$i] = $1 }

  /^  r[0-9]+ (read|write) L/ {
    for (i = 2; i < NF; i += 2) {
      held[$1, $(i + 1)] = $i
      if (i > 2 && substr($(i - 1), 2) + 0 >= substr($(i + 1), 2) + 0) refuse($1 " is out of order")
    }
  }

  END {
    if (failed) exit 1
    for (variable in users) {
      count = split(users[variable], names, " ")
      lock = lock_of[variable]
      is_shared = 0
      for (i = 1; i <= count; i++) for (j = 1; j <= count; j++) {
        a = names[i]; b = names[j]
        if (!writes[a, variable] || thread_of[a] == thread_of[b]) continue
        is_shared = 1
        if (held[a, lock] != "write" || held[b, lock] == "") refuse(a " and " b " can collide")
      }
      if (!is_shared && lock != "") refuse(variable " needs no lock")
    }
  }' large -
