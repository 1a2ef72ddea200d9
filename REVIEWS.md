# Reviews

## 2027-01-09, a second review, at 7bee27f
**One bug,** in the trial's figures. None was found in the plan, the dangers or what to change.

### Bug: variables that need no lock inflate the trial's waiting
```sh
cat > snapshot.txt <<END
routine snapshot
  writes status
  reads  $(seq -s ' ' -f setting%g 3000)
  takes  50us

thread a b
  calls snapshot every 1ms
END
tmp/main snapshot.txt
```

**The right answer** is the same waiting as without the `reads` line. The settings are never written,
so the plan is `snapshot: write L1` either way, and README.md says that a call "stays busy for its
`takes`" and releases its locks. Each thread then has the lock for 5% of the time, so about 100 of the
2,000 calls should wait. The same calls in C gave 100 to 102, for 3ms in all.

**What it did,** in five runs each on a quiet machine:

| Settings read | Calls that waited | Total wait | Missed calls |
|-|-|-|-|
| none | 86 to 102 | 4ms | 0 |
| 3,000 | 384 to 417 | 44 to 51ms | 0 |
| 20,000 | all but one | 1,120ms | 709 to 965 |

The report gives no warning, and README.md only allows for the operating system's delays. It matters
for a routine that's short and uses many variables. With `takes 5us`, 200 settings already turn
10 waits into 29, while 20 settings make little difference.

### What was tried
This review looked where the first one didn't, and mostly at the trial.
- The trial's figures against arithmetic and against the same calls in C, on 1 to 256 threads.
  The same lists gave like figures as `this plan` and as `your locks`, so going first costs nothing.
- 6,200 short comparisons with lists that can deadlock, on up to 256 threads, many at once or on one
  processor. None crashed or hung.
- One processor, a small stack, pausing or interrupting a trial, and odd or repeated options.
- 1,000 controllers, each edited and planned eight times with its last report as `--keep`. Following
  `What to change` to the letter always left safe lists, and dangers were listed just when they weren't.
- 400 designs of 10 to 60 variables, under budgets of up to 11, and with their routines shuffled.
- Large designs of other shapes: routines that use every variable, 100 variables to a routine, and
  256 threads that each call all 2,000 routines. The slowest plan took 15s.

### For the owner to decide
These are documented, and are numbered on from the first review's four, which are still open.

5. **A near miss of a statement's word is read as a variable, which can lose a write.** Give `w` the
   line `reads mode write phase`, and let `r` read `phase` on another thread. The plan has no locks,
   and the trial has no collisions. The only clues are `write: never written` and `phase: never
   written`. README.md says that only the six exact words are refused. Should `read` and `write`, or
   `Writes`, be refused in a list of variables too?
6. **The order of the routines can change what a budget loses,** even with under 40 variables. For i
   from 0 to 35, let `r{i}` read `v{(i+3)%36}` and `v{6*i%36}` and then write `v{i}`, every 10ms on a
   thread of its own. `--budget 3` loses 39.39%, and 49.38% with the routines listed from 35 down.
   One random design of 30 variables lost 31.01% or 59.13%. As in 3, the report doesn't say that its
   choice was a heuristic.
7. **With very many threads, the trial's waiting can be mostly noise.** Let 256 threads each call a
   routine that writes `x` and takes 10us, every 100ms. The total wait was usually about 6ms. But it
   was 17s to 95s while the virtual machine's host was busy, when the same calls in C waited 1 to
   67ms. README.md says that times vary. Should it say by how much, or the report warn when there
   are far more threads than processors?

## 2027-01-09, at 975df8b
**No bug found.** Four documented gaps could hurt a user, and are listed for the owner to decide.

### What was tried
- About 19,000 random designs of up to 12 routines and 10 variables, against a separate brute-force
  model, with no budget and with each budget that matters. About half had a `--keep` file, and names
  were such as `it`, `guards`, `write` and `L007`. Safety, order, the fewest locks, the least loss,
  its percentage, the dangers, and keeping a report with its own description all agreed.
- `--compare` on a tenth of those with a file, on opposite orders, on rings of 2 to 257 threads, and
  on a long queue. None hung, and `your locks` never collided or deadlocked with no danger listed.
- Odd times, budgets and text: a byte order mark, UTF-16, CR alone, control characters, no threads.
- A file that's empty, cut short, doubled or behind a link, a report piped back in as either file,
  and a full disk.
- Up to 9,000 routines, 50,000 variables and 1,000 copies of the junction. No plan took over 5s.

### For the owner to decide
1. **A blank line in a hand-written `--keep` file drops the lines after it, without a word.** Say
   that `a` and `b` write `x` and `y`, `c` uses nothing, and a thread of its own calls each every 1ms.

   ```
   Locks, in the order that they are taken
     A guards x
     B guards y

   Routines, with the locks to take from left to right
     a: write A, write B
     b: write A, write B

     c: write B, write A
   ```

   This gets no dangers, `nothing` to change, and ordinary figures under `your locks`. Without the
   blank line, `c takes its locks out of order`, and that trial deadlocked in three runs of three.
   README.md says that a section ends at a blank line, but blank lines are free in a description.
   Should a line outside the sections that looks like a routine's list be a mistake?
2. **A slip in the description gets advice to remove a lock that's needed.** Say that `w` writes `x`
   and `r` reads it on another thread, and keep that report. Then misspell the read as `reads X`, or
   leave out `calls w`. No danger is listed, and `What to change` says `retire L1` and `r: was read
   L1; now no locks`. The clues (`X: never written`, or `NOT PLANNED` and `w: not checked`) are on
   other lines. Should `retire` say why, or be held back while a routine that's `not checked` has
   the lock?
3. **A larger budget can give a worse plan,** once over 40 variables need a lock. For i from 0 to 59,
   let `r{i}` write `v{i}` and read `v{(i+2)%60}` and `v{10*i%60}`, every 10ms on a thread of its own.
   `--budget 2` loses 56.44%, and `--budget 3` loses 59.10%, though the first plan would fit. A random
   design with 20,000 variables lost 90.68% with a budget of 7, and 95.00% with 8, of which it used
   7. README.md calls the choice a heuristic, but the report doesn't say when it's one.
4. **A trial treats a rare call as if it came once in every trial.** Let `lamp` read `x` every 1ms,
   and `backup`, which takes 500ms, write it `every 24h`. The trial reports 296 of the 1,000 calls of
   `lamp` missed, just as for `every 1s`. That can outweigh all else in `--compare`. Only NOTES.md
   gives this rule. Should the report say which routines it called more often than they're described?
