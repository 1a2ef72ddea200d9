# Reviews

## 2027-01-09, at 975df8b
**No bug found.** Four documented gaps could hurt a user, and are listed for the owner to decide.

### What was tried
- About 19,000 random designs of up to 12 routines and 10 variables, against a separate brute-force
  model, with no budget and with each budget that matters. About half had a `--keep` file, and names
  were such as `it`, `guards`, `write` and `L007`. Safety, order, the fewest locks, the least loss,
  its percentage, the dangers, and keeping a report with its own description all agreed.
- `--compare` on a tenth of those with a file, on opposite orders, on rings of 2 to 257 threads, and
  on a long queue. None hung, and `your locks` never collided or deadlocked with no danger listed.
- Odd times, budgets and text: a byte order mark, UTF-16, CR alone, control characters, no threads.
- A file that's empty, cut short, doubled or behind a link, a report piped back in as either file,
  and a full disk.
- Up to 9,000 routines, 50,000 variables and 1,000 copies of the junction. No plan took over 5s.

### For the owner to decide
1. **A blank line in a hand-written `--keep` file drops the lines after it, without a word.** Say
   that `a` and `b` write `x` and `y`, `c` uses nothing, and a thread of its own calls each every 1ms.

   ```
   Locks, in the order that they are taken
     A guards x
     B guards y

   Routines, with the locks to take from left to right
     a: write A, write B
     b: write A, write B

     c: write B, write A
   ```

   This gets no dangers, `nothing` to change, and ordinary figures under `your locks`. Without the
   blank line, `c takes its locks out of order`, and that trial deadlocked in three runs of three.
   README.md says that a section ends at a blank line, but blank lines are free in a description.
   Should a line outside the sections that looks like a routine's list be a mistake?
2. **A slip in the description gets advice to remove a lock that's needed.** Say that `w` writes `x`
   and `r` reads it on another thread, and keep that report. Then misspell the read as `reads X`, or
   leave out `calls w`. No danger is listed, and `What to change` says `retire L1` and `r: was read
   L1; now no locks`. The clues (`X: never written`, or `NOT PLANNED` and `w: not checked`) are on
   other lines. Should `retire` say why, or be held back while a routine that's `not checked` has
   the lock?
3. **A larger budget can give a worse plan,** once over 40 variables need a lock. For i from 0 to 59,
   let `r{i}` write `v{i}` and read `v{(i+2)%60}` and `v{10*i%60}`, every 10ms on a thread of its own.
   `--budget 2` loses 56.44%, and `--budget 3` loses 59.10%, though the first plan would fit. A random
   design with 20,000 variables lost 90.68% with a budget of 7, and 95.00% with 8, of which it used
   7. README.md calls the choice a heuristic, but the report doesn't say when it's one.
4. **A trial treats a rare call as if it came once in every trial.** Let `lamp` read `x` every 1ms,
   and `backup`, which takes 500ms, write it `every 24h`. The trial reports 296 of the 1,000 calls of
   `lamp` missed, just as for `every 1s`. That can outweigh all else in `--compare`. Only NOTES.md
   gives this rule. Should the report say which routines it called more often than they're described?
