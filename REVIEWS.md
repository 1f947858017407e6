# Reviews
Both bugs below have since been fixed, as have points 4, 5 and 8. README.md gives the other points as
limits.

## 2027-01-08, at 7b7255e
One bug, of speed. No false bit, panic or false contradiction was seen.

**Tried:**
- About 5,800 random programs, against an emulator written for this review, with logs from no branch
  to the whole run. Each step, register and nearby word was compared, plainly, with `--search` and
  with `--input`, as were `where`'s candidates. Three damaged dumps of each were tried for panics.
- 25 ordinary programs (tables, hashes, stacks, lists, trees, rings, allocators) on 2,000 and 20,000
  inputs, timed with the default log and with the whole one.
- CRLF, a byte-order mark, tabs, Latin-1, files that are cut short, doubled, swapped, linked or piped,
  huge counts, a full disk, and `step` at a terminal.

### Bug: a list whose nodes are scattered takes minutes to recover
This pushes nodes on a linked list, and crashes on a null one. There's no search, and the log reaches
the start of the run.

    printf 'again: in r1\nstore [r1], r2\nmov r2, r1\njump again\n' > nodes.asm
    awk 'BEGIN { for (i = 1; i <= 30000; i++) print 256 + i * 40503 % 65279; print 0 }' > nodes.in
    tmp/main run nodes.asm --input nodes.in --branches 100000 > nodes.dump
    time tmp/main history nodes.asm nodes.dump --last 1

**Right:** a second or so. README.md gives 0.3 s for 900,000 steps, and this is neither of its two slow
cases: no store is ruled out by its word, and there's no table. The same dump takes 0.1 s with
`--input`, and prints the same history. With `--branches 29999`, which drops one branch, it takes
0.1 s and leaves nothing blank. 60,000 nodes in rising order take 0.3 s.

**Seen:** the history is right, but its time grows with the square of the nodes. Nodes in a random
order do the same.

| Nodes | Steps | Time |
|-|-|-|
| 4,000, with the default log | 16,002 | 1.7 s |
| 30,000 | 120,002 | 79 s |
| 60,000 | 240,002 | 370 s, beside other jobs |

### For the owner to decide
Each of these is deliberate or follows from a gap that's already named, but could hurt a user.
1. **Another run's input is believed, if it would leave the same dump.** Run `in r1`, `in r2`,
   `add r1, r1, r2`, `mov r2, 0`, `trap` on `1 4`. With `--input` of `2 3`, `history` shows 2 and 3 as
   known, and exits with 0. Should a dump have a fingerprint of the numbers that were read?
2. **A dump with no `program` line opens with no warning.** Run `in r1`, `add r1, r1, 5`, `trap` on 1,
   delete that line, and change the 5 to 4. `history` says that the input was 2.
3. **A false dump can pass without a search.** Run `in r1`, `and r1, r1, 3`, `load r2, [0x100 + r1]`,
   `mov r1, 0`, `trap` on 2, and change the dump's r2 to 7. `history` shows a 7 loaded from memory
   that's all zeros. `--search 9` reports it.
4. **`;` begins a comment in an input file too,** which README.md doesn't say. The lines `1;9`, `2;9`
   and `3;9` are read as 1, 2 and 3, and aren't refused.
5. **The first known slow case also slows `mem`.** After 20,000 stores of 1 or 6 to unknown places in a
   table of 50,000 words, `history` takes 0.2 s, but `back 2000` and `mem 0x10 65520` take 20 s.
6. **A damaged `dropped` count can stall `--input`, silently.** With a program that keeps looping, a
   count of 1,000,000,000 takes 11 s, and a count may be far larger. NOTES.md asks about this.
7. **Rule 7 is tested, and in effect not proved.** `Memory.lost_store` claims to miss no lost store only
   if `is_ready`, which needs stores that really left the dump's memory. In a scratch copy, the prover
   showed that no store is then lost, if its reach is all mapped. So the claim says nothing of a false
   dump such as one with no trace of `store [0x100 + r1], 7`. Should it be claimed for any dump?

## 2027-01-08, a second review, at 4b4c759
One new bug, of speed. No wrong answer or panic was seen. The code is as it was for the review above,
so that one's bug is still open.

**Tried,** mostly where that review didn't look:
- Whether enough is recovered. On 6,000 random programs, plainly, with `--search` and with `--input`,
  a checker written for this review found no bit that a copy, a sum, a difference, a comparison or
  an address would add (rule 5). A word changed only at a store that could reach it (rule 3), and
  `last ADDRESS` stopped at just those stores. Neither option lost a bit, even in `mem` (rules 9 and
  12), and `where` had nothing to add after a search, when it listed all its candidates (rule 10).
- The same on three dumps of each with one bit flipped. With `--input`, all 18,000 were reported.
- The time that a search takes, on 40 ordinary programs (sorts, heaps, hash tables, recursion, state
  machines, checksums), and on about 6,000 random loops of 8,000 rounds.
- Odd operands, labels, counts and options, `-` as a file, a program of 400,000 lines, a loop of 1,000
  instructions (4 million steps, 1 s and 700 MB), and a dump that's emptied while `step` has it open.

### Bug: a short search of a default log takes minutes
There are twenty jobs, each with a tag. The input points to them, and each is marked busy (1) and
then done (2). The last pointer is bad. The history has 24,569 steps.

    awk 'BEGIN { for (i = 1; i <= 20; i++) print "data", i * 3001, "0xcafe" }' > jobs.asm
    printf 'again: in r1\nload r2, [r1]\nbne r2, 0xcafe, bad\n' >> jobs.asm
    printf 'store [r1 + 1], 1\nstore [r1 + 1], 2\njump again\nbad: trap\n' >> jobs.asm
    awk 'BEGIN { for (i = 0; i < 5000; i++) print (i % 20 + 1) * 3001; print 99 }' > jobs.in
    tmp/main run jobs.asm --input jobs.in > jobs.dump
    time tmp/main history jobs.asm jobs.dump --search 100 --last 1
    time (printf 'back 8\nwhere\n' | tmp/main step jobs.asm jobs.dump)

**Right:** under a second. It takes that if "done" is 3 in place of 2, and README.md gives 0.1 s for
1,000 steps of a default log. It's none of README.md's three slow searches: the log isn't very long,
there's no walk, and the suppositions are the same as with a 3. It does resemble the first
slow case "without a search", but that's given as 4.5 s for ten times the steps, and here plain
`history` takes 0.01 s.

**Seen:** the answer is true, but each load that's searched takes about 10 s, with nothing printed.
So beginning with a small N, as README.md advises, hardly helps.

| Command | "Done" is 2 | "Done" is 3 |
|-|-|-|
| `where`, at one load | 10 s | 0.02 s |
| `--search 10` | 9 s | 0.01 s |
| `--search 100` | 142 s | 0.13 s |
| `--search 1000` | not run, and about 25 minutes at that rate | 0.9 s |

One more input for whoever mends the first review's bug: a doubly linked list, made by `in r1`,
`store [r2], r1`, `store [r1 + 1], r2`, `mov r2, r1`. With 16,000 scattered nodes and the whole log,
plain `history` takes 27 s.

### For the owner to decide
These follow on from the seven above.

8. **A dump that has lost a line from its middle can show a false history, and exit with 0.** `end`
   only guards its tail. Run `in r1`, `beq r1, 5, skip`, `mov r2, 1`, `skip: mov r1, 0`, `mov r2, 0`,
   `trap` on 5, and delete the `branch` line. `history` shows the branch as not taken, and a step
   that never ran. Likewise, if branches were dropped, a lost `memory` row is read as known zeros.
   Should `end` carry a checksum of the dump?
9. **Searching all of a default log takes 26 s on examples/meter.asm,** after 6,000 readings, where
   README.md's ring takes 1.3 s. The time is linear, at about 0.7 ms a step, but there's no sign of
   progress.
