# Reviews

## 2027-01-08, at 7b7255e
One bug, of speed. No false bit, panic or false contradiction was seen.

**Tried:**
- About 5,800 random programs, against an emulator written for this review, with logs from no branch
  to the whole run. Each step, register and nearby word was compared, plainly, with `--search` and
  with `--input`, as were `where`'s candidates. Three damaged dumps of each were tried for panics.
- 25 ordinary programs (tables, hashes, stacks, lists, trees, rings, allocators) on 2,000 and 20,000
  inputs, timed with the default log and with the whole one.
- CRLF, a byte-order mark, tabs, Latin-1, files that are cut short, doubled, swapped, linked or piped,
  huge counts, a full disk, and `step` at a terminal.

### Bug: a list whose nodes are scattered takes minutes to recover
This pushes nodes on a linked list, and crashes on a null one. There's no search, and the log reaches
the start of the run.

    printf 'again: in r1\nstore [r1], r2\nmov r2, r1\njump again\n' > nodes.asm
    awk 'BEGIN { for (i = 1; i <= 30000; i++) print 256 + i * 40503 % 65279; print 0 }' > nodes.in
    tmp/main run nodes.asm --input nodes.in --branches 100000 > nodes.dump
    time tmp/main history nodes.asm nodes.dump --last 1

**Right:** a second or so. README.md gives 0.3 s for 900,000 steps, and this is neither of its two slow
cases: no store is ruled out by its word, and there's no table. The same dump takes 0.1 s with
`--input`, and prints the same history. With `--branches 29999`, which drops one branch, it takes
0.1 s and leaves nothing blank. 60,000 nodes in rising order take 0.3 s.

**Seen:** the history is right, but its time grows with the square of the nodes. Nodes in a random
order do the same.

| Nodes | Steps | Time |
|-|-|-|
| 4,000, with the default log | 16,002 | 1.7 s |
| 30,000 | 120,002 | 79 s |
| 60,000 | 240,002 | 370 s, beside other jobs |

### For the owner to decide
Each of these is deliberate or follows from a gap that's already named, but could hurt a user.
1. **Another run's input is believed, if it would leave the same dump.** Run `in r1`, `in r2`,
   `add r1, r1, r2`, `mov r2, 0`, `trap` on `1 4`. With `--input` of `2 3`, `history` shows 2 and 3 as
   known, and exits with 0. Should a dump have a fingerprint of the numbers that were read?
2. **A dump with no `program` line opens with no warning.** Run `in r1`, `add r1, r1, 5`, `trap` on 1,
   delete that line, and change the 5 to 4. `history` says that the input was 2.
3. **A false dump can pass without a search.** Run `in r1`, `and r1, r1, 3`, `load r2, [0x100 + r1]`,
   `mov r1, 0`, `trap` on 2, and change the dump's r2 to 7. `history` shows a 7 loaded from memory
   that's all zeros. `--search 9` reports it.
4. **`;` begins a comment in an input file too,** which README.md doesn't say. The lines `1;9`, `2;9`
   and `3;9` are read as 1, 2 and 3, and aren't refused.
5. **The first known slow case also slows `mem`.** After 20,000 stores of 1 or 6 to unknown places in a
   table of 50,000 words, `history` takes 0.2 s, but `back 2000` and `mem 0x10 65520` take 20 s.
6. **A damaged `dropped` count can stall `--input`, silently.** With a program that keeps looping, a
   count of 1,000,000,000 takes 11 s, and a count may be far larger. NOTES.md asks about this.
7. **Rule 7 is tested, and in effect not proved.** `Memory.lost_store` claims to miss no lost store only
   if `is_ready`, which needs stores that really left the dump's memory. In a scratch copy, the prover
   showed that no store is then lost, if its reach is all mapped. So the claim says nothing of a false
   dump such as one with no trace of `store [0x100 + r1], 7`. Should it be claimed for any dump?
