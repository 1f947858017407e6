# Backward From the Crash

`backward` shows a developer what a program did just before it crashed. The program runs on a small
invented machine. A crash leaves a *dump*, which has the final registers and memory and a *log* of
the last few thousand branches, but no earlier values. `backward` works those values out, by undoing
arithmetic, following copies and learning from comparisons. What it can't recover is left blank.

## A first example
examples/meter.asm adds up readings by channel, and has a bug. From the top of the project, these
commands build the tool, run that program until it crashes, and list what led to the crash.

    stet build -o tmp/backward
    tmp/backward run examples/meter.asm --input examples/meter.in --branches 2 > tmp/meter.dump
    tmp/backward history examples/meter.asm tmp/meter.dump --last 14

```
   step  line  instruction               effect
      6    10  store [totals + r1], r3   @0000010_ = ________
      7    11  add r4, r4, 1             r4 = 00000003
      8    12  load r1, [status]         r1 = 00000200 from @00000108
      9    13  store [r1], r4            @00000200 = 00000003
     10    14  jump next
     11     5  in r1                     r1 = 00000008
     12     6  in r2                     r2 = 00011170
     13     7  bltu 8, r1, next          00000008, 00000008: not taken
     14     8  load r3, [totals + r1]    r3 = 00000200 from @00000108
     15     9  add r3, r3, r2            r3 = 00011370
     16    10  store [totals + r1], r3   @00000108 = 00011370
     17    11  add r4, r4, 1             r4 = 00000004
     18    12  load r1, [status]         r1 = 00011370 from @00000108
     19    13  store [r1], r4            crash: bad_address 00011370
```

Each line is a *step*, which is one run of one instruction, and together they make the *history*.
The last step is the crash. *Step 0* is as far back as the log reaches. It's the oldest branch in the
log, or the run's first instruction if the log has dropped no branch.

Values are hexadecimal, `@` marks an address, and `_` is a blank. A digit that's partly known is
spelled as its four bits, as in `0000002[01__]`.

The crash came from a bad pointer at 0x108, which step 16 overwrote because step 11 read channel 8.
That 8 is nowhere in the dump, but nothing else explains how the pointer changed.

Step 6 stored a word at an address that's only partly known. Such a store is *in doubt*. It could
have changed any word that it could reach, so those words keep only the bits that would be the same
either way.

## Commands
- `run PROGRAM [--input FILE] [--branches N] [--max-steps N]` runs a program until it crashes, and
  prints the dump. The input is numbers, separated by white space. It has no comments, so a `;` is
  refused. The log keeps 4,096 branches by default.
- `history PROGRAM DUMP [--input FILE] [--last N] [--search N]` lists the steps.
- `step PROGRAM DUMP [--input FILE] [--search N]` starts at the crash and reads commands: `back [N]`,
  `next [N]`, `goto STEP`, `regs`, `mem ADDR [N]`, `where`, `help` and `quit`. `last r3` or
  `last 0x108` goes back to the last step that may have written there, even if it was a store in
  doubt that really wrote somewhere else. Registers and memory are shown as they were before the
  current step ran.

      printf 'last 0x108\nmem 0x108\nregs\n' | tmp/backward step examples/meter.asm tmp/meter.dump

Evidence that can't all be true is a *contradiction*. It's reported with its step, and no history is
shown:

    backward: contradiction at step 19 (line 13: store [r1], r4): 00000200 + 00000000 isn't a bad address

The exit code is 1 for a contradiction or a `run` with no crash, 2 for input that can't be used, and
3 if output was lost.

## Using the input
If you have the file that `run` was given, pass it to `history` or `step` with `--input`. This is the
same dump as above:

    tmp/backward history examples/meter.asm tmp/meter.dump --input examples/meter.in | head -n 8

```
   step  line  instruction               effect
      0     7  bltu 8, r1, next          00000008, 0000000c: taken
      1     5  in r1                     r1 = 00000003
      2     6  in r2                     r2 = 00000004
      3     7  bltu 8, r1, next          00000008, 00000003: not taken
      4     8  load r3, [totals + r1]    r3 = 00000014 from @00000103
      5     9  add r3, r3, r2            r3 = 00000018
      6    10  store [totals + r1], r3   @00000103 = 00000018
```

Nothing is then left blank, so `--search` has nothing to add. Numbers that are left over are no
mistake. A number that conflicts with the other evidence is a contradiction, and so is an `in` for
which the file has no number left.

That log has dropped two branches, and no dump says how many numbers were read before its step 0. So
the program is first run again on the file, as far as step 0, and recovery starts from the registers,
memory and unread numbers that it has there. Step 1 above read the file's seventh number. If the
program doesn't get to step 0, that's a contradiction at step 0.

## Searching for addresses
Ordinary recovery can't match a load with memory until its whole address is known, so it often stops at
a pointer or an index. `--search N` goes on to try the addresses of the loads and stores among the
last N steps. A search can be slow, so begin with a small N (see [Speed](#speed)). Here a walk has run
off the end of a list:

    tmp/backward run examples/list.asm --input examples/list.in --branches 4 > tmp/list.dump
    tmp/backward history examples/list.asm tmp/list.dump --search 100 --last 9

```
   step  line  instruction               effect
      5     9  load r3, [r2]             r3 = 000186a2 from @00001002
      6    10  beq r3, 5, found          000186a2, 00000005: not taken
      7    11  load r2, [r2 + 1]         r2 = 00001000 from @00001003
      8    12  jump walk
      9     9  load r3, [r2]             r3 = 000186a1 from @00001000
     10    10  beq r3, 5, found          000186a1, 00000005: not taken
     11    11  load r2, [r2 + 1]         r2 = 00000000 from @00001001
     12    12  jump walk
     13     9  load r3, [r2]             crash: bad_address 00000000
```

Without the search, each of those loads is from `@0000____`. A step's *candidates* are the addresses
that its known bits allow, less those that three tests rule out.
1. A load's candidate goes if its word at that step conflicts with what was loaded.
2. A store's goes if the dump's word conflicts with what was stored, and no later store could have
   touched it.
3. If 256 or fewer are left, each is supposed in turn, and goes if ordinary recovery would then find
   a contradiction.

The address, and a loaded value, gain the bits on which the rest agree, and recovery carries those to
every step. That repeats until nothing is gained. A step with no candidate is a contradiction.

In `step`, `where` applies the tests once to the current load or store, searched or not, and changes
nothing. It counts the candidates, and shows the lowest sixteen.

    printf 'goto 9\nwhere\n' | tmp/backward step examples/list.asm tmp/list.dump

## The machine
It has 32-bit registers `r0` to `r15`, and a 32-bit word at each address from 0x10 to 0xffff. They
start at 0, apart from the program's data. Code is kept apart from memory, and an instruction's
*position* is its index, from 0. Running off the end halts.

A line may begin with `label:`, and `;` begins a comment. A and B are registers, numbers or labels.
A label that's alone on its line names the next instruction. It's refused if the next line, skipping
blanks and comments, is a `data` row, since it could be meant for either.

| Line | Meaning |
|-|-|
| `mov R, A` | copy |
| `add R, A, B`, and `sub` `mul` `and` `or` `xor` | these wrap |
| `div R, A, B` and `rem` | unsigned, and may crash with `divide_by_zero` |
| `shl R, A, B` and `shr` | shift in zeros, by the low five bits of B |
| `load R, [A + B]` and `store [A + B], A` | or `[A]` or `[A - NUMBER]`. May crash with `bad_address` |
| `in R` | read a word of input, or halt if there's none |
| `beq A, B, LABEL`, and `bne` `blt` `bge` `bltu` `bgeu` | branch. A final `u` means unsigned |
| `jump LABEL` and `call R, LABEL` | `call` puts the next position in R |
| `ret A` | go to position A, or crash with `bad_jump` |
| `trap` and `halt` | crash with `trap`, or stop |
| `data ADDRESS NUMBER...` | what memory starts with. A label on this line is the address |

## The dump
A dump is text, with these lines.

| Line | Meaning |
|-|-|
| `program FINGERPRINT` | the program that crashed, as in `program 0x285a4ddc` |
| `crash CAUSE at POSITION` | that instruction changed nothing |
| `registers WORD...` | all sixteen |
| `memory ADDRESS WORD...` | any number of rows. Other words are 0 |
| `dropped N` | how many older branches were lost. If none were, the history reaches the run's start |
| `branch FROM TO` | each branch, jump, call or return that was taken, oldest first |
| `end CHECKSUM` | shows that the dump wasn't cut short or damaged |

The fingerprint is the CRC-32, as in gzip, of the program's text once comments and blank lines are
dropped, each line's words are joined by single spaces, and each line ends in a newline. If it isn't
that of the program that they're given, `history` and `step` say that the dump came from a different
program, and exit with 2.

The checksum is worked out in the same way, from all the dump's lines before `end`. If it doesn't
match, `history` and `step` say that the dump is damaged, and exit with 2.

## Limits
### When a history can be wrong
- A dump with no `program` line opens unchecked, and with the wrong program it may show false values.
- A dump with a bare `end` opens unchecked, and if it has lost a line it may show a false history.
  That includes a dump that was cut off just before its checksum.
- The input of another run is accepted if it would leave the same dump, and the history then shows
  that run's values.
- A false dump isn't always noticed. For example, only a search reports a 7 that was loaded from
  somewhere in a table of zeros.

### What stays blank
Without `--input`, a value may stay blank for these reasons, sometimes even though the evidence
settles it.
- Only single bits are tracked, and not ranges or relations such as x = y + 1.
- Without a search, a load learns from memory only once its whole address is known.
- A store in doubt is taken to reach every address that the known bits of its base and its offset
  could add up to. That and `last` go by known bits, and not by a search's candidates.
- A search leaves the bits in which the candidates differ, as when two slots held the same word, or
  nothing is known of what was loaded.
- A search misses what only a supposition would settle, if more than 256 candidates are left, or if
  it would take two suppositions at once.
- A search only supposes addresses. It misses a value that doesn't follow from one, such as an input
  that passed through a ring and was overwritten.

### Speed
Time and memory go by steps, so a long loop costs more for each branch. No command shows any sign of
progress while it works.

| Job | Time |
|-|-|
| A default log of 4,096 branches and 40,000 steps | 0.03 s |
| A log of 900,000 steps | 0.3 s, and about 175 MB |
| The same with `--input` | 0.3 s, and the time to run the part that the log has lost |
| A linked list of 30,000 nodes, wherever they are | 0.4 s |
| Reading one field of 8,192 records while others are written | 0.2 s for 240,000 steps, and 1.2 s for 1,450,000 |
| Reading a 1 from 8,192 addresses, where 0 and 3 may have been stored by turns | 0.7 s for 260,000 steps |
| `mem` for all of memory, after 20,000 such stores | about 0.7 s |
| Searching a default log of a ring of ten slots | 0.1 s for the last 1,000 steps, and 1.3 s for all 57,000 |
| Searching a walk along a list | 0.7 s for 4,095 nodes, and 8 s for 30,000 |
| Searching all of a default log of examples/meter.asm | 26 s |

**With `--input`,** the part of the run that the log has lost takes as long as it does in `run`. Only
the dump's `dropped` count limits that, so leave the option out for a run that's too long to repeat.
In a dump with a bare `end`, a damaged count can look like a hang, since a billion branches take
about 11 s.

**Without a search,** one slow case is known, in which each address that's read is compared with every
store in doubt. The address is just outside a table that isn't aligned, in the same 1,024-word page as
its start or its end, and other tables are written too. With 1,024 such addresses, 300,000 steps take
2 s.

**A search** is slow in these cases too:
- The log is very long and has many stores in doubt, since each supposition that survives ends by
  checking every store. With 100,000 of them in 900,000 steps, `--search 1000` takes 12 s.
- A walk also writes to its nodes, or its nodes each have several pointers to them. Either takes
  about 10 s for 4,095 nodes.
- A supposition has consequences all along the history. It then costs as much as a whole recovery.
- A load could be from anywhere, and so could many later stores that only their words rule out. Each
  such load takes up to half a second of a default log, the further back it is. In a loop that stores
  1 and then 2 through a pointer, the last 100 steps take 0.3 s, the last 1,000 take 4 s, and the
  last 5,000 take 29 s.

## What's proved and what's tested
A dump is *honest* if a run of the machine really left it. src/runs.stet defines such a run.

**Proved,** for every program, input and length of log, when the dump is honest and is given with
its own program:
- Recovery never calls the dump a contradiction (`recovery.recover`).
- The steps that it finds are the ones that ran, in their order, as far back as the log reaches.
- Every bit that it knows of a register, an operand, an address or a word of memory, at any step, is
  what the machine held (`History.register`, `operand`, `address` and `word`).
- `last ADDRESS` never passes a step that changed the word there (`History.last_possible_store`).
- The address that a load or a store really used is always among its candidates.
- All of that still holds after `--search` or `where` (`search.search`, `search.candidates`).
- It holds with `--input` too, if the numbers are the ones that the run was given, however many are
  left over (`recovery.recover`, `replay.to_first_step`).

**Also proved:**
- The emulator behind `run` keeps to that definition, and reads its input in order. The dump that it
  makes at a crash is honest and has its program's fingerprint.
- If a dump has a fingerprint, recovery never starts with a program that has another (src/main.stet).
- For any dump, a search never loses a bit of a register or an address (`recovery.no_bit_is_lost`),
  and `where` leaves them just as they were. The same for the words that `mem` shows is only tested.
- A store to an unknown address casts doubt on just the addresses that fit the known bits of its
  base, its offset and their sum (`Reach.new`, `arithmetic.can_add_up`).
- A read of memory allows for every such store that could have put its word there. If there's none,
  it keeps all that's known of the word (`Sighting.explain`, `Watchers.explain`).
- The rule for addition gives any one of a sum's three words from the other two.

The last three are about single rules. That recovery gives them every bit that it knows, and keeps
all that they find, is only tested.

**Where the proofs stop:**
- They hardly say how much is recovered, or which false dumps are noticed. A store that can't have
  gone anywhere should always be reported, but that's only tested. The claims on
  `lost_stores.find_last` assume that the stores really left the dump's memory, so they don't cover
  such a dump.
- They say nothing of the wrong input.
- They begin with a program, a dump and an input that have been read, and end with the bits that are
  known. Reading and printing text aren't covered.
- They don't rule out a panic, except in the operations' rules, or a command that never ends.
  Elsewhere, indexes, overflow and a few `panic` lines are checked at run time.
- What each operation and comparison computes is only tested. The definition of a run shares that
  with the code (`Operation.apply`, `Comparison.holds`).
- That the emulator halts only when it should, and keeps as many branches as it's asked to, is only
  tested.

**These are only tested,** mostly on random programs, which also use both ends of memory:
- The rules learn enough, and a store's doubt is as narrow as its known bits allow. The
  rules for comparisons, sums, bit operations and shifts are compared with trying every pair of
  words. A plain sweep finds nothing that the worklist missed, and with the whole log and no `in`,
  nothing is blank.
- A contradiction is reported with its step. With any log and input, a false register, word,
  branch outcome or branch target is planted where the step to report is known. With the whole log
  and no `in`, every lie that's tried is caught. A store that can't have gone anywhere is compared
  with trying every sum of its base and its offset.
- With `--input`, nothing is blank, and so no bit that's shown without it is lost. A changed input
  is a contradiction just if the emulator wouldn't make the same dump from it, and one that's cut
  short is reported at the first `in` with no number, or at step 0 if that ran earlier.
- A search rules out just the candidates that it should, it gains just what the rest agree on, and
  `where` then has nothing to add. These are compared with a plain search, which tries
  every candidate on a copy of the history.
- `history` and `step` print what happened, from a dump that `run` printed, and `last` stops exactly
  where it should. These are compared with the emulator.
- Programs, dumps and commands are read as this page says, and mistakes in them are refused.
- An edit to a program changes its fingerprint, and a comment doesn't.
- A dump is refused if a line was lost, added, moved or changed, and isn't if it's as `run` printed
  it, whatever its comments and spacing.

## How it works
The names here are modules in src/.

`path` rebuilds the steps from the log, and `flow` turns them into relations between `values`. A value
is two masks, of its known zeros and known ones (`bits`). `recovery` begins with the dump and with
what's known of step 0 (`start`). With `--input`, `replay` finds that, and each `in` learns its number.
`inference` then applies a step's rule in every direction. When a value changes, just the steps that
mention it (`users`) are queued again, and they're taken in sweeps, backward and forward (`worklist`).

`memory` has one rule, which is for `reads`: a load whose address is known, or a word of the dump. A
read saw what its address last held (`accesses`), or what a store in doubt put there since (`doubts`).
It keeps the bits that all those `sources` agree on, and if only one fits, that source learns from the
read. A read skips the stores to other tables, to other fields and of words that it didn't see
(`sieve`), and waits on just a few of the rest (`watchers`). Last, a store that can't have gone
anywhere is a contradiction (`lost_stores`).

`search` judges most candidates by the dump alone (`later_stores`), and skips those that couldn't
change what the others agree on. It supposes an address by running that same recovery in place, and
then taking back what it changed (`trail`).

A module's lemmas are in the `_proofs` file beside it, and its tests are in its own file or its
`.tests` file. src/commands/ tests the whole program, with a file for each command or rule, and the
scripts in test/ give the built program its largest inputs. NOTES.md has the rules that must always
hold. To check everything, run `stet prove --thorough` and `stet test --thorough --scripts`.
