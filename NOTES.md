# Notes

## Open questions about the spec
None.

## Rules that must always hold
These hold with `--search` too, and with `--input` if it names the file that `run` was given, however
many branches were dropped.

1. Every bit that I'm shown as known is what the machine really held.
2. The steps that I'm shown are the ones that the machine really ran, in their order.
3. A store to an unknown address casts doubt on all the memory that it could have touched, and on no
   other memory. "Could have touched" is judged by the known bits of its base, offset and address.
4. Evidence that contradicts the dump is reported with its step, and an honest dump is never
   called a contradiction.
5. A value isn't left blank when undoing an addition, following a copy or learning from a
   comparison would give it. A copy through memory counts once its address is known. Recovery
   doesn't see that a register and its copy are equal, or combine comparisons into a range.
6. I'm never shown a history from a dump whose checksum doesn't match, or whose fingerprint isn't that
   of the program I gave. A dump as `run` printed it is never called damaged.
7. A store to an unknown address that can't have gone anywhere is always reported, at its own step.
   That's when, at every address that it could have touched, the dump's word conflicts with the
   known bits of what was stored, and no later store could have touched that address.
8. The address that the machine really used is never ruled out, by a search or by `where`.
9. Neither `--search` nor `--input` loses a bit that I'm shown without it.
10. When a search ends, `where` at a searched step has nothing to add: every bit on which all its
    candidates agree is already shown.
11. With `--input`, the program is run again on the file as far as step 0, and recovery starts from
    the registers, memory and unread numbers that this leaves. Only the dump's `dropped` count limits
    that run.

## Other rules
Contradictions:
- Only the first is reported. Its step is where the evidence met, which needn't be where it went
  wrong.
- Rule 7 is checked once all else has been learned, so any other contradiction comes first. Of
  several such stores, the one nearest the crash is reported.
- A word of the dump that nothing explains is reported at the last step known to use its address,
  or else at the crash.
- A register that no step writes is reported at the crash, if the dump's word isn't the one that it
  had at step 0.
- An `in` that ran before step 0, and for which the input has no number left, is reported at step 0,
  and the report gives its line.
- A search sweeps from the crash backward, then forward, and so on. Of several steps with no
  candidate left, the first that it meets is reported.

Addresses:
- A store that didn't crash can't have touched an address below 0x10, whatever its known bits allow.
- A supposed address is also ruled out if it would leave some store nowhere to have gone (rule 7).

Commands:
- `step` refuses a move past either end. After a mistaken command it carries on at a terminal, but
  exits with 2 if its commands come from a file or a pipe.
- `--search` and `--last` are independent: a step may be searched and not listed, or the reverse.

Files:
- A dump that's cut short, repeats a line that comes once, or gives a word twice is refused.
- A dump's `program` line may come anywhere before `end`. A fingerprint and a checksum are read like
  the dump's other words, so decimal or upper-case digits will do.
- The first problem is reported, in this order: a program that can't be read, a dump that can't be
  read, a checksum that doesn't match (at the `end` line), another program's fingerprint, an input
  that can't be read, and a contradiction.
