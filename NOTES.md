# Notes

## Open questions about the spec
None.

## Rules that must always hold
1. Every bit that I'm shown as known is what the machine really held.
2. The steps that I'm shown are the ones that the machine really ran, in their order.
3. A store to an unknown address casts doubt on all the memory that it could have touched, and on no
   other memory. "Could have touched" is judged by the known bits of its base, offset and address.
4. Evidence that contradicts the dump is reported with its step, and an honest dump is never
   called a contradiction.
5. A value isn't left blank when undoing an addition, following a copy or learning from a
   comparison would give it. A copy through memory counts once its address is known. Recovery
   doesn't see that a register and its copy are equal, or combine comparisons into a range.
6. I'm never shown a history when the dump's fingerprint isn't that of the program I gave.
7. A store to an unknown address that can't have gone anywhere is always reported, at its own step.
   That's when, at every address that it could have touched, the dump's word conflicts with the
   known bits of what was stored, and no later store could have touched that address.
8. The address that the machine really used is never ruled out, by a search or by `where`. Rules 1
   and 4 hold with a search too.
9. A search never loses a bit that I'm shown without it.
10. When a search ends, `where` at a searched step has nothing to add: every bit on which all its
    candidates agree is already shown.
11. Without `--input`, every answer is as it was before that option, and no slower.
12. A history that I'm shown with `--input` has every bit that I'm shown without it. Rules 1, 2 and 4
    hold with the file that `run` was given, however many branches were dropped.
13. I'm never shown a history from a dump whose checksum doesn't match, and a dump as `run` printed
    it is never called damaged.
14. With `--input`, the program is run again on the file as far as step 0, and recovery starts from
    the registers, memory and unread numbers that this leaves. Only the dump's `dropped` count limits
    that run.

## Other rules
- Step 0 is the oldest branch in the log, or the run's first instruction if none was dropped. The
  last step is the crash.
- Only the first contradiction is reported. Its step is where the evidence met, which needn't be
  where it went wrong.
- Rule 7 is checked once all else has been learned, so any other contradiction comes first. Of
  several such stores, the one nearest the crash is reported.
- A store that didn't crash can't have touched an address below 0x10, whatever its known bits allow.
- A word of the dump that nothing explains is reported at the last step known to use its address,
  or else at the crash.
- `step` refuses a move past either end. After a mistaken command it carries on at a terminal, but
  exits with 2 if its commands come from a file or a pipe.
- `last ADDRESS` stops at every store that could have touched it, even if it wrote somewhere else.
- A search sweeps from the crash backward, then forward, and so on. Of several steps with no
  candidate left, the first that it meets is reported.
- A supposed address also goes if it would leave some store nowhere to have gone (rule 7).
- `--search` and `--last` are independent: a step may be searched and not listed, or the reverse.
- A dump that's cut short, repeats a line that comes once, or gives a word twice is refused.
- A dump's `program` line may come anywhere before `end`, and is read like its other words, so
  decimal or upper-case digits will do. They will in a checksum too.
- A checksum that doesn't match is reported at the `end` line. That comes after the refusals of a dump
  that can't be read, and before the fingerprint is compared.
- If the input doesn't bring the program to step 0, that's a contradiction at step 0. So is an `in`
  with no number left that ran before step 0, and the report gives its line.
- A register that no step writes, and in which the input leaves another word than the dump's, is
  reported at the crash.
- The input is read after the program and the dump have been accepted, and before any contradiction
  is looked for.
