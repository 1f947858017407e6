# Notes

## Open questions about the spec
- The spec leaves the machine to be invented. It has sixteen 32-bit registers and 65,536 words of
  memory, and its log keeps only the branches that were taken, as a processor's does.
- The spec doesn't say whether a history is still shown after a contradiction. It isn't, since
  nothing says which piece of evidence is the false one, and so no bit could be trusted.

## Rules that must always hold
1. Every bit that I'm shown as known is what the machine really held.
2. The steps that I'm shown are the ones that the machine really ran, in their order.
3. A store to an unknown address casts doubt on all the memory that it could have touched, and on no
   other memory.
4. Evidence that contradicts the dump is reported with its step, and an honest dump is never
   called a contradiction.
5. A value isn't left blank when undoing an addition, following a copy or learning from a
   comparison would give it.

## Other rules
