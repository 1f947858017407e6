// Why a lookup may skip the steps below an entry that doesn't matter.
part of doubts

spec fn covers_pair(entry: Doubt, below: [Doubt], at: Int) -> Bool {
  0 <= at
    and 2 * at + 1 < below.size
    and entry.covers(below[2 * at])
    and entry.covers(below[2 * at + 1])
}

proof fn entries_cover_their_steps(doubts: Doubts, height: Int, at: Int) {
  require 0 <= height < doubts.levels.size, 0 <= at < doubts.levels[height].size
  decreases height
  claim every step, doubt in doubts.entries() {
    if at << height <= step < (at + 1) << height { doubts.levels[height][at].covers(doubt) }
  }

  if height > 0 {
    entries_cover_their_steps(doubts, height - 1, 2 * at)
    entries_cover_their_steps(doubts, height - 1, 2 * at + 1)
  }
}

proof fn sums_have_solutions(known: Equation) {
  claim every sum: u32 {
    if known.answer.allows(sum) and arithmetic.can_add_up(known.left, known.right, sum) {
      arithmetic.add(known).is_possible()
    }
  } by {
    prove every word: u32 {
      if known.left.allows(word) and known.right.allows(sum -% word) {
        arithmetic.add(known).is_possible()
      }
    } by {
      arithmetic.rules_keep_the_truth(known, word, sum -% word, sum)
    }
  }
}

proof fn climbing_keeps_the_place(end: Size, height: Int) {
  require end > 0, height >= 0

  spec climb = end.trailing_zeros()
  claim climb < 63 and (end >> climb) << (height + climb) == end << height

  prove climb < 63 and (end >> climb) << climb == end
  shift_of_sum(climb, height)
}
