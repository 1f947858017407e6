// The stores whose addresses aren't fully known, indexed so that a search skips the stretches of
// the path where none could matter.
import ./bits { Bits, impossible }
import ./path { Step }

// What's known of one such store, or what several have in common.
pub data Doubt { address: Bits, word: Bits }

const no_doubt = Doubt { address: impossible, word: impossible }

pub fn Doubt.could_put(self, word: Bits, address: u32) -> Bool {
  // A store is never cleared of what it really did.
  claim every real: u32 {
    if @address.allows(address) and @word.allows(real) and word.allows(real) { result }
  }

  @address.allows(address) and @word.can_equal(word)
}

// Level 0 has an entry for each step, and each level above it has one for each pair below.
pub type Doubts { levels: List<List<Doubt>> }

pub fn Doubts.new(steps: Size) -> Doubts {
  Doubts {
    levels: List.filled_by(steps.bit_width(), height => List.filled(steps >> height, no_doubt)),
  }
}

pub fn Doubts.of(self, step: Step) -> Doubt { @levels[0][step] }

// Returns whether that changed anything.
pub fn Doubts.set(edit self, step: Step, doubt: Doubt?) -> Bool {
  var at = step, entry = doubt else no_doubt
  if entry == @of(step) { return false }
  for edit level in @levels {
    if level[at] == entry { break }
    level[at] = entry
    sibling = level.get(at ^ 1) else break
    entry = Doubt {
      address: entry.address.either(sibling.address),
      word: entry.word.either(sibling.word),
    }

    at /= 2
  }

  true
}

// Finds the last store in `from..to` that matters. If `matters` is true of a store, it has to be
// true of anything vaguer.
pub fn Doubts.latest(self, from: Step, to: Step, matters: fn(Doubt) -> Bool) -> Step? {
  var height = 0, end = to  // The entries before `end`, at this height, are left to search.
  while (end << height) > from {
    if matters(@levels[height][end - 1]) {
      if height == 0 { return end - 1 }
      height -= 1
      end *= 2
    } else {
      end -= 1
      if end == 0 { break }
      climb = end.trailing_zeros()
      height += climb
      end >>= climb
    }
  }

  none
}
