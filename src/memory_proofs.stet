// Why a read's sources include the real one.
part of memory

// Whether this allows for a source of that word, which is a store in doubt or else the word that
// was kept.
spec fn Explanation.counts(self, word: Bits, store: Step?) -> Bool {
  not word.is_possible()
    or (@word.covers(word) and (@sources > 1 or (@sources == 1 and @suspect == store)))
}

spec fn Memory.has_counted(
  self,
  found: Explanation,
  address: u32,
  seen: Bits,
  from: Int,
  to: Int,
) -> Bool {
  every store, doubt in @doubts.entries() {
    if from <= store < to and doubt.could_put(seen, address) {
      found.counts(seen.both(doubt.word), store)
    }
  }
}

// This is what lets a search of the doubts skip a stretch of them.
proof fn vaguer_doubts_matter(
  found: Explanation,
  vague: Doubt,
  doubt: Doubt,
  address: u32,
  seen: Bits,
) {
  claim if vague.covers(doubt) and found.would_change(doubt, address, seen) {
    found.would_change(vague, address, seen)
  }

  if not vague.covers(doubt) or not doubt.could_put(seen, address) { return }
  vaguer_doubts_fit(vague, doubt, address, seen)
  unfold vague.word.covers(doubt.word)
  prove if found.word.either(seen.both(vague.word)) == found.word {
    found.word.either(seen.both(doubt.word)) == found.word
  } by bits
}

proof fn vaguer_doubts_fit(vague: Doubt, doubt: Doubt, address: u32, seen: Bits) {
  claim if vague.covers(doubt) and doubt.could_put(seen, address) { vague.could_put(seen, address) }

  prove if doubt.could_put(seen, address) {
    doubt.word.allows(doubt.word.both(seen).ones) and seen.allows(doubt.word.both(seen).ones)
  }
}
