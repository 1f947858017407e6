// Explains how a word came to be at an address. Its *sources* are the word that the address last
// held, and the stores in doubt since then, so far as they fit what was seen.
import ./bits { Bits }
import ./doubts { Doubts }
import ./path { Step }

// The address held `seen` as step `to` began. It held `held` at step `from`, and no placed access
// comes between the two.
pub data Sighting { address: u32, seen: Bits, held: Bits, from: Step, to: Step }

// `word` has the bits that all the sources agree on, and `suspect` is a store that's among them.
// `sources` is exact up to 2.
pub data Explanation { word: Bits, sources: Size, suspect: Step? = none }

// Whether every store that could have put the word there casts doubt on it, and no other store
// does.
pub spec fn Explanation.explains(self, sighting: Sighting, doubts: Doubts) -> Bool {
  kept = sighting.seen.both(sighting.held)
  @counts(kept, none)
    and @counts_stores(sighting, doubts, sighting.from, sighting.to)
    and if sighting.has_no_store(doubts, sighting.from, sighting.to) { @word == kept }
}

// Whether this allows for a source of that word, which is a store in doubt or else the word that
// was kept.
pub spec fn Explanation.counts(self, word: Bits, store: Step?) -> Bool {
  not word.is_possible()
    or (@word.covers(word) and (@sources > 1 or (@sources == 1 and @suspect == store)))
}

pub spec fn Explanation.counts_stores(
  self,
  sighting: Sighting,
  doubts: Doubts,
  from: Int,
  to: Int,
) -> Bool {
  every store, doubt in doubts.entries() {
    if from <= store < to and doubt.could_put(sighting.seen, sighting.address) {
      @counts(sighting.seen.both(doubt.word), store)
    }
  }
}

pub spec fn Explanation.keeps(self, earlier: Explanation) -> Bool {
  @word.covers(earlier.word) and (@sources > earlier.sources or self == earlier)
}

pub spec fn Sighting.has_no_store(self, doubts: Doubts, from: Int, to: Int) -> Bool {
  every store, doubt in doubts.entries() {
    not (from <= store < to and doubt.could_put(@seen, @address))
  }
}

pub fn Sighting.explain(self, doubts: Doubts) -> Explanation {
  claim result.explains(self, doubts)

  @add_stores(@without_stores(), doubts, @from, @to, _ => {})
}

// The explanation if no store had touched the address.
pub fn Sighting.without_stores(self) -> Explanation {
  kept = @seen.both(@held)
  Explanation { word: kept, sources: Int(kept.is_possible()) }
}

// Counts the stores in `from..to` among the sources, from the last one back. Only those that are
// passed to `on_counted` shape the result, so learning more about any other can't improve it.
pub fn Sighting.add_stores(
  self,
  before: Explanation,
  doubts: Doubts,
  from: Step,
  to: Step,
  on_counted: fn(Step),
) -> Explanation {
  claim result.keeps(before) and result.counts_stores(self, doubts, from, to)
  claim if @has_no_store(doubts, from, to) { result == before }

  var found = before, end = to
  loop {
    invariant end <= to and found.keeps(before) and found.counts_stores(self, doubts, end, to)

    prove every vague: Bits {
      every stored: Bits {
        if vague.covers(stored) and stored.can_equal(@seen) and found.would_change(stored, @seen) {
          found.would_change(vague, @seen)
        }
      }
    } by {
      vaguer_words_matter(found, vague, stored, @seen)
    }

    store = doubts.latest_where(@address, @seen, from, end, stored => {
      found.would_change(stored, @seen)
    }) else return found

    on_counted(store)
    word = found.word.either(@seen.both(doubts.of(store).word))
    found = Explanation { word, sources: found.sources + 1, suspect: store }
    end = store
  }
}

// Once there are two sources, another only matters if it makes the word vaguer.
fn Explanation.would_change(self, stored: Bits, seen: Bits) -> Bool {
  @sources < 2 or @word.either(seen.both(stored)) != @word
}

// This is what lets a lookup skip a stretch of the doubts.
proof fn vaguer_words_matter(found: Explanation, vague: Bits, stored: Bits, seen: Bits) {
  claim if vague.covers(stored) and stored.can_equal(seen) and found.would_change(stored, seen) {
    found.would_change(vague, seen)
  }

  if not vague.covers(stored) or not stored.can_equal(seen) { return }
  prove if found.word.either(seen.both(vague)) == found.word {
    found.word.either(seen.both(stored)) == found.word
  } by bits
}
