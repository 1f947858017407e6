// The stores whose addresses aren't fully known, indexed so that a lookup skips the stretches of
// the path where none could matter.
part doubts_proofs

import ./arithmetic { Equation }
import ./bits { Bits, impossible }
import ./flow { Place }
import ./machine { memory_size }
import ./path { Step }
import ./sieve { Sieve, page_shift }
import ./trail { Change, Trail }
import ./values { Values }

// Where a store could have gone, or any of several. Stores to different tables have few known bits
// in common, so it's `pages` that lets a lookup skip them.
pub type Reach { base: Bits, offset: Bits, address: Bits, pages: u64 }

const nowhere = Reach { base: impossible, offset: impossible, address: impossible, pages: 0 }

pub fn Reach.new(base: Bits, offset: Bits, address: Bits) -> Reach {
  // It has each address that the known bits could add up to, and no other.
  claim every sum: u32 {
    result.has(sum) == (address.allows(sum) and arithmetic.can_add_up(base, offset, sum))
  }

  Reach { base, offset, address, pages: sieve.digits(base, offset, address, page_shift) }
}

fn has_sum_in(base: Bits, offset: Bits, answer: Bits) -> Bool {
  claim every sum: u32 {
    if answer.allows(sum) and arithmetic.can_add_up(base, offset, sum) { result }
  }

  known = Equation { left: base, right: offset, answer }
  proof sums_have_solutions(known)
  answer.is_possible() and arithmetic.add(known).is_possible()
}

pub fn Reach.of(place: Place, values: Values) -> Reach {
  claim if values.are_true() and place.adds_up(values.truth) {
    result.has(values.truth.of(place.address))
  }

  Reach(values.of(place.base), values.of(place.offset), values.of(place.address))
}

pub fn Reach.has(self, address: u32) -> Bool {
  ((@pages >> sieve.digit(address, page_shift)) & 1) == 1
    and @address.allows(address)
    and arithmetic.can_add_up(@base, @offset, address)
}

// The lowest address in reach, from `start` to the end of memory.
pub fn Reach.first_from(self, start: u32) -> u32? {
  claim if result is some(found) { start <= found < memory_size and @has(found) }
  claim every address: u32 {
    if start <= address < (result else memory_size) { not @has(address) }
  }

  prove every address: u32 {
    if @address.allows(address) { @address.smallest() <= address }
  }

  var at = max(start, @address.smallest())
  while at < memory_size {
    if @has(at) { return at }
    at = @end_of_gap(at) + 1
  }

  none
}

// The last address of the largest aligned block that starts at `start` and is out of reach.
fn Reach.end_of_gap(self, start: u32) -> u32 {
  claim result >= start and every address: u32 {
    if start < address <= result { not @has(address) }
  }

  var free = (start -% 1) & ~start  // The bits that vary within the block.
  while free > 0 and has_sum_in(@base, @offset, @address.both(bits.partly(start, ~free))) {
    invariant (free & (free +% 1)) == 0 and (free & start) == 0

    free >>= 1
  }

  start | free
}

fn Reach.either(self, other: Reach) -> Reach {
  claim result.covers(self) and result.covers(other)

  Reach {
    base: @base.either(other.base),
    offset: @offset.either(other.offset),
    address: @address.either(other.address),
    pages: @pages | other.pages,
  }
}

pub spec fn Reach.covers(self, other: Reach) -> Bool {
  opaque
  every address: u32 {
    if other.has(address) { @has(address) }
  }
}

// What's known of one store in doubt, or what several have in common.
pub data Doubt { reach: Reach, word: Bits }

const no_doubt = Doubt { reach: nowhere, word: impossible }

pub fn Doubt.could_put(self, word: Bits, address: u32) -> Bool {
  // A store is never cleared of what it really did.
  claim every real: u32 {
    if @reach.has(address) and @word.allows(real) and word.allows(real) { result }
  }

  // Nor is it suspected of an address or a word that its known bits rule out.
  spec shared = @word.ones | word.ones
  claim if result {
    @fits(word, address) and @word.allows(shared) and word.allows(shared)
  }

  @word.can_equal(word) and @reach.has(address)
}

pub spec fn Doubt.fits(self, word: Bits, address: u32) -> Bool {
  @reach.has(address) and not @word.conflicts_with(word)
}

// Whether it has a word, if it could have gone anywhere.
pub spec fn Doubt.is_valid(self) -> Bool { @word.is_possible() or self == no_doubt }

// Whether this is at least as vague as the other.
pub spec fn Doubt.covers(self, other: Doubt) -> Bool {
  @reach.covers(other.reach) and @word.covers(other.word)
}

// Level 0 has an entry for each step, and each level above it has one for each pair below.
pub type Doubts { levels: List<List<Doubt>>, sieve: Sieve, trail: Trail<Change<Doubt>> = Trail {} }
  claim @levels.size == 0 or @levels[@levels.size - 1].size == 1
  claim every height in 1..@levels.size { @levels[height].size == @levels[height - 1].size / 2 }
  claim every height in 1..@levels.size {
    every at, entry in @levels[height] { covers_pair(entry, @levels[height - 1], at) }
  }
  claim every doubt in @entries() { doubt.is_valid() }
  claim every change in @trail.changes { change.was.is_valid() }
  claim every step, doubt in @entries() {
    every address: u32 {
      if doubt.reach.has(address) { @sieve.has(step, address) }
    }
  }
  claim every step, doubt in @entries() {
    every word: Bits {
      if not doubt.word.conflicts_with(word) { @sieve.fits(step, word) }
    }
  }

pub spec fn Doubts.entries(self) -> [Doubt] {
  if @levels.size == 0 { [] } else { @levels[0] }
}

// The entries at the mark, if there is one.
pub spec fn Doubts.marked(self) -> [Doubt]? {
  if @trail.is_open { trail.rewound(@entries(), @trail.changes) } else { none }
}

pub fn Doubts.new(steps: Size) -> Doubts {
  claim result.entries().size == steps
  claim every entry in result.entries() { entry == no_doubt }

  Doubts {
    levels: List.filled_by(steps.bit_width(), height => List.filled(steps >> height, no_doubt)),
    sieve: Sieve(steps),
  }
}

pub fn Doubts.of(self, step: Step) -> Doubt {
  claim step < @entries().size and result == @entries()[step]

  @levels[0][step]
}

// Returns whether that changed anything.
pub fn Doubts.set(edit self, step: Step, doubt: Doubt?) -> Bool {
  proved require (doubt else no_doubt).is_valid()
  claim step < (old self).entries().size and @marked() == (old self).marked()
  claim @entries() == (old self).entries().with_item_at(step, doubt else no_doubt)

  var at = step, entry = doubt else no_doubt
  if entry == @of(step) { return false }
  @trail.note(Change { at: step, was: @of(step) })
  @sieve.set(step, entry.reach.base, entry.reach.offset, entry.reach.address, entry.word)
  for height in 0..@levels.size {
    // Only the entry at `at`, on this level, is out of date.
    invariant @levels.size == old @levels.size and at >= 0
    invariant every h in 0..@levels.size { @levels[h].size == (old @levels)[h].size }
    invariant every h in 1..@levels.size {
      every i, above in @levels[h] {
        covers_pair(if h == height and i == at { entry } else { above }, @levels[h - 1], i)
      }
    }

    invariant if height == 0 {
      at == step and entry == (doubt else no_doubt) and @levels[0] == (old @levels)[0]
    } else {
      @levels[0] == (old @levels)[0].with_item_at(step, doubt else no_doubt)
    }

    edit level = @levels[height]
    if level[at] == entry { break }
    level[at] = entry
    prove at ^ 1 == if at % 2 == 0 { at + 1 } else { at - 1 }
    sibling = level.get(at ^ 1) else break
    entry = Doubt {
      reach: entry.reach.either(sibling.reach),
      word: entry.word.either(sibling.word),
    }

    at /= 2
  }

  true
}

pub fn Doubts.mark(edit self) {
  claim @entries() == (old self).entries() and @marked() == @entries()

  @trail.open()
}

// Undoes every `set` since the mark.
pub fn Doubts.take_back(edit self) {
  claim @entries().size == (old self).entries().size
  claim if (old self).marked() is some(marked) { @entries() == marked }

  var changes = @trail.close()
  while changes.pop() is some(change) {
    invariant trail.rewound(@entries(), changes)
      == trail.rewound((old self).entries(), old @trail.changes)

    _ = @set(change.at, change.was)
  }
}

// A reach that covers every entry from `at` on, at this height.
pub fn Doubts.reach_from(self, at: Size, height: Size = 0) -> Reach {
  decreases @levels.size - height
  claim if height < @levels.size {
    every index in at..@levels[height].size { result.covers(@levels[height][index].reach) }
  } by {
    prove every index in at..@levels[height].size {
      result.covers(@levels[height][index].reach)
    } by {
      if at < index < @levels[height].size - 1 {
        prove @levels[height + 1][index / 2].reach.covers(@levels[height][index].reach)
      }
    }
  }

  level = @levels.get(height) else return nowhere
  if at >= level.size { return nowhere }

  // The entries between the two ends come in pairs.
  ends = level[at].reach.either(level[level.size - 1].reach)
  ends.either(@reach_from((at + 1) / 2, height + 1))
}

// Finds the last store in `from..to` that could have put the word at the address.
pub inline fn Doubts.latest(self, address: u32, word: Bits, from: Step, to: Step) -> Step? {
  claim if result is some(step) {
    from <= step < min(to, @entries().size) and @entries()[step].could_put(word, address)
  }

  // No store is missed.
  claim every step, doubt in @entries() {
    if from <= step < to and doubt.could_put(word, address) {
      result is some(found) and step <= found
    }
  }

  @latest_where(address, word, from, to, _ => true)
}

// As `latest`, but the word that was stored has to matter too. If a word matters, so must any
// that's vaguer. `matters` is called once for each entry that's looked at.
pub inline fn Doubts.latest_where(
  self,
  address: u32,
  word: Bits,
  from: Step,
  to: Step,
  matters: fn(Bits) -> Bool,
) -> Step? {
  spec is_monotonic = every vague: Bits {
    every stored: Bits {
      if vague.covers(stored) and stored.can_equal(word) and matters(stored) { matters(vague) }
    }
  }

  claim if result is some(step) {
    from <= step < min(to, @entries().size)
      and @entries()[step].could_put(word, address)
      and matters(@entries()[step].word)
  }

  // No store is missed.
  claim if is_monotonic {
    every step, doubt in @entries() {
      if from <= step < to and doubt.could_put(word, address) and matters(doubt.word) {
        result is some(found) and step <= found
      }
    }
  }

  var height = 0, end = to  // The entries before `end`, at this height, are left to look at.
  while (end << height) > from {
    invariant height >= 0 and end >= 0 and end << height <= to
    invariant if is_monotonic {
      every step, doubt in @entries() {
        if end << height <= step < to and doubt.could_put(word, address) { not matters(doubt.word) }
      }
    }

    // Any store fits an unknown word, and a caller that passes one is spared the test.
    entry = @levels[height][end - 1]
    if matters(entry.word)
        and (word == bits.unknown or entry.word.can_equal(word))
        and entry.reach.has(address)
        and @passes_sieve(address, word, height, end - 1) {
      if height == 0 { return end - 1 }
      height -= 1
      end *= 2
    } else {
      proof entries_cover_their_steps(self, height, end - 1)
      end -= 1
      if end == 0 { break }
      climb = end.trailing_zeros()
      proof climbing_keeps_the_place(end, height)
      height += climb
      end >>= climb
    }
  }

  none
}

fn Doubts.passes_sieve(self, address: u32, word: Bits, height: Size, at: Size) -> Bool {
  claim every step, doubt in @entries() {
    if at << height <= step < (at + 1) << height and doubt.fits(word, address) { result }
  }

  // Lower entries have too few steps to be worth sifting, and higher ones too many.
  height is not 5..=10 or @sieve.passes(address, word, at << height, (at + 1) << height)
}
