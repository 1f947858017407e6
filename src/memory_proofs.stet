// Why a read's sources include the real one.
part of memory

pub spec fn Facts.word(self, address: Int, step: Int) -> u32 { @run.state(step).word(address) }

// Whether the run has these relations and this many steps, and starts and ends with this memory.
pub spec fn Facts.fit(self, steps: Int, initial: List<u32>?, final: [u32]) -> Bool {
  @are_tracked()
    and steps == @relations.size
    and final == @run.state(steps).memory
    and if initial is some(words) { words == @run.state(0).memory }
}

pub spec fn Facts.are_tracked(self) -> Bool {
  opaque
  every step, relation in @relations {
    relation.tracks_memory(@truth, @run.state(step), @run.state(step + 1))
  }
}

// Where the step really loaded or stored, if it did.
spec fn Facts.placement(self, step: Int) -> Placement? {
  match @relations.get(step) {
    some(:load(place, word)) => Placement {
      address: @truth.of(place.address),
      word,
      is_store: false,
    }
    some(:store(place, word)) => Placement {
      address: @truth.of(place.address),
      word,
      is_store: true,
    }
    else => none
  }
}

// Whether these accesses are placed where they really were.
spec fn Facts.agree_with(self, placed: [Placement?]) -> Bool {
  placed.size == @relations.size
    and every step, entry in placed { entry is none or entry == @placement(step) }
}

pub spec fn Facts.is_noted(self, step: Int, placed: [Placement?], doubts: [Doubt]) -> Bool {
  opaque
  some(:store(place, word)) = @relations.get(step) else return true
  (step < placed.size and placed[step] is not none)
    or (doubts.get(step) is some(doubt)
      and doubt.reach.has(@truth.of(place.address))
      and doubt.word.allows(@truth.of(word)))
}

// The word that the step stored at the address, if it did.
pub spec fn Facts.stored(self, address: Int, step: Int) -> u32? {
  some(:store(place, word)) = @relations.get(step) else return none
  if @truth.of(place.address) == address { @truth.of(word) } else { none }
}

// The last step in `from..to` that really stored to the address.
pub spec fn Facts.last_store(self, address: Int, from: Int, to: Int) -> Int? {
  decreases to - from
  claim if result is some(step) { from <= step < to and @stored(address, step) is not none }

  if to <= from { return none }
  if @stored(address, to - 1) is none { @last_store(address, from, to - 1) } else { to - 1 }
}

pub proof fn words_come_from_stores(facts: Facts, address: u32, from: Int, to: Int) {
  require facts.are_tracked(), 0 <= from <= to <= facts.relations.size
  decreases to - from
  claim match facts.last_store(address, from, to) {
    some(store) => facts.stored(address, store) == facts.word(address, to)
    none => facts.word(address, from) == facts.word(address, to)
  }

  if from == to { return }
  words_come_from_stores(facts, address, from, to - 1)
}

pub proof fn step_is_tracked(facts: Facts, step: Int) {
  require facts.are_tracked(), 0 <= step < facts.relations.size
  claim facts.relations[step].tracks_memory(
    facts.truth,
    facts.run.state(step),
    facts.run.state(step + 1),
  )
}

spec fn Memory.fits_run(self) -> Bool {
  @facts.fit(@steps, @initial, @final) and @doubts.entries().size == @steps
}

// A word only changes at a store that's placed there, or that's in doubt and reaches it.
pub proof fn changes_are_noted(memory: Memory, address: u32, from: Int, to: Int) {
  spec facts = memory.facts
  spec is_true = memory.is_complete() and 0 <= from <= to <= facts.relations.size
  claim if is_true {
    match facts.last_store(address, from, to) {
      some(store) => memory.accesses.is_store_at(store, address)
        or (memory.doubts.entries().get(store) is some(doubt) and doubt.reach.has(address))
      none => facts.word(address, from) == facts.word(address, to)
    }
  }

  if not is_true { return }
  words_come_from_stores(facts, address, from, to)
  if facts.last_store(address, from, to) is some(store) {
    unfold facts.is_noted(store, memory.accesses.placed, memory.doubts.entries())
  }
}

// A load, or a word of the dump, shows what its address really held.
pub proof fn reads_are_true(memory: Memory, step: Int) {
  require memory.is_sound()

  spec facts = memory.facts
  claim memory.fits_run()
  claim if facts.relations.get(step) is some(:load(place, word)) {
    facts.truth.of(word) == facts.word(facts.truth.of(place.address), step)
  }
}

// Between placed accesses, an address keeps its word unless a store that's in doubt changes it.
proof fn unplaced_stores_are_in_doubt(
  memory: Memory,
  address: u32,
  from: Int,
  to: Int,
  seen: Bits,
  values: Values,
) {
  spec facts = memory.facts
  spec real = facts.word(address, to)

  require memory.is_ready(values), 0 <= from <= to <= memory.facts.relations.size
  require memory.accesses.has_none(address, from, to), seen.allows(real)

  claim match facts.last_store(address, from, to) {
    some(store) => facts.stored(address, store) == real
      and memory.doubts.entries().get(store) is some(doubt)
      and doubt.could_put(seen, address)
      and doubt.word.allows(real)
    none => facts.word(address, from) == real
  }

  words_come_from_stores(facts, address, from, to)
  if facts.last_store(address, from, to) is some(store) {
    unfold facts.is_noted(store, memory.accesses.placed, memory.doubts.entries())
  }
}

// So an explanation allows the real word, and if it has only one source, that's the real one.
proof fn real_source_is_counted(
  memory: Memory,
  found: Explanation,
  address: u32,
  previous: Access?,
  step: Step,
  seen: Bits,
  values: Values,
) {
  spec facts = memory.facts
  spec real = facts.word(address, step)

  require memory.is_ready(values), step <= facts.relations.size, seen.allows(real)
  require memory.accesses.is_last_before(previous, address, step)
  require found.explains(memory.sighting(address, previous, step, seen, values), memory.doubts)

  claim found.sources > 0 and found.word.allows(real)
  claim if found.sources == 1 {
    match found.suspect {
      some(store) => facts.stored(address, store) == real
      none => if previous is some(access) { facts.truth.of(access.word) == real }
    }
  }

  reads_are_true(memory, step)
  from = if previous is some(access) { access.step + 1 } else { 0 }
  if from > 0 { step_is_tracked(facts, from - 1) }
  unplaced_stores_are_in_doubt(memory, address, from, step, seen, values)
}
