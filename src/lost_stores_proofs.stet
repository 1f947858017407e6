// Why a store that really ran is never lost.
part of lost_stores

// Whether the set has the address of each placed store from this step on, and only addresses that a
// store from this step on could have touched.
spec fn tracks_stores(memory: Memory, touched: BitSet, from: Int) -> Bool {
  every address: u32 {
    if touched.has(address) {
      any step in from..memory.steps { could_touch(memory, step, address) }
    } else {
      every step in from..memory.steps { not memory.accesses.is_store_at(step, address) }
    }
  }
}

// A real store's word is still in the dump, unless a later store went to the same address.
proof fn real_stores_leave_a_trace(memory: Memory, store: Int, values: Values) {
  require memory.is_ready(values)
  require every relation in memory.facts.relations { relation.holds(values.truth) }
  claim not is_lost(memory, store)

  facts = memory.facts
  some(:store(place, _)) = facts.relations.get(store) else return
  address = facts.truth.of(place.address)
  reads_are_true(memory, store)
  step_is_tracked(facts, store)
  unfold facts.is_noted(store, memory.accesses.placed, memory.doubts.entries())
  words_come_from_stores(facts, address, store + 1, memory.steps)
  if facts.last_store(address, store + 1, memory.steps) is some(later) {
    unfold facts.is_noted(later, memory.accesses.placed, memory.doubts.entries())
    prove could_touch(memory, later, address)
  }
}
