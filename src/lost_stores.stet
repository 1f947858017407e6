// Looks for an unplaced store that can't have gone anywhere. Such a store is *lost*, and shows that
// the dump is false.
part lost_stores_proofs

import bitset { BitSet }
import ./bits
import ./doubts { Doubt }
import ./flow { Relation }
import ./machine { first_address }
import ./memory { Memory, reads_are_true, step_is_tracked, words_come_from_stores }
import ./path { Step }
import ./values { Values }

spec fn is_lost(memory: Memory, step: Int) -> Bool {
  memory.facts.relations.get(step) is some(:store(_, _))
    and memory.accesses.at(step) is none
    and leaves_no_trace(memory, step)
}

// Whether at every address that the store could have touched, the dump's word conflicts with what
// was stored, and no later store could have touched that address.
spec fn leaves_no_trace(memory: Memory, store: Int) -> Bool {
  memory.doubts.entries().get(store) is some(doubt) and every address: u32 {
    if 0x10 <= address <= 0xffff and doubt.reach.has(address) {
      rules_out(memory, doubt, store, address)
    }
  }
}

spec fn rules_out(memory: Memory, doubt: Doubt, store: Int, address: u32) -> Bool {
  not doubt.word.allows(memory.final.get(address) else 0)
    and every later in store + 1..memory.steps { not could_touch(memory, later, address) }
}

spec fn could_touch(memory: Memory, step: Int, address: u32) -> Bool {
  memory.accesses.is_store_at(step, address)
    or (memory.doubts.entries().get(step) is some(doubt) and doubt.reach.has(address))
}

// Finds the lost store that's nearest the crash. No read may be left to settle.
pub fn find_last(memory: Memory, relations: [Relation], values: Values) -> Step? {
  // These claims assume that the stores really left the dump's memory, so they say nothing of a
  // false dump. That a lost store is always found in one is only tested, in false_dumps.tests.
  spec is_true = memory.is_ready(values) and relations == memory.facts.relations
  claim if is_true and result is some(store) { is_lost(memory, store) }

  // A store that really ran is never lost.
  claim if is_true and (every relation in relations { relation.holds(values.truth) }) {
    result is none
  } by {
    if result is some(store) { real_stores_leave_a_trace(memory, store, values) }
  }

  // No store after the result is lost.
  claim if is_true {
    every step in (result else -1) + 1..memory.steps { not is_lost(memory, step) }
  }

  var touched = BitSet()
  for step, relation in reverse relations {
    invariant if is_true {
      tracks_stores(memory, touched, step)
        and every later in step..memory.steps { not is_lost(memory, later) }
    }

    :store(place, _) = relation else continue
    if memory.accesses.is_store(step) {
      touched.add(values.of(place.address).word() else panic("a placed store has an address"))
    } else if not has_trace(memory, step, edit touched) {
      return step
    }
  }

  none
}

// Whether the store could have gone where the dump fits its word, or where a later store hid it.
// `touched` has the addresses of the later placed stores, and gains each one that's tried here. So
// the stores in doubt are looked up at most once for each address.
fn has_trace(memory: Memory, store: Step, edit touched: BitSet) -> Bool {
  spec is_true =
    memory.doubts.entries().size == memory.steps and tracks_stores(memory, old touched, store + 1)
  claim if is_true { result == not leaves_no_trace(memory, store) }
  claim every address: u32 {
    if (old touched).has(address) {
      touched.has(address)
    } else if touched.has(address) {
      memory.doubts.entries()[store].reach.has(address)
    }
  }

  doubt = memory.doubts.of(store)
  var start: u32 = first_address
  while doubt.reach.first_from(start) is some(address) {
    invariant start >= first_address and every other: u32 {
      touched.has(other)
        == ((old touched).has(other) or (first_address <= other < start and doubt.reach.has(other)))
    }

    invariant if is_true {
      every other: u32 {
        if first_address <= other < start and doubt.reach.has(other) {
          rules_out(memory, doubt, store, other)
        }
      }
    }

    if doubt.word.allows(memory.final[address]) or not touched.add(address) { return true }
    if memory.doubts.latest(address, bits.unknown, store + 1, memory.steps) is not none {
      return true
    }

    start = address + 1
  }

  false
}
