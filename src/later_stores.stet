// A rough outline of the stores from some step on, for `--search`. An unknown pointer has all of
// memory as its candidates, and this lets most of them be judged by the dump alone.
import ./doubts { Reach }
import ./memory { Memory, changes_are_noted }
import ./path { Step }

pub type LaterStores { from: Step, stored_until: [u32], in_doubt: Reach }

pub spec fn LaterStores.all_miss(self, address: u32) -> Bool {
  (@stored_until.get(address) else 0) <= @from and not @in_doubt.has(address)
}

pub fn LaterStores.new(memory: Memory, from: Step) -> LaterStores {
  spec facts = memory.facts
  claim every address: u32 {
    if memory.is_complete() and from <= facts.relations.size and result.all_miss(address) {
      facts.word(address, from) == facts.word(address, facts.relations.size)
    }
  } by {
    changes_are_noted(memory, address, from, facts.relations.size)
  }

  LaterStores {
    from,
    stored_until: memory.accesses.stored_until,
    in_doubt: memory.doubts.reach_from(from),
  }
}

// If this is false, none of them could have touched the address.
pub fn LaterStores.may_touch(self, address: u32) -> Bool {
  claim result == not @all_miss(address)

  @stored_until[address] > @from or @in_doubt.has(address)
}
