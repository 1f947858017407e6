// How the proofs about the path, the flow, the rules and memory fit together.
part of recovery

// Every store is noted in memory before the first read is settled, since it's pending until then.
spec fn History.is_on_course(self) -> Bool {
  @is_sound() and every step in 0..@visits.size { @pending.has(step) or @memory.has_noted(step) }
}

proof fn step_is_described(history: History, step: Step) {
  spec truth = history.values.truth
  spec state = history.run().state(step)
  claim if history.is_sound() and history.flow.relations.get(step) is some(relation) {
    relation.holds(truth)
      and relation.tracks_memory(truth, state, history.run().state(step + 1))
      and relation.tracks_address(truth, history.program.code[state.position].instruction, state)
  }
}

proof fn flows_track_memory(facts: Facts, code: [Statement]) {
  require flow.are_true(facts.relations, facts.truth, facts.run, code)
  claim facts.are_tracked()
}

pub proof fn no_bit_is_lost(earlier: History, later: History, number: Register, step: Step) {
  require later.keeps(earlier)
  claim if earlier.register(number, step) returns before
      and later.register(number, step) returns after {
    before.covers(after)
  }

  claim if earlier.address(step) is some(before) {
    later.address(step) is some(after) and before.covers(after)
  }
}
