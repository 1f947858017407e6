// Carries knowledge through memory.
//
// A load or a store is *placed* once its whole address is known. A *read* is a placed load, or a
// word of the dump. There's one rule: a read sees what its address held after the previous placed
// access, or else what one of the unplaced stores since then put there.
part memory_proofs

import ./accesses { Access, Accesses, Placement }
import ./bits { Bits, exactly }
import ./doubts { Doubt, Doubts, Reach }
import ./flow { Relation }
import ./path { Step }
import ./reads { PendingReads, Read }
import ./runs { Run }
import ./sources { Explanation, Sighting }
import ./values { Truth, Value, Values }
import ./watchers { Watchers }

pub type Memory {
  pub readonly steps: Size,
  initial: List<u32>?,  // What it held at step 0, if that's known.
  pub readonly final: List<u32>,
  pub readonly accesses: Accesses,
  pub readonly doubts: Doubts,
  pending_reads: PendingReads,
  watchers: Watchers,
  pub readonly facts: ProofOnly<Facts>,
}

// What really happened, for claims.
pub spec data Facts { run: Run, relations: List<Relation>, truth: Truth }

// Whether all that's noted here is true. Some stores may not have been noted yet.
pub spec fn Memory.is_sound(self) -> Bool { @fits_run() and @facts.agree_with(@accesses.placed) }

// Whether the step, if it's a store, is either placed or else in doubt wherever it could have gone.
pub spec fn Memory.has_noted(self, step: Int) -> Bool {
  @facts.is_noted(step, @accesses.placed, @doubts.entries())
}

// Whether reads can be settled from these values.
pub spec fn Memory.is_ready(self, values: Values) -> Bool {
  @is_complete() and values.are_true() and values.truth == @facts.truth
}

pub spec fn Memory.is_complete(self) -> Bool {
  @is_sound() and every step in 0..@facts.relations.size { @has_noted(step) }
}

// Whether it would be complete if all since the mark were taken back.
pub spec fn Memory.was_ready(self) -> Bool {
  @fits_run()
    and @accesses.marked() is some(placed)
    and @doubts.marked() is some(doubts)
    and @facts.agree_with(placed)
    and every step in 0..@facts.relations.size { @facts.is_noted(step, placed, doubts) }
}

// Nothing could have put there what a read saw.
pub data Unexplained { step: Step, reason: Text }

pub fn Memory.new(
  steps: Size,
  take initial: List<u32>?,
  take final: List<u32>,
  facts: ProofOnly<Facts>,
) -> Memory {
  claim result.facts == facts
  claim if facts.fit(steps, initial, final) { result.is_sound() }

  var pending_reads = PendingReads(steps)
  if initial is some(words) {
    for address, word in words {
      if word != final[address] { pending_reads.add(:in_dump(u32(address))) }
    }
  }

  watchers = Watchers(reads.count(steps))
  Memory {
    steps,
    initial,
    final,
    accesses: Accesses(steps),
    doubts: Doubts(steps),
    pending_reads,
    watchers,
    facts,
  }
}

// Takes note of what's now known of a step, and queues the reads that it affects.
pub fn Memory.update(edit self, step: Step, relation: Relation, values: Values) {
  spec is_true = (old self).is_sound()
    and values.are_true()
    and values.truth == old @facts.truth
    and (old @facts.relations).get(step) == relation
    and relation.holds(values.truth)
  claim @facts == old @facts and if (old self).was_ready() { @was_ready() }
  claim if is_true { @is_sound() and @has_noted(step) }

  claim if is_true {
    every other in 0..@facts.relations.size {
      if (old self).has_noted(other) { @has_noted(other) }
    }
  } by {
    prove every other in 0..@facts.relations.size {
      if other != step and (old self).has_noted(other) { @has_noted(other) }
    }
  }

  (:load(place, word) | :store(place, word)) = relation else return
  address = values.of(place.address)
  if relation is :store(_, _) {
    doubt: Doubt? = if address.is_exact() {
      none
    } else {
      Doubt { reach: Reach.of(place, values), word: values.of(word) }
    }

    if @doubts.set(step, doubt) { @watchers.wake(step, edit @pending_reads) }
  }

  exact = address.word() else return
  @accesses.add(step, Placement { address: exact, word, is_store: relation is :store(_, _) })
  if relation is :load(_, _) { @pending_reads.add(:at_step(u32(step))) }
  match @accesses.first_from(exact, step + 1) {
    none => @pending_reads.add(:in_dump(exact))
    some(next) => @pending_reads.add(:at_step(u32(next.step)))
  }
}

pub fn Memory.settle_oldest_first(edit self) {
  claim @facts == old @facts and if (old self).is_sound() { @is_sound() }

  @pending_reads.go_forward()
}

// No read may be left to settle.
pub fn Memory.mark(edit self) {
  claim @facts == old @facts
  claim if (old self).is_complete() { @is_complete() and @was_ready() }

  @accesses.mark()
  @doubts.mark()
  @watchers.mark()
  @pending_reads.reset()
}

// Forgets all that was noted since the mark. These four are the only fields that change, and just
// two things in them aren't put back: `Accesses.stored_until` and `Watchers.rng`. Neither is
// evidence, as their comments explain.
pub fn Memory.take_back(edit self) {
  claim @facts == old @facts
  claim if (old self).was_ready() { @is_complete() }

  @accesses.take_back()
  @doubts.take_back()
  @watchers.take_back()
  @pending_reads.reset()
}

// Learns from one queued read, or returns false if there's none. Every step whose values have
// changed has to have been through `update`.
pub fn Memory.settle_next(edit self, relations: [Relation], edit values: Values) -> Bool {
  // A real read always has a source, and nothing false is learned from it.
  spec is_true = (old self).is_ready(old values) and relations == old @facts.relations
  claim @facts == old @facts and values.truth == old values.truth
  claim values.extends(old values) and if (old self).was_ready() { @was_ready() }
  claim if is_true { succeeds and @is_ready(values) }

  next = @pending_reads.next()
  if next is none { @watchers.calm() }
  read = next else return false
  match read {
    :in_dump(address) =>
      _ = @settle(read, address, @steps, exactly(@final[address]), relations, edit values)
    :at_step(step) => if relations[step] is :load(place, word) {
      proof if is_true { reads_are_true(self, step) }
      address = values.of(place.address).word() else panic("only placed loads are queued")
      learned = @settle(read, address, step, values.of(word), relations, edit values)
      values.learn_compatible(word, learned)
    }
  }

  true
}

pub fn Memory.last_possible_store(self, address: u32, before: Step) -> Step? {
  spec is_true = @is_complete() and before <= @facts.relations.size
  claim every step in (result else -1) + 1..=before {
    if is_true { @facts.word(address, step) == @facts.word(address, before) }
  } by {
    changes_are_noted(self, address, step, before)
  }

  placed = @accesses.last_store(address, before)
  @doubts.latest(address, bits.unknown, placed else 0, before) else placed
}

// What the address held as the step began. No read may be left to settle. It stops looking once it
// has a bit that conflicts with `wanted`.
pub fn Memory.word(self, address: u32, step: Step, wanted: Bits, values: Values) -> Bits {
  spec is_true = @is_ready(values) and step <= @facts.relations.size
  claim if is_true { result.allows(@facts.word(address, step)) }

  seen = @seen_later(address, step, values)
  if not seen.can_equal(wanted) { return seen }
  previous = @accesses.last_before(address, step)
  found = @sighting(address, previous, step, seen, values).explain(@doubts)
  proof if is_true {
    real_source_is_counted(self, found, address, previous, step, seen, values)
  }

  if found.sources == 0 { panic("a settled read has a source") }
  found.word
}

// What the next read of the address saw, unless a store could have put that there in the meantime.
fn Memory.seen_later(self, address: u32, step: Step, values: Values) -> Bits {
  spec is_true = @is_ready(values) and step <= @facts.relations.size
  claim if is_true { result.allows(@facts.word(address, step)) }

  (read_at, seen) = match @accesses.first_from(address, step) {
    none => (@steps, exactly(@final[address]))
    some(access) if not @accesses.is_store(access.step) => (access.step, values.of(access.word))
    some(_) => return bits.unknown
  }

  overwrite = @doubts.latest(address, seen, step, read_at)
  proof if is_true {
    reads_are_true(self, read_at)
    unplaced_stores_are_in_doubt(self, address, step, read_at, seen, values)
  }

  if overwrite is none { seen } else { bits.unknown }
}

// Returns what the read saw. If it has only one possible source, that source learns from it.
fn Memory.settle(
  edit self,
  read: Read,
  address: u32,
  step: Step,
  seen: Bits,
  relations: [Relation],
  edit values: Values,
) -> Bits {
  spec real = (old @facts).word(address, step)
  spec is_true = (old self).is_ready(old values)
    and relations == old @facts.relations
    and step <= relations.size
    and seen.allows(real)
  claim @facts == old @facts and values.truth == old values.truth
  claim values.extends(old values) and if (old self).was_ready() { @was_ready() }
  claim if is_true { succeeds and @is_ready(values) and result.allows(real) }

  previous = @accesses.last_before(address, step)
  sighting = @sighting(address, previous, step, seen, values)
  found = @watchers.explain(read, sighting, @doubts)
  proof if is_true {
    real_source_is_counted(self, found, address, previous, step, seen, values)
  }

  if found.sources == 0 { fail unexplained(read, sighting, previous) }
  if found.sources > 1 { return found.word }
  if found.suspect is some(store) {
    :store(place, word) = relations[store] else panic("only stores are in doubt")
    values.learn_compatible(place.address, exactly(address))
    values.learn_compatible(word, found.word)
  } else if previous is some(access) {
    values.learn_compatible(access.word, found.word)
  }

  found.word
}

// `previous` is the last placed access to the address before the step.
fn Memory.sighting(
  self,
  address: u32,
  previous: Access?,
  step: Step,
  seen: Bits,
  values: Values,
) -> Sighting {
  // Only the stores since that access can cast doubt on the word.
  claim result.from == (previous?.step else 0) and result.to == step

  held = @held_after(previous, address, values)
  Sighting { address, seen, held, from: previous?.step else 0, to: step }
}

fn Memory.held_after(self, previous: Access?, address: u32, values: Values) -> Bits {
  if previous is some(access) { return values.of(access.word) }
  if @initial is some(words) { exactly(words[address]) } else { bits.unknown }
}

// A word of the dump has no step of its own, so it's reported at the last step to use it.
fn unexplained(read: Read, sighting: Sighting, previous: Access?) -> Unexplained {
  Sighting { address, seen, held, to, .. } = sighting
  (step, evidence) = match read {
    :in_dump(_) => (previous?.step else (to - 1), "the dump has {seen} at")
    :at_step(_) => (to, "this read {seen} from")
  }

  moment = if previous is some(access) { "after step {access.step}" } else { "at the start" }
  Unexplained {
    step,
    reason: "{evidence} 0x{address.hex(4)}, which held {held} {moment}, and no store since fits",
  }
}
