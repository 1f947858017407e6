// The loads and stores that are *placed*, which means that their whole addresses are known. They're
// indexed by address, and then by step.
import bitset { BitSet }
import sorted { SortedMap }
import ./machine { memory_size }
import ./path { Step }
import ./trail { Trail }
import ./values { Value }

// A step that used an address, and the word that it loaded or stored.
pub data Access { step: Step, word: Value }

// All that the index has of one step.
pub data Placement { address: u32, word: Value, is_store: Bool }

// An address and a step, packed in one number so that keys are quick to compare.
type Key = u64

fn key_of(address: u32, step: Step) -> Key {
  claim step < 1 << 32 and result == (address << 32) + step

  (u64(address) << 32) | u64(u32(step))
}

fn address_of(key: Key) -> u32 { u32(key / (1 << 32)) }
fn step_of(key: Key) -> Step { Step(key % (1 << 32)) }

pub type Accesses {
  step_count: Size,
  words: SortedMap<Key, Value> = SortedMap(),
  loads: BitSet = BitSet(),
  stores: BitSet = BitSet(),

  // For each address, a step that all its stores come before. `take_back` leaves this as it is,
  // which is safe because it's only a bound. If it's too high, a search just has to look at the
  // stores themselves, where the dump alone would have done.
  pub readonly stored_until: List<u32> = List.filled(memory_size, u32(0)),

  trail: Trail<Key> = Trail {},

  // The claims below say that the other fields all agree with these, which have an entry for each
  // step.
  pub readonly placed: ProofOnly<List<Placement?>>,
  placed_at_mark: ProofOnly<List<Placement?>>,
}
  claim @words.is_valid() and @placed.size == @step_count and @placed_at_mark.size == @step_count
  claim every entry in @words.entries() {
    @at(step_of(entry.key)) is some(placed)
      and placed.address == address_of(entry.key)
      and placed.word == entry.value
  }
  claim every step: Int {
    if @at(step) is some(placed) {
      step < 1 << 32
        and @words.has(u64((placed.address << 32) + step))
        and if placed.is_store { step < (@stored_until.get(placed.address) else 0) }
    }
  }
  claim every step: Int {
    @loads.has(step) == (@at(step)?.is_store == false)
      and @stores.has(step) == (@at(step)?.is_store == true)
  }
  claim every key in @trail.changes { @is_at(step_of(key), address_of(key)) }
  claim if @trail.is_open {
    every step, was in @placed_at_mark {
      was == if has_step(@trail.changes, step) { none } else { @at(step) }
    }
  }

pub spec fn Accesses.at(self, step: Int) -> Placement? {
  if 0 <= step < @placed.size { @placed[step] } else { none }
}

pub spec fn Accesses.is_at(self, step: Int, address: u32) -> Bool { @at(step)?.address == address }

pub spec fn Accesses.is_store_at(self, step: Int, address: u32) -> Bool {
  @at(step) is some(placed) and placed.is_store and placed.address == address
}

pub spec fn Accesses.has_none(self, address: u32, from: Int, to: Int) -> Bool {
  every step in from..to { not @is_at(step, address) }
}

pub spec fn Accesses.is_last_before(self, found: Access?, address: u32, before: Int) -> Bool {
  match found {
    some(access) => access.step < before
      and @lists(access, address)
      and @has_none(address, access.step + 1, before)
    none => @has_none(address, 0, before)
  }
}

pub spec fn Accesses.lists(self, access: Access, address: u32) -> Bool {
  @at(access.step) is some(placed) and placed.address == address and placed.word == access.word
}

// What was placed at the mark, if there is one.
pub spec fn Accesses.marked(self) -> [Placement?]? {
  if @trail.is_open { @placed_at_mark } else { none }
}

spec fn has_step(keys: [Key], step: Int) -> Bool {
  any key in keys { step_of(key) == step }
}

pub fn Accesses.new(step_count: Size) -> Accesses {
  claim result.placed.size == step_count and every step: Int { result.at(step) is none }

  nothing: ProofOnly<List<Placement?>> = proof_only(range_list(0, step_count).map(_ => none))
  Accesses { step_count, placed: nothing, placed_at_mark: nothing }
}

fn Accesses.has(self, step: Step) -> Bool {
  claim result == (@at(step) is not none)

  @stores.has(step) or @loads.has(step)
}

pub fn Accesses.is_store(self, step: Step) -> Bool {
  claim result == (@at(step)?.is_store == true)

  @stores.has(step)
}

// Does nothing if the step is already placed.
pub fn Accesses.add(edit self, step: Step, placement: Placement) {
  require step < @step_count
  claim @marked() == (old self).marked()
  claim @placed == (old @placed).with_item_at(step, (old self).at(step) else placement)

  if @has(step) { return }
  key = key_of(placement.address, step)
  _ = @words.put(key, placement.word)
  if placement.is_store {
    @stores.add(step)
    @stored_until[placement.address] = max(@stored_until[placement.address], u32(step + 1))
  } else {
    @loads.add(step)
  }

  @trail.note(key)
  @placed = proof_only(@placed.with_item_at(step, placement))
}

pub fn Accesses.mark(edit self) {
  claim @placed == old @placed and @marked() == @placed

  @trail.open()
  @placed_at_mark = @placed
}

// Undoes every `add` since the mark.
pub fn Accesses.take_back(edit self) {
  claim @placed.size == old @placed.size
  claim if (old self).marked() is some(marked) { @placed == marked }

  var keys = @trail.close()
  while keys.pop() is some(key) {
    invariant every left in keys {
      @at(step_of(left)) is none or @is_at(step_of(left), address_of(left))
    }

    invariant if old @trail.is_open {
      every step, was in @placed_at_mark {
        was == if has_step(keys, step) { none } else { @at(step) }
      }
    }

    @remove(key)
  }
}

fn Accesses.remove(edit self, key: Key) {
  proved require @trail.changes.is_empty() and not @trail.is_open
  proved require @at(step_of(key)) is none or @is_at(step_of(key), address_of(key))
  claim @placed.size == old @placed.size
  claim every step: Int {
    @at(step) == if step == step_of(key) { none } else { (old self).at(step) }
  }

  step = step_of(key)
  _ = @words.remove(key)
  @loads.remove(step)
  @stores.remove(step)
  @placed = proof_only(if step < @placed.size { @placed.with_item_at(step, none) } else { @placed })
}

// The last access to the address before the step.
pub fn Accesses.last_before(self, address: u32, before: Step) -> Access? {
  claim @is_last_before(result, address, before)

  var earlier = @words.iter().less_than(key_of(address, before)).descending()
  entry = try earlier.next()
  access_to(address, entry.key, entry.value)
}

// The first access to the address at or after the step.
pub fn Accesses.first_from(self, address: u32, from: Step) -> Access? {
  claim @has_none(address, from, result?.step else @placed.size)
  claim if result is some(access) { from <= access.step and @lists(access, address) }

  var later = @words.iter().at_least(key_of(address, from))
  entry = try later.next()
  access_to(address, entry.key, entry.value)
}

fn access_to(address: u32, key: Key, word: Value) -> Access? {
  if address_of(key) == address { Access { step: step_of(key), word } } else { none }
}

// The last store to the address before the step.
pub fn Accesses.last_store(self, address: u32, before: Step) -> Step? {
  claim every step in (result else -1) + 1..before { not @is_store_at(step, address) }

  var earlier =
    @words.iter().at_least(key_of(address, 0)).less_than(key_of(address, before)).descending()
  while earlier.next() is some(entry) {
    invariant every step in 0..before {
      if @is_store_at(step, address) {
        any each in earlier.entries() { each.key == (address << 32) + step }
      }
    }

    invariant every each in earlier.entries() { address_of(each.key) == address }

    if @is_store(step_of(entry.key)) { return step_of(entry.key) }
  }

  none
}
