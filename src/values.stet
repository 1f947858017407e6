// What's known of every value on the path. Unless it's taken back, knowledge only ever grows, so a
// value changes at most 32 times, and recovery has to end.
import ./bits { Bits }
import ./trail { Change, Trail }

// One word that the machine held, such as the answer of one run of one instruction.
pub type Value = distinct u32

pub type Values {
  known: List<Bits>,
  changed: List<Value>,
  trail: Trail<Change<Bits>> = Trail {},
  pub readonly truth: ProofOnly<Truth>,
}
  claim every each in @known { each.is_possible() }
  claim @truth.words.size == @known.size
  claim every change in @trail.changes { change.was.is_possible() }

// The word that each value really was, for claims.
pub spec data Truth { words: List<u32> = [] }

pub spec fn Truth.has(self, value: Value) -> Bool { u32(value) < @words.size }
pub spec fn Truth.of(self, value: Value) -> u32 { @words.get(u32(value)) else 0 }

pub spec fn Truth.extends(self, earlier: Truth) -> Bool {
  earlier.words.size <= @words.size
    and every index in 0..earlier.words.size { @words[index] == earlier.words[index] }
}

// Whether every known bit is right.
pub spec fn Values.are_true(self) -> Bool {
  opaque
  every index, known in @known { known.allows(@truth.words[index]) }
}

pub spec fn Values.all(self) -> [Bits] { @known }

// What was known at the mark, if there is one.
pub spec fn Values.marked(self) -> [Bits]? {
  if @trail.is_open { trail.rewound(@known, @trail.changes) } else { none }
}

// Whether this has every bit that the earlier one had, and the same mark.
pub spec fn Values.extends(self, earlier: Values) -> Bool {
  @marked() == earlier.marked() and keeps_bits(earlier.known, @known)
}

pub spec fn keeps_bits(earlier: [Bits], later: [Bits]) -> Bool {
  opaque
  earlier.size == later.size and every index, known in earlier { known.covers(later[index]) }
}

pub proof fn keeping_is_reflexive(a: [Bits]) {
  about keeps_bits(a, a)
  claim keeps_bits(a, a)
}

pub proof fn keeping_is_transitive(a: [Bits], b: [Bits], c: [Bits]) {
  about keeps_bits(a, b), keeps_bits(b, c)
  claim if keeps_bits(a, b) and keeps_bits(b, c) { keeps_bits(a, c) }
}

// What was learned can't be squared with what was known.
pub data Clash {}

pub fn Values.new() -> Values {
  claim result.are_true()

  Values { known: [], changed: [], truth: proof_only(Truth {}) }
}

pub fn Values.add(edit self, known: Bits, real: ProofOnly<u32>) -> Value {
  proved require known.is_possible()
  claim @truth.extends(old @truth) and @truth.has(result) and @truth.of(result) == real
  claim if (old self).are_true() and known.allows(real) { @are_true() }

  @known.push(known)
  @truth = proof_only(Truth { words: @truth.words + [real] })
  Value(u32(@known.size - 1))
}

pub fn Values.count(self) -> Size { @known.size }

pub fn Values.of(self, value: Value) -> Bits {
  claim result.is_possible() and @all().get(u32(value)) == result
  claim if @are_true() { result.allows(@truth.of(value)) }

  @known[u32(value)]
}

pub fn Values.learn(edit self, value: Value, learned: Bits) {
  claim @truth == old @truth and @extends(old self)
  claim if (old self).are_true() and learned.allows(@truth.of(value)) { succeeds and @are_true() }

  edit known = @known[u32(value)]
  combined = known.both(learned)
  if combined == known { return }
  if not combined.is_possible() { fail Clash {} }
  @trail.note(Change { at: u32(value), was: known })
  known = combined
  @changed.push(value)
}

pub fn Values.learn_compatible(edit self, value: Value, learned: Bits) {
  claim @truth == old @truth and @extends(old self)
  claim if (old self).are_true() and learned.allows(@truth.of(value)) { @are_true() }

  @learn(value, learned) catch _ { panic("these bits were chosen to fit the value") }
}

pub fn Values.next_changed(edit self) -> Value? {
  claim @extends(old self)
  claim @truth == old @truth and @are_true() == (old self).are_true()

  @changed.pop()
}

pub fn Values.mark(edit self) {
  claim @truth == old @truth and @all() == (old self).all() and @marked() == @all()

  @trail.open()
}

// Forgets all that was learned since the mark.
pub fn Values.take_back(edit self) {
  claim @truth == old @truth
  claim if (old self).marked() is some(marked) { @all() == marked }

  var changes = @trail.close()
  while changes.pop() is some(change) {
    invariant trail.rewound(@known, changes) == trail.rewound(old @known, old @trail.changes)

    @known[change.at] = change.was
  }

  @changed.clear()
}

test "only new knowledge counts as a change, and a clash changes nothing" {
  var values = Values()
  value = values.add(bits.partly(1, 1), proof_only(3))
  values.learn(value, bits.unknown)
  expect values.learn(value, bits.exactly(2)) fails Clash {}
  expect values.next_changed() is none
  values.learn(value, bits.exactly(3))
  expect values.next_changed() == value and values.of(value) == bits.exactly(3)
}
