// What's known of every value on the path. Knowledge only ever grows, so a value changes at most 32
// times, and recovery has to end.
import ./bits { Bits }

// One word that the machine held, such as the answer of one run of one instruction.
pub type Value = distinct u32

pub type Values { known: List<Bits>, changed: List<Value> }
  claim every each in @known { each.is_possible() }

// What was learned can't be squared with what was known.
pub data Clash {}

pub fn Values.new() -> Values { Values { known: [], changed: [] } }

pub fn Values.add(edit self, known: Bits) -> Value {
  proved require known.is_possible()

  @known.push(known)
  Value(u32(@known.size - 1))
}

pub fn Values.count(self) -> Size { @known.size }
pub fn Values.of(self, value: Value) -> Bits { @known[u32(value)] }

pub fn Values.learn(edit self, value: Value, learned: Bits) {
  edit known = @known[u32(value)]
  combined = known.both(learned)
  if combined == known { return }
  if not combined.is_possible() { fail Clash {} }
  known = combined
  @changed.push(value)
}

pub fn Values.next_changed(edit self) -> Value? { @changed.pop() }

test "only new knowledge counts as a change, and a clash changes nothing" {
  var values = Values()
  value = values.add(bits.partly(1, 1))
  values.learn(value, bits.unknown)
  expect values.learn(value, bits.exactly(2)) fails Clash {}
  expect values.next_changed() is none
  values.learn(value, bits.exactly(3))
  expect values.next_changed() == value and values.of(value) == bits.exactly(3)
}
