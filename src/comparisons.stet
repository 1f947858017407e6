// What the outcome of a comparison says about its two sides.
import ./bits { Bits, all_bits, impossible }
import ./machine { Comparison }

const sign_bit: u32 = 1 << 31

pub data Sides { left: Bits, right: Bits }

pub fn Sides.allow(self, left: u32, right: u32) -> Bool {
  @left.allows(left) and @right.allows(right)
}

// Adds what follows from the comparison having held, or not.
pub fn learn(comparison: Comparison, held: Bool, sides: Sides) -> Sides {
  match (comparison, held) {
    (:equal, true) | (:not_equal, false) => equal(sides)
    (:equal, false) | (:not_equal, true) => unequal(sides)
    (:less, true) | (:at_least, false) => flip_signs(less(flip_signs(sides)))
    (:less, false) | (:at_least, true) => flip_signs(not_less(flip_signs(sides)))
    (:less_unsigned, true) | (:at_least_unsigned, false) => less(sides)
    (:less_unsigned, false) | (:at_least_unsigned, true) => not_less(sides)
  }
}

// An unknown bit is 0 if setting it would take even the smallest word over the limit.
pub fn at_most(value: Bits, limit: u32) -> Bits {
  if value.smallest() > limit { return impossible }
  room = limit - value.smallest()
  too_high = ~bits.spread_down(room, all_bits)
  Bits { ..value, zeros: value.zeros | (too_high & ~value.ones) }
}

pub fn at_least(value: Bits, limit: u32) -> Bits { at_most(value.inverted(), ~limit).inverted() }

// Ruling out one word only settles a bit if that's the last unknown one.
pub fn other_than(value: Bits, excluded: Bits) -> Bits {
  if not excluded.is_exact() { return value }
  word = excluded.ones
  open = ~value.known()
  if not value.allows(word) or (open & (open -% 1)) != 0 { return value }
  if open == 0 { impossible } else { bits.exactly(word ^ open) }
}

fn equal(sides: Sides) -> Sides {
  shared = sides.left.both(sides.right)
  Sides { left: shared, right: shared }
}

fn unequal(sides: Sides) -> Sides {
  Sides { left: other_than(sides.left, sides.right), right: other_than(sides.right, sides.left) }
}

fn less(sides: Sides) -> Sides {
  Sides { left, right } = sides
  if left.smallest() >= right.largest() { return Sides { left: impossible, right: impossible } }
  Sides { left: at_most(left, right.largest() - 1), right: at_least(right, left.smallest() + 1) }
}

fn not_less(sides: Sides) -> Sides {
  Sides { left, right } = sides
  Sides { left: at_least(left, right.smallest()), right: at_most(right, left.largest()) }
}

// Flipping the sign bits turns the signed order into the unsigned one, and back.
fn flip_signs(sides: Sides) -> Sides {
  Sides { left: flip_sign(sides.left), right: flip_sign(sides.right) }
}

fn flip_sign(value: Bits) -> Bits {
  change = (value.zeros ^ value.ones) & sign_bit
  Bits { zeros: value.zeros ^ change, ones: value.ones ^ change }
}

// Learning from a comparison never rules out the words that were really compared.
pub proof fn learning_keeps_the_truth(comparison: Comparison, sides: Sides, left: u32, right: u32) {
  require sides.allow(left, right)
  claim learn(comparison, comparison.holds(left, right), sides).allow(left, right)

  prove if left == right { equal(sides).allow(left, right) } by bits
  prove if left != right { unequal(sides).allow(left, right) } by bits

  order_keeps_the_truth(sides, left, right)

  // The signed comparisons are the unsigned ones, on words whose signs are flipped.
  flipped = flip_signs(sides)
  prove (i32.wrap(left) < i32.wrap(right)) == ((left ^ sign_bit) < (right ^ sign_bit)) by bits
  order_keeps_the_truth(flipped, left ^ sign_bit, right ^ sign_bit)
  flipping_keeps_the_truth(less(flipped), left, right)
  flipping_keeps_the_truth(not_less(flipped), left, right)
}

proof fn order_keeps_the_truth(sides: Sides, left: u32, right: u32) {
  require sides.allow(left, right)
  claim if left < right { less(sides).allow(left, right) } by bits
  claim if left >= right { not_less(sides).allow(left, right) } by bits
}

proof fn flipping_keeps_the_truth(sides: Sides, left: u32, right: u32) {
  claim flip_signs(sides).allow(left ^ sign_bit, right ^ sign_bit)
    == sides.allow(left, right) by bits
  claim flip_signs(sides).allow(left, right)
    == sides.allow(left ^ sign_bit, right ^ sign_bit) by bits
}

pub proof fn limits_keep_the_truth(value: Bits, word: u32, limit: u32) {
  require value.allows(word)
  claim if word <= limit { at_most(value, limit).allows(word) } by bits
  claim if word >= limit { at_least(value, limit).allows(word) } by bits
  claim if word != limit { other_than(value, bits.exactly(limit)).allows(word) } by bits
}
