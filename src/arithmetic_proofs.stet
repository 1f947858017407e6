// Why the rules of arithmetic are sound.
part of arithmetic

// These rules never rule out the words that the machine really used.
pub proof fn rules_keep_the_truth(known: Equation, left: u32, right: u32, answer: u32) {
  require known.allows(left, right, answer)
  claim if answer == left +% right { add(known).allows(left, right, answer) }
  claim if answer == left -% right { subtract(known).allows(left, right, answer) }
  claim if answer == (left & right) { bit_and(known).allows(left, right, answer) } by bits
  claim if answer == (left | right) { bit_or(known).allows(left, right, answer) } by bits
  claim if answer == (left ^ right) { bit_xor(known).allows(left, right, answer) } by bits
  claim if answer == left <<% (right & 31) { shift_left(known).allows(left, right, answer) }
  claim if answer == left >> (right & 31) { shift_right(known).allows(left, right, answer) }

  // A subtraction is the addition answer + right = left.
  if answer == left +% right { add_keeps_the_truth(known, left, right, answer) }
  if answer == left -% right {
    sum = Equation { left: known.answer, right: known.right, answer: known.left }
    add_keeps_the_truth(sum, answer, right, left)
  }

  // One lemma covers both directions.
  shift_keeps_the_truth(known, :left, left, right, answer)
  shift_keeps_the_truth(known, :right, left, right, answer)
}

proof fn add_keeps_the_truth(known: Equation, left: u32, right: u32, answer: u32) {
  require known.allows(left, right, answer), answer == left +% right
  claim add(known).allows(left, right, answer)

  carry = left ^ right ^ answer
  flipped = known.answer.inverted()
  carries_keep_the_truth(known.left, known.right, flipped, left, right, ~answer, carry)
  found = carries(known.left, known.right, flipped)
  fourth_bit_keeps_the_truth(known.right, flipped, found, right, ~answer, left, carry)
  fourth_bit_keeps_the_truth(known.left, flipped, found, left, ~answer, right, carry)
  fourth_bit_keeps_the_truth(known.left, known.right, found, left, right, ~answer, carry)
}

pub proof fn doubling_keeps_the_truth(known: Equation, word: u32) {
  require known.allows(word, word, word +% word)
  claim double(known).allows(word, word, word +% word) by bits
}

// Each bit of these four words belongs to one column of a sum, as `add` describes.
spec fn are_columns(x: u32, y: u32, z: u32, carry: u32) -> Bool {
  (x ^ y ^ z ^ carry) == all_bits and carry == majority(x, y, z) <<% 1
}

proof fn carries_keep_the_truth(a: Bits, b: Bits, c: Bits, x: u32, y: u32, z: u32, carry: u32) {
  require a.allows(x), b.allows(y), c.allows(z), are_columns(x, y, z, carry)
  claim carries(a, b, c).allows(carry)

  prove carry_up(a, b, c).allows(carry) by bits
  prove odd_parity(a, b, c).allows(carry) by bits

  seeds = carry_up(a, b, c).both(odd_parity(a, b, c))
  spreading_keeps_the_truth(seeds, a.ones | b.ones | c.ones, a.zeros | b.zeros | c.zeros, carry)
}

proof fn spreading_keeps_the_truth(seeds: Bits, zeros_pass: u32, ones_pass: u32, word: u32) {
  require seeds.allows(word)
  require ((~word >> 1) & zeros_pass & word) == 0, ((word >> 1) & ones_pass & ~word) == 0
  claim (word & bits.spread_down(seeds.zeros, zeros_pass)) == 0 by bits
  claim (~word & bits.spread_down(seeds.ones, ones_pass)) == 0 by bits
}

proof fn fourth_bit_keeps_the_truth(
  a: Bits,
  b: Bits,
  found: Bits,
  x: u32,
  y: u32,
  z: u32,
  carry: u32,
) {
  require a.allows(x), b.allows(y), found.allows(carry), are_columns(x, y, z, carry)
  claim fourth_bit(a, b, found).allows(z) by bits
}

proof fn sums_are_found(left: Bits, right: Bits, sum: u32) {
  spec flipped = bits.exactly(~sum)
  spec rippled = carry_up(left, right, flipped)
  spec needed = odd_parity(left, right, flipped)
  spec fits = left.is_possible() and right.is_possible() and rippled.can_equal(needed)
  claim fits == any word: u32 { left.allows(word) and right.allows(sum -% word) }

  if fits {
    // One solution carries only where it has to.
    seeds = rippled.ones | needed.ones
    through = left.zeros | right.zeros | sum
    carries_give_a_sum(left, right, sum, bits.spread_down(seeds, through))
  } else {
    prove every word: u32 { not (left.allows(word) and right.allows(sum -% word)) } by {
      prove not (left.allows(word) and right.allows(sum -% word)) by bits
    }
  }
}

proof fn carries_give_a_sum(left: Bits, right: Bits, sum: u32, carry: u32) {
  spec flipped = bits.exactly(~sum)
  spec seeds = carry_up(left, right, flipped).both(odd_parity(left, right, flipped))

  require left.is_possible(), right.is_possible(), seeds.is_possible()
  require carry == (seeds.ones | ((carry >> 1) & (left.zeros | right.zeros | sum)))

  spec differ = sum ^ carry
  spec word = left.ones | (differ & right.zeros) | (~differ & ((carry >> 1) | right.ones))
  claim left.allows(word) and right.allows(sum -% word)

  prove left.allows(word) by bits
  prove right.allows(word ^ differ) by bits
  prove are_columns(word, word ^ differ, ~sum, carry) by bits
}

proof fn shift_keeps_the_truth(
  known: Equation,
  direction: Direction,
  left: u32,
  right: u32,
  answer: u32,
) {
  require known.allows(left, right, answer)
  claim if answer == direction.forth(left, right & 31) {
    shift(known, direction).allows(left, right, answer)
  }

  count = right & 31
  prove (known.right.smallest() & 31) <= count <= (known.right.largest() & 31) by bits
  if answer == direction.forth(left, count) {
    moving_keeps_the_truth(known.left, direction, left, count)
    moving_back_keeps_the_truth(known.answer, direction, left, count)
    prove bits.partly(count, 31).allows(right) by bits
  }
}

proof fn moving_keeps_the_truth(known: Bits, direction: Direction, word: u32, count: Count) {
  require known.allows(word)
  claim direction.shifted(known, count).allows(direction.forth(word, count))
}

proof fn moving_back_keeps_the_truth(known: Bits, direction: Direction, word: u32, count: Count) {
  require known.allows(direction.forth(word, count))
  claim direction.unshifted(known, count).allows(word)

  masks_move_back(word, known.zeros, count)
  masks_move_back(word, known.ones, count)
}

proof fn masks_move_back(word: u32, mask: u32, count: Count) {
  claim if ((word <<% count) & mask) == 0 { (word & (mask >> count)) == 0 } by { cases count }
  claim if ((word >> count) & mask) == 0 { (word & (mask <<% count)) == 0 }
  claim if (~(word <<% count) & mask) == 0 { (~word & (mask >> count)) == 0 }
  claim if (~(word >> count) & mask) == 0 { (~word & (mask <<% count)) == 0 }
}

// A rule would be sound if it learned nothing. But any two words of a sum give the third.
pub proof fn additions_are_undone(left: u32, right: u32) {
  spec a = bits.exactly(left)
  spec b = bits.exactly(right)
  spec sum = bits.exactly(left +% right)
  claim add(Equation { left: bits.unknown, right: b, answer: sum }).left == a
  claim add(Equation { left: a, right: bits.unknown, answer: sum }).right == b
  claim add(Equation { left: a, right: b, answer: bits.unknown }).answer == sum

  carry = bits.exactly(left ^ right ^ (left +% right))
  prove carries(bits.unknown, b, sum.inverted()) == carry by bits
  prove carries(a, bits.unknown, sum.inverted()) == carry by bits
  prove carries(a, b, bits.unknown) == carry by bits
  prove fourth_bit(b, sum.inverted(), carry) == a by bits
  prove fourth_bit(a, sum.inverted(), carry) == b by bits
  prove fourth_bit(a, b, carry).inverted() == sum by bits
}
