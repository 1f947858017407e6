// Why `learn` is sound, and the rules for quotients and remainders.
part of operations

// No operation's rule ever rules out the words that the machine really used.
pub proof fn learning_keeps_the_truth(
  operation: Operation,
  known: Equation,
  left: u32,
  right: u32,
  answer: u32,
) {
  require known.allows(left, right, answer), operation.apply(left, right) == answer
  claim learn(operation, known).allows(left, right, answer)

  arithmetic.rules_keep_the_truth(known, left, right, answer)
  if right != 0 { dividing_keeps_the_truth(known, left, right, answer) }
  if operation is :multiply { multiplying_keeps_the_truth(known, left, right, answer) }
}

proof fn dividing_keeps_the_truth(known: Equation, left: u32, right: u32, answer: u32) {
  require known.allows(left, right, answer), right != 0
  claim if answer == left / right { learn(:divide, known).allows(left, right, answer) }
  claim if answer == left % right { learn(:remainder, known).allows(left, right, answer) }

  comparisons.limits_keep_the_truth(known.right, right, 0)
  prove with_nonzero_divisor(known) is not none
  if with_nonzero_divisor(known) is some(nonzero) {
    if answer == left / right { quotient_keeps_the_truth(nonzero, left, right, answer) }
    if answer == left % right { remainder_keeps_the_truth(nonzero, left, right, answer) }
  }
}

proof fn quotient_keeps_the_truth(known: Equation, left: u32, right: u32, answer: u32) {
  require known.allows(left, right, answer), right != 0, answer == left / right
  claim divide(known).allows(left, right, answer)

  if exponent(known.right) is some(count) {
    arithmetic.rules_keep_the_truth(Equation { ..known, right: count }, left, count.ones, answer)
  } else {
    bits.limits_hold(known.right, right)
    bits.limits_hold(known.answer, answer)
    least_divisor = max(known.right.smallest(), 1)
    most_divisor = known.right.largest()

    // The remainder is below the divisor, which bounds the dividend on both sides.
    prove answer * right <= left < answer * right + right
    least = known.answer.smallest() * least_divisor
    most = known.answer.largest().saturating_mul(most_divisor).saturating_add(most_divisor - 1)
    within_keeps_the_truth(known.left, u32(least), most, left)
    quotient_grows(known.left.smallest(), most_divisor, left, right)
    quotient_grows(left, right, known.left.largest(), least_divisor)
  }
}

proof fn quotient_grows(a: Int, divisor: Int, larger: Int, smaller_divisor: Int) {
  require 0 <= a <= larger, 1 <= smaller_divisor <= divisor
  claim a / divisor <= larger / smaller_divisor
}

proof fn remainder_keeps_the_truth(known: Equation, left: u32, right: u32, answer: u32) {
  require known.allows(left, right, answer), right != 0, answer == left % right
  claim remainder(known).allows(left, right, answer)

  if exponent(known.right) is not none {
    powers_are_shifts(known.right, left, right)
    arithmetic.rules_keep_the_truth(
      Equation { ..known, right: exactly(right - 1) },
      left,
      right - 1,
      answer,
    )
  } else if known.left.is_exact() and known.right.is_exact() {
    prove known.left.word() == left and known.right.word() == right
  } else {
    bits.limits_hold(known.left, left)
    comparisons.limits_keep_the_truth(known.answer, answer, known.left.largest())
    bounded = Sides {
      left: comparisons.at_most(known.answer, known.left.largest()),
      right: known.right,
    }

    comparisons.learning_keeps_the_truth(:less_unsigned, bounded, answer, right)
  }
}

proof fn within_keeps_the_truth(value: Bits, low: u32, high: u32, word: u32) {
  require value.allows(word), low <= word <= high
  claim within(value, low, high).allows(word)

  shared = bits.partly(low, ~bits.spread_down(low ^ high, all_bits))
  comparisons.limits_keep_the_truth(value.both(shared), word, high)
  comparisons.limits_keep_the_truth(comparisons.at_most(value.both(shared), high), word, low)
}

proof fn powers_are_shifts(known: Bits, word: u32, power: u32) {
  require known.allows(power), exponent(known) is not none
  claim power == known.ones and power > 0
  claim exponent(known) is some(count)
    and count.allows(count.ones)
    and word / power == word >> (count.ones & 31)
    and word *% power == word <<% (count.ones & 31)
  claim word % power == word & (power - 1)

  count = power.trailing_zeros()
  prove count < 32 and power == u32(1) << count
  prove word / (u32(1) << count) == word >> count
}
