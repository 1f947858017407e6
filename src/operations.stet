// Chooses the rule for each operation, and has the rules for products and quotients. Those are
// built from the others, and may leave a bit blank that a search could settle.
part operations_proofs, product_proofs

import ./arithmetic { Equation, no_solution }
import ./bits { Bits, all_bits, exactly }
import ./comparisons { Sides }
import ./machine { Operation }

// Adds what follows from the operation having given its answer, and so not having crashed.
pub fn learn(operation: Operation, known: Equation) -> Equation {
  proved require known.is_possible()
  claim never panics

  match operation {
    :add => arithmetic.add(known)
    :subtract => arithmetic.subtract(known)
    :multiply => multiply(known)
    :divide => divide(with_nonzero_divisor(known) else return no_solution)
    :remainder => remainder(with_nonzero_divisor(known) else return no_solution)
    :bit_and => arithmetic.bit_and(known)
    :bit_or => arithmetic.bit_or(known)
    :bit_xor => arithmetic.bit_xor(known)
    :shift_left => arithmetic.shift_left(known)
    :shift_right => arithmetic.shift_right(known)
  }
}

fn multiply(known: Equation) -> Equation {
  proved require known.is_possible()
  claim never panics

  Equation { left, right, answer } = known
  if exponent(right) is some(count) {
    return Equation { ..arithmetic.shift_left(Equation { ..known, right: count }), right }
  }

  if exponent(left) is some(count) {
    shifted = arithmetic.shift_left(Equation { left: right, right: count, answer })
    return Equation { left, right: shifted.left, answer: shifted.answer }
  }

  Equation {
    left: left.both(other_factor(right, answer)),
    right: right.both(other_factor(left, answer)),
    answer: answer.both(product(left, right)),
  }
}

// A product's low bits depend only on its factors' low bits. If it can't wrap, its range gives some
// high bits too.
fn product(a: Bits, b: Bits) -> Bits {
  proved require a.is_possible(), b.is_possible()
  claim never panics

  width = min(low_run(a.known()) + low_run(b.zeros), low_run(b.known()) + low_run(a.zeros))
  low = low_bits(a.ones *% b.ones, min(width, 32))
  largest = u32.of(u64(a.largest()) * u64(b.largest())) else return low
  proof product_grows(a.smallest(), b.smallest(), a.largest(), b.largest())

  within(low, a.smallest() * b.smallest(), largest)
}

// Multiplying by an odd number can be undone, and the rest of a factor is a shift.
fn other_factor(factor: Bits, answer: Bits) -> Bits {
  twos = low_run(factor.zeros)
  width = low_run(factor.known() & answer.known()) - twos
  if width <= 0 { return bits.unknown }
  low_bits((answer.ones >> twos) *% inverse(factor.ones >> twos), width)
}

// An odd number is its own inverse in the low 3 bits, and each round of Newton's method doubles
// that.
fn inverse(odd: u32) -> u32 {
  claim if odd % 2 == 1 { has_twos(odd * result - 1, 32) }

  var guess = odd
  for round in 0..4 {
    invariant if odd % 2 == 1 { has_twos(odd * guess - 1, min(3 << round, 32)) }

    proof newton_doubles(odd, guess, min(3 << round, 32))
    guess = guess *% (2 -% odd *% guess)
  }

  guess
}

fn with_nonzero_divisor(known: Equation) -> Equation? {
  claim if result is some(nonzero) { nonzero.right.largest() > 0 } by bits

  right = comparisons.other_than(known.right, exactly(0))
  if right.is_possible() { Equation { ..known, right } } else { none }
}

fn divide(known: Equation) -> Equation {
  require known.right.largest() > 0

  Equation { left, right, answer } = known
  if exponent(right) is some(count) {
    return Equation { ..arithmetic.shift_right(Equation { ..known, right: count }), right }
  }

  least_divisor = max(right.smallest(), 1)
  least = answer.smallest().checked_mul(least_divisor) else return no_solution
  most = answer.largest().saturating_mul(right.largest()).saturating_add(right.largest() - 1)
  Equation {
    left: within(left, least, most),
    right,
    answer: within(answer, left.smallest() / right.largest(), left.largest() / least_divisor),
  }
}

fn remainder(known: Equation) -> Equation {
  require known.right.largest() > 0

  Equation { left, right, answer } = known
  if exponent(right) is not none {
    masked = arithmetic.bit_and(Equation { ..known, right: exactly(right.ones - 1) })
    return Equation { ..masked, right }
  }

  if left.is_exact() and right.is_exact() {
    return Equation { ..known, answer: answer.both(exactly(left.ones % right.ones)) }
  }

  bounded = Sides { left: comparisons.at_most(answer, left.largest()), right }
  ordered = comparisons.learn(:less_unsigned, true, bounded)
  Equation { left, right: ordered.right, answer: ordered.left }
}

// Every word in a range has the high bits that the range's ends share.
pub fn within(value: Bits, low: u32, high: u32) -> Bits {
  shared = bits.partly(low, ~bits.spread_down(low ^ high, all_bits))
  comparisons.at_least(comparisons.at_most(value.both(shared), high), low)
}

// Returns n, if the value is known to be 2 to the power of n.
fn exponent(value: Bits) -> Bits? {
  word = try value.word()
  if word.is_power_of_two() { exactly(u32(word.trailing_zeros())) } else { none }
}

// Counts the set bits at the low end of a mask.
fn low_run(mask: u32) -> Int {
  claim 0 <= result <= 32

  (~mask).trailing_zeros()
}

fn low_bits(word: u32, width: Int) -> Bits {
  require 0 <= width <= 32

  bits.partly(word, u32((1 << width) - 1))
}
