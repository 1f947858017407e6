// What an operation's operands and its answer say about each other. Every rule works in all
// directions at once, so the same one runs an instruction forward and undoes it.
part arithmetic_proofs

import ./bits { Bits, all_bits, impossible }

pub data Equation { left: Bits, right: Bits, answer: Bits }

pub const no_solution = Equation { left: impossible, right: impossible, answer: impossible }

pub fn Equation.allows(self, left: u32, right: u32, answer: u32) -> Bool {
  @left.allows(left) and @right.allows(right) and @answer.allows(answer)
}

pub fn Equation.is_possible(self) -> Bool {
  @left.is_possible() and @right.is_possible() and @answer.is_possible()
}

spec fn Equation.covers(self, other: Equation) -> Bool {
  not other.is_possible()
    or (@left.covers(other.left) and @right.covers(other.right) and @answer.covers(other.answer))
}

pub fn Equation.either(self, other: Equation) -> Equation {
  Equation {
    left: @left.either(other.left),
    right: @right.either(other.right),
    answer: @answer.either(other.answer),
  }
}

// In each column of a sum, left + right + carry in + (not answer) = 1 + 2 * carry out. So those
// four bits always split three to one, and the carry out sides with the three. That's solved for
// all 32 columns at once.
pub fn add(equation: Equation) -> Equation {
  Equation { left, right, answer } = equation
  flipped = answer.inverted()
  carry = carries(left, right, flipped)
  if not carry.is_possible() { return no_solution }
  Equation {
    left: left.both(fourth_bit(right, flipped, carry)),
    right: right.both(fourth_bit(left, flipped, carry)),
    answer: answer.both(fourth_bit(left, right, carry).inverted()),
  }
}

// This says more than the known bits of the sum do. 0x7ffe plus 0 to 3 has sixteen blank bits, but
// is one of only four words.
pub fn can_add_up(left: Bits, right: Bits, sum: u32) -> Bool {
  claim result == any word: u32 { left.allows(word) and right.allows(sum -% word) } by {
    sums_are_found(left, right, sum)
  }

  flipped = bits.exactly(~sum)
  left.is_possible()
    and right.is_possible()
    and carry_up(left, right, flipped).can_equal(odd_parity(left, right, flipped))
}

// What's known of the carry into each column, given the column's other three bits.
fn carries(a: Bits, b: Bits, c: Bits) -> Bits {
  carry_down(carry_up(a, b, c).both(odd_parity(a, b, c)), a, b, c)
}

// Two bits that agree settle the carry out. The carry into column 0 is a known zero.
fn carry_up(a: Bits, b: Bits, c: Bits) -> Bits {
  Bits {
    zeros: ripple_up(majority(a.zeros, b.zeros, c.zeros), a.zeros | b.zeros | c.zeros, 1),
    ones: ripple_up(majority(a.ones, b.ones, c.ones), a.ones | b.ones | c.ones, 0),
  }
}

// If one bit differs from the carry out, then the carry in agrees with the carry out.
fn carry_down(carry: Bits, a: Bits, b: Bits, c: Bits) -> Bits {
  Bits {
    zeros: bits.spread_down(carry.zeros, a.ones | b.ones | c.ones),
    ones: bits.spread_down(carry.ones, a.zeros | b.zeros | c.zeros),
  }
}

// What's known of each column's remaining bit.
fn fourth_bit(a: Bits, b: Bits, carry: Bits) -> Bits {
  with_carry_out = Bits {
    zeros: (carry.zeros >> 1) & (a.ones | b.ones | carry.ones),
    ones: (carry.ones >> 1) & (a.zeros | b.zeros | carry.zeros),
  }

  with_carry_out.both(odd_parity(a, b, carry))
}

fn odd_parity(a: Bits, b: Bits, c: Bits) -> Bits { differences(differences(a, b), c).inverted() }
fn majority(a: u32, b: u32, c: u32) -> u32 { (a & b) | (c & (a | b)) }

// Lets a real addition do the rippling. `generate` has to be a subset of `propagate`.
fn ripple_up(generate: u32, propagate: u32, first: u32) -> u32 {
  (generate +% propagate +% first) ^ generate ^ propagate
}

// The rule for x + x. `add` takes its operands to be independent, and so would learn less.
pub fn double(equation: Equation) -> Equation {
  shifted = shift_by(equation, :left, 1)
  Equation { ..shifted, right: shifted.left }
}

pub fn subtract(equation: Equation) -> Equation {
  sum = add(Equation { left: equation.answer, right: equation.right, answer: equation.left })
  Equation { left: sum.answer, right: sum.right, answer: sum.left }
}

pub fn bit_and(equation: Equation) -> Equation {
  Equation { left, right, answer } = equation
  Equation {
    left: left.both(Bits { zeros: answer.zeros & right.ones, ones: answer.ones }),
    right: right.both(Bits { zeros: answer.zeros & left.ones, ones: answer.ones }),
    answer: answer.both(Bits { zeros: left.zeros | right.zeros, ones: left.ones & right.ones }),
  }
}

pub fn bit_or(equation: Equation) -> Equation { inverted(bit_and(inverted(equation))) }

fn inverted(equation: Equation) -> Equation {
  Equation { left, right, answer } = equation
  Equation { left: left.inverted(), right: right.inverted(), answer: answer.inverted() }
}

pub fn bit_xor(equation: Equation) -> Equation {
  Equation { left, right, answer } = equation
  Equation {
    left: left.both(differences(right, answer)),
    right: right.both(differences(left, answer)),
    answer: answer.both(differences(left, right)),
  }
}

fn differences(a: Bits, b: Bits) -> Bits { bits.partly(a.ones ^ b.ones, a.known() & b.known()) }

type Count = u32 where it < 32
type Direction = left | right

pub fn shift_left(equation: Equation) -> Equation { shift(equation, :left) }
pub fn shift_right(equation: Equation) -> Equation { shift(equation, :right) }

// Tries each count that the right operand allows, and keeps what all of those that fit agree on.
fn shift(equation: Equation, direction: Direction) -> Equation {
  spec first = equation.right.smallest() & 31
  claim never panics
  claim every count in first..=(equation.right.largest() & 31) {
    result.covers(shift_by(equation, direction, count))
  }

  var agreed = no_solution
  for count in (equation.right.smallest() & 31)..(equation.right.largest() & 31) + 1 {
    // No count that was tried is forgotten.
    invariant every tried in first..count { agreed.covers(shift_by(equation, direction, tried)) }

    with_count = shift_by(equation, direction, count)
    if with_count.is_possible() { agreed = agreed.either(with_count) }
  }

  agreed
}

fn shift_by(equation: Equation, direction: Direction, count: Count) -> Equation {
  Equation { left, right, answer } = equation
  Equation {
    left: left.both(direction.unshifted(answer, count)),
    right: right.both(bits.partly(count, 31)),
    answer: answer.both(direction.shifted(left, count)),
  }
}

fn Direction.shifted(self, value: Bits, count: Count) -> Bits {
  shifted_in = ~@forth(all_bits, count)
  Bits { zeros: @forth(value.zeros, count) | shifted_in, ones: @forth(value.ones, count) }
}

fn Direction.unshifted(self, value: Bits, count: Count) -> Bits {
  Bits { zeros: @back(value.zeros, count), ones: @back(value.ones, count) }
}

fn Direction.forth(self, word: u32, count: Count) -> u32 {
  if self is :left { word <<% count } else { word >> count }
}

fn Direction.back(self, word: u32, count: Count) -> u32 {
  if self is :left { word >> count } else { word <<% count }
}
