// Asks 64 steps at once whether any could have stored to an address.
//
// An address has three *digits* of six bits, which between them cover all of memory. For each value
// of each digit, a block of steps has a bit for each step that allows it. The steps are kept apart,
// so stores to different fields or tables don't add up to an address that none of them can reach.
part sieve_proofs

import ./arithmetic
import ./bits { Bits }
import ./path { Step }

const block_size = 64

// Where a digit starts in an address. The high digit is the address's *page*.
type Shift = Int where 0 <= it <= page_shift
const low_shift = 0
const middle_shift = 5
pub const page_shift = 10

pub fn digit(address: u32, shift: Shift) -> Int { (address >> shift) & 63 }

// The set of values that the digit could have, in a sum of the base and the offset.
pub fn digits(base: Bits, offset: Bits, address: Bits, shift: Shift) -> u64 {
  claim every sum: u32 {
    if address.allows(sum) and arithmetic.can_add_up(base, offset, sum) {
      has_bit(result, digit(sum, shift))
    }
  } by {
    digit_is_found(address, bits.exactly(0), sum, 0, shift)
    prove every word: u32 {
      if base.allows(word) and offset.allows(sum -% word) {
        has_bit(digits_of_sum(base, offset, shift), digit(sum, shift))
      }
    } by {
      digit_is_found(base, offset, word, sum -% word, shift)
    }
  }

  digits_of_sum(base, offset, shift) & digits_of_sum(address, bits.exactly(0), shift)
}

// Starts from the smallest sum's digit, and adds each bit that's unknown, and a carry that is.
fn digits_of_sum(left: Bits, right: Bits, shift: Shift) -> u64 {
  var found = u64(1) << digit(left.smallest() +% right.smallest(), shift)
  if carries(left.smallest(), right.smallest(), shift)
      != carries(left.largest(), right.largest(), shift) {
    found |= found.rotate_left(1)
  }

  for place in 0..6 {
    bit = u32(1) << (shift + place)
    if (left.known() & bit) == 0 { found |= found.rotate_left(1 << place) }
    if (right.known() & bit) == 0 { found |= found.rotate_left(1 << place) }
  }

  found
}

fn carries(a: u32, b: u32, shift: Shift) -> Bool {
  below = (u32(1) << shift) - 1
  (a & below) + (b & below) > below
}

type Column = [u64; 64]
type Block { low: Column = [0; 64], middle: Column = [0; 64], pages: Column = [0; 64] }

pub type Sieve { blocks: List<Block> }

// Whether the step allows all three of the address's digits.
pub spec fn Sieve.has(self, step: Int, address: u32) -> Bool {
  opaque
  step >= 0
    and @blocks.get(step / block_size) is some(block)
    and has_bit(block.low[digit(address, low_shift)], step % block_size)
    and has_bit(block.middle[digit(address, middle_shift)], step % block_size)
    and has_bit(block.pages[digit(address, page_shift)], step % block_size)
}

pub fn Sieve.new(steps: Size) -> Sieve {
  Sieve { blocks: List.filled(steps.ceil_div(block_size), Block {}) }
}

pub fn Sieve.set(edit self, step: Step, base: Bits, offset: Bits, address: Bits) {
  claim every sum: u32 {
    if address.allows(sum) and arithmetic.can_add_up(base, offset, sum) { @has(step, sum) }
  }

  claim every other: Int {
    every sum: u32 {
      if other != step and (old self).has(other, sum) { @has(other, sum) }
    }
  }

  edit block = @blocks[step / block_size]
  place = step % block_size
  mark(edit block.low, place, digits(base, offset, address, low_shift))
  mark(edit block.middle, place, digits(base, offset, address, middle_shift))
  mark(edit block.pages, place, digits(base, offset, address, page_shift))
}

fn mark(edit column: Column, place: Int, allowed: u64) {
  require 0 <= place < 64
  claim every value in 0..64 {
    is_marked(column[value], (old column)[value], place, has_bit(allowed, value))
  }

  for value in 0..64 {
    column[value] = (column[value] & ~(u64(1) << place)) | (((allowed >> value) & 1) << place)
  }
}

// Whether any one step in `from..to` allows all three of the address's digits.
pub fn Sieve.passes(self, address: u32, from: Step, to: Step) -> Bool {
  claim every step in from..to {
    if @has(step, address) { result }
  }

  var at = from
  while at < to {
    invariant at >= from and every step in from..at { not @has(step, address) }

    found = @steps_at(at / block_size, address) >> (at % block_size)
    if found != 0 { return at + found.trailing_zeros() < to }
    at += block_size - at % block_size
  }

  false
}

fn Sieve.steps_at(self, at: Size, address: u32) -> u64 {
  claim every step: Int {
    if step / block_size == at and @has(step, address) { has_bit(result, step % block_size) }
  }

  block = @blocks[at]
  block.low[digit(address, low_shift)]
    & block.middle[digit(address, middle_shift)]
    & block.pages[digit(address, page_shift)]
}
