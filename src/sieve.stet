// Asks 64 steps at once whether any could have stored a word at an address.
//
// An address has three *digits* of six bits, which between them cover all of memory. For each value
// of each digit, a block of steps has a bit for each step that allows it. The steps are kept apart,
// so stores to different fields or tables don't add up to an address that none of them can reach.
//
// Words are sifted in the same way, but bit by bit, so a 1 and a 2 don't add up to a 0 or a 3.
part sieve_proofs

import ./arithmetic
import ./bits { Bits }
import ./path { Step }

const block_size = 64

// Where a digit starts in an address. The high digit is the address's *page*.
type Shift = Int where 0 <= it <= page_shift
const low_shift = 0
const middle_shift = 5
pub const page_shift = 10

pub fn digit(address: u32, shift: Shift) -> Int { (address >> shift) & 63 }

// The set of values that the digit could have, in a sum of the base and the offset.
pub fn digits(base: Bits, offset: Bits, address: Bits, shift: Shift) -> u64 {
  claim every sum: u32 {
    if address.allows(sum) and arithmetic.can_add_up(base, offset, sum) {
      has_bit(result, digit(sum, shift))
    }
  } by {
    digit_is_found(address, bits.exactly(0), sum, 0, shift)
    prove every word: u32 {
      if base.allows(word) and offset.allows(sum -% word) {
        has_bit(digits_of_sum(base, offset, shift), digit(sum, shift))
      }
    } by {
      digit_is_found(base, offset, word, sum -% word, shift)
    }
  }

  digits_of_sum(base, offset, shift) & digits_of_sum(address, bits.exactly(0), shift)
}

// Starts from the smallest sum's digit, and adds each bit that's unknown, and a carry that is.
fn digits_of_sum(left: Bits, right: Bits, shift: Shift) -> u64 {
  var found = u64(1) << digit(left.smallest() +% right.smallest(), shift)
  if carries(left.smallest(), right.smallest(), shift)
      != carries(left.largest(), right.largest(), shift) {
    found |= found.rotate_left(1)
  }

  for place in 0..6 {
    bit = u32(1) << (shift + place)
    if (left.known() & bit) == 0 { found |= found.rotate_left(1 << place) }
    if (right.known() & bit) == 0 { found |= found.rotate_left(1 << place) }
  }

  found
}

fn carries(a: u32, b: u32, shift: Shift) -> Bool {
  below = (u32(1) << shift) - 1
  (a & below) + (b & below) > below
}

type Column = [u64; 64]

type Block {
  low: Column = [0; 64],
  middle: Column = [0; 64],
  pages: Column = [0; 64],
  known: Column = [0; 64],  // For each bit of a packed word, the steps whose words have it.
  words: [u64; block_size] = [0; block_size],  // Each step's packed word.
}

// Two words conflict if one, packed, shares a bit with the other's inverse.
fn packed(word: Bits) -> u64 { (u64(word.zeros) << 32) | u64(word.ones) }

pub type Sieve { blocks: List<Block> }

// Whether the step allows all three of the address's digits.
pub spec fn Sieve.has(self, step: Int, address: u32) -> Bool {
  opaque
  step >= 0
    and @blocks.get(step / block_size) is some(block)
    and has_bit(block.low[digit(address, low_shift)], step % block_size)
    and has_bit(block.middle[digit(address, middle_shift)], step % block_size)
    and has_bit(block.pages[digit(address, page_shift)], step % block_size)
}

// Whether the step's word could be this one.
pub spec fn Sieve.fits(self, step: Int, word: Bits) -> Bool {
  opaque
  step >= 0 and @blocks.get(step / block_size) is some(block) and every bit in 0..64 {
    not (has_bit(packed(word.inverted()), bit) and has_bit(block.known[bit], step % block_size))
  }
}

pub fn Sieve.new(steps: Size) -> Sieve {
  Sieve { blocks: List.filled(steps.ceil_div(block_size), Block {}) }
}

pub fn Sieve.set(edit self, step: Step, base: Bits, offset: Bits, address: Bits, word: Bits) {
  claim every sum: u32 {
    if address.allows(sum) and arithmetic.can_add_up(base, offset, sum) { @has(step, sum) }
  }

  claim every other: Int {
    every sum: u32 {
      if other != step and (old self).has(other, sum) { @has(other, sum) }
    }
  }

  claim every seen: Bits {
    if not word.conflicts_with(seen) { @fits(step, seen) }
  }

  claim every other: Int {
    every seen: Bits {
      if other != step and (old self).fits(other, seen) { @fits(other, seen) }
    }
  }

  edit block = @blocks[step / block_size]
  place = step % block_size
  mark(edit block.low, place, digits(base, offset, address, low_shift))
  mark(edit block.middle, place, digits(base, offset, address, middle_shift))
  mark(edit block.pages, place, digits(base, offset, address, page_shift))
  mark(edit block.known, place, packed(word))
  block.words[place] = packed(word)
}

fn mark(edit column: Column, place: Int, allowed: u64) {
  require 0 <= place < 64
  claim every value in 0..64 {
    is_marked(column[value], (old column)[value], place, has_bit(allowed, value))
  }

  for value in 0..64 {
    column[value] = (column[value] & ~(u64(1) << place)) | (((allowed >> value) & 1) << place)
  }
}

// Whether any one step in `from..to` allows all three of the address's digits, and the word.
pub fn Sieve.passes(self, address: u32, word: Bits, from: Step, to: Step) -> Bool {
  claim every step in from..to {
    if @has(step, address) and @fits(step, word) { result }
  }

  var at = from
  while at < to {
    invariant at >= from
      and every step in from..at { not (@has(step, address) and @fits(step, word)) }

    found = @steps_at(at / block_size, address, word) >> (at % block_size)
    if found != 0 { return at + found.trailing_zeros() < to }
    at += block_size - at % block_size
  }

  false
}

fn Sieve.steps_at(self, at: Size, address: u32, word: Bits) -> u64 {
  claim every step: Int {
    if step / block_size == at and @has(step, address) and @fits(step, word) {
      has_bit(result, step % block_size)
    }
  }

  block = @blocks[at]
  var steps = block.low[digit(address, low_shift)]
    & block.middle[digit(address, middle_shift)]
    & block.pages[digit(address, page_shift)]

  // A bit that rules out the first step rules out all that share it. If the first step fits, the
  // rest needn't be sifted.
  while steps != 0 {
    conflicts = block.words[steps.trailing_zeros()] & packed(word.inverted())
    if conflicts == 0 { break }
    steps &= ~block.known[conflicts.trailing_zeros()]
  }

  steps
}
