// What's known of a 32-bit word.

pub const all_bits: u32 = 0xffff_ffff

// The masks of the bits that are known to be 0, and known to be 1. A bit that's in both is a
// contradiction: no word fits.
pub data Bits { zeros: u32, ones: u32 }

pub const unknown = Bits { zeros: 0, ones: 0 }
pub const impossible = Bits { zeros: all_bits, ones: all_bits }

pub fn exactly(word: u32) -> Bits {
  claim every other: u32 { result.allows(other) == (other == word) }

  Bits { zeros: ~word, ones: word }
}

// Knows only those bits of the word that are in the mask.
pub fn partly(word: u32, mask: u32) -> Bits { Bits { zeros: ~word & mask, ones: word & mask } }

pub fn Bits.allows(self, word: u32) -> Bool { (word & @zeros) == 0 and (~word & @ones) == 0 }

pub fn Bits.is_possible(self) -> Bool {
  claim if result {
    @allows(@ones)
  } else {
    every word: u32 { not @allows(word) }
  }

  (@zeros & @ones) == 0
}

// Returns the word, if all of it is known.
pub fn Bits.word(self) -> u32? {
  claim if result is some(word) {
    every other: u32 { @allows(other) == (other == word) }
  }

  if @is_exact() { @ones } else { none }
}

pub fn Bits.is_exact(self) -> Bool { @zeros == ~@ones }
pub fn Bits.known(self) -> u32 { @zeros | @ones }
pub fn Bits.smallest(self) -> u32 { @ones }
pub fn Bits.largest(self) -> u32 { ~@zeros }
pub fn Bits.inverted(self) -> Bits { Bits { zeros: @ones, ones: @zeros } }

// Whether this allows every word that the other does.
pub spec fn Bits.covers(self, other: Bits) -> Bool {
  opaque

  claim every word: u32 {
    if result and other.allows(word) { @allows(word) }
  }

  not other.is_possible() or ((@zeros & ~other.zeros) == 0 and (@ones & ~other.ones) == 0)
}

pub proof fn covering_is_transitive(a: Bits, b: Bits, c: Bits) {
  about a.covers(b), b.covers(c)
  claim if a.covers(b) and b.covers(c) { a.covers(c) }
}

// What's known of a word that fits both.
pub fn Bits.both(self, other: Bits) -> Bits {
  claim every word: u32 {
    result.allows(word) == (@allows(word) and other.allows(word))
  }

  Bits { zeros: @zeros | other.zeros, ones: @ones | other.ones }
}

// What's known of a word that fits one or the other.
pub fn Bits.either(self, other: Bits) -> Bits {
  claim every word: u32 {
    if @allows(word) or other.allows(word) { result.allows(word) }
  }

  claim result.covers(self) and result.covers(other)
  claim every part: Bits {
    if @covers(part) or other.covers(part) { result.covers(part) }
  }

  if not @is_possible() { return other }
  if not other.is_possible() { return self }
  Bits { zeros: @zeros & other.zeros, ones: @ones & other.ones }
}

pub fn Bits.can_equal(self, other: Bits) -> Bool {
  claim every word: u32 {
    if @allows(word) and other.allows(word) { result }
  }

  @both(other).is_possible()
}

// Whether some bit is known to be 0 in one, and 1 in the other.
pub spec fn Bits.conflicts_with(self, other: Bits) -> Bool {
  (@zeros & other.ones) != 0 or (@ones & other.zeros) != 0
}

pub proof fn limits_hold(value: Bits, word: u32) {
  require value.allows(word)
  claim value.smallest() <= word <= value.largest() by bits
}

// Extends each set bit toward bit 0, for as long as the bits that it reaches are in `through`.
pub fn spread_down(seeds: u32, through: u32) -> u32 {
  var reached = seeds, open = through
  for round in 0..5 {
    reached |= (reached >> (1 << round)) & open
    open &= open >> (1 << round)
  }

  reached
}

// Eight hexadecimal digits, with _ as the blank. A digit that's partly known is spelled in bits, as
// in 0000010[1__0].
pub Bits is Shown {
  fn text(self) -> Text {
    if @word() is some(word) { return word.hex(8) }
    var text = ""
    for digit in reverse 0..8 {
      known = (@known() >> (4 * digit)) & 15
      ones = (@ones >> (4 * digit)) & 15
      match known {
        0 => text.push('_')
        15 => text.add(ones.hex(1))
        else => text.add("[{spell_bits(known, ones)}]")
      }
    }

    text
  }
}

fn spell_bits(known: u32, ones: u32) -> Text {
  var text = ""
  for bit in [u32(8), 4, 2, 1] {
    text.push(if (known & bit) == 0 { '_' } else if (ones & bit) == 0 { '0' } else { '1' })
  }

  text
}

test "unknown bits are left blank" {
  expect "{exactly(0xbeef)}" == "0000beef"
  expect "{unknown}" == "________"
  expect "{partly(0xa000_01c8, 0xf0ff_ff69)}" == "a_0001[_10_][1__0]"
}

test "the text shows each known bit in its place, and no other" (word: u32, mask: u32) {
  var spelled = "", is_in_brackets = false
  text = "{partly(word, mask)}"
  for byte in text.bytes {
    match byte {
      '[' | ']' => is_in_brackets = byte == '['
      else => spelled.add(
        if is_in_brackets { "{Char(byte)}" } else { byte.to_digit(16)?.to_radix(2, 4) else "____" }
      )
    }
  }

  expect spelled.size == 32
  for place in 0..32 {
    bit = u32(1) << (31 - place)
    expect spelled[place]
      == if (mask & bit) == 0 { '_' } else if (word & bit) == 0 { '0' } else { '1' }
  }
}
