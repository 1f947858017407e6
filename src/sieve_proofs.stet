// Why the sieve never holds back a step that could have stored to the address.
part of sieve

// Whether just the bit at `place` was written.
spec fn is_marked(steps: u64, before: u64, place: Int, is_allowed: Bool) -> Bool {
  every at in 0..64 {
    has_bit(steps, at) == if at == place { is_allowed } else { has_bit(before, at) }
  }
}

proof fn digit_is_found(left: Bits, right: Bits, a: u32, b: u32, shift: Shift) {
  claim if left.allows(a) and right.allows(b) {
    has_bit(digits_of_sum(left, right, shift), digit(a +% b, shift))
  } by bits
}
