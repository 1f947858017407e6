// Why the rule for products is sound. It's mostly arithmetic modulo powers of two.
part of operations

proof fn multiplying_keeps_the_truth(known: Equation, left: u32, right: u32, answer: u32) {
  require known.allows(left, right, answer), answer == left *% right
  claim multiply(known).allows(left, right, answer)

  if exponent(known.right) is some(count) {
    // Multiplying by a power of two is a shift.
    powers_are_shifts(known.right, left, right)
    arithmetic.rules_keep_the_truth(Equation { ..known, right: count }, left, count.ones, answer)
  } else if exponent(known.left) is some(count) {
    swapped = Equation { left: known.right, right: count, answer: known.answer }
    arithmetic.rules_keep_the_truth(swapped, right, count.ones, answer)
  } else {
    // Each factor learns from the other, and the answer from both.
    other_factor_keeps_the_truth(known.left, known.answer, left, right)
    other_factor_keeps_the_truth(known.right, known.answer, right, left)
    product_keeps_the_truth(known.left, known.right, left, right)
  }
}

// x * y - p * q is (x - p) * y + p * (y - q), and each of those terms has `width` low zeros.
proof fn product_keeps_the_truth(a: Bits, b: Bits, x: u32, y: u32) {
  require a.allows(x), b.allows(y)
  claim product(a, b).allows(x *% y)

  (p, q) = (a.ones, b.ones)
  width = min(min(low_run(a.known()) + low_run(b.zeros), low_run(b.known()) + low_run(a.zeros)), 32)
  low_runs_agree(a, x)
  twos_add_up(x - p, y, low_run(a.known()), low_run(b.zeros), width)
  twos_add_up(y - q, p, low_run(b.known()), low_run(a.zeros), width)
  wrapping_keeps_twos(x, y, width)
  wrapping_keeps_twos(p, q, width)

  // Neither wrapping nor the unknown bits change the product's low bits, so both together don't.
  sums_keep_twos(Int(x *% y) - x * y, x * y - p * q, width)
  low_bits_allow(p *% q, x *% y, width)

  if a.largest() * b.largest() <= all_bits {
    bits.limits_hold(a, x)
    bits.limits_hold(b, y)
    product_grows(p, q, x, y)
    product_grows(x, y, a.largest(), b.largest())
    within_keeps_the_truth(
      low_bits(p *% q, width),
      u32(p * q),
      u32(a.largest() * b.largest()),
      x *% y,
    )
  }
}

proof fn other_factor_keeps_the_truth(factor: Bits, answer: Bits, f: u32, x: u32) {
  require factor.allows(f), answer.allows(x *% f)
  claim other_factor(factor, answer).allows(x)

  twos = low_run(factor.zeros)
  known = low_run(factor.known() & answer.known())
  width = known - twos
  if width <= 0 { return }

  // In their known low bits, answer.ones is x * factor.ones.
  low_runs_agree(factor, f)
  low_runs_agree(answer, x *% f)
  prove known <= low_run(factor.known()) and known <= low_run(answer.known()) by bits
  fewer_twos(f - factor.ones, low_run(factor.known()), known)
  wrapping_keeps_twos(x, f, known)
  sums_keep_twos(Int(x *% f) - x * factor.ones, Int(x *% f) - answer.ones, known)

  // So that's still true once the factor's twos are divided out of both.
  odd = factor.ones >> twos
  rest = answer.ones >> twos
  odd_part_is_odd(factor, twos)
  sums_keep_twos(answer.ones - x * factor.ones, factor.ones * x, twos)
  twos_divide_out(rest - x * odd, twos, width)

  undo = inverse(odd)
  undoing_keeps_twos(rest, x, odd, undo, width)
  low_bits_allow(rest *% undo, x, width)
}

proof fn odd_part_is_odd(factor: Bits, twos: Int) {
  require factor.is_possible(), twos == low_run(factor.zeros), twos < low_run(factor.known())
  claim (factor.ones >> twos) % 2 == 1 by bits
}

proof fn undoing_keeps_twos(rest: u32, x: u32, odd: u32, undo: u32, width: Int) {
  require 0 <= width <= 32, has_twos(rest - x * odd, width), has_twos(odd * undo - 1, width)
  claim has_twos(x - Int(rest *% undo), width)

  multiples_keep_twos(rest - x * odd, undo, width)
  multiples_keep_twos(odd * undo - 1, x, width)
}

// The new guess's error is minus the square of the old one's.
proof fn newton_doubles(odd: u32, guess: u32, count: Int) {
  require 0 <= count <= 32

  spec width = min(2 * count, 32)
  spec next = guess *% (2 -% odd *% guess)
  claim if has_twos(odd * guess - 1, count) { has_twos(odd * next - 1, width) }

  error = odd * guess - 1
  if not has_twos(error, count) { return }
  factor = 2 -% odd *% guess
  wrapping_keeps_twos(odd, guess, width)

  fewer_twos(factor - 2 + Int(odd *% guess), 32, width)
  wrapping_keeps_twos(guess, factor, width)
  twos_add_up(error, error, count, count, width)
}

// Whether 2 to the power of `count` divides n.
spec fn has_twos(n: Int, count: Int) -> Bool {
  opaque
  count >= 0 and n.floor_mod(1 << count) == 0
}

proof fn low_runs_agree(value: Bits, word: u32) {
  require value.allows(word)
  claim low_run(value.known()) <= 32 and low_run(value.zeros) <= 32
  claim has_twos(word - value.ones, low_run(value.known()))
  claim has_twos(word, low_run(value.zeros)) and has_twos(value.ones, low_run(value.zeros))

  cleared_runs_are_twos(word & ~value.known(), value.known())
}

proof fn cleared_runs_are_twos(word: u32, mask: u32) {
  require (word & mask) == 0
  claim has_twos(word, low_run(mask))
}

proof fn low_bits_allow(known: u32, word: u32, width: Int) {
  require 0 <= width <= 32, has_twos(word - known, width)
  claim low_bits(known, width).allows(word)

  mask = u32((1 << width) - 1)
  prove (word & mask) == (known & mask)
}

proof fn wrapping_keeps_twos(a: u32, b: u32, width: Int) {
  require 0 <= width <= 32
  claim has_twos(Int(a *% b) - a * b, width)
}

proof fn twos_add_up(a: Int, b: Int, in_a: Int, in_b: Int, width: Int) {
  require has_twos(a, in_a), has_twos(b, in_b), 0 <= width <= in_a + in_b
  claim has_twos(a * b, width)

  twos_factor_out(a, in_a)
  twos_factor_out(b, in_b)
  rest = a.floor_div(1 << in_a) * b.floor_div(1 << in_b)

  // The product has the twos of both factors.
  prove a * b == rest * (1 << (in_a + in_b))
  fewer_twos(a * b, in_a + in_b, width)
}

proof fn twos_divide_out(n: Int, twos: Int, width: Int) {
  require twos >= 0, width >= 0, has_twos(n * (1 << twos), twos + width)
  claim has_twos(n, width)

  rest = (n * (1 << twos)).floor_div(1 << (twos + width))
  scaling_keeps_order(n, rest * (1 << width), 1 << twos)
}

proof fn fewer_twos(n: Int, count: Int, fewer: Int) {
  require has_twos(n, count), 0 <= fewer <= count
  claim has_twos(n, fewer)
}

proof fn sums_keep_twos(a: Int, b: Int, count: Int) {
  require has_twos(a, count), has_twos(b, count)
  claim has_twos(a + b, count), has_twos(a - b, count)
}

proof fn multiples_keep_twos(n: Int, factor: Int, count: Int) {
  require has_twos(n, count)
  claim has_twos(n * factor, count)
}

proof fn twos_factor_out(n: Int, count: Int) {
  require has_twos(n, count)
  claim count >= 0 and n == n.floor_div(1 << count) * (1 << count)
}
