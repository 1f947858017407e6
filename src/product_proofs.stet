// Why the rule for products is sound. It's mostly arithmetic modulo powers of two.
part of operations

proof fn multiplying_keeps_the_truth(known: Equation, left: u32, right: u32, answer: u32) {
  require known.allows(left, right, answer), answer == left *% right
  claim multiply(known).allows(left, right, answer)

  prove answer == right *% left

  if exponent(known.right) is some(count) {
    powers_are_shifts(known.right, left, right)
    arithmetic.rules_keep_the_truth(Equation { ..known, right: count }, left, count.ones, answer)
  } else if exponent(known.left) is some(count) {
    powers_are_shifts(known.left, right, left)
    swapped = Equation { left: known.right, right: count, answer: known.answer }
    arithmetic.rules_keep_the_truth(swapped, right, count.ones, answer)
  } else {
    other_factor_keeps_the_truth(known.right, known.answer, right, left)
    other_factor_keeps_the_truth(known.left, known.answer, left, right)
    product_keeps_the_truth(known.left, known.right, left, right)
  }
}

// x * y - p * q is (x - p) * y + p * (y - q), and each of those terms has `width` low zeros.
proof fn product_keeps_the_truth(a: Bits, b: Bits, x: u32, y: u32) {
  require a.allows(x), b.allows(y)
  claim product(a, b).allows(x *% y)

  (p, q) = (a.ones, b.ones)
  width = min(min(low_run(a.known()) + low_run(b.zeros), low_run(b.known()) + low_run(a.zeros)), 32)
  low_runs_agree(a, x)
  low_runs_agree(b, y)
  twos_add_up(x - p, y, low_run(a.known()), low_run(b.zeros), width)
  twos_add_up(y - q, p, low_run(b.known()), low_run(a.zeros), width)
  sums_keep_twos((x - p) * y, (y - q) * p, width)
  prove has_twos(x * y - p * q, width)
  wrapping_keeps_twos(x, y, width)
  wrapping_keeps_twos(p, q, width)
  sums_keep_twos(Int(x *% y) - x * y, x * y - p * q, width)
  sums_keep_twos(Int(x *% y) - p * q, Int(p *% q) - p * q, width)
  low_bits_allow(p *% q, x *% y, width)

  if a.largest() * b.largest() <= all_bits {
    bits.limits_hold(a, x)
    bits.limits_hold(b, y)
    product_grows(p, q, x, y)
    product_grows(x, y, a.largest(), b.largest())
    prove x *% y == x * y
    within_keeps_the_truth(
      low_bits(p *% q, width),
      u32(p * q),
      u32(a.largest() * b.largest()),
      x *% y,
    )
  }
}

proof fn other_factor_keeps_the_truth(factor: Bits, answer: Bits, f: u32, x: u32) {
  require factor.allows(f), answer.allows(x *% f)
  claim other_factor(factor, answer).allows(x)

  twos = low_run(factor.zeros)
  known = low_run(factor.known() & answer.known())
  width = known - twos
  if width <= 0 { return }

  // In their known low bits, answer.ones is x * factor.ones.
  low_runs_agree(factor, f)
  low_runs_agree(answer, x *% f)
  prove known <= low_run(factor.known()) and known <= low_run(answer.known()) by bits
  fewer_twos(f - factor.ones, low_run(factor.known()), known)
  fewer_twos(Int(x *% f) - answer.ones, low_run(answer.known()), known)
  multiples_keep_twos(f - factor.ones, x, known)
  wrapping_keeps_twos(x, f, known)
  sums_keep_twos(Int(x *% f) - x * f, (f - factor.ones) * x, known)
  sums_keep_twos(Int(x *% f) - x * factor.ones, Int(x *% f) - answer.ones, known)
  prove has_twos(answer.ones - x * factor.ones, known)

  // So that's still true once the factor's twos are divided out of both.
  odd = factor.ones >> twos
  rest = answer.ones >> twos
  odd_part_is_odd(factor, twos)
  multiples_keep_twos(factor.ones, x, twos)
  fewer_twos(answer.ones - x * factor.ones, known, twos)
  sums_keep_twos(answer.ones - x * factor.ones, factor.ones * x, twos)
  shifts_divide(factor.ones, twos)
  shifts_divide(answer.ones, twos)
  multiply_both_sides(factor.ones, odd * (1 << twos), x)
  twos_divide_out(rest - x * odd, twos, width)

  undo = inverse(odd)
  fewer_twos(odd * undo - 1, 32, width)
  undoing_keeps_twos(rest, x, odd, undo, width)
  low_bits_allow(rest *% undo, x, width)
}

proof fn odd_part_is_odd(factor: Bits, twos: Int) {
  require factor.is_possible(), twos == low_run(factor.zeros), twos < low_run(factor.known())
  claim (factor.ones >> twos) % 2 == 1 by bits
}

proof fn undoing_keeps_twos(rest: u32, x: u32, odd: u32, undo: u32, width: Int) {
  require 0 <= width <= 32, has_twos(rest - x * odd, width), has_twos(odd * undo - 1, width)
  claim has_twos(x - Int(rest *% undo), width)

  multiples_keep_twos(rest - x * odd, undo, width)
  multiples_keep_twos(odd * undo - 1, x, width)
  sums_keep_twos((rest - x * odd) * undo, (odd * undo - 1) * x, width)
  prove has_twos(rest * undo - x, width)
  wrapping_keeps_twos(rest, undo, width)
  sums_keep_twos(Int(rest *% undo) - rest * undo, rest * undo - x, width)
  multiples_keep_twos(Int(rest *% undo) - x, -1, width)
}

proof fn odd_squares(odd: u32) {
  claim if odd % 2 == 1 { has_twos(odd * odd - 1, 3) }

  (eights, rest) = (odd / 8, odd % 8)
  prove odd * odd == 8 * (8 * eights * eights + 2 * eights * rest) + rest * rest
  prove if odd % 2 == 1 { (odd * odd - 1) % 8 == 0 } by { cases rest }
  unfold has_twos(odd * odd - 1, 3)
}

// The new guess's error is minus the square of the old one's.
proof fn newton_doubles(odd: u32, guess: u32, count: Int) {
  require 0 <= count <= 32

  spec width = min(2 * count, 32)
  spec next = guess *% (2 -% odd *% guess)
  claim if has_twos(odd * guess - 1, count) { has_twos(odd * next - 1, width) }

  error = odd * guess - 1
  if not has_twos(error, count) { return }
  factor = 2 -% odd *% guess
  wrapping_keeps_twos(odd, guess, width)
  prove has_twos(factor - 2 + Int(odd *% guess), 32) by {
    unfold has_twos(factor - 2 + Int(odd *% guess), 32)
  }

  fewer_twos(factor - 2 + Int(odd *% guess), 32, width)
  sums_keep_twos(factor - 2 + Int(odd *% guess), Int(odd *% guess) - odd * guess, width)
  multiples_keep_twos(factor - 1 + error, odd * guess, width)
  wrapping_keeps_twos(guess, factor, width)
  multiples_keep_twos(next - guess * factor, odd, width)
  sums_keep_twos((next - guess * factor) * odd, (factor - 1 + error) * (odd * guess), width)
  twos_add_up(error, error, count, count, width)
  sums_keep_twos(
    (next - guess * factor) * odd + (factor - 1 + error) * (odd * guess),
    error * error,
    width,
  )
}

// Whether 2 to the power of `count` divides n.
spec fn has_twos(n: Int, count: Int) -> Bool {
  opaque
  count >= 0 and n.floor_mod(1 << count) == 0
}

proof fn low_runs_agree(value: Bits, word: u32) {
  require value.allows(word)
  claim low_run(value.known()) <= 32 and low_run(value.zeros) <= 32
  claim has_twos(word - value.ones, low_run(value.known()))
  claim has_twos(word, low_run(value.zeros)) and has_twos(value.ones, low_run(value.zeros))

  prove word - value.ones == (word & ~value.known()) by bits

  cleared_runs_are_twos(word & ~value.known(), value.known())
  cleared_runs_are_twos(word, value.zeros)
  cleared_runs_are_twos(value.ones, value.zeros)
}

proof fn cleared_runs_are_twos(word: u32, mask: u32) {
  require (word & mask) == 0
  claim has_twos(word, low_run(mask))

  count = low_run(mask)
  prove (word & u32((1 << count) - 1)) == 0 by bits
  prove word % (1 << count) == 0 by { cases count }
  unfold has_twos(word, count)
}

proof fn low_bits_allow(known: u32, word: u32, width: Int) {
  require 0 <= width <= 32, has_twos(word - known, width)
  claim low_bits(known, width).allows(word)

  unfold has_twos(word - known, width)
  mask = u32((1 << width) - 1)
  prove word % (1 << width) == known % (1 << width) by { cases width }
  prove (word & mask) == (known & mask) by { cases width }
}

proof fn shifts_divide(word: u32, count: Int) {
  require 0 <= count < 32, has_twos(word, count)
  claim word == (word >> count) * (1 << count) by {
    unfold has_twos(word, count)
    cases count
  }
}

proof fn wrapping_keeps_twos(a: u32, b: u32, width: Int) {
  require 0 <= width <= 32
  claim has_twos(Int(a *% b) - a * b, width)

  prove has_twos(Int(a *% b) - a * b, 32) by { unfold has_twos(Int(a *% b) - a * b, 32) }

  fewer_twos(Int(a *% b) - a * b, 32, width)
}

proof fn twos_add_up(a: Int, b: Int, in_a: Int, in_b: Int, width: Int) {
  require has_twos(a, in_a), has_twos(b, in_b), 0 <= width <= in_a + in_b
  claim has_twos(a * b, width)

  twos_factor_out(a, in_a)
  twos_factor_out(b, in_b)
  shift_of_sum(in_a, in_b)
  rest = a.floor_div(1 << in_a) * b.floor_div(1 << in_b)
  prove a * b == rest * (1 << (in_a + in_b))
  multiples_have_twos(rest, in_a + in_b)
  fewer_twos(a * b, in_a + in_b, width)
}

proof fn twos_divide_out(n: Int, twos: Int, width: Int) {
  require twos >= 0, width >= 0, has_twos(n * (1 << twos), twos + width)
  claim has_twos(n, width)

  twos_factor_out(n * (1 << twos), twos + width)
  shift_of_sum(twos, width)
  rest = (n * (1 << twos)).floor_div(1 << (twos + width))
  scaling_keeps_order(n, rest * (1 << width), 1 << twos)
  multiples_have_twos(rest, width)
}

proof fn fewer_twos(n: Int, count: Int, fewer: Int) {
  require has_twos(n, count), 0 <= fewer <= count
  claim has_twos(n, fewer)

  twos_factor_out(n, count)
  shift_of_sum(count - fewer, fewer)
  multiples_have_twos(n.floor_div(1 << count) * (1 << (count - fewer)), fewer)
}

proof fn sums_keep_twos(a: Int, b: Int, count: Int) {
  require has_twos(a, count), has_twos(b, count)
  claim has_twos(a + b, count), has_twos(a - b, count)

  twos_factor_out(a, count)
  twos_factor_out(b, count)
  multiples_have_twos(a.floor_div(1 << count) + b.floor_div(1 << count), count)
  multiples_have_twos(a.floor_div(1 << count) - b.floor_div(1 << count), count)
}

proof fn multiples_keep_twos(n: Int, factor: Int, count: Int) {
  require has_twos(n, count)
  claim has_twos(n * factor, count)

  twos_factor_out(n, count)
  multiples_have_twos(n.floor_div(1 << count) * factor, count)
}

proof fn twos_factor_out(n: Int, count: Int) {
  require has_twos(n, count)
  claim count >= 0 and n == n.floor_div(1 << count) * (1 << count) by { unfold has_twos(n, count) }
}

proof fn multiples_have_twos(n: Int, count: Int) {
  require count >= 0
  claim has_twos(n * (1 << count), count) by { unfold has_twos(n * (1 << count), count) }
}
