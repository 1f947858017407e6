import random
import ./bits { exactly, unknown }
import ./machine { Operation }
import ./samples { blur, random_word, words_of }

fn try_every_pair(operation: Operation, known: Equation) -> Equation {
  var agreed = no_solution
  for left in words_of(known.left) {
    for right in words_of(known.right) {
      if operation.apply(left, right) is some(answer) and known.answer.allows(answer) {
        found = Equation { left: exactly(left), right: exactly(right), answer: exactly(answer) }
        agreed = agreed.either(found)
      }
    }
  }

  agreed
}

// Some answers have a wrong bit, which the rule has to notice if no other operands explain it.
fn expect_best_possible(seed: Int, operation: Operation, rule: fn(Equation) -> Equation) {
  var rng = random.new(seed)
  for _ in 0..20 {
    left = random_word(edit rng)
    right = random_word(edit rng)
    var answer = operation.apply(left, right) else panic("these operations have an answer")
    if rng.chance(0.2) { answer ^= u32(1) << rng.below(32) }
    known = Equation {
      left: blur(left, edit rng),
      right: blur(right, edit rng),
      answer: bits.partly(answer, random_word(edit rng)),
    }

    learned = rule(known)
    expect (if learned.is_possible() { learned } else { no_solution })
      == try_every_pair(operation, known)
  }
}

test "each rule teaches exactly what trying every pair of operands does" (seed: Int) {
  expect_best_possible(seed, :add, add)
  expect_best_possible(seed, :subtract, subtract)
  expect_best_possible(seed, :bit_and, bit_and)
  expect_best_possible(seed, :bit_or, bit_or)
  expect_best_possible(seed, :bit_xor, bit_xor)
  expect_best_possible(seed, :shift_left, shift_left)
  expect_best_possible(seed, :shift_right, shift_right)
}

test "an addition is undone" (left: u32, right: u32) {
  known = Equation { left: unknown, right: exactly(right), answer: exactly(left +% right) }
  expect add(known).left == exactly(left)
}

test "the bits that a shift drops stay blank" {
  known = Equation { left: unknown, right: exactly(8), answer: exactly(0xabcd00) }
  expect "{shift_left(known).left}" == "__00abcd"
  expect "{shift_right(known).left}" == "abcd00__"
}

test "a sum that needs a carry into its lowest bit has no solution" {
  even = bits.partly(0, 1)
  expect not add(Equation { left: even, right: even, answer: even.inverted() }).is_possible()
}
