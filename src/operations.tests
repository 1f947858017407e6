import random { Rng }
import ./bits { unknown }
import ./samples { blur, random_word }

fn forget_some(word: u32, edit rng: Rng) -> Bits {
  if rng.chance(0.5) { blur(word, edit rng) } else { bits.partly(word, random_word(edit rng)) }
}

test "no rule loses the real words, or what was known" (seed: Int, operation: Operation) {
  var rng = random.new(seed)
  for _ in 0..200 {
    left = random_word(edit rng)
    right = random_word(edit rng)
    answer = operation.apply(left, right) else continue
    known = Equation {
      left: forget_some(left, edit rng),
      right: forget_some(right, edit rng),
      answer: forget_some(answer, edit rng),
    }

    learned = learn(operation, known)
    expect learned.allows(left, right, answer)
    expect learned.either(known) == known
  }
}

test "known operands give the machine's answer" (operation: Operation, left: u32, right: u32) {
  learned =
    learn(operation, Equation { left: exactly(left), right: exactly(right), answer: unknown })
  expect learned.answer.word() == operation.apply(left, right)
}

test "multiplying by an odd number is undone" (left: u32, factor: u32) {
  odd = factor | 1
  known = Equation { left: unknown, right: exactly(odd), answer: exactly(left *% odd) }
  expect learn(:multiply, known).left == exactly(left)
}

test "an even factor loses high bits, and a division loses low ones" {
  known = Equation { left: unknown, right: exactly(48), answer: exactly(48 * 5) }
  expect "{learn(:multiply, known).left}" == "_0000005"
  expect "{learn(:divide, known).left}" == "00002d[00__]_"
}

test "a remainder is below its divisor, and a small product stays small" {
  index = learn(:remainder, Equation { left: unknown, right: exactly(10), answer: unknown }).answer
  expect "{index}" == "0000000_"
  scaled = learn(:multiply, Equation { left: index, right: exactly(12), answer: unknown }).answer
  expect "{scaled}" == "000000_[__00]"
}
