import random
import ./samples { blur, random_word, words_of }

test "a comparison teaches exactly what trying every pair of words does" (seed: Int, held: Bool) {
  var rng = random.new(seed)
  for comparison in Comparison.all {
    first = random_word(edit rng)
    second = if rng.chance(0.3) { first } else { random_word(edit rng) }
    sides = Sides { left: blur(first, edit rng), right: blur(second, edit rng) }
    var expected = Sides { left: impossible, right: impossible }
    for left in words_of(sides.left) {
      for right in words_of(sides.right) {
        if comparison.holds(left, right) != held { continue }
        expected.left = expected.left.either(bits.exactly(left))
        expected.right = expected.right.either(bits.exactly(right))
      }
    }

    learned = learn(comparison, held, sides)
    if expected.left.is_possible() {
      expect learned == expected
    } else {
      expect not learned.left.is_possible()
    }
  }
}

test "a word that's below 256 has 24 high zeros" {
  learned = learn(:less_unsigned, true, Sides { left: bits.unknown, right: bits.exactly(256) })
  expect "{learned.left}" == "000000__"
}
