import random

test "a sweep finishes before it turns around" {
  var list = Worklist(10_000)
  for item in [5, 9_000, 70, 70] { list.add(item) }
  expect list.next() == 9_000
  list.add(9_999)
  list.add(9_001)
  for item in [70, 5, 9_001, 9_999] { expect list.next() == item }
  expect list.next() is none
}

test "it matches a plain list" (seed: Int) {
  var rng = random.new(seed)
  for size in [1, 63, 64, 65, 4096, 300_000] {
    var list = Worklist(size), plain = List<Int>(), position = size, is_backward = true
    for _ in 0..100 {
      if rng.chance(0.55) {
        item = rng.below(size)
        list.add(item)
        plain.push_unique(item)
        continue
      }

      behind = plain.filter(item => item <= position).max()
      ahead = plain.filter(item => item >= position).min()
      expected = if is_backward { behind else ahead } else { ahead else behind }
      expect list.next() == expected
      if expected is some(taken) {
        if taken != position { is_backward = taken < position }
        position = taken
        plain.retain(item => item != taken)
      }
    }
  }
}
