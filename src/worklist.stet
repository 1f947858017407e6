// The steps that need another look, handed out in sweeps: backward from the crash until none is
// left in that direction, then forward, and so on. What one step learns is then carried along the
// path within the same sweep.

const word_bits = 64

// A bit for each step, and above those a bit for each word that isn't 0, and so on up to a single
// word. So a sweep skips any stretch of settled steps in a few operations.
pub type Worklist { levels: List<List<u64>>, position: Int, is_going_backward: Bool = true }
  claim @levels.size > 0 and @levels[@levels.size - 1].size == 1
  claim every height in 1..@levels.size {
    every at, word in @levels[height - 1] { word == 0 or is_set(@levels[height], at) }
  }

pub spec fn Worklist.has(self, item: Int) -> Bool { is_set(@levels[0], item) }

spec fn is_set(level: [u64], at: Int) -> Bool {
  opaque
  at >= 0 and level.get(at / word_bits) is some(word) and has_bit(word, at % word_bits)
}

// Makes an empty list, for the numbers below `size`.
pub fn Worklist.new(size: Size) -> Worklist {
  var levels = List<List<u64>>(), width = size
  loop {
    width = width / word_bits + 1
    levels.push(List.filled(width, u64(0)))
    if width == 1 { return Worklist { levels, position: size } }
  }
}

pub fn Worklist.add(edit self, item: Size) {
  claim @has(item)
  claim every other: Int {
    if (old self).has(other) { @has(other) }
  }

  var at = item
  for height in 0..@levels.size {
    invariant every h in 1..@levels.size {
      every i, word in @levels[h - 1] {
        word == 0 or is_set(@levels[h], i) or (h == height and i == at)
      }
    }

    invariant if height == 0 { at == item } else { is_set(@levels[0], item) }

    before = @levels[height][at / word_bits]
    @levels[height][at / word_bits] = before | bit(at)
    if before != 0 { return }
    at /= word_bits
  }
}

pub fn Worklist.next(edit self) -> Size? {
  // No item is lost.
  claim every item: Int {
    if (old self).has(item) { result == item or (result is not none and @has(item)) }
  }

  if @levels[@levels.size - 1][0] == 0 {
    prove every item: Int { not @has(item) } by { items_reach_the_top(self, 0, item) }
    return none
  }

  item = @nearest() else {
    @is_going_backward = not @is_going_backward
    @nearest() else panic("an item that isn't ahead is behind")
  }

  @remove(item)
  @position = item
  item
}

// Empties the list, and starts the next sweep backward from the end, as in a new one.
pub fn Worklist.reset(edit self) {
  while @next() is not none {}
  @position = @levels[0].size * word_bits - 1
  @is_going_backward = true
}

// Starts the next sweep forward from 0.
pub fn Worklist.go_forward(edit self) {
  @position = 0
  @is_going_backward = false
}

fn Worklist.remove(edit self, item: Size) {
  claim every other: Int {
    if other != item and (old self).has(other) { @has(other) }
  }

  var at = item
  for height in 0..@levels.size {
    invariant every h in 1..@levels.size {
      every i, word in @levels[h - 1] { word == 0 or is_set(@levels[h], i) }
    }

    invariant if height == 0 { at == item } else { @levels[height - 1].get(at) == 0 }

    after = @levels[height][at / word_bits] & ~bit(at)
    proof bits_are_apart(@levels[height], at)
    @levels[height][at / word_bits] = after
    if after != 0 { return }
    at /= word_bits
  }
}

// Finds the first item at or beyond the position, in the sweep's direction.
fn Worklist.nearest(self) -> Size? {
  var at = @position
  for height, level in @levels {
    below = bit(at) - 1
    beyond = if @is_going_backward { below } else { ~(below | bit(at)) }
    ahead = level[at / word_bits] & if height == 0 { beyond | bit(at) } else { beyond }
    at /= word_bits
    if ahead == 0 { continue }

    at = at * word_bits + @first_of(ahead)
    for lower in reverse @levels[..height] { at = at * word_bits + @first_of(lower[at]) }
    return at
  }

  none
}

fn Worklist.first_of(self, word: u64) -> Int {
  if @is_going_backward { word.bit_width() - 1 } else { word.trailing_zeros() }
}

fn bit(at: Int) -> u64 { u64(1) << (at % word_bits) }

proof fn bits_are_apart(level: [u64], at: Size) {
  require at / word_bits < level.size

  spec set = level.with_item_at(at / word_bits, level[at / word_bits] | bit(at))
  spec cleared = level.with_item_at(at / word_bits, level[at / word_bits] & ~bit(at))
  claim is_set(set, at)
  claim every other: Int {
    if other != at and is_set(level, other) { is_set(set, other) and is_set(cleared, other) }
  }
}

proof fn items_reach_the_top(list: Worklist, height: Int, at: Int) {
  require 0 <= height < list.levels.size
  decreases list.levels.size - height
  claim if is_set(list.levels[height], at) { list.levels[list.levels.size - 1][0] != 0 }

  if height + 1 < list.levels.size { items_reach_the_top(list, height + 1, at / word_bits) }
}
