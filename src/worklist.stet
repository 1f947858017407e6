// The steps that need another look, handed out in sweeps: backward from the crash until none is
// left in that direction, then forward, and so on. What one step learns is then carried along the
// path within the same sweep.

const word_bits = 64

// A bit for each step, and above those a bit for each word that isn't 0, and so on up to a single
// word. So a sweep skips any stretch of settled steps in a few operations.
pub type Worklist { levels: List<List<u64>>, position: Int, is_going_backward: Bool = true }

// Makes an empty list, for the numbers below `size`.
pub fn Worklist.new(size: Size) -> Worklist {
  var levels = List<List<u64>>(), width = size
  loop {
    width = width / word_bits + 1
    levels.push(List.filled(width, u64(0)))
    if width == 1 { return Worklist { levels, position: size } }
  }
}

pub fn Worklist.add(edit self, item: Size) {
  var at = item
  for edit level in @levels {
    before = level[at / word_bits]
    level[at / word_bits] = before | bit(at)
    if before != 0 { return }
    at /= word_bits
  }
}

pub fn Worklist.next(edit self) -> Size? {
  if @levels[@levels.size - 1][0] == 0 { return none }
  item = @nearest() else {
    @is_going_backward = not @is_going_backward
    @nearest() else panic("an item that isn't ahead is behind")
  }

  @remove(item)
  @position = item
  item
}

fn Worklist.remove(edit self, item: Size) {
  var at = item
  for edit level in @levels {
    level[at / word_bits] &= ~bit(at)
    if level[at / word_bits] != 0 { return }
    at /= word_bits
  }
}

// Finds the first item at or beyond the position, in the sweep's direction.
fn Worklist.nearest(self) -> Size? {
  var at = @position
  for height, level in @levels {
    below = bit(at) - 1
    beyond = if @is_going_backward { below } else { ~(below | bit(at)) }
    ahead = level[at / word_bits] & if height == 0 { beyond | bit(at) } else { beyond }
    at /= word_bits
    if ahead == 0 { continue }

    at = at * word_bits + @first_of(ahead)
    for lower in reverse @levels[..height] { at = at * word_bits + @first_of(lower[at]) }
    return at
  }

  none
}

fn Worklist.first_of(self, word: u64) -> Int {
  if @is_going_backward { word.bit_width() - 1 } else { word.trailing_zeros() }
}

fn bit(at: Int) -> u64 { u64(1) << (at % word_bits) }
