import random
import ./dump { Dump }
import ./recovery { recover }
import ./samples { Kind, drop_start }

// The plain version of the three tests. It goes by what the history shows, and supposes on a copy.
fn plain_candidates(history: History, dump: Dump, step: Step) -> List<u32> {
  var left = samples.reach_of(history, step).filter(address => {
    match history.program.code[history.visits[step].position].instruction {
      :load(to, _, _) => history.register(to, step + 1).can_equal(history.word(address, step))
      :store(_, _, word) => history.operand(word, step).allows(dump.memory[address])
        or has_later_store(history, step, address)
      else => false
    }
  })

  if left.size <= 256 {
    left.retain(address => {
      var trial = copy history, is_possible = true
      trial.narrow(step, bits.exactly(address), bits.unknown) catch _ { is_possible = false }
      is_possible
    })
  }

  left
}

fn has_later_store(history: History, step: Step, address: u32) -> Bool {
  for later in step + 1..history.crash_step() {
    if samples.could_store(history, later, address) { return true }
  }

  false
}

// What the step would show of its address and its word, with all that the candidates agree on.
fn with_agreed_bits(history: History, step: Step, left: [u32]) -> (Bits, Bits) {
  transfer = history.transfer(step) else panic("the step has candidates")
  var address = bits.impossible, word = bits.impossible
  for each in left {
    address = address.either(bits.exactly(each))
    word = word.either(if transfer.is_load { history.word(each, step) } else { bits.unknown })
  }

  (transfer.address.both(address), transfer.word.both(word))
}

// Looks at every step in every sweep, and returns the step of the contradiction, if there's one.
fn plain_search(edit history: History, dump: Dump, count: Size) -> Step? {
  var steps = List.filled_by(history.visits.size, step => step).last_items(count).reversed()
  loop {
    var has_gained = false
    for step in steps {
      while history.transfer(step) is some(transfer) and not transfer.address.is_exact() {
        left = plain_candidates(history, dump, step)
        if left.is_empty() { return step }
        (address, word) = with_agreed_bits(history, step, left)
        if address == transfer.address and word == transfer.word { break }
        history.narrow(step, address, word) catch e { return e.step }
        has_gained = true
      }
    }

    if not has_gained { return none }
    steps.reverse()
  }
}

fn contradicted_step(edit history: History, count: Size) -> Step? {
  search(edit history, count) catch e { return e.step }
  none
}

test "a search finds what a plain one does, in a damaged dump too" (seed: Int, kind: Kind) {
  set_time_limit(120s)
  var rng = random.new(seed)
  crash = kind.crash(seed)
  watched = crash.watched_addresses()
  var dump = copy crash.dump
  match rng.below(4) {
    0 => dump.registers[rng.below(4)] ^= u32(1) << rng.below(4)
    1 => dump.memory[watched[rng.below(watched.size)]] ^= u32(1) << rng.below(4)
    else => {}
  }

  var history = recover(crash.program, dump) catch _ { return }
  var plain = copy history
  count = rng.below(2 * history.visits.size)
  contradicted = contradicted_step(edit history, count)
  expect contradicted == plain_search(edit plain, dump, count)
  if contradicted is none {
    expect samples.shown(history, watched) == samples.shown(plain, watched)
  }
}

test "a search keeps every bit, and adds only true ones" (seed: Int, kind: Kind) {
  crash = kind.crash(seed)
  watched = crash.watched_addresses()
  var history = recover(crash.program, crash.dump)
  before = samples.shown(history, watched)
  search(edit history, history.visits.size)
  for at, after in samples.shown(history, watched) { expect after.both(before[at]) == after }
  crash.expect_true(history)
}

test "where has the real address, and nothing to add at a searched step" (seed: Int, kind: Kind) {
  set_time_limit(120s)
  var rng = random.new(seed)
  crash = kind.crash(seed)
  var history = recover(crash.program, crash.dump)
  first_searched = max(rng.between(-history.visits.size, history.visits.size), 0)
  search(edit history, history.visits.size - first_searched)
  for step, ran in crash.logged_steps() {
    transfer = history.transfer(step) else continue
    left = candidates(edit history, step)
    expect left == plain_candidates(history, crash.dump, step)
    expect ran.address() is some(real) and left.has(real)
    if step >= first_searched {
      expect with_agreed_bits(history, step, left) == (transfer.address, transfer.word)
    }
  }
}

test "a store whose every address leads to a contradiction is reported at its step" {
  var crash = samples.crash(
    "in r1\nand r1, r1, 6\nrem r2, r1, 10\nstore [0x20 + r1], 0\nmov r1, 0\ntrap",
    [2],
  )
  crash.dump.registers[2] = 3
  var history = recover(crash.program, crash.dump)
  expect search(edit history, 3) fails Contradiction { step: 3, .. }
}

test "hundreds of candidates give just the bits that they agree on" (seed: Int, is_load: Bool) {
  var rng = random.new(seed)
  access = if is_load { "load r1, [r1]\nand r2, r1, 0x100" } else { "store [r1], 0x100" }
  real = u32(rng.between(0x10, 0xffff))
  source = "data {real} 0x100\n{drop_start} in r1\n{access}\nmov r1, 0\ntrap"
  var crash = samples.crash(source, [real], log_size: 1)

  // Most differ from the real one in a few bits. One more may be the only one to differ in others.
  var varied: u32 = 0
  while varied.count_ones() < 10 { varied |= u32(1) << rng.below(16) }
  for _ in 0..rng.between(200, 600) {
    crash.dump.memory[real ^ (u32.wrap(rng.next()) & varied)] = 0x100
  }

  crash.dump.memory[rng.between(0x10, 0xffff)] = if rng.chance(0.5) { 0x100 } else { 0xffff_ffff }
  var history = recover(crash.program, crash.dump)
  expected = with_agreed_bits(history, 2, plain_candidates(history, crash.dump, 2))
  search(edit history, history.visits.size)
  expect history.transfer(2) is some(transfer) and (transfer.address, transfer.word) == expected
}
