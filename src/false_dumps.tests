// Tells one lie in the dump of a random crash, with any input and any length of log, and checks
// what's reported.
import random { Rng }
import ./bits { Bits }
import ./dump { Branch, Dump }
import ./machine { Cause, Comparison }
import ./path { Contradiction }
import ./recovery { History, recover }
import ./samples { Crash, Kind, RealStep, drop_start, random_word, read_partly }

// A crash with one more instruction, at a random place. `steps` are the logged steps that ran it.
data Planted { crash: Crash, real: List<RealStep>, steps: List<Int> }

fn plant(instruction: Str, kind: Kind, edit rng: Rng) -> Planted {
  sample = kind.crash(rng.below(1 << 32))
  var lines = sample.source.lines()
  var at = rng.below(lines.size)

  // It may end in a label, which can't be alone above a row.
  while lines[at].starts_with("data") { at += 1 }
  lines.insert(at, instruction)
  crash = samples.crash(lines.join("\n"), sample.input, sample.log_size)
  real = crash.logged_steps()
  var steps = List<Int>()
  for step, ran in real {
    if crash.program.code[ran.position].line_number == at + 1 { steps.push(step) }
  }

  Planted { crash, real, steps }
}

fn Planted.expect_report(self, dump: Dump, step: Int?) {
  _ = recover(@crash.program, dump) catch e {
    expect e.step == step and e.position == @real[e.step].position
    return
  }

  expect step is none
}

fn random_bit(edit rng: Rng) -> u32 { u32(1) << rng.below(32) }

test "a false register is reported at the step that last wrote it" (seed: Int) {
  var rng = random.new(seed)
  planted = plant("mov r9, {random_word(edit rng)}", each(Kind.all), edit rng)
  var dump = copy planted.crash.dump
  dump.registers[9] ^= random_bit(edit rng)

  // If no logged step wrote it, only a log that reaches the start says what it should be.
  unwritten: Int? = if dump.dropped == 0 { planted.real.size - 1 } else { none }
  planted.expect_report(dump, planted.steps.last() else unwritten)
}

test "a false word of memory is reported at the step that last stored it" (seed: Int) {
  expect_false_word_report(seed, each(u32(0x14), 0xfff0), each(Kind.all))
}

test "a later store may take the blame for a false word" {
  expect_false_word_report(65532, 0x14, :scattered)  // Its address is a pointer.
}

test "a store isn't blamed for a false word just because its index carries into bit 15" {
  expect_false_word_report(31623201, 0xfff0, :scattered)
}

fn expect_false_word_report(seed: Int, address: u32, kind: Kind) {
  var rng = random.new(seed)
  planted = plant("store [{address}], {random_word(edit rng)}", kind, edit rng)
  store = planted.steps.last() else return
  honest = recover(planted.crash.program, planted.crash.dump)
  var dump = copy planted.crash.dump
  dump.memory[address] ^= random_bit(edit rng)
  var has_suspect = false
  for step in store + 1..planted.real.size - 1 {
    :store(base, _, word) = planted.real[step].instruction else continue
    could_explain = samples.could_store(honest, step, address)
      and honest.operand(word, step).allows(dump.memory[address])
    if could_explain { return }

    // A pointer could be anywhere, but none of the samples' tables has the false word.
    if base is :register(_) { has_suspect = true }
  }

  // If a later store takes the blame first, the evidence meets somewhere else.
  if has_suspect {
    expect recover(planted.crash.program, dump) fails Contradiction { .. }
  } else {
    planted.expect_report(dump, store)
  }
}

// The branch leads to the next instruction, so the lie leaves the path as it was.
test "a branch with a false outcome is reported at its step" (seed: Int, comparison: Comparison) {
  var rng = random.new(seed)
  operands = "{random_word(edit rng)}, {random_word(edit rng)}"
  planted = plant("{comparison.mnemonic} {operands}, on\non:", each(Kind.all), edit rng)
  step = rng.choice(planted.steps.filter(step => step > 0)) else return
  ran = planted.real[step]
  index = planted.real[..step].count(earlier => earlier.takes_branch())
  var dump = copy planted.crash.dump
  if ran.takes_branch() {
    dump.branches.remove(index)
  } else {
    dump.branches.insert(index, Branch { from: ran.position, to: ran.position + 1 })
  }

  planted.expect_report(dump, step)
}

test "a branch with a false target is reported at its step" (seed: Int) {
  var rng = random.new(seed)
  planted = plant("jump on\non:", each(Kind.all), edit rng)
  var index = 0
  for step, ran in planted.real[..planted.real.size - 1] {
    if not ran.takes_branch() { continue }

    // A return could go anywhere in the program.
    end = planted.crash.program.code.size + 1
    var dump = copy planted.crash.dump
    edit to = dump.branches[index].to
    to = if ran.instruction is :jump_to(_) { end } else { (to + rng.between(1, end)) % (end + 1) }
    planted.expect_report(dump, step)
    index += 1
  }
}

// A store, with every address that it could have touched.
data Stray { step: Int, addresses: List<u32>, word: Bits }

// Several stores near one address, of which only some bits are known. The log doesn't reach the
// start and nothing is loaded, so no other evidence bears on them.
fn stray_stores(near: u32, edit rng: Rng) -> (Crash, List<Stray>) {
  var lines = "", input = List<u32>(), strays = List<Stray>()
  for _ in 0..rng.between(1, 5) {
    real_offset = if rng.chance(0.7) { u32(rng.below(8)) } else { random_word(edit rng) }
    real = [near + u32(rng.below(16)) -% real_offset, real_offset, u32(rng.below(4))]
    known = real.map(word => samples.blur(word, edit rng))
    for index, each in known { lines.add("{read_partly("r{index + 1}", each)}\n") }
    input.extend(real)
    sums = samples.words_of(known[0]).flat_map(a => samples.words_of(known[1]).map(b => a +% b))
    addresses = Set.of(sums.filter(sum => 0x10 <= sum <= 0xffff)).keys()
    strays.push(Stray { step: 1 + lines.count("\n"), addresses, word: known[2] })
    lines.add("store [r1 + r2], r3\n")
  }

  wipe = "mov r0, 0\nmov r1, 0\nmov r2, 0\nmov r3, 0"
  (samples.crash("{drop_start} {lines}{wipe}\ntrap", input, log_size: 1), strays)
}

test "a store is reported just when it can't have gone anywhere" (seed: Int) {
  var rng = random.new(seed)
  (crash, strays) = stray_stores(each(u32(0x10), 0x3f8, 0x7ff8, 0xfff0), edit rng)
  var dump = copy crash.dump
  for stray in strays {
    for address in stray.addresses {
      dump.memory[address] = if rng.chance(0.1) { u32(rng.below(4)) } else { 0x1000 }
    }
  }

  // A false word at a known address would be a contradiction of another kind.
  for stray in strays {
    if stray.addresses is [only] { dump.memory[only] = stray.word.smallest() }
  }

  lost = strays.last_where(stray => {
    stray.addresses.all(address => {
      not stray.word.allows(dump.memory[address])
        and not strays.any(later => later.step > stray.step and later.addresses.has(address))
    })
  })

  Planted { crash, real: crash.logged_steps(), steps: [] }.expect_report(dump, lost?.step)
}

test "a history never has a store that can't have gone anywhere" (seed: Int) {
  crash = each(Kind.all).crash(seed)
  real = crash.logged_steps()
  erased = real[..real.size - 1].last_where(ran => ran.instruction is :store(_, _, _))?.address()
  var dump = copy crash.dump
  dump.memory[erased else return] = 0
  history = recover(crash.program, dump) catch _ { return }
  for step, ran in real[..real.size - 1] {
    :store(_, _, word) = ran.instruction else continue
    expect has_trace(history, dump, step, history.operand(word, step))
  }
}

fn has_trace(history: History, dump: Dump, store: Int, word: Bits) -> Bool {
  known = history.address(store) else panic("a store has an address")
  for address in max(known.smallest(), 0x10)..=min(known.largest(), 0xffff) {
    if not known.allows(address) or not samples.could_store(history, store, address) { continue }
    if word.allows(dump.memory[address]) { return true }
    for later in store + 1..history.crash_step() {
      if samples.could_store(history, later, address) { return true }
    }
  }

  false
}

type Lie = register | word | lost_branch | extra_branch | swapped_branches | target | cause | place

// The result is sometimes the honest dump.
fn Lie.tell(self, crash: Crash, edit rng: Rng) -> Dump {
  var dump = copy crash.dump
  positions = crash.program.code.size + 1
  count = dump.branches.size
  match self {
    :register => dump.registers[rng.below(5)] ^= random_bit(edit rng)
    :word => {
      watched = crash.watched_addresses()
      dump.memory[watched[rng.below(watched.size)]] ^= u32(1) << rng.below(4)
    }
    :lost_branch => if count > 0 { dump.branches.remove(rng.below(count)) }
    :extra_branch => if count > 0 {
      dump.branches.insert(rng.below(count + 1), crash.dump.branches[rng.below(count)])
    }
    :swapped_branches => if count > 0 { dump.branches.swap(rng.below(count), rng.below(count)) }
    :target => if count > 0 { dump.branches[rng.below(count)].to = rng.below(positions) }
    :cause => dump.cause = Cause.all[rng.below(Cause.all.size)]
    :place => dump.position = rng.below(positions)
  }

  dump
}

test "with the whole log and no input, every lie is caught" (seed: Int) {
  var rng = random.new(seed)
  crash = samples.random_crash(seed, reads_input: false, log_size: 4096)
  for lie in Lie.all {
    dump = lie.tell(crash, edit rng)
    if dump != crash.dump {
      expect recover(crash.program, dump) fails Contradiction { .. }
    }
  }
}

test "a lie is reported on the log's path, or else the history agrees with itself" (seed: Int) {
  var rng = random.new(seed)
  crash = each(Kind.all).crash(seed)
  watched = crash.watched_addresses()
  for lie in Lie.all {
    dump = lie.tell(crash, edit rng)
    visits = path.follow(crash.program, dump) catch _ { continue }
    history = recover(crash.program, dump) catch e {
      expect visits[e.step].position == e.position
      continue
    }

    last = history.crash_step()
    for number, word in dump.registers { expect history.register(number, last).word() == word }
    for address in watched {
      expect history.word(address, last).word() == dump.memory[address]
    }

    for step in 0..last { expect_possible_step(history, step, watched) }
  }
}

// What's shown before a step can't rule out what's shown after it.
fn expect_possible_step(history: History, step: Int, watched: [u32]) {
  visit = history.visits[step]
  instruction = history.program.code[visit.position].instruction
  address = history.address(step)
  match instruction {
    :move(to, from) => expect history.register(to, step + 1) == history.operand(from, step)
    :compute(operation, to, left, right) => {
      if history.operand(left, step).word() is some(a)
          and history.operand(right, step).word() is some(b) {
        expect history.register(to, step + 1).word() == operation.apply(a, b)
      }
    }
    :branch(comparison, left, right, _) => {
      if history.operand(left, step).word() is some(a)
          and history.operand(right, step).word() is some(b) {
        expect comparison.holds(a, b) == (visit.exit is :went_to(_))
      }
    }
    :load(to, _, _) => if address?.word() is some(exact) {
      expect history.register(to, step + 1).can_equal(history.word(exact, step))
    }
    :store(_, _, word) => if address?.word() is some(exact) {
      expect history.operand(word, step).can_equal(history.word(exact, step + 1))
    }
    :jump_to(target) => if visit.exit is :went_to(position) {
      expect history.operand(target, step).word() == u32(position)
    }
    :input(_) | :jump(_) | :call(_, _) | :trap | :halt => {}
  }

  for other in watched {
    if samples.could_store(history, step, other) { continue }
    expect history.word(other, step).can_equal(history.word(other, step + 1))
  }
}
