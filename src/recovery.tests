import random
import ./samples { drop_start, read_partly }

fn history_of(source: Str, input: [u32] = [], log_size: Size = 4096) -> History {
  crash = samples.crash(source, input, log_size)
  recover(crash.program, crash.dump)
}

// Reads a word into r1, runs the lines, wipes r1, and shows what's recovered of that word.
fn recovered_input(lines: Str, word: u32) -> Text {
  "{history_of("in r1\n{lines}\nend: mov r1, 0\ntrap", [word]).register(1, 1)}"
}

test "a value that's overwritten is left blank" { expect recovered_input("", 7) == "________" }

test "additions are undone and copies are followed" {
  expect recovered_input("add r1, r1, 9\nmov r2, r1\nsub r3, 100, r2\nmov r2, 0", 7) == "00000007"
}

test "adding a register to itself is undone, in an address too" {
  expect recovered_input("add r2, r1, r1", 0x20) == "[_000]0000020"
  expect recovered_input("store [r1 + r1], 7", 0x20) == "[_000]0000020"
}

test "comparisons teach, whether or not they branch" {
  expect recovered_input("beq r1, 7, end", 7) == "00000007"
  expect recovered_input("bgeu r1, 256, end", 7) == "000000__"
  expect recovered_input("blt r1, 0, end", 0xffff_fff0) == "[1___]_______"
}

test "an address that didn't crash is mapped, and a return shows its target" {
  expect recovered_input("load r2, [r1]", 0x20) == "0000____"
  expect recovered_input("ret r1", 2) == "00000002"
}

test "what's learned backward is carried forward, and back again" {
  source = "in r1\nin r2\nadd r3, r1, 1\nadd r4, r1, r2\nmov r1, 0\nmov r2, 0\ntrap"
  expect history_of(source, [5, 6]).register(2, 2) == bits.exactly(6)
}

test "registers start at 0 only if the log reaches the start" {
  source = "mov r2, 9\n{drop_start} mov r1, 1\nmov r2, 1\ntrap"
  expect history_of(source).register(1, 0) == bits.exactly(0)
  expect history_of(source, log_size: 1).register(each(1, 2), 0) == bits.unknown
}

test "every known bit is what the machine held" (seed: Int) {
  crash = each(samples.Kind.all).crash(seed)
  crash.expect_true(recover(crash.program, crash.dump))
}

// Puts a false word in the dump's r1, and returns the report.
fn with_false_register(source: Str, input: u32, word: u32) -> Text {
  var crash = samples.crash(source, [input])
  crash.dump.registers[1] = word
  report_on(crash)
}

fn report_on(crash: samples.Crash, input: [u32]? = none) -> Text {
  _ = recover(crash.program, crash.dump, input) catch e { return "{e.step}: {e.reason}" }
  "no contradiction"
}

test "a register that contradicts the path is reported with its step" {
  expect with_false_register("in r2\nmov r1, 5\ntrap", 0, 6)
    == "1: this wrote 00000005, but the other evidence needs 00000006"
  expect with_false_register("in r1\nshl r1, r1, 4\ntrap", 0, 1)
    == "1: shl of ________ and 00000004 can't give 00000001"
  expect with_false_register("in r1\nadd r1, r1, r1\ntrap", 0, 1)
    == "1: add of ________ and ________ can't give 00000001"
  expect with_false_register("in r1\nbeq r1, 3, end\nend: trap", 3, 4)
    == "1: the path needs 00000004 to be equal to 00000003"
  expect with_false_register("in r1\nbeq r1, 3, end\nend: trap", 4, 3)
    == "1: the path needs 00000003 not to be equal to 00000003"
  expect with_false_register("in r1\nload r2, [r1]\ntrap", 16, 15)
    == "1: 0000000f + 00000000 isn't a mapped address that fits 0000000f"
  expect with_false_register("in r2\ntrap", 0, 1)
    == "1: the dump has 00000001 in r1, which started at 0 and was never written"
}

test "a register that contradicts the crash is reported at the crash" {
  expect with_false_register("in r1\nload r2, [r1]", 0, 16)
    == "1: 00000010 + 00000000 isn't a bad address"
  expect with_false_register("in r1\nrem r2, 1, r1", 0, 2)
    == "1: the path needs 00000002 to be equal to 00000000"
  expect with_false_register("in r1\nret r1", 3, 2)
    == "1: the path needs 00000002 to be below 00000002"
}

test "a copy is followed through memory" {
  expect recovered_input("store [0x20], r1", 7) == "00000007"
  expect recovered_input("store [0x20], r1\nload r2, [0x20]\nstore [0x20], 0", 7) == "00000007"
}

// Stores 7 somewhere from 0x20 to 0x23, and leaves no trace of where.
const stray_store = "in r1\nand r1, r1, 3\nstore [0x20 + r1], 7\nmov r1, 0"

test "a store to an unknown address casts doubt on just the words that it could have touched" {
  (address, expected) =
    each((0x1f, "00000005"), (0x20, "0000000[01_1]"), (0x23, "0000000[01_1]"), (0x24, "00000005"))
  wipe = "store [{address}], 0\nmov r2, 0"
  source = "data {address} 5\n{stray_store}\nload r2, [{address}]\n{wipe}\nstore [0x21], 0\ntrap"
  expect "{history_of(source, [1]).register(2, 5)}" == expected
}

test "a store to a table casts no doubt on a word below the table" {
  table_store = "and r2, r1, 0xff\nstore [0x40 + r2], r1\nmov r2, 0"
  expect recovered_input("store [0x20], r1\n{table_store}", 0) == "00000000"
}

test "a store is suspected at each sum of its base and its offset, and nowhere else" (seed: Int) {
  var rng = random.new(seed)
  real_offset = samples.random_word(edit rng)
  real_base = u32(rng.between(0x10, 0xffff)) -% real_offset
  base = samples.blur(real_base, edit rng)
  offset = samples.blur(real_offset, edit rng)
  store = "{read_partly("r1", base)}\n{read_partly("r2", offset)}\nstore [r1 + r2], 0"
  source = "{drop_start} {store}\nmov r0, 0\nmov r1, 0\nmov r2, 0\ntrap"
  history = history_of(source, [real_base, real_offset], log_size: 1)

  sums = Set.of(samples.words_of(base).flat_map(a => samples.words_of(offset).map(b => a +% b)))
  for sum in sums {
    for address in [sum, sum -% 1, sum +% 1, sum ^ (u32(1) << rng.below(16))] {
      if not machine.is_mapped(address) { continue }
      is_in_reach = sums.has(address)
      expect history.word(address, 0) == if is_in_reach { bits.unknown } else { bits.exactly(0) }
      expect (history.last_possible_store(address, history.crash_step()) is not none) == is_in_reach
    }
  }
}

test "a sum teaches as much in an address as it does in an add" (seed: Int) {
  var rng = random.new(seed)
  (base, offset) = (each("r1", "3"), each("r1", "r2", "3"))
  access = each("load r4, [PLACE]", "store [PLACE], 0", "store [PLACE], 7")
  input = List.filled_by(2, _ => u32(rng.below(1 << rng.below(18))))  // Some of the sums crash.
  first = read_partly("r1", samples.blur(input[0], edit rng))
  second = read_partly("r2", samples.blur(input[1], edit rng))
  wipe = "mov r1, 0\nmov r2, 0\nmov r3, 0"
  source = "{first}\n{second}\nmov r0, 0\nadd r3, {base}, {offset}\n{access}\n{wipe}\ntrap"
  direct = history_of(source.replace("PLACE", "{base} + {offset}"), input)
  by_add = history_of(source.replace("PLACE", "r3"), input)

  access_step = 8
  expect direct.address(access_step) is some(address) and by_add.address(access_step) == address
  for number in [1, 2] {
    expect direct.register(number, access_step) == by_add.register(number, access_step)
  }
}

test "a store that could be anywhere casts doubt on both ends of memory" {
  address = each(0x10, 0xffff)
  source = "in r1\nstore [r1], 7\nin r1\nstore [r1], 7\nmov r1, 0\nstore [{address}], 0\ntrap"
  history = history_of(source, [0x20, 0x20])
  expect "{history.word(u32(address), 1)}" == "00000000"
  expect "{history.word(u32(address), 2)}" == "0000000[0___]"
}

test "a lost store is placed at either end of memory" {
  address = each(u32(0x10), 0xffff)
  history = history_of("in r1\nstore [r1 - 1], 7\nmov r1, 0\ntrap", [address + 1])
  expect history.register(1, 1) == bits.exactly(address + 1)
}

test "each further store to an unknown address widens the doubt" {
  stores = ["1", "2", "4", "8"].map(word => stray_store.replace("7", word)).join("\n")
  source = "{stores}\nload r2, [0x20]\nmov r2, 0\nstore [0x20], 0\nstore [0x21], 0\ntrap"
  expect "{history_of(source, [0, 1, 1, 1]).register(2, 17)}" == "0000000_"
}

test "before a store to an unknown address, the dump only vouches for what it can't have written" {
  history = history_of("data 0x23 9 7\n{drop_start} {stray_store}\ntrap", [2], log_size: 1)
  expect history.word(0x22, 0) == bits.unknown
  expect history.word(0x23, 0) == bits.exactly(9)  // The store didn't write a 9.
  expect history.word(0x24, 0) == bits.exactly(7)  // The store couldn't reach this far.
  expect history.word(0x22, 4) == bits.exactly(7)
}

test "the only store that could have changed a word is placed there" {
  expect history_of("{stray_store}\ntrap", [2]).address(2) == bits.exactly(0x22)
}

test "neither of two stores is blamed for what either could have done" {
  history = history_of("{stray_store}\n{stray_store}\ntrap", [2, 2])
  expect history.address(each(2, 6)) == bits.partly(0x20, ~3)
}

test "memory that contradicts the path is reported with its step" {
  (source, expected) = each(
    ("mov r1, 1\ntrap", "1: the dump has 00000009 at 0x0020, which held 00000000 at the start"),
    (
      "store [0x20], 1\n{stray_store}\ntrap",
      "0: the dump has 00000009 at 0x0020, which held 00000001 after step 0",
    ),
  )

  var crash = samples.crash(source, [1])
  crash.dump.memory[0x20] = 9
  expect report_on(crash) == "{expected}, and no store since fits"
  expect with_false_register("store [0x20], 1\nload r1, [0x20]\nstore [0x20], 0\ntrap", 0, 2)
    == "1: this read 00000002 from 0x0020, which held 00000001 after step 0, and no store since fits"
}

test "with the whole log and no input, any false bit in the dump is caught" (seed: Int, pick: u8) {
  var crash = samples.random_crash(seed, reads_input: false, log_size: 4096)
  bit = u32(1) << (pick % 32)
  if pick % 3 == 0 {
    crash.dump.registers[pick % 5] ^= bit
  } else {
    crash.dump.memory[samples.busy_start + pick % 11] ^= bit
  }

  expect recover(crash.program, crash.dump) fails Contradiction { .. }
}

test "with the whole log and no input, nothing is left blank" (seed: Int) {
  crash = samples.random_crash(seed, reads_input: false, log_size: 4096)
  history = recover(crash.program, crash.dump)
  for step in 0..history.visits.size {
    for number in 0..machine.register_count { expect history.register(number, step).is_exact() }
    for address in samples.busy_start..samples.busy_end {
      expect history.word(u32(address), step).is_exact()
    }
  }
}

// The plain version of the rule for a read, which has no index and watches nothing. It walks back
// over every step, and lists each source as the address and the word that it's known to have had.
fn plain_sources(
  history: History,
  dump: Dump,
  address: u32,
  step: Step,
  seen: Bits,
) -> List<(Bits, Bits)> {
  here = bits.exactly(address)
  var sources = List<(Bits, Bits)>()
  for earlier, relation in reverse history.flow.relations[..step] {
    (:load(place, word) | :store(place, word)) = relation else continue
    used = history.values.of(place.address)
    could_be_source = used == here or samples.could_store(history, earlier, address)
    if could_be_source and history.values.of(word).can_equal(seen) {
      sources.push((used, history.values.of(word)))
    }

    if used == here { return sources }
  }

  start = if dump.covers_whole_run() { bits.exactly(history.program.memory[address]) } else { seen }
  if start.can_equal(seen) { sources.push((here, start)) }
  sources
}

fn expect_settled_read(history: History, dump: Dump, address: u32, step: Step, seen: Bits) {
  sources = plain_sources(history, dump, address, step, seen)
  var agreed = bits.impossible
  for (_, word) in sources { agreed = agreed.either(seen.both(word)) }
  expect agreed == seen
  if sources is [only] { expect only == (bits.exactly(address), seen) }
}

test "a plain sweep of every step finds nothing that the worklist missed" (seed: Int) {
  expect_nothing_missed(each(samples.Kind.all).crash(seed))
}

// The list's stores cast doubt on the sample's words until the last of them has been placed.
test "a stampede leaves nothing for a plain sweep to find" (seed: Int, kind: samples.Kind) {
  set_time_limit(120s)
  var rng = random.new(seed)
  sample = kind.crash(seed)
  nodes = rng.sample(List.filled_by(1000, at => u32(0x1000 + at)), 400)
  list = "in r9\nstore [r9], r10\nmov r10, r9\n".repeat(nodes.size)
  input = sample.input[..numbers_read(sample)] + nodes
  expect_nothing_missed(samples.crash(sample.source.replace("trap", "{list}trap"), input))
}

fn expect_nothing_missed(crash: samples.Crash) {
  history = recover(crash.program, crash.dump)
  var swept = copy history.values
  for step, relation in history.flow.relations {
    inference.apply(relation, edit swept)
    expect swept.next_changed() is none
    if relation is :load(place, word) and swept.of(place.address).word() is some(address) {
      expect_settled_read(history, crash.dump, address, step, swept.of(word))
    }
  }

  for address in crash.watched_addresses() {
    final = bits.exactly(crash.dump.memory[address])
    expect_settled_read(history, crash.dump, address, history.visits.size, final)
  }
}

test "a store can't have gone below 0x10, though its known bits allow it" {
  source = "in r1\nand r1, r1, 0x30\nstore [r1], 0\nmov r1, 0\ntrap"
  var crash = samples.crash("{drop_start} {source}", [0x20], log_size: 1)
  for address in [0x10, 0x20, 0x30] { crash.dump.memory[address] = 1 }
  expect report_on(crash).starts_with("3: this stored 00000000 at 000000[00__]0, but")
}

// The plain version of a supposition, which works on a copy and looks at every store.
fn plainly_supposes(history: History, step: Step, address: u32) -> Bool {
  (:load(place, _) | :store(place, _)) = history.flow.relations[step] else return false
  var trial = copy history
  trial.pending.reset()
  trial.memory.mark()
  {
    trial.values.learn(place.address, bits.exactly(address))
    trial.settle()
    trial.account_for_stores()
  } catch _ {
    return false
  }

  true
}

test "a supposition answers as it would on a copy, and leaves nothing behind" (seed: Int) {
  var rng = random.new(seed)
  crash = each(samples.Kind.all).crash(seed)
  untouched = recover(crash.program, crash.dump)
  watched = crash.watched_addresses()
  var history = copy untouched, guesses = List<(Step, u32)>()
  for step in 0..history.visits.size {
    transfer = history.transfer(step) else continue
    for address in watched {
      if transfer.reach.has(address) and not transfer.address.is_exact() {
        guesses.push((step, address))
      }
    }
  }

  rng.shuffle(edit guesses)
  for (step, address) in guesses.first_items(40) {
    expect history.can_suppose(step, address) == plainly_supposes(untouched, step, address)
  }

  expect samples.shown(history, watched) == samples.shown(untouched, watched)
}

test "an address can't be supposed if it leaves an earlier store nowhere to have gone" {
  var history =
    history_of("{stray_store}\n{stray_store.replace("7", "0").replace("3", "7")}\ntrap", [2, 2])
  address = each(u32(0x20), 0x23, 0x24, 0x27)
  expect history.can_suppose(6, address) == (address < 0x24)
}

// The samples' own logs seldom reach the start, or are empty.
fn crash_with_any_log(kind: samples.Kind, edit rng: random.Rng) -> samples.Crash {
  sample = kind.crash(rng.below(1 << 32))
  samples.crash(sample.source, sample.input, [0, 1, sample.log_size, 4096][rng.below(4)])
}

fn numbers_read(crash: samples.Crash) -> Size { crash.input.size - crash.rewind(0).input.size }

test "with its input, a history is true, has no blank and loses no bit" (seed: Int) {
  var rng = random.new(seed)
  crash = crash_with_any_log(each(samples.Kind.all), edit rng)
  input = crash.input.first_items(numbers_read(crash) + rng.below(3))
  history = recover(crash.program, crash.dump, input)
  crash.expect_true(history)

  watched = crash.watched_addresses()
  without = samples.shown(recover(crash.program, crash.dump), watched)
  for at, shown in samples.shown(history, watched) {
    expect shown.is_exact() and shown.both(without[at]) == shown
  }
}

test "a changed input is a contradiction just if it wouldn't leave the dump" (seed: Int) {
  var rng = random.new(seed)
  crash = crash_with_any_log(each(samples.Kind.all), edit rng)
  var input = crash.input + [0]
  at = rng.below(numbers_read(crash) + 1)
  match rng.below(4) {
    0 => input.remove(at)
    1 => input.insert(at, samples.random_word(edit rng))
    2 => input[at] ^= u32(1) << rng.below(2)
    else => input[at] ^= u32(1) << rng.below(32)
  }

  var rerun = Emulator(crash.program, input, crash.log_size)
  if rerun.run(100_000) is some(:crashed(cause)) and rerun.dump(cause) == crash.dump {
    samples.crash(crash.source, input, crash.log_size)
      .expect_true(recover(crash.program, crash.dump, input))
  } else {
    expect recover(crash.program, crash.dump, input) fails Contradiction { .. }
  }
}

test "an input that's cut short is reported at the first `in` with no number" (seed: Int) {
  var rng = random.new(seed)
  crash = crash_with_any_log(each(samples.Kind.all), edit rng)
  lost_steps = crash.length - crash.logged_steps().size
  var reads = List<Int>()
  for at, ran in crash.real_steps(crash.length) {
    if ran.instruction is :input(_) { reads.push(at - lost_steps) }
  }

  if reads.is_empty() { return }
  kept = rng.below(reads.size)
  report = report_on(crash, crash.input[..kept])
  if reads[kept] >= 0 {
    expect report == "{reads[kept]}: the input has no number left for this to read"
  } else {
    expect report.starts_with("0: with this input, the program has no number left to read at line")
  }
}

test "a number that conflicts is reported, even if it was read before step 0" {
  source = "in r1\nin r2\nstore [0x20], r2\n{drop_start} in r2\ntrap"
  crash = samples.crash(source, [1, 2, 3], log_size: 1)
  expect report_on(crash, [1, 2, 3, 9]) == "no contradiction"
  expect report_on(crash, [9, 2, 3])
    == "2: the dump has 00000001 in r1, which this input leaves at 00000009, and which no step wrote"
  expect report_on(crash, [1, 9, 3])
    == "2: the dump has 00000002 at 0x0020, which held 00000009 at the start, and no store since fits"
  expect report_on(crash, [1, 2, 9, 3])
    == "1: the input has 00000009, but the other evidence needs 00000003"
}

test "of the registers that didn't stay at 0, the lowest is reported, with the input too" {
  var crash = samples.crash("in r2\ntrap", [5])
  for number in [1, 3] { crash.dump.registers[number] = 7 }
  for report in [report_on(crash), report_on(crash, [6])] {
    expect report == "1: the dump has 00000007 in r1, which started at 0 and was never written"
  }
}
