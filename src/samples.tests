// Real crashes for the tests to work back from, of written programs and of random ones.
import random { Rng }
import ./arithmetic { Equation }
import ./assembly
import ./bits { Bits }
import ./dump { Dump }
import ./emulator { Emulator }
import ./machine { Comparison, Instruction, Operand, Operation, Program, register_count }
import ./recovery { History }

// With room for one branch, the log drops the first of these two jumps, and the run's start with
// it. Step 0 is then the second jump, and nothing is known of the machine there. The text ends in a
// label, for the instruction that follows.
pub const drop_start = "jump a\na: jump b\nb:"

// `length` counts the instructions that ran, including the one that crashed.
pub data Crash {
  source: Text,
  log_size: Size,
  program: Program,
  input: List<u32>,
  dump: Dump,
  length: Size,
}

pub fn crash(source: Str, input: [u32] = [], log_size: Size = 4096) -> Crash {
  program = assembly.parse(source)
  var emulator = Emulator(program, input, log_size)
  for length in 1..100_000 {
    stop = emulator.step() else continue
    :crashed(cause) = stop else break
    return Crash { source, log_size, program, input, dump: emulator.dump(cause), length }
  }

  panic("the sample didn't crash")
}

// Returns the real machine, as it was before the first of the run's last `steps` steps.
pub fn Crash.rewind(self, steps: Size) -> Emulator {
  require steps <= @length

  var emulator = Emulator(@program, @input, 0)
  for _ in 0..@length - steps { _ = emulator.step() }
  emulator
}

// One instruction that really ran, with the registers as it began.
pub data RealStep { position: Size, instruction: Instruction, registers: [u32; register_count] }

// Lists the run's last `steps` steps.
pub fn Crash.real_steps(self, steps: Size) -> List<RealStep> {
  var real = @rewind(steps), found = List<RealStep>()
  for _ in 0..steps {
    instruction = @program.code[real.position].instruction
    found.push(RealStep { position: real.position, instruction, registers: real.registers })
    _ = real.step()
  }

  found
}

pub fn RealStep.operand(self, operand: Operand) -> u32 {
  match operand {
    :register(number) => @registers[number]
    :constant(word) => word
  }
}

pub fn RealStep.address(self) -> u32? {
  (:load(_, base, offset) | :store(base, offset, _)) = @instruction else return none
  @operand(base) +% @operand(offset)
}

pub fn RealStep.written_register(self) -> Int? {
  match @instruction {
    :move(to, _) | :compute(_, to, _, _) | :load(to, _, _) | :input(to) | :call(to, _) => to
    else => none
  }
}

pub fn RealStep.takes_branch(self) -> Bool {
  match @instruction {
    :branch(comparison, left, right, _) => comparison.holds(@operand(left), @operand(right))
    :jump(_) | :call(_, _) | :jump_to(_) => true
    else => false
  }
}

// The steps that the dump's log reaches.
pub fn Crash.logged_steps(self) -> List<RealStep> {
  steps = @real_steps(@length)
  if @dump.dropped == 0 { return steps }
  var first = steps.size - 1, branches = 0
  while branches < @dump.branches.size {
    first -= 1
    if steps[first].takes_branch() { branches += 1 }
  }

  copy steps[first..]
}

// The words where a mistake would show: those that the run used and their neighbors, the busy ones,
// and the ends of memory.
pub fn Crash.watched_addresses(self) -> List<u32> {
  var watched = Set.of([u32(machine.first_address), machine.memory_size - 1])
  for address in busy_start - 1..=busy_end { watched.add(u32(address)) }
  for step in @real_steps(@length) {
    address = step.address() else continue
    watched.extend([address -% 1, address, address +% 1])
  }

  watched.keys().filter(address => machine.is_mapped(address))
}

// Checks every bit that the history shows against the real machine.
pub fn Crash.expect_true(self, history: History) {
  watched = @watched_addresses()
  var real = @rewind(history.visits.size)
  for step, ran in @real_steps(history.visits.size) {
    for number, word in real.registers { expect history.register(number, step).allows(word) }
    for address in watched {
      expect history.word(address, step).allows(real.memory[address])
    }

    match ran.address() {
      some(address) => expect history.address(step)?.allows(address) == true
      none => expect history.address(step) is none
    }

    _ = real.step()
  }
}

// Whether the step is a store that could have used the address, going by what the history shows.
pub fn could_store(history: History, step: Size, address: u32) -> Bool {
  instruction = history.program.code[history.visits[step].position].instruction
  instruction is :store(_, _, _) and could_use(history, step, address)
}

// Every address that a load or a store could have touched, going by what the history shows.
pub fn reach_of(history: History, step: Size) -> List<u32> {
  known = history.address(step) else return []
  words_of(known).filter(address => address >= 0x10 and could_use(history, step, address))
}

fn could_use(history: History, step: Size, address: u32) -> Bool {
  instruction = history.program.code[history.visits[step].position].instruction
  (:load(_, base, offset) | :store(base, offset, _)) = instruction else return false
  sum = Equation {
    left: history.operand(base, step),
    right: history.operand(offset, step),
    answer: bits.exactly(address),
  }

  history.address(step)?.allows(address) == true and arithmetic.add(sum).is_possible()
}

// All that the history shows of each step's address and registers, and of the watched words.
pub fn shown(history: History, watched: [u32]) -> List<Bits> {
  var found = List<Bits>()
  for step in 0..history.visits.size {
    if history.address(step) is some(address) { found.push(address) }
    for number in 0..register_count { found.push(history.register(number, step)) }
    for address in watched { found.push(history.word(address, step)) }
  }

  found
}

pub type Kind = mixed | crowded | scattered | linked

pub fn Kind.crash(self, seed: Int) -> Crash {
  match self {
    :mixed => random_crash(seed)
    :crowded => crowded_crash(seed)
    :scattered => scattered_crash(seed)
    :linked => linked_crash(seed)
  }
}

// All but the scattered programs keep to a few words from here on, and a few registers, so that
// their steps overlap.
pub const busy_start = 0x20
pub const busy_end = 0x2a

const subroutines = 2

// The program is a loop, which ends in a trap if it doesn't crash first.
pub fn random_crash(seed: Int, reads_input: Bool = true, log_size: Size? = none) -> Crash {
  var writer = Writer { rng: random.new(seed), reads_input }
  source = writer.program()
  input = List.filled_by(500, _ => writer.word())
  crash(source, input, log_size else writer.rng.below(30))
}

// Many small stores to the same four words, so that a read has several that could explain it.
fn crowded_crash(seed: Int) -> Crash {
  var rng = random.new(seed), source = "{drop_start}\n"
  for _ in 0..rng.between(3, 20) {
    address = busy_start + rng.below(4)
    word = if rng.chance(0.3) { "r{rng.between(2, 3)}" } else { "{rng.below(8)}" }
    stray = "in r1\nand r1, r1, {rng.between(1, 3)}"
    source.add(match rng.below(8) {
      0 => "store [{address}], {word}\n"
      1 | 2 => "load r{rng.between(2, 3)}, [{address}]\n"
      3 => "{stray}\nload r2, [{busy_start} + r1]\nstore [{busy_start} + r1], {word}\n"
      else => "{stray}\nstore [{busy_start} + r1], {word}\n"
    })
  }

  crash(source + "trap", List.filled_by(20, _ => u32(rng.below(4))), rng.between(1, 2))
}

// Each index comes from the one before, through a table or a remainder, so it takes a search to
// find them, and what's found at one step helps at others.
fn linked_crash(seed: Int) -> Crash {
  var rng = random.new(seed)
  links = List.filled_by(8, _ => "{rng.below(8)}").join(" ")
  var source = "data {busy_start} {links}\n{drop_start} in r1\nand r1, r1, 7\n"
  for _ in 0..rng.between(3, 16) {
    source.add(match rng.below(8) {
      0 | 1 => "load r1, [{busy_start} + r1]\nand r1, r1, 7\n"
      2 | 3 => "add r1, r1, {rng.below(4)}\nrem r1, r1, {rng.between(5, 7)}\n"
      4 => "load r{rng.between(2, 3)}, [{busy_start} + r1]\n"
      5 => "load r2, [{busy_start + rng.below(8)}]\nadd r3, r3, r2\n"
      6 => "store [{busy_start} + r1], r{rng.between(1, 3)}\n"
      else => "store [{busy_start} + r1], {rng.below(8)}\n"
    })
  }

  crash(source + "trap", [u32(rng.below(8))], rng.between(1, 2))
}

// Groups of four words: at each end of memory, and where an index carries into the high bits.
const edges: [u32; 4] = [0x10, 0xfe, 0x7ffe, 0xfffc]
const bad_addresses: [u32; 6] = [0, 0xf, 0x1_0000, 0x1_0010, 0x8000_0010, 0xffff_ffff]

// Loads and stores at the edges, by addresses that are known, partly known or lost, and by sums
// that wrap. It often ends on an address just outside memory.
fn scattered_crash(seed: Int) -> Crash {
  var rng = random.new(seed), input = List<u32>()
  var source = "data 0x10 {rng.below(8)}\ndata 0xffff {rng.below(8)}\n{drop_start}\n"
  for left in reverse 0..rng.between(3, 40) {
    edge = edges[rng.below(edges.size)]
    index = u32(rng.below(4))
    is_bad = left == 0 and rng.chance(0.5)
    address = if is_bad { bad_addresses[rng.below(bad_addresses.size)] } else { edge + index }
    place = match rng.below(4) {
      0 => "{address}"
      1 | 2 if not is_bad => {
        input.push(index)
        source.add("in r1\nand r1, r1, 3\n")
        "{edge} + r1"
      }
      else => {
        offset = random_word(edit rng)
        input.push(address -% offset)
        source.add("in r1\n")
        "r1 + {offset}"
      }
    }

    source.add(match rng.below(5) {
      0 | 1 => "load r{rng.between(2, 3)}, [{place}]\n"
      2 => "store [{place}], r{rng.between(2, 3)}\n"
      else => "store [{place}], {rng.below(16)}\n"
    })
  }

  crash(source + "trap", input, rng.between(1, 2))
}

type Writer { rng: Rng, reads_input: Bool }

fn Writer.program(edit self) -> Text {
  var source = "data {busy_start} {@word()} {@word()} {busy_start + 3}\n"
  size = @rng.between(1, 20)
  for at in 0..size {
    line = match @rng.below(8) {
      0 => "call r14, sub{@rng.below(subroutines)}"
      1 => {
        mnemonic = @pick(Comparison.all).mnemonic
        "{mnemonic} {@operand()}, {@operand()}, at{@rng.between(at + 1, size)}"
      }
      else => @plain_line()
    }

    source.add("at{at}: {line}\n")
  }

  source.add("at{size}: add r13, r13, 1\nbltu r13, {@rng.between(1, 8)}, at0\n")
  source.add(@pick(["trap\n", "trap\n", "or r0, r0, 0x1000\nret r0\n"]))
  for number in 0..subroutines {
    source.add("sub{number}: {@plain_line()}\n{@plain_line()}\nret r14\n")
  }

  source
}

fn Writer.plain_line(edit self) -> Text {
  match @rng.below(20) {
    0..=2 if @reads_input => "in {@register()}"
    0..=4 => "mov {@register()}, {@operand()}"
    5..=8 => @access("{@rng.between(busy_start, busy_start + 3)}")
    9..=12 => {
      index = @register()
      start = @rng.between(busy_start, busy_start + 2)
      "and {index}, {@register()}, {@rng.below(8)}\n" + @access("{start} + {index}")
    }
    13 if @rng.chance(0.3) => @access("{@register()} + {@operand()}")
    else => "{@pick(Operation.all).mnemonic} {@register()}, {@operand()}, {@operand()}"
  }
}

fn Writer.access(edit self, address: Str) -> Text {
  if @rng.chance(0.5) {
    "load {@register()}, [{address}]"
  } else {
    "store [{address}], {@operand()}"
  }
}

fn Writer.register(edit self) -> Text { "r{@rng.below(4)}" }

fn Writer.operand(edit self) -> Text {
  if @rng.chance(0.6) { @register() } else { "{@word()}" }
}

fn Writer.pick<T: Copy>(edit self, choices: [T]) -> T { choices[@rng.below(choices.size)] }
fn Writer.word(edit self) -> u32 { random_word(edit @rng) }

// Leans toward the words where carries, signs and shifts go wrong.
pub fn random_word(edit rng: Rng) -> u32 {
  match rng.below(4) {
    0 => u32.wrap(rng.between(-3, 8))
    1 => u32(rng.below(64))
    2 => u32((1 << rng.below(32)) - rng.below(2))
    else => u32.wrap(rng.next())
  }
}

// Forgets up to four of a word's bits, most often at its ends.
pub fn blur(word: u32, edit rng: Rng) -> Bits {
  var forgotten: u32 = 0
  for _ in 0..rng.below(5) {
    forgotten |= u32(1) << if rng.chance(0.8) { (30 + rng.below(8)) % 32 } else { rng.below(32) }
  }

  bits.partly(word, ~forgotten)
}

// A word below `limit`, which is a power of two, with any of its low bits forgotten.
pub fn vague_below(limit: Size, edit rng: Rng) -> Bits {
  bits.partly(u32(rng.below(limit)), ~u32(rng.below(limit)))
}

// Lines that leave a register with just these bits of the next input known. They also use r0.
pub fn read_partly(register: Str, known: Bits) -> Text {
  "in r0\nand r0, r0, {known.largest()}\nor {register}, r0, {known.smallest()}"
}

// Lists every word that fits.
pub fn words_of(value: Bits) -> List<u32> {
  var words: List<u32> = [value.ones]
  for place in 0..32 {
    bit = u32(1) << place
    if (value.known() & bit) == 0 { words += words.map(word => word | bit) }
  }

  words
}
