// Learns from the evidence until there's nothing more to learn.
part recovery_proofs

import ./bits { Bits }
import ./doubts { Reach }
import ./dump { Dump }
import ./emulator { Emulator }
import ./flow { Flow }
import ./inference
import ./later_stores { LaterStores }
import ./lost_stores
import ./machine { Operand, Program, Register, Statement }
import ./memory { Facts, Memory }
import ./path { Contradiction, Step, Visit }
import ./runs { Run, any_run }
import ./start { Start }
import ./users { Users }
import ./values { Values }
import ./worklist { Worklist }

pub type History {
  pub readonly program: Program,
  pub readonly visits: List<Visit>,
  flow: Flow,
  values: Values,
  memory: Memory,
  users: Users,
  pending: Worklist,
}

// What's known of a load or a store that didn't crash.
pub data Transfer { is_load: Bool, reach: Reach, address: Bits, word: Bits }

// Whether these are the run's steps, and all that's known of them is right. The claims on the
// methods below say what follows from that.
pub spec fn History.is_true_of(self, run: Run) -> Bool { @run() == run and @is_true() }

pub spec fn History.run(self) -> Run { @memory.facts.run }
pub spec fn History.is_true(self) -> Bool { @is_sound() and @memory.is_ready(@values) }

// As above, but some stores may not have been noted yet.
spec fn History.is_sound(self) -> Bool {
  @visits == @run().visits
    and @values.are_true()
    and @flow.is_true(@values.truth, @run(), @program.code)
    and @memory.is_sound()
    and @memory.facts.relations == @flow.relations
    and @memory.facts.truth == @values.truth
}

pub spec fn History.is_about(self, earlier: History) -> Bool {
  @memory.facts == earlier.memory.facts
    and @program == earlier.program
    and @visits == earlier.visits
    and @flow == earlier.flow
}

// Whether this has every bit that the earlier one had. See `no_bit_is_lost`.
pub spec fn History.keeps(self, earlier: History) -> Bool {
  @is_about(earlier) and values.keeps_bits(earlier.values.all(), @values.all())
}

// Whether this has just the bits that the earlier one had.
pub spec fn History.knows_same_as(self, earlier: History) -> Bool {
  @is_about(earlier) and @values.all() == earlier.values.all()
}

// What all learning keeps to, even from a false supposition.
pub spec fn History.extends(self, earlier: History) -> Bool {
  @is_about(earlier)
    and @values.truth == earlier.values.truth
    and @values.extends(earlier.values)
    and if earlier.memory.was_ready() { @memory.was_ready() }
}

// The address that the machine used, if the step is a load or a store.
pub spec fn History.real_address(self, step: Int) -> u32 {
  state = @run().state(step)
  match @program.code.get(state.position)?.instruction {
    some(:load(_, base, offset) | :store(base, offset, _)) => state.address(base, offset)
    else => 0
  }
}

// The word that it loaded or stored.
pub spec fn History.real_word(self, step: Int) -> u32 {
  @run().state(step + 1).word(@real_address(step))
}

pub spec fn Transfer.is_true_of(self, history: History, step: Int) -> Bool {
  real = history.real_address(step)
  step < history.visits.size
    and 0x10 <= real <= 0xffff
    and @reach.has(real)
    and @address.allows(real)
    and @word.allows(history.real_word(step))
    and if @is_load {
      history.run().state(step).word(real) == history.real_word(step)
    }
}

// `input` is all that the program was given to read, if that's known. Fails with a Contradiction,
// if it finds one.
pub fn recover(
  take program: Program,
  dump: Dump,
  input: [u32]? = none,
  run: ProofOnly<Run> = any_run(),
  lost: ProofOnly<Run> = any_run(),
) -> History {
  // An honest dump is never called a contradiction, and its history is true, with no input or with
  // the real one.
  spec is_honest = run.left(old program, dump)
    and if input is some(numbers) {
      lost.leads_up_to(run.state(0), old program, numbers, dump.dropped)
    }

  claim if is_honest {
    succeeds
      and result.program == program
      and result.visits == run.visits
      and result.is_true_of(run)
  }

  visits = path.follow(program, dump, run)
  start = Start(program, dump, input, visits[0].position, lost)
  (flow, values) = flow.build(program, visits, run)
  facts: ProofOnly<Facts> =
    proof_only(Facts { run, relations: flow.relations, truth: values.truth })
  proof if run.left(program, dump) { flows_track_memory(facts, program.code) }
  memory = Memory(visits.size, start.memory(program), dump.memory, facts)
  users = Users(flow.relations, values)
  var pending = Worklist(visits.size)
  for step in 0..visits.size {
    invariant every earlier in 0..step { pending.has(earlier) }

    pending.add(step)
  }

  var history = History { program, visits, flow, values, memory, users, pending }
  history.learn_last_registers(dump)
  history.learn_start(start, dump)
  history.settle()
  history.account_for_stores()
  history
}

pub fn History.crash_step(self) -> Step { @visits.size - 1 }

// Where the last `count` steps begin. They include the crash.
pub fn History.first_of_last(self, count: Size) -> Step { max(@visits.size - count, 0) }

// What the register held as the step began.
pub fn History.register(self, number: Register, step: Step) -> Bits {
  claim if @is_true() and step < @visits.size {
    result.allows(@run().state(step).registers[number])
  }

  proof if @is_true() and step < @visits.size {
    flow.register_is_true(@flow, @values.truth, @run(), number, step)
  }

  @values.of(@flow.register(number, step))
}

pub fn History.operand(self, operand: Operand, step: Step) -> Bits {
  claim if @is_true() and step < @visits.size { result.allows(@run().state(step).operand(operand)) }

  match operand {
    :register(number) => @register(number, step)
    :constant(word) => bits.exactly(word)
  }
}

// What the address held as the step began. If that conflicts with `wanted`, so does the result, but
// it may lack other bits.
pub fn History.word(self, address: u32, step: Step, wanted: Bits = bits.unknown) -> Bits {
  claim if @is_true() and step < @visits.size { result.allows(@run().state(step).word(address)) }

  @memory.word(address, step, wanted, @values)
}

// What the dump has at the address.
pub fn History.final_word(self, address: u32) -> u32 {
  claim if @is_true() { result == @run().state(@visits.size).word(address) }

  @memory.final[address]
}

// The address that the step used, or crashed on.
pub fn History.address(self, step: Step) -> Bits? {
  spec state = @run().state(step)
  claim if @is_true() {
    match @program.code[state.position].instruction {
      :load(_, base, offset) | :store(base, offset, _) =>
        result is some(known) and known.allows(state.address(base, offset))
      else => result is none
    }
  } by {
    step_is_described(self, step)
  }

  match @flow.relations[step] {
    :load(place, _) | :store(place, _) | :fault(place) => @values.of(place.address)
    else => none
  }
}

pub fn History.transfer(self, step: Step) -> Transfer? {
  claim if @is_true() and result is some(transfer) { transfer.is_true_of(self, step) } by {
    step_is_described(self, step)
  }

  relation = @flow.relations[step]
  (:load(place, word) | :store(place, word)) = relation else return none
  Transfer {
    is_load: relation is :load(_, _),
    reach: Reach.of(place, @values),
    address: @values.of(place.address),
    word: @values.of(word),
  }
}

pub fn History.last_write(self, number: Register, before: Step) -> Step? {
  @flow.last_write(number, before)
}

pub fn History.last_possible_store(self, address: u32, before: Step) -> Step? {
  require before <= @visits.size

  // It never passes a step that changed the word.
  claim if @is_true() {
    every step in (result else -1) + 1..=before {
      @run().state(step).word(address) == @run().state(before).word(address)
    }
  }

  @memory.last_possible_store(address, before)
}

pub fn History.stores_from(self, step: Step) -> LaterStores {
  claim every address: u32 {
    if @is_true() and step <= @visits.size and result.all_miss(address) {
      @run().state(step).word(address) == @run().state(@visits.size).word(address)
    }
  }

  LaterStores(@memory, step)
}

// Whether recovery would find no contradiction, if the load or store had used this address. Nothing
// that's learned is kept.
pub fn History.can_suppose(edit self, step: Step, address: u32) -> Bool {
  claim @knows_same_as(old self)
  claim if (old self).is_true() { @is_true() and (result or address != @real_address(step)) }

  @mark()
  var is_possible = true
  @narrow(step, bits.exactly(address), bits.unknown) catch _ { is_possible = false }
  @take_back()
  is_possible
}

// What recovery finds can depend on its order, so every supposition starts its sweeps afresh.
fn History.mark(edit self) {
  @pending.reset()
  @values.mark()
  @memory.mark()
}

// Learning changes no other field. A contradiction may have left steps pending.
fn History.take_back(edit self) {
  @pending.reset()
  @values.take_back()
  @memory.take_back()
}

// Learns more of a load's or a store's address and word, and all that follows from that. They have
// to fit what's known. Fails with a Contradiction, if it finds one.
pub fn History.narrow(edit self, step: Step, address: Bits, word: Bits) {
  claim @extends(old self)
  claim if (old self).is_true()
      and address.allows(@real_address(step))
      and word.allows(@real_word(step)) {
    succeeds and @is_true()
  }

  proof step_is_described(self, step)
  (:load(place, moved) | :store(place, moved)) =
    @flow.relations[step] else panic("only a load or a store is narrowed")
  @values.learn_compatible(place.address, address)
  @values.learn_compatible(moved, word)
  @settle()
  @account_for_stores()
}

// Nothing may be known of the registers yet.
fn History.learn_last_registers(edit self, dump: Dump) {
  spec is_true = (old self).is_sound() and (old self).run().left(old @program, dump)
  claim @is_about(old self)
  claim if is_true { @is_sound() }

  for number, word in dump.registers {
    proof if is_true {
      flow.register_is_true(@flow, @values.truth, @run(), number, @crash_step())
      runs.crashes_change_nothing(@run(), @program.code)
    }

    @values.learn_compatible(@flow.register(number, @crash_step()), bits.exactly(word))
  }
}

// Learns the registers and the unread input at step 0. Memory was made with its share of the start.
fn History.learn_start(edit self, start: Start, dump: Dump) {
  spec is_true = (old self).is_sound()
    and start.is_true_of((old self).run().state(0), old @program)
    and (old self).run().crashes(old @program.code)
  claim @is_about(old self)
  claim if is_true { succeeds and @is_sound() }

  registers = start.registers() else return
  for number, word in registers {
    invariant @is_about(old self) and if is_true { @is_sound() }

    proof if is_true {
      flow.register_is_true(@flow, @values.truth, @run(), number, 0)
    }

    // So far, only the dump can have said anything else of this value.
    @values.learn(@flow.register(number, 0), bits.exactly(word)) catch _ {
      fail @contradiction(@crash_step(), describe_unwritten(dump, number, word))
    }
  }

  :replayed(rerun) = start else return
  @learn_input(rerun)

  // Each load now follows from the steps before it, so no read has to look at the stores in doubt.
  @memory.settle_oldest_first()
}

// No step wrote the register, but the dump doesn't have the word that it began with.
fn describe_unwritten(dump: Dump, number: Register, first: u32) -> Text {
  dumped = "the dump has {dump.registers[number].hex(8)} in r{number}"
  if dump.covers_whole_run() {
    "{dumped}, which started at 0 and was never written"
  } else {
    "{dumped}, which this input leaves at {first.hex(8)}, and which no step wrote"
  }
}

fn History.learn_input(edit self, rerun: Emulator) {
  spec is_true = (old self).is_sound()
    and rerun.state() == (old self).run().state(0)
    and (old self).run().crashes(old @program.code)
  claim @is_about(old self)
  claim if is_true { succeeds and @is_sound() }

  var used = 0
  for step in 0..@visits.size {
    invariant if is_true {
      @is_sound() and @run().state(step).input == rerun.state().input[used..]
    }

    proof if is_true { runs.input_is_read_in_order(@run(), @program.code, step) }
    :input(to) = @program.code[@visits[step].position].instruction else continue
    word = rerun.input.get(used)
      else fail @contradiction(step, "the input has no number left for this to read")
    used += 1
    proof if is_true {
      flow.register_is_true(@flow, @values.truth, @run(), to, step + 1)
    }

    value = @flow.register(to, step + 1)
    @values.learn(value, bits.exactly(word)) catch _ {
      reason = "the input has {word.hex(8)}, but the other evidence needs {@values.of(value)}"
      fail @contradiction(step, reason)
    }
  }
}

fn History.settle(edit self) {
  claim @extends(old self)
  claim if (old self).is_on_course() { succeeds and @is_true() }

  loop {
    invariant @extends(old self) and if (old self).is_on_course() { @is_on_course() }

    while @values.next_changed() is some(value) {
      for step in @users.of(value) { @pending.add(step) }
    }

    // Reads wait until the registers have settled, since by then most stores are out of doubt.
    if @pending.next() is some(step) { @visit(step) } else if not @settle_next_read() { return }
  }
}

fn History.visit(edit self, step: Step) {
  claim @extends(old self)
  claim if (old self).is_sound() {
    succeeds and @is_sound() and every other in 0..@visits.size {
      if other == step or (old @memory).has_noted(other) { @memory.has_noted(other) }
    }
  }

  relation = @flow.relations[step]
  proof if @is_sound() { step_is_described(self, step) }
  inference.apply(relation, edit @values) catch _ {
    fail @contradiction(step, inference.describe_clash(relation, @values))
  }

  @memory.update(step, relation, @values)
}

fn History.settle_next_read(edit self) -> Bool {
  claim @extends(old self)
  claim if (old self).is_true() { succeeds and @is_true() }

  @memory.settle_next(@flow.relations, edit @values) catch e {
    fail @contradiction(e.step, e.reason)
  }
}

fn History.account_for_stores(self) {
  claim if @is_true() { succeeds }

  prove every step, relation in @flow.relations {
    if @is_true() { relation.holds(@values.truth) }
  } by {
    step_is_described(self, step)
  }

  step = lost_stores.find_last(@memory, @flow.relations, @values) else return
  :store(place, word) = @flow.relations[step] else panic("only a store can be lost")
  stored = "this stored {@values.of(word)} at {@values.of(place.address)}"
  fail @contradiction(
    step,
    "{stored}, but no word of the dump there fits, and no later store could have changed one",
  )
}

pub fn History.contradiction(self, step: Step, reason: Str) -> Contradiction {
  Contradiction { step, position: @visits[step].position, reason }
}
