// Learns from the evidence until there's nothing more to learn.
import ./bits { Bits }
import ./dump { Dump }
import ./flow { Flow, Relation }
import ./inference
import ./machine { Operand, Program, Register }
import ./memory { Facts, Memory }
import ./path { Contradiction, Step, Visit }
import ./runs { Run, any_run }
import ./values { Value, Values }
import ./worklist { Worklist }

pub type History {
  pub readonly program: Program,
  pub readonly visits: List<Visit>,
  flow: Flow,
  values: Values,
  memory: Memory,
}

// Fails with a Contradiction, if it finds one.
pub fn recover(take program: Program, dump: Dump, run: ProofOnly<Run> = any_run()) -> History {
  visits = path.follow(program, dump, run)
  (relations, known) = flow.build(program, visits, run)
  initial: List<u32>? = if dump.covers_whole_run() { program.memory } else { none }
  facts: ProofOnly<Facts> =
    proof_only(Facts { run, relations: relations.relations, truth: known.truth })
  memory = Memory(visits.size, initial, dump.memory, facts)
  var history = History { program, visits, flow: relations, values: known, memory }
  history.learn_registers(dump)
  history.settle()
  history
}

pub fn History.crash_step(self) -> Step { @visits.size - 1 }

// What the register held as the step began.
pub fn History.register(self, number: Register, step: Step) -> Bits {
  @values.of(@flow.register(number, step))
}

pub fn History.operand(self, operand: Operand, step: Step) -> Bits {
  match operand {
    :register(number) => @register(number, step)
    :constant(word) => bits.exactly(word)
  }
}

// What the address held as the step began.
pub fn History.word(self, address: u32, step: Step) -> Bits {
  @memory.word(address, step, @flow.relations, @values)
}

// The address that the step used, or crashed on.
pub fn History.address(self, step: Step) -> Bits? {
  match @flow.relations[step] {
    :load(place, _) | :store(place, _) | :fault(place) => @values.of(place.address)
    else => none
  }
}

pub fn History.last_write(self, number: Register, before: Step) -> Step? {
  @flow.last_write(number, before)
}

pub fn History.last_possible_store(self, address: u32, before: Step) -> Step? {
  @flow.relations[..before].find_last_where(relation => {
    relation is :store(place, _) and @values.of(place.address).allows(address)
  })
}

fn History.learn_registers(edit self, dump: Dump) {
  for number, word in dump.registers {
    {
      if dump.covers_whole_run() { @values.learn(@flow.register(number, 0), bits.exactly(0)) }
      @values.learn(@flow.register(number, @crash_step()), bits.exactly(word))
    } catch _ {
      reason = "the dump has {word.hex(8)} in r{number}, which started at 0 and was never written"
      fail @contradiction(@crash_step(), reason)
    }
  }
}

fn History.settle(edit self) {
  users = Users(@flow.relations, @values)
  var pending = Worklist(@visits.size)
  for step in 0..@visits.size { pending.add(step) }
  loop {
    while @values.next_changed() is some(value) {
      for step in users.of(value) { pending.add(step) }
    }

    // Reads wait until the registers have settled, since by then most stores are out of doubt.
    if pending.next() is some(step) { @visit(step) } else if not @settle_next_read() { return }
  }
}

fn History.visit(edit self, step: Step) {
  relation = @flow.relations[step]
  inference.apply(relation, edit @values) catch _ {
    fail @contradiction(step, inference.describe_clash(relation, @values))
  }

  @memory.update(step, relation, @values)
}

fn History.settle_next_read(edit self) -> Bool {
  @memory.settle_next(@flow.relations, edit @values) catch e {
    fail @contradiction(e.step, e.reason)
  }
}

fn History.contradiction(self, step: Step, reason: Str) -> Contradiction {
  Contradiction { step, position: @visits[step].position, reason }
}

// The steps that mention each value, packed in one list. Value n's are from starts[n] to
// starts[n + 1].
type Users { starts: List<u32>, steps: List<u32> }

fn Users.new(relations: [Relation], values: Values) -> Users {
  var starts = List.filled(values.count() + 1, u32(0))
  for relation in relations { relation.each_value(value => starts[u32(value)] += 1) }
  for index in 1..starts.size { starts[index] += starts[index - 1] }

  // Each entry is now where its steps end, and moves back to their start as they're filled in.
  var steps = List.filled(starts[values.count()], u32(0))
  for step, relation in relations {
    relation.each_value(value => {
      starts[u32(value)] -= 1
      steps[starts[u32(value)]] = u32(step)
    })
  }

  Users { starts, steps }
}

fn Users.of(self, value: Value) -> [u32] { @steps[@starts[u32(value)]..@starts[u32(value) + 1]] }
