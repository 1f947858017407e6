// Turns a path into relations between values. Each write to a register makes a new value, so what's
// learned about it holds at once for every step until the next write, however far away that is.
part flow_proofs

import ./bits { Bits }
import ./machine {
  Comparison, Instruction, Operand, Operation, Program, Register, Statement, register_count,
}
import ./path { Exit, Step, Visit }
import ./runs { Run, State, any_run }
import ./values { Truth, Value, Values }

// What one step says about its values.
pub type Relation =
  | nothing
  | same(from: Value, to: Value)
  | compute(operation: Operation, left: Value, right: Value, answer: Value)
  | compare(comparison: Comparison, held: Bool, left: Value, right: Value)
  | load(place: Place, word: Value)
  | store(place: Place, word: Value)
  | fault(place: Place)

pub data Place { base: Value, offset: Value, address: Value }

// Whether the real words are related in this way.
pub spec fn Relation.holds(self, truth: Truth) -> Bool {
  match self {
    :nothing => true
    :same(from, to) => truth.of(from) == truth.of(to)
    :compute(operation, left, right, answer) =>
      operation.apply(truth.of(left), truth.of(right)) == truth.of(answer)
    :compare(comparison, held, left, right) =>
      comparison.holds(truth.of(left), truth.of(right)) == held
    :load(place, _) | :store(place, _) =>
      place.adds_up(truth) and 0x10 <= truth.of(place.address) <= 0xffff
    :fault(place) => place.adds_up(truth) and not 0x10 <= truth.of(place.address) <= 0xffff
  }
}

pub spec fn Place.adds_up(self, truth: Truth) -> Bool {
  truth.of(@address) == truth.of(@base) +% truth.of(@offset)
}

// Whether this says all that the step did with memory.
pub spec fn Relation.tracks_memory(self, truth: Truth, before: State, after: State) -> Bool {
  match self {
    :load(place, word) =>
      truth.of(word) == before.word(truth.of(place.address)) and after.memory == before.memory
    :store(place, word) => every address: u32 {
      after.word(address)
        == if address == truth.of(place.address) { truth.of(word) } else { before.word(address) }
    }
    else => after.memory == before.memory
  }
}

// Whether this has the address that the instruction used, if it used one.
pub spec fn Relation.tracks_address(
  self,
  truth: Truth,
  instruction: Instruction,
  before: State,
) -> Bool {
  match self {
    :load(place, _) | :store(place, _) | :fault(place) => instruction is :load(_, base, offset)
        | :store(base, offset, _)
      and truth.of(place.address) == before.address(base, offset)
    else => instruction is not :load(_, _, _) | :store(_, _, _)
  }
}

// A register holds the value as step `from` begins, and until its next span.
type Span { from: u32, value: Value }

pub type Flow { pub readonly relations: List<Relation>, spans: List<List<Span>> }

type Builder {
  relations: List<Relation> = [],
  spans: List<List<Span>> = [],
  values: Values = Values(),
  constants: Map<u32, Value> = Map(),
  run: ProofOnly<Run>,
}

// Of the values, only the program's constants start out known.
pub fn build(program: Program, visits: [Visit], run: ProofOnly<Run> = any_run()) -> (Flow, Values) {
  spec is_real = run.crashes(program.code) and visits == run.visits
  claim if is_real {
    result.1.are_true() and result.0.is_true(result.1.truth, run, program.code)
  }

  var builder = Builder { run }
  for number in 0..register_count {
    invariant builder.constants.size == 0 and builder.values.are_true()

    value = builder.values.add(bits.unknown, proof_only(run.state(0).registers[number]))
    builder.spans.push([Span { from: 0, value }])
    prove every earlier in 0..=number { builder.knows(earlier, 0) }
  }

  builder.relations.reserve(visits.size)
  for step, visit in visits {
    invariant builder.run == run and builder.relations.size == step
    invariant if is_real {
      builder.is_true(none) and are_true(builder.relations, builder.values.truth, run, program.code)
    }

    spec before = builder
    instruction = simplified(program.code[visit.position].instruction)
    proof if is_real {
      unfold run.obeys(program.code, step)
      simplifying_changes_nothing(
        program.code[visit.position].instruction,
        run.state(step),
        program.code.size,
        visit.exit,
        run.state(step + 1),
      )
    }

    relation = builder.relate(instruction, visit, program.code.size)
    spec related = builder
    builder.relations.push(relation)
    proof if is_real {
      relations_stay_true(
        before.relations, before.values.truth, builder.values.truth, run, program.code,
      )
      relations_grow(before.relations, relation, builder.values.truth, run, program.code)
      registers_move_on(related, builder, instruction, visit.exit, program.code.size)
    }
  }

  (Flow { relations: take builder.relations, spans: take builder.spans }, take builder.values)
}

// Whether the flow describes the run.
pub spec fn Flow.is_true(self, truth: Truth, run: Run, code: [Statement]) -> Bool {
  @relations.size == run.visits.size
    and are_true(@relations, truth, run, code)
    and @tracks_registers(truth, run)
}

pub spec fn Flow.tracks_registers(self, truth: Truth, run: Run) -> Bool {
  @spans.size == register_count and every number in 0..register_count {
    spans_are_true(@spans[number], truth, run, number, run.visits.size)
  }
}

pub spec fn are_true(relations: [Relation], truth: Truth, run: Run, code: [Statement]) -> Bool {
  every step, relation in relations {
    code.get(run.state(step).position) is some(statement)
      and relation.describes(truth, statement.instruction, run.state(step), run.state(step + 1))
  }
}

pub spec fn Relation.describes(
  self,
  truth: Truth,
  instruction: Instruction,
  before: State,
  after: State,
) -> Bool {
  opaque
  @is_within(truth)
    and @holds(truth)
    and @tracks_memory(truth, before, after)
    and @tracks_address(truth, instruction, before)
}

// The value that the register holds as the step begins.
pub fn Flow.register(self, number: Register, step: Step) -> Value { @span(number, step).value }

pub fn Flow.last_write(self, number: Register, before: Step) -> Step? {
  Step.of(Int(@span(number, before).from) - 1)
}

fn Flow.span(self, number: Register, step: Step) -> Span {
  spans = @spans[number]
  spans[spans.partition_point(span => span.from <= step) - 1]
}

pub fn Relation.each_value(self, visit: fn(Value)) {
  match self {
    :nothing => {}
    :same(a, b) | :compare(_, _, a, b) => for value in [a, b] { visit(value) }
    :compute(_, a, b, c) => for value in [a, b, c] { visit(value) }
    :load(place, word) | :store(place, word) => for value in [
      place.base,
      place.offset,
      place.address,
      word,
    ] {
      visit(value)
    }
    :fault(place) => for value in [place.base, place.offset, place.address] { visit(value) }
  }
}

// The rules take their two operands to be independent, and so would miss that x - x is 0.
fn simplified(instruction: Instruction) -> Instruction {
  match instruction {
    :compute(operation, to, left, right) if left == right => match operation {
      :subtract | :bit_xor => :move(to, :constant(0))
      :bit_and | :bit_or => :move(to, left)
      else => instruction
    }
    :branch(comparison, left, right, target) if left == right =>
      :branch(comparison, :constant(0), :constant(0), target)
    else => instruction
  }
}

// Operands have to be read before `write` is called, since a register can be both.
fn Builder.relate(edit self, instruction: Instruction, visit: Visit, code_size: Size) -> Relation {
  spec before = (old self).state()
  spec after = (old @run).state(old @relations.size + 1)
  claim @follows(old self)
  claim if (old self).is_true(none)
      and before.position == visit.position
      and before.leads_to(instruction, code_size, visit.exit, after) {
    @is_true(written_by(instruction, visit.exit))
      and result.describes(@values.truth, instruction, before, after)
  }

  match (instruction, visit.exit) {
    (:compute(_, _, _, divisor), :crashed(_)) => @compare(:equal, true, divisor, :constant(0))
    (:load(_, base, offset) | :store(base, offset, _), :crashed(_)) => :fault(@place(base, offset))
    (:move(to, from), _) => :same(@read(from), @write(to))
    (:compute(operation, to, left, right), _) => {
      (a, b) = (@read(left), @read(right))
      :compute(operation, a, b, @write(to))
    }
    (:load(to, base, offset), _) => :load(@place(base, offset), @write(to))
    (:store(base, offset, word), _) => :store(@place(base, offset), @read(word))
    (:input(to), _) => {
      _ = @write(to)
      :nothing
    }
    (:branch(comparison, left, right, _), exit) =>
      @compare(comparison, exit is :went_to(_), left, right)
    (:call(link, _), _) => :same(@read(:constant(u32(visit.position + 1))), @write(link))
    (:jump_to(target), :went_to(position)) =>
      @compare(:equal, true, target, :constant(u32(position)))
    (:jump_to(target), _) => @compare(:less_unsigned, true, :constant(u32(code_size)), target)
    (:jump(_) | :trap | :halt, _) => :nothing
  }
}

fn Builder.compare(
  edit self,
  comparison: Comparison,
  held: Bool,
  left: Operand,
  right: Operand,
) -> Relation {
  :compare(comparison, held, @read(left), @read(right))
}

fn Builder.place(edit self, base: Operand, offset: Operand) -> Place {
  claim @follows(old self)
  claim if (old self).is_true(none) {
    @is_true(none)
      and result.is_within(@values.truth)
      and result.adds_up(@values.truth)
      and @values.truth.of(result.address) == @state().address(base, offset)
  }

  Place {
    base: @read(base),
    offset: @read(offset),
    address: @add(bits.unknown, proof_only(@state().address(base, offset))),
  }
}

fn Builder.read(edit self, operand: Operand) -> Value {
  claim @follows(old self)
  claim if (old self).is_true(none) {
    @is_true(none)
      and @values.truth.has(result)
      and @values.truth.of(result) == @state().operand(operand)
  }

  match operand {
    :register(number) => @spans[number][@spans[number].size - 1].value
    :constant(word) => {
      if @constants.get(word) is some(value) { return value }
      value = @add(bits.exactly(word), proof_only(word))
      @constants[word] = value
      value
    }
  }
}

fn Builder.write(edit self, number: Register) -> Value {
  spec after = (old @run).state(old @relations.size + 1)
  claim @follows(old self)
  claim if (old self).is_true(none) {
    @is_true(number)
      and @values.truth.has(result)
      and @values.truth.of(result) == after.registers[number]
  }

  value = @add(bits.unknown, proof_only(after.registers[number]))
  @spans[number].push(Span { from: u32(@relations.size + 1), value })
  value
}

fn Builder.add(edit self, known: Bits, real: ProofOnly<u32>) -> Value {
  proved require known.is_possible()
  claim @follows(old self) and @values.truth.has(result) and @values.truth.of(result) == real
  claim if (old self).is_true(none) and known.allows(real) { @is_true(none) }

  @values.add(known, real)
}
