// Turns a path into relations between values. Each write to a register makes a new value, so what's
// learned about it holds at once for every step until the next write, however far away that is.
import ./bits
import ./machine { Comparison, Instruction, Operand, Operation, Program, Register, register_count }
import ./path { Step, Visit }
import ./values { Value, Values }

// What one step says about its values.
pub type Relation =
  | nothing
  | same(from: Value, to: Value)
  | compute(operation: Operation, left: Value, right: Value, answer: Value)
  | compare(comparison: Comparison, held: Bool, left: Value, right: Value)
  | load(place: Place, word: Value)
  | store(place: Place, word: Value)
  | fault(place: Place)

pub data Place { base: Value, offset: Value, address: Value }

// A register holds the value as step `from` begins, and until its next span.
type Span { from: u32, value: Value }

pub type Flow { pub readonly relations: List<Relation>, spans: List<List<Span>> }

type Builder {
  relations: List<Relation> = [],
  spans: List<List<Span>> = [],
  values: Values = Values(),
  constants: Map<u32, Value> = Map(),
}

// Of the values, only the program's constants start out known.
pub fn build(program: Program, visits: [Visit]) -> (Flow, Values) {
  var builder = Builder {}
  for _ in 0..register_count {
    builder.spans.push([Span { from: 0, value: builder.values.add(bits.unknown) }])
  }

  builder.relations.reserve(visits.size)
  for visit in visits {
    instruction = simplified(program.code[visit.position].instruction)
    relation = builder.relate(instruction, visit, program.code.size)
    builder.relations.push(relation)
  }

  (Flow { relations: take builder.relations, spans: take builder.spans }, take builder.values)
}

// The value that the register holds as the step begins.
pub fn Flow.register(self, number: Register, step: Step) -> Value { @span(number, step).value }

pub fn Flow.last_write(self, number: Register, before: Step) -> Step? {
  Step.of(Int(@span(number, before).from) - 1)
}

fn Flow.span(self, number: Register, step: Step) -> Span {
  spans = @spans[number]
  spans[spans.partition_point(span => span.from <= step) - 1]
}

pub fn Relation.each_value(self, visit: fn(Value)) {
  match self {
    :nothing => {}
    :same(a, b) | :compare(_, _, a, b) => for value in [a, b] { visit(value) }
    :compute(_, a, b, c) => for value in [a, b, c] { visit(value) }
    :load(place, word) | :store(place, word) => for value in [
      place.base,
      place.offset,
      place.address,
      word,
    ] {
      visit(value)
    }
    :fault(place) => for value in [place.base, place.offset, place.address] { visit(value) }
  }
}

// The rules take their two operands to be independent, and so would miss that x - x is 0.
fn simplified(instruction: Instruction) -> Instruction {
  match instruction {
    :compute(operation, to, left, right) if left == right => match operation {
      :subtract | :bit_xor => :move(to, :constant(0))
      :bit_and | :bit_or => :move(to, left)
      :add => :compute(:shift_left, to, left, :constant(1))
      else => instruction
    }
    :branch(comparison, left, right, target) if left == right =>
      :branch(comparison, :constant(0), :constant(0), target)
    else => instruction
  }
}

// Operands have to be read before `write` is called, since a register can be both.
fn Builder.relate(edit self, instruction: Instruction, visit: Visit, code_size: Size) -> Relation {
  match (instruction, visit.exit) {
    (:compute(_, _, _, divisor), :crashed(_)) => @compare(:equal, true, divisor, :constant(0))
    (:load(_, base, offset) | :store(base, offset, _), :crashed(_)) => :fault(@place(base, offset))
    (:move(to, from), _) => :same(@read(from), @write(to))
    (:compute(operation, to, left, right), _) => {
      (a, b) = (@read(left), @read(right))
      :compute(operation, a, b, @write(to))
    }
    (:load(to, base, offset), _) => :load(@place(base, offset), @write(to))
    (:store(base, offset, word), _) => :store(@place(base, offset), @read(word))
    (:input(to), _) => {
      _ = @write(to)
      :nothing
    }
    (:branch(comparison, left, right, _), exit) =>
      @compare(comparison, exit is :went_to(_), left, right)
    (:call(link, _), _) => :same(@read(:constant(u32(visit.position + 1))), @write(link))
    (:jump_to(target), :went_to(position)) =>
      @compare(:equal, true, target, :constant(u32(position)))
    (:jump_to(target), _) => @compare(:less_unsigned, true, :constant(u32(code_size)), target)
    (:jump(_) | :trap | :halt, _) => :nothing
  }
}

fn Builder.compare(
  edit self,
  comparison: Comparison,
  held: Bool,
  left: Operand,
  right: Operand,
) -> Relation {
  :compare(comparison, held, @read(left), @read(right))
}

fn Builder.place(edit self, base: Operand, offset: Operand) -> Place {
  Place { base: @read(base), offset: @read(offset), address: @values.add(bits.unknown) }
}

fn Builder.read(edit self, operand: Operand) -> Value {
  match operand {
    :register(number) => @spans[number][@spans[number].size - 1].value
    :constant(word) => @constants.get_or_insert_by(word, () => @values.add(bits.exactly(word)))
  }
}

fn Builder.write(edit self, number: Register) -> Value {
  value = @values.add(bits.unknown)
  @spans[number].push(Span { from: u32(@relations.size + 1), value })
  value
}
