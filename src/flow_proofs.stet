// Why the relations and the spans are true of the run that they were built from.
part of flow

// An instruction and its simpler form do the same thing.
proof fn simplifying_changes_nothing(
  instruction: Instruction,
  before: State,
  code_size: Int,
  exit: Exit,
  after: State,
) {
  spec simple = simplified(instruction)
  claim before.leads_to(simple, code_size, exit, after)
    == before.leads_to(instruction, code_size, exit, after)
  claim simple == instruction
    or (simple is not :load(_, _, _) | :store(_, _, _)
      and instruction is not :load(_, _, _) | :store(_, _, _))

  if instruction is :compute(_, _, left, _) {
    word = before.operand(left)
    prove (word ^ word) == 0 and (word & word) == word and (word | word) == word by bits
  }
}

spec fn Builder.state(self) -> State { @run.state(@relations.size) }

// It's at the same step as before, and may have more values.
spec fn Builder.follows(self, earlier: Builder) -> Bool {
  @run == earlier.run
    and @relations == earlier.relations
    and @values.truth.extends(earlier.values.truth)
}

// Every register is right up to the current step, and one that it has written is right up to the
// next.
spec fn Builder.is_true(self, written: Register?) -> Bool {
  @values.are_true()
    and (every word, value in @constants {
      @values.truth.has(value) and @values.truth.of(value) == word
    })
    and @spans.size == register_count
    and every number in 0..register_count {
      @knows(number, if written == number { @relations.size + 1 } else { @relations.size })
    }
}

spec fn Builder.knows(self, number: Int, last: Int) -> Bool {
  0 <= number < min(@spans.size, register_count)
    and spans_are_true(@spans[number], @values.truth, @run, number, last)
}

spec fn written_by(instruction: Instruction, exit: Exit) -> Register? {
  if exit is :crashed(_) { none } else { runs.written(instruction) }
}

// Whether the register held each span's value throughout that span, as far as step `last`.
spec fn spans_are_true(spans: [Span], truth: Truth, run: Run, number: Register, last: Int) -> Bool {
  opaque
  spans.size > 0 and every index, span in spans {
    truth.has(span.value) and span.from <= last and every step in span.from..=last {
      if index + 1 == spans.size or step < spans[index + 1].from {
        truth.of(span.value) == run.state(step).registers[number]
      }
    }
  }
}

proof fn registers_move_on(
  builder: Builder,
  next: Builder,
  instruction: Instruction,
  exit: Exit,
  code_size: Int,
) {
  spec step = builder.relations.size

  require builder.is_true(written_by(instruction, exit))
  require builder.state().leads_to(instruction, code_size, exit, builder.run.state(step + 1))
  require identical(next, Builder { ..builder, relations: next.relations }),
    next.relations.size == step + 1

  claim next.is_true(none)
}

pub proof fn register_is_true(flow: Flow, truth: Truth, run: Run, number: Register, step: Step) {
  require flow.tracks_registers(truth, run), step <= run.visits.size
  claim if flow.register(number, step) returns value {
    truth.of(value) == run.state(step).registers[number]
  }
}

spec fn Place.is_within(self, truth: Truth) -> Bool {
  truth.has(@base) and truth.has(@offset) and truth.has(@address)
}

spec fn Relation.is_within(self, truth: Truth) -> Bool {
  match self {
    :nothing => true
    :same(a, b) | :compare(_, _, a, b) => truth.has(a) and truth.has(b)
    :compute(_, a, b, c) => truth.has(a) and truth.has(b) and truth.has(c)
    :load(place, word) | :store(place, word) => place.is_within(truth) and truth.has(word)
    :fault(place) => place.is_within(truth)
  }
}

proof fn relations_stay_true(
  relations: [Relation],
  truth: Truth,
  more: Truth,
  run: Run,
  code: [Statement],
) {
  require are_true(relations, truth, run, code), more.extends(truth)
  claim are_true(relations, more, run, code)

  prove every step, relation in relations {
    relation.describes(
      more,
      code[run.state(step).position].instruction,
      run.state(step),
      run.state(step + 1),
    )
  }
}

proof fn relations_grow(
  relations: [Relation],
  relation: Relation,
  truth: Truth,
  run: Run,
  code: [Statement],
) {
  spec before = run.state(relations.size)
  spec after = run.state(relations.size + 1)

  require are_true(relations, truth, run, code), before.position < code.size
  require relation.describes(truth, simplified(code[before.position].instruction), before, after)

  claim are_true(relations + [relation], truth, run, code)
}
