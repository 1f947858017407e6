// What the machine really did, in the words that the claims use. None of this is built. It's
// written apart from the emulator, which is proved to agree with it.
part runs_proofs

import ./dump { Branch, Dump }
import ./machine { Instruction, Operand, Position, Program, Register, Statement, register_count }
import ./path { Exit, Visit }

// The machine, as a step begins.
pub spec data State {
  position: Position,
  registers: [u32; register_count],
  memory: List<u32>,
  input: List<u32>,  // The numbers that it has yet to read.
}

pub spec fn start(program: Program, input: [u32]) -> State {
  State { position: 0, registers: [0; register_count], memory: program.memory, input }
}

pub spec fn State.word(self, address: Int) -> u32 { @memory.get(address) else 0 }

pub spec fn State.operand(self, operand: Operand) -> u32 {
  match operand {
    :register(number) => @registers[number]
    :constant(word) => word
  }
}

pub spec fn State.address(self, base: Operand, offset: Operand) -> u32 {
  @operand(base) +% @operand(offset)
}

// How the instruction ends, or none if it halts.
pub spec fn State.exit(self, instruction: Instruction, code_size: Int) -> Exit? {
  match instruction {
    :move(_, _) | :input(_) => :fell_through
    :compute(operation, _, _, right) => if operation is :divide | :remainder
        and @operand(right) == 0 {
      :crashed(:divide_by_zero)
    } else {
      :fell_through
    }
    :load(_, base, offset) | :store(base, offset, _) => if 0x10
        <= @address(base, offset)
        <= 0xffff {
      :fell_through
    } else {
      :crashed(:bad_address)
    }
    :branch(comparison, left, right, target) => if comparison.holds(
      @operand(left),
      @operand(right),
    ) {
      :went_to(target)
    } else {
      :fell_through
    }
    :jump(target) | :call(_, target) => :went_to(target)
    :jump_to(target) => if @operand(target) <= code_size {
      :went_to(@operand(target))
    } else {
      :crashed(:bad_jump)
    }
    :trap => :crashed(:trap)
    :halt => none
  }
}

// Whether the instruction can leave the registers, memory and input of `next`, if it doesn't crash.
pub spec fn State.gives(self, instruction: Instruction, next: State) -> Bool {
  fits_register = match instruction {
    :move(to, from) => next.registers[to] == @operand(from)
    :compute(operation, to, left, right) =>
      operation.apply(@operand(left), @operand(right)) == next.registers[to]
    :load(to, base, offset) => next.registers[to] == @word(@address(base, offset))
    :call(link, _) => next.registers[link] == @position + 1
    :store(_, _, _) | :input(_) | :branch(_, _, _, _) | :jump(_) | :jump_to(_) | :trap | :halt =>
      true
  }

  fits_memory = match instruction {
    :store(base, offset, word) => @address(base, offset) < @memory.size
      and next.memory == @memory.with_item_at(@address(base, offset), @operand(word))
    else => next.memory == @memory
  }

  fits_input = match instruction {
    :input(to) => @input.size > 0 and next.registers[to] == @input[0] and next.input == @input[1..]
    else => next.input == @input
  }

  fits_register and fits_memory and fits_input and every number in 0..register_count {
    written(instruction) == number or next.registers[number] == @registers[number]
  }
}

pub spec fn written(instruction: Instruction) -> Register? {
  match instruction {
    :move(to, _) | :compute(_, to, _, _) | :load(to, _, _) | :input(to) | :call(to, _) => to
    else => none
  }
}

// Whether the instruction can end by this exit, and leave the machine as `next`.
pub spec fn State.leads_to(
  self,
  instruction: Instruction,
  code_size: Int,
  exit: Exit,
  next: State,
) -> Bool {
  opaque
  @exit(instruction, code_size) == exit and match exit {
    :fell_through => next.position == @position + 1 and @gives(instruction, next)
    :went_to(target) => next.position == target and @gives(instruction, next)
    :crashed(_) => next == self
  }
}

// Some consecutive steps of a real run, with the state before each, and after the last.
//
// A function whose claims are about the truth takes a run as a proof-only argument. Code can't read
// that, so the function does the same whichever run it's given, and its claims hold for all of
// them.
pub spec data Run { visits: List<Visit> = [], states: List<State> = [] }

pub fn any_run() -> ProofOnly<Run> { proof_only(Run {}) }

// Whether the dump is honest, and the run is the part that its log reaches.
pub spec fn Run.left(self, program: Program, dump: Dump) -> Bool {
  @crashes(program.code) and @fits_log(dump) and @fits_words(program, dump)
}

// Whether this is all that the program ran on that input before it got to `next`, and it took that
// many branches.
pub spec fn Run.leads_up_to(
  self,
  next: State,
  program: Program,
  input: [u32],
  branches: Int,
) -> Bool {
  @goes_on(program.code)
    and @state(0) == start(program, input)
    and @state(@visits.size) == next
    and @branches_from(0).size == branches
}

// Whether every step obeys the code, and the last one crashes.
pub spec fn Run.crashes(self, code: [Statement]) -> Bool {
  @visits.size > 0 and @states.size == @visits.size + 1 and every step in 0..@visits.size {
    @obeys(code, step) and (@visits[step].exit is :crashed(_)) == (step == @visits.size - 1)
  }
}

pub spec fn Run.obeys(self, code: [Statement], step: Int) -> Bool {
  opaque
  @visits.get(step) is some(visit)
    and @state(step).position == visit.position
    and code.get(visit.position) is some(statement)
    and @state(step).leads_to(statement.instruction, code.size, visit.exit, @state(step + 1))
}

// A log that has lost branches reaches back to its oldest one, or else just has the crash.
pub spec fn Run.fits_log(self, dump: Dump) -> Bool {
  @visits.first() is some(first)
    and (if dump.dropped == 0 { first.position == 0 } else { first.exit is not :fell_through })
    and @branches_from(0) == dump.branches
    and @visits.last() == Visit { position: dump.position, exit: :crashed(dump.cause) }
}

pub spec fn Run.fits_words(self, program: Program, dump: Dump) -> Bool {
  (first, last) = (@state(0), @state(@visits.size))
  is_fresh = first.memory == program.memory and every word in first.registers { word == 0 }
  (dump.dropped > 0 or is_fresh) and last.registers == dump.registers and last.memory == dump.memory
}

pub spec fn Run.state(self, step: Int) -> State {
  @states.get(step)
    else State { position: 0, registers: [0; register_count], memory: [], input: [] }
}

pub spec fn Run.branches_from(self, step: Int) -> [Branch] {
  decreases @visits.size - step

  visit = @visits.get(step) else return []
  later = @branches_from(step + 1)
  if visit.exit is :went_to(to) { [Branch { from: visit.position, to }] + later } else { later }
}
