// Runs a program forward, as the machine in the field does.
part emulator_proofs

import ./dump { Branch, Dump }
import ./machine { Cause, Instruction, Operand, Position, Program, Statement, register_count }
import ./path { Exit, Visit }
import ./runs { Run, State }

pub type Stop = halted | crashed(Cause)

pub type Emulator {
  pub readonly position: Position = 0,
  pub readonly registers: [u32; register_count] = [0; register_count],
  pub readonly memory: List<u32>,
  code: List<Instruction>,
  fingerprint: u32,
  pub readonly input: Deque<u32>,  // The numbers that it has yet to read.
  log: Deque<Branch> = Deque(),
  log_size: Size,
  pub readonly dropped: Size = 0,
  program: ProofOnly<Program>,
  past: ProofOnly<Run>,  // Every step so far.
}

pub fn Emulator.new(program: Program, input: [u32], log_size: Size) -> Emulator {
  claim result.has_run(program) and result.whole_input() == input
  claim result.state() == runs.start(program, input) and result.dropped == 0
  claim result.has_no_log() == (log_size == 0)

  code = program.code.map(statement => statement.instruction)
  Emulator {
    memory: program.memory,
    code,
    fingerprint: program.fingerprint,
    input: Deque.of(copy input),
    log_size,
    program: proof_only(program),
    past: proof_only(Run { states: [runs.start(program, input)] }),
  }
}

// Returns none if the program is still running after `max_steps`.
pub fn Emulator.run(edit self, max_steps: Size?) -> Stop? {
  claim @program == old @program and if (old self).has_run(@program) { @has_run(@program) }
  claim if result is some(:crashed(cause)) { @is_crashing(cause) }
  claim if (old self).has_run(@program) { @whole_input() == (old self).whole_input() }

  var steps = 0
  while max_steps != steps {
    if @step() is some(stop) { return stop }
    steps += 1
  }

  none
}

// Runs one instruction. One that stops the machine changes nothing.
pub fn Emulator.step(edit self) -> Stop? {
  claim @program == old @program and if (old self).has_run(@program) { @has_run(@program) }
  claim if result is some(:crashed(cause)) { @is_crashing(cause) }
  claim if result is not none { @state() == (old self).state() }
  claim if (old self).has_run(@program) { @whole_input() == (old self).whole_input() }

  // It takes any step that the machine could.
  claim every ending: Exit {
    every next: State {
      if (old @code).get(old @position) is some(instruction)
          and ending is not :crashed(_)
          and (old self).state().leads_to(instruction, @code.size, ending, next) {
        result is none
          and @state() == next
          and if (old self).has_no_log() {
            @has_no_log() and @dropped == old @dropped + Int(ending is :went_to(_))
          }
      }
    }
  }

  spec before = self
  if @position == @code.size { return :halted }
  var taken: Position? = none
  match @code[@position] {
    :move(to, from) => @registers[to] = @value(from)
    :compute(operation, to, left, right) => {
      answer = operation.apply(@value(left), @value(right)) else return :crashed(:divide_by_zero)
      @registers[to] = answer
    }
    :load(to, base, offset) => {
      address = @address(base, offset) else return :crashed(:bad_address)
      @registers[to] = @memory[address]
    }
    :store(base, offset, value) => {
      address = @address(base, offset) else return :crashed(:bad_address)
      @memory[address] = @value(value)
    }
    :input(to) => @registers[to] = @input.pop_front() else return :halted
    :branch(comparison, left, right, target) => if comparison.holds(@value(left), @value(right)) {
      taken = target
    }
    :jump(target) => taken = target
    :call(link, target) => {
      @registers[link] = u32(@position + 1)
      taken = target
    }
    :jump_to(target) => {
      if @value(target) > @code.size { return :crashed(:bad_jump) }
      taken = @value(target)
    }
    :trap => return :crashed(:trap)
    :halt => return :halted
  }

  if taken is some(target) { @take_branch(target) } else { @position += 1 }
  spec exit: Exit = if taken is some(target) { :went_to(target) } else { :fell_through }
  @past = proof_only(@past.then(Visit { position: before.position, exit }, @state()))
  prove before.state().leads_to(@code[before.position], @code.size, exit, @state())
  proof if before.has_run(@program) { steps_add_up(before, self, exit) }
  prove every ending: Exit {
    every next: State {
      if before.state().leads_to(@code[before.position], @code.size, ending, next) {
        ending == exit and next == @state()
      }
    }
  } by {
    runs.steps_have_one_outcome(
      before.state(),
      @code[before.position],
      @code.size,
      exit,
      @state(),
      ending,
      next,
    )
  }

  none
}

pub fn Emulator.dump(self, cause: Cause) -> Dump {
  // The dump is honest.
  claim if @has_run(@program) and @is_crashing(cause) {
    @logged_run(cause).left(@program, result)
      and @lost_run()
        .leads_up_to(@logged_run(cause).state(0), @program, @whole_input(), result.dropped)
  } by {
    dumps_are_honest(self, cause, result)
  }

  claim if @has_run(@program) { result.fingerprint == @program.fingerprint }

  Dump {
    fingerprint: @fingerprint,
    cause,
    position: @position,
    registers: @registers,
    memory: @memory,
    branches: @log.into_list(),
    dropped: @dropped,
  }
}

fn Emulator.value(self, operand: Operand) -> u32 {
  match operand {
    :register(number) => @registers[number]
    :constant(word) => word
  }
}

fn Emulator.address(self, base: Operand, offset: Operand) -> u32? {
  address = @value(base) +% @value(offset)
  if machine.is_mapped(address) { address } else { none }
}

fn Emulator.take_branch(edit self, target: Position) {
  @log.push_back(Branch { from: @position, to: target })
  if @log.size > @log_size {
    @log.pop_front()
    @dropped += 1
  }

  @position = target
}
