// Why the emulator's dumps are honest, as `Run.left` means it.
part of emulator

spec fn Emulator.state(self) -> State {
  State { position: @position, registers: @registers, memory: @memory }
}

// Whether it has obeyed the program from the start, and has logged the newest branches.
pub spec fn Emulator.has_run(self, program: Program) -> Bool {
  start = State { position: 0, registers: [0; register_count], memory: program.memory }
  branches = @past.branches_from(0)
  @program == program
    and @code == program.code.map(statement => statement.instruction)
    and @fingerprint == program.fingerprint
    and @past.goes_on(program.code)
    and @past.state(0) == start
    and @past.state(@past.visits.size) == @state()
    and @dropped <= branches.size
    and branches[@dropped..] == @log.items()
}

pub spec fn Emulator.is_crashing(self, cause: Cause) -> Bool {
  @code.get(@position) is some(instruction)
    and @state().exit(instruction, @code.size) == :crashed(cause)
}

// The steps that the log reaches, and then the crash.
pub spec fn Emulator.logged_run(self, cause: Cause) -> Run {
  first = if @dropped == 0 { 0 } else { @past.oldest_of(@log.size, @past.visits.size) }
  @past.from(first).then(Visit { position: @position, exit: :crashed(cause) }, @state())
}

proof fn steps_add_up(before: Emulator, after: Emulator, exit: Exit) {
  spec visit = Visit { position: before.position, exit }

  require before.has_run(before.program),
    before.position < before.code.size,
    exit is not :crashed(_)
  require before.state()
    .leads_to(before.code[before.position], before.code.size, exit, after.state())
  require after.past == before.past.then(visit, after.state())

  claim after.past.goes_on(before.program.code)
  claim after.past.branches_from(0) == before.past.branches_from(0) + runs.branches_of(visit)

  runs.branches_grow(before.past, visit, after.state(), 0)
}

proof fn dumps_are_honest(emulator: Emulator, cause: Cause, dump: Dump) {
  require emulator.has_run(emulator.program), emulator.is_crashing(cause)
  require dump.cause == cause, dump.position == emulator.position, dump.dropped == emulator.dropped
  require dump.registers == emulator.registers,
    dump.memory == emulator.memory,
    dump.branches == emulator.log.items()
  claim emulator.logged_run(cause).left(emulator.program, dump)

  (past, code, now) = (emulator.past, emulator.program.code, emulator.state())
  first = if emulator.dropped == 0 {
    0
  } else {
    past.oldest_of(emulator.log.size, past.visits.size)
  }

  runs.oldest_is_a_branch(past, emulator.log.size, past.visits.size)
  runs.branches_come_in_order(past, 0, first)
  runs.later_branches_stay(past, first, first)
  logged = past.from(first)

  crash = Visit { position: emulator.position, exit: :crashed(cause) }
  runs.branches_grow(logged, crash, now, 0)
}
