// Why the emulator's dumps are honest, as `Run.left` means it.
part of emulator

pub spec fn Emulator.state(self) -> State {
  State { position: @position, registers: @registers, memory: @memory, input: @input.items() }
}

pub spec fn Emulator.whole_input(self) -> [u32] { @past.state(0).input }
pub spec fn Emulator.has_no_log(self) -> Bool { @log_size == 0 and @log.size == 0 }

// Whether it has obeyed the program from the start, and has logged the newest branches.
pub spec fn Emulator.has_run(self, program: Program) -> Bool {
  branches = @past.branches_from(0)
  @program == program
    and @code == program.code.map(statement => statement.instruction)
    and @fingerprint == program.fingerprint
    and @past.goes_on(program.code)
    and @past.state(0) == runs.start(program, @whole_input())
    and @past.state(@past.visits.size) == @state()
    and @dropped <= branches.size
    and branches[@dropped..] == @log.items()
}

pub spec fn Emulator.is_crashing(self, cause: Cause) -> Bool {
  @code.get(@position) is some(instruction)
    and @state().exit(instruction, @code.size) == :crashed(cause)
}

spec fn Emulator.first_logged(self) -> Int {
  if @dropped == 0 { 0 } else { @past.oldest_of(@log.size, @past.visits.size) }
}

// The steps that the log doesn't reach.
pub spec fn Emulator.lost_run(self) -> Run { @past.until(@first_logged()) }

// The steps that the log reaches, and then the crash.
pub spec fn Emulator.logged_run(self, cause: Cause) -> Run {
  @past.from(@first_logged()).then(Visit { position: @position, exit: :crashed(cause) }, @state())
}

proof fn steps_add_up(before: Emulator, after: Emulator, exit: Exit) {
  spec visit = Visit { position: before.position, exit }

  require before.has_run(before.program),
    before.position < before.code.size,
    exit is not :crashed(_)
  require before.state()
    .leads_to(before.code[before.position], before.code.size, exit, after.state())
  require after.past == before.past.then(visit, after.state())

  claim after.past.goes_on(before.program.code)
  claim after.past.branches_from(0) == before.past.branches_from(0) + runs.branches_of(visit)

  runs.branches_grow(before.past, visit, after.state(), 0)
}

proof fn dumps_are_honest(emulator: Emulator, cause: Cause, dump: Dump) {
  require emulator.has_run(emulator.program), emulator.is_crashing(cause)
  require dump.cause == cause, dump.position == emulator.position, dump.dropped == emulator.dropped
  require dump.registers == emulator.registers,
    dump.memory == emulator.memory,
    dump.branches == emulator.log.items()
  claim emulator.logged_run(cause).left(emulator.program, dump)
  claim emulator.lost_run().leads_up_to(
    emulator.logged_run(cause).state(0),
    emulator.program,
    emulator.whole_input(),
    dump.dropped,
  )

  (past, code, now) = (emulator.past, emulator.program.code, emulator.state())
  first = emulator.first_logged()
  runs.oldest_is_a_branch(past, emulator.log.size, past.visits.size)
  runs.branches_come_in_order(past, 0, first)
  runs.later_branches_stay(past, first, first)
  runs.earlier_branches_stay(past, first, 0)
  runs.earlier_steps_stay(past, code, first)
  logged = past.from(first)

  crash = Visit { position: emulator.position, exit: :crashed(cause) }
  runs.branches_grow(logged, crash, now, 0)
}
