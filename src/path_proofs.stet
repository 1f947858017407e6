// Why an honest log gives the steps that ran.
part of path

// The walk has taken the run's first steps, and is at the next one.
spec fn Walk.is_on_track(self) -> Bool {
  @run.crashes(@code)
    and @visits.size < @run.visits.size
    and @visits == @run.visits[..@visits.size]
    and @position == @run.visits[@visits.size].position
}

spec fn Walk.branches_ahead(self) -> [Branch] { @run.branches_from(@visits.size) }

// The position of the next branch that's taken, or else of the crash.
spec fn next_stop(run: Run, step: Int) -> Int {
  run.branches_from(step).first()?.from else (run.visits.last()?.position else 0)
}

proof fn stops_are_ahead(run: Run, code: [Statement], step: Int) {
  require run.crashes(code), 0 <= step < run.visits.size, code.size <= Size.max_items()
  decreases run.visits.size - step

  spec visit = run.visits[step]
  claim if visit.exit is :fell_through {
    visit.position < next_stop(run, step)
  } else {
    visit.position == next_stop(run, step)
  }

  if visit.exit is :fell_through { stops_are_ahead(run, code, step + 1) }
}

// None of the walk's tests refuses a step that really ran.
proof fn step_is_allowed(run: Run, code: [Statement], step: Int) {
  require run.crashes(code), 0 <= step < run.visits.size

  spec visit = run.visits[step]
  spec instruction = code[visit.position].instruction
  claim visit.position < code.size
  claim match visit.exit {
    :fell_through => can_fall_through(instruction)
      and run.visits[step + 1].position == visit.position + 1
      and run.branches_from(step) == run.branches_from(step + 1)
    :went_to(to) => can_take(instruction, Branch { from: visit.position, to }, code.size)
      and run.visits[step + 1].position == to
      and run.branches_from(step)
        == [Branch { from: visit.position, to }] + run.branches_from(step + 1)
    :crashed(cause) => can_cause(instruction, cause) and run.branches_from(step).size == 0
  }
}
