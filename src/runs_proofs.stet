// Facts about runs, and about growing and cutting them.
part of runs

pub proof fn crashes_change_nothing(run: Run, code: [Statement]) {
  require run.crashes(code)
  claim run.state(run.visits.size - 1) == run.state(run.visits.size)
}

pub spec fn Run.goes_on(self, code: [Statement]) -> Bool {
  @states.size == @visits.size + 1
    and every step, visit in @visits { @obeys(code, step) and visit.exit is not :crashed(_) }
}

pub spec fn Run.then(self, visit: Visit, state: State) -> Run {
  Run { visits: @visits + [visit], states: @states + [state] }
}

pub spec fn Run.from(self, first: Int) -> Run {
  if 0 <= first <= min(@visits.size, @states.size) {
    Run { visits: @visits[first..], states: @states[first..] }
  } else {
    self
  }
}

pub spec fn Run.until(self, end: Int) -> Run {
  if 0 <= end <= @visits.size and end < @states.size {
    Run { visits: @visits[..end], states: @states[..end + 1] }
  } else {
    self
  }
}

// Goes back from the step until it has passed `count` branches that were taken.
pub spec fn Run.oldest_of(self, count: Int, step: Int) -> Int {
  decreases step

  if count <= 0 or step <= 0 { return step }
  @oldest_of(
    if @visits.get(step - 1)?.exit is some(:went_to(_)) { count - 1 } else { count },
    step - 1,
  )
}

pub spec fn branches_of(visit: Visit) -> [Branch] {
  if visit.exit is :went_to(to) { [Branch { from: visit.position, to }] } else { [] }
}

pub proof fn runs_grow(run: Run, code: [Statement], visit: Visit, next: State) {
  spec now = run.state(run.visits.size)

  require run.goes_on(code), visit.position == now.position, now.position < code.size
  require now.leads_to(code[now.position].instruction, code.size, visit.exit, next)

  claim every step in 0..=run.visits.size { run.then(visit, next).obeys(code, step) }
}

pub proof fn branches_grow(run: Run, visit: Visit, next: State, step: Int) {
  require 0 <= step <= run.visits.size
  decreases run.visits.size - step
  claim run.then(visit, next).branches_from(step) == run.branches_from(step) + branches_of(visit)

  if step < run.visits.size { branches_grow(run, visit, next, step + 1) }
}

pub proof fn later_branches_stay(run: Run, first: Int, step: Int) {
  require 0 <= first <= step <= run.visits.size, run.visits.size < run.states.size
  decreases run.visits.size - step
  claim run.from(first).branches_from(step - first) == run.branches_from(step)

  if step < run.visits.size { later_branches_stay(run, first, step + 1) }
}

pub proof fn earlier_steps_stay(run: Run, code: [Statement], end: Int) {
  require run.goes_on(code), 0 <= end <= run.visits.size
  claim run.until(end).goes_on(code)
}

pub proof fn earlier_branches_stay(run: Run, end: Int, step: Int) {
  require 0 <= step <= end <= run.visits.size, run.visits.size < run.states.size
  decreases end - step
  claim run.until(end).branches_from(step).size
    == run.branches_from(step).size - run.branches_from(end).size

  if step < end { earlier_branches_stay(run, end, step + 1) }
}

pub proof fn branches_come_in_order(run: Run, first: Int, step: Int) {
  require 0 <= first <= step <= run.visits.size
  decreases step - first

  spec all = run.branches_from(first)
  spec later = run.branches_from(step)
  claim later.size <= all.size and later == all[all.size - later.size..]

  if first < step { branches_come_in_order(run, first + 1, step) }
}

pub proof fn oldest_is_a_branch(run: Run, count: Int, step: Int) {
  spec total = run.branches_from(step).size + count
  spec first = run.oldest_of(count, step)

  require count >= 0, 0 <= step <= run.visits.size, total <= run.branches_from(0).size
  decreases step

  claim 0 <= first <= step and run.branches_from(first).size == total
  claim if count == 0 {
    first == step
  } else {
    first < step and run.visits[first].exit is :went_to(_)
  }

  if count > 0 and step > 0 {
    oldest_is_a_branch(
      run,
      if run.visits[step - 1].exit is :went_to(_) { count - 1 } else { count },
      step - 1,
    )
  }
}

pub proof fn steps_have_one_outcome(
  state: State,
  instruction: Instruction,
  code_size: Int,
  exit: Exit,
  next: State,
  other_exit: Exit,
  other: State,
) {
  claim if state.leads_to(instruction, code_size, exit, next)
      and state.leads_to(instruction, code_size, other_exit, other) {
    exit == other_exit and next == other
  }
}

pub proof fn only_branches_go_back(run: Run, code: [Statement], step: Int) {
  require run.goes_on(code), 0 <= step <= run.visits.size
  decreases run.visits.size - step
  claim if run.branches_from(step).size == 0 {
    run.state(run.visits.size).position == run.state(step).position + run.visits.size - step
  }

  if step < run.visits.size { only_branches_go_back(run, code, step + 1) }
}

pub proof fn input_is_read_in_order(run: Run, code: [Statement], step: Int) {
  require run.crashes(code), 0 <= step < run.visits.size

  spec before = run.state(step)
  spec after = run.state(step + 1)
  claim match code[run.visits[step].position].instruction {
    :input(to) => before.input.size > 0
      and after.registers[to] == before.input[0]
      and after.input == before.input[1..]
    else => after.input == before.input
  }
}
