// Works out which instructions ran, from the branches that were taken.
part path_proofs

import ./dump { Branch, Dump }
import ./machine { Cause, Instruction, Position, Program, Statement }
import ./runs { Run, any_run }

// One run of one instruction. Step 0 is the oldest that the log reaches, and the last is the crash.
pub type Step = Size

// No run of the program could have left this dump. `position` is the step's instruction, and may
// be outside the program.
pub data Contradiction { step: Step, position: Position, reason: Text }

// How a step ended. A branch to the very next instruction still counts as taken.
pub type Exit = fell_through | went_to(Position) | crashed(Cause)
pub data Visit { position: Position, exit: Exit }

// Returns a visit for each step.
pub fn follow(program: Program, dump: Dump, run: ProofOnly<Run> = any_run()) -> List<Visit> {
  // An honest log is never refused, and gives the steps that ran, in their order.
  spec is_honest = run.crashes(program.code) and run.fits_log(dump)
  claim if is_honest { succeeds and result == run.visits }

  var walk = Walk { code: program.code, position: start(dump), run }
  for index, branch in dump.branches {
    invariant if is_honest {
      walk.is_on_track() and walk.branches_ahead() == dump.branches[index..]
    }

    instruction = walk.advance_to(branch.from)
    proof if is_honest { step_is_allowed(run, program.code, walk.visits.size) }
    if not can_take(instruction, branch, program.code.size) {
      fail walk.contradiction("the log says that this went to position {branch.to}, but it can't")
    }

    walk.leave(:went_to(branch.to))
  }

  instruction = walk.advance_to(dump.position)
  proof if is_honest { step_is_allowed(run, program.code, walk.visits.size) }
  if not can_cause(instruction, dump.cause) {
    fail walk.contradiction("the dump says that this crashed with {dump.cause.name}, but it can't")
  }

  walk.leave(:crashed(dump.cause))
  walk.visits
}

// Nothing says how the machine reached the oldest branch, unless the log has lost none.
fn start(dump: Dump) -> Position {
  if dump.covers_whole_run() { 0 } else { dump.branches.first()?.from else dump.position }
}

type Walk { code: [Statement], position: Position, visits: List<Visit> = [], run: ProofOnly<Run> }

// Goes straight on, taking no branch, and returns the instruction at `goal`.
fn Walk.advance_to(edit self, goal: Position) -> Instruction {
  spec is_honest = (old self).is_on_track() and goal == next_stop(old @run, old @visits.size)
  claim @code == old @code and @run == old @run
  claim if is_honest {
    succeeds
      and @is_on_track()
      and @branches_ahead() == (old self).branches_ahead()
      and @run.visits[@visits.size].exit is not :fell_through
      and result == @code[@position].instruction
  }

  loop {
    invariant if is_honest {
      @is_on_track() and @branches_ahead() == (old self).branches_ahead()
    }

    proof if is_honest {
      step_is_allowed(@run, @code, @visits.size)
      stops_are_ahead(@run, @code, @visits.size)
    }

    statement = @code.get(@position) else fail @contradiction("the path leaves the program")
    if @position == goal { return statement.instruction }
    if @position > goal or not can_fall_through(statement.instruction) {
      fail @contradiction("the log has no branch that leads from here to position {goal}")
    }

    @leave(:fell_through)
  }
}

fn Walk.leave(edit self, exit: Exit) {
  @visits.push(Visit { position: @position, exit })
  match exit {
    :fell_through => @position += 1
    :went_to(target) => @position = target
    :crashed(_) => {}
  }
}

fn Walk.contradiction(self, reason: Str) -> Contradiction {
  Contradiction { step: @visits.size, position: @position, reason }
}

fn can_fall_through(instruction: Instruction) -> Bool {
  instruction is not :jump(_) | :call(_, _) | :jump_to(_) | :trap | :halt
}

fn can_take(instruction: Instruction, branch: Branch, code_size: Size) -> Bool {
  match instruction {
    :branch(_, _, _, target) | :jump(target) | :call(_, target) => branch.to == target
    :jump_to(_) => branch.to <= code_size
    else => false
  }
}

fn can_cause(instruction: Instruction, cause: Cause) -> Bool {
  match cause {
    :bad_address => instruction is :load(_, _, _) | :store(_, _, _)
    :bad_jump => instruction is :jump_to(_)
    :divide_by_zero => instruction is :compute(:divide | :remainder, _, _, _)
    :trap => instruction is :trap
  }
}
