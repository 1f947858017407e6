// Runs a program again on its input, through the part of the run that the log has lost. Nothing in
// a dump says how many numbers were read there, and some of the input may never have been read.
import ./emulator { Emulator, Stop }
import ./machine { Position, Program }
import ./path { Contradiction }
import ./runs { Run, any_run }

// Returns the machine as step 0 began, which was at `position`, after `dropped` branches. Fails
// with a Contradiction if the input doesn't lead there.
pub fn to_first_step(
  program: Program,
  input: [u32],
  dropped: Size,
  position: Position,
  lost: ProofOnly<Run> = any_run(),
) -> Emulator {
  // The real input is never refused, and gives the real machine.
  spec goal = lost.state(lost.visits.size)
  spec is_real = lost.leads_up_to(goal, program, input, dropped) and goal.position == position
  claim if is_real { succeeds and result.state() == goal }

  var rerun = Emulator(program, input, 0)  // With no log, it drops every branch.
  spec var step = 0
  while rerun.dropped <= dropped {
    invariant if is_real {
      rerun.has_run(program)
        and rerun.has_no_log()
        and 0 <= step <= lost.visits.size
        and rerun.state() == lost.state(step)
        and rerun.dropped + lost.branches_from(step).size == dropped
    }

    proof if is_real { runs.only_branches_go_back(lost, program.code, step) }

    // Between two branches, the machine is never at the same position twice.
    if rerun.dropped == dropped and rerun.position == position { return rerun }
    if rerun.step() is some(stop) {
      fail Contradiction { step: 0, position, reason: describe_stop(program, rerun.position, stop) }
    }

    spec step += 1
  }

  reason = "with this input, the program isn't here after {dropped.with_noun("branch", "branches")}"
  fail Contradiction { step: 0, position, reason }
}

fn describe_stop(program: Program, position: Position, stop: Stop) -> Text {
  statement = program.code.get(position)
    else return "with this input, the program runs off its end before this step"
  action = match (stop, statement.instruction) {
    (:crashed(cause), _) => "crashes with {cause.name}"
    (:halted, :input(_)) => "has no number left to read"
    (:halted, _) => "halts"
  }

  "with this input, the program {action} at line {statement.line_number}, before this step"
}
