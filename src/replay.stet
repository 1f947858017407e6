// Runs a program again on its input, through the part of the run that the log has lost. Nothing in
// a dump says how many numbers were read there, and some of the input may never have been read.
import ./emulator { Emulator, Stop }
import ./machine { Position, Program }
import ./path { Contradiction }

// Returns the machine as step 0 began, which was at `position`, after `dropped` branches. Fails
// with a Contradiction if the input doesn't lead there.
pub fn to_first_step(
  program: Program,
  input: [u32],
  dropped: Size,
  position: Position,
) -> Emulator {
  var rerun = Emulator(program, input, 0)  // With no log, it drops every branch.
  while rerun.dropped <= dropped {
    // Between two branches, the machine is never at the same position twice.
    if rerun.dropped == dropped and rerun.position == position { return rerun }
    if rerun.step() is some(stop) {
      fail Contradiction { step: 0, position, reason: describe_stop(program, rerun.position, stop) }
    }
  }

  reason = "with this input, the program isn't here after {dropped.with_noun("branch", "branches")}"
  fail Contradiction { step: 0, position, reason }
}

fn describe_stop(program: Program, position: Position, stop: Stop) -> Text {
  statement = program.code.get(position)
    else return "with this input, the program runs off its end before this step"
  action = match (stop, statement.instruction) {
    (:crashed(cause), _) => "crashes with {cause.name}"
    (:halted, :input(_)) => "has no number left to read"
    (:halted, _) => "halts"
  }

  "with this input, the program {action} at line {statement.line_number}, before this step"
}
