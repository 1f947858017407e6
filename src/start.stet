// What's known of the machine as step 0 began, which a dump doesn't say.
import ./dump { Dump }
import ./emulator { Emulator }
import ./machine { Position, Program, register_count }
import ./replay
import ./runs { Run, State }

pub type Start =
  | unknown             // The log has lost the run's start, and there's no input.
  | fresh               // The log reaches the run's start, and there's no input.
  | replayed(Emulator)  // The program was run again on its input.

pub spec fn Start.is_true_of(self, real: State, program: Program) -> Bool {
  match self {
    :unknown => true
    :fresh => real.memory == program.memory
      and every number in 0..register_count { real.registers[number] == 0 }
    :replayed(rerun) => rerun.state() == real
  }
}

// `position` is step 0's. Fails with a Contradiction if the input doesn't lead there.
pub fn Start.new(
  program: Program,
  dump: Dump,
  input: [u32]?,
  position: Position,
  lost: ProofOnly<Run>,
) -> Start {
  match input {
    some(numbers) => :replayed(replay.to_first_step(program, numbers, dump.dropped, position, lost))
    none => if dump.covers_whole_run() { :fresh } else { :unknown }
  }
}

pub fn Start.registers(self) -> [u32; register_count]? {
  match self {
    :unknown => none
    :fresh => [u32(0); register_count]
    :replayed(rerun) => rerun.registers
  }
}

pub fn Start.memory(self, program: Program) -> List<u32>? {
  match self {
    :unknown => none
    :fresh => program.memory
    :replayed(rerun) => rerun.memory
  }
}
