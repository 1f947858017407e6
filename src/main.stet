// The command line. Only this module reads files or prints.
import cli
import io
import system
import ./assembly
import ./emulator { Emulator }
import ./syntax { InvalidLine }

// Recovers earlier register and memory values from a crash dump.
type Command =
  | run(program: cli.File, Run)  // run a program until it crashes, and print the dump

data Run {
  input: cli.File?,       // the numbers that the program reads
  branches: Size = 4096,  // how many branches the log keeps
  max_steps: Size?,       // give up after this many instructions
}

Command is cli.Cli

Run is cli.Cli {
  input as "--input FILE", branches as "--branches N", max_steps as "--max-steps N"
}

table Trouble | exit_code: u8 {
  no_crash    | 1
  bad_input   | 2
  lost_output | 3
}

type Failure { trouble: Trouble, message: Text }

fn read_file<T: Owned>(file: cli.File, parse: fn(Str) -> T fails InvalidLine) -> T {
  text = io.read_text(file.path()) catch e {
    fail Failure { trouble: :bad_input, message: "{e.unquoted()}" }
  }

  parse(text) catch e {
    fail Failure { trouble: :bad_input, message: "{file.path()}:{e.line_number}: {e.problem}" }
  }
}

fn print(text: Str) {
  io.with_stdout(add => add(text)) catch e {
    fail Failure { trouble: :lost_output, message: "the output is incomplete: {e}" }
  }
}

fn run(source: cli.File, options: Run) {
  program = read_file(source, assembly.parse)
  input = if options.input is some(file) { read_file(file, syntax.words) } else { List<u32>() }
  var emulator = Emulator(program, input, options.branches)
  match emulator.run(options.max_steps) {
    some(:crashed(cause)) => print(emulator.dump(cause).encode())
    some(:halted) => fail Failure {
      trouble: :no_crash,
      message: "the program halted with no crash",
    }
    none => fail Failure { trouble: :no_crash, message: "the program reached --max-steps" }
  }
}

fn main() -> u8 {
  command = cli.read<Command>("backward") catch e { return cli.report(e) }
  perform(command) catch e {
    return io.report(e.trouble.exit_code, "backward: {system.unquoted_line(e.message)}")
  }

  0
}

fn perform(command: Command) {
  match command {
    :run(program, options) => run(program, options)
  }
}
