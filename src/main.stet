// The command line. Only this module reads files or prints.
import cli
import io
import system
import ./assembly
import ./dump
import ./emulator { Emulator }
import ./listing
import ./machine { Program }
import ./path { Contradiction }
import ./recovery { History }
import ./search
import ./stepper { Stepper }
import ./syntax { InvalidLine, Mistake }

// No history is made, and no contradiction is looked for, if the dump names another program.
claim before recovery.recover(program, evidence, _, _) {
  evidence.fingerprint is none or evidence.fingerprint == program.fingerprint
}

// Recovers earlier register and memory values from a crash dump.
type Command =
  | run(program: cli.File, Run)  // run a program until it crashes, and print the dump
  | history(program: cli.File, dump: cli.File, Listing)  // list the steps that led to the crash
  | step(program: cli.File, dump: cli.File, Stepping)  // step through them by typed commands

data Run {
  input: cli.File?,       // the numbers that the program reads
  branches: Size = 4096,  // how many branches the log keeps
  max_steps: Size?,       // give up after this many instructions
}

data Listing {
  input: cli.File?,  // the file that run was given
  last: Size?,       // list only this many steps
  search: Size = 0,  // search out the addresses in this many of the last steps
}

data Stepping {
  input: cli.File?,  // the file that run was given
  search: Size = 0,  // search out the addresses in this many of the last steps
}

Command is cli.Cli

Listing is cli.Cli {
  input as "--input FILE", last as "--last N", search as "--search N"
}

Stepping is cli.Cli { input as "--input FILE", search as "--search N" }

Run is cli.Cli {
  input as "--input FILE", branches as "--branches N", max_steps as "--max-steps N"
}

table Trouble   | exit_code: u8 {
  contradiction | 1
  no_crash      | 1
  bad_input     | 2
  lost_output   | 3
}

type Failure { trouble: Trouble, message: Text }

fn read_file<T: Owned>(file: cli.File, parse: fn(Str) -> T fails InvalidLine) -> T {
  text = io.read_text(file.path()) catch e {
    fail Failure { trouble: :bad_input, message: "{e.unquoted()}" }
  }

  parse(text) catch e {
    fail Failure { trouble: :bad_input, message: "{file.path()}:{e.line_number}: {e.problem}" }
  }
}

fn print(text: Str) { print_pieces(add => add(text)) }

fn print_pieces(fill: fn(fn([u8]) fails io.Error) fails io.Error) {
  io.with_stdout(fill) catch e {
    fail Failure { trouble: :lost_output, message: "the output is incomplete: {e}" }
  }
}

fn run(source: cli.File, options: Run) {
  program = read_file(source, assembly.parse)
  input = if options.input is some(file) { read_file(file, syntax.words) } else { List<u32>() }
  var emulator = Emulator(program, input, options.branches)
  match emulator.run(options.max_steps) {
    some(:crashed(cause)) => print(emulator.dump(cause).encode())
    some(:halted) => fail Failure {
      trouble: :no_crash,
      message: "the program halted with no crash",
    }
    none => fail Failure { trouble: :no_crash, message: "the program reached --max-steps" }
  }
}

fn recover(
  source: cli.File,
  dump_file: cli.File,
  input_file: cli.File?,
  searched: Size,
) -> History {
  program = read_file(source, assembly.parse)
  evidence = read_file(dump_file, dump.parse)
  if evidence.fingerprint is some(fingerprint) and fingerprint != program.fingerprint {
    message = "{dump_file.path()} came from a different program than {source.path()}"
    fail Failure { trouble: :bad_input, message }
  }

  input = input_file.map(file => read_file(file, syntax.words))
  {
    var history = recovery.recover(program, evidence, input)
    search.search(edit history, searched)
    history
  } catch e {
    fail contradiction(program, e)
  }
}

fn contradiction(program: Program, found: Contradiction) -> Failure {
  Failure { trouble: :contradiction, message: listing.contradiction(program, found) }
}

fn list(history: History, options: Listing) {
  steps = history.visits.size
  first = history.first_of_last(options.last else steps)
  print_pieces(add => {
    add(listing.heading)
    for step in first..steps { add(listing.step_line(history, step)) }
  })
}

fn step_through(take history: History) {
  is_typed = Terminal.is_terminal(:input)
  var stepper = Stepper(history), commands = io.stdin()
  print(listing.heading + stepper.current_line())
  loop {
    if is_typed { print("(backward) ") }
    line = commands.read_line() catch e { fail Failure { trouble: :bad_input, message: "{e}" } }
    command = line else return
    reply = stepper.obey(command.utf8_lossy()) catch e {
      problem = match e {
        Mistake(mistake) => mistake.problem
        Contradiction(found) => fail contradiction(stepper.history.program, found)
      }

      // A script's later commands would be answered for the wrong step.
      if not is_typed { fail Failure { trouble: :bad_input, message: problem } }
      io.print_error(problem)
      continue
    }

    print(reply else return)
  }
}

fn main() -> u8 {
  command = cli.read<Command>("backward") catch e { return cli.report(e) }
  perform(command) catch e {
    return io.report(e.trouble.exit_code, "backward: {system.unquoted_line(e.message)}")
  }

  0
}

fn perform(command: Command) {
  match command {
    :run(program, options) => run(program, options)
    :history(program, dump_file, options) =>
      list(recover(program, dump_file, options.input, options.search), options)
    :step(program, dump_file, options) =>
      step_through(recover(program, dump_file, options.input, options.search))
  }
}
