// Puts a history into words, with a line for each step.
import ./machine { Program }
import ./path { Contradiction, Step }
import ./recovery { History }

pub const heading = row("step", "line", "instruction", "effect")

fn row(step: Str, line: Str, instruction: Str, effect: Str) -> Text {
  columns = "{step.pad_start(7)} {line.pad_start(5)}  {instruction.pad_end(24)}  {effect}"
  "{columns.trim_end()}\n"
}

pub fn step_line(history: History, step: Step) -> Text {
  statement = history.program.code[history.visits[step].position]
  row("{step}", "{statement.line_number}", statement.text, effect(history, step))
}

fn effect(history: History, step: Step) -> Text {
  visit = history.visits[step]
  if visit.exit is :crashed(cause) {
    address = history.address(step) else return "crash: {cause.name}"
    return "crash: {cause.name} {address}"
  }

  match history.program.code[visit.position].instruction {
    :move(to, _) | :compute(_, to, _, _) | :input(to) | :call(to, _) =>
      "r{to} = {history.register(to, step + 1)}"
    :load(to, _, _) => "r{to} = {history.register(to, step + 1)} from {place(history, step)}"
    :store(_, _, word) => "{place(history, step)} = {history.operand(word, step)}"
    :branch(_, left, right, _) => {
      outcome = if visit.exit is :went_to(_) { "taken" } else { "not taken" }
      "{history.operand(left, step)}, {history.operand(right, step)}: {outcome}"
    }
    :jump(_) | :jump_to(_) | :trap | :halt => ""
  }
}

fn place(history: History, step: Step) -> Text {
  address = history.address(step) else panic("a load or a store has an address")
  "@{address}"
}

pub fn contradiction(program: Program, found: Contradiction) -> Text {
  instruction = match program.code.get(found.position) {
    some(statement) => "line {statement.line_number}: {statement.text}"
    none => "position {found.position}"
  }

  "contradiction at step {found.step} ({instruction}): {found.reason}"
}
