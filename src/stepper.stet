// Steps through a history by typed commands. The cursor is at a step that's about to run.
import ./listing
import ./machine { register_count }
import ./path { Step }
import ./recovery { History }
import ./search
import ./syntax { Mistake, expected }

const registers_per_line = 4
const candidates_shown = 16

const help = """
  b, back [N]      go back one step, or N
  n, next [N]      go forward one step, or N
  g, goto STEP     go to a step
  l, last PLACE    go back to the last step that may have written a register or an address
  r, regs          show the registers, as they were before this step ran
  m, mem ADDR [N]  show one word of memory, or N, as they were before this step ran
  w, where         show the addresses that this load or store could have used
  q, quit

  """

pub type Stepper { pub readonly history: History, cursor: Step }

pub fn Stepper.new(take history: History) -> Stepper {
  cursor = history.crash_step()
  Stepper { history, cursor }
}

pub fn Stepper.current_line(self) -> Text { listing.step_line(@history, @cursor) }

// Returns what to print, or none to quit. Fails with a Mistake, or a Contradiction that it finds.
pub fn Stepper.obey(edit self, command: Str) -> Text? {
  words = command.words().list()
  match words {
    [] => ""
    ["b" | "back"] => @move_by(-1)
    ["b" | "back", count] => @move_by(-syntax.count(count))
    ["n" | "next"] => @move_by(1)
    ["n" | "next", count] => @move_by(syntax.count(count))
    ["g" | "goto", step] => @go_to(syntax.count(step))
    ["l" | "last", place] => @go_to(@last_writer(place))
    ["r" | "regs"] => @registers()
    ["m" | "mem", address] => @words(syntax.address(address), 1)
    ["m" | "mem", address, count] => @words(syntax.address(address), syntax.count(count))
    ["w" | "where"] => @candidates()
    ["h" | "help"] => help
    ["q" | "quit"] => none
    else => fail expected("a command, such as help", command)
  }
}

fn Stepper.move_by(edit self, steps: Int) -> Text { @go_to(@cursor + steps) }

fn Stepper.go_to(edit self, step: Int) -> Text {
  last = @history.crash_step()
  if not 0 <= step <= last {
    fail Mistake { problem: "the history only has steps 0 to {last}" }
  }

  @cursor = step
  @current_line()
}

fn Stepper.last_writer(self, place: Str) -> Step {
  found = match syntax.try_register(place) {
    some(number) => @history.last_write(number, @cursor)
    none => @history.last_possible_store(syntax.address(place), @cursor)
  }

  found else fail Mistake { problem: "no earlier step in the history wrote {place}" }
}

fn Stepper.registers(self) -> Text {
  var text = ""
  for number in 0..register_count {
    text.add("{"r{number}".pad_start(5)} = {@history.register(number, @cursor)}")
    if (number + 1) % registers_per_line == 0 { text.push('\n') }
  }

  text
}

fn Stepper.words(self, start: u32, count: Size) -> Text {
  end = Int(start) + count
  if end > machine.memory_size { fail Mistake { problem: "that runs past the end of memory" } }
  var text = ""
  for address in start..u32(end) { text.add(@word_line(address)) }
  text
}

fn Stepper.candidates(edit self) -> Text {
  if @history.transfer(@cursor) is none {
    fail Mistake { problem: "where needs a load or a store that didn't crash" }
  }

  addresses = search.candidates(edit @history, @cursor)
  var text = "  candidates: {addresses.size}\n"
  for address in addresses.first_items(candidates_shown) { text.add(@word_line(address)) }
  text
}

fn Stepper.word_line(self, address: u32) -> Text {
  "  @{address.hex(8)} = {@history.word(address, @cursor)}\n"
}
