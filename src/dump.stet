// What a crash leaves behind, and its form as text.
import ./machine { Cause, Position, register_count }
import ./syntax { InvalidLine, MemoryRows, Mistake, expected }

const words_per_row = 8

// A branch, jump, call or return that was taken.
pub data Branch { from: Position, to: Position }

// The instruction at `position` crashed, and changed nothing.
pub data Dump {
  fingerprint: u32?,  // The program's, if the dump gives it.
  cause: Cause,
  position: Position,
  registers: [u32; register_count],
  memory: List<u32>,
  branches: List<Branch>,  // The oldest comes first.
  dropped: Size,           // The number of older branches that the log had no room for.
}

pub fn Dump.covers_whole_run(self) -> Bool { @dropped == 0 }

pub fn Dump.encode(self) -> Text {
  var text = ""
  if @fingerprint is some(fingerprint) { text.add("program 0x{fingerprint.hex(8)}\n") }
  text.add("crash {@cause.name} at {@position}\nregisters {hex_words(@registers)}\n")
  for start in 0..@memory.size by words_per_row {
    row = @memory[start..start + words_per_row]
    if row.any(word => word != 0) { text.add("memory 0x{start.hex(4)} {hex_words(row)}\n") }
  }

  text.add("dropped {@dropped}\n")
  for branch in @branches { text.add("branch {branch.from} {branch.to}\n") }
  checksum = syntax.checksum(text)
  text + "end 0x{checksum.hex(8)}\n"
}

fn hex_words(words: [u32]) -> Text { words.map(word => "0x{word.hex(1)}").join(" ") }

// The parts of a dump that have been read so far.
type Parts {
  fingerprint: u32? = none,
  crash: (Cause, Position)? = none,
  registers: [u32; register_count]? = none,
  rows: MemoryRows = MemoryRows(),
  branches: List<Branch> = [],
  dropped: Size? = none,
  has_ended: Bool = false,
  checksum: u32 = 0,  // Of the lines before the end.
  stated_checksum: u32? = none,
}

fn Parts.add(edit self, line: Str) {
  if @has_ended { fail expected("nothing after the end", line) }
  fields = line.words().list()
  match fields {
    ["branch", from, to] =>
      @branches.push(Branch { from: syntax.count(from), to: syntax.count(to) })
    ["memory", ..] => @rows.add(line.trim_prefix("memory"))
    ["program", fingerprint] => set_once(edit @fingerprint, syntax.word(fingerprint))
    ["crash", name, "at", position] => {
      cause = Cause.from_name(name) else fail expected("the cause of a crash", name)
      set_once(edit @crash, (cause, syntax.count(position)))
    }
    ["registers", ..] => set_once(edit @registers, parse_registers(fields[1..]))
    ["dropped", count] => set_once(edit @dropped, syntax.count(count))
    ["end"] => @has_ended = true
    ["end", checksum] => {
      @has_ended = true
      @stated_checksum = syntax.word(checksum)
    }
    else => fail expected("a line of a dump", line)
  }

  if not @has_ended { syntax.add_to_checksum(edit @checksum, line) }
}

fn set_once<T>(edit slot: T?, take value: T) {
  if slot is not none {
    fail Mistake { problem: "a dump has only one line of this kind" }
  }

  slot = value
}

fn parse_registers(fields: [Str]) -> [u32; register_count] {
  if fields.size != register_count { fail expected("{register_count} registers", "{fields.size}") }
  var registers = [u32(0); register_count]
  for number, field in fields { registers[number] = syntax.word(field) }
  registers
}

pub fn parse(text: Str) -> Dump {
  var parts = Parts {}, last_line = 1
  syntax.each_line(text, (line_number, line) => {
    last_line = line_number
    parts.add(line)
  })

  // A dump that was cut short would seem to hold zeros where its rows are missing.
  if not parts.has_ended { fail missing("end", last_line) }
  (cause, position) = parts.crash else fail missing("crash", last_line)
  registers = parts.registers else fail missing("registers", last_line)
  dropped = parts.dropped else fail missing("dropped", last_line)
  if parts.stated_checksum is some(stated) and stated != parts.checksum {
    problem = "the dump is damaged: its lines don't match this checksum"
    fail InvalidLine { line_number: last_line, problem }
  }

  Dump {
    fingerprint: parts.fingerprint,
    cause,
    position,
    registers,
    memory: parts.rows.memory(),
    branches: parts.branches,
    dropped,
  }
}

fn missing(kind: Str, line_number: Int) -> InvalidLine {
  InvalidLine { line_number, problem: "the dump has no '{kind}' line" }
}
