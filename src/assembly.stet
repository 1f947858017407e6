// Reads a program from its source text.
import ./machine { Comparison, Instruction, Operand, Operation, Position, Program, Statement }
import ./syntax { InvalidLine, MemoryRows, Mistake, expected, register }

// A line holds an optional label, and then an instruction, a row of data or nothing.
type Line { label: Str?, body: Body }
type Body = instruction(Str) | row(Str) | empty

// A label stands for its instruction's position, or for its row's address.
type Label = code(Position) | address(u32)
type Labels { by_name: Map<Text, Label> = Map() }

pub fn parse(source: Str) -> Program {
  labels = find_labels(source)
  refuse_stranded_label(source)
  var code = List<Statement>(), rows = MemoryRows()
  syntax.each_line(source, (line_number, line) => {
    match split_line(line).body {
      :instruction(written) => {
        text = syntax.single_spaced(written)
        code.push(Statement { instruction: labels.instruction(text), line_number, text })
      }
      :row(row) => rows.add(row)
      :empty => {}
    }
  })

  Program { code, memory: rows.memory(), fingerprint: syntax.checksum(source) }
}

fn split_line(line: Str) -> Line {
  (before, after) = line.cut(':')
  text = (after else before).trim()
  body: Body = match text.words().first() {
    none => :empty
    some("data") => :row(text.trim_prefix("data").trim())
    some(_) => :instruction(text)
  }

  Line { label: if after is none { none } else { before.trim() }, body }
}

fn find_labels(source: Str) -> Labels {
  var labels = Labels {}, position: Position = 0
  syntax.each_line(source, (_, text) => {
    line = split_line(text)
    if line.label is some(name) {
      labels.add(name, match line.body {
        :row(row) => :address(syntax.address(row.words().first() else row))
        :instruction(_) | :empty => :code(position)
      })
    }

    if line.body is :instruction(_) { position += 1 }
  })

  labels
}

// A label that's alone above a row could be meant for the row, or for the next instruction.
fn refuse_stranded_label(source: Str) {
  var alone: (Int, Text)? = none, stranded: (Int, Text)? = none
  syntax.each_line(source, (line_number, text) => {
    line = split_line(text)
    if line.body is :row(_) and stranded is none { stranded = alone }
    alone = if line.body is :empty and line.label is some(name) {
      (line_number, name)
    } else {
      none
    }
  })

  (line_number, name) = stranded else return
  problem = "the label '{name}' is alone above a row of data, so put it on the line that it names"
  fail InvalidLine { line_number, problem }
}

fn is_name(text: Str) -> Bool {
  text.get(0) is some(first)
    and not first.is_digit()
    and syntax.try_register(text) is none
    and text.bytes.all(byte => byte.is_letter() or byte.is_digit() or byte == '_')
}

fn Labels.add(edit self, name: Str, label: Label) {
  if not is_name(name) { fail expected("a label's name", name) }
  if @by_name.has(name) {
    fail Mistake { problem: "the label '{name}' is defined twice" }
  }

  @by_name[name] = label
}

fn Labels.target(self, text: Str) -> Position {
  some(:code(position)) = @by_name.get(text) else fail expected("an instruction's label", text)
  position
}

fn Labels.operand(self, text: Str) -> Operand {
  if syntax.try_register(text) is some(number) { return :register(number) }
  if not is_name(text) { return :constant(syntax.word(text)) }
  match @by_name.get(text) {
    some(:code(position)) => :constant(u32(position))
    some(:address(address)) => :constant(address)
    none => fail expected("a register, a number or a label", text)
  }
}

// Reads [A], [A + B] or [A - NUMBER], as a base and an offset.
fn Labels.place(self, text: Str) -> (Operand, Operand) {
  inside = text.strip_prefix("[")?.strip_suffix("]") else fail expected("[ADDRESS]", text)
  if inside.cut('+') is (base, some(offset)) {
    (@operand(base.trim()), @operand(offset.trim()))
  } else if inside.cut('-') is (base, some(offset)) and not base.is_blank() {
    (@operand(base.trim()), :constant(0 -% syntax.word(offset.trim())))
  } else {
    (@operand(inside.trim()), :constant(0))
  }
}

fn Labels.instruction(self, text: Str) -> Instruction {
  (mnemonic, rest) = text.cut(' ')
  var fields = List<Str>()
  if rest is some(operands) {
    for field in operands.split(',') { fields.push(field.trim()) }
  }

  if Operation.all.first_where(known => known.mnemonic == mnemonic) is some(operation) {
    [to, left, right] = fields else fail expected("{mnemonic} REGISTER, A, B", text)
    return :compute(operation, register(to), @operand(left), @operand(right))
  }

  if Comparison.all.first_where(known => known.mnemonic == mnemonic) is some(comparison) {
    [left, right, target] = fields else fail expected("{mnemonic} A, B, LABEL", text)
    return :branch(comparison, @operand(left), @operand(right), @target(target))
  }

  match (mnemonic, fields[..]) {
    ("mov", [to, from]) => :move(register(to), @operand(from))
    ("load", [to, from]) => {
      (base, offset) = @place(from)
      :load(register(to), base, offset)
    }
    ("store", [to, value]) => {
      (base, offset) = @place(to)
      :store(base, offset, @operand(value))
    }
    ("in", [to]) => :input(register(to))
    ("jump", [target]) => :jump(@target(target))
    ("call", [link, target]) => :call(register(link), @target(target))
    ("ret", [target]) => :jump_to(@operand(target))
    ("trap", []) => :trap
    ("halt", []) => :halt
    else => fail expected("an instruction and its operands", text)
  }
}
