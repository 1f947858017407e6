fn only_instruction(source: Str) -> Instruction {
  program = parse("{source}\nend:")
  [statement] = program.code else panic("expected one instruction")
  statement.instruction
}

test "each kind of instruction is read" {
  expect only_instruction("mov r1, -1") == :move(1, :constant(0xffff_ffff))
  expect only_instruction("xor\tr1,r2 , 0x10") == :compute(:bit_xor, 1, :register(2), :constant(16))
  expect only_instruction("load r1, [r2 + r3]") == :load(1, :register(2), :register(3))
  expect only_instruction("load r1, [r2-1]") == :load(1, :register(2), :constant(0xffff_ffff))
  expect only_instruction("store [32], r15") == :store(:constant(32), :constant(0), :register(15))
  expect only_instruction("in r0") == :input(0)
  expect only_instruction("blt r1, 2, end") == :branch(:less, :register(1), :constant(2), 1)
  expect only_instruction("again: jump again") == :jump(0)
  expect only_instruction("call r14, end") == :call(14, 1)
  expect only_instruction("ret r14") == :jump_to(:register(14))
  expect only_instruction("trap ; why: a comment") == :trap
  expect only_instruction("halt") == :halt
}

test "a row's label stands for its address" {
  program = parse("; a table\nmov   r1, primes\nprimes: data 0x20 2 3 5")
  expect program.memory[0x20..0x24] == [2, 3, 5, 0]
  expect program.code == [
    Statement { instruction: :move(1, :constant(0x20)), line_number: 2, text: "mov r1, primes" },
  ]
}

test "a mistake is reported with its line" {
  line = each(
    "mov r16, 1",
    "mov r1",
    "mov 1, r1",
    "add r1, r2",
    "beq r1, r2",
    "load r1, r2",
    "load r1, [",
    "jump nowhere",
    "jump row",
    "mov r1, nowhere",
    "row: halt",
    "r1: halt",
    ": halt",
    "halt r1",
    "dance",
    "x: data",
  )

  expect parse("row: data 0x10 1\n{line}") fails syntax.InvalidLine { line_number: 2, .. }
}

type Shape = blank | comment | label | instruction | labelled_instruction | row | labelled_row

fn Shape.line(self, index: Int) -> Text {
  match self {
    :blank => " "
    :comment => "; data 0x10 1"
    :label => "at{index}: ; data"
    :instruction => "trap"
    :labelled_instruction => "at{index}: trap"
    :row => "data {0x100 + index} 1"
    :labelled_row => "at{index}: data {0x100 + index} 1"
  }
}

test "a label names what comes next, or else is refused at its own line" {
  shapes = List.filled_by(4, _ => each(Shape.all))
  var source = "", uses = "", meanings = List<u32>(), stranded = List<Int>()
  for index, shape in shapes {
    source.add("{shape.line(index)}\n")
    if shape is not :label | :labelled_instruction | :labelled_row { continue }
    next = shapes[index + 1..].first_where(later => later is not :blank | :comment)
    if shape is :label and next is some(:row | :labelled_row) { stranded.push(index + 1) }
    position = shapes[..index].count(earlier => earlier is :instruction | :labelled_instruction)
    meanings.push(u32(if shape is :labelled_row { 0x100 + index } else { position }))
    uses.add("mov r1, at{index}\n")
  }

  program = parse(source + uses) catch e {
    expect e.line_number == stranded.first() and e.problem.contains("on the line that it names")
    return
  }

  expect stranded.is_empty()
  for index, statement in program.code.last_items(meanings.size) {
    expect statement.instruction == :move(1, :constant(meanings[index]))
  }
}
