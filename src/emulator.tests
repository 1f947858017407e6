import ./assembly

fn start(source: Str, input: [u32] = [], log_size: Size = 9) -> Emulator {
  Emulator(assembly.parse(source), input, log_size)
}

test "a program reads, calls, computes and stores" {
  source = """
    in r1
    call r14, double
    load r2, [0x20]
    halt
    double: add r1, r1, r1
    store [0x1f + 1], r1
    ret r14
    """
  var emulator = start(source, [21])
  expect emulator.run(none) == :halted
  expect emulator.registers[2] == 42
  expect emulator.dump(:trap).branches == [Branch { from: 1, to: 4 }, Branch { from: 6, to: 2 }]
}

test "an instruction that crashes changes nothing" {
  (line, cause) = each(
    ("load r1, [15]", Cause.bad_address),
    ("store [0x10000], 1", Cause.bad_address),
    ("div r1, r1, 0", Cause.divide_by_zero),
    ("ret 3", Cause.bad_jump),
    ("trap", Cause.trap),
  )

  var emulator = start("mov r1, 7\n{line}")
  expect emulator.run(none) == :crashed(cause)
  expect emulator.position == 1 and emulator.registers[1] == 7
}

test "the machine halts at the end of its program or its input" {
  var emulator = start(each("", "mov r1, 1", "ret 1", "in r1\ntrap"))
  expect emulator.run(none) == :halted
}

test "the log keeps the newest branches, and counts the others" {
  var emulator = start("a: jump b\nb: jump a", log_size: 1)
  expect emulator.run(4) is none
  dump = emulator.dump(:trap)
  expect dump.branches == [Branch { from: 1, to: 0 }] and dump.dropped == 3
}
