const sample = """
  crash bad_address at 7
  registers 0x0 0x1 0x2 0x3 0x4 0x5 0x6 0x7 0x8 0x9 0xa 0xb 0xc 0xd 0xe 0xffffffff
  memory 0x0010 0x0 0x2a 0x0 0x0 0x0 0x0 0x0 0x0
  memory 0xfff8 0x0 0x0 0x0 0x0 0x0 0x0 0x0 0x9
  dropped 3
  branch 5 2
  branch 3 6
  end 0x72b4301b

  """

const checksum = "0x72b4301b"
const unchecked = sample.replace(" {checksum}", "")

test "a dump is read, and written back the same" {
  dump = parse(sample)
  expect (dump.cause, dump.position, dump.dropped) == (:bad_address, 7, 3)
  expect dump.registers[15] == 0xffff_ffff
  expect dump.memory[0x11] == 42 and dump.memory[0xffff] == 9
  expect dump.branches == [Branch { from: 5, to: 2 }, Branch { from: 3, to: 6 }]
  expect dump.encode() == sample
}

test "a dump that's cut short anywhere is refused" {
  cut = sample[..each(0..sample.size - 1)]

  // One that has lost just its whole checksum is left with a bare `end`.
  if cut.trim() == unchecked.trim() {
    expect parse(cut) == parse(sample)
  } else {
    expect parse(cut) fails InvalidLine { .. }
  }
}

test "a checksum is read like any other word" {
  expect parse(sample.replace(checksum, each("0x72B4301B", "1924411419"))) == parse(sample)
}

fn refusal(text: Str) -> Text? {
  _ = parse(text) catch e { return "{e.line_number}: {e.problem}" }
  none
}

test "a dump is only called damaged if it can be read" {
  (original, changed, report) = each(
    ("dropped 3", "dropped 4", "8: the dump is damaged: its lines don't match this checksum"),
    (checksum, "0", "8: the dump is damaged: its lines don't match this checksum"),
    ("dropped 3", "", "8: the dump has no 'dropped' line"),
    ("dropped 3", "dropped x", "5: expected a number, but found 'x'"),
    (checksum, "x", "8: expected a number, but found 'x'"),
    (checksum, "1 2", "8: expected a line of a dump, but found 'end 1 2'"),
    (checksum, "1\nbranch 1 2", "9: expected nothing after the end, but found 'branch 1 2'"),
  )

  expect refusal(sample.replace(original, changed)) == report
}

test "a line that's needed comes exactly once" {
  line = sample.lines()[each(0, 1, 4, 7)]
  expect parse(sample.replace(line, each("", "{line}\n{line}"))) fails InvalidLine { .. }
}

test "a mistake is reported with its line" {
  line = each("registers 1 2", "crash boredom at 1", "branch 1", "branch -1 2", "memory 0 1")
  expect parse("; from the field\n{line}\n{sample}") fails InvalidLine { line_number: 2, .. }
}

test "a program line has eight digits, and comes at most once" {
  named = "program 0x00c0ffee\n{sample}".replace(checksum, "0x6014e470")
  expect parse(named).fingerprint == 0xc0ffee and parse(sample).fingerprint is none
  expect parse(named).encode() == named
  expect parse("program {each("0x00c0ffee", "0x1")}\n{named}") fails InvalidLine {
    line_number: 2,
    ..,
  }
}

test "a malformed program line is refused" {
  line = each("program", "program 0x", "program meter", "program 0x1 0x2", "program 0x100000000")
  expect parse("{line}\n{sample}") fails InvalidLine { line_number: 1, .. }
}
