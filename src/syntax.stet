// The words and lines that programs, dumps and commands have in common.
import crc
import ./machine { Register }

pub data InvalidLine { line_number: Int, problem: Text }

// What's wrong with a line, for code that doesn't know the line's number.
pub data Mistake { problem: Text }

// Passes on each line that isn't blank, with its number, and without its comment.
pub fn each_line(text: Str, handle: fn(Int, Str) fails Mistake) {
  each_whole_line(text, (line_number, line) => {
    content = without_comment(line)
    if not content.is_empty() { handle(line_number, content) }
  })
}

fn without_comment(line: Str) -> Str { line.cut(';').0.trim() }

fn each_whole_line(text: Str, handle: fn(Int, Str) fails Mistake) {
  for index, line in text.lines() {
    handle(index + 1, line) catch e {
      fail InvalidLine { line_number: index + 1, problem: e.problem }
    }
  }
}

pub fn single_spaced(text: Str) -> Text {
  var spaced = ""
  for word in text.words() {
    if not spaced.is_empty() { spaced.push(' ') }
    spaced.add(word)
  }

  spaced
}

// Comments, blank lines and the spacing of words don't count.
pub fn checksum(text: Str) -> u32 {
  var sum: u32 = 0
  for line in text.lines() { add_to_checksum(edit sum, without_comment(line)) }
  sum
}

// Adds a line that has no comment to the checksum of those before it, which starts at 0.
pub fn add_to_checksum(edit sum: u32, line: Str) {
  if not line.is_empty() { sum = crc.crc32(sum, single_spaced(line) + "\n") }
}

pub fn expected(what: Str, found: Str) -> Mistake {
  Mistake { problem: "expected {what}, but found '{found}'" }
}

// Reads decimal digits, or hexadecimal ones after 0x.
pub fn count(text: Str) -> Size {
  number = if text.strip_prefix("0x") is some(digits) {
    digits.parse_digits(16)
  } else {
    text.parse_digits(10)
  }

  Size.of(number else fail expected("a number", text)) else fail expected("a smaller number", text)
}

// Reads a 32-bit word. A negative number stands for its two's complement.
pub fn word(text: Str) -> u32 {
  number = if text.strip_prefix("-") is some(digits) { -count(digits) } else { count(text) }
  if not -(1 << 31) <= number < 1 << 32 { fail expected("a number that fits in 32 bits", text) }
  u32.wrap(number)
}

// Reads a file of words, such as a program's input. It has no comments.
pub fn words(text: Str) -> List<u32> {
  var found = List<u32>()
  each_whole_line(text, (_, line) => for field in line.words() { found.push(word(field)) })
  found
}

pub fn address(text: Str) -> u32 {
  number = word(text)
  if not machine.is_mapped(number) { fail expected("an address from 0x10 to 0xffff", text) }
  number
}

pub fn try_register(text: Str) -> Register? {
  digits = try text.strip_prefix("r")
  Register.of(try digits.parse_digits(10))
}

pub fn register(text: Str) -> Register {
  try_register(text) else fail expected("a register from r0 to r15", text)
}

// Collects memory from rows, each of which is an address and then the words that start there.
pub type MemoryRows { words: List<u32?> }

pub fn MemoryRows.new() -> MemoryRows {
  MemoryRows { words: List<u32?>.filled(machine.memory_size, none) }
}

pub fn MemoryRows.add(edit self, row: Str) {
  fields = row.words().list()
  if fields.size < 2 { fail expected("an address and its words", row) }
  start = address(fields[0])
  for index, field in fields[1..] {
    at = start + index
    if at >= @words.size {
      fail Mistake { problem: "the row runs past the end of memory" }
    }

    if @words[at] is not none { fail Mistake { problem: "0x{at.hex(4)} is given twice" } }
    @words[at] = word(field)
  }
}

// A word that no row gave is 0.
pub fn MemoryRows.memory(self) -> List<u32> { @words.map(given => given else 0) }

test "a word reads back from decimal, signed decimal and hexadecimal" (number: u32) {
  expect word("{number}") == number
  expect word("{i32.wrap(number)}") == number
  expect word("0x{number.hex(8)}") == number
}

test "a word has to fit" {
  expect word(each("", "-", "0x", "1x", "--1", "4294967296", "-2147483649")) fails Mistake { .. }
}

test "all of an input is read, or else its line is refused" (rows: List<List<u32>>, place: Size) {
  text = rows.map(row => row.map(number => "{number}").join(" ")).join("\n")
  expect words(text) == rows.flat_map(row => row)

  at = place % (text.size + 1)
  for stray in u8(0)..128 {
    if stray.is_digit() or stray.is_space() or stray is '-' | 'x' { continue }
    var refused: Int? = none
    _ = words("{text[..at]}{Char(stray)}{text[at..]}") catch e { refused = e.line_number }
    expect refused == 1 + text[..at].count("\n")
  }
}

test "rows stay inside mapped memory, and don't overlap" {
  var rows = MemoryRows()
  rows.add("0x10 1 2")
  expect rows.memory()[15..19] == [0, 1, 2, 0]
  expect rows.add(each("0xf 1", "0x11 1", "0xffff 1 2", "0x20")) fails Mistake { .. }
}
