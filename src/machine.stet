// The invented machine: its sizes, its instructions and what they compute.

pub const register_count = 16
pub const memory_size = 1 << 16  // Memory is addressed in 32-bit words.
pub const first_address = 16  // The words below this aren't mapped, so that a null pointer crashes.

pub type Register = Int where 0 <= it < register_count

// An instruction's index in the program, which is kept apart from memory.
pub type Position = Size

pub type Operand = register(Register) | constant(u32)

pub table Operation | mnemonic: Str {
  add               | "add"
  subtract          | "sub"
  multiply          | "mul"
  divide            | "div"
  remainder         | "rem"
  bit_and           | "and"
  bit_or            | "or"
  bit_xor           | "xor"
  shift_left        | "shl"
  shift_right       | "shr"
}

pub table Comparison | mnemonic: Str | phrase: Str {
  equal              | "beq"         | "equal to"
  not_equal          | "bne"         | "different from"
  less               | "blt"         | "less than"
  at_least           | "bge"         | "at least"
  less_unsigned      | "bltu"        | "below"
  at_least_unsigned  | "bgeu"        | "at or above"
}

// A load's or a store's address is the sum of its base and its offset.
pub type Instruction =
  | move(to: Register, from: Operand)
  | compute(operation: Operation, to: Register, left: Operand, right: Operand)
  | load(to: Register, base: Operand, offset: Operand)
  | store(base: Operand, offset: Operand, value: Operand)
  | input(to: Register)
  | branch(comparison: Comparison, left: Operand, right: Operand, target: Position)
  | jump(target: Position)
  | call(link: Register, target: Position)
  | jump_to(target: Operand)
  | trap
  | halt

// An instruction, with its line in the source.
pub data Statement { instruction: Instruction, line_number: Int, text: Text }

// `memory` is all of memory, as a run finds it. The registers start at 0. `fingerprint` tells this
// program's source from another's.
pub data Program { code: List<Statement>, memory: List<u32>, fingerprint: u32 }

pub type Cause = bad_address | bad_jump | divide_by_zero | trap

pub fn is_mapped(address: Int) -> Bool { first_address <= address < memory_size }

// Returns none for a division by zero.
pub fn Operation.apply(self, left: u32, right: u32) -> u32? {
  match self {
    :add => left +% right
    :subtract => left -% right
    :multiply => left *% right
    :divide => if right == 0 { none } else { left / right }
    :remainder => if right == 0 { none } else { left % right }
    :bit_and => left & right
    :bit_or => left | right
    :bit_xor => left ^ right
    :shift_left => left <<% (right & 31)
    :shift_right => left >> (right & 31)
  }
}

pub fn Comparison.holds(self, left: u32, right: u32) -> Bool {
  match self {
    :equal => left == right
    :not_equal => left != right
    :less => i32.wrap(left) < i32.wrap(right)
    :at_least => i32.wrap(left) >= i32.wrap(right)
    :less_unsigned => left < right
    :at_least_unsigned => left >= right
  }
}

test "arithmetic wraps, and a shift uses the low five bits of its count" {
  expect Operation.add.apply(0xffff_ffff, 2) == 1
  expect Operation.subtract.apply(1, 2) == 0xffff_ffff
  expect Operation.multiply.apply(0x8000_0001, 2) == 2
  expect Operation.shift_left.apply(3, 63) == 0x8000_0000
  expect Operation.shift_right.apply(0x8000_0000, 33) == 0x4000_0000
}

test "division is unsigned, and has no answer for zero" {
  expect Operation.divide.apply(0xffff_ffff, 2) == 0x7fff_ffff
  expect Operation.remainder.apply(17, 5) == 2
  expect each(Operation.divide, Operation.remainder).apply(1, 0) is none
}

test "a comparison is signed unless it says otherwise" {
  expect Comparison.less.holds(0xffff_ffff, 0)
  expect Comparison.at_least_unsigned.holds(0xffff_ffff, 0)
}
