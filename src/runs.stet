// What the machine really did, in the words that the claims use. None of this is built. It's
// written apart from the emulator, which is proved to agree with it.
import ./machine { Instruction, Operand, Position, Program, Register, register_count }
import ./path { Exit }

// The machine, as a step begins.
pub spec data State { position: Position, registers: [u32; register_count], memory: List<u32> }

pub spec fn State.word(self, address: Int) -> u32 { @memory.get(address) else 0 }

pub spec fn State.operand(self, operand: Operand) -> u32 {
  match operand {
    :register(number) => @registers[number]
    :constant(word) => word
  }
}

pub spec fn State.address(self, base: Operand, offset: Operand) -> u32 {
  @operand(base) +% @operand(offset)
}

// How the instruction ends, or none if it halts.
pub spec fn State.exit(self, instruction: Instruction, code_size: Int) -> Exit? {
  match instruction {
    :move(_, _) | :input(_) => :fell_through
    :compute(operation, _, _, right) => if operation is :divide | :remainder
        and @operand(right) == 0 {
      :crashed(:divide_by_zero)
    } else {
      :fell_through
    }
    :load(_, base, offset) | :store(base, offset, _) => if 0x10
        <= @address(base, offset)
        <= 0xffff {
      :fell_through
    } else {
      :crashed(:bad_address)
    }
    :branch(comparison, left, right, target) => if comparison.holds(
      @operand(left),
      @operand(right),
    ) {
      :went_to(target)
    } else {
      :fell_through
    }
    :jump(target) | :call(_, target) => :went_to(target)
    :jump_to(target) => if @operand(target) <= code_size {
      :went_to(@operand(target))
    } else {
      :crashed(:bad_jump)
    }
    :trap => :crashed(:trap)
    :halt => none
  }
}

// Whether the instruction can leave the registers and memory of `next`, if it doesn't crash. The
// input may be any word.
pub spec fn State.gives(self, instruction: Instruction, next: State) -> Bool {
  has_effect = match instruction {
    :move(to, from) => next.registers[to] == @operand(from)
    :compute(operation, to, left, right) =>
      operation.apply(@operand(left), @operand(right)) == next.registers[to]
    :load(to, base, offset) => next.registers[to] == @word(@address(base, offset))
    :store(base, offset, word) => next.word(@address(base, offset)) == @operand(word)
    :call(link, _) => next.registers[link] == @position + 1
    :input(_) | :branch(_, _, _, _) | :jump(_) | :jump_to(_) | :trap | :halt => true
  }

  keeps_memory = match instruction {
    :store(base, offset, _) => every address: u32 {
      address == @address(base, offset) or next.word(address) == @word(address)
    }
    else => next.memory == @memory
  }

  has_effect and keeps_memory and every number in 0..register_count {
    written(instruction) == number or next.registers[number] == @registers[number]
  }
}

pub spec fn written(instruction: Instruction) -> Register? {
  match instruction {
    :move(to, _) | :compute(_, to, _, _) | :load(to, _, _) | :input(to) | :call(to, _) => to
    else => none
  }
}

// Whether the instruction can end by this exit, and leave the machine as `next`.
pub spec fn State.leads_to(
  self,
  instruction: Instruction,
  code_size: Int,
  exit: Exit,
  next: State,
) -> Bool {
  opaque
  @exit(instruction, code_size) == exit and match exit {
    :fell_through => next.position == @position + 1 and @gives(instruction, next)
    :went_to(target) => next.position == target and @gives(instruction, next)
    :crashed(_) => next == self
  }
}
