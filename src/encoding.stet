// An instruction as a 32-bit word. From the highest bit down, it has:
//
//   6 bits   the opcode
//   5 bits   the first register that the instruction names
//   5 bits   the second register
//   16 bits  a constant, a target, a distance or an amount (in two's complement), or else a level
//            (4 bits at bit 8) and the third register (5 bits at bit 0)
//
// Bits that an instruction doesn't use are 0, so each instruction has just one word. Opcode 0 isn't
// used, so that blank memory isn't a program.

must not panic

import ./arithmetic { Unit }
import ./instruction { Bank, Condition, Instruction, Operation, Register, Shift }

pub fn encode(instruction: Instruction) -> u32 {
  unused = Register { number: 0 }
  match instruction {
    :set(to, value) => pack(1, to, unused, value)
    :move(to, from) => pack(2, to, from, 0)
    :accept(to, from) => pack(3, to, from, 0)
    :arithmetic(unit, level, to, a, b) => pack(4 + Int(unit), to, a, level * 256 + b.number)
    :exact(operation, to, a, b) => pack(7 + Int(operation), to, a, b.number)
    :shift(shift, to, from, distance) => pack(13 + Int(shift), to, from, distance)
    :read_pixel(to, x, y) => pack(16, to, x, y.number)
    :write_pixel(x, y, value) => pack(17, x, y, value.number)
    :load(to, bank, address) => pack(18 + Int(bank), to, address, 0)
    :store(bank, address, value) => pack(20 + Int(bank), address, value, 0)
    :branch(condition, a, b, target) => pack(22 + Int(condition), a, b, target)
    :jump(target) => pack(28, unused, unused, target)
    :correct(to, from, amount) => pack(29, to, from, u16.wrap(amount))
  }
}

fn pack(opcode: Int, first: Register, second: Register, rest: Int) -> u32 {
  require 0 <= opcode < 64, 0 <= rest < 1 << 16

  u32(((opcode * 32 + first.number) * 32 + second.number) * 65_536 + rest)
}

// Returns none unless the word is some instruction's.
pub fn decode(word: u32) -> Instruction? {
  claim if result is some(instruction) { encode(instruction) == word }

  opcode = Int(word >> 26)
  first = Register { number: Int(word >> 21) % 32 }
  second = Register { number: Int(word >> 16) % 32 }
  third = Register { number: Int(word) % 32 }
  rest = u16.wrap(word)
  instruction: Instruction = match opcode {
    1 => :set(first, rest)
    2 => :move(first, second)
    3 => :accept(first, second)
    4..=6 => :arithmetic(Unit.all[opcode - 4], Int(word >> 8) % 16, first, second, third)
    7..=12 => :exact(Operation.all[opcode - 7], first, second, third)
    13..=15 => :shift(Shift.all[opcode - 13], first, second, Int(word) % 16)
    16 => :read_pixel(first, second, third)
    17 => :write_pixel(first, second, third)
    18..=19 => :load(first, Bank.all[opcode - 18], second)
    20..=21 => :store(Bank.all[opcode - 20], first, second)
    22..=27 => :branch(Condition.all[opcode - 22], first, second, rest)
    28 => :jump(rest)
    29 => :correct(first, second, i16.wrap(rest))
    else => return none
  }

  // A stray bit is refused, since it may be a level on an instruction that can't have one.
  if encode(instruction) == word { instruction } else { none }
}

pub proof fn decoding_undoes_encoding(instruction: Instruction) {
  claim decode(encode(instruction)) == instruction
}
