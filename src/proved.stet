// Shows what a Program's check means, in terms that don't use the analysis: on any path through a
// Program, no register that's an address or a branch's operand holds a rough value.
import ./flow { Places }
import ./instruction { Bank, Instruction, Register }
import ./program { Program }

type Place = register(Register) | bank(Bank)

// A path is the positions of the instructions that have been executed so far, and `next` is the one
// that's about to be. A branch may go either way.
spec fn leads_to(code: [Instruction], path: [Int], next: Int) -> Bool {
  at = path.last() else return next == 0
  0 <= at < code.size and leads_to(code, path[..path.size - 1], at) and match code[at] {
    :jump(target) => next == target
    :branch(_, _, _, target) => next == target or next == at + 1
    else => next == at + 1
  }
}

// Whether a place holds something that came from an approximate operation, and not through an
// `accept`, at the end of a path.
spec fn is_rough(code: [Instruction], path: [Int], place: Place) -> Bool {
  at = path.last() else return false
  if not 0 <= at < code.size { return false }
  if code[at] is :arithmetic(_, level, to, _, _) and level > 0 and place == :register(to) {
    return true
  }

  any source: Place {
    comes_from(code[at], place, source) and is_rough(code, path[..path.size - 1], source)
  }
}

// Whether what a place holds after an instruction comes from what `source` held before it.
spec fn comes_from(instruction: Instruction, place: Place, source: Place) -> Bool {
  match instruction {
    :set(to, _) | :accept(to, _) | :read_pixel(to, _, _) if place == :register(to) => false
    :move(to, a) | :shift(_, to, a, _) if place == :register(to) => source == :register(a)
    :arithmetic(_, _, to, a, b) | :exact(_, to, a, b) if place == :register(to) => {
      source == :register(a) or source == :register(b)
    }
    :load(to, bank, _) if place == :register(to) => source == :bank(bank)
    :store(bank, _, value) if place == :bank(bank) => source == place or source == :register(value)
    else => source == place
  }
}

// Whether an instruction uses a register as an address, or to decide a branch.
spec fn steers_by(instruction: Instruction, register: Register) -> Bool {
  match instruction {
    :read_pixel(_, a, b) | :write_pixel(a, b, _) | :branch(_, a, b, _) =>
      register == a or register == b
    :load(_, _, address) | :store(_, address, _) => register == address
    else => false
  }
}

pub proof fn no_rough_value_steers(program: Program, path: [Int], next: Int, register: Register) {
  require leads_to(program.instructions, path, next), 0 <= next < program.instructions.size
  require steers_by(program.instructions[next], register)

  claim not is_rough(program.instructions, path, :register(register))

  steering_is_needed(program.instructions[next], next, program.needs, register)
  what_is_needed_is_exact(program.instructions, program.needs, path, next, :register(register))
}

spec fn has(places: Places, place: Place) -> Bool {
  match place {
    :register(register) => places & flow.register_place(register) != 0
    :bank(bank) => places & flow.bank_place(bank) != 0
  }
}

proof fn steering_is_needed(
  instruction: Instruction,
  at: Size,
  needs: [Places],
  register: Register,
) {
  require flow.is_settled(instruction, at, needs), steers_by(instruction, register)

  claim has(needs[at], :register(register))
}

proof fn sources_are_needed(
  instruction: Instruction,
  before: Places,
  after: Places,
  place: Place,
  source: Place,
) {
  require flow.needed_before(instruction, after) & ~before == 0
  require has(after, place), comes_from(instruction, place, source)

  claim has(before, source)
}

proof fn what_is_needed_is_exact(
  code: [Instruction],
  needs: [Places],
  path: [Int],
  next: Int,
  place: Place,
) {
  require code.size <= 65_535, flow.is_safe(code, needs), leads_to(code, path, next)
  require 0 <= next <= code.size, has(needs[next], place)

  claim not is_rough(code, path, place)

  if path.last() is some(at) {
    before = path[..path.size - 1]
    prove every source: Place {
      if comes_from(code[at], place, source) { not is_rough(code, before, source) }
    } by {
      sources_are_needed(code[at], needs[at], needs[next], place, source)
      what_is_needed_is_exact(code, needs, before, at, source)
    }
  }
}
