// The instruction set, and what each instruction costs.

must not panic

import ./arithmetic { Level, Unit }

pub const register_count = 32

pub type RegisterNumber = Int where 0 <= it < register_count

// It's a record so that a constant can't be passed where a register is meant.
pub data Register { number: RegisterNumber }

Register is Shown {
  fn text(self) -> Text { "r{@number}" }
}

// There are two banks of scratch memory, so that exact values can be kept apart from rough ones.
// Each has a word for every 16-bit address, and starts as zeros.
pub type Bank = first | second

// The operations on two registers that are always exact. `min` and `max` are signed. `divide` is
// unsigned, and gives 0xffff for a divisor of 0, so that no rough divisor can stop a program.
pub type Operation = bit_and | bit_or | bit_xor | min | max | divide

pub type Shift = left | right | right_signed
pub type Distance = Int where 0 <= it < 16

// `below` and `not_below` are unsigned, and `less` and `not_less` are signed.
pub type Condition = equal | not_equal | below | not_below | less | not_less

// The position of the instruction to go to. A program ends by reaching the one after its last.
pub type Target = u16

// What a correction adds.
pub type Amount = Int where -32_768 <= it <= 32_767

// An instruction that sets a register names that one first.
pub type Instruction =
  | set(Register, u16)
  | move(Register, Register)
  // A move whose result may decide addresses and branches, even if its operand is approximate.
  | accept(Register, Register)
  // A move that adds an amount, wrapping at 16 bits. It's approximate unless the amount is 0.
  | correct(Register, Register, Amount)
  | arithmetic(Unit, Level, Register, Register, Register)
  | exact(Operation, Register, Register, Register)
  | shift(Shift, Register, Register, Distance)
  // Its last two registers are a column and a row of the picture.
  | read_pixel(Register, Register, Register)
  // Takes a column and a row of the thumbnail, and a signed value, which it clamps to 0..=255.
  | write_pixel(Register, Register, Register)
  // Its last register is the address.
  | load(Register, Bank, Register)
  // Takes an address and then a value.
  | store(Bank, Register, Register)
  | branch(Condition, Register, Register, Target)
  | jump(Target)

// No instruction takes fewer femtojoules than this.
pub const least_energy = 16

// Returns the femtojoules that it takes to execute the instruction once.
pub fn Instruction.energy(self) -> Int {
  claim result >= least_energy

  match self {
    :set(_, _) | :move(_, _) | :accept(_, _) | :jump(_) => 16
    :correct(_, _, amount) => if amount == 0 { 16 } else { 64 }
    :arithmetic(unit, level, _, _, _) => unit.energy(level)
    :exact(:bit_and | :bit_or | :bit_xor, _, _, _) | :shift(_, _, _, _) => 16
    :exact(:min | :max, _, _, _) | :branch(_, _, _, _) => 32
    :exact(:divide, _, _, _) => 1024
    :read_pixel(_, _, _) | :write_pixel(_, _, _) | :load(_, _, _) | :store(_, _, _) => 80
  }
}

// Returns how sloppy the instruction is, which is 0 unless it's approximate arithmetic.
pub fn Instruction.level(self) -> Level {
  if self is :arithmetic(_, level, _, _, _) { level } else { 0 }
}

// Returns the same instruction at another level. One that has no levels stays as it is.
pub fn Instruction.at_level(self, level: Level) -> Instruction {
  if self is :arithmetic(unit, _, to, a, b) { :arithmetic(unit, level, to, a, b) } else { self }
}

// Returns what the instruction adds to the value that it copies, which is 0 unless it's a
// correction.
pub fn Instruction.amount(self) -> Amount {
  if self is :correct(_, _, amount) { amount } else { 0 }
}

// What the search may change in an instruction. Arithmetic takes the level, and a correction takes
// the amount.
pub data Setting { level: Level = 0, amount: Amount = 0 }

internal fn Instruction.setting(self) -> Setting { Setting { level: @level(), amount: @amount() } }

pub fn Instruction.with_setting(self, setting: Setting) -> Instruction {
  if self is :correct(to, from, _) { return :correct(to, from, setting.amount) }
  @at_level(setting.level)
}

pub fn Instruction.is_exact(self) -> Bool {
  claim result
    == not (self is :arithmetic(_, level, _, _, _) and level > 0
      or self is :correct(_, _, amount) and amount != 0)

  @level() == 0 and @amount() == 0
}

pub spec fn differ_only_in_settings(a: [Instruction], b: [Instruction]) -> Bool {
  a.size == b.size and every at in 0..a.size { is_same_but_for_setting(a[at], b[at]) }
}

// Whether `relaxed` is the same code as `start` but for its settings, with no instruction at a
// shallower level.
pub spec fn is_relaxation_of(relaxed: [Instruction], start: [Instruction]) -> Bool {
  differ_only_in_settings(relaxed, start)
    and every at in 0..start.size { relaxed[at].level() >= start[at].level() }
}

// The same code, with all of its arithmetic exact and every amount at 0.
pub spec fn exact_version(code: [Instruction]) -> [Instruction] {
  claim differ_only_in_settings(code, result) and every each in result { each.is_exact() }
  claim every at in 0..code.size { result[at] == code[at].with_setting(Setting {}) }

  code.map(each => each.with_setting(Setting {}))
}

// This doesn't call `with_setting`, so that a slip there can't go unnoticed.
pub spec fn is_same_but_for_setting(a: Instruction, b: Instruction) -> Bool {
  if a is :correct(to, from, _) {
    return b is :correct(b_to, b_from, _) and (to, from) == (b_to, b_from)
  }

  :arithmetic(unit, _, to, x, y) = a else return a == b
  b is :arithmetic(b_unit, _, b_to, b_x, b_y) and (unit, to, x, y) == (b_unit, b_to, b_x, b_y)
}

Instruction is Shown {
  fn text(self) -> Text {
    match self {
      :set(to, value) => "set {to}, {value}"
      :move(to, from) => "move {to}, {from}"
      :accept(to, from) => "accept {to}, {from}"
      :correct(to, from, amount) =>
        "correct {to}, {from}, {if amount < 0 { "" } else { "+" }}{amount}"
      :arithmetic(unit, 0, to, a, b) => "{unit.name} {to}, {a}, {b}"
      :arithmetic(unit, level, to, a, b) => "{unit.name}~{level} {to}, {a}, {b}"
      :exact(operation, to, a, b) => "{operation.name} {to}, {a}, {b}"
      :shift(shift, to, from, distance) => "shift_{shift.name} {to}, {from}, {distance}"
      :read_pixel(to, x, y) => "read_pixel {to}, [{x}, {y}]"
      :write_pixel(x, y, value) => "write_pixel [{x}, {y}], {value}"
      :load(to, bank, address) => "load {to}, {bank.name}[{address}]"
      :store(bank, address, value) => "store {bank.name}[{address}], {value}"
      :branch(condition, a, b, target) => "branch_{condition.name} {a}, {b}, {target}"
      :jump(target) => "jump {target}"
    }
  }
}
