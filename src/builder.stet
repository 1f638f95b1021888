// Builds a program by calls. Each call that's named for an instruction adds that instruction, and
// takes the register that it sets first.

must only panic explicitly

import ./arithmetic { Level }
import ./instruction { Amount, Bank, Condition, Distance, Instruction, Register, register_count }
import ./program { InvalidProgram, Program, max_instructions }

// A position in the code, which can be used before it's placed. It's just a count of the labels
// that were made before it, so another Builder takes it for its own label of that number, if it has
// one.
pub type Label { number: Size }

// Loops go by positions, so that no label can lead into one by mistake.
type Destination = label(Label) | position(Size)

// `skip_at` is the position of the branch that skips the loop when its count is 0.
type Loop { counter: Register, count: Register, skip_at: Size }

pub type Builder {
  // These registers hold the sizes when the program starts.
  pub readonly picture_width: Register = Register { number: 0 },
  pub readonly picture_height: Register = Register { number: 1 },
  pub readonly thumbnail_width: Register = Register { number: 2 },
  pub readonly thumbnail_height: Register = Register { number: 3 },
  // No register before this one is free.
  next_register: Size = 4,
  // The setup goes before the code, and gives registers their first values.
  setup: List<Instruction> = [],
  code: List<Instruction> = [],
  label_positions: List<Size?> = [],
  // The branches and jumps whose targets `finish` has to fill in.
  destinations: List<(Size, Destination)> = [],
  open_loops: List<Loop> = [],
  // The additions that step a loop's counter, whose last operand `finish` has to fill in.
  loop_steps: List<(Size, Register)> = [],
}
  claim @label_positions.all(position => (position else 0) <= @code.size)
  claim @destinations.all(((at, _)) => at < @code.size)
  claim @destinations.all(((_, to)) => if to is :position(at) { at <= @code.size } else { true })
  claim @open_loops.all(each => each.skip_at < @code.size)
  claim @loop_steps.all(((at, _)) => at < @code.size)

pub type BuildError =
  | out_of_registers
  | unknown_label
  | label_placed_twice
  | label_not_placed
  | unbalanced_loop
  | counter_is_count

BuildError is Shown {
  fn text(self) -> Text {
    match self {
      :out_of_registers => "all 32 registers are in use"
      :unknown_label => "a label was made by another Builder"
      :label_placed_twice => "a label was placed twice"
      :label_not_placed => "a label was used but never placed"
      :unbalanced_loop => "each begin_loop needs one end_loop"
      :counter_is_count => "a loop's counter and its count have to be different registers"
    }
  }
}

pub fn Builder.new() -> Builder { Builder {} }

// Returns a register that hasn't been returned before or named by an instruction, and that holds
// `start` when the program starts.
pub fn Builder.register(edit self, start: u16 = 0) -> Register fails BuildError {
  register = @free_register()
  @next_register = register.number + 1
  if start != 0 { @setup.push(:set(register, start)) }
  register
}

// A program can also name registers by their numbers, without asking for them.
fn Builder.free_register(self) -> Register fails BuildError {
  for number in @next_register..register_count {
    register = Register { number }
    if not @code.any(instruction => names(instruction, register)) { return register }
  }

  fail :out_of_registers
}

fn names(instruction: Instruction, register: Register) -> Bool {
  match instruction {
    :jump(_) => false
    :set(a, _) => register == a
    :move(a, b)
      | :accept(a, b)
      | :correct(a, b, _)
      | :shift(_, a, b, _)
      | :load(a, _, b)
      | :store(_, a, b)
      | :branch(_, a, b, _) => [a, b].has(register)
    :arithmetic(_, _, a, b, c)
      | :exact(_, a, b, c)
      | :read_pixel(a, b, c)
      | :write_pixel(a, b, c) => [a, b, c].has(register)
  }
}

pub fn Builder.set(edit self, to: Register, value: u16) { @code.push(:set(to, value)) }
pub fn Builder.move(edit self, to: Register, from: Register) { @code.push(:move(to, from)) }

// Copies a value that may be approximate, and lets the copy decide addresses and branches.
pub fn Builder.accept(edit self, to: Register, from: Register) { @code.push(:accept(to, from)) }

// Copies a value and adds an amount, which `tune` may change to cancel the error of other
// instructions.
pub fn Builder.correct(edit self, to: Register, from: Register, amount: Amount = 0) {
  @code.push(:correct(to, from, amount))
}

pub fn Builder.add(edit self, to: Register, a: Register, b: Register, level: Level = 0) {
  @code.push(:arithmetic(:add, level, to, a, b))
}

pub fn Builder.subtract(edit self, to: Register, a: Register, b: Register, level: Level = 0) {
  @code.push(:arithmetic(:subtract, level, to, a, b))
}

pub fn Builder.multiply(edit self, to: Register, a: Register, b: Register, level: Level = 0) {
  @code.push(:arithmetic(:multiply, level, to, a, b))
}

pub fn Builder.divide(edit self, to: Register, a: Register, b: Register) {
  @code.push(:exact(:divide, to, a, b))
}

pub fn Builder.min(edit self, to: Register, a: Register, b: Register) {
  @code.push(:exact(:min, to, a, b))
}

pub fn Builder.max(edit self, to: Register, a: Register, b: Register) {
  @code.push(:exact(:max, to, a, b))
}

pub fn Builder.bit_and(edit self, to: Register, a: Register, b: Register) {
  @code.push(:exact(:bit_and, to, a, b))
}

pub fn Builder.bit_or(edit self, to: Register, a: Register, b: Register) {
  @code.push(:exact(:bit_or, to, a, b))
}

pub fn Builder.bit_xor(edit self, to: Register, a: Register, b: Register) {
  @code.push(:exact(:bit_xor, to, a, b))
}

pub fn Builder.shift_left(edit self, to: Register, from: Register, distance: Distance) {
  @code.push(:shift(:left, to, from, distance))
}

pub fn Builder.shift_right(edit self, to: Register, from: Register, distance: Distance) {
  @code.push(:shift(:right, to, from, distance))
}

pub fn Builder.shift_right_signed(edit self, to: Register, from: Register, distance: Distance) {
  @code.push(:shift(:right_signed, to, from, distance))
}

pub fn Builder.read_pixel(edit self, to: Register, x: Register, y: Register) {
  @code.push(:read_pixel(to, x, y))
}

pub fn Builder.write_pixel(edit self, x: Register, y: Register, value: Register) {
  @code.push(:write_pixel(x, y, value))
}

pub fn Builder.load(edit self, to: Register, bank: Bank, address: Register) {
  @code.push(:load(to, bank, address))
}

pub fn Builder.store(edit self, bank: Bank, address: Register, value: Register) {
  @code.push(:store(bank, address, value))
}

pub fn Builder.label(edit self) -> Label {
  @label_positions.push(none)
  Label { number: @label_positions.size - 1 }
}

// Makes the label stand for the next instruction that's added, or else for the program's end.
pub fn Builder.place(edit self, label: Label) fails BuildError {
  if @position_of(label) is not none { fail :label_placed_twice }
  @label_positions[label.number] = @code.size
}

// Returns none if the label hasn't been placed.
fn Builder.position_of(self, label: Label) -> Size? fails BuildError {
  if label.number >= @label_positions.size { fail :unknown_label }
  @label_positions[label.number]
}

pub fn Builder.branch(edit self, condition: Condition, a: Register, b: Register, label: Label) {
  @destinations.push((@code.size, :label(label)))
  @code.push(:branch(condition, a, b, 0))
}

pub fn Builder.jump(edit self, label: Label) {
  @destinations.push((@code.size, :label(label)))
  @code.push(:jump(0))
}

// Repeats the code up to the matching `end_loop`, with `counter` going from 0 to one below `count`.
// A program's loops share one more register, which holds 1, so `finish` needs one to be free.
pub fn Builder.begin_loop(edit self, counter: Register, count: Register) fails BuildError {
  if counter == count { fail :counter_is_count }
  @set(counter, 0)
  @open_loops.push(Loop { counter, count, skip_at: @code.size })
  @code.push(:branch(:not_below, counter, count, 0))
}

pub fn Builder.end_loop(edit self) fails BuildError {
  Loop { counter, count, skip_at } = @open_loops.pop() else fail :unbalanced_loop
  @loop_steps.push((@code.size, counter))
  @code.push(:arithmetic(:add, 0, counter, counter, counter))
  @destinations.push((@code.size, :position(skip_at + 1)))
  @code.push(:branch(:below, counter, count, 0))
  @destinations.push((skip_at, :position(@code.size)))
}

// Checks the program, and fails if an approximate value could decide an address or a branch.
pub fn Builder.finish(self) -> Program fails BuildError | InvalidProgram {
  if not @open_loops.is_empty() { fail BuildError.unbalanced_loop }
  var setup = copy @setup, code = copy @code
  if not @loop_steps.is_empty() {
    // Only now is it known which registers the program leaves alone.
    one = @free_register()
    setup.push(:set(one, 1))
    for (at, counter) in @loop_steps { code[at] = :arithmetic(:add, 0, counter, counter, one) }
  }

  if setup.size + code.size > max_instructions { fail InvalidProgram.too_long }

  for (at, destination) in @destinations {
    position = match destination {
      :label(label) => @position_of(label) else fail BuildError.label_not_placed
      :position(known) => known
    }

    target = u16(setup.size + position)
    code[at] = match @code[at] {
      :branch(condition, a, b, _) => :branch(condition, a, b, target)
      else => :jump(target)
    }
  }

  Program.new(setup + code)
}
