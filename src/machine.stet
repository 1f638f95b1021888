// The emulator.

import ./arithmetic
import ./instruction { Condition, Instruction, Operation, Shift, register_count }
import ./picture { Picture, Sample }
import ./program { Program }

// A program that loops forever is stopped after some tens of seconds.
pub const default_max_steps = 10_000_000_000

// `at` is the position of the instruction that couldn't be executed.
pub type Fault = read_outside(Access) | write_outside(Access) | too_many_steps(Size)
pub data Access { at: Int, x: Int, y: Int }

Fault is Shown {
  fn text(self) -> Text {
    match self {
      :read_outside(access) =>
        "instruction {access.at} read ({access.x}, {access.y}), which is outside the picture"
      :write_outside(access) =>
        "instruction {access.at} wrote ({access.x}, {access.y}), which is outside the thumbnail"
      :too_many_steps(limit) =>
        "the program was still running after {limit} instructions, which is max_steps"
    }
  }
}

// `energy` is in femtojoules, and `counts` says how often each instruction was executed.
pub data Run { thumbnail: Picture, energy: Int, counts: List<Int> }

pub fn run(program: Program, sample: Sample, max_steps: Size) -> Run fails Fault uses nothing {
  code = program.instructions
  picture = sample.picture
  width = sample.thumbnail_width
  height = sample.thumbnail_height
  var registers = [u16(0); register_count], banks = [List<u16>(), List<u16>()]
  registers[..4].copy_from([u16(picture.width), u16(picture.height), u16(width), u16(height)])

  var pixels = List.filled(width * height, u8(0)), counts = List.filled(code.size, 0)
  var next = 0, steps_left = max_steps
  while next < code.size {
    if steps_left == 0 { fail :too_many_steps(max_steps) }
    steps_left -= 1
    at = next
    next += 1
    counts[at] += 1
    match code[at] {
      :set(to, value) => registers[to.number] = value
      :move(to, from) | :accept(to, from) => registers[to.number] = registers[from.number]
      :arithmetic(unit, level, to, a, b) =>
        registers[to.number] = unit.apply(level, registers[a.number], registers[b.number])
      :exact(operation, to, a, b) =>
        registers[to.number] = operate(operation, registers[a.number], registers[b.number])
      :shift(shift, to, from, distance) =>
        registers[to.number] = shifted(shift, registers[from.number], distance)
      :read_pixel(to, column, row) => {
        (x, y) = (Int(registers[column.number]), Int(registers[row.number]))
        if x >= picture.width or y >= picture.height { fail :read_outside(Access { at, x, y }) }
        registers[to.number] = picture.pixels[y * picture.width + x]
      }
      :write_pixel(column, row, value) => {
        (x, y) = (Int(registers[column.number]), Int(registers[row.number]))
        if x >= width or y >= height { fail :write_outside(Access { at, x, y }) }
        pixels[y * width + x] = u8(i16.wrap(registers[value.number]).clamp(0, 255))
      }
      // A bank only grows as far as it's written, and the rest of it reads as 0.
      :load(to, bank, address) =>
        registers[to.number] = banks[Int(bank)].get(registers[address.number]) else 0
      :store(bank, address, value) => {
        index = Int(registers[address.number])
        if index >= banks[Int(bank)].size { banks[Int(bank)].grow_to(index + 1, 0) }
        banks[Int(bank)][index] = registers[value.number]
      }
      :branch(condition, a, b, target) => if holds(
        condition,
        registers[a.number],
        registers[b.number],
      ) {
        next = target
      }
      :jump(target) => next = target
    }
  }

  thumbnail = Picture.new(width, height, pixels) catch _ { panic("the size is a sample's") }
  Run { thumbnail, energy: energy_of(code, counts), counts }
}

// Returns the femtojoules that it takes to execute each instruction as often as `counts` says.
pub fn energy_of(code: [Instruction], counts: [Int]) -> Int {
  var energy = 0
  for at, instruction in code { energy += counts[at] * instruction.energy() }
  energy
}

inline fn operate(operation: Operation, a: u16, b: u16) -> u16 {
  match operation {
    :bit_and => a & b
    :bit_or => a | b
    :bit_xor => a ^ b
    :min => u16.wrap(min(i16.wrap(a), i16.wrap(b)))
    :max => u16.wrap(max(i16.wrap(a), i16.wrap(b)))
    :divide => if b == 0 { 0xffff } else { a / b }
  }
}

inline fn shifted(shift: Shift, value: u16, distance: Int) -> u16 {
  match shift {
    :left => value <<% distance
    :right => value >> distance
    :right_signed => u16.wrap(i16.wrap(value) >> distance)
  }
}

inline fn holds(condition: Condition, a: u16, b: u16) -> Bool {
  match condition {
    :equal => a == b
    :not_equal => a != b
    :below => a < b
    :not_below => a >= b
    :less => i16.wrap(a) < i16.wrap(b)
    :not_less => i16.wrap(a) >= i16.wrap(b)
  }
}
