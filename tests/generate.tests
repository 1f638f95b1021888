// Random programs, samples, limits and chips. Programs made of wholly random instructions would
// mostly fault at once, so these loop over the thumbnail, with a random body that keeps to a few
// registers.
import random { Rng }
import /src/arithmetic { Level, Unit }
import /src/chip { Chip }
import /src/instruction { Bank, Condition, Instruction, Operation, Register, Setting, Shift }
import /src/picture { ErrorLimit, Picture, Sample }
import /src/program { Program }
import ./helpers { dot }

const x = Register { number: 4 }
const y = Register { number: 5 }
const one = Register { number: 6 }

// The picture is a little larger than the thumbnail.
pub fn sample(edit rng: Rng) -> Sample {
  (width, height) = (1 + rng.below(4), 1 + rng.below(3))
  picture = Picture.drawn(width + rng.below(3), height + rng.below(3), (_, _) => u8(rng.below(256)))
  Sample { picture, thumbnail_width: width, thumbnail_height: height }
}

pub fn samples(edit rng: Rng) -> List<Sample> {
  List.filled_by(1 + rng.below(3), _ => sample(edit rng))
}

pub fn dots(edit rng: Rng) -> List<Sample> {
  List.filled_by(1 + rng.below(2), _ => dot(u8(rng.below(256))))
}

pub fn limit(edit rng: Rng) -> ErrorLimit {
  ErrorLimit { min_psnr: F64(rng.below(50)), max_pixel_error: u8(255 >> rng.below(9)) }
}

// Most amounts are small, so that they don't just make every pixel black or white.
pub fn setting(edit rng: Rng, levels: Int) -> Setting {
  reach = 1 << rng.below(1 + rng.below(16))
  Setting { level: rng.below(levels), amount: rng.below(2 * reach) - reach }
}

// A unit's levels, in no order and perhaps with repeats. Most are shallow, as a program's are.
fn levels(edit rng: Rng) -> List<Level> {
  List<Level>.filled_by(rng.below(6), _ => rng.below(1 + rng.below(16)))
}

pub fn any_chip(edit rng: Rng) -> Chip { Chip(levels(edit rng), levels(edit rng)) }

pub fn shallow_chip(edit rng: Rng) -> Chip {
  shallow: List<Level> = [1 + rng.below(4), 1 + rng.below(6)]
  Chip(shallow, shallow)
}

pub fn with_settings(instructions: [Instruction], edit rng: Rng) -> Program {
  var program = Program.new(copy instructions)
  for at in 0..program.instructions.size {
    // Most levels are shallow, since a deep one seldom starts within the limit.
    if program.can_relax(at) { program.adjust(at, setting(edit rng, 1 + rng.below(16))) }
  }

  program
}

// All of its arithmetic is exact, and its amounts are 0.
pub fn code(edit rng: Rng) -> List<Instruction> {
  var code: List<Instruction> = [:set(one, 1), :read_pixel(value(edit rng), x, y)]
  end = code.size + rng.below(14)
  while code.size < end {
    if code.size + 3 < end and rng.below(6) == 0 {
      code.append(steered_by_accepted_value(edit rng, code.size))
    } else {
      code.push(instruction(edit rng, code.size, end))
    }
  }

  for_each_pixel(code, value(edit rng))
}

// Writes a shade, and goes back to instruction 1 for the next pixel.
fn for_each_pixel(body: [Instruction], shade: Register) -> List<Instruction> {
  body + [
    :write_pixel(x, y, shade),
    :arithmetic(:add, 0, x, x, one),
    :branch(:below, x, Register { number: 2 }, 1),
    :set(x, 0),
    :arithmetic(:add, 0, y, y, one),
    :branch(:below, y, Register { number: 3 }, 1),
  ]
}

// The same, but each pixel ends with a product and a correction, which chance seldom arranges.
pub fn correctable_code(edit rng: Rng) -> List<Instruction> {
  whole = code(edit rng)
  at = whole.size - 6
  :write_pixel(_, _, shade) = whole[at] else panic("the body ends by writing its pixel")
  added: List<Instruction> = [
    :arithmetic(:multiply, 0, shade, shade, operand(edit rng)),
    :correct(shade, shade, 0),
    :shift(:right, shade, shade, rng.below(6)),
  ]

  whole[..at] + added + whole[at..]
}

pub fn maybe_correctable_code(edit rng: Rng) -> List<Instruction> {
  if rng.below(2) == 0 { code(edit rng) } else { correctable_code(edit rng) }
}

// It compares sums and products of a pixel's top bits to decide what to skip, so a change of level
// often changes which instructions run. It never faults.
pub fn forking_code(edit rng: Rng) -> List<Instruction> {
  (pixel, left, right) = (Register { number: 29 }, Register { number: 7 }, Register { number: 8 })
  shade = Register { number: 30 }
  var code: List<Instruction> = [
    :set(one, 1),
    :read_pixel(pixel, x, y),
    :shift(:right, pixel, pixel, 4 + rng.below(4)),
  ]
  for _ in 0..1 + rng.below(2) {
    (unit, other) = (Unit.all[rng.below(3)], if rng.below(2) == 0 { pixel } else { one })
    for to in [left, right] {
      code.push(:arithmetic(unit, 0, to, pixel, other))
      code.push(:accept(to, to))
    }

    skipped = List.filled_by(1 + rng.below(3), _ => shading(edit rng, shade))
    target = u16(code.size + 1 + skipped.size)
    code.push(:branch(Condition.all[rng.below(6)], left, right, target))
    code.append(skipped)
  }

  for _ in 0..rng.below(3) { code.push(shading(edit rng, shade)) }
  for_each_pixel(code, shade)
}

// Only what's accepted has a level, so it mostly starts within a tight limit, and a drop often
// changes its path.
pub fn forking_program(edit rng: Rng) -> Program {
  var program = Program.new(forking_code(edit rng))
  for at in 1..program.instructions.size {
    if program.instructions[at] is :accept(_, _) { program.set_level(at - 1, rng.below(5)) }
  }

  program
}

fn shading(edit rng: Rng, shade: Register) -> Instruction {
  if rng.below(3) == 0 { return :correct(shade, shade, 0) }
  :arithmetic(Unit.all[rng.below(3)], 0, shade, value(edit rng), Register { number: 29 })
}

fn instruction(edit rng: Rng, at: Int, end: Int) -> Instruction {
  (to, a, b) = (value(edit rng), operand(edit rng), operand(edit rng))
  target = u16(if rng.below(8) == 0 { rng.below(end) } else { at + 1 + rng.below(end - at) })
  match rng.below(26) {
    0 => :set(to, u16(rng.below(1 << rng.below(17))))
    1 => :move(to, a)
    2..=4 => :accept(to, if rng.below(2) == 0 { to } else { a })
    5..=6 => :exact(Operation.all[rng.below(6)], to, a, b)
    7 => :shift(Shift.all[rng.below(3)], to, a, rng.below(16))
    8..=9 => :read_pixel(to, coordinate(edit rng, x), coordinate(edit rng, y))
    10 => :write_pixel(coordinate(edit rng, x), coordinate(edit rng, y), a)
    11..=12 => :load(to, Bank.all[rng.below(2)], a)
    13..=14 => :store(Bank.all[rng.below(2)], a, b)
    15..=16 => if rng.below(6) == 0 {
      :jump(target)
    } else {
      :branch(Condition.all[rng.below(6)], a, b, target)
    }
    17..=18 => :correct(to, if rng.below(2) == 0 { to } else { a }, 0)
    else => :arithmetic(Unit.all[rng.below(3)], 0, to, a, b)
  }
}

// Chance alone seldom puts these three together.
fn steered_by_accepted_value(edit rng: Rng, at: Int) -> List<Instruction> {
  to = value(edit rng)
  use: Instruction = match rng.below(5) {
    0 => :load(to, :first, to)
    1 => :store(:first, to, operand(edit rng))
    2 => :read_pixel(to, to, y)
    else => :branch(Condition.all[rng.below(6)], to, operand(edit rng), u16(at + 4))
  }

  [
    :arithmetic(Unit.all[rng.below(3)], 0, to, operand(edit rng), operand(edit rng)),
    :accept(to, to),
    use,
  ]
}

fn value(edit rng: Rng) -> Register { Register { number: 29 + rng.below(3) } }

fn operand(edit rng: Rng) -> Register {
  if rng.below(3) == 0 { Register { number: rng.below(7) } } else { value(edit rng) }
}

fn coordinate(edit rng: Rng, usual: Register) -> Register {
  if rng.below(6) == 0 { operand(edit rng) } else { usual }
}
