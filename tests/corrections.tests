// Corrections, as a user meets them.
import closeenough {
  Access, Builder, Instruction, InvalidProgram, Picture, Program, Register, Sample, run,
}

const pixel = Register { number: 4 }
const zero = Register { number: 5 }

fn dot(shade: u8) -> Sample {
  Sample { picture: Picture(1, 1, [shade]), thumbnail_width: 1, thumbnail_height: 1 }
}

// Reads the only pixel, does something to it, and writes the result.
fn on_pixel(steps: [Instruction]) -> Program {
  Program([Instruction.read_pixel(pixel, zero, zero)] + steps + [:write_pixel(zero, zero, pixel)])
}

fn correct(amount: Int) -> Instruction { :correct(pixel, pixel, amount) }

test "a correction adds its amount, before and after it's saved" {
  (amount, shade, energy) = each((0, 100, 176), (-30, 70, 224), (-130, 0, 224))
  program = on_pixel([correct(amount)])
  for version in [program, Program.from_binary(program.binary())] {
    ran = run(version, dot(100))
    expect ran.thumbnail.pixels[0] == shade and ran.energy == energy
    expect version.made_exact() == on_pixel([correct(0)])
  }
}

// Uses the corrected pixel as the column of a second read.
fn looking_up(amount: Int, is_accepted: Bool) -> Builder {
  var code = Builder()
  code.read_pixel(pixel, zero, zero)
  code.correct(pixel, pixel, amount)
  if is_accepted { code.accept(pixel, pixel) }
  code.read_pixel(pixel, pixel, zero)
  code.write_pixel(zero, zero, pixel)
  code
}

test "a correction that steers has to stay 0" {
  expect looking_up(1, false).finish() fails InvalidProgram.rough_value_steers(1)
  program = looking_up(0, false).finish()
  expect program.listing().lines()[1] == "    1  correct r4, r4, +0  ; steers"

  var binary = program.binary()
  binary[8] = 1  // This is the amount's low byte.
  expect Program.from_binary(binary) fails :rough_value_steers(1)
}

test "an accepted correction may steer" {
  program = looking_up(1, true).finish()
  expect program.listing().lines()[1] == "    1  correct r4, r4, +1"
  expect run(program, dot(0)) fails :read_outside(Access { at: 3, x: 1, y: 0 })
}
