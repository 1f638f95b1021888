// The limits, samples and small programs that the tests share.
import closeenough {
  Amount, Builder, Chip, ErrorLimit, Instruction, Level, Picture, Program, Register, Sample, Tuned,
  tune,
}

pub const flawless = ErrorLimit { min_psnr: 0.0, max_pixel_error: 0 }
pub const forty = ErrorLimit { min_psnr: 40.0 }

pub fn off_by_at_most(error: u8) -> ErrorLimit { ErrorLimit { ..flawless, max_pixel_error: error } }

// A picture of one row, with a thumbnail of one pixel.
pub fn row(pixels: [u8]) -> Sample {
  Sample { picture: Picture(pixels.size, 1, copy pixels), thumbnail_width: 1, thumbnail_height: 1 }
}

pub fn dot(shade: u8) -> Sample { row([shade]) }

pub fn r(number: Int) -> Register { Register { number } }

pub const pixel = r(4)
pub const zero = r(5)
pub const other = r(6)

// Reads the first pixel, does something to it, and writes the result.
pub fn on_pixel(steps: [Instruction]) -> Program {
  Program([Instruction.read_pixel(pixel, zero, zero)] + steps + [:write_pixel(zero, zero, pixel)])
}

pub fn square(level: Level) -> Instruction { :arithmetic(:multiply, level, pixel, pixel, pixel) }
pub fn double(level: Level) -> Instruction { :arithmetic(:add, level, pixel, pixel, pixel) }
pub fn correct(amount: Amount) -> Instruction { :correct(pixel, pixel, amount) }

// Adds the first two pixels, in instruction 3.
pub fn adder(level: Level) -> Program {
  var code = Builder()
  (origin, one, a, b) = (code.register(), code.register(1), code.register(), code.register())
  code.read_pixel(a, origin, origin)
  code.read_pixel(b, one, origin)
  code.add(a, a, b, level)
  code.write_pixel(origin, origin, a)
  code.finish()
}

// Uses the corrected pixel as the column of a second read.
pub fn looking_up(amount: Amount, is_accepted: Bool) -> Builder {
  var code = Builder()
  code.read_pixel(pixel, zero, zero)
  code.correct(pixel, pixel, amount)
  if is_accepted { code.accept(pixel, pixel) }
  code.read_pixel(pixel, pixel, zero)
  code.write_pixel(zero, zero, pixel)
  code
}

// Tunes some steps on one pixel, which has to come out exact.
pub fn tuned_for(chip: Chip, steps: [Instruction], shade: u8) -> Tuned {
  tune(on_pixel(steps), [dot(shade)], flawless, chip: chip)
}

pub fn expect_result(tuned: Tuned, steps: [Instruction], before: Int, after: Int) {
  expect Program.from_binary(tuned.binary) == on_pixel(steps)
  expect tuned.energy_before == before and tuned.energy_after == after
}
