// The limits, samples and small programs that the tests share.
import closeenough { Amount, ErrorLimit, Instruction, Level, Picture, Program, Register, Sample }

pub const flawless = ErrorLimit { min_psnr: 0.0, max_pixel_error: 0 }
pub const forty = ErrorLimit { min_psnr: 40.0 }

pub fn off_by_at_most(error: u8) -> ErrorLimit { ErrorLimit { ..flawless, max_pixel_error: error } }

// A picture of one row, with a thumbnail of one pixel.
pub fn row(pixels: [u8]) -> Sample {
  Sample { picture: Picture(pixels.size, 1, copy pixels), thumbnail_width: 1, thumbnail_height: 1 }
}

pub fn dot(shade: u8) -> Sample { row([shade]) }

pub fn r(number: Int) -> Register { Register { number } }

pub const pixel = r(4)
pub const zero = r(5)
pub const other = r(6)

// Reads the first pixel, does something to it, and writes the result.
pub fn on_pixel(steps: [Instruction]) -> Program {
  Program([Instruction.read_pixel(pixel, zero, zero)] + steps + [:write_pixel(zero, zero, pixel)])
}

pub fn square(level: Level) -> Instruction { :arithmetic(:multiply, level, pixel, pixel, pixel) }
pub fn double(level: Level) -> Instruction { :arithmetic(:add, level, pixel, pixel, pixel) }
pub fn correct(amount: Amount) -> Instruction { :correct(pixel, pixel, amount) }
