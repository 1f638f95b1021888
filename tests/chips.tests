// Tuning for a chip's levels, as a user meets it.
import closeenough {
  Chip, ErrorLimit, Instruction, Picture, Program, Register, Sample, Tuned, tune,
}

const pixel = Register { number: 4 }
const zero = Register { number: 5 }
const other = Register { number: 6 }

const flawless = ErrorLimit { min_psnr: 0.0, max_pixel_error: 0 }

fn dot(shade: u8) -> Sample {
  Sample { picture: Picture(1, 1, [shade]), thumbnail_width: 1, thumbnail_height: 1 }
}

// Reads the only pixel, does something to it, and writes the result.
fn on_pixel(steps: [Instruction]) -> Program {
  Program([Instruction.read_pixel(pixel, zero, zero)] + steps + [:write_pixel(zero, zero, pixel)])
}

fn square(level: Int) -> Instruction { :arithmetic(:multiply, level, pixel, pixel, pixel) }
fn correct(amount: Int) -> Instruction { :correct(pixel, pixel, amount) }

fn tuned_for(chip: Chip, steps: [Instruction], shade: u8) -> Tuned {
  tune(on_pixel(steps), [dot(shade)], flawless, chip: chip)
}

fn expect_result(tuned: Tuned, steps: [Instruction], before: Int, after: Int) {
  expect Program.from_binary(tuned.binary) == on_pixel(steps)
  expect tuned.energy_before == before and tuned.energy_after == after
}

test "a multiplication goes to the deepest of the multiplier's levels that will do" {
  expect_result(tune(on_pixel([square(0)]), [dot(12)], flawless), [square(4)], 840, 790)
  (chip, level, energy) = each(
    (Chip(multiplier_levels: [6, 3, 2, 3]), 3, 810),
    (Chip(adder_levels: [4], multiplier_levels: []), 0, 840),
    (Chip(adder_levels: []), 4, 790),
  )

  expect_result(tuned_for(chip, [square(0)], 12), [square(level)], 840, energy)
}

fn double_and_subtract(level: Int) -> List<Instruction> {
  [
    :arithmetic(:add, level, other, pixel, pixel),
    :arithmetic(:subtract, level, pixel, other, pixel),
  ]
}

test "a subtraction takes the adder's levels" {
  tuned = tuned_for(Chip(adder_levels: [3], multiplier_levels: [4]), double_and_subtract(0), 16)
  expect_result(tuned, double_and_subtract(3), 288, 270)
}

test "an amount is fitted to a level that the chip has, if that pays for it" {
  steps = [square(0), correct(0)]
  expect_result(
    tuned_for(Chip(multiplier_levels: [8]), steps, 3),
    [square(8), correct(9)],
    856,
    724,
  )
  expect_result(tuned_for(Chip(multiplier_levels: [2]), steps, 3), steps, 856, 856)
}

test "if no amount suits the chip's next level, its last is tried" {
  // 3 * 3 and 1 * 9 are equal, but level 2 drops 5 from the first and 1 from the second.
  program = on_pixel([
    :set(other, 9),
    :exact(:divide, other, other, pixel),
    :arithmetic(:multiply, 0, pixel, pixel, other),
    correct(0),
  ])

  tuned = tune(program, [dot(3), dot(1)], flawless, chip: Chip(multiplier_levels: [2, 8]))
  expect tuned.program.instructions[3].level() == 8 and tuned.energy_saved() == 2 * (180 - 48)
}
