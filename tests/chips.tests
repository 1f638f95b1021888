// Tuning for a chip's levels, as a user meets it.
import closeenough { Access, Chip, Instruction, tune }
import ./helpers {
  correct, dot, double, expect_result, flawless, off_by_at_most, on_pixel, other, pixel, r, row,
  square, tuned_for, zero,
}

test "a multiplication goes to the deepest of the multiplier's levels that will do" {
  expect_result(tune(on_pixel([square(0)]), [dot(12)], flawless), [square(4)], 840, 790)
  (chip, level, energy) = each(
    (Chip(multiplier_levels: [6, 3, 2, 3]), 3, 810),
    (Chip(adder_levels: [4], multiplier_levels: []), 0, 840),
    (Chip(adder_levels: []), 4, 790),
  )

  expect_result(tuned_for(chip, [square(0)], 12), [square(level)], 840, energy)
}

fn double_and_subtract(level: Int) -> List<Instruction> {
  [
    :arithmetic(:add, level, other, pixel, pixel),
    :arithmetic(:subtract, level, pixel, other, pixel),
  ]
}

test "a subtraction takes the adder's levels" {
  tuned = tuned_for(Chip(adder_levels: [3], multiplier_levels: [4]), double_and_subtract(0), 16)
  expect_result(tuned, double_and_subtract(3), 288, 270)
}

test "an amount is fitted to a level that the chip has, if that pays for it" {
  steps = [square(0), correct(0)]
  expect_result(
    tuned_for(Chip(multiplier_levels: [8]), steps, 3),
    [square(8), correct(9)],
    856,
    724,
  )
  expect_result(tuned_for(Chip(multiplier_levels: [2]), steps, 3), steps, 856, 856)
}

test "if no amount suits the chip's next level, its last is tried" {
  // 3 * 3 and 1 * 9 are equal, but level 2 drops 5 from the first and 1 from the second.
  program = on_pixel([
    :set(other, 9),
    :exact(:divide, other, other, pixel),
    :arithmetic(:multiply, 0, pixel, pixel, other),
    correct(0),
  ])

  tuned = tune(program, [dot(3), dot(1)], flawless, chip: Chip(multiplier_levels: [2, 8]))
  expect tuned.program.instructions[3].level() == 8 and tuned.energy_saved() == 2 * (180 - 48)
}

test "the search goes on from a level that has dropped" {
  expect_result(tuned_for(Chip(multiplier_levels: [4]), [square(1)], 12), [square(4)], 835, 790)
}

test "a level may end shallower than it was written, if the rest makes up for it" {
  tuned = tuned_for(Chip(adder_levels: [1, 3], multiplier_levels: [6]), [double(2), square(0)], 4)
  expect_result(tuned, [double(1), square(6)], 898, 796)
}

test "there's no binary if it would cost more than the program did" {
  expect tuned_for(Chip(multiplier_levels: [3, 5]), [square(4)], 12) fails :dearer_on_chip(0)
}

test "there's no binary if one sample would cost more, though the total would fall" {
  // A pixel of 0 is only squared, and any other is only doubled.
  program = on_pixel([:branch(:equal, pixel, zero, 4), double(2), :jump(5), square(0)])
  expect tune(program, [dot(0), dot(4)], flawless, chip: Chip(adder_levels: [2])) succeeds
  expect tune(program, [dot(0), dot(4)], flawless, chip: Chip(adder_levels: [
    1,
  ])) fails :dearer_on_chip(1)
}

test "a program that's over the limit as it was given is refused, whatever would drop" {
  chip = Chip(adder_levels: [1])
  expect tuned_for(chip, [double(3), square(0)], 4) fails :already_over_limit(0)
}

// On a pixel of 1, the product is 1 and the sum is 2. At any level but 0 each is 1 less, so their
// difference is right if both are exact or neither is.
fn canceling(multiplier_level: Int, adder_level: Int) -> List<Instruction> {
  [
    :arithmetic(:multiply, multiplier_level, other, pixel, pixel),
    double(adder_level),
    :arithmetic(:subtract, 0, pixel, pixel, other),
  ]
}

test "a drop that goes over the limit is made up for by a deeper level, or there's no binary" {
  tuned = tuned_for(Chip(adder_levels: [1], multiplier_levels: [9]), canceling(4, 1), 1)
  expect tuned.program.instructions[1].level() == 9 and tuned.errors[0].worst_pixel == 0
  expect tuned_for(Chip(adder_levels: []), canceling(4, 1), 1) fails :over_limit_on_chip(0)
}

// Skips the write unless two squares are equal.
fn comparing(first_level: Int, second_level: Int) -> List<Instruction> {
  second = r(7)
  [
    :arithmetic(:multiply, first_level, other, pixel, pixel),
    :arithmetic(:multiply, second_level, second, pixel, pixel),
    :accept(other, other),
    :accept(second, second),
    :branch(:not_equal, other, second, 7),
  ]
}

test "the way back within the limit may cost more than the drops left it at" {
  tuned = tuned_for(Chip(multiplier_levels: [2]), comparing(1, 2), 1)
  expect_result(tuned, comparing(2, 2), 1564, 1554)
}

// With only level 1 of the adder, the drop costs 42 fJ. On a pixel of 5 the square can make up for
// that, but not once 1 + 1 has used up some of the limit to save 3.
fn crowded() -> List<Instruction> {
  [
    :arithmetic(:add, 15, other, zero, zero),
    :set(other, 1),
    :arithmetic(:add, 0, other, other, other),
    square(0),
    :arithmetic(:add, 0, pixel, pixel, other),
  ]
}

test "the one level that makes up for a drop isn't crowded out by better bargains" {
  limit = off_by_at_most(9)
  chip = Chip(adder_levels: [1], multiplier_levels: [4])
  tuned = tune(on_pixel(crowded()), [dot(5)], limit, chip: chip)
  expect tuned.program.instructions.map(each => each.level()) == [0, 1, 0, 0, 4, 1, 0]
  expect tuned.energy_saved() == 50 + 3 - 42
}

test "that level is still found if a correction offers a dearer way back" {
  last = each(Instruction.move(pixel, pixel), correct(0))
  limit = off_by_at_most(25)
  chip = Chip(adder_levels: [1], multiplier_levels: [8])
  tuned = tune(on_pixel(crowded() + [last]), [dot(5)], limit, chip: chip)
  expect tuned.energy_saved() == 180 + 3 - 42
}

test "an amount that made up for a level that has dropped is fitted afresh" {
  // Level 4 drops 33 of 49.
  tuned = tuned_for(Chip(multiplier_levels: [2, 8]), [square(4), correct(33)], 7)
  expect_result(tuned, [square(8), correct(49)], 854, 724)
}

test "amounts that made up for a level that has dropped go back to 0 together" {
  tuned = tuned_for(Chip(multiplier_levels: []), [square(4), correct(20), correct(13)], 7)
  expect_result(tuned, [square(0), correct(0), correct(0)], 918, 872)
}

test "a correction isn't used if it would leave a sample dearer than it was given" {
  // The drop costs each sample 45 fJ, and a product that's never used saves 50. With an amount of
  // 1, the other product could save the pixel of 1 as much again, but the pixel of 0 skips it.
  (one, unused) = (r(7), r(8))
  program = on_pixel([
    :arithmetic(:add, 15, unused, zero, zero),
    :arithmetic(:multiply, 0, unused, zero, zero),
    :correct(one, zero, 0),
    :branch(:equal, pixel, zero, 7),
    square(0),
    :exact(:bit_xor, pixel, pixel, one),
  ])

  chip = Chip(adder_levels: [], multiplier_levels: [4])
  expect tune(program, [dot(1), dot(1)], flawless, chip: chip).program.instructions[3].amount() == 1
  tuned = tune(program, List.filled(30, dot(1)) + [dot(0)], flawless, chip: chip)
  expect tuned.program.instructions[3].amount() == 0 and tuned.energy_saved() == 31 * (50 - 45)
}

test "there's no binary if a drop makes a sample fault" {
  // On a pixel of 1 the column is 0 if both are exact or neither is.
  one = r(7)
  program = on_pixel(
    canceling(4, 1) + [
      :set(one, 1),
      :exact(:bit_xor, pixel, pixel, one),
      :accept(pixel, pixel),
      :read_pixel(pixel, pixel, zero),
    ]
  )

  wide = row([1, 1, 1, 1])
  expect tune(program, [wide, dot(1)], flawless) succeeds
  expect tune(
    program,
    [wide, dot(1)],
    flawless,
    chip: Chip(adder_levels: []),
  ) fails :faulted_on_chip(1, :read_outside(Access { at: 7, x: 3, y: 0 }))
}

test "a drop may make a sample fault, if there's a binary with every amount at 0" {
  // On a pixel of 1, the column is 1 if it's exact or has both the level and the amount, 0 with
  // just the level, and 2 with just the amount. The sum is never used, and pays for the drop.
  looked_up: List<Instruction> = [:accept(pixel, pixel), :read_pixel(pixel, pixel, zero)]
  unused = Instruction.arithmetic(:add, 0, other, zero, zero)
  wide = row([1, 1])
  program = on_pixel([unused, square(1), correct(1)] + looked_up)
  tuned = tune(program, [wide], flawless, chip: Chip(multiplier_levels: []))
  expect_result(tuned, [unused.at_level(15), square(0), correct(0)] + looked_up, 1059, 971)
}
