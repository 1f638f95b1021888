// Instructions that no sample reaches, from the start or once the search has steered around them.
import closeenough { Builder, Chip, Program, Sample, Tuned, run, tune }
import /src/search
import /src/task { Task }
import ./helpers {
  correct, dot, double, expect_result, flawless, forty, off_by_at_most, on_pixel, square, tuned_for,
}

test "arithmetic that no sample reaches stays exact" {
  var code = Builder()
  (a, end) = (code.register(), code.label())
  code.jump(end)
  code.add(a, a, a)
  code.place(end)
  expect tune(code.finish(), [dot(0)], off_by_at_most(255), max_steps: 99).program == code.finish()
}

test "arithmetic that no sample reaches keeps the level that it was given" {
  var code = Builder()
  (a, end) = (code.register(), code.label())
  code.jump(end)
  code.add(a, a, a, level: 5)
  code.place(end)
  expect tune(code.finish(), [dot(0)], flawless, max_steps: 99).program == code.finish()
}

test "a correction that no sample reaches keeps its amount" {
  program = on_pixel([correct(1), :jump(4), correct(7)])
  expect tune(program, [dot(3)], forty).program == on_pixel([correct(0), :jump(4), correct(7)])
}

test "a correction that no sample reaches keeps its amount when the zeros give the result" {
  program = on_pixel([correct(10), correct(-10), :jump(5), correct(7)])
  expect tune(program, [dot(100)], forty).program
    == on_pixel([correct(0), correct(0), :jump(5), correct(7)])
}

test "a level drops even if no sample reaches it" {
  chip = Chip(adder_levels: [2, 8], multiplier_levels: [4])
  tuned = tuned_for(chip, [square(0), :jump(4), double(5)], 12)
  expect_result(tuned, [square(4), :jump(4), double(2)], 856, 806)

  // The result may cost just what the program did.
  expect_result(tuned_for(chip, [:jump(3), double(5)], 12), [:jump(3), double(2)], 176, 176)
}

const shading_at = 7

// Writes a pixel's square and then a shade of 144, which it multiplies out afresh unless that
// square is below 12.
fn shading(level: Int, has_correction: Bool) -> Program {
  var code = Builder()
  (pixel, copied, zero) = (code.register(), code.register(), code.register())
  (one, twelve, shade) = (code.register(1), code.register(12), code.register(144))
  skip = code.label()
  code.read_pixel(pixel, zero, zero)
  code.multiply(pixel, pixel, pixel)
  code.accept(copied, pixel)
  code.branch(:below, copied, twelve, skip)
  code.multiply(shade, twelve, twelve, level)
  code.place(skip)
  if has_correction { code.correct(pixel, pixel) } else { code.move(pixel, pixel) }
  code.add(pixel, pixel, zero)
  code.write_pixel(zero, zero, pixel)
  code.write_pixel(one, zero, shade)
  code.finish()
}

fn five() -> Sample { Sample { ..dot(5), thumbnail_width: 2 } }

fn expect_skipped_at(level: Int, tuned: Tuned) {
  loaded = Program.from_binary(tuned.binary)
  expect run(loaded, five()).counts[shading_at] == 0
  expect loaded.instructions[shading_at].level() == level
}

test "an instruction that a correction lets the sample skip is as it was given" {
  tuned = tune(shading(0, true), [five()], flawless)
  expect_skipped_at(0, tuned)
  expect tuned.energy_before == 1776 and tuned.energy_after == 499
}

test "an instruction that a correction lets the sample skip still drops to suit the chip" {
  tuned = tune(shading(3, true), [five()], flawless, chip: Chip(multiplier_levels: [2, 15]))
  expect_skipped_at(2, tuned)
  expect tuned.energy_before == 1746 and tuned.energy_after == 499
}

test "with no correction, a level is put back once the sample stops reaching it" {
  // The shade's first four levels add no error, so they're taken before the square is dropped.
  tuned = tune(shading(0, false), [five()], off_by_at_most(25))
  expect_skipped_at(0, tuned)
}

test "the search goes on from the zeros' result, once it has put back what wasn't reached" {
  // At any level but 0, 1 * 1 is 0. Only then is the correction reached, and its amount mends that.
  var code = Builder()
  (zero, a, skip) = (code.register(), code.register(1), code.label())
  code.multiply(a, a, a)
  code.accept(a, a)
  code.branch(:not_equal, a, zero, skip)
  code.correct(a, a, 1)
  code.place(skip)
  code.write_pixel(zero, zero, a)
  found = search.from_zeros(Task(code.finish(), [dot(0)], flawless, 99, Chip()))
    else panic("the zeros give a binary")
  expect found.program.instructions[1].level() == 15 and found.program.instructions[4].amount() == 1
}
