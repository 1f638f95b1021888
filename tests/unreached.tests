// Instructions that the search steers every sample around, as a user meets them.
import closeenough { Builder, Chip, Program, Sample, Tuned, run, tune }
import ./helpers { dot, flawless, off_by_at_most }

const shading_at = 7

// Writes a pixel's square and then a shade of 144, which it multiplies out afresh unless that
// square is below 12.
fn shading(level: Int, has_correction: Bool) -> Program {
  var code = Builder()
  (pixel, copied, zero) = (code.register(), code.register(), code.register())
  (one, twelve, shade) = (code.register(1), code.register(12), code.register(144))
  skip = code.label()
  code.read_pixel(pixel, zero, zero)
  code.multiply(pixel, pixel, pixel)
  code.accept(copied, pixel)
  code.branch(:below, copied, twelve, skip)
  code.multiply(shade, twelve, twelve, level)
  code.place(skip)
  if has_correction { code.correct(pixel, pixel) } else { code.move(pixel, pixel) }
  code.add(pixel, pixel, zero)
  code.write_pixel(zero, zero, pixel)
  code.write_pixel(one, zero, shade)
  code.finish()
}

fn five() -> Sample { Sample { ..dot(5), thumbnail_width: 2 } }

fn expect_skipped_at(level: Int, tuned: Tuned) {
  loaded = Program.from_binary(tuned.binary)
  expect run(loaded, five()).counts[shading_at] == 0
  expect loaded.instructions[shading_at].level() == level
}

test "an instruction that a correction lets the sample skip is as it was given" {
  tuned = tune(shading(0, true), [five()], flawless)
  expect_skipped_at(0, tuned)
  expect tuned.energy_before == 1776 and tuned.energy_after == 499
}

test "its level still drops to suit the chip" {
  tuned = tune(shading(3, true), [five()], flawless, chip: Chip(multiplier_levels: [2, 15]))
  expect_skipped_at(2, tuned)
  expect tuned.energy_before == 1746 and tuned.energy_after == 499
}

test "with no correction, a level is put back once the sample stops reaching it" {
  // The shade's first four levels add no error, so they're taken before the square is dropped.
  tuned = tune(shading(0, false), [five()], off_by_at_most(25))
  expect_skipped_at(0, tuned)
}
