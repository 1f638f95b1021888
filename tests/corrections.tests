// Corrections, as a user meets them.
import closeenough {
  Access, Builder, Checked, Difference, ErrorLimit, InvalidProgram, Program, Sample, check, run,
  tune,
}
import ./helpers {
  correct, dot, double, flawless, forty, looking_up, off_by_at_most, on_pixel, other, pixel, square,
  zero,
}

test "a correction adds its amount, before and after it's saved" {
  (amount, shade, energy) = each((0, 100, 176), (-30, 70, 224), (-130, 0, 224))
  program = on_pixel([correct(amount)])
  for version in [program, Program.from_binary(program.binary())] {
    ran = run(version, dot(100))
    expect ran.thumbnail.pixels[0] == shade and ran.energy == energy
    expect version.made_exact() == on_pixel([correct(0)])
  }
}

test "a correction that steers has to stay 0" {
  expect looking_up(1, false).finish() fails InvalidProgram.rough_value_steers(1)
  program = looking_up(0, false).finish()
  expect program.listing().lines()[1] == "    1  correct r4, r4, +0  ; steers"

  var binary = program.binary()
  binary[8] = 1  // This is the amount's low byte.
  expect Program.from_binary(binary) fails :rough_value_steers(1)
}

test "an accepted correction may steer" {
  program = looking_up(1, true).finish()
  expect program.listing().lines()[1] == "    1  correct r4, r4, +1"
  expect run(program, dot(0)) fails :read_outside(Access { at: 3, x: 1, y: 0 })
}

test "a check measures against no correction, and being over the limit isn't a failure" {
  program = on_pixel([correct(-30)])
  [bright, black] = check(program, [dot(100), dot(0)], forty) else panic("there are two samples")
  expect bright == Checked {
    error: Difference { pixel_count: 1, squared_error: 900, signed_error: -30, worst_pixel: 30 },
    energy: 224,
    exact_energy: 176,
    is_within_limit: false,
  }

  expect bright.error.shift() == -30.0 and black.is_within_limit
  expect tune(program, [dot(100)], forty) fails :already_over_limit(0)
}

test "tuning leaves a correction that steers at 0" {
  program = looking_up(0, false).finish()
  expect tune(program, [dot(0)], ErrorLimit { min_psnr: 0.0 }).program == program
}

test "a level and an amount change together, if one amount suits every sample" {
  program = on_pixel([square(0), correct(0)])
  tuned = tune(program, [dot(3)], flawless)
  expect tuned.program == on_pixel([square(15), correct(9)])
  expect tuned.energy_before == 856 and tuned.energy_after == 304

  on_both = tune(program, [dot(3), dot(2)], flawless)
  expect on_both.program == program and on_both.energy_after == 1712
}

test "a correction isn't used if it costs more than it saves" {
  program = on_pixel([double(0), correct(0)])
  tuned = tune(program, [dot(1)], flawless)
  expect tuned.program == program and tuned.energy_after == 240
}

test "a correction is used if it takes several relaxations to pay for it" {
  tuned = tune(on_pixel([double(0), double(0), correct(0)]), [dot(63)], flawless)
  expect tuned.program == on_pixel([double(15), double(15), correct(189)])
  expect tuned.energy_saved() == 45 + 45 - 48
}

test "an amount may be scaled and subtracted on its way" {
  program = on_pixel([
    square(0),
    :correct(other, zero, 0),
    :shift(:left, other, other, 2),
    :arithmetic(:subtract, 0, pixel, pixel, other),
  ])

  tuned = tune(program, [dot(6)], flawless)
  expect tuned.program.instructions[1..3] == [square(15), :correct(other, zero, -9)]
}

test "an amount may make up for a whole product, though not for a part of it" {
  // 3 * 3 and 1 * 9 are equal, but level 2 drops 5 from the first and 1 from the second.
  program = on_pixel([
    :set(other, 9),
    :exact(:divide, other, other, pixel),
    :arithmetic(:multiply, 0, pixel, pixel, other),
    correct(0),
  ])

  expect tune(program, [dot(3), dot(1)], flawless).energy_saved() == 2 * (600 - 48)
}

test "of several corrections that would do, only one is paid for" {
  program = on_pixel([square(0), correct(each(0, 5)), correct(0), correct(0)])
  tuned = tune(program, [dot(3)], off_by_at_most(5))
  expect tuned.program.instructions.count(each => each.amount() != 0) == 1
  expect tuned.energy_after == 80 + 80 + 64 + 16 + 16 + 80
}

test "a relaxation can need two corrections at once" {
  var code = Builder()
  (a, b, left, right) = (code.register(), code.register(), code.register(), code.register(1))
  code.read_pixel(a, left, left)
  code.multiply(a, a, a)
  code.correct(b, a)
  code.write_pixel(left, left, b)
  code.shift_left(a, a, 1)
  code.correct(b, a)
  code.write_pixel(right, left, b)
  tuned = tune(code.finish(), [Sample { ..dot(3), thumbnail_width: 2 }], flawless)
  expect tuned.program.instructions.map(each => each.amount()).filter(amount => amount != 0)
    == [9, 18]
  expect tuned.energy_saved() == 600 - 48 - 48
}
