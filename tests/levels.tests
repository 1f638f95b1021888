// Which levels the search chooses, on programs that are small enough to work by hand.
import closeenough { Builder, Difference, ErrorLimit, Program, Sample, tune }
import ./helpers { adder, dot, flawless, off_by_at_most, row }

test "a search, worked by hand" {
  // Two equal pixels lose a carry in each sloppy column, so level 2 is off by 3 and level 3 by 7.
  tuned = tune(adder(0), [row([63, 63])], off_by_at_most(6), max_steps: 99)
  expect Program.from_binary(tuned.binary) == adder(2)
  expect tuned.errors
    == [Difference { pixel_count: 1, squared_error: 9, signed_error: -3, worst_pixel: 3 }]
  expect tuned.energy_before == 320 and tuned.energy_saved() == 6
}

test "one hard sample holds the search back, wherever it comes" {
  var samples = List.filled(9, row([64, 1]))
  expect tune(adder(0), samples, off_by_at_most(1), max_steps: 99).program == adder(15)
  samples[each(0, 4, 8)] = row([63, 63])
  expect tune(adder(0), samples, off_by_at_most(1), max_steps: 99).program == adder(1)
}

test "the limit is spent where it saves most, and not on whatever comes first" {
  // An addition and then a multiplication each make a pixel. For an error of 1, the addition saves
  // 3 fJ, and the multiplication 600.
  var code = Builder()
  (zero, one, three, a) = (code.register(), code.register(1), code.register(3), code.register())
  code.add(a, three, three)
  code.write_pixel(zero, zero, a)
  code.multiply(a, one, one)
  code.write_pixel(one, zero, a)

  // Over two pixels, an error of 1 is 51.1 dB, and two of them are 48.1 dB.
  sample = Sample { ..dot(0), thumbnail_width: 2 }
  tuned = tune(code.finish(), [sample], ErrorLimit { min_psnr: 50.0 }, max_steps: 99)
  expect tuned.program.instructions.map(each => each.level()) == [0, 0, 0, 0, 15, 0]
}

test "a search stops at its limit when the errors are large" {
  // Each pixel is 127 + 127, so level 6 is off by 63, which is 12.1 dB, and level 7 by 127.
  var code = Builder()
  (x, a, sum) = (code.register(), code.register(127), code.register())
  code.add(sum, a, a)
  code.begin_loop(x, code.thumbnail_width)
  code.write_pixel(x, code.register(), sum)
  code.end_loop()

  sample = Sample { ..dot(0), thumbnail_width: 10_000 }
  tuned = tune(code.finish(), [sample], ErrorLimit { min_psnr: 12.0 }, max_steps: 99_999)
  expect tuned.energy_saved() == 6 * 3
  expect tuned.errors == [
    Difference {
      pixel_count: 10_000,
      squared_error: 10_000 * 63 * 63,
      signed_error: 10_000 * -63,
      worst_pixel: 63,
    },
  ]
}

test "error is measured from exact arithmetic, so that tuning again can't add to it" {
  expect tune(adder(2), [row([63, 63])], off_by_at_most(6), max_steps: 99).program == adder(2)
  expect tune(
    adder(3),
    [row([0, 0]), row([63, 63])],
    off_by_at_most(6),
    max_steps: 99,
  ) fails :already_over_limit(1)
}

test "a level that was given is kept, and its saving isn't counted again" {
  tuned = tune(adder(1), [row([63, 63])], off_by_at_most(6), max_steps: 99)
  expect tuned.program == adder(2) and tuned.energy_before == 317 and tuned.energy_saved() == 3
}

test "an accepted counter isn't relaxed into a loop that never ends" {
  var code = Builder()
  (counter, one, five, top) = (code.register(), code.register(1), code.register(5), code.label())
  code.place(top)
  code.add(counter, counter, one)
  code.accept(counter, counter)
  code.branch(:below, counter, five, top)
  expect code.finish().can_relax(2)
  expect tune(code.finish(), [dot(0)], off_by_at_most(255)).energy_saved() == 0
}

test "an accepted address is relaxed up to the level at which it would leave the picture" {
  // 8 - 7 is 1, and levels 1 to 3 make it 2, 4 and 8.
  var code = Builder()
  (zero, eight, seven, x) = (code.register(), code.register(8), code.register(7), code.register())
  code.subtract(x, eight, seven)
  code.accept(x, x)
  code.read_pixel(x, x, zero)
  code.write_pixel(zero, zero, x)
  tuned = tune(code.finish(), [row([9, 9, 9, 9, 9])], flawless, max_steps: 99)
  expect tuned.program.instructions[2].level() == 2
}

test "a relaxation that makes one sample dearer isn't kept, though the total would fall" {
  // Relaxing the addition turns 1 + 1 into 1, which no longer skips the division.
  var code = Builder()
  (zero, one, a, end) = (code.register(), code.register(1), code.register(), code.label())
  code.read_pixel(a, zero, zero)
  code.add(a, a, a)
  code.accept(a, a)
  code.branch(:not_equal, a, one, end)
  code.divide(a, a, a)
  code.place(end)
  samples = List.filled(30, dot(0))
  expect tune(code.finish(), samples, flawless, max_steps: 99).energy_saved() == 30 * 45
  expect tune(code.finish(), samples + [dot(1)], flawless, max_steps: 99).energy_saved() == 0
}

test "with a correction, a sample may give back some of what it has saved" {
  // Relaxing the addition turns 1 + 1 into 1, which no longer skips a load. The multiplication has
  // saved more than that by then.
  has_correction = each(false, true)
  var code = Builder()
  (zero, one, a, end) = (code.register(), code.register(1), code.register(), code.label())
  code.multiply(a, zero, zero)
  if has_correction { code.correct(a, a) }
  code.read_pixel(a, zero, zero)
  code.add(a, a, a)
  code.accept(a, a)
  code.branch(:not_equal, a, one, end)
  code.load(a, :first, zero)
  code.place(end)
  tuned = tune(code.finish(), [dot(0), dot(1)], flawless, max_steps: 99)
  expect tuned.energy_saved() == 2 * 600 + if has_correction { 2 * 45 - 80 } else { 0 }
}
