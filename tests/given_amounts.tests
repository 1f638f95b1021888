// What becomes of the amounts that a program is given with.
import closeenough { Builder, Chip, ErrorLimit, tune }
import /src/machine
import /src/search
import /src/task { Task }
import ./helpers {
  correct, dot, double, expect_result, flawless, forty, off_by_at_most, on_pixel, square, tuned_for,
}

test "an amount that isn't needed goes back to 0" {
  tuned = tune(on_pixel([correct(-30)]), [dot(100)], ErrorLimit { min_psnr: 10.0 })
  expect tuned.program == on_pixel([correct(0)]) and tuned.energy_saved() == 48
}

test "an amount that's given is only a starting point" {
  limit = off_by_at_most(4)
  expect tune(on_pixel([square(0), correct(-4)]), [dot(3)], limit).program
    == on_pixel([square(15), correct(9)])

  // This one can't go back to 0 first, since level 4 drops 33 of 49.
  expect tune(on_pixel([square(4), correct(33)]), [dot(7)], flawless).program
    == on_pixel([square(15), correct(49)])
}

test "amounts that cancel each other go back to 0 together" {
  tuned = tune(on_pixel([correct(10), correct(-10)]), [dot(100)], forty)
  expect tuned.program == on_pixel([correct(0), correct(0)])
  expect tuned.energy_before == 288 and tuned.energy_after == 192
}

test "an amount isn't kept for the sake of a relaxation that saves less than it costs" {
  limit = off_by_at_most(2)
  tuned = tune(on_pixel([double(0), correct(2)]), [dot(3)], limit)
  expect tuned.program == on_pixel([double(1), correct(0)])
  expect tuned.energy_before == 288 and tuned.energy_after == 237
}

test "a tie with the zeros goes to the search from the given amounts" {
  (amount, tuned_amount, before) = each((5, 5, 904), (0, 9, 856))
  tuned = tune(on_pixel([square(0), correct(amount)]), [dot(3)], off_by_at_most(5))
  expect_result(tuned, [square(15), correct(tuned_amount)], before, 304)
}

test "if the zeros give no binary either, the failure is that of the given amounts" {
  chip = Chip(multiplier_levels: [])
  expect tuned_for(chip, [square(4), correct(1)], 1) fails :dearer_on_chip(0)
  expect tuned_for(chip, [square(4), correct(0)], 1) fails :already_over_limit(0)
}

test "an amount that ends a loop isn't put back to 0, and no trial is waited for without it" {
  // At level 15, 1 + 1 is 1, so only the correction keeps the counter going.
  var code = Builder()
  (counter, one, two, top) = (code.register(1), code.register(1), code.register(2), code.label())
  code.place(top)
  code.add(counter, counter, one, level: 15)
  code.correct(counter, counter, 1)
  code.accept(counter, counter)
  code.branch(:below, counter, two, top)
  found = search.from_own_amounts(
    Task(code.finish(), [dot(0)], flawless, machine.default_max_steps, Chip())
  )
  expect found.program == code.finish()

  // Only running the zeros for `max_steps` shows that they give no binary.
  expect tune(code.finish(), [dot(0)], flawless, max_steps: 1_000_000).program == code.finish()
}

test "the zeros are tuned even if they start out running for far longer than the program" {
  // At level 15, 1 + 1 is 1, which skips the loop. So does the amount, but not both together.
  var code = Builder()
  (one, a, counter, end) = (code.register(1), code.register(), code.register(), code.label())
  code.add(a, one, one)
  code.correct(a, a, -1)
  code.accept(a, a)
  code.branch(:equal, a, one, end)
  code.begin_loop(counter, code.register(1000))
  code.end_loop()
  code.place(end)
  tuned = tune(code.finish(), [dot(0)], flawless, max_steps: 9999)
  expect tuned.energy_saved() == 45 + 48
}
