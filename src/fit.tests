import /tests/helpers { dot, flawless, off_by_at_most }
import ./builder { Builder }
import ./chip { Chip }
import ./machine
import ./measurement
import ./picture { Sample }

// Fits the program's only correction.
fn fitted(program: Program, samples: [Sample], limit: ErrorLimit) -> Trial {
  ideals = samples.map(sample => machine.run(program.made_exact(), sample, 99).thumbnail)
  baseline =
    List.filled_by(samples.size, i => measurement.measure(program, samples[i], ideals[i], 99))
  at = program.instructions.find_where(each => each is :correct(_, _, _)) else panic("it has one")
  task = Task {
    program,
    dropped: program,
    samples,
    ideals,
    baseline,
    limit,
    max_steps: 99,
    chip: Chip(),
  }

  best_amount(program, at, task) else panic("it runs")
}

test "an amount is found however it's scaled or subtracted on its way" {
  (factor, is_subtracted, distance) = (each(1, 2, 3, 9), each(false, true), each(0, 3, 8))
  var code = Builder()
  (zero, a, base) = (code.register(), code.register(), code.register(u16(240 << distance)))
  code.read_pixel(a, zero, zero)
  code.multiply(a, a, code.register(u16(3 << distance)), level: 15)

  // Tripling wraps around to answers that are only nearly right, so those start nearer the true
  // one.
  code.correct(a, a, each(0, -7, if factor % 3 == 0 { 1000 } else { 20_000 }))
  code.multiply(a, a, code.register(u16(factor)))
  if is_subtracted { code.subtract(a, base, a) }
  code.shift_right_signed(a, a, distance)
  if distance == 8 { code.bit_and(a, a, code.register(255)) }
  code.write_pixel(zero, zero, a)
  expect total_squared_error(fitted(code.finish(), [dot(7)], flawless).measurements) == 0
}

// Writes the pixel's square less `offset`, but the multiplier gives 0 for any pixel below 128.
fn lost_square(offset: u16) -> Program {
  var code = Builder()
  (zero, a) = (code.register(), code.register())
  code.read_pixel(a, zero, zero)
  code.multiply(a, a, a, level: 15)
  code.correct(a, a)
  code.subtract(a, a, code.register(offset))
  code.write_pixel(zero, zero, a)
  code.finish()
}

test "an amount is found between those that give black and those that give white" {
  offset = each(u16(9_750), u16(9_872), u16(9_873), u16(9_990))
  expect fitted(lost_square(offset), [dot(100)], flawless).setting.amount == 10_000
}

test "the least total error gives way to the sample that would be over either part of the limit" {
  // The squares are 9, 9, 9 and 1, so the total is least at 7. An error of 5 is 34.2 dB.
  samples = [dot(3), dot(3), dot(3), dot(1)]
  expect fitted(lost_square(0), samples, ErrorLimit { min_psnr: 0.0 }).setting.amount == 7
  expect fitted(lost_square(0), samples, ErrorLimit { min_psnr: 34.0 }).setting.amount == 6
  expect fitted(lost_square(0), samples, off_by_at_most(4)).setting.amount == 5
}

test "an amount that doesn't reach the picture stays as it is" {
  var code = Builder()
  (zero, a) = (code.register(), code.register())
  code.correct(a, a, 5)
  code.add(a, code.picture_width, code.picture_width, level: 1)
  code.write_pixel(zero, zero, a)
  expect fitted(code.finish(), [dot(0)], flawless).setting.amount == 5
}
