import closeenough { Builder, Chip, Instruction, Picture, Program, Register, Sample }
import /tests/helpers { forty }

test "the demo's program takes a weighted mean of each block" {
  // The left block is flat, and the right one has a single bright pixel in its middle.
  picture = Picture.drawn(8, 4, (x, y) => if x < 4 or (x, y) == (5, 1) { 255 } else { 0 })
  sample = Sample { picture, thumbnail_width: 2, thumbnail_height: 1 }
  expect closeenough.run(thumbnails.shrink_by_four(), sample).thumbnail.pixels == [255, 25]
}

fn frames() -> List<Sample> { List.filled_by(4, seed => thumbnails.frame(seed, 192, 108)) }

fn percent_saved(tuned: Tuned) -> F64 {
  100.0 * F64(tuned.energy_saved()) / F64(tuned.energy_before)
}

test "without a correction, the filter saves from 6% to 17%" {
  set_time_limit(120s)
  (min_psnr, percent) = each((50.0, "6.3"), (40.0, "10.8"), (30.0, "17.0"))
  tuned = closeenough.tune(thumbnails.shrink_by_four(), frames(), ErrorLimit { min_psnr })
  expect percent_saved(tuned).to_fixed(1) == percent
}

test "a correction on the constant saves more" {
  set_time_limit(120s)
  (min_psnr, percent) = each((50.0, "12.2"), (40.0, "19.9"), (30.0, "30.7"))
  tuned =
    closeenough.tune(thumbnails.shrink_by_four(:on_constant), frames(), ErrorLimit { min_psnr })
  expect percent_saved(tuned).to_fixed(1) == percent
}

test "a correction before the write saves more" {
  set_time_limit(120s)
  tuned = closeenough.tune(thumbnails.shrink_by_four(:before_write), frames(), forty)
  expect percent_saved(tuned) >= 15.0
}

// README.md's warning about comparing chips.
test "a chip with fewer levels can save more" {
  set_time_limit(120s)
  (chip, energy, percent) = each(
    (Chip(), 40_456_512, "7.0"),
    (Chip(adder_levels: [2], multiplier_levels: [6]), 39_450_816, "9.3"),
  )

  program = thumbnails.shrink_by_four(:before_write)
  tuned = closeenough.tune(program, frames(), ErrorLimit { min_psnr: 50.0 }, chip: chip)
  expect tuned.energy_before == 43_478_784 and tuned.energy_after == energy
  expect percent_saved(tuned).to_fixed(1) == percent
}

test "a correction that's fitted to daylight turns black gray, and a check finds that" {
  set_time_limit(120s)
  tuned = closeenough.tune(thumbnails.shrink_by_four(:on_constant), frames(), forty)
  loaded = Program.from_binary(tuned.binary)
  black = thumbnails.black_frame(192, 108)
  checked = closeenough.check(loaded, frames() + [black], forty)
  expect checked.map(each => each.is_within_limit) == [true, true, true, true, false]
  expect checked[..4].map(each => each.error) == tuned.errors
  expect checked[..4].sum(each => each.energy) == tuned.energy_after

  zeros = Picture.drawn(48, 27, (_, _) => 0)
  expect checked[4].error == closeenough.run(loaded, black).thumbnail.difference(zeros)
  expect checked[4].error.shift() > 0.0

  again = closeenough.tune(loaded, frames(), forty)
  for i, frame in frames() {
    ideal = closeenough.run(thumbnails.shrink_by_four(), frame).thumbnail
    expect again.errors[i] == closeenough.run(again.program, frame).thumbnail.difference(ideal)
  }
}

test "with a black frame among the samples, black stays within the limit" {
  set_time_limit(120s)
  black = thumbnails.black_frame(192, 108)
  tuned = closeenough.tune(thumbnails.shrink_by_four(:on_constant), frames() + [black], forty)
  expect closeenough.run(tuned.program, black).thumbnail.pixels.all(pixel => pixel <= 2)
  expect percent_saved(tuned) >= 12.0
}

test "on a chip with four sloppy units, the filter keeps most of its saving" {
  set_time_limit(120s)
  (placement, least) =
    each((thumbnails.Placement.nowhere, 9.0), (thumbnails.Placement.on_constant, 14.0))
  chip = Chip(adder_levels: [2, 6], multiplier_levels: [5, 7])
  tuned = closeenough.tune(thumbnails.shrink_by_four(placement), frames(), forty, chip: chip)
  expect percent_saved(tuned) >= least
  for instruction in Program.from_binary(tuned.binary).instructions {
    :arithmetic(unit, level, _, _, _) = instruction else continue
    expect if unit == :multiply { level is 0 | 5 | 7 } else { level is 0 | 2 | 6 }
  }
}

// The filter with its correction before the write. Just before that, it dims a sum of 180 or more.
fn dimming_highlights() -> Program {
  var code = copy thumbnails.shrink_by_four(:before_write).instructions
  at = code.find_where(each => each is :correct(_, _, _)) else panic("it has one")
  :correct(sum, _, _) = code[at] else panic("it was just found")
  (copied, bright, factor) =
    (Register { number: 29 }, Register { number: 30 }, Register { number: 31 })
  setup: List<Instruction> = [:set(bright, 180), :set(factor, 250)]
  dimming: List<Instruction> = [
    :accept(copied, sum),
    :branch(:below, copied, bright, u16(setup.size + at + 4)),
    :arithmetic(:multiply, 0, sum, sum, factor),
    :shift(:right, sum, sum, 8),
  ]

  for edit each in code {
    :branch(condition, a, b, target) = each else continue
    moved = target + setup.size + if target > at { dimming.size } else { 0 }
    each = :branch(condition, a, b, u16(moved))
  }

  Program(setup + code[..at] + dimming + code[at..])
}

test "tuning on dim frames doesn't blacken the highlights of brighter ones" {
  set_time_limit(240s)
  dim = frames().map(frame => {
    pixels = frame.picture.pixels.map(pixel => u8(Int(pixel) * 3 / 4))
    Sample { ..frame, picture: Picture(192, 108, pixels) }
  })

  program = dimming_highlights()
  at = program.instructions.find_last_where(each => each is :arithmetic(:multiply, _, _, _, _))
    else panic("it dims")
  expect dim.sum(frame => closeenough.run(program, frame).counts[at]) == 56

  tuned = closeenough.tune(program, dim, ErrorLimit { ..forty, max_pixel_error: 12 })
  loaded = Program.from_binary(tuned.binary)
  expect dim.any(frame => closeenough.run(loaded, frame).counts[at] > 0)
    or loaded.instructions[at].level() == 0
  expect closeenough.check(loaded, frames(), forty).all(each => each.error.psnr() > 39.0)
}

test "a filter that centers its pixels on 128 doesn't pay for that" {
  set_time_limit(120s)
  var code = Builder()
  (x, y, column, row) = (code.register(), code.register(), code.register(), code.register())
  (left, right, one) = (code.register(), code.register(), code.register(1))
  code.begin_loop(y, code.thumbnail_height)
  code.begin_loop(x, code.thumbnail_width)
  code.shift_left(column, x, 2)
  code.shift_left(row, y, 2)
  code.read_pixel(left, column, row)
  code.add(column, column, one)
  code.read_pixel(right, column, row)
  code.correct(left, left, -128)
  code.correct(right, right, -128)
  code.add(left, left, right)
  code.shift_right_signed(left, left, 1)
  code.correct(left, left, 128)
  code.write_pixel(x, y, left)
  code.end_loop()
  code.end_loop()

  tuned = closeenough.tune(code.finish(), frames(), ErrorLimit { min_psnr: 60.0 })
  expect tuned.energy_saved() >= 746_496
}
