import closeenough { Chip, Picture, Program, Sample }

test "the demo's program takes a weighted mean of each block" {
  // The left block is flat, and the right one has a single bright pixel in its middle.
  picture = Picture.drawn(8, 4, (x, y) => if x < 4 or (x, y) == (5, 1) { 255 } else { 0 })
  sample = Sample { picture, thumbnail_width: 2, thumbnail_height: 1 }
  expect closeenough.run(thumbnails.shrink_by_four(), sample).thumbnail.pixels == [255, 25]
}

const forty = ErrorLimit { min_psnr: 40.0 }

fn frames() -> List<Sample> { List.filled_by(4, seed => thumbnails.frame(seed, 192, 108)) }

fn percent_saved(tuned: Tuned) -> F64 {
  100.0 * F64(tuned.energy_saved()) / F64(tuned.energy_before)
}

test "without a correction, the filter saves what it always has" {
  set_time_limit(120s)
  (min_psnr, percent) = each((50.0, "6.3"), (40.0, "10.8"), (30.0, "17.0"))
  tuned = closeenough.tune(thumbnails.shrink_by_four(), frames(), ErrorLimit { min_psnr })
  expect percent_saved(tuned).to_fixed(1) == percent
}

test "a correction saves more" {
  set_time_limit(120s)
  (placement, min_psnr, least) = each(
    (thumbnails.Placement.on_constant, 50.0, 9.5),
    (thumbnails.Placement.on_constant, 40.0, 16.0),
    (thumbnails.Placement.on_constant, 30.0, 25.0),
    (thumbnails.Placement.before_write, 40.0, 15.0),
  )

  tuned = closeenough.tune(thumbnails.shrink_by_four(placement), frames(), ErrorLimit { min_psnr })
  expect percent_saved(tuned) >= least
}

test "a correction that's fitted to daylight turns black gray, and a check finds that" {
  set_time_limit(120s)
  tuned = closeenough.tune(thumbnails.shrink_by_four(:on_constant), frames(), forty)
  loaded = Program.from_binary(tuned.binary)
  black = thumbnails.black_frame(192, 108)
  checked = closeenough.check(loaded, frames() + [black], forty)
  expect checked.map(each => each.is_within_limit) == [true, true, true, true, false]
  expect checked[..4].map(each => each.error) == tuned.errors
  expect checked[..4].sum(each => each.energy) == tuned.energy_after

  zeros = Picture.drawn(48, 27, (_, _) => 0)
  expect checked[4].error == closeenough.run(loaded, black).thumbnail.difference(zeros)
  expect checked[4].error.shift() > 0.0

  again = closeenough.tune(loaded, frames(), forty)
  for i, frame in frames() {
    ideal = closeenough.run(thumbnails.shrink_by_four(), frame).thumbnail
    expect again.errors[i] == closeenough.run(again.program, frame).thumbnail.difference(ideal)
  }
}

test "with a black frame among the samples, black stays within the limit" {
  set_time_limit(120s)
  black = thumbnails.black_frame(192, 108)
  tuned = closeenough.tune(thumbnails.shrink_by_four(:on_constant), frames() + [black], forty)
  expect closeenough.run(tuned.program, black).thumbnail.pixels.all(pixel => pixel <= 2)
  expect percent_saved(tuned) >= 12.0
}

test "on a chip with four sloppy units, the filter keeps most of its saving" {
  set_time_limit(120s)
  (placement, least) =
    each((thumbnails.Placement.nowhere, 9.0), (thumbnails.Placement.on_constant, 14.0))
  chip = Chip(adder_levels: [2, 6], multiplier_levels: [5, 7])
  tuned = closeenough.tune(thumbnails.shrink_by_four(placement), frames(), forty, chip: chip)
  expect percent_saved(tuned) >= least
  for instruction in Program.from_binary(tuned.binary).instructions {
    :arithmetic(unit, level, _, _, _) = instruction else continue
    expect if unit == :multiply { level is 0 | 5 | 7 } else { level is 0 | 2 | 6 }
  }
}
