import /tests/helpers { dot, flawless }

// The example in README.md.
fn halving_program() -> Program {
  var code = Builder()
  (x, y, column, row) = (code.register(), code.register(), code.register(), code.register())
  (left, right, one, half) =
    (code.register(), code.register(), code.register(1), code.register(128))
  code.begin_loop(y, code.thumbnail_height)
  code.begin_loop(x, code.thumbnail_width)
  code.add(column, x, x)
  code.add(row, y, y)
  code.read_pixel(left, column, row)
  code.add(column, column, one)
  code.read_pixel(right, column, row)
  code.add(left, left, right)
  code.multiply(left, left, half)
  code.shift_right(left, left, 8)
  code.write_pixel(x, y, left)
  code.end_loop()
  code.end_loop()
  code.finish()
}

test "a program is built, tuned, loaded from its binary and run" {
  picture = Picture.drawn(64, 64, (x, y) => u8(x * y / 16))
  sample = Sample { picture, thumbnail_width: 32, thumbnail_height: 32 }
  tuned = tune(halving_program(), [sample], ErrorLimit { min_psnr: 40.0 })
  before = run(halving_program(), sample)
  after = run(Program.from_binary(tuned.binary), sample)
  expect tuned.errors == [after.thumbnail.difference(before.thumbnail)]
  expect tuned.energy_saved() == before.energy - after.energy
  expect tuned.energy_saved() == 287_744 and tuned.energy_before == 1_323_616
  expect tuned.errors[0].psnr().to_fixed(1) == "40.6" and tuned.binary.size == 84
}

// README.md's warning about sizes.
test "a product of sizes is only right for the sizes that were sampled" {
  var code = Builder()
  (area, zero) = (code.register(), code.register())
  code.multiply(area, code.picture_width, code.picture_height)
  code.write_pixel(zero, zero, area)

  on_one = tune(code.finish(), [blank(4)], flawless).program
  expect on_one.instructions[0].level() == 4 and run(on_one, blank(3)).thumbnail.pixels == [0]
  on_both = tune(code.finish(), [blank(4), blank(3)], flawless).program
  expect on_both == code.finish() and run(on_both, blank(3)).thumbnail.pixels == [9]
}

// A black picture with equal sides, and a thumbnail of one pixel.
fn blank(side: Side) -> Sample {
  Sample {
    picture: Picture.drawn(side, side, (_, _) => 0),
    thumbnail_width: 1,
    thumbnail_height: 1,
  }
}

test "a program reaches the last pixel of the widest and the tallest picture" {
  (width, height) = each((65_535, 1), (1, 65_535))
  var code = Builder()
  (x, y, value) = (code.register(), code.register(), code.register())
  code.begin_loop(y, code.picture_height)
  code.begin_loop(x, code.picture_width)
  code.read_pixel(value, x, y)
  code.write_pixel(x, y, value)
  code.end_loop()
  code.end_loop()
  picture = Picture.drawn(width, height, (column, row) => u8((column + row) % 251))
  sample = Sample { picture, thumbnail_width: width, thumbnail_height: height }
  expect run(code.finish(), sample).thumbnail == picture
}

test "the program with no instructions is tuned, and makes a black thumbnail" {
  tuned = tune(Program([]), [dot(9)], flawless)
  expect tuned.binary == "CEI1".bytes and tuned.energy_before == 0 and tuned.energy_after == 0
  expect tuned.errors[0].psnr() == F64.infinity()
  expect run(Program.from_binary(tuned.binary), dot(9)).thumbnail == Picture(1, 1, [0])
}
