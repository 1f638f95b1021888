import /tests/helpers { flawless, row }

// The example in README.md.
fn halving_program() -> Program {
  var code = Builder()
  (x, y, column, row) = (code.register(), code.register(), code.register(), code.register())
  (left, right, one, half) =
    (code.register(), code.register(), code.register(1), code.register(128))
  code.begin_loop(y, code.thumbnail_height)
  code.begin_loop(x, code.thumbnail_width)
  code.add(column, x, x)
  code.add(row, y, y)
  code.read_pixel(left, column, row)
  code.add(column, column, one)
  code.read_pixel(right, column, row)
  code.add(left, left, right)
  code.multiply(left, left, half)
  code.shift_right(left, left, 8)
  code.write_pixel(x, y, left)
  code.end_loop()
  code.end_loop()
  code.finish()
}

test "a program is built, tuned, loaded from its binary and run" {
  picture = Picture.drawn(64, 64, (x, y) => u8(x * y / 16))
  sample = Sample { picture, thumbnail_width: 32, thumbnail_height: 32 }
  tuned = tune(halving_program(), [sample], ErrorLimit { min_psnr: 40.0 })
  before = run(halving_program(), sample)
  after = run(Program.from_binary(tuned.binary), sample)
  expect tuned.errors == [after.thumbnail.difference(before.thumbnail)]
  expect tuned.energy_saved() == before.energy - after.energy
  expect tuned.energy_saved() > 0 and tuned.errors[0].psnr() >= 40.0
}

// README.md's warning about sizes.
test "a product of sizes is only right for the sizes that were sampled" {
  var code = Builder()
  (area, zero) = (code.register(), code.register())
  code.multiply(area, code.picture_width, code.picture_height)
  code.write_pixel(zero, zero, area)

  on_one = tune(code.finish(), [blank(4)], flawless).program
  expect on_one.instructions[0].level() == 4 and run(on_one, blank(3)).thumbnail.pixels == [0]
  on_both = tune(code.finish(), [blank(4), blank(3)], flawless).program
  expect on_both == code.finish() and run(on_both, blank(3)).thumbnail.pixels == [9]
}

// A black picture with equal sides, and a thumbnail of one pixel.
fn blank(side: Side) -> Sample {
  Sample {
    picture: Picture.drawn(side, side, (_, _) => 0),
    thumbnail_width: 1,
    thumbnail_height: 1,
  }
}

test "a program reaches the last pixel of the widest and the tallest picture" {
  (width, height) = each((65_535, 1), (1, 65_535))
  var code = Builder()
  (x, y, value) = (code.register(), code.register(), code.register())
  code.begin_loop(y, code.picture_height)
  code.begin_loop(x, code.picture_width)
  code.read_pixel(value, x, y)
  code.write_pixel(x, y, value)
  code.end_loop()
  code.end_loop()
  picture = Picture.drawn(width, height, (column, row) => u8((column + row) % 251))
  sample = Sample { picture, thumbnail_width: width, thumbnail_height: height }
  expect run(code.finish(), sample).thumbnail == picture
}

// Writes the pixel in column 1 + 1, which is 1 at any level but 0.
fn reading_column_two(level: Level) -> Program {
  var code = Builder()
  (a, zero) = (code.register(1), code.register())
  code.add(a, a, a, level)
  code.accept(a, a)
  code.read_pixel(a, a, zero)
  code.write_pixel(zero, zero, a)
  code.finish()
}

// Returns what `tune` and `check` both fail with.
fn failure(program: Program, samples: [Sample]) -> TuneError {
  _ = tune(program, samples, flawless) catch error {
    expect check(program, samples, flawless) fails error
    return error
  }

  panic("it didn't fail")
}

test "a fault that only the exact version has is reported as that" {
  ran = run(reading_column_two(1), row([7, 9]))
  expect ran.thumbnail.pixels == [9] and ran.energy == 253

  error = failure(reading_column_two(1), [row([7, 9])])
  expect error == :faulted_when_exact(0, :read_outside(Access { at: 3, x: 2, y: 0 }))
  expect "{error}"
    == "on sample 0, only in the exact version, instruction 3 read (2, 0), which is outside the picture"
}

test "a program that's already exact is told of its own fault" {
  expect failure(reading_column_two(0), [row([7, 9])])
    == :faulted(0, :read_outside(Access { at: 3, x: 2, y: 0 }))
}

test "if both versions fault on a sample, it's the program's own fault that's reported" {
  expect failure(reading_column_two(1), [row([7, 9, 11]), row([7])])
    == :faulted(1, :read_outside(Access { at: 3, x: 1, y: 0 }))
}

test "a failure says where the problem is" {
  expect "{TuneError.faulted(2, :read_outside(Access { at: 7, x: 64, y: 0 }))}"
    == "on sample 2, instruction 7 read (64, 0), which is outside the picture"
  expect "{TuneError.faulted_on_chip(2, :read_outside(Access { at: 7, x: 64, y: 0 }))}"
    == "on sample 2, at the chip's levels, instruction 7 read (64, 0), which is outside the picture"
  expect "{TuneError.over_limit_on_chip(1)}"
    == "sample 1 is over the error limit at the chip's levels, and the search found no way back within it"
  expect "{TuneError.dearer_on_chip(1)}"
    == "sample 1 costs more at the chip's levels than with the program as it was given, even after the search"
  expect "{Fault.too_many_steps(9)}"
    == "the program was still running after 9 instructions, which is max_steps"
  expect "{InvalidProgram.rough_value_steers(3)}"
    == "the approximate result of instruction 3 may decide an address or a branch without being accepted"
}
