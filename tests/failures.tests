// When `tune` and `check` fail, and what they say. tests/chips.tests has what can follow a drop.
import closeenough {
  Access, Builder, Fault, InvalidProgram, Level, Program, Sample, TuneError, check, run, tune,
}
import ./helpers { adder, dot, flawless, forty, looking_up, off_by_at_most, r, row }

test "a search needs samples that the program can run on" {
  expect tune(adder(0), [], off_by_at_most(6), max_steps: 99) fails :no_samples
  expect tune(adder(0), [row([1, 2]), dot(1)], off_by_at_most(6), max_steps: 99) fails :faulted(
    1,
    :read_outside(Access { at: 2, x: 1, y: 0 }),
  )
  expect tune(adder(0), [row([1, 2])], off_by_at_most(6), max_steps: 4) fails :faulted(
    0,
    :too_many_steps(4),
  )
}

test "a check fails as tuning does" {
  program = looking_up(1, true).finish()
  wide = row([0, 0])
  expect check(program, [], forty) fails :no_samples
  expect check(program, [wide], forty, max_steps: 5) succeeds
  expect check(program, [wide], forty, max_steps: 4) fails :faulted(0, :too_many_steps(4))

  // The first faults only with its correction, and the second only without.
  outside = Access { at: 3, x: 1, y: 0 }
  expect check(program, [wide, dot(0)], forty) fails TuneError.faulted(1, :read_outside(outside))
  expect check(looking_up(-1, true).finish(), [dot(1)], forty) fails TuneError.faulted_when_exact(
    0,
    :read_outside(outside),
  )
}

test "a search fails if only the program faults, or only its exact version" {
  // 1 + 1 is 2, or 1 at level 1. The column is that sum with either of those bits flipped.
  (flipped, is_exact_at_fault) = each((u16(1), true), (u16(2), false))
  var code = Builder()
  (zero, one, bit) = (code.register(), code.register(1), code.register(flipped))
  x = code.register()
  code.add(x, one, one, level: 1)
  code.accept(x, x)
  code.bit_xor(x, x, bit)
  code.read_pixel(x, x, zero)
  sound = if is_exact_at_fault { code.finish() } else { code.finish().made_exact() }
  expect run(sound, dot(0), max_steps: 99) succeeds
  fault = Fault.read_outside(Access { at: 5, x: 3, y: 0 })
  error: TuneError = if is_exact_at_fault {
    :faulted_when_exact(1, fault)
  } else {
    :faulted(1, fault)
  }

  expect tune(code.finish(), [row([0, 0, 0, 0]), dot(0)], flawless, max_steps: 99) fails error
}

// Writes the pixel in column 1 + 1, which is 1 at any level but 0.
fn reading_column_two(level: Level) -> Program {
  var code = Builder()
  (a, zero) = (code.register(1), code.register())
  code.add(a, a, a, level)
  code.accept(a, a)
  code.read_pixel(a, a, zero)
  code.write_pixel(zero, zero, a)
  code.finish()
}

// Returns what `tune` and `check` both fail with.
fn failure(program: Program, samples: [Sample]) -> TuneError {
  _ = tune(program, samples, flawless) catch error {
    expect check(program, samples, flawless) fails error
    return error
  }

  panic("it didn't fail")
}

test "a fault that only the exact version has is reported as that" {
  ran = run(reading_column_two(1), row([7, 9]))
  expect ran.thumbnail.pixels == [9] and ran.energy == 253

  error = failure(reading_column_two(1), [row([7, 9])])
  expect error == :faulted_when_exact(0, :read_outside(Access { at: 3, x: 2, y: 0 }))
  expect "{error}"
    == "on sample 0, only in the exact version, instruction 3 read (2, 0), which is outside the picture"
}

test "a program that's already exact is told of its own fault" {
  expect failure(reading_column_two(0), [row([7, 9])])
    == :faulted(0, :read_outside(Access { at: 3, x: 2, y: 0 }))
}

test "if both versions fault on a sample, it's the program's own fault that's reported" {
  expect failure(reading_column_two(1), [row([7, 9, 11]), row([7])])
    == :faulted(1, :read_outside(Access { at: 3, x: 1, y: 0 }))
}

test "if the two versions fault on different samples, it's the exact version's that's named" {
  program = looking_up(-1, true).finish()
  expect failure(program, [dot(0), dot(1)])
    == :faulted_when_exact(1, :read_outside(Access { at: 3, x: 1, y: 0 }))
  expect failure(program, [dot(0)]) == :faulted(0, :read_outside(Access { at: 3, x: 65_535, y: 0 }))
}

test "a program that never ends is reported without waiting for it on every sample" {
  samples = List.filled(4000, dot(0))
  expect tune(Program([:jump(0)]), samples, flawless, max_steps: 50_000_000) fails :faulted(
    0,
    :too_many_steps(50_000_000),
  )
}

test "a failure says where the problem is" {
  expect "{TuneError.faulted(2, :read_outside(Access { at: 7, x: 64, y: 0 }))}"
    == "on sample 2, instruction 7 read (64, 0), which is outside the picture"
  expect "{TuneError.faulted_on_chip(2, :read_outside(Access { at: 7, x: 64, y: 0 }))}"
    == "on sample 2, at the chip's levels, instruction 7 read (64, 0), which is outside the picture"
  expect "{TuneError.over_limit_on_chip(1)}"
    == "sample 1 is over the error limit at the chip's levels, and the search found no way back within it"
  expect "{TuneError.dearer_on_chip(1)}"
    == "sample 1 costs more at the chip's levels than with the program as it was given, even after the search"
  expect "{Fault.too_many_steps(9)}"
    == "the program was still running after 9 instructions, which is max_steps"
  expect "{InvalidProgram.rough_value_steers(3)}"
    == "the approximate result of instruction 3 may decide an address or a branch without being accepted"
}

test "a program that's refused is told why" {
  expect "{failure(adder(0), [])}" == "there are no samples to measure the error on"
  expect "{TuneError.already_over_limit(0)}"
    == "sample 0 is over the error limit before anything is relaxed"

  // r0 starts as the picture's width, which is 1, and r4 as 0.
  expect "{failure(Program([:write_pixel(r(0), r(4), r(4))]), [dot(0)])}"
    == "on sample 0, instruction 0 wrote (1, 0), which is outside the thumbnail"
}
