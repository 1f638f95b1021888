// Corrections, as a user meets them.
import closeenough {
  Access, Builder, Checked, Difference, ErrorLimit, Instruction, InvalidProgram, Picture, Program,
  Register, Sample, TuneError, check, run, tune,
}

const pixel = Register { number: 4 }
const zero = Register { number: 5 }

fn dot(shade: u8) -> Sample {
  Sample { picture: Picture(1, 1, [shade]), thumbnail_width: 1, thumbnail_height: 1 }
}

// Reads the only pixel, does something to it, and writes the result.
fn on_pixel(steps: [Instruction]) -> Program {
  Program([Instruction.read_pixel(pixel, zero, zero)] + steps + [:write_pixel(zero, zero, pixel)])
}

fn correct(amount: Int) -> Instruction { :correct(pixel, pixel, amount) }

test "a correction adds its amount, before and after it's saved" {
  (amount, shade, energy) = each((0, 100, 176), (-30, 70, 224), (-130, 0, 224))
  program = on_pixel([correct(amount)])
  for version in [program, Program.from_binary(program.binary())] {
    ran = run(version, dot(100))
    expect ran.thumbnail.pixels[0] == shade and ran.energy == energy
    expect version.made_exact() == on_pixel([correct(0)])
  }
}

// Uses the corrected pixel as the column of a second read.
fn looking_up(amount: Int, is_accepted: Bool) -> Builder {
  var code = Builder()
  code.read_pixel(pixel, zero, zero)
  code.correct(pixel, pixel, amount)
  if is_accepted { code.accept(pixel, pixel) }
  code.read_pixel(pixel, pixel, zero)
  code.write_pixel(zero, zero, pixel)
  code
}

test "a correction that steers has to stay 0" {
  expect looking_up(1, false).finish() fails InvalidProgram.rough_value_steers(1)
  program = looking_up(0, false).finish()
  expect program.listing().lines()[1] == "    1  correct r4, r4, +0  ; steers"

  var binary = program.binary()
  binary[8] = 1  // This is the amount's low byte.
  expect Program.from_binary(binary) fails :rough_value_steers(1)
}

test "an accepted correction may steer" {
  program = looking_up(1, true).finish()
  expect program.listing().lines()[1] == "    1  correct r4, r4, +1"
  expect run(program, dot(0)) fails :read_outside(Access { at: 3, x: 1, y: 0 })
}

const forty = ErrorLimit { min_psnr: 40.0 }

test "a check measures against no correction, and being over the limit isn't a failure" {
  program = on_pixel([correct(-30)])
  [bright, black] = check(program, [dot(100), dot(0)], forty) else panic("there are two samples")
  expect bright == Checked {
    error: Difference { pixel_count: 1, squared_error: 900, signed_error: -30, worst_pixel: 30 },
    energy: 224,
    exact_energy: 176,
    is_within_limit: false,
  }

  expect bright.error.shift() == -30.0 and black.is_within_limit
  expect tune(program, [dot(100)], forty) fails :already_over_limit(0)
}

test "a check fails as tuning does" {
  program = looking_up(1, true).finish()
  wide = Sample { ..dot(0), picture: Picture(2, 1, [0, 0]) }
  expect check(program, [], forty) fails :no_samples
  expect check(program, [wide], forty, max_steps: 5) succeeds
  expect check(program, [wide], forty, max_steps: 4) fails :faulted(0, :too_many_steps(4))

  // The first faults only with its correction, and the second only without.
  outside = Access { at: 3, x: 1, y: 0 }
  expect check(program, [wide, dot(0)], forty) fails TuneError.faulted(1, :read_outside(outside))
  expect check(looking_up(-1, true).finish(), [dot(1)], forty) fails TuneError.faulted(
    0,
    :read_outside(outside),
  )
}

test "an amount that isn't needed goes back to 0" {
  tuned = tune(on_pixel([correct(-30)]), [dot(100)], ErrorLimit { min_psnr: 10.0 })
  expect tuned.program == on_pixel([correct(0)]) and tuned.energy_saved() == 48
}

test "tuning leaves a correction that steers at 0" {
  program = looking_up(0, false).finish()
  expect tune(program, [dot(0)], ErrorLimit { min_psnr: 0.0 }).program == program
}
