// Measures what a program does to each sample: how far off its thumbnail is, and what it costs.

part trial_proof

import parallel
import ./instruction { Instruction, Setting, least_energy }
import ./lanes { Finished, Varied }
import ./machine
import ./picture { Difference, ErrorLimit, Picture, Sample, difference_of }
import ./processor
import ./program { Program }

// One run of the emulator tries this many settings.
pub const lane_count = 16

pub data Measurement { error: Difference, energy: Int }

// A program with one setting of the instruction that's being tried, measured on every sample.
pub data Trial { setting: Setting, measurements: List<Measurement> }

// A program, and a measurement for each sample.
pub data Measured { program: Program, measurements: List<Measurement> }

// Once a rough value has been accepted, a change can lengthen a run. It isn't kept if that raises
// any sample's cost above `ceiling`, even if the others make up for it. A sample may be above it
// already, if a level has dropped to suit the chip.
pub fn may_keep(
  tried: [Measurement],
  now: [Measurement],
  ceiling: [Measurement],
  limit: ErrorLimit,
) -> Bool {
  claim if result {
    may_follow(tried, now, ceiling, limit) and spent(tried) < spent(now)
  }

  is_within(tried, limit)
    and total_energy(tried) < total_energy(now)
    and every i in 0..ceiling.size { tried[i].energy <= max(now[i].energy, ceiling[i].energy) }
}

// Whether every sample is within the limit, and costs no more than it did.
pub spec fn is_no_worse(now: [Measurement], before: [Measurement], limit: ErrorLimit) -> Bool {
  (every each in now { limit.allows(each.error) })
    and every i in 0..min(now.size, before.size) { now[i].energy <= before[i].energy }
}

// The same, but a sample that's above `ceiling` in `before` may stay that high.
pub spec fn may_follow(
  now: [Measurement],
  before: [Measurement],
  ceiling: [Measurement],
  limit: ErrorLimit,
) -> Bool {
  (every each in now { limit.allows(each.error) })
    and every i in 0..min(min(now.size, before.size), ceiling.size) {
      now[i].energy <= max(before[i].energy, ceiling[i].energy)
    }
}

// Returns the energy that a change saves, for each unit of squared error that it adds.
pub fn worth(saved: Int, now: [Measurement], tried: [Measurement]) -> F64 {
  F64(saved) / F64(max(total_squared_error(tried) - total_squared_error(now), 1))
}

pub fn is_within(measurements: [Measurement], limit: ErrorLimit) -> Bool {
  measurements.all(each => limit.allows(each.error))
}

pub spec fn spent(measurements: [Measurement]) -> Int { measurements.sum(each => each.energy) }

pub fn total_energy(measurements: [Measurement]) -> Int {
  claim result == spent(measurements)

  measurements.sum(each => each.energy)
}

pub fn total_squared_error(measurements: [Measurement]) -> Int {
  measurements.sum(each => each.error.squared_error)
}

// Whether the processor runs the code to its end, with this error and this energy.
pub spec fn Measurement.is_of(
  self,
  code: [Instruction],
  sample: Sample,
  ideal: Picture,
  max_steps: Size,
) -> Bool {
  opaque

  thumbnail = processor.thumbnail(code, sample, max_steps)
  processor.fault(code, sample, max_steps) is none
    and @error == difference_of(thumbnail, ideal.pixels, thumbnail.size)
    and @energy == processor.energy(code, sample, max_steps)
}

pub spec fn are_measurements(
  measurements: [Measurement],
  code: [Instruction],
  samples: [Sample],
  ideals: [Picture],
  max_steps: Size,
) -> Bool {
  measurements.size == samples.size == ideals.size and every i in 0..samples.size {
    measurements[i].is_of(code, samples[i], ideals[i], max_steps)
  }
}

// The same code, with another setting of one instruction.
pub spec fn with_setting(code: [Instruction], at: Int, setting: Setting) -> [Instruction] {
  if 0 <= at < code.size { code.with_item_at(at, code[at].with_setting(setting)) } else { code }
}

// `ideal` is the thumbnail that the exact version makes.
pub fn measure(program: Program, sample: Sample, ideal: Picture, max_steps: Size) -> Measurement {
  claim if succeeds { result.is_of(program.instructions, sample, ideal, max_steps) }
  claim if fails fault {
    processor.fault(program.instructions, sample, max_steps) == fault
  }

  run = machine.run(program, sample, max_steps)
  Measurement { error: run.thumbnail.difference(ideal), energy: run.energy }
}

// The same, but it returns none if the program faults, or runs for so long that it must take more
// energy than `ceiling` does.
pub fn measure_under(
  program: Program,
  sample: Sample,
  ideal: Picture,
  ceiling: Measurement,
  max_steps: Size,
) -> Measurement? {
  claim if result is some(measured) {
    measured.is_of(program.instructions, sample, ideal, max_steps)
  }

  steps = min(max_steps, ceiling.energy / least_energy)
  measured = measure(program, sample, ideal, steps) catch _ { return none }
  proof processor.stays_stopped(program.instructions, sample, steps, max_steps)
  measured
}

// Tries some settings of one instruction. It leaves out a setting at which any sample faults, or
// runs for so long that it must take more energy than it does in `ceiling`.
pub fn try_settings(
  program: Program,
  at: Int,
  settings: [Setting],
  samples: [Sample],
  ideals: [Picture],
  ceiling: [Measurement],
  max_steps: Size,
) -> List<Trial> {
  proved require program.can_relax(at) and ideals.size == samples.size
  require settings.size <= lane_count

  claim every trial in result {
    settings.has(trial.setting)
      and are_measurements(
        trial.measurements,
        with_setting(program.instructions, at, trial.setting),
        samples,
        ideals,
        max_steps,
      )
  }

  by_sample = parallel.filled_by(samples.size, i => {
    steps = min(max_steps, ceiling[i].energy / least_energy)
    measured = measure_settings(program, at, settings, samples[i], ideals[i], steps)
    proof more_steps_change_nothing(
      measured,
      program.instructions,
      at,
      settings,
      samples[i],
      ideals[i],
      steps,
      max_steps,
    )
    measured
  })

  prove every i in 0..samples.size {
    are_settings(by_sample[i], program.instructions, at, settings, samples[i], ideals[i], max_steps)
  }

  var trials = List<Trial>()
  for lane, setting in settings {
    measurements = by_sample.filter_map(measured => measured[lane])
    if measurements.size == samples.size { trials.push(Trial { setting, measurements }) }
  }

  trials
}

// Returns a measurement for each setting at which the program finishes. One run tries them all,
// unless they take different paths.
fn measure_settings(
  program: Program,
  at: Int,
  settings: [Setting],
  sample: Sample,
  ideal: Picture,
  max_steps: Size,
) -> List<Measurement?> {
  proved require program.can_relax(at) and settings.size <= lane_count

  spec code = program.instructions

  claim are_settings(result, code, at, settings, sample, ideal, max_steps)

  var measured = List<Measurement?>.filled(settings.size, none)
  if settings.is_empty() { return measured }

  // The spare lanes repeat the first setting, so that they can't be the ones that part.
  var varied = Varied { at, settings: [settings[0]; lane_count] }
  for lane, setting in settings { varied.settings[lane] = setting }
  outcome = lanes.execute(program, varied, sample, max_steps) catch _ { return measured }

  if outcome is some(finished) {
    errors = differences(finished.pixels, ideal.pixels)
    instruction = program.instructions[at]
    energy_of_rest = machine.energy_of(program.instructions, finished.counts)
      - finished.counts[at] * instruction.energy()
    for lane, setting in settings {
      energy = energy_of_rest + finished.counts[at] * instruction.with_setting(setting).energy()
      prove lanes.code_of(program, varied, lane) == with_setting(code, at, setting)
      proof lane_is_measured(
        finished,
        lane,
        setting,
        code,
        at,
        sample,
        ideal,
        max_steps,
        Measurement { error: errors[lane], energy },
      )

      measured[lane] = Measurement { error: errors[lane], energy }
    }
  } else {
    for lane, setting in settings {
      var adjusted = copy program
      adjusted.adjust(at, setting)
      measured[lane] = measure(adjusted, sample, ideal, max_steps) catch _ { continue }
    }
  }

  measured
}

// Does what `Picture.difference` does, for every lane's thumbnail at once.
simd fn differences(pixels: [[u8; lane_count]], ideal: [u8]) -> List<Difference> {
  require pixels.size == ideal.size

  // A square is under 2^16, so with this many pixels the sums can't wrap.
  proved require ideal.size <= 1 << 32

  claim result.size == lane_count and every k in 0..lane_count {
    result[k] == difference_of(lane_of(pixels, k), ideal, ideal.size)
  }

  var squared = [u64(0); lane_count], signed = [0; lane_count], worst = [u8(0); lane_count]
  for i, lane in pixels {
    for k in 0..lane_count {
      invariant every j in 0..lane_count {
        is_summed(pixels, ideal, j, if j < k { i + 1 } else { i }, squared[j], signed[j], worst[j])
      }

      error = max(lane[k], ideal[i]) - min(lane[k], ideal[i])
      squared[k] +%= u64(u16(error) * u16(error))
      signed[k] +%= Int(lane[k]) - Int(ideal[i])
      worst[k] = max(worst[k], error)
    }
  }

  List.filled_by(lane_count, k => Difference {
    pixel_count: ideal.size,
    squared_error: Int(squared[k]),
    signed_error: signed[k],
    worst_pixel: worst[k],
  })
}
