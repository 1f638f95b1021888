// Measures what a program does to each sample: how far off its thumbnail is, and what it costs.

part trial_proof

import parallel
import ./arithmetic { Level, level_count }
import ./instruction { Instruction, least_energy }
import ./lanes { Finished, Varied }
import ./machine
import ./picture { Difference, Picture, Sample, difference_of }
import ./processor
import ./program { Program }

pub data Measurement { error: Difference, energy: Int }

// A program at one level of the instruction that's being tried, measured on every sample.
pub data Trial { level: Level, measurements: List<Measurement> }

// Whether the processor runs the code to its end, with this error and this energy.
pub spec fn Measurement.is_of(
  self,
  code: [Instruction],
  sample: Sample,
  ideal: Picture,
  max_steps: Size,
) -> Bool {
  opaque

  thumbnail = processor.thumbnail(code, sample, max_steps)
  processor.fault(code, sample, max_steps) is none
    and @error == difference_of(thumbnail, ideal.pixels, thumbnail.size)
    and @energy == processor.energy(code, sample, max_steps)
}

pub spec fn are_measurements(
  measurements: [Measurement],
  code: [Instruction],
  samples: [Sample],
  ideals: [Picture],
  max_steps: Size,
) -> Bool {
  measurements.size == samples.size == ideals.size and every i in 0..samples.size {
    measurements[i].is_of(code, samples[i], ideals[i], max_steps)
  }
}

// The same code, with one instruction at another level.
pub spec fn with_level(code: [Instruction], at: Int, level: Level) -> [Instruction] {
  if 0 <= at < code.size { code.with_item_at(at, code[at].at_level(level)) } else { code }
}

// `ideal` is the thumbnail that exact arithmetic makes.
pub fn measure(program: Program, sample: Sample, ideal: Picture, max_steps: Size) -> Measurement {
  claim if succeeds { result.is_of(program.instructions, sample, ideal, max_steps) }
  claim if fails fault {
    processor.fault(program.instructions, sample, max_steps) == fault
  }

  run = machine.run(program, sample, max_steps)
  Measurement { error: run.thumbnail.difference(ideal), energy: run.energy }
}

// Tries each deeper level of one instruction. It leaves out a level at which any sample faults, or
// runs for so long that it must take more energy than it does `now`.
pub fn try_levels(
  program: Program,
  at: Int,
  samples: [Sample],
  ideals: [Picture],
  now: [Measurement],
  max_steps: Size,
) -> List<Trial> {
  proved require program.can_relax(at) and ideals.size == samples.size

  claim every trial in result {
    trial.level > program.instructions[at].level()
      and are_measurements(
        trial.measurements,
        with_level(program.instructions, at, trial.level),
        samples,
        ideals,
        max_steps,
      )
  }

  by_sample = parallel.filled_by(samples.size, i => {
    steps = min(max_steps, now[i].energy / least_energy)
    measured = measure_levels(program, at, samples[i], ideals[i], steps)
    proof more_steps_change_nothing(
      measured,
      program.instructions,
      at,
      samples[i],
      ideals[i],
      steps,
      max_steps,
    )
    measured
  })

  prove every i in 0..samples.size {
    are_levels(by_sample[i], program.instructions, at, samples[i], ideals[i], max_steps)
  }

  var trials = List<Trial>()
  for level in program.instructions[at].level() + 1..level_count {
    measurements = by_sample.filter_map(levels => levels[level])
    if measurements.size == samples.size { trials.push(Trial { level, measurements }) }
  }

  trials
}

// Returns a measurement for each deeper level at which the program finishes. One run tries them
// all, unless they take different paths.
fn measure_levels(
  program: Program,
  at: Int,
  sample: Sample,
  ideal: Picture,
  max_steps: Size,
) -> List<Measurement?> {
  proved require program.can_relax(at)

  spec code = program.instructions

  claim are_levels(result, code, at, sample, ideal, max_steps)

  first = program.instructions[at].level() + 1
  var measured = List<Measurement?>.filled(level_count, none)
  if first == level_count { return measured }

  // The spare lanes repeat the first level, so that they can't be the ones that part.
  var levels: [Level; level_count] = [first; level_count]
  for level in first..level_count { levels[level] = level }
  outcome = lanes.execute(program, Varied { at, levels }, sample, max_steps) catch _ {
    return measured
  }

  if outcome is some(finished) {
    errors = differences(finished.pixels, ideal.pixels)
    instruction = program.instructions[at]
    energy_of_rest = machine.energy_of(program.instructions, finished.counts)
      - finished.counts[at] * instruction.energy()
    for level in first..level_count {
      energy = energy_of_rest + finished.counts[at] * instruction.at_level(level).energy()
      prove lanes.code_of(program, Varied { at, levels }, level) == with_level(code, at, level)
      proof lane_is_measured(finished, level, code, at, sample, ideal, max_steps, Measurement {
        error: errors[level],
        energy,
      })

      measured[level] = Measurement { error: errors[level], energy }
    }
  } else {
    var relaxed = copy program
    for level in first..level_count {
      invariant relaxed.instructions == with_level(code, at, level - 1)

      relaxed.set_level(at, level)
      measured[level] = measure(relaxed, sample, ideal, max_steps) catch _ { continue }
    }
  }

  measured
}

// Does what `Picture.difference` does, for every lane's thumbnail at once.
simd fn differences(pixels: [[u8; level_count]], ideal: [u8]) -> List<Difference> {
  require pixels.size == ideal.size

  // A square is under 2^16, so with this many pixels the sums can't wrap.
  proved require ideal.size <= 1 << 32

  claim result.size == level_count and every k in 0..level_count {
    result[k] == difference_of(lane_of(pixels, k), ideal, ideal.size)
  }

  var squared = [u64(0); level_count], signed = [0; level_count], worst = [u8(0); level_count]
  for i, lane in pixels {
    for k in 0..level_count {
      invariant every j in 0..level_count {
        is_summed(pixels, ideal, j, if j < k { i + 1 } else { i }, squared[j], signed[j], worst[j])
      }

      error = max(lane[k], ideal[i]) - min(lane[k], ideal[i])
      squared[k] +%= u64(u16(error) * u16(error))
      signed[k] +%= Int(lane[k]) - Int(ideal[i])
      worst[k] = max(worst[k], error)
    }
  }

  List.filled_by(level_count, k => Difference {
    pixel_count: ideal.size,
    squared_error: Int(squared[k]),
    signed_error: signed[k],
    worst_pixel: worst[k],
  })
}
