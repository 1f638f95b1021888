// Measures many settings of one instruction at once, in the lanes of a vector.

part trial_proof

import parallel
import ./instruction { Instruction, Setting, least_energy }
import ./lanes { Finished, Varied }
import ./machine
import ./measurement { Measurement, are_measurements }
import ./picture { Difference, Picture, Sample, difference_of }
import ./processor
import ./program { Program }
import ./task { Task }

// One run of the emulator tries this many settings.
pub const lane_count = 16

// A program with one setting of the instruction that's being tried, measured on every sample.
pub data Trial { setting: Setting, measurements: List<Measurement> }

// The same code, with another setting of one instruction.
pub spec fn with_setting(code: [Instruction], at: Int, setting: Setting) -> [Instruction] {
  if 0 <= at < code.size { code.with_item_at(at, code[at].with_setting(setting)) } else { code }
}

// Tries some settings of one instruction. It leaves out a setting at which any sample faults, or
// runs for so long that it must take more energy than it does in `ceiling`.
pub fn try_settings(
  program: Program,
  at: Int,
  settings: [Setting],
  ceiling: [Measurement],
  task: Task,
) -> List<Trial> {
  proved require program.can_relax(at) and task.ideals.size == task.samples.size
  require settings.size <= lane_count

  claim every trial in result {
    settings.has(trial.setting)
      and are_measurements(
        trial.measurements,
        with_setting(program.instructions, at, trial.setting),
        task.samples,
        task.ideals,
        task.max_steps,
      )
  }

  Task { samples, ideals, max_steps, .. } = task
  by_sample = parallel.filled_by(samples.size, i => {
    steps = min(max_steps, ceiling[i].energy / least_energy)
    measured = measure_settings(program, at, settings, samples[i], ideals[i], steps)
    proof more_steps_change_nothing(
      measured,
      program.instructions,
      at,
      settings,
      samples[i],
      ideals[i],
      steps,
      max_steps,
    )
    measured
  })

  prove every i in 0..samples.size {
    are_settings(by_sample[i], program.instructions, at, settings, samples[i], ideals[i], max_steps)
  }

  var trials = List<Trial>()
  for lane, setting in settings {
    measurements = by_sample.filter_map(measured => measured[lane])
    if measurements.size == samples.size { trials.push(Trial { setting, measurements }) }
  }

  trials
}

// Returns a measurement for each setting at which the program finishes. One run tries them all,
// unless they take different paths.
fn measure_settings(
  program: Program,
  at: Int,
  settings: [Setting],
  sample: Sample,
  ideal: Picture,
  max_steps: Size,
) -> List<Measurement?> {
  proved require program.can_relax(at) and settings.size <= lane_count

  spec code = program.instructions

  claim are_settings(result, code, at, settings, sample, ideal, max_steps)

  var measured = List<Measurement?>.filled(settings.size, none)
  if settings.is_empty() { return measured }

  // The spare lanes repeat the first setting, so that they can't be the ones that part.
  var varied = Varied { at, settings: [settings[0]; lane_count] }
  for lane, setting in settings { varied.settings[lane] = setting }
  outcome = lanes.execute(program, varied, sample, max_steps) catch _ { return measured }

  if outcome is some(finished) {
    errors = differences(finished.pixels, ideal.pixels)
    instruction = program.instructions[at]
    energy_of_rest = machine.energy_of(program.instructions, finished.counts)
      - finished.counts[at] * instruction.energy()
    for lane, setting in settings {
      energy = energy_of_rest + finished.counts[at] * instruction.with_setting(setting).energy()
      prove lanes.code_of(program, varied, lane) == with_setting(code, at, setting)
      proof lane_is_measured(
        finished,
        lane,
        setting,
        code,
        at,
        sample,
        ideal,
        max_steps,
        Measurement { error: errors[lane], energy },
      )

      measured[lane] = Measurement { error: errors[lane], energy }
    }
  } else {
    for lane, setting in settings {
      var adjusted = copy program
      adjusted.adjust(at, setting)
      measured[lane] = measurement.measure(adjusted, sample, ideal, max_steps) catch _ { continue }
    }
  }

  measured
}

// Does what `Picture.difference` does, for every lane's thumbnail at once.
simd fn differences(pixels: [[u8; lane_count]], ideal: [u8]) -> List<Difference> {
  require pixels.size == ideal.size

  // A square is under 2^16, so with this many pixels the sums can't wrap.
  proved require ideal.size <= 1 << 32

  claim result.size == lane_count and every k in 0..lane_count {
    result[k] == difference_of(lane_of(pixels, k), ideal, ideal.size)
  }

  var squared = [u64(0); lane_count], signed = [0; lane_count], worst = [u8(0); lane_count]
  for i, lane in pixels {
    for k in 0..lane_count {
      invariant every j in 0..lane_count {
        is_summed(pixels, ideal, j, if j < k { i + 1 } else { i }, squared[j], signed[j], worst[j])
      }

      error = max(lane[k], ideal[i]) - min(lane[k], ideal[i])
      squared[k] +%= u64(u16(error) * u16(error))
      signed[k] +%= Int(lane[k]) - Int(ideal[i])
      worst[k] = max(worst[k], error)
    }
  }

  List.filled_by(lane_count, k => Difference {
    pixel_count: ideal.size,
    squared_error: Int(squared[k]),
    signed_error: signed[k],
    worst_pixel: worst[k],
  })
}
