// What every part of the search works from.

import ./chip { Chip }
import ./drops
import ./instruction { exact_version }
import ./measurement { Measurement, are_measurements }
import ./picture { ErrorLimit, Picture, Sample }
import ./processor
import ./program { Program }
import ./results { TuneError }
import ./runs
import ./terms { is_true_refusal }

// A program, and what it's tuned on. `dropped` is that program at the chip's levels, `ideals` has
// its exact version's thumbnails, and `baseline` has its measurements as it was given.
pub data Task {
  program: Program,
  dropped: Program,
  samples: [Sample],
  ideals: List<Picture>,
  baseline: List<Measurement>,
  limit: ErrorLimit,
  max_steps: Size,
  chip: Chip,
}

// Measures a program as it was given, and fails if it can't be tuned.
pub fn Task.new(
  program: Program,
  samples: [Sample],
  limit: ErrorLimit,
  max_steps: Size,
  chip: Chip,
) -> Task fails TuneError {
  spec code = program.instructions

  claim if succeeds {
    is_prepared(result)
      and result.program == program
      and result.samples == samples
      and identical(result.limit, limit)
      and result.max_steps == max_steps
      and result.chip == chip
      and every sample in samples {
        processor.fault(code, sample, max_steps) is none
          and processor.fault(exact_version(code), sample, max_steps) is none
      }
  }

  claim if fails error { is_true_refusal(error, code, samples, limit, max_steps) }

  // With no samples, every instruction would seem to be harmless.
  if samples.is_empty() { fail :no_samples }

  ideals = runs.run_exact_version(program, samples, max_steps).map(run => run.thumbnail)
  baseline = runs.measure_all(program, samples, ideals, max_steps)
  if baseline.find_where(each => not limit.allows(each.error)) is some(i) {
    fail :already_over_limit(i)
  }

  dropped = drops.dropped_to_chip(program, chip)
  Task { program, dropped, samples, ideals, baseline, limit, max_steps, chip }
}

// Whether a task's records are true of its program, and that's within the limit.
pub spec fn is_prepared(task: Task) -> Bool {
  code = task.program.instructions
  task.dropped.instructions == task.chip.dropped(code)
    and are_measurements(task.baseline, code, task.samples, task.ideals, task.max_steps)
    and (every each in task.baseline { task.limit.allows(each.error) })
    and every i, sample in task.samples {
      task.ideals[i].pixels == processor.thumbnail(exact_version(code), sample, task.max_steps)
    }
}
