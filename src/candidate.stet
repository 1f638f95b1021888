// A candidate is a program that the search holds, with its measurements. These rules say whether
// `tune` may return one, whether a change to one may be kept, and which of two is better.

import ./instruction { is_relaxation_of }
import ./measurement {
  Measured, Measurement, are_measurements, is_within_limit, spent, total_energy,
}
import ./picture { ErrorLimit }
import ./program { Program }
import ./results { TuneError }
import ./task { Task }
import ./terms { keeps_unreached }

// A candidate has to meet three rules to be the result. The first is always true of it, `relax`
// ends by making the second true, and only drops can make the third false.
pub spec fn may_be_returned(candidate: Measured, task: Task) -> Bool {
  is_measured_relaxation(candidate, task)
    and changes_only_reached(candidate.program, task)
    and is_no_worse_than_given(candidate.measurements, task)
}

// Whether a program really gives its measurements, is a relaxation of the one that was given once
// its levels had dropped, and can run on the chip.
pub spec fn is_measured_relaxation(candidate: Measured, task: Task) -> Bool {
  code = candidate.program.instructions
  task.baseline.size == task.samples.size
    and are_measurements(candidate.measurements, code, task.samples, task.ideals, task.max_steps)
    and is_relaxation_of(code, task.dropped.instructions)
    and task.chip.can_run(task.dropped.instructions)
    and task.chip.can_run(code)
}

// Whether each instruction that no sample reaches is as it was given, apart from a drop.
pub spec fn changes_only_reached(program: Program, task: Task) -> Bool {
  keeps_unreached(program.instructions, task.dropped.instructions, task.samples, task.max_steps)
}

// Whether every sample is within the limit, and costs no more than with the program as it was
// given.
pub spec fn is_no_worse_than_given(now: [Measurement], task: Task) -> Bool {
  (every each in now { task.limit.allows(each.error) })
    and every i in 0..min(now.size, task.baseline.size) { now[i].energy <= task.baseline[i].energy }
}

// The bounds on a change. Every sample ends within the limit, and its cost isn't raised above
// `ceiling`. One that a drop has left above that may stay as high as it was `before`.
pub spec fn is_within_bounds(
  now: [Measurement],
  before: [Measurement],
  ceiling: [Measurement],
  limit: ErrorLimit,
) -> Bool {
  (every each in now { limit.allows(each.error) })
    and every i in 0..min(min(now.size, before.size), ceiling.size) {
      now[i].energy <= max(before[i].energy, ceiling[i].energy)
    }
}

// What's true after any number of changes from `start`, which a drop may have left over the limit.
// If no level has dropped, every sample is within the limit either way, and costs no more than it
// was given.
pub spec fn is_unchanged_or_within_bounds(
  now: [Measurement],
  start: [Measurement],
  task: Task,
) -> Bool {
  now == start or is_within_bounds(now, start, task.baseline, task.limit)
}

// Whether a change may be kept. Once a rough value has been accepted, a change can lengthen a run,
// so a lower total doesn't show that each sample's cost is within its bound.
pub fn saves_within_bounds(
  tried: [Measurement],
  now: [Measurement],
  ceiling: [Measurement],
  limit: ErrorLimit,
) -> Bool {
  claim if result {
    is_within_bounds(tried, now, ceiling, limit) and spent(tried) < spent(now)
  }

  is_within_limit(tried, limit)
    and total_energy(tried) < total_energy(now)
    and every i in 0..ceiling.size { tried[i].energy <= max(now[i].energy, ceiling[i].energy) }
}

// Measures a program, and returns it if it may be kept in place of `now`. Otherwise returns `now`.
pub fn kept_if_it_saves(proposed: Program, now: Measured, task: Task) -> Measured {
  proved require is_measured_relaxation(now, task) and task.chip.can_run(proposed.instructions)
  proved require is_relaxation_of(proposed.instructions, task.dropped.instructions)

  claim is_measured_relaxation(result, task)
    and is_unchanged_or_within_bounds(result.measurements, now.measurements, task)
  claim result.program.instructions == proposed.instructions
    or result.program.instructions == now.program.instructions

  var measurements = List<Measurement>()
  for i, sample in task.samples {
    invariant are_measurements(
      measurements,
      proposed.instructions,
      task.samples[..i],
      task.ideals[..i],
      task.max_steps,
    )

    measured =
      measurement.measure_under(proposed, sample, task.ideals[i], task.baseline[i], task.max_steps)
    measurements.push(measured else return now)
  }

  if not saves_within_bounds(measurements, now.measurements, task.baseline, task.limit) {
    return now
  }

  Measured { program: proposed, measurements }
}

// Says why a program can't be the result, if the search hasn't made up for the levels that dropped.
pub fn objection(measurements: [Measurement], task: Task) -> TuneError? {
  proved require measurements.size == task.baseline.size

  claim (result is none) == is_no_worse_than_given(measurements, task)
  claim if result is some(error) {
    match error {
      :over_limit_on_chip(i) =>
        0 <= i < task.baseline.size and not task.limit.allows(measurements[i].error)
      :dearer_on_chip(i) =>
        0 <= i < task.baseline.size and measurements[i].energy > task.baseline[i].energy
      else => false
    }
  }

  if measurements.find_where(each => not task.limit.allows(each.error)) is some(i) {
    return :over_limit_on_chip(i)
  }

  for i, each in measurements {
    if each.energy > task.baseline[i].energy { return :dearer_on_chip(i) }
  }

  none
}

// A program that can be the result is better than one that can't, whatever they cost.
pub fn is_better(a: Measured, b: Measured, task: Task) -> Bool {
  proved require is_measured_relaxation(a, task) and is_measured_relaxation(b, task)

  claim if result and is_no_worse_than_given(b.measurements, task) {
    is_no_worse_than_given(a.measurements, task) and spent(a.measurements) < spent(b.measurements)
  }

  (is_a_fit, is_b_fit) =
    (objection(a.measurements, task) is none, objection(b.measurements, task) is none)
  if is_a_fit != is_b_fit { return is_a_fit }
  total_energy(a.measurements) < total_energy(b.measurements)
}
