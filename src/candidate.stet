// The rules for a program that the search holds: when it may be kept, which of two is better, and
// whether `tune` may return it.

import ./instruction { is_relaxation_of }
import ./measurement {
  Measured, Measurement, are_measurements, is_no_worse, may_follow, may_keep, spent, total_energy,
}
import ./program { Program }
import ./results { TuneError }
import ./task { Task }
import ./terms { keeps_unreached }

// Measures a program, and returns it if it may be kept in place of `now`. Otherwise returns `now`.
pub fn kept(proposed: Program, now: Measured, task: Task) -> Measured {
  proved require is_sound(now, task) and task.chip.can_run(proposed.instructions)
  proved require is_relaxation_of(proposed.instructions, task.dropped.instructions)

  claim is_sound(result, task) and may_come_from(result.measurements, now.measurements, task)
  claim result.program.instructions == proposed.instructions
    or result.program.instructions == now.program.instructions

  var measurements = List<Measurement>()
  for i, sample in task.samples {
    invariant are_measurements(
      measurements,
      proposed.instructions,
      task.samples[..i],
      task.ideals[..i],
      task.max_steps,
    )

    measured =
      measurement.measure_under(proposed, sample, task.ideals[i], task.given[i], task.max_steps)
    measurements.push(measured else return now)
  }

  if not may_keep(measurements, now.measurements, task.given, task.limit) { return now }
  Measured { program: proposed, measurements }
}

// Says why a program can't be the result, if the search hasn't made up for the levels that dropped.
pub fn objection(measurements: [Measurement], task: Task) -> TuneError? {
  proved require measurements.size == task.given.size

  claim (result is none) == is_no_worse(measurements, task.given, task.limit)
  claim if result is some(error) {
    match error {
      :over_limit_on_chip(i) =>
        0 <= i < task.given.size and not task.limit.allows(measurements[i].error)
      :dearer_on_chip(i) =>
        0 <= i < task.given.size and measurements[i].energy > task.given[i].energy
      else => false
    }
  }

  if measurements.find_where(each => not task.limit.allows(each.error)) is some(i) {
    return :over_limit_on_chip(i)
  }

  for i, each in measurements {
    if each.energy > task.given[i].energy { return :dearer_on_chip(i) }
  }

  none
}

// A program that can be the result is better than one that can't, whatever they cost.
pub fn is_better(a: Measured, b: Measured, task: Task) -> Bool {
  proved require is_sound(a, task) and is_sound(b, task)

  claim if result and is_no_worse(b.measurements, task.given, task.limit) {
    is_no_worse(a.measurements, task.given, task.limit)
      and spent(a.measurements) < spent(b.measurements)
  }

  (is_a_fit, is_b_fit) =
    (objection(a.measurements, task) is none, objection(b.measurements, task) is none)
  if is_a_fit != is_b_fit { return is_a_fit }
  total_energy(a.measurements) < total_energy(b.measurements)
}

// Whether a program really gives its measurements, is a relaxation of the one that was given once
// its levels had dropped, and can run on the chip.
pub spec fn is_sound(measured: Measured, task: Task) -> Bool {
  task.given.size == task.samples.size
    and are_measurements(
      measured.measurements, measured.program.instructions, task.samples, task.ideals,
      task.max_steps,
    )
    and is_relaxation_of(measured.program.instructions, task.dropped.instructions)
    and task.chip.can_run(task.dropped.instructions)
    and task.chip.can_run(measured.program.instructions)
}

// The same, and it's only changed where a sample reaches it.
pub spec fn is_tidy(measured: Measured, task: Task) -> Bool {
  is_sound(measured, task)
    and keeps_unreached(
      measured.program.instructions, task.dropped.instructions, task.samples, task.max_steps,
    )
}

// The same, and `tune` may return it.
pub spec fn is_result(measured: Measured, task: Task) -> Bool {
  is_tidy(measured, task) and is_no_worse(measured.measurements, task.given, task.limit)
}

// Whether nothing has changed since `start`, or else the changes have followed the rules. If no
// level has dropped, every sample is within the limit either way, and costs no more than it was
// given.
pub spec fn may_come_from(now: [Measurement], start: [Measurement], task: Task) -> Bool {
  now == start or may_follow(now, start, task.given, task.limit)
}
