// Looks for the energy that a program can save, by relaxing its instructions one at a time and
// choosing the amounts of its corrections.

import ./candidate {
  changes_only_reached, is_better, is_measured_relaxation, is_no_worse_than_given,
  is_unchanged_or_within_bounds, may_be_returned, objection,
}
import ./chip { Chip }
import ./corrections { Corrections }
import ./drops
import ./instruction { exact_version, is_relaxation_of }
import ./measurement { Measured, spent, total_energy }
import ./picture { ErrorLimit, Sample }
import ./processor
import ./program { Program, with_zeros }
import ./relaxing { relax }
import ./results { TuneError }
import ./task { Task, is_prepared }
import ./terms { energy_of, error_of, follows_drop, is_no_dearer }

// Amounts can hold a search back, or make it fail. So a program that has any is also tuned with
// every amount at 0, and that result is taken if it's cheaper.
pub fn search_with_zeros_too(task: Task) -> Measured fails TuneError {
  proved require is_prepared(task)

  claim if succeeds { may_be_returned(result, task) }
  claim if fails error {
    follows_drop(
      error, task.program.instructions, task.samples, task.limit, task.max_steps, task.chip,
    )
  }

  claim if succeeds and from_zeros(task) is none { search(task) returns own and result == own }
  claim if from_zeros(task) is some(other) {
    succeeds and spent(result.measurements) <= spent(other.measurements)
  }

  rival = from_zeros(task)
  own = search(task) catch error { return rival else fail error }
  if rival is some(other) and total_energy(other.measurements) < total_energy(own.measurements) {
    other
  } else {
    own
  }
}

// Returns none if the program has no amounts, or if the zeros give nothing that can be its result.
pub fn from_zeros(task: Task) -> Measured? {
  proved require is_prepared(task)

  claim if result is some(found) { may_be_returned(found, task) }
  claim if with_zeros(task.program) == task.program { result is none }
  claim if search_alone(
    with_zeros(task.program),
    task.samples,
    task.limit,
    task.max_steps,
    task.chip,
  ) returns rival {
    if with_zeros(task.program) != task.program
        and is_no_dearer(
          rival.program.instructions, task.program.instructions, task.samples, task.max_steps,
        ) {
      result is some(found)
        and spent(found.measurements)
          <= energy_of(rival.program.instructions, task.samples, task.max_steps)
    }
  }

  zeros = with_zeros(task.program)
  if zeros == task.program { return none }
  found = search_alone(zeros, task.samples, task.limit, task.max_steps, task.chip) catch _ {
    return none
  }

  prove exact_version(zeros.instructions) == exact_version(task.program.instructions)
  prove is_measured_relaxation(found, task)
  prove every i, sample in task.samples {
    task.baseline[i].energy == processor.energy(task.program.instructions, sample, task.max_steps)
  }

  if objection(found.measurements, task) is not none { return none }

  // The program may cost more than the zeros do, which leaves more room. This also gives an amount
  // back to each correction that no sample reaches.
  relax(found, task, :baseline)
}

// Does what `tune` would if it never tried the zeros.
pub fn search_alone(
  program: Program,
  samples: [Sample],
  limit: ErrorLimit,
  max_steps: Size,
  chip: Chip,
) -> Measured fails TuneError {
  spec code = program.instructions

  claim if succeeds {
    is_relaxation_of(result.program.instructions, chip.dropped(code))
      and chip.can_run(result.program.instructions)
      and 0 < result.measurements.size == samples.size
      and every i, sample in samples {
        processor.fault(exact_version(code), sample, max_steps) is none
          and processor.fault(result.program.instructions, sample, max_steps) is none
          and result.measurements[i].error
            == error_of(result.program.instructions, code, sample, max_steps)
          and result.measurements[i].energy
            == processor.energy(result.program.instructions, sample, max_steps)
          and limit.allows(result.measurements[i].error)
      }
  }

  search(Task(program, samples, limit, max_steps, chip))
}

// Searches from the program as it is after its drops.
fn search(task: Task) -> Measured fails TuneError {
  proved require is_prepared(task)

  claim if succeeds { may_be_returned(result, task) }
  claim if fails error {
    follows_drop(
      error, task.program.instructions, task.samples, task.limit, task.max_steps, task.chip,
    )
  }

  first = drops.measured_on_chip(task)
  plain = relax(first, task, :current)
  var found = with_corrections(first, plain, task)

  // It's `plain` that decides, and not `found`, since a program with moves for its corrections
  // would take this step, and mustn't end cheaper for it.
  if objection(plain.measurements, task) is not none
      and drops.way_back(first, task) is some(stepped) {
    other = with_corrections(stepped, relax(stepped, task, :current), task)
    if is_better(other, found, task) { found = other }
  }

  if objection(found.measurements, task) is some(error) { fail error }
  found
}

// `plain` is where a search from `start` ends without choosing any amounts. It's only given up for
// something better, so offering a correction never loses.
fn with_corrections(start: Measured, plain: Measured, task: Task) -> Measured {
  proved require is_measured_relaxation(start, task)
  proved require is_measured_relaxation(plain, task) and changes_only_reached(plain.program, task)
  proved require is_unchanged_or_within_bounds(plain.measurements, start.measurements, task)

  claim is_measured_relaxation(result, task) and changes_only_reached(result.program, task)
  claim is_unchanged_or_within_bounds(result.measurements, start.measurements, task)
  claim if is_no_worse_than_given(plain.measurements, task) {
    is_no_worse_than_given(result.measurements, task)
      and spent(result.measurements) <= spent(plain.measurements)
  }

  if not start.program.instructions.any(each => each is :correct(_, _, _)) { return plain }

  // With a correction, a sample may give back some of what it has saved.
  var best = relax(plain, task, :baseline)

  corrections = Corrections(start.program, task)
  cleared = corrections.cleared(start, task) else return corrections.offer(start, best, task)

  // Amounts that made up for a level that has dropped may only be able to go all at once.
  if objection(best.measurements, task) is not none { best = relax(cleared, task, :baseline) }
  corrections.offer(cleared, best, task)
}
