// Looks for the energy that a program can save, by relaxing its instructions one at a time and
// choosing the amounts of its corrections.

import ./candidate {
  changes_only_reached, is_better, is_measured_relaxation, is_no_worse_than_given,
  is_unchanged_or_within_bounds, kept_if_it_saves, may_be_returned, objection,
}
import ./chip { Chip }
import ./drops
import ./explore
import ./instruction { exact_version, is_relaxation_of }
import ./measurement { Measured, spent, total_energy }
import ./picture { ErrorLimit, Sample }
import ./processor
import ./program { Program, with_zeros }
import ./relaxing { relax }
import ./results { TuneError }
import ./runs
import ./task { Task, is_prepared }
import ./terms { energy_of, error_of, follows_drop, is_no_dearer }

// Amounts can hold a search back, or make it fail. So a program that has any is also tuned with
// every amount at 0, and that result is taken if it's cheaper.
pub fn search_with_zeros_too(task: Task) -> Measured fails TuneError {
  proved require is_prepared(task)

  claim if succeeds { may_be_returned(result, task) }
  claim if fails error {
    follows_drop(
      error, task.program.instructions, task.samples, task.limit, task.max_steps, task.chip,
    )
  }

  claim if succeeds and from_zeros(task) is none { search(task) returns own and result == own }
  claim if from_zeros(task) is some(other) {
    succeeds and spent(result.measurements) <= spent(other.measurements)
  }

  rival = from_zeros(task)
  own = search(task) catch error { return rival else fail error }
  if rival is some(other) and total_energy(other.measurements) < total_energy(own.measurements) {
    other
  } else {
    own
  }
}

// Returns none if the program has no amounts, or if the zeros give nothing that can be its result.
pub fn from_zeros(task: Task) -> Measured? {
  proved require is_prepared(task)

  claim if result is some(found) { may_be_returned(found, task) }
  claim if with_zeros(task.program) == task.program { result is none }
  claim if search_alone(
    with_zeros(task.program),
    task.samples,
    task.limit,
    task.max_steps,
    task.chip,
  ) returns rival {
    if with_zeros(task.program) != task.program
        and is_no_dearer(
          rival.program.instructions, task.program.instructions, task.samples, task.max_steps,
        ) {
      result is some(found)
        and spent(found.measurements)
          <= energy_of(rival.program.instructions, task.samples, task.max_steps)
    }
  }

  zeros = with_zeros(task.program)
  if zeros == task.program { return none }
  found = search_alone(zeros, task.samples, task.limit, task.max_steps, task.chip) catch _ {
    return none
  }

  prove exact_version(zeros.instructions) == exact_version(task.program.instructions)
  prove is_measured_relaxation(found, task)
  prove every i, sample in task.samples {
    task.baseline[i].energy == processor.energy(task.program.instructions, sample, task.max_steps)
  }

  if objection(found.measurements, task) is not none { return none }

  // The program may cost more than the zeros do, which leaves more room. This also gives an amount
  // back to each correction that no sample reaches.
  relax(found, task, :baseline)
}

// Does what `tune` would if it never tried the zeros.
pub fn search_alone(
  program: Program,
  samples: [Sample],
  limit: ErrorLimit,
  max_steps: Size,
  chip: Chip,
) -> Measured fails TuneError {
  spec code = program.instructions

  claim if succeeds {
    is_relaxation_of(result.program.instructions, chip.dropped(code))
      and chip.can_run(result.program.instructions)
      and 0 < result.measurements.size == samples.size
      and every i, sample in samples {
        processor.fault(exact_version(code), sample, max_steps) is none
          and processor.fault(result.program.instructions, sample, max_steps) is none
          and result.measurements[i].error
            == error_of(result.program.instructions, code, sample, max_steps)
          and result.measurements[i].energy
            == processor.energy(result.program.instructions, sample, max_steps)
          and limit.allows(result.measurements[i].error)
      }
  }

  search(Task(program, samples, limit, max_steps, chip))
}

// Searches from the program as it is after its drops.
fn search(task: Task) -> Measured fails TuneError {
  proved require is_prepared(task)

  claim if succeeds { may_be_returned(result, task) }
  claim if fails error {
    follows_drop(
      error, task.program.instructions, task.samples, task.limit, task.max_steps, task.chip,
    )
  }

  first = drops.measured_on_chip(task)
  plain = relax(first, task, :current)
  var found = cheapest(first, plain, task)

  // It's `plain` that decides, and not `found`, since a program with moves for its corrections
  // would take this step, and mustn't end cheaper for it.
  if objection(plain.measurements, task) is not none
      and drops.way_back(first, task) is some(stepped) {
    other = cheapest(stepped, relax(stepped, task, :current), task)
    if is_better(other, found, task) { found = other }
  }

  if objection(found.measurements, task) is some(error) { fail error }
  found
}

// `plain` is where a search from `first` ends without choosing any amounts. This searches again
// with each correction. A correction is only used if the search ends cheaper with it, so offering
// one never loses.
fn cheapest(first: Measured, plain: Measured, task: Task) -> Measured {
  proved require is_measured_relaxation(first, task)
    and is_measured_relaxation(plain, task)
    and changes_only_reached(plain.program, task)
  proved require is_unchanged_or_within_bounds(plain.measurements, first.measurements, task)

  spec without_amounts = plain.measurements

  claim is_measured_relaxation(result, task)
    and changes_only_reached(result.program, task)
    and is_unchanged_or_within_bounds(result.measurements, first.measurements, task)
  claim if is_no_worse_than_given(without_amounts, task) {
    is_no_worse_than_given(result.measurements, task)
      and spent(result.measurements) <= spent(without_amounts)
  }

  program = first.program
  if not program.instructions.any(each => each is :correct(_, _, _)) { return plain }
  var start = copy first, best = relax(plain, task, :baseline)

  counts = runs.total_counts(program, task.samples, task.max_steps)
  var corrections = List<Int>()
  for at, instruction in program.instructions {
    if instruction is :correct(_, _, _) and program.can_relax(at) and counts[at] > 0 {
      corrections.push(at)
    }
  }

  corrections.sort_by(at => counts[at])

  // Amounts that the program can do without would only be a cost to carry along.
  var cleared = copy program
  for at in corrections { cleared.set_amount(at, 0) }

  if cleared != program {
    start = kept_if_it_saves(cleared, start, task)

    // Amounts that made up for a level that has dropped may only be able to go all at once.
    if objection(best.measurements, task) is not none { best = relax(start, task, :baseline) }
  }

  // Each correction is offered in turn, the cheapest first, beside those that are in use. Then all
  // are offered at once, for a relaxation that needs several.
  var offered = Set<List<Int>>()
  for turn in 0..=corrections.size {
    // Whatever was proposed, only a program that has been measured and follows the rules is held.
    invariant is_measured_relaxation(start, task)
      and is_measured_relaxation(best, task)
      and changes_only_reached(best.program, task)
    invariant is_unchanged_or_within_bounds(start.measurements, first.measurements, task)
    invariant is_unchanged_or_within_bounds(best.measurements, first.measurements, task)
    invariant if is_no_worse_than_given(without_amounts, task) {
      is_no_worse_than_given(best.measurements, task)
        and spent(best.measurements) <= spent(without_amounts)
    }

    group = corrections.filter(at => {
      turn == corrections.size
        or at == corrections[turn]
        or not start.program.instructions[at].is_exact()
    })

    if group.is_empty() or not offered.add(group) { continue }
    proposed = explore.explore(start, group, counts, task)
    if proposed == start.program { continue }
    found = relax(kept_if_it_saves(proposed, start, task), task, :baseline)

    // The first search isn't one to go on from, since it may have relaxed the very instructions
    // that an amount has to pass through.
    if is_better(found, best, task) {
      start = found
      best = found
    }
  }

  best
}
