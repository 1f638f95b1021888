// The searches that `tune` makes, in the order that it makes them.
//
// A whole search, `from_own_amounts`, begins with the program as it is after its drops.
// 1. It relaxes instructions without choosing any amounts.
// 2. If there are corrections, it relaxes that result further, under a looser ceiling. Then it goes
//    back to where it began, and clears any amounts if it can. If there were some, and the drops
//    still aren't made up for, it relaxes from there instead. Last, it searches with each
//    correction, and with all of them.
// 3. If step 1 didn't make up for the drops, it looks for one change that does, and takes steps 1
//    and 2 again from there.
//
// A program that has amounts gets two whole searches: one with every amount at 0, `from_zeros`, and
// then its own. `best_result` chooses between them.

import ./candidate {
  changes_only_reached, is_better, is_measured_relaxation, is_no_worse_than_given,
  is_unchanged_or_within_bounds, may_be_returned, objection,
}
import ./corrections { Corrections }
import ./drops
import ./instruction { exact_version }
import ./measurement { Measured, spent, total_energy }
import ./processor
import ./program { with_zeros }
import ./relaxing { relax }
import ./results { TuneError }
import ./task { Task, is_prepared }
import ./terms { energy_of, follows_drop, is_no_dearer }

// Amounts can hold a search back, or make it fail. So the zeros' result is taken if it's cheaper,
// or if it's the only one.
pub fn best_result(task: Task) -> Measured fails TuneError {
  proved require is_prepared(task)

  claim if succeeds { may_be_returned(result, task) }
  claim if fails error {
    follows_drop(
      error, task.program.instructions, task.samples, task.limit, task.max_steps, task.chip,
    )
  }

  claim if succeeds and from_zeros(task) is none {
    from_own_amounts(task) returns own and result == own
  }

  claim if from_zeros(task) is some(other) {
    succeeds and spent(result.measurements) <= spent(other.measurements)
  }

  rival = from_zeros(task)
  own = from_own_amounts(task) catch error { return rival else fail error }
  if rival is some(other) and total_energy(other.measurements) < total_energy(own.measurements) {
    other
  } else {
    own
  }
}

// Tunes the program as if it had been given with every amount at 0. Returns none if it has no
// amounts, or if that gives nothing that can be its own result.
pub fn from_zeros(task: Task) -> Measured? {
  spec given = task.program.instructions

  proved require is_prepared(task)

  claim if result is some(found) { may_be_returned(found, task) }
  claim if with_zeros(task.program) == task.program { result is none }
  claim if Task(
    with_zeros(task.program),
    task.samples,
    task.limit,
    task.max_steps,
    task.chip,
  ) returns zeroed {
    if from_own_amounts(zeroed) returns rival {
      if with_zeros(task.program) != task.program
          and is_no_dearer(rival.program.instructions, given, task.samples, task.max_steps) {
        result is some(found)
          and spent(found.measurements)
            <= energy_of(rival.program.instructions, task.samples, task.max_steps)
      }
    }
  }

  zeros = with_zeros(task.program)
  if zeros == task.program { return none }
  zeroed = Task(zeros, task.samples, task.limit, task.max_steps, task.chip) catch _ { return none }
  found = from_own_amounts(zeroed) catch _ { return none }

  prove exact_version(zeros.instructions) == exact_version(given)
  prove is_measured_relaxation(found, task)
  prove every i, sample in task.samples {
    task.baseline[i].energy == processor.energy(given, sample, task.max_steps)
  }

  prove every i, sample in task.samples {
    found.measurements[i].energy
      == processor.energy(found.program.instructions, sample, task.max_steps)
  }

  prove spent(found.measurements)
    == energy_of(found.program.instructions, task.samples, task.max_steps)

  if objection(found.measurements, task) is not none { return none }

  // The program may cost more than the zeros do, which leaves more room. This also gives an amount
  // back to each correction that no sample reaches.
  relax(found, task, :baseline)
}

pub fn from_own_amounts(task: Task) -> Measured fails TuneError {
  proved require is_prepared(task)

  claim if succeeds { may_be_returned(result, task) }
  claim if fails error {
    follows_drop(
      error, task.program.instructions, task.samples, task.limit, task.max_steps, task.chip,
    )
  }

  start = drops.measured_on_chip(task)
  plain = relax(start, task, :current)
  var found = with_corrections(start, plain, task)

  // It's `plain` that decides, and not `found`, since a program with moves for its corrections
  // would take this step, and mustn't end cheaper for it.
  if objection(plain.measurements, task) is not none
      and drops.way_back(start, task) is some(stepped) {
    other = with_corrections(stepped, relax(stepped, task, :current), task)
    if is_better(other, found, task) { found = other }
  }

  if objection(found.measurements, task) is some(error) { fail error }
  found
}

// Step 2. `plain` is where step 1 ended, from `start`. If it could be the result, it's only given
// up for something cheaper, so offering a correction never loses.
fn with_corrections(start: Measured, plain: Measured, task: Task) -> Measured {
  proved require is_measured_relaxation(start, task)
  proved require is_measured_relaxation(plain, task) and changes_only_reached(plain.program, task)
  proved require is_unchanged_or_within_bounds(plain.measurements, start.measurements, task)

  claim is_measured_relaxation(result, task) and changes_only_reached(result.program, task)
  claim is_unchanged_or_within_bounds(result.measurements, start.measurements, task)
  claim if is_no_worse_than_given(plain.measurements, task) {
    is_no_worse_than_given(result.measurements, task)
      and spent(result.measurements) <= spent(plain.measurements)
  }

  if not start.program.instructions.any(each => each is :correct(_, _, _)) { return plain }

  // With a correction, a sample may give back some of what it has saved.
  var best = relax(plain, task, :baseline)

  corrections = Corrections(start.program, task)
  cleared = corrections.cleared(start, task) else return corrections.offer(start, best, task)

  // Amounts that made up for a level that has dropped may only be able to go all at once.
  if objection(best.measurements, task) is not none { best = relax(cleared, task, :baseline) }
  corrections.offer(cleared, best, task)
}
