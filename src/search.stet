// Looks for the energy that a program can save, by relaxing its instructions one at a time and
// choosing the amounts of its corrections.

import ./candidate { is_better, is_result, is_sound, is_tidy, kept, may_come_from, objection }
import ./chip { Chip }
import ./explore
import ./instruction { exact_version, is_relaxation_of }
import ./measurement { Measured, is_no_worse, is_within, spent, total_energy }
import ./picture { ErrorLimit, Sample }
import ./processor
import ./program { Program, with_zeros }
import ./relaxing { cheaper_settings, relax }
import ./results { TuneError, Tuned }
import ./runs
import ./task { Task, is_prepared }
import ./terms {
  energy_of, error_of, faults_on, is_no_dearer, keeps_unreached, only_exact_faults_on,
  starts_within,
}
import ./trial

pub fn tune(
  program: Program,
  samples: [Sample],
  limit: ErrorLimit,
  max_steps: Size,
  chip: Chip = Chip(),
) -> Tuned fails TuneError {
  spec given = program.instructions

  claim if succeeds {
    is_relaxation_of(result.program.instructions, chip.dropped(given))
  }

  claim if succeeds {
    keeps_unreached(result.program.instructions, chip.dropped(given), samples, max_steps)
  }

  claim if succeeds { chip.can_run(result.program.instructions) }
  claim if succeeds { result.binary == result.program.binary() }
  claim if succeeds {
    result.errors.size == samples.size and result.errors.all(error => limit.allows(error))
  }

  claim if succeeds { result.energy_after <= result.energy_before }

  // What's reported is what the processor gives, and no sample costs more than it did.
  claim if succeeds {
    every i, sample in samples {
      processor.fault(result.program.instructions, sample, max_steps) is none
        and result.errors[i] == error_of(result.program.instructions, given, sample, max_steps)
        and processor.energy(result.program.instructions, sample, max_steps)
          <= processor.energy(given, sample, max_steps)
    }
  }

  claim if succeeds {
    result.energy_before == energy_of(given, samples, max_steps)
      and result.energy_after == energy_of(result.program.instructions, samples, max_steps)
  }

  // It fails if a run faults, and only for a reason that's true.
  claim if succeeds {
    every sample in samples {
      processor.fault(given, sample, max_steps) is none
        and processor.fault(exact_version(given), sample, max_steps) is none
    }
  }

  claim if fails :no_samples { samples.is_empty() }
  claim if fails :faulted(i, fault) { faults_on(given, samples, i, max_steps, fault) }

  claim if fails :faulted_when_exact(i, fault) {
    only_exact_faults_on(given, samples, i, max_steps, fault)
  }

  claim if fails :already_over_limit(i) {
    0 <= i < samples.size and not limit.allows(error_of(given, given, samples[i], max_steps))
  }

  claim if fails :faulted_on_chip(i, fault) {
    not chip.can_run(given) and faults_on(chip.dropped(given), samples, i, max_steps, fault)
  }

  claim if fails :over_limit_on_chip(i) {
    not chip.can_run(given)
      and 0 <= i < samples.size
      and not limit.allows(error_of(chip.dropped(given), given, samples[i], max_steps))
  }

  claim if fails :dearer_on_chip(i) {
    not chip.can_run(given)
      and 0 <= i < samples.size
      and processor.energy(chip.dropped(given), samples[i], max_steps)
        > processor.energy(given, samples[i], max_steps)
  }

  // With no amounts there's just the one search. With some, it does as well as that of the zeros.
  claim if succeeds and with_zeros(program) == program {
    search_alone(program, samples, limit, max_steps, chip) returns found
      and result.program == found.program
  }

  claim if with_zeros(program) != program and starts_within(given, samples, limit, max_steps) {
    if search_alone(with_zeros(program), samples, limit, max_steps, chip) returns rival {
      if is_no_dearer(rival.program.instructions, given, samples, max_steps) {
        succeeds
          and result.energy_after <= energy_of(rival.program.instructions, samples, max_steps)
      }
    }
  }

  spec zeros = with_zeros(program)
  prove exact_version(zeros.instructions) == exact_version(given)
  task = Task(program, samples, limit, max_steps, chip)
  report(search_with_zeros_too(task), task)
}

// What's reported comes from running the result afresh, and not from the search's own records.
fn report(found: Measured, task: Task) -> Tuned {
  spec code = found.program.instructions
  spec given = task.program.instructions

  proved require is_prepared(task) and is_result(found, task)

  claim result.program == found.program and result.binary == found.program.binary()
  claim result.errors.size == task.samples.size
    and result.errors.all(error => task.limit.allows(error))
  claim spent(found.measurements) == result.energy_after <= result.energy_before
  claim result.energy_before == energy_of(given, task.samples, task.max_steps)
  claim result.energy_after == energy_of(code, task.samples, task.max_steps)
  claim is_no_dearer(code, given, task.samples, task.max_steps)
  claim every i, sample in task.samples {
    processor.fault(code, sample, task.max_steps) is none
      and result.errors[i] == error_of(code, given, sample, task.max_steps)
  }

  after = runs.measure_all(found.program, task.samples, task.ideals, task.max_steps) catch _ {
    panic("the search kept a fault")
  }

  prove every i in 0..after.size { after[i].energy == found.measurements[i].energy }
  if not is_within(after, task.limit) or total_energy(after) > total_energy(task.given) {
    panic("the search kept a relaxation that it shouldn't have")
  }

  Tuned {
    binary: found.program.binary(),
    program: found.program,
    errors: after.map(each => each.error),
    energy_before: total_energy(task.given),
    energy_after: total_energy(after),
  }
}

fn measured_on_chip(task: Task) -> Measured fails TuneError {
  spec code = task.dropped.instructions

  proved require is_prepared(task)

  claim if succeeds {
    result.program.instructions == code and is_sound(result, task)
  }

  claim if task.chip.can_run(task.program.instructions) {
    succeeds and result.measurements == task.given
  }

  claim if fails {
    fails :faulted_on_chip(i, fault) and faults_on(code, task.samples, i, task.max_steps, fault)
  }

  if task.dropped.instructions == task.program.instructions {
    return Measured { program: task.dropped, measurements: task.given }
  }

  measurements = runs.measure_all(
    task.dropped, task.samples, task.ideals, task.max_steps,
  ) catch :faulted(i, fault) {
    fail TuneError.faulted_on_chip(i, fault)
  }

  Measured { program: task.dropped, measurements }
}

// Amounts can hold a search back, or make it fail. So a program that has any is also tuned with
// every amount at 0, and that result is taken if it's cheaper.
fn search_with_zeros_too(task: Task) -> Measured fails TuneError {
  proved require is_prepared(task)

  claim if succeeds { is_result(result, task) }
  claim if fails error { follows_drop(error, task) }
  claim if succeeds and from_zeros(task) is none { search(task) returns own and result == own }
  claim if from_zeros(task) is some(other) {
    succeeds and spent(result.measurements) <= spent(other.measurements)
  }

  rival = from_zeros(task)
  own = search(task) catch error { return rival else fail error }
  if rival is some(other) and total_energy(other.measurements) < total_energy(own.measurements) {
    other
  } else {
    own
  }
}

// Returns none if the program has no amounts, or if the zeros give nothing that can be its result.
pub fn from_zeros(task: Task) -> Measured? {
  proved require is_prepared(task)

  claim if result is some(found) { is_result(found, task) }
  claim if with_zeros(task.program) == task.program { result is none }
  claim if search_alone(
    with_zeros(task.program),
    task.samples,
    task.limit,
    task.max_steps,
    task.chip,
  ) returns rival {
    if with_zeros(task.program) != task.program
        and is_no_dearer(
          rival.program.instructions, task.program.instructions, task.samples, task.max_steps,
        ) {
      result is some(found)
        and spent(found.measurements)
          <= energy_of(rival.program.instructions, task.samples, task.max_steps)
    }
  }

  zeros = with_zeros(task.program)
  if zeros == task.program { return none }
  found = search_alone(zeros, task.samples, task.limit, task.max_steps, task.chip) catch _ {
    return none
  }

  prove exact_version(zeros.instructions) == exact_version(task.program.instructions)
  prove is_sound(found, task)
  prove every i, sample in task.samples {
    task.given[i].energy == processor.energy(task.program.instructions, sample, task.max_steps)
  }

  if objection(found.measurements, task) is not none { return none }

  // The program may cost more than the zeros do, which leaves more room. This also gives an amount
  // back to each correction that no sample reaches.
  relax(found, task, :as_given)
}

// Does what `tune` would if it never tried the zeros.
pub fn search_alone(
  program: Program,
  samples: [Sample],
  limit: ErrorLimit,
  max_steps: Size,
  chip: Chip,
) -> Measured fails TuneError {
  spec code = program.instructions

  claim if succeeds {
    is_relaxation_of(result.program.instructions, chip.dropped(code))
      and chip.can_run(result.program.instructions)
      and 0 < result.measurements.size == samples.size
      and every i, sample in samples {
        processor.fault(exact_version(code), sample, max_steps) is none
          and processor.fault(result.program.instructions, sample, max_steps) is none
          and result.measurements[i].error
            == error_of(result.program.instructions, code, sample, max_steps)
          and result.measurements[i].energy
            == processor.energy(result.program.instructions, sample, max_steps)
          and limit.allows(result.measurements[i].error)
      }
  }

  search(Task(program, samples, limit, max_steps, chip))
}

// Searches from the program as it is after its drops.
fn search(task: Task) -> Measured fails TuneError {
  proved require is_prepared(task)

  claim if succeeds { is_result(result, task) }
  claim if fails error { follows_drop(error, task) }

  first = measured_on_chip(task)
  plain = relax(first, task, :as_now)
  var found = cheapest(first, plain, task)

  // It's `plain` that decides, and not `found`, since a program with moves for its corrections
  // would take this step, and mustn't end cheaper for it.
  if objection(plain.measurements, task) is not none and way_back(first, task) is some(stepped) {
    other = cheapest(stepped, relax(stepped, task, :as_now), task)
    if is_better(other, found, task) { found = other }
  }

  if objection(found.measurements, task) is some(error) { fail error }
  found
}

// Returns the cheapest change of one instruction that makes up for the drops by itself. `relax` can
// miss it, since it may cost more than a program that the drops have broken, or be a poor bargain.
fn way_back(first: Measured, task: Task) -> Measured? {
  proved require is_sound(first, task)

  claim if result is some(stepped) {
    is_sound(stepped, task) and is_no_worse(stepped.measurements, task.given, task.limit)
  }

  var best: Measured? = none
  for at, instruction in first.program.instructions {
    if not first.program.can_relax(at) { continue }
    settings = cheaper_settings(instruction, task.chip)
    for each in trial.try_settings(first.program, at, settings, task.given, task) {
      if objection(each.measurements, task) is not none { continue }
      if best is some(held) and total_energy(held.measurements) <= total_energy(each.measurements) {
        continue
      }

      var program = copy first.program
      program.adjust(at, each.setting)
      prove program.instructions == trial.with_setting(first.program.instructions, at, each.setting)
      best = Measured { program, measurements: each.measurements }
    }
  }

  best
}

// `plain` is where a search from `first` ends without choosing any amounts. This searches again
// with each correction. A correction is only used if the search ends cheaper with it, so offering
// one never loses.
fn cheapest(first: Measured, plain: Measured, task: Task) -> Measured {
  proved require is_sound(first, task) and is_tidy(plain, task)
  proved require may_come_from(plain.measurements, first.measurements, task)

  spec without_amounts = plain.measurements

  claim is_tidy(result, task) and may_come_from(result.measurements, first.measurements, task)
  claim if is_no_worse(without_amounts, task.given, task.limit) {
    is_no_worse(result.measurements, task.given, task.limit)
      and spent(result.measurements) <= spent(without_amounts)
  }

  program = first.program
  if not program.instructions.any(each => each is :correct(_, _, _)) { return plain }
  var start = copy first, best = relax(plain, task, :as_given)

  counts = runs.total_counts(program, task.samples, task.max_steps)
  var corrections = List<Int>()
  for at, instruction in program.instructions {
    if instruction is :correct(_, _, _) and program.can_relax(at) and counts[at] > 0 {
      corrections.push(at)
    }
  }

  corrections.sort_by(at => counts[at])

  // Amounts that the program can do without would only be a cost to carry along.
  var cleared = copy program
  for at in corrections { cleared.set_amount(at, 0) }

  if cleared != program {
    start = kept(cleared, start, task)

    // Amounts that made up for a level that has dropped may only be able to go all at once.
    if objection(best.measurements, task) is not none { best = relax(start, task, :as_given) }
  }

  // Each correction is offered in turn, the cheapest first, beside those that are in use. Then all
  // are offered at once, for a relaxation that needs several.
  var offered = Set<List<Int>>()
  for turn in 0..=corrections.size {
    // Whatever was proposed, only a program that has been measured and follows the rules is held.
    invariant is_sound(start, task) and is_tidy(best, task)
    invariant may_come_from(start.measurements, first.measurements, task)
    invariant may_come_from(best.measurements, first.measurements, task)
    invariant if is_no_worse(without_amounts, task.given, task.limit) {
      is_no_worse(best.measurements, task.given, task.limit)
        and spent(best.measurements) <= spent(without_amounts)
    }

    group = corrections.filter(at => {
      turn == corrections.size
        or at == corrections[turn]
        or not start.program.instructions[at].is_exact()
    })

    if group.is_empty() or not offered.add(group) { continue }
    proposed = explore.explore(start, group, counts, task)
    if proposed == start.program { continue }
    found = relax(kept(proposed, start, task), task, :as_given)

    // The first search isn't one to go on from, since it may have relaxed the very instructions
    // that an amount has to pass through.
    if is_better(found, best, task) {
      start = found
      best = found
    }
  }

  best
}

// Whether a level had to drop, and the error is true of the program just after the drops.
spec fn follows_drop(error: TuneError, task: Task) -> Bool {
  (code, dropped) = (task.program.instructions, task.dropped.instructions)
  not task.chip.can_run(code) and match error {
    :faulted_on_chip(i, fault) => faults_on(dropped, task.samples, i, task.max_steps, fault)
    :over_limit_on_chip(i) => 0 <= i < task.samples.size
      and not task.limit.allows(error_of(dropped, code, task.samples[i], task.max_steps))
    :dearer_on_chip(i) => 0 <= i < task.samples.size
      and processor.energy(dropped, task.samples[i], task.max_steps)
        > processor.energy(code, task.samples[i], task.max_steps)
    else => false
  }
}
