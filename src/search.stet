// Looks for the energy that a program can save, by relaxing its instructions one at a time and
// choosing the amounts of its corrections.

import ./chip { Chip }
import ./explore
import ./instruction { Instruction, Setting, exact_version, is_relaxation_of }
import ./measurement {
  Measured, Measurement, are_measurements, is_no_worse, is_within, may_follow, may_keep, spent,
  total_energy,
}
import ./picture { ErrorLimit, Sample }
import ./processor
import ./program { Program, with_zeros }
import ./results { TuneError, Tuned }
import ./runs
import ./task { Task, is_prepared }
import ./terms {
  energy_of, error_of, faults_on, is_no_dearer, keeps_unreached, only_exact_faults_on,
  starts_within,
}
import ./trial { Trial }

pub fn tune(
  program: Program,
  samples: [Sample],
  limit: ErrorLimit,
  max_steps: Size,
  chip: Chip = Chip(),
) -> Tuned fails TuneError {
  spec given = program.instructions

  claim if succeeds {
    is_relaxation_of(result.program.instructions, chip.dropped(given))
  }

  claim if succeeds {
    keeps_unreached(result.program.instructions, chip.dropped(given), samples, max_steps)
  }

  claim if succeeds { chip.can_run(result.program.instructions) }
  claim if succeeds { result.binary == result.program.binary() }
  claim if succeeds {
    result.errors.size == samples.size and result.errors.all(error => limit.allows(error))
  }

  claim if succeeds { result.energy_after <= result.energy_before }

  // What's reported is what the processor gives, and no sample costs more than it did.
  claim if succeeds {
    every i, sample in samples {
      processor.fault(result.program.instructions, sample, max_steps) is none
        and result.errors[i] == error_of(result.program.instructions, given, sample, max_steps)
        and processor.energy(result.program.instructions, sample, max_steps)
          <= processor.energy(given, sample, max_steps)
    }
  }

  claim if succeeds {
    result.energy_before == energy_of(given, samples, max_steps)
      and result.energy_after == energy_of(result.program.instructions, samples, max_steps)
  }

  // It fails if a run faults, and only for a reason that's true.
  claim if succeeds {
    every sample in samples {
      processor.fault(given, sample, max_steps) is none
        and processor.fault(exact_version(given), sample, max_steps) is none
    }
  }

  claim if fails :no_samples { samples.is_empty() }
  claim if fails :faulted(i, fault) { faults_on(given, samples, i, max_steps, fault) }

  claim if fails :faulted_when_exact(i, fault) {
    only_exact_faults_on(given, samples, i, max_steps, fault)
  }

  claim if fails :already_over_limit(i) {
    0 <= i < samples.size and not limit.allows(error_of(given, given, samples[i], max_steps))
  }

  claim if fails :faulted_on_chip(i, fault) {
    not chip.can_run(given) and faults_on(chip.dropped(given), samples, i, max_steps, fault)
  }

  claim if fails :over_limit_on_chip(i) {
    not chip.can_run(given)
      and 0 <= i < samples.size
      and not limit.allows(error_of(chip.dropped(given), given, samples[i], max_steps))
  }

  claim if fails :dearer_on_chip(i) {
    not chip.can_run(given)
      and 0 <= i < samples.size
      and processor.energy(chip.dropped(given), samples[i], max_steps)
        > processor.energy(given, samples[i], max_steps)
  }

  // With no amounts there's just the one search. With some, it does as well as that of the zeros.
  claim if succeeds and with_zeros(program) == program {
    search_alone(program, samples, limit, max_steps, chip) returns found
      and result.program == found.program
  }

  claim if with_zeros(program) != program and starts_within(given, samples, limit, max_steps) {
    if search_alone(with_zeros(program), samples, limit, max_steps, chip) returns rival {
      if is_no_dearer(rival.program.instructions, given, samples, max_steps) {
        succeeds
          and result.energy_after <= energy_of(rival.program.instructions, samples, max_steps)
      }
    }
  }

  spec zeros = with_zeros(program)
  prove exact_version(zeros.instructions) == exact_version(given)
  task = Task(program, samples, limit, max_steps, chip)
  report(search_with_zeros_too(task), task)
}

// What's reported comes from running the result afresh, and not from the search's own records.
fn report(found: Measured, task: Task) -> Tuned {
  spec code = found.program.instructions
  spec given = task.program.instructions

  proved require is_prepared(task) and is_result(found, task)

  claim result.program == found.program and result.binary == found.program.binary()
  claim result.errors.size == task.samples.size
    and result.errors.all(error => task.limit.allows(error))
  claim spent(found.measurements) == result.energy_after <= result.energy_before
  claim result.energy_before == energy_of(given, task.samples, task.max_steps)
  claim result.energy_after == energy_of(code, task.samples, task.max_steps)
  claim is_no_dearer(code, given, task.samples, task.max_steps)
  claim every i, sample in task.samples {
    processor.fault(code, sample, task.max_steps) is none
      and result.errors[i] == error_of(code, given, sample, task.max_steps)
  }

  after = runs.measure_all(found.program, task.samples, task.ideals, task.max_steps) catch _ {
    panic("the search kept a fault")
  }

  prove every i in 0..after.size { after[i].energy == found.measurements[i].energy }
  if not is_within(after, task.limit) or total_energy(after) > total_energy(task.given) {
    panic("the search kept a relaxation that it shouldn't have")
  }

  Tuned {
    binary: found.program.binary(),
    program: found.program,
    errors: after.map(each => each.error),
    energy_before: total_energy(task.given),
    energy_after: total_energy(after),
  }
}

fn measured_on_chip(task: Task) -> Measured fails TuneError {
  spec code = task.dropped.instructions

  proved require is_prepared(task)

  claim if succeeds {
    result.program.instructions == code and is_sound(result, task)
  }

  claim if task.chip.can_run(task.program.instructions) {
    succeeds and result.measurements == task.given
  }

  claim if fails {
    fails :faulted_on_chip(i, fault) and faults_on(code, task.samples, i, task.max_steps, fault)
  }

  if task.dropped.instructions == task.program.instructions {
    return Measured { program: task.dropped, measurements: task.given }
  }

  measurements = runs.measure_all(
    task.dropped, task.samples, task.ideals, task.max_steps,
  ) catch :faulted(i, fault) {
    fail TuneError.faulted_on_chip(i, fault)
  }

  Measured { program: task.dropped, measurements }
}

// Amounts can hold a search back, or make it fail. So a program that has any is also tuned with
// every amount at 0, and that result is taken if it's cheaper.
fn search_with_zeros_too(task: Task) -> Measured fails TuneError {
  proved require is_prepared(task)

  claim if succeeds { is_result(result, task) }
  claim if fails error { follows_drop(error, task) }
  claim if succeeds and from_zeros(task) is none { search(task) returns own and result == own }
  claim if from_zeros(task) is some(other) {
    succeeds and spent(result.measurements) <= spent(other.measurements)
  }

  rival = from_zeros(task)
  own = search(task) catch error { return rival else fail error }
  if rival is some(other) and total_energy(other.measurements) < total_energy(own.measurements) {
    other
  } else {
    own
  }
}

// Returns none if the program has no amounts, or if the zeros give nothing that can be its result.
pub fn from_zeros(task: Task) -> Measured? {
  proved require is_prepared(task)

  claim if result is some(found) { is_result(found, task) }
  claim if with_zeros(task.program) == task.program { result is none }
  claim if search_alone(
    with_zeros(task.program),
    task.samples,
    task.limit,
    task.max_steps,
    task.chip,
  ) returns rival {
    if with_zeros(task.program) != task.program
        and is_no_dearer(
          rival.program.instructions, task.program.instructions, task.samples, task.max_steps,
        ) {
      result is some(found)
        and spent(found.measurements)
          <= energy_of(rival.program.instructions, task.samples, task.max_steps)
    }
  }

  zeros = with_zeros(task.program)
  if zeros == task.program { return none }
  found = search_alone(zeros, task.samples, task.limit, task.max_steps, task.chip) catch _ {
    return none
  }

  prove exact_version(zeros.instructions) == exact_version(task.program.instructions)
  prove is_sound(found, task)
  prove every i, sample in task.samples {
    task.given[i].energy == processor.energy(task.program.instructions, sample, task.max_steps)
  }

  if objection(found.measurements, task) is not none { return none }

  // The program may cost more than the zeros do, which leaves more room. This also gives an amount
  // back to each correction that no sample reaches.
  relax(found, task, :as_given)
}

// Does what `tune` would if it never tried the zeros.
pub fn search_alone(
  program: Program,
  samples: [Sample],
  limit: ErrorLimit,
  max_steps: Size,
  chip: Chip,
) -> Measured fails TuneError {
  spec code = program.instructions

  claim if succeeds {
    is_relaxation_of(result.program.instructions, chip.dropped(code))
      and chip.can_run(result.program.instructions)
      and 0 < result.measurements.size == samples.size
      and every i, sample in samples {
        processor.fault(exact_version(code), sample, max_steps) is none
          and processor.fault(result.program.instructions, sample, max_steps) is none
          and result.measurements[i].error
            == error_of(result.program.instructions, code, sample, max_steps)
          and result.measurements[i].energy
            == processor.energy(result.program.instructions, sample, max_steps)
          and limit.allows(result.measurements[i].error)
      }
  }

  search(Task(program, samples, limit, max_steps, chip))
}

// Searches from the program as it is after its drops.
fn search(task: Task) -> Measured fails TuneError {
  proved require is_prepared(task)

  claim if succeeds { is_result(result, task) }
  claim if fails error { follows_drop(error, task) }

  first = measured_on_chip(task)
  plain = relax(first, task, :as_now)
  var found = cheapest(first, plain, task)

  // It's `plain` that decides, and not `found`, since a program with moves for its corrections
  // would take this step, and mustn't end cheaper for it.
  if objection(plain.measurements, task) is not none and way_back(first, task) is some(stepped) {
    other = cheapest(stepped, relax(stepped, task, :as_now), task)
    if is_better(other, found, task) { found = other }
  }

  if objection(found.measurements, task) is some(error) { fail error }
  found
}

// Returns the cheapest change of one instruction that makes up for the drops by itself. `relax` can
// miss it, since it may cost more than a program that the drops have broken, or be a poor bargain.
fn way_back(first: Measured, task: Task) -> Measured? {
  proved require is_sound(first, task)

  claim if result is some(stepped) {
    is_sound(stepped, task) and is_no_worse(stepped.measurements, task.given, task.limit)
  }

  var best: Measured? = none
  for at, instruction in first.program.instructions {
    if not first.program.can_relax(at) { continue }
    settings = cheaper_settings(instruction, task.chip)
    for each in trial.try_settings(first.program, at, settings, task.given, task) {
      if objection(each.measurements, task) is not none { continue }
      if best is some(held) and total_energy(held.measurements) <= total_energy(each.measurements) {
        continue
      }

      var program = copy first.program
      program.adjust(at, each.setting)
      prove program.instructions == trial.with_setting(first.program.instructions, at, each.setting)
      best = Measured { program, measurements: each.measurements }
    }
  }

  best
}

// Says why a program can't be the result, if the search hasn't made up for the levels that dropped.
fn objection(measurements: [Measurement], task: Task) -> TuneError? {
  proved require measurements.size == task.given.size

  claim (result is none) == is_no_worse(measurements, task.given, task.limit)
  claim if result is some(error) {
    match error {
      :over_limit_on_chip(i) =>
        0 <= i < task.given.size and not task.limit.allows(measurements[i].error)
      :dearer_on_chip(i) =>
        0 <= i < task.given.size and measurements[i].energy > task.given[i].energy
      else => false
    }
  }

  if measurements.find_where(each => not task.limit.allows(each.error)) is some(i) {
    return :over_limit_on_chip(i)
  }

  for i, each in measurements {
    if each.energy > task.given[i].energy { return :dearer_on_chip(i) }
  }

  none
}

// A program that can be the result is better than one that can't, whatever they cost.
fn is_better(a: Measured, b: Measured, task: Task) -> Bool {
  proved require is_sound(a, task) and is_sound(b, task)

  claim if result and is_no_worse(b.measurements, task.given, task.limit) {
    is_no_worse(a.measurements, task.given, task.limit)
      and spent(a.measurements) < spent(b.measurements)
  }

  (is_a_fit, is_b_fit) =
    (objection(a.measurements, task) is none, objection(b.measurements, task) is none)
  if is_a_fit != is_b_fit { return is_a_fit }
  total_energy(a.measurements) < total_energy(b.measurements)
}

// `plain` is where a search from `first` ends without choosing any amounts. This searches again
// with each correction. A correction is only used if the search ends cheaper with it, so offering
// one never loses.
fn cheapest(first: Measured, plain: Measured, task: Task) -> Measured {
  proved require is_sound(first, task) and is_tidy(plain, task)
  proved require may_come_from(plain.measurements, first.measurements, task)

  spec without_amounts = plain.measurements

  claim is_tidy(result, task) and may_come_from(result.measurements, first.measurements, task)
  claim if is_no_worse(without_amounts, task.given, task.limit) {
    is_no_worse(result.measurements, task.given, task.limit)
      and spent(result.measurements) <= spent(without_amounts)
  }

  program = first.program
  if not program.instructions.any(each => each is :correct(_, _, _)) { return plain }
  var start = copy first, best = relax(plain, task, :as_given)

  counts = runs.total_counts(program, task.samples, task.max_steps)
  var corrections = List<Int>()
  for at, instruction in program.instructions {
    if instruction is :correct(_, _, _) and program.can_relax(at) and counts[at] > 0 {
      corrections.push(at)
    }
  }

  corrections.sort_by(at => counts[at])

  // Amounts that the program can do without would only be a cost to carry along.
  var cleared = copy program
  for at in corrections { cleared.set_amount(at, 0) }

  if cleared != program {
    start = kept(cleared, start, task)

    // Amounts that made up for a level that has dropped may only be able to go all at once.
    if objection(best.measurements, task) is not none { best = relax(start, task, :as_given) }
  }

  // Each correction is offered in turn, the cheapest first, beside those that are in use. Then all
  // are offered at once, for a relaxation that needs several.
  var offered = Set<List<Int>>()
  for turn in 0..=corrections.size {
    // Whatever was proposed, only a program that has been measured and follows the rules is held.
    invariant is_sound(start, task) and is_tidy(best, task)
    invariant may_come_from(start.measurements, first.measurements, task)
    invariant may_come_from(best.measurements, first.measurements, task)
    invariant if is_no_worse(without_amounts, task.given, task.limit) {
      is_no_worse(best.measurements, task.given, task.limit)
        and spent(best.measurements) <= spent(without_amounts)
    }

    group = corrections.filter(at => {
      turn == corrections.size
        or at == corrections[turn]
        or not start.program.instructions[at].is_exact()
    })

    if group.is_empty() or not offered.add(group) { continue }
    proposed = explore.explore(start, group, counts, task)
    if proposed == start.program { continue }
    found = relax(kept(proposed, start, task), task, :as_given)

    // The first search isn't one to go on from, since it may have relaxed the very instructions
    // that an amount has to pass through.
    if is_better(found, best, task) {
      start = found
      best = found
    }
  }

  best
}

// Puts each instruction that no sample reaches back as it was given, apart from a drop. The search
// may have changed it before it steered the samples away. That no longer saves anything, and
// nothing says what it would do to a picture that did get there.
fn with_unreached_put_back(program: Program, now: [Measurement], task: Task) -> Program {
  spec code = program.instructions

  proved require is_sound(Measured { program, measurements: now }, task)

  claim is_tidy(Measured { program: result, measurements: now }, task)

  counts = runs.total_counts(program, task.samples, task.max_steps)
  var restored = copy program
  for at, given in task.dropped.instructions {
    invariant restored.instructions.size == code.size and every i in 0..code.size {
      restored.instructions[i]
        == if i < at and counts[i] <= 0 { task.dropped.instructions[i] } else { code[i] }
    }

    if counts[at] == 0 and program.instructions[at] != given {
      restored.adjust(at, given.setting())
    }
  }

  prove every sample in task.samples {
    identical(
      processor.after(restored.instructions, sample, task.max_steps),
      processor.after(code, sample, task.max_steps),
    )
  } by {
    processor.only_the_path_matters(code, restored.instructions, sample, task.max_steps)
  }

  restored
}

// Measures a program, and returns it if it may be kept in place of `now`. Otherwise returns `now`.
fn kept(proposed: Program, now: Measured, task: Task) -> Measured {
  proved require is_sound(now, task) and task.chip.can_run(proposed.instructions)
  proved require is_relaxation_of(proposed.instructions, task.dropped.instructions)

  claim is_sound(result, task) and may_come_from(result.measurements, now.measurements, task)
  claim result.program.instructions == proposed.instructions
    or result.program.instructions == now.program.instructions

  var measurements = List<Measurement>()
  for i, sample in task.samples {
    invariant are_measurements(
      measurements,
      proposed.instructions,
      task.samples[..i],
      task.ideals[..i],
      task.max_steps,
    )

    measured =
      measurement.measure_under(proposed, sample, task.ideals[i], task.given[i], task.max_steps)
    measurements.push(measured else return now)
  }

  if not may_keep(measurements, now.measurements, task.given, task.limit) { return now }
  Measured { program: proposed, measurements }
}

// What no sample may cost more than, after a change. The first search holds each to what it costs
// now, and that's the only search for a program with no correction.
type Ceiling = as_now | as_given

fn Ceiling.of(self, now: [Measurement], given: [Measurement]) -> [Measurement] {
  if self == :as_now { now } else { given }
}

// Relaxes instructions until no one of them can go deeper, and no one correction can go back to 0.
//
// Taking each as deep as it can go would spend the whole limit on the first few. So each relaxation
// is rated by its worth, which is the energy that it saves for the error that it adds. Each round
// only keeps those that are worth at least half as much as the best one that's known.
fn relax(start: Measured, task: Task, rule: Ceiling) -> Measured {
  proved require is_sound(start, task)

  claim is_tidy(result, task) and may_come_from(result.measurements, start.measurements, task)
  claim spent(result.measurements) <= spent(start.measurements)

  Task { dropped, samples, ideals, given, limit, max_steps, chip, .. } = task
  var relaxed = copy start.program, now = copy start.measurements
  loop {
    invariant is_relaxation_of(relaxed.instructions, dropped.instructions)

    // `now` is always what `relaxed` really gives, so testing a trial tests the program that's
    // kept.
    invariant are_measurements(now, relaxed.instructions, samples, ideals, max_steps)

    // Every change on the way leaves it within the limit, and not just the last.
    invariant may_come_from(now, start.measurements, task)

    energy = total_energy(now)

    // Each instruction's best worth when it was last tried, or 0 if it had nothing to offer. The
    // first round keeps nothing, and only fills these in.
    var worths = List.filled(relaxed.instructions.size, F64.infinity())
    while worths.max() is some(best) and best > 0.0 {
      bar = best / 2.0
      for at, edit worth in worths {
        if worth < bar { continue }
        worth = 0.0
        if not relaxed.can_relax(at) { continue }

        settings = cheaper_settings(relaxed.instructions[at], chip)
        trials = trial.try_settings(relaxed, at, settings, rule.of(now, given), task)
        spec tried = relaxed.instructions
        while best_offer(trials, now, rule.of(now, given), limit) is some(offer) {
          invariant is_relaxation_of(relaxed.instructions, tried)
          invariant chip.can_run(relaxed.instructions)
          invariant 0 <= at < tried.size == relaxed.instructions.size
            and relaxed.instructions == trial.with_setting(tried, at, Setting {
              level: relaxed.instructions[at].level(),
              amount: relaxed.instructions[at].amount(),
            })

          if offer.worth < bar {
            worth = offer.worth
            break
          }

          relaxed.adjust(at, offer.trial.setting)
          prove relaxed.instructions == trial.with_setting(tried, at, offer.trial.setting)
          now = offer.trial.measurements
        }
      }
    }

    // Errors can cancel, so one relaxation may have made room for another that was turned down.
    if total_energy(now) != energy { continue }

    // So may putting an instruction back, for a relaxation that would steer a sample to it again.
    restored = with_unreached_put_back(relaxed, now, task)
    if restored == relaxed { return Measured { program: restored, measurements: now } }
    relaxed = restored
  }
}

// Returns each deeper level that the chip has for some arithmetic, or the amount of 0 for a
// correction that has another.
fn cheaper_settings(instruction: Instruction, chip: Chip) -> List<Setting> {
  claim every setting in result {
    setting.level >= instruction.level() and chip.can_execute(instruction.with_setting(setting))
  }

  if instruction is :arithmetic(unit, level, _, _, _) {
    return chip.deeper_levels(unit, level).map(deeper => Setting { level: deeper })
  }

  if instruction.amount() == 0 { [] } else { [Setting { amount: 0 }] }
}

data Offer { trial: Trial, worth: F64 }

// Returns the trial that's worth most, of those that may be kept.
fn best_offer(
  trials: [Trial],
  now: [Measurement],
  ceiling: [Measurement],
  limit: ErrorLimit,
) -> Offer? {
  claim if result is some(offer) {
    trials.has(offer.trial)
      and may_follow(offer.trial.measurements, now, ceiling, limit)
      and spent(offer.trial.measurements) < spent(now)
  }

  var best: Offer? = none
  for each in trials {
    if not may_keep(each.measurements, now, ceiling, limit) { continue }
    saved = total_energy(now) - total_energy(each.measurements)
    worth = trial.worth(saved, now, each.measurements)
    if worth > (best?.worth else 0.0) { best = Offer { trial: each, worth } }
  }

  best
}

// Whether a level had to drop, and the error is true of the program just after the drops.
spec fn follows_drop(error: TuneError, task: Task) -> Bool {
  (code, dropped) = (task.program.instructions, task.dropped.instructions)
  not task.chip.can_run(code) and match error {
    :faulted_on_chip(i, fault) => faults_on(dropped, task.samples, i, task.max_steps, fault)
    :over_limit_on_chip(i) => 0 <= i < task.samples.size
      and not task.limit.allows(error_of(dropped, code, task.samples[i], task.max_steps))
    :dearer_on_chip(i) => 0 <= i < task.samples.size
      and processor.energy(dropped, task.samples[i], task.max_steps)
        > processor.energy(code, task.samples[i], task.max_steps)
    else => false
  }
}

// Whether a program really gives its measurements, is a relaxation of the one that was given once
// its levels had dropped, and can run on the chip.
spec fn is_sound(measured: Measured, task: Task) -> Bool {
  task.given.size == task.samples.size
    and are_measurements(
      measured.measurements, measured.program.instructions, task.samples, task.ideals,
      task.max_steps,
    )
    and is_relaxation_of(measured.program.instructions, task.dropped.instructions)
    and task.chip.can_run(task.dropped.instructions)
    and task.chip.can_run(measured.program.instructions)
}

// The same, and it's only changed where a sample reaches it.
spec fn is_tidy(measured: Measured, task: Task) -> Bool {
  is_sound(measured, task)
    and keeps_unreached(
      measured.program.instructions, task.dropped.instructions, task.samples, task.max_steps,
    )
}

// The same, and `tune` may return it.
spec fn is_result(measured: Measured, task: Task) -> Bool {
  is_tidy(measured, task) and is_no_worse(measured.measurements, task.given, task.limit)
}

// Whether nothing has changed since `start`, or else the changes have followed the rules. If no
// level has dropped, every sample is within the limit either way, and costs no more than it was
// given.
spec fn may_come_from(now: [Measurement], start: [Measurement], task: Task) -> Bool {
  now == start or may_follow(now, start, task.given, task.limit)
}
