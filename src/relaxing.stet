// Relaxes a program's instructions one at a time, without choosing any amounts.

import ./candidate {
  changes_only_reached, is_measured_relaxation, is_unchanged_or_within_bounds, is_within_bounds,
  saves_within_bounds,
}
import ./chip { Chip }
import ./instruction { Instruction, Setting, is_relaxation_of }
import ./measurement { Measured, Measurement, spent, total_energy }
import ./picture { ErrorLimit }
import ./processor
import ./rounds
import ./runs
import ./task { Task }
import ./trial { Trial }

// What a change mustn't raise any sample's cost above. That's either what it costs just before the
// change, or what it did with the program as it was given, which lets it give back some savings.
pub type Ceiling = current | baseline

fn Ceiling.of(self, now: [Measurement], task: Task) -> [Measurement] {
  if self == :current { now } else { task.baseline }
}

// Relaxes instructions until no one of them can go deeper, and no one correction can go back to 0.
pub fn relax(start: Measured, task: Task, ceiling: Ceiling) -> Measured {
  proved require is_measured_relaxation(start, task)

  claim is_measured_relaxation(result, task) and changes_only_reached(result.program, task)
  claim is_unchanged_or_within_bounds(result.measurements, start.measurements, task)
  claim spent(result.measurements) <= spent(start.measurements)

  var now = copy start
  loop {
    // `now` always really gives its measurements, so testing a trial tests the program that's kept.
    invariant is_measured_relaxation(now, task)
    invariant is_unchanged_or_within_bounds(now.measurements, start.measurements, task)

    energy = total_energy(now.measurements)
    rounds.by_worth(
      now.program.instructions.size,
      (at, bar) => relax_at(edit now, at, bar, task, ceiling),
    )

    // Errors can cancel, so one relaxation may have made room for another that was turned down.
    if total_energy(now.measurements) != energy { continue }

    // So may putting an instruction back, for a relaxation that would steer a sample to it again.
    restored = with_unreached_put_back(now, task)
    if restored.program == now.program { return restored }
    now = restored
  }
}

// One instruction's turn in `rounds.by_worth`.
fn relax_at(edit now: Measured, at: Int, bar: F64, task: Task, ceiling: Ceiling) -> F64 {
  proved require is_measured_relaxation(now, task)

  claim is_measured_relaxation(now, task)
  claim is_unchanged_or_within_bounds(now.measurements, old now.measurements, task)
  claim spent(now.measurements) <= spent(old now.measurements)

  if not now.program.can_relax(at) { return 0.0 }

  settings = cheaper_settings(now.program.instructions[at], task.chip)
  trials = trial.try_settings(now.program, at, settings, ceiling.of(now.measurements, task), task)
  spec tried = now.program.instructions
  while best_offer(trials, now.measurements, ceiling.of(now.measurements, task), task.limit)
      is some(offer) {
    invariant is_measured_relaxation(now, task)
    invariant 0 <= at < tried.size == now.program.instructions.size
      and now.program.instructions
        == trial.with_setting(tried, at, now.program.instructions[at].setting())

    // Every change on the way leaves it within the limit, and not just the last.
    invariant is_unchanged_or_within_bounds(now.measurements, old now.measurements, task)

    if offer.worth < bar { return offer.worth }
    now.program.adjust(at, offer.trial.setting)
    prove now.program.instructions == trial.with_setting(tried, at, offer.trial.setting)
    now.measurements = offer.trial.measurements
  }

  0.0
}

// Returns each deeper level that the chip has for some arithmetic, or the amount of 0 for a
// correction that has another.
pub fn cheaper_settings(instruction: Instruction, chip: Chip) -> List<Setting> {
  claim every setting in result {
    setting.level >= instruction.level() and chip.can_execute(instruction.with_setting(setting))
  }

  if instruction is :arithmetic(unit, level, _, _, _) {
    return chip.deeper_levels(unit, level).map(deeper => Setting { level: deeper })
  }

  if instruction.amount() == 0 { [] } else { [Setting { amount: 0 }] }
}

data Offer { trial: Trial, worth: F64 }

// Returns the trial that's worth most, of those that may be kept.
fn best_offer(
  trials: [Trial],
  now: [Measurement],
  ceiling: [Measurement],
  limit: ErrorLimit,
) -> Offer? {
  claim if result is some(offer) {
    trials.has(offer.trial)
      and is_within_bounds(offer.trial.measurements, now, ceiling, limit)
      and spent(offer.trial.measurements) < spent(now)
  }

  var best: Offer? = none
  for each in trials {
    if not saves_within_bounds(each.measurements, now, ceiling, limit) { continue }
    saved = total_energy(now) - total_energy(each.measurements)
    worth = rounds.worth(saved, now, each.measurements)
    if worth > (best?.worth else 0.0) { best = Offer { trial: each, worth } }
  }

  best
}

// Puts each instruction that no sample reaches back as it was given, apart from a drop. The search
// may have changed it before it steered the samples away. That no longer saves anything, and
// nothing says what it would do to a picture that did get there.
fn with_unreached_put_back(now: Measured, task: Task) -> Measured {
  spec code = now.program.instructions

  proved require is_measured_relaxation(now, task)

  claim is_measured_relaxation(result, task) and changes_only_reached(result.program, task)
  claim result.measurements == now.measurements

  counts = runs.total_counts(now.program, task.samples, task.max_steps)
  var restored = copy now.program
  for at, dropped in task.dropped.instructions {
    invariant restored.instructions.size == code.size and every i in 0..code.size {
      restored.instructions[i]
        == if i < at and counts[i] <= 0 { task.dropped.instructions[i] } else { code[i] }
    }

    if counts[at] == 0 and now.program.instructions[at] != dropped {
      restored.adjust(at, dropped.setting())
    }
  }

  prove every sample in task.samples {
    identical(
      processor.after(restored.instructions, sample, task.max_steps),
      processor.after(code, sample, task.max_steps),
    )
  } by {
    processor.only_the_path_matters(code, restored.instructions, sample, task.max_steps)
  }

  Measured { program: restored, measurements: now.measurements }
}
