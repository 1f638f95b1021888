// Relaxes a program's instructions one at a time, without choosing any amounts.

import ./candidate {
  changes_only_reached, is_measured_relaxation, is_unchanged_or_within_bounds, is_within_bounds,
  saves_within_bounds,
}
import ./chip { Chip }
import ./instruction { Instruction, Setting, is_relaxation_of }
import ./measurement { Measured, Measurement, are_measurements, spent, total_energy }
import ./picture { ErrorLimit }
import ./processor
import ./program { Program }
import ./runs
import ./task { Task }
import ./trial { Trial }

// What a change mustn't raise any sample's cost above. That's either what it costs just before the
// change, or what it did with the program as it was given, which lets it give back some savings.
pub type Ceiling = current | baseline

fn Ceiling.of(self, now: [Measurement], task: Task) -> [Measurement] {
  if self == :current { now } else { task.baseline }
}

// Relaxes instructions until no one of them can go deeper, and no one correction can go back to 0.
//
// Taking each as deep as it can go would spend the whole limit on the first few. So each relaxation
// is rated by its worth, which is the energy that it saves for the error that it adds. Each round
// only keeps those that are worth at least half as much as the best one that's known.
pub fn relax(start: Measured, task: Task, ceiling: Ceiling) -> Measured {
  proved require is_measured_relaxation(start, task)

  claim is_measured_relaxation(result, task)
    and changes_only_reached(result.program, task)
    and is_unchanged_or_within_bounds(result.measurements, start.measurements, task)
  claim spent(result.measurements) <= spent(start.measurements)

  Task { dropped, samples, ideals, limit, max_steps, chip, .. } = task
  var relaxed = copy start.program, now = copy start.measurements
  loop {
    invariant is_relaxation_of(relaxed.instructions, dropped.instructions)

    // `now` is always what `relaxed` really gives, so testing a trial tests the program that's
    // kept.
    invariant are_measurements(now, relaxed.instructions, samples, ideals, max_steps)

    // Every change on the way leaves it within the limit, and not just the last.
    invariant is_unchanged_or_within_bounds(now, start.measurements, task)

    energy = total_energy(now)

    // Each instruction's best worth when it was last tried, or 0 if it had nothing to offer. The
    // first round keeps nothing, and only fills these in.
    var worths = List.filled(relaxed.instructions.size, F64.infinity())
    while worths.max() is some(best) and best > 0.0 {
      bar = best / 2.0
      for at, edit worth in worths {
        if worth < bar { continue }
        worth = 0.0
        if not relaxed.can_relax(at) { continue }

        settings = cheaper_settings(relaxed.instructions[at], chip)
        trials = trial.try_settings(relaxed, at, settings, ceiling.of(now, task), task)
        spec tried = relaxed.instructions
        while best_offer(trials, now, ceiling.of(now, task), limit) is some(offer) {
          invariant is_relaxation_of(relaxed.instructions, tried)
          invariant chip.can_run(relaxed.instructions)
          invariant 0 <= at < tried.size == relaxed.instructions.size
            and relaxed.instructions == trial.with_setting(tried, at, Setting {
              level: relaxed.instructions[at].level(),
              amount: relaxed.instructions[at].amount(),
            })

          if offer.worth < bar {
            worth = offer.worth
            break
          }

          relaxed.adjust(at, offer.trial.setting)
          prove relaxed.instructions == trial.with_setting(tried, at, offer.trial.setting)
          now = offer.trial.measurements
        }
      }
    }

    // Errors can cancel, so one relaxation may have made room for another that was turned down.
    if total_energy(now) != energy { continue }

    // So may putting an instruction back, for a relaxation that would steer a sample to it again.
    restored = with_unreached_put_back(relaxed, now, task)
    if restored == relaxed { return Measured { program: restored, measurements: now } }
    relaxed = restored
  }
}

// Returns each deeper level that the chip has for some arithmetic, or the amount of 0 for a
// correction that has another.
pub fn cheaper_settings(instruction: Instruction, chip: Chip) -> List<Setting> {
  claim every setting in result {
    setting.level >= instruction.level() and chip.can_execute(instruction.with_setting(setting))
  }

  if instruction is :arithmetic(unit, level, _, _, _) {
    return chip.deeper_levels(unit, level).map(deeper => Setting { level: deeper })
  }

  if instruction.amount() == 0 { [] } else { [Setting { amount: 0 }] }
}

data Offer { trial: Trial, worth: F64 }

// Returns the trial that's worth most, of those that may be kept.
fn best_offer(
  trials: [Trial],
  now: [Measurement],
  ceiling: [Measurement],
  limit: ErrorLimit,
) -> Offer? {
  claim if result is some(offer) {
    trials.has(offer.trial)
      and is_within_bounds(offer.trial.measurements, now, ceiling, limit)
      and spent(offer.trial.measurements) < spent(now)
  }

  var best: Offer? = none
  for each in trials {
    if not saves_within_bounds(each.measurements, now, ceiling, limit) { continue }
    saved = total_energy(now) - total_energy(each.measurements)
    worth = trial.worth(saved, now, each.measurements)
    if worth > (best?.worth else 0.0) { best = Offer { trial: each, worth } }
  }

  best
}

// Puts each instruction that no sample reaches back as it was given, apart from a drop. The search
// may have changed it before it steered the samples away. That no longer saves anything, and
// nothing says what it would do to a picture that did get there.
fn with_unreached_put_back(program: Program, now: [Measurement], task: Task) -> Program {
  spec code = program.instructions

  proved require is_measured_relaxation(Measured { program, measurements: now }, task)

  claim is_measured_relaxation(Measured { program: result, measurements: now }, task)
    and changes_only_reached(result, task)

  counts = runs.total_counts(program, task.samples, task.max_steps)
  var restored = copy program
  for at, dropped in task.dropped.instructions {
    invariant restored.instructions.size == code.size and every i in 0..code.size {
      restored.instructions[i]
        == if i < at and counts[i] <= 0 { task.dropped.instructions[i] } else { code[i] }
    }

    if counts[at] == 0 and program.instructions[at] != dropped {
      restored.adjust(at, dropped.setting())
    }
  }

  prove every sample in task.samples {
    identical(
      processor.after(restored.instructions, sample, task.max_steps),
      processor.after(code, sample, task.max_steps),
    )
  } by {
    processor.only_the_path_matters(code, restored.instructions, sample, task.max_steps)
  }

  restored
}
