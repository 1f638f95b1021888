// Tunes a program and reports the result. src/search.stet says what's tried, and in what order.

import ./candidate { may_be_returned }
import ./chip { Chip }
import ./instruction { exact_version, is_relaxation_of }
import ./measurement { Measured, is_within_limit, spent, total_energy }
import ./picture { ErrorLimit, Sample }
import ./processor
import ./program { Program, with_zeros }
import ./results { TuneError, Tuned }
import ./runs
import ./search
import ./task { Task, is_prepared }
import ./terms {
  energy_of, error_of, follows_drop, is_no_dearer, is_true_refusal, keeps_unreached, starts_within,
}

pub fn tune(
  program: Program,
  samples: [Sample],
  limit: ErrorLimit,
  max_steps: Size,
  chip: Chip,
) -> Tuned fails TuneError {
  spec given = program.instructions

  claim if succeeds {
    is_relaxation_of(result.program.instructions, chip.dropped(given))
  }

  claim if succeeds {
    keeps_unreached(result.program.instructions, chip.dropped(given), samples, max_steps)
  }

  claim if succeeds { chip.can_run(result.program.instructions) }
  claim if succeeds { result.binary == result.program.binary() }
  claim if succeeds {
    result.errors.size == samples.size and result.errors.all(error => limit.allows(error))
  }

  claim if succeeds { result.energy_after <= result.energy_before }

  // What's reported is what the processor gives, and no sample costs more than it did.
  claim if succeeds {
    every i, sample in samples {
      processor.fault(result.program.instructions, sample, max_steps) is none
        and result.errors[i] == error_of(result.program.instructions, given, sample, max_steps)
        and processor.energy(result.program.instructions, sample, max_steps)
          <= processor.energy(given, sample, max_steps)
    }
  }

  claim if succeeds {
    result.energy_before == energy_of(given, samples, max_steps)
      and result.energy_after == energy_of(result.program.instructions, samples, max_steps)
  }

  // It fails if a run faults, and only for a reason that's true.
  claim if succeeds {
    every sample in samples {
      processor.fault(given, sample, max_steps) is none
        and processor.fault(exact_version(given), sample, max_steps) is none
    }
  }

  claim if fails error {
    is_true_refusal(error, given, samples, limit, max_steps)
      or follows_drop(error, given, samples, limit, max_steps, chip)
  }

  // With no amounts there's just the one search. With some, it does as well as that of the zeros.
  claim if succeeds and with_zeros(program) == program {
    Task(program, samples, limit, max_steps, chip) returns own
      and search.from_own_amounts(own) returns found
      and result.program == found.program
  }

  claim if with_zeros(program) != program and starts_within(given, samples, limit, max_steps) {
    if Task(with_zeros(program), samples, limit, max_steps, chip) returns zeroed {
      if search.from_own_amounts(zeroed) returns rival {
        if is_no_dearer(rival.program.instructions, given, samples, max_steps) {
          succeeds
            and result.energy_after <= energy_of(rival.program.instructions, samples, max_steps)
        }
      }
    }
  }

  spec zeros = with_zeros(program)
  prove exact_version(zeros.instructions) == exact_version(given)
  task = Task(program, samples, limit, max_steps, chip)
  report(search.best_result(task), task)
}

// What's reported comes from running the result afresh, and not from the search's own records.
fn report(found: Measured, task: Task) -> Tuned {
  spec code = found.program.instructions
  spec given = task.program.instructions

  proved require is_prepared(task) and may_be_returned(found, task)

  claim result.program == found.program and result.binary == found.program.binary()
  claim result.errors.size == task.samples.size
    and result.errors.all(error => task.limit.allows(error))
  claim spent(found.measurements) == result.energy_after <= result.energy_before
  claim result.energy_before == energy_of(given, task.samples, task.max_steps)
  claim result.energy_after == energy_of(code, task.samples, task.max_steps)
  claim is_no_dearer(code, given, task.samples, task.max_steps)
  claim every i, sample in task.samples {
    processor.fault(code, sample, task.max_steps) is none
      and result.errors[i] == error_of(code, given, sample, task.max_steps)
  }

  after = runs.measure_all(found.program, task.samples, task.ideals, task.max_steps) catch _ {
    panic("the search kept a fault")
  }

  prove every i in 0..after.size { after[i].energy == found.measurements[i].energy }
  if not is_within_limit(after, task.limit) or total_energy(after) > total_energy(task.baseline) {
    panic("the search kept a relaxation that it shouldn't have")
  }

  Tuned {
    binary: found.program.binary(),
    program: found.program,
    errors: after.map(each => each.error),
    energy_before: total_energy(task.baseline),
    energy_after: total_energy(after),
  }
}
