// The rules about `run`, `tune` and `check`, stated of the functions that a user calls.
import ./closeenough { Chip, ErrorLimit, Level, Program, Sample, check, run, tune }
import ./src/instruction { differ_only_in_settings, exact_version, is_relaxation_of }
import ./src/processor
import ./src/program { with_zeros }
import ./src/terms

// A run depends on nothing but its arguments, and each unit's bits on nothing but its operands.
pub proof fn run_is_the_processor(program: Program, sample: Sample, max_steps: Size) {
  spec code = program.instructions

  claim if run(program, sample, max_steps) returns ran {
    processor.fault(code, sample, max_steps) is none
      and ran.thumbnail.width == sample.thumbnail_width
      and ran.thumbnail.height == sample.thumbnail_height
      and ran.thumbnail.pixels == processor.thumbnail(code, sample, max_steps)
      and ran.energy == processor.energy(code, sample, max_steps)
      and processor.are_counts(ran.counts, code, processor.after(code, sample, max_steps).path)
  }

  claim if run(program, sample, max_steps) fails fault {
    processor.fault(code, sample, max_steps) == fault
  }
}

// Checks all that `tune` reports, as a user would, by loading its binary and running that on each
// sample. The claim says that none of those calls fails, and that no check ever does.
pub fn report_is_true(
  program: Program,
  samples: [Sample],
  limit: ErrorLimit,
  max_steps: Size,
  chip: Chip,
) -> Bool {
  claim succeeds and result

  tuned = tune(program, samples, limit, max_steps, chip) catch _ { return true }
  loaded = Program.from_binary(tuned.binary)

  // So what's proved below about the tuned program's levels is true of its binary.
  prove loaded.instructions == tuned.program.instructions
  var before = 0, after = 0
  for i, sample in samples {
    invariant before == terms.energy_of(program.instructions, samples[..i], max_steps)
    invariant after == terms.energy_of(loaded.instructions, samples[..i], max_steps)

    exact = run(program.made_exact(), sample, max_steps)
    as_given = run(program, sample, max_steps)
    relaxed = run(loaded, sample, max_steps)
    error = relaxed.thumbnail.difference(exact.thumbnail)
    if tuned.errors[i] != error or not limit.allows(error) or relaxed.energy > as_given.energy {
      return false
    }

    before += as_given.energy
    after += relaxed.energy
  }

  tuned.energy_before == before
    and tuned.energy_after == after
    and tuned.energy_saved() == before - after
}

pub proof fn tune_only_relaxes(
  program: Program,
  samples: [Sample],
  limit: ErrorLimit,
  max_steps: Size,
  chip: Chip,
) {
  spec given = program.instructions

  claim if tune(program, samples, limit, max_steps, chip) returns tuned {
    differ_only_in_settings(tuned.program.instructions, given)
      and if chip.can_run(given) { is_relaxation_of(tuned.program.instructions, given) }
  }

  // A level never passes one that the chip has, on its way to being shallower.
  claim if tune(program, samples, limit, max_steps, chip) returns tuned {
    every at in 0..given.size {
      every level: Level {
        if given[at] is :arithmetic(unit, written, _, _, _)
            and level <= written
            and chip.has(unit, level) {
          tuned.program.instructions[at].level() >= level
        }
      }
    }
  }
}

// No setting is in a binary unless it was given or a sample has been run through it.
pub proof fn tune_leaves_what_is_not_reached(
  program: Program,
  samples: [Sample],
  limit: ErrorLimit,
  max_steps: Size,
  chip: Chip,
) {
  claim if tune(program, samples, limit, max_steps, chip) returns tuned {
    every at, instruction in program.instructions {
      terms.is_reached(tuned.program.instructions, at, samples, max_steps)
        or tuned.program.instructions[at] == chip.drop(instruction)
    }
  }
}

// A program that faults or is over the limit as it's written is refused, whatever its amounts are.
pub proof fn amounts_never_lose_to_zeros(
  program: Program,
  samples: [Sample],
  limit: ErrorLimit,
  max_steps: Size,
  chip: Chip,
) {
  spec code = program.instructions

  require every sample in samples {
    processor.fault(code, sample, max_steps) is none
      and limit.allows(terms.error_of(code, code, sample, max_steps))
  }

  claim if tune(with_zeros(program), samples, limit, max_steps, chip) returns rival {
    if tune(program, samples, limit, max_steps, chip) returns tuned {
      if terms.is_no_dearer(rival.program.instructions, code, samples, max_steps) {
        tuned.energy_after <= rival.energy_after
      }
    }
  }

  claim if tune(with_zeros(program), samples, limit, max_steps, chip) returns rival {
    if tune(program, samples, limit, max_steps, chip) fails _ {
      not terms.is_no_dearer(rival.program.instructions, code, samples, max_steps)
    }
  }

  prove terms.starts_within(code, samples, limit, max_steps)
}

pub proof fn tune_only_uses_listed_levels(
  program: Program,
  samples: [Sample],
  limit: ErrorLimit,
  max_steps: Size,
  adder_levels: [Level],
  multiplier_levels: [Level],
) {
  spec chip = Chip(adder_levels, multiplier_levels)

  claim if tune(program, samples, limit, max_steps, chip) returns tuned {
    every instruction in tuned.program.instructions {
      match instruction {
        :arithmetic(:add | :subtract, level, _, _, _) => level == 0 or adder_levels.has(level)
        :arithmetic(:multiply, level, _, _, _) => level == 0 or multiplier_levels.has(level)
        else => true
      }
    }
  }
}

// A Chip is all that `tune` is told of the lists, and `Chip()` is its default.
pub proof fn listing_every_level_is_listing_none(
  adder_levels: [Level],
  multiplier_levels: [Level],
) {
  require every level: Level { adder_levels.has(level) and multiplier_levels.has(level) }

  claim Chip(adder_levels, multiplier_levels) == Chip()
}

pub proof fn tune_only_fails_with_cause(
  program: Program,
  samples: [Sample],
  limit: ErrorLimit,
  max_steps: Size,
  chip: Chip,
) {
  spec code = program.instructions
  spec dropped = chip.dropped(code)

  claim if tune(program, samples, limit, max_steps, chip) fails error {
    match error {
      :no_samples => samples.is_empty()
      :faulted(i, fault) => terms.faults_on(code, samples, i, max_steps, fault)
      :faulted_when_exact(i, fault) =>
        terms.only_exact_faults_on(code, samples, i, max_steps, fault)
      :already_over_limit(i) => 0 <= i < samples.size
        and not limit.allows(terms.error_of(code, code, samples[i], max_steps))
      :faulted_on_chip(i, fault) =>
        not chip.can_run(code) and terms.faults_on(dropped, samples, i, max_steps, fault)
      :over_limit_on_chip(i) => not chip.can_run(code)
        and 0 <= i < samples.size
        and not limit.allows(terms.error_of(dropped, code, samples[i], max_steps))
      :dearer_on_chip(i) => not chip.can_run(code)
        and 0 <= i < samples.size
        and processor.energy(dropped, samples[i], max_steps)
          > processor.energy(code, samples[i], max_steps)
    }
  }
}

pub proof fn check_is_the_processor(
  program: Program,
  samples: [Sample],
  limit: ErrorLimit,
  max_steps: Size,
) {
  spec code = program.instructions

  claim if check(program, samples, limit, max_steps) returns checked {
    0 < checked.size == samples.size and every i, sample in samples {
      processor.fault(code, sample, max_steps) is none
        and processor.fault(exact_version(code), sample, max_steps) is none
        and checked[i].error == terms.error_of(code, code, sample, max_steps)
        and checked[i].energy == processor.energy(code, sample, max_steps)
        and checked[i].exact_energy == processor.energy(exact_version(code), sample, max_steps)
        and checked[i].is_within_limit == limit.allows(checked[i].error)
    }
  }

  claim if check(program, samples, limit, max_steps) fails error {
    match error {
      :no_samples => samples.is_empty()
      :faulted(i, fault) => terms.faults_on(code, samples, i, max_steps, fault)
      :faulted_when_exact(i, fault) =>
        terms.only_exact_faults_on(code, samples, i, max_steps, fault)
      else => false
    }
  }
}
