// The terms in which the rules of `tune` and `check` are stated. They rest on the processor's
// definition, and on nothing in the search. `given` is always the code that the user gave.

import ./chip { Chip }
import ./instruction { Instruction, exact_version }
import ./lanes { Fault }
import ./picture { Difference, ErrorLimit, Sample, difference_of }
import ./processor
import ./results { TuneError }

// How far the thumbnail that some code makes is from that of the given code's exact version.
pub spec fn error_of(
  code: [Instruction],
  given: [Instruction],
  sample: Sample,
  max_steps: Size,
) -> Difference {
  thumbnail = processor.thumbnail(code, sample, max_steps)
  difference_of(
    thumbnail,
    processor.thumbnail(exact_version(given), sample, max_steps),
    thumbnail.size,
  )
}

pub spec fn energy_of(code: [Instruction], samples: [Sample], max_steps: Size) -> Int {
  samples.sum(sample => processor.energy(code, sample, max_steps))
}

pub spec fn starts_within(
  code: [Instruction],
  samples: [Sample],
  limit: ErrorLimit,
  max_steps: Size,
) -> Bool {
  every sample in samples {
    processor.fault(code, sample, max_steps) is none
      and limit.allows(error_of(code, code, sample, max_steps))
  }
}

pub spec fn is_no_dearer(
  code: [Instruction],
  given: [Instruction],
  samples: [Sample],
  max_steps: Size,
) -> Bool {
  every sample in samples {
    processor.energy(code, sample, max_steps) <= processor.energy(given, sample, max_steps)
  }
}

pub spec fn faults_on(
  code: [Instruction],
  samples: [Sample],
  i: Int,
  max_steps: Size,
  fault: Fault,
) -> Bool {
  0 <= i < samples.size and processor.fault(code, samples[i], max_steps) == fault
}

pub spec fn only_exact_faults_on(
  code: [Instruction],
  samples: [Sample],
  i: Int,
  max_steps: Size,
  fault: Fault,
) -> Bool {
  faults_on(exact_version(code), samples, i, max_steps, fault)
    and processor.fault(code, samples[i], max_steps) is none
}

pub spec fn is_reached(code: [Instruction], at: Int, samples: [Sample], max_steps: Size) -> Bool {
  any sample in samples { processor.after(code, sample, max_steps).path.has(at) }
}

// Whether each instruction that no sample reaches in `code` is as it is in `start`.
pub spec fn keeps_unreached(
  code: [Instruction],
  start: [Instruction],
  samples: [Sample],
  max_steps: Size,
) -> Bool {
  code.size == start.size and every at in 0..code.size {
    is_reached(code, at, samples, max_steps) or code[at] == start[at]
  }
}

// Whether the error is a fault that the sample which it names really has, in the version that it
// names.
pub spec fn is_true_fault(
  error: TuneError,
  given: [Instruction],
  samples: [Sample],
  max_steps: Size,
) -> Bool {
  match error {
    :faulted(i, fault) => faults_on(given, samples, i, max_steps, fault)
    :faulted_when_exact(i, fault) => only_exact_faults_on(given, samples, i, max_steps, fault)
    else => false
  }
}

// Whether the error is a true reason to refuse the code as it's written, before any search.
pub spec fn is_true_refusal(
  error: TuneError,
  given: [Instruction],
  samples: [Sample],
  limit: ErrorLimit,
  max_steps: Size,
) -> Bool {
  match error {
    :no_samples => samples.is_empty()
    :already_over_limit(i) =>
      0 <= i < samples.size and not limit.allows(error_of(given, given, samples[i], max_steps))
    else => is_true_fault(error, given, samples, max_steps)
  }
}

// Whether a level had to drop, and the error is true of the code just after the drops.
pub spec fn follows_drop(
  error: TuneError,
  given: [Instruction],
  samples: [Sample],
  limit: ErrorLimit,
  max_steps: Size,
  chip: Chip,
) -> Bool {
  dropped = chip.dropped(given)
  not chip.can_run(given) and match error {
    :faulted_on_chip(i, fault) => faults_on(dropped, samples, i, max_steps, fault)
    :over_limit_on_chip(i) =>
      0 <= i < samples.size and not limit.allows(error_of(dropped, given, samples[i], max_steps))
    :dearer_on_chip(i) => 0 <= i < samples.size
      and processor.energy(dropped, samples[i], max_steps)
        > processor.energy(given, samples[i], max_steps)
    else => false
  }
}
