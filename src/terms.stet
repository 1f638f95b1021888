// The terms in which the rules of `tune` and `check` are stated. They rest on the processor's
// definition, and on nothing in the search. `given` is always the code that the user gave.

import ./instruction { Instruction, exact_version }
import ./lanes { Fault }
import ./picture { Difference, ErrorLimit, Sample, difference_of }
import ./processor

// How far the thumbnail that some code makes is from that of the given code's exact version.
pub spec fn error_of(
  code: [Instruction],
  given: [Instruction],
  sample: Sample,
  max_steps: Size,
) -> Difference {
  thumbnail = processor.thumbnail(code, sample, max_steps)
  difference_of(
    thumbnail,
    processor.thumbnail(exact_version(given), sample, max_steps),
    thumbnail.size,
  )
}

pub spec fn energy_of(code: [Instruction], samples: [Sample], max_steps: Size) -> Int {
  samples.sum(sample => processor.energy(code, sample, max_steps))
}

pub spec fn starts_within(
  code: [Instruction],
  samples: [Sample],
  limit: ErrorLimit,
  max_steps: Size,
) -> Bool {
  every sample in samples {
    processor.fault(code, sample, max_steps) is none
      and limit.allows(error_of(code, code, sample, max_steps))
  }
}

pub spec fn is_no_dearer(
  code: [Instruction],
  given: [Instruction],
  samples: [Sample],
  max_steps: Size,
) -> Bool {
  every sample in samples {
    processor.energy(code, sample, max_steps) <= processor.energy(given, sample, max_steps)
  }
}

pub spec fn faults_on(
  code: [Instruction],
  samples: [Sample],
  i: Int,
  max_steps: Size,
  fault: Fault,
) -> Bool {
  0 <= i < samples.size and processor.fault(code, samples[i], max_steps) == fault
}

pub spec fn only_exact_faults_on(
  code: [Instruction],
  samples: [Sample],
  i: Int,
  max_steps: Size,
  fault: Fault,
) -> Bool {
  faults_on(exact_version(code), samples, i, max_steps, fault)
    and processor.fault(code, samples[i], max_steps) is none
}

pub spec fn is_reached(code: [Instruction], at: Int, samples: [Sample], max_steps: Size) -> Bool {
  any sample in samples { processor.after(code, sample, max_steps).path.has(at) }
}

// Whether each instruction that no sample reaches in `code` is as it is in `start`.
pub spec fn keeps_unreached(
  code: [Instruction],
  start: [Instruction],
  samples: [Sample],
  max_steps: Size,
) -> Bool {
  code.size == start.size and every at in 0..code.size {
    is_reached(code, at, samples, max_steps) or code[at] == start[at]
  }
}
