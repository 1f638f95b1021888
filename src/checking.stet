// Measures a program as it is, against its exact version.

import ./instruction { exact_version }
import ./picture { ErrorLimit, Sample }
import ./processor
import ./program { Program }
import ./results { Checked, TuneError }
import ./runs
import ./terms { error_of, is_true_fault }

pub fn check(
  program: Program,
  samples: [Sample],
  limit: ErrorLimit,
  max_steps: Size,
) -> List<Checked> fails TuneError {
  spec code = program.instructions

  claim if succeeds {
    0 < result.size == samples.size and every i, sample in samples {
      processor.fault(code, sample, max_steps) is none
        and processor.fault(exact_version(code), sample, max_steps) is none
        and result[i].error == error_of(code, code, sample, max_steps)
        and result[i].energy == processor.energy(code, sample, max_steps)
        and result[i].exact_energy == processor.energy(exact_version(code), sample, max_steps)
        and result[i].is_within_limit == limit.allows(result[i].error)
    }
  }

  claim if fails error {
    if error is :no_samples {
      samples.is_empty()
    } else {
      is_true_fault(error, code, samples, max_steps)
    }
  }

  if samples.is_empty() { fail :no_samples }

  exact = runs.run_exact_version(program, samples, max_steps)
  measured = runs.measure_all(program, samples, exact.map(run => run.thumbnail), max_steps)
  List.filled_by(samples.size, i => Checked {
    error: measured[i].error,
    energy: measured[i].energy,
    exact_energy: exact[i].energy,
    is_within_limit: limit.allows(measured[i].error),
  })
}
