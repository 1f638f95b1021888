// Runs a program on all of the samples.

import parallel
import ./instruction { Instruction, exact_version }
import ./machine { Run }
import ./measurement { Measurement, are_measurements }
import ./picture { Picture, Sample }
import ./processor
import ./program { Program }
import ./results { TuneError }
import ./terms { faults_on, is_reached, is_true_fault }

// Runs the program's exact version. If both versions fault on a sample, it's the program's own
// fault that's reported.
pub fn run_exact_version(program: Program, samples: [Sample], max_steps: Size) -> List<Run>
    fails TuneError {
  spec code = program.instructions

  claim if succeeds { are_runs(result, exact_version(code), samples, max_steps) }
  claim if fails error { is_true_fault(error, code, samples, max_steps) }

  exact = program.made_exact()
  run_all(exact, samples, max_steps, (_, run) => run) catch :faulted(i, fault) {
    // A program that's already exact isn't run twice, since a fault can take `max_steps` to find.
    if exact == program { fail TuneError.faulted(i, fault) }
    _ = machine.run(program, samples[i], max_steps) catch own { fail TuneError.faulted(i, own) }
    fail TuneError.faulted_when_exact(i, fault)
  }
}

pub fn measure_all(
  program: Program,
  samples: [Sample],
  ideals: [Picture],
  max_steps: Size,
) -> List<Measurement> fails TuneError {
  proved require ideals.size == samples.size

  claim if succeeds {
    are_measurements(result, program.instructions, samples, ideals, max_steps)
  }

  claim if fails {
    fails :faulted(i, fault) and faults_on(program.instructions, samples, i, max_steps, fault)
  }

  run_all(program, samples, max_steps, (i, run) => Measurement(run, ideals[i]))
}

// Runs a program on each sample, and returns what `keep` makes of each position and its run.
fn run_all<T: Owned>(
  program: Program,
  samples: [Sample],
  max_steps: Size,
  keep: pure fn(Int, take Run) -> T,
) -> List<T> fails TuneError {
  claim if fails {
    fails :faulted(i, fault) and faults_on(program.instructions, samples, i, max_steps, fault)
  }

  // A fault can take `max_steps` to find, so no run begins after one. A parallel loop would go on
  // to wait for every sample's.
  claim before machine.run(_) { machine.run never failed }

  List.filled_by(samples.size, i => {
    run = machine.run(program, samples[i], max_steps) catch fault {
      fail TuneError.faulted(i, fault)
    }

    keep(i, run)
  })
}

// Returns how often each instruction runs, over all of the samples. The program has to have run on
// them before.
pub fn total_counts(program: Program, samples: [Sample], max_steps: Size) -> List<Int> {
  spec code = program.instructions

  claim result.size == code.size
    and every at in 0..code.size { (result[at] > 0) == is_reached(code, at, samples, max_steps) }

  by_sample = parallel.filled_by(samples.size, i => {
    run = machine.run(program, samples[i], max_steps) catch _ { panic("it has run before") }
    run.counts
  })

  List.filled_by(program.instructions.size, at => by_sample.sum(counts => counts[at]))
}

pub spec fn are_runs(runs: [Run], code: [Instruction], samples: [Sample], max_steps: Size) -> Bool {
  runs.size == samples.size and every i, sample in samples {
    processor.fault(code, sample, max_steps) is none
      and runs[i].thumbnail.pixels == processor.thumbnail(code, sample, max_steps)
      and runs[i].energy == processor.energy(code, sample, max_steps)
  }
}
