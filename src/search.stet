// Looks for the energy that a program can save, by relaxing its instructions one at a time.

import parallel
import ./lanes { Fault }
import ./machine
import ./picture { Difference, ErrorLimit, Picture, Sample }
import ./program { Program }
import ./trial { Measurement }

// `errors` has one item for each sample, and compares with exact arithmetic. The energies are
// femtojoules for all of the samples, with the program as it was given and as it is now.
pub data Tuned {
  binary: List<u8>,
  program: Program,
  errors: List<Difference>,
  energy_before: Int,
  energy_after: Int,
}

pub fn Tuned.energy_saved(self) -> Int { @energy_before - @energy_after }

// A number is the position of a sample.
pub type TuneError = no_samples | faulted(Int, Fault) | already_over_limit(Int)

TuneError is Shown {
  fn text(self) -> Text {
    match self {
      :no_samples => "there are no samples to measure the error on"
      :faulted(sample, fault) => "on sample {sample}, {fault}"
      :already_over_limit(sample) =>
        "sample {sample} is over the error limit before anything is relaxed"
    }
  }
}

pub fn tune(program: Program, samples: [Sample], limit: ErrorLimit, max_steps: Size) -> Tuned
    fails TuneError {
  // With no samples, every instruction would seem to be harmless.
  if samples.is_empty() { fail :no_samples }

  exact = program.made_exact()
  ideals = parallel.filled_by(samples.size, i => {
    machine.run(exact, samples[i], max_steps).thumbnail catch fault {
      fail TuneError.faulted(i, fault)
    }
  })

  before = measure_all(program, samples, ideals, max_steps)
  if before.find_where(each => not limit.allows(each.error)) is some(i) {
    fail :already_over_limit(i)
  }

  relaxed = relax(program, before, samples, ideals, limit, max_steps)

  // What's reported comes from running the result afresh, and not from the search's own records.
  after = measure_all(relaxed, samples, ideals, max_steps) catch _ {
    panic("the search kept a fault")
  }

  if not is_within(after, limit) or total_energy(after) > total_energy(before) {
    panic("the search kept a relaxation that it shouldn't have")
  }

  Tuned {
    binary: relaxed.binary(),
    program: relaxed,
    errors: after.map(each => each.error),
    energy_before: total_energy(before),
    energy_after: total_energy(after),
  }
}

fn measure_all(
  program: Program,
  samples: [Sample],
  ideals: [Picture],
  max_steps: Size,
) -> List<Measurement> fails TuneError {
  parallel.filled_by(samples.size, i => {
    trial.measure(program, samples[i], ideals[i], max_steps) catch fault {
      fail TuneError.faulted(i, fault)
    }
  })
}

// Takes each instruction as deep as the limit allows, until none can go deeper.
fn relax(
  program: Program,
  start: [Measurement],
  samples: [Sample],
  ideals: [Picture],
  limit: ErrorLimit,
  max_steps: Size,
) -> Program {
  var relaxed = copy program, now = copy start
  loop {
    energy = total_energy(now)
    for at in 0..relaxed.instructions.size {
      if not relaxed.can_relax(at) { continue }
      for tried in trial.try_levels(relaxed, at, samples, ideals, now, max_steps) {
        if is_within(tried.measurements, limit)
            and total_energy(tried.measurements) < total_energy(now) {
          relaxed.set_level(at, tried.level)
          now = tried.measurements
        }
      }
    }

    if total_energy(now) == energy { return relaxed }
  }
}

fn is_within(measurements: [Measurement], limit: ErrorLimit) -> Bool {
  measurements.all(each => limit.allows(each.error))
}

fn total_energy(measurements: [Measurement]) -> Int { measurements.sum(each => each.energy) }
