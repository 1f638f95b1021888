// Looks for the energy that a program can save, by relaxing its instructions one at a time.

import parallel
import ./instruction { differ_only_in_levels }
import ./lanes { Fault }
import ./machine
import ./picture { Difference, ErrorLimit, Picture, Sample }
import ./program { Program }
import ./trial { Measurement, Trial }

// `errors` has one item for each sample, and compares with exact arithmetic. The energies are
// femtojoules for all of the samples, with the program as it was given and as it is now.
pub data Tuned {
  binary: List<u8>,
  program: Program,
  errors: List<Difference>,
  energy_before: Int,
  energy_after: Int,
}

pub fn Tuned.energy_saved(self) -> Int { @energy_before - @energy_after }

// A number is the position of a sample.
pub type TuneError = no_samples | faulted(Int, Fault) | already_over_limit(Int)

TuneError is Shown {
  fn text(self) -> Text {
    match self {
      :no_samples => "there are no samples to measure the error on"
      :faulted(sample, fault) => "on sample {sample}, {fault}"
      :already_over_limit(sample) =>
        "sample {sample} is over the error limit before anything is relaxed"
    }
  }
}

pub fn tune(program: Program, samples: [Sample], limit: ErrorLimit, max_steps: Size) -> Tuned
    fails TuneError {
  claim if succeeds {
    differ_only_in_levels(result.program.instructions, program.instructions)
  }

  claim if succeeds { result.binary == result.program.binary() }
  claim if succeeds {
    result.errors.size == samples.size and result.errors.all(error => limit.allows(error))
  }

  claim if succeeds { result.energy_after <= result.energy_before }

  // With no samples, every instruction would seem to be harmless.
  if samples.is_empty() { fail :no_samples }

  exact = program.made_exact()
  ideals = parallel.filled_by(samples.size, i => {
    machine.run(exact, samples[i], max_steps).thumbnail catch fault {
      fail TuneError.faulted(i, fault)
    }
  })

  before = measure_all(program, samples, ideals, max_steps)
  if before.find_where(each => not limit.allows(each.error)) is some(i) {
    fail :already_over_limit(i)
  }

  relaxed = relax(program, before, samples, ideals, limit, max_steps)

  // What's reported comes from running the result afresh, and not from the search's own records.
  after = measure_all(relaxed, samples, ideals, max_steps) catch _ {
    panic("the search kept a fault")
  }

  if not is_within(after, limit) or total_energy(after) > total_energy(before) {
    panic("the search kept a relaxation that it shouldn't have")
  }

  Tuned {
    binary: relaxed.binary(),
    program: relaxed,
    errors: after.map(each => each.error),
    energy_before: total_energy(before),
    energy_after: total_energy(after),
  }
}

fn measure_all(
  program: Program,
  samples: [Sample],
  ideals: [Picture],
  max_steps: Size,
) -> List<Measurement> fails TuneError {
  parallel.filled_by(samples.size, i => {
    trial.measure(program, samples[i], ideals[i], max_steps) catch fault {
      fail TuneError.faulted(i, fault)
    }
  })
}

// Relaxes instructions until no one of them can go deeper.
//
// Taking each as deep as it can go would spend the whole limit on the first few. So each relaxation
// is rated by its worth, which is the energy that it saves for the error that it adds. Each round
// only keeps those that are worth at least half as much as the best one that's known.
fn relax(
  program: Program,
  start: [Measurement],
  samples: [Sample],
  ideals: [Picture],
  limit: ErrorLimit,
  max_steps: Size,
) -> Program {
  proved require ideals.size == samples.size

  claim differ_only_in_levels(result.instructions, program.instructions)

  var relaxed = copy program, now = copy start
  loop {
    energy = total_energy(now)

    // Each instruction's best worth when it was last tried, or 0 if it had nothing to offer. The
    // first round keeps nothing, and only fills these in.
    var worths = List.filled(program.instructions.size, F64.infinity())
    while worths.max() is some(best) and best > 0.0 {
      bar = best / 2.0
      for at, edit worth in worths {
        if worth < bar { continue }
        worth = 0.0
        if not relaxed.can_relax(at) { continue }

        trials = trial.try_levels(relaxed, at, samples, ideals, now, max_steps)
        while best_offer(trials, now, limit) is some(offer) {
          if offer.worth < bar {
            worth = offer.worth
            break
          }

          relaxed.set_level(at, offer.trial.level)
          now = offer.trial.measurements
        }
      }
    }

    // Errors can cancel, so one relaxation may have made room for another that was turned down.
    if total_energy(now) == energy { return relaxed }
  }
}

data Offer { trial: Trial, worth: F64 }

// Returns the trial that's worth most, of those that may be kept.
fn best_offer(trials: [Trial], now: [Measurement], limit: ErrorLimit) -> Offer? {
  var best: Offer? = none
  for each in trials {
    if not may_keep(each.measurements, now, limit) { continue }
    saved = total_energy(now) - total_energy(each.measurements)
    added = total_squared_error(each.measurements) - total_squared_error(now)
    worth = F64(saved) / F64(max(added, 1))
    if worth > (best?.worth else 0.0) { best = Offer { trial: each, worth } }
  }

  best
}

// Once a rough value has been accepted, a relaxation can lengthen a run. It isn't kept if that
// makes any sample cost more, even if the others make up for it.
fn may_keep(tried: [Measurement], now: [Measurement], limit: ErrorLimit) -> Bool {
  is_within(tried, limit)
    and total_energy(tried) < total_energy(now)
    and every i in 0..now.size { tried[i].energy <= now[i].energy }
}

fn is_within(measurements: [Measurement], limit: ErrorLimit) -> Bool {
  measurements.all(each => limit.allows(each.error))
}

fn total_energy(measurements: [Measurement]) -> Int { measurements.sum(each => each.energy) }

fn total_squared_error(measurements: [Measurement]) -> Int {
  measurements.sum(each => each.error.squared_error)
}
