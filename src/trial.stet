// Measures what a program does to each sample: how far off its thumbnail is, and what it costs.

import parallel
import ./arithmetic { Level, level_count }
import ./instruction { least_energy }
import ./machine
import ./picture { Difference, Picture, Sample }
import ./program { Program }

pub data Measurement { error: Difference, energy: Int }

// A program at one level of the instruction that's being tried, measured on every sample.
pub data Trial { level: Level, measurements: List<Measurement> }

// `ideal` is the thumbnail that exact arithmetic makes.
pub fn measure(program: Program, sample: Sample, ideal: Picture, max_steps: Size) -> Measurement {
  run = machine.run(program, sample, max_steps)
  Measurement { error: run.thumbnail.difference(ideal), energy: run.energy }
}

// Tries each deeper level of one instruction. It leaves out a level at which any sample faults, or
// takes more energy than it does `now`, as can happen once a rough value has been accepted.
pub fn try_levels(
  program: Program,
  at: Int,
  samples: [Sample],
  ideals: [Picture],
  now: [Measurement],
  max_steps: Size,
) -> List<Trial> {
  by_sample = parallel.filled_by(samples.size, i => {
    // A run that goes on for longer than this is already too costly, and may never end.
    steps = min(max_steps, now[i].energy / least_energy)
    measure_levels(program, at, samples[i], ideals[i], steps)
  })

  var trials = List<Trial>()
  for level in program.instructions[at].level() + 1..level_count {
    measurements = by_sample.filter_map(levels => levels[level])
    if measurements.size == samples.size
        and every i in 0..samples.size { measurements[i].energy <= now[i].energy } {
      trials.push(Trial { level, measurements })
    }
  }

  trials
}

// Returns a measurement for each deeper level at which the program finishes.
fn measure_levels(
  program: Program,
  at: Int,
  sample: Sample,
  ideal: Picture,
  max_steps: Size,
) -> List<Measurement?> {
  var levels = List<Measurement?>.filled(level_count, none), relaxed = copy program
  for level in program.instructions[at].level() + 1..level_count {
    relaxed.set_level(at, level)
    levels[level] = measure(relaxed, sample, ideal, max_steps) catch _ { continue }
  }

  levels
}
