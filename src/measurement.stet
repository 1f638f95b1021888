// Measures what a program does to each sample: how far off its thumbnail is, and what it costs.

import ./instruction { Instruction, least_energy }
import ./machine { Run }
import ./picture { Difference, ErrorLimit, Picture, Sample, difference_of }
import ./processor
import ./program { Program }

pub data Measurement { error: Difference, energy: Int }

// `ideal` is the thumbnail that the exact version makes.
pub fn Measurement.new(run: Run, ideal: Picture) -> Measurement {
  Measurement { error: run.thumbnail.difference(ideal), energy: run.energy }
}

// A program, and a measurement for each sample.
pub data Measured { program: Program, measurements: List<Measurement> }

pub fn measure(program: Program, sample: Sample, ideal: Picture, max_steps: Size) -> Measurement {
  claim if succeeds { result.is_of(program.instructions, sample, ideal, max_steps) }
  claim if fails fault {
    processor.fault(program.instructions, sample, max_steps) == fault
  }

  Measurement(machine.run(program, sample, max_steps), ideal)
}

// The same, but it returns none if the program faults, or runs for so long that it must take more
// energy than `ceiling` does.
pub fn measure_under(
  program: Program,
  sample: Sample,
  ideal: Picture,
  ceiling: Measurement,
  max_steps: Size,
) -> Measurement? {
  claim if result is some(measured) {
    measured.is_of(program.instructions, sample, ideal, max_steps)
  }

  steps = min(max_steps, ceiling.energy / least_energy)
  measured = measure(program, sample, ideal, steps) catch _ { return none }
  proof processor.stays_stopped(program.instructions, sample, steps, max_steps)
  measured
}

pub fn is_within_limit(measurements: [Measurement], limit: ErrorLimit) -> Bool {
  measurements.all(each => limit.allows(each.error))
}

pub fn total_energy(measurements: [Measurement]) -> Int {
  claim result == spent(measurements)

  measurements.sum(each => each.energy)
}

pub fn total_squared_error(measurements: [Measurement]) -> Int {
  measurements.sum(each => each.error.squared_error)
}

pub spec fn spent(measurements: [Measurement]) -> Int { measurements.sum(each => each.energy) }

// Whether the processor runs the code to its end, with this error and this energy.
pub spec fn Measurement.is_of(
  self,
  code: [Instruction],
  sample: Sample,
  ideal: Picture,
  max_steps: Size,
) -> Bool {
  opaque

  thumbnail = processor.thumbnail(code, sample, max_steps)
  processor.fault(code, sample, max_steps) is none
    and @error == difference_of(thumbnail, ideal.pixels, thumbnail.size)
    and @energy == processor.energy(code, sample, max_steps)
}

pub spec fn are_measurements(
  measurements: [Measurement],
  code: [Instruction],
  samples: [Sample],
  ideals: [Picture],
  max_steps: Size,
) -> Bool {
  measurements.size == samples.size == ideals.size and every i in 0..samples.size {
    measurements[i].is_of(code, samples[i], ideals[i], max_steps)
  }
}
