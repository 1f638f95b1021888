// A processor with exact and approximate arithmetic, and a search for the energy that a program
// can save on it while its pictures stay close enough.

pub module

import ./src/arithmetic
import ./src/builder
import ./src/checking
import ./src/chip
import ./src/instruction
import ./src/lanes
import ./src/machine
import ./src/picture
import ./src/program
import ./src/results
import ./src/tuning

pub type Level = arithmetic.Level
pub type Unit = arithmetic.Unit

pub type Instruction = instruction.Instruction
pub type Register = instruction.Register
pub type RegisterNumber = instruction.RegisterNumber
pub type Bank = instruction.Bank
pub type Operation = instruction.Operation
pub type Shift = instruction.Shift
pub type Distance = instruction.Distance
pub type Condition = instruction.Condition
pub type Amount = instruction.Amount
pub type Setting = instruction.Setting

pub type Builder = builder.Builder
pub type Label = builder.Label
pub type BuildError = builder.BuildError
pub type Program = program.Program
pub type InvalidProgram = program.InvalidProgram

pub type Picture = picture.Picture
pub type Side = picture.Side
pub type InvalidPicture = picture.InvalidPicture
pub type Sample = picture.Sample
pub type Difference = picture.Difference
pub type ErrorLimit = picture.ErrorLimit
pub type Decibels = picture.Decibels

pub type Run = machine.Run
pub type Fault = lanes.Fault
pub type Access = lanes.Access

// Runs a program on one sample. It starts with the picture's width and height in r0 and r1, the
// thumbnail's in r2 and r3, and 0 everywhere else. It may execute `max_steps` instructions.
pub fn run(program: Program, sample: Sample, max_steps: Size = machine.default_max_steps) -> Run
    fails Fault {
  claim terminates

  // These add up counts and energy, which could overflow after 2^53 instructions.
  claim never panics except [lanes.Path.end_stretch, lanes.Path.counts, machine.energy_of]

  machine.run(program, sample, max_steps)
}

pub type Chip = chip.Chip
pub type Tuned = results.Tuned
pub type TuneError = results.TuneError

// Relaxes the program's arithmetic, one instruction at a time, as far as every sample stays within
// the limit, and chooses its corrections' amounts to let it go further. Each run of the program may
// execute `max_steps` instructions. It only uses the levels that the chip has.
pub fn tune(
  program: Program,
  samples: [Sample],
  limit: ErrorLimit,
  max_steps: Size = machine.default_max_steps,
  chip: Chip = Chip(),
) -> Tuned fails TuneError {
  tuning.tune(program, samples, limit, max_steps, chip)
}

pub type Checked = results.Checked

// Measures the program as it is on each sample, against its exact version. A sample that's over the
// limit is reported as such, and isn't a failure.
pub fn check(
  program: Program,
  samples: [Sample],
  limit: ErrorLimit,
  max_steps: Size = machine.default_max_steps,
) -> List<Checked> fails TuneError {
  checking.check(program, samples, limit, max_steps)
}
