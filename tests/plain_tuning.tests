// A slow and obvious model of what tuning measures and may change, on the plain processor. It uses
// none of the search's code, so that one slip can't change both.
import closeenough { Chip, Difference, ErrorLimit, Instruction, Program, Sample, TuneError }
import /src/measurement { Measurement }
import ./plain

pub const step_limit = 200

pub fn without_correction(instruction: Instruction) -> Instruction {
  if instruction is :correct(to, from, _) { :move(to, from) } else { instruction }
}

fn exact_version(program: Program) -> List<Instruction> {
  program.instructions.map(each => without_correction(each).at_level(0))
}

fn measurement(program: Program, sample: Sample) -> Measurement? {
  :finished(ideal) = plain.run(exact_version(program), sample, step_limit) else return none
  :finished(run) = plain.run(program.instructions, sample, step_limit) else return none
  errors = List.filled_by(
    run.thumbnail.pixels.size,
    i => Int(run.thumbnail.pixels[i]) - Int(ideal.thumbnail.pixels[i]),
  )
  error = Difference {
    pixel_count: errors.size,
    squared_error: errors.sum(each => each * each),
    signed_error: errors.sum(),
    worst_pixel: u8(errors.map(each => each.abs()).max() else 0),
  }

  Measurement { error, energy: run.energy }
}

// Returns none if the program or its exact version faults on any sample.
pub fn measurements(program: Program, samples: [Sample]) -> List<Measurement>? {
  measured = samples.filter_map(sample => measurement(program, sample))
  if measured.size == samples.size { measured } else { none }
}

pub fn is_on_chip(instruction: Instruction, chip: Chip) -> Bool {
  :arithmetic(unit, level, _, _, _) = instruction else return true
  chip.has(unit, level)
}

pub fn dropped(program: Program, chip: Chip) -> Program {
  var code = copy program.instructions
  for edit each in code {
    while not is_on_chip(each, chip) { each = each.at_level(each.level() - 1) }
  }

  Program.new(code)
}

pub fn reached(program: Program, samples: [Sample]) -> Set<Int> {
  var positions = Set<Int>()
  for sample in samples {
    :finished(run) = plain.run(program.instructions, sample, step_limit) else panic("it faulted")
    for at, count in run.counts {
      if count > 0 { _ = positions.add(at) }
    }
  }

  positions
}

// Returns each program that has one instruction at a deeper level of the chip.
pub fn one_level_deeper(program: Program, chip: Chip) -> List<Program> {
  var programs = List<Program>()
  for at, instruction in program.instructions {
    if instruction is not :arithmetic(_, _, _, _, _) or not program.can_relax(at) { continue }
    for level in instruction.level() + 1..16 {
      if not is_on_chip(instruction.at_level(level), chip) { continue }
      var deeper = copy program
      deeper.set_level(at, level)
      programs.push(deeper)
    }
  }

  programs
}

// Returns each program that has one correction back at 0.
pub fn one_amount_cleared(program: Program) -> List<Program> {
  var programs = List<Program>()
  for at, instruction in program.instructions {
    if instruction.amount() == 0 { continue }
    var cleared = copy program
    cleared.set_amount(at, 0)
    programs.push(cleared)
  }

  programs
}

// Returns a program's total energy, if every sample runs, is within the limit, and costs no more
// than it does in `ceiling`.
pub fn energy_if_allowed(
  program: Program,
  samples: [Sample],
  limit: ErrorLimit,
  ceiling: [Measurement],
) -> Int? {
  after = try measurements(program, samples)
  for i, each in after {
    if not limit.allows(each.error) or each.energy > ceiling[i].energy { return none }
  }

  after.sum(each => each.energy)
}

pub fn is_true_fault(error: TuneError, program: Program, samples: [Sample]) -> Bool {
  (code, exact) = (program.instructions, exact_version(program))
  match error {
    :faulted(i, fault) => plain.run(code, samples[i], step_limit) == :faulted(fault)
    :faulted_when_exact(i, fault) => plain.run(exact, samples[i], step_limit) == :faulted(fault)
      and plain.run(code, samples[i], step_limit) is :finished(_)
    else => false
  }
}
