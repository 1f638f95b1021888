// A slow and obvious model of what tuning measures and may change, on the plain processor. It uses
// none of the search's code, so that one slip can't change both.
import closeenough { Chip, Difference, ErrorLimit, Instruction, Program, Sample, TuneError }
import /src/trial { Measurement }
import ./plain

pub const step_limit = 200

pub fn without_correction(instruction: Instruction) -> Instruction {
  if instruction is :correct(to, from, _) { :move(to, from) } else { instruction }
}

fn exact_version(program: Program) -> List<Instruction> {
  program.instructions.map(each => without_correction(each).at_level(0))
}

// Measures by the plain processor, and returns none if the program faults.
pub fn measurement(program: Program, sample: Sample) -> Measurement? {
  :finished(ideal) = plain.run(exact_version(program), sample, step_limit) else return none
  :finished(run) = plain.run(program.instructions, sample, step_limit) else return none
  errors = List.filled_by(
    run.thumbnail.pixels.size,
    i => Int(run.thumbnail.pixels[i]) - Int(ideal.thumbnail.pixels[i]),
  )
  error = Difference {
    pixel_count: errors.size,
    squared_error: errors.sum(each => each * each),
    signed_error: errors.sum(),
    worst_pixel: u8(errors.map(each => each.abs()).max() else 0),
  }

  Measurement { error, energy: run.energy }
}

pub fn is_on_chip(instruction: Instruction, chip: Chip) -> Bool {
  :arithmetic(unit, level, _, _, _) = instruction else return true
  chip.has(unit, level)
}

pub fn dropped(program: Program, chip: Chip) -> Program {
  var code = copy program.instructions
  for edit each in code {
    while not is_on_chip(each, chip) { each = each.at_level(each.level() - 1) }
  }

  Program.new(code)
}

pub fn reached(program: Program, samples: [Sample]) -> Set<Int> {
  var positions = Set<Int>()
  for sample in samples {
    :finished(run) = plain.run(program.instructions, sample, step_limit) else panic("it faulted")
    for at, count in run.counts {
      if count > 0 { _ = positions.add(at) }
    }
  }

  positions
}

// Returns each program that has one instruction at a deeper level of the chip.
pub fn one_step_on(program: Program, chip: Chip) -> List<Program> {
  var programs = List<Program>()
  for at, instruction in program.instructions {
    if instruction is not :arithmetic(_, _, _, _, _) or not program.can_relax(at) { continue }
    for level in instruction.level() + 1..16 {
      if not is_on_chip(instruction.at_level(level), chip) { continue }
      var deeper = copy program
      deeper.set_level(at, level)
      programs.push(deeper)
    }
  }

  programs
}

pub fn would_do(
  program: Program,
  samples: [Sample],
  limit: ErrorLimit,
  before: [Measurement],
) -> Bool {
  after = samples.filter_map(sample => measurement(program, sample))
  after.size == samples.size and every i in 0..samples.size {
    limit.allows(after[i].error) and after[i].energy <= before[i].energy
  }
}

pub fn is_true_fault(error: TuneError, program: Program, samples: [Sample]) -> Bool {
  (code, exact) = (program.instructions, exact_version(program))
  match error {
    :faulted(i, fault) => plain.run(code, samples[i], step_limit) == :faulted(fault)
    :faulted_when_exact(i, fault) => plain.run(exact, samples[i], step_limit) == :faulted(fault)
      and plain.run(code, samples[i], step_limit) is :finished(_)
    else => false
  }
}
