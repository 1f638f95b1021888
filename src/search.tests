import random { Rng }
import /tests/generate
import /tests/plain
import ./arithmetic { Level }
import /tests/helpers { off_by_at_most }

const step_limit = 200

fn without_correction(instruction: Instruction) -> Instruction {
  if instruction is :correct(to, from, _) { :move(to, from) } else { instruction }
}

fn plainly_exact(program: Program) -> List<Instruction> {
  program.instructions.map(each => without_correction(each).at_level(0))
}

// Measures by the plain processor, and returns none if the program faults.
fn plain_measurement(program: Program, sample: Sample) -> Measurement? {
  :finished(ideal) = plain.run(plainly_exact(program), sample, step_limit) else return none
  :finished(run) = plain.run(program.instructions, sample, step_limit) else return none
  errors = List.filled_by(
    run.thumbnail.pixels.size,
    i => Int(run.thumbnail.pixels[i]) - Int(ideal.thumbnail.pixels[i]),
  )
  error = Difference {
    pixel_count: errors.size,
    squared_error: errors.sum(each => each * each),
    signed_error: errors.sum(),
    worst_pixel: u8(errors.map(each => each.abs()).max() else 0),
  }

  Measurement { error, energy: run.energy }
}

test "on random programs, the report is true, and no one instruction could save more" (seed: u64) {
  var rng = random.new(seed)
  expect_true_report(Program.new(generate.code(edit rng)), edit rng)
}

test "that also holds of programs that were given with some levels and amounts" (seed: u64) {
  var rng = random.new(seed)
  expect_true_report(with_random_settings(generate.code(edit rng), edit rng), edit rng)
}

test "that also holds of programs whose correction is likely to help" (seed: u64) {
  var rng = random.new(seed)
  expect_true_report(Program.new(generate.correctable_code(edit rng)), edit rng)
}

test "that also holds on a chip that lacks some levels, and no other level is used" (seed: u64) {
  var rng = random.new(seed)
  code = random_code(edit rng)
  program = if rng.below(3) == 0 { Program.new(code) } else { with_random_settings(code, edit rng) }
  expect_true_report_on(
    random_chip(edit rng),
    program,
    random_samples(edit rng),
    random_limit(edit rng),
  )
}

// Its errors are likely to cancel, and its amounts to depend on its levels.
test "that also holds of a program that was tuned for another chip" (seed: u64) {
  var rng = random.new(seed)
  program = Program.new(random_code(edit rng))
  (samples, limit) = (random_samples(edit rng), random_limit(edit rng))
  other = each(Chip(), random_chip(edit rng))
  tuned = tune(program, samples, limit, step_limit, other) catch :faulted(_, _) { return }
  expect_true_report_on(random_chip(edit rng), tuned.program, samples, limit)
}

test "that also holds of programs whose path depends on their levels" (seed: u64) {
  var rng = random.new(seed)
  for _ in 0..20 {
    code = generate.forking_code(edit rng)
    program = if rng.below(3) == 0 {
      Program.new(code)
    } else {
      with_random_settings(code, edit rng)
    }

    chip = if rng.below(3) == 0 { Chip() } else { random_chip(edit rng) }
    expect_true_report_on(chip, program, random_dots(edit rng), random_limit(edit rng))
  }
}

test "that also holds when a drop steers a sample another way" (seed: u64) {
  var rng = random.new(seed)
  for _ in 0..50 {
    (program, chip) = (forking_program(edit rng), shallow_chip(edit rng))
    limit = off_by_at_most(u8(rng.below(3)))
    expect_true_report_on(chip, program, random_dots(edit rng), limit)
  }
}

test "listing all sixteen levels is the same as listing nothing" (seed: u64) {
  var rng = random.new(seed)
  program = with_random_settings(random_code(edit rng), edit rng)
  (samples, limit) = (random_samples(edit rng), random_limit(edit rng))
  levels = List<Level>.filled_by(16, i => 15 - i)
  chip = Chip(levels, levels + levels)
  unlisted = tune(program, samples, limit, step_limit) catch error {
    expect tune(program, samples, limit, step_limit, chip) fails error
    return
  }

  expect tune(program, samples, limit, step_limit, chip) == unlisted
}

test "offering corrections never loses" (seed: u64) {
  var rng = random.new(seed)
  var program = Program.new(random_code(edit rng))
  for at in 0..program.instructions.size {
    if program.can_relax(at) and rng.below(4) == 0 { program.set_level(at, rng.below(3)) }
  }

  (samples, limit) = (random_samples(edit rng), random_limit(edit rng))
  expect_no_loss_to_moves(each(Chip(), random_chip(edit rng)), program, samples, limit)
}

test "offering corrections never loses when the path depends on the levels" (seed: u64) {
  var rng = random.new(seed)
  for _ in 0..20 {
    (program, chip) = (forking_program(edit rng), shallow_chip(edit rng))
    expect_no_loss_to_moves(chip, program, random_dots(edit rng), off_by_at_most(u8(rng.below(9))))
  }
}

fn expect_no_loss_to_moves(chip: Chip, program: Program, samples: [Sample], limit: ErrorLimit) {
  moves = Program.new(program.instructions.map(without_correction))
  with_moves = tune(moves, samples, limit, step_limit, chip) catch error {
    // An amount may make up for a level that has dropped.
    if error is :over_limit_on_chip(_) | :dearer_on_chip(_) and chip != Chip() { return }
    expect tune(program, samples, limit, step_limit, chip) fails error
    return
  }

  expect tune(program, samples, limit, step_limit, chip).energy_after <= with_moves.energy_after
}

test "giving amounts never loses to giving zeros" (seed: u64) {
  var rng = random.new(seed)
  for _ in 0..20 {
    is_forking = rng.below(2) == 0
    code = if is_forking { generate.forking_code(edit rng) } else { random_code(edit rng) }
    samples = if is_forking { random_dots(edit rng) } else { random_samples(edit rng) }
    limit = random_limit(edit rng)
    var program = with_random_settings(code, edit rng)
    if rng.below(3) == 0 {
      earlier = tune(Program.new(code), samples, limit, step_limit) catch _ { continue }
      program = earlier.program
    }

    chip = if rng.below(2) == 0 { Chip() } else { random_chip(edit rng) }
    expect_no_loss_to_zeros(chip, program, samples, limit)
  }
}

fn expect_no_loss_to_zeros(chip: Chip, program: Program, samples: [Sample], limit: ErrorLimit) {
  before = samples.filter_map(sample => plain_measurement(program, sample))
  if before.size < samples.size or not before.all(each => limit.allows(each.error)) { return }

  zeros = Program.new(program.instructions.map(each => {
    if each is :correct(to, from, _) { Instruction.correct(to, from, 0) } else { each }
  }))

  rival = tune(zeros, samples, limit, step_limit, chip) catch _ { return }
  after = samples.filter_map(sample => plain_measurement(rival.program, sample))
  if any i in 0..samples.size { after[i].energy > before[i].energy } { return }
  expect tune(program, samples, limit, step_limit, chip).energy_after <= rival.energy_after
}

fn random_code(edit rng: Rng) -> List<Instruction> {
  if rng.below(2) == 0 { generate.code(edit rng) } else { generate.correctable_code(edit rng) }
}

fn with_random_settings(code: [Instruction], edit rng: Rng) -> Program {
  var program = Program.new(copy code)
  for at in 0..program.instructions.size {
    // Most levels are shallow, since a deep one seldom starts within the limit.
    if program.can_relax(at) {
      program.adjust(at, generate.setting(edit rng, 1 + rng.below(16)))
    }
  }

  program
}

// Only what's accepted has a level, so it mostly starts within a tight limit, and a drop often
// changes its path.
fn forking_program(edit rng: Rng) -> Program {
  var program = Program.new(generate.forking_code(edit rng))
  for at in 1..program.instructions.size {
    if program.instructions[at] is :accept(_, _) { program.set_level(at - 1, rng.below(5)) }
  }

  program
}

fn shallow_chip(edit rng: Rng) -> Chip {
  levels: List<Level> = [1 + rng.below(4), 1 + rng.below(6)]
  Chip(levels, levels)
}

fn random_chip(edit rng: Rng) -> Chip { Chip(generate.levels(edit rng), generate.levels(edit rng)) }

fn random_samples(edit rng: Rng) -> List<Sample> {
  List.filled_by(1 + rng.below(3), _ => generate.sample(edit rng))
}

fn random_dots(edit rng: Rng) -> List<Sample> {
  List.filled_by(1 + rng.below(2), _ => generate.dot(edit rng))
}

fn random_limit(edit rng: Rng) -> ErrorLimit {
  ErrorLimit { min_psnr: F64(rng.below(50)), max_pixel_error: u8(255 >> rng.below(9)) }
}

fn is_on_chip(instruction: Instruction, chip: Chip) -> Bool {
  :arithmetic(unit, level, _, _, _) = instruction else return true
  chip.has(unit, level)
}

fn plainly_dropped(program: Program, chip: Chip) -> Program {
  var code = copy program.instructions
  for edit each in code {
    while not is_on_chip(each, chip) { each = each.at_level(each.level() - 1) }
  }

  Program.new(code)
}

fn plainly_reached(program: Program, samples: [Sample]) -> Set<Int> {
  var reached = Set<Int>()
  for sample in samples {
    :finished(run) = plain.run(program.instructions, sample, step_limit) else panic("it faulted")
    for at, count in run.counts {
      if count > 0 { _ = reached.add(at) }
    }
  }

  reached
}

// Returns each program that has one instruction at a deeper level of the chip.
fn one_step_on(program: Program, chip: Chip) -> List<Program> {
  var programs = List<Program>()
  for at, instruction in program.instructions {
    if instruction is not :arithmetic(_, _, _, _, _) or not program.can_relax(at) { continue }
    for level in instruction.level() + 1..16 {
      if not is_on_chip(instruction.at_level(level), chip) { continue }
      var deeper = copy program
      deeper.set_level(at, level)
      programs.push(deeper)
    }
  }

  programs
}

fn would_do(program: Program, samples: [Sample], limit: ErrorLimit, before: [Measurement]) -> Bool {
  after = samples.filter_map(sample => plain_measurement(program, sample))
  after.size == samples.size and every i in 0..samples.size {
    limit.allows(after[i].error) and after[i].energy <= before[i].energy
  }
}

fn is_true_fault(error: TuneError, program: Program, samples: [Sample]) -> Bool {
  (code, exact) = (program.instructions, plainly_exact(program))
  match error {
    :faulted(i, fault) => plain.run(code, samples[i], step_limit) == :faulted(fault)
    :faulted_when_exact(i, fault) => plain.run(exact, samples[i], step_limit) == :faulted(fault)
      and plain.run(code, samples[i], step_limit) is :finished(_)
    else => false
  }
}

fn expect_true_report(program: Program, edit rng: Rng) {
  expect_true_report_on(Chip(), program, random_samples(edit rng), random_limit(edit rng))
}

fn expect_true_report_on(chip: Chip, program: Program, samples: [Sample], limit: ErrorLimit) {
  before = samples.filter_map(sample => plain_measurement(program, sample))
  if before.size < samples.size {
    _ = tune(program, samples, limit, step_limit, chip) catch error {
      expect is_true_fault(error, program, samples)
      expect check(program, samples, limit, step_limit) fails error
      return
    }

    panic("a fault wasn't reported")
  }

  if before.find_where(each => not limit.allows(each.error)) is some(i) {
    expect tune(program, samples, limit, step_limit, chip) fails TuneError.already_over_limit(i)
    return
  }

  dropped = plainly_dropped(program, chip)
  start = samples.filter_map(sample => plain_measurement(dropped, sample))
  if start.size < samples.size {
    expect tune(program, samples, limit, step_limit, chip) fails :faulted_on_chip(_, _)
    return
  }

  tuned = tune(program, samples, limit, step_limit, chip) catch error {
    expect error is :over_limit_on_chip(over) and not limit.allows(start[over].error)
      or error is :dearer_on_chip(dearer) and start[dearer].energy > before[dearer].energy
    expect not one_step_on(dropped, chip).any(each => would_do(each, samples, limit, before))
    return
  }

  result = Program.from_binary(tuned.binary)
  after = samples.filter_map(sample => plain_measurement(result, sample))
  expect result == tuned.program and result.made_exact() == program.made_exact()
  expect result.instructions.all(each => is_on_chip(each, chip))
  expect every at, given in dropped.instructions {
    result.instructions[at].level() >= given.level()
  }

  reached = plainly_reached(result, samples)
  expect every at, given in dropped.instructions {
    reached.has(at) or result.instructions[at] == given
  }

  expect after.size == samples.size and tuned.errors == after.map(each => each.error)
  expect tuned.errors.all(
    error => error.psnr() >= limit.min_psnr and error.worst_pixel <= limit.max_pixel_error
  )
  expect tuned.energy_before == before.sum(each => each.energy)
  expect tuned.energy_after == after.sum(each => each.energy)
  expect every i in 0..samples.size { after[i].energy <= before[i].energy }

  ceiling = if program.instructions.any(each => each is :correct(_, _, _)) { before } else { after }
  for at, instruction in result.instructions {
    if not result.can_relax(at) { continue }

    // For a correction, each of these puts the amount back to 0.
    for level in instruction.level() + 1..16 {
      if not is_on_chip(instruction.at_level(level), chip) { continue }
      var cheaper = copy result
      cheaper.adjust(at, Setting { level, amount: 0 })
      other = samples.filter_map(sample => plain_measurement(cheaper, sample))
      expect other.size < samples.size
        or other.sum(each => each.energy) >= tuned.energy_after
        or any i in 0..samples.size {
          other[i].energy > ceiling[i].energy or not limit.allows(other[i].error)
        }
    }
  }
}
