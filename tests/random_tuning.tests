// Tunes random programs, and compares what comes back with a plain model of tuning.
import closeenough {
  Chip, ErrorLimit, Instruction, Level, Program, Sample, Setting, TuneError, check, tune,
}
import random { Rng }
import ./generate
import ./helpers { off_by_at_most }
import ./plain_tuning as model { step_limit }

test "on random programs, the report is true, and no one instruction could save more" (seed: u64) {
  var rng = random.new(seed)
  expect_true_report(Program.new(generate.code(edit rng)), edit rng)
}

test "that also holds of programs that were given with some levels and amounts" (seed: u64) {
  var rng = random.new(seed)
  expect_true_report(generate.with_settings(generate.code(edit rng), edit rng), edit rng)
}

test "that also holds of programs whose correction is likely to help" (seed: u64) {
  var rng = random.new(seed)
  expect_true_report(Program.new(generate.correctable_code(edit rng)), edit rng)
}

test "that also holds on a chip that lacks some levels, and no other level is used" (seed: u64) {
  var rng = random.new(seed)
  code = generate.maybe_correctable_code(edit rng)
  program = if rng.below(3) == 0 {
    Program.new(code)
  } else {
    generate.with_settings(code, edit rng)
  }

  expect_true_report_on(
    generate.any_chip(edit rng),
    program,
    generate.samples(edit rng),
    generate.limit(edit rng),
  )
}

// Its errors are likely to cancel, and its amounts to depend on its levels.
test "that also holds of a program that was tuned for another chip" (seed: u64) {
  var rng = random.new(seed)
  program = Program.new(generate.maybe_correctable_code(edit rng))
  (samples, limit) = (generate.samples(edit rng), generate.limit(edit rng))
  other = each(Chip(), generate.any_chip(edit rng))
  tuned = tune(program, samples, limit, step_limit, other) catch :faulted(_, _) { return }
  expect_true_report_on(generate.any_chip(edit rng), tuned.program, samples, limit)
}

test "that also holds of programs whose path depends on their levels" (seed: u64) {
  var rng = random.new(seed)
  for _ in 0..20 {
    code = generate.forking_code(edit rng)
    program = if rng.below(3) == 0 {
      Program.new(code)
    } else {
      generate.with_settings(code, edit rng)
    }

    chip = if rng.below(3) == 0 { Chip() } else { generate.any_chip(edit rng) }
    expect_true_report_on(chip, program, generate.dots(edit rng), generate.limit(edit rng))
  }
}

test "that also holds when a drop steers a sample another way" (seed: u64) {
  var rng = random.new(seed)
  for _ in 0..50 {
    (program, chip) = (generate.forking_program(edit rng), generate.shallow_chip(edit rng))
    limit = off_by_at_most(u8(rng.below(3)))
    expect_true_report_on(chip, program, generate.dots(edit rng), limit)
  }
}

test "listing all sixteen levels is the same as listing nothing" (seed: u64) {
  var rng = random.new(seed)
  program = generate.with_settings(generate.maybe_correctable_code(edit rng), edit rng)
  (samples, limit) = (generate.samples(edit rng), generate.limit(edit rng))
  levels = List<Level>.filled_by(16, i => 15 - i)
  chip = Chip(levels, levels + levels)
  unlisted = tune(program, samples, limit, step_limit) catch error {
    expect tune(program, samples, limit, step_limit, chip) fails error
    return
  }

  expect tune(program, samples, limit, step_limit, chip) == unlisted
}

test "offering corrections never loses" (seed: u64) {
  var rng = random.new(seed)
  var program = Program.new(generate.maybe_correctable_code(edit rng))
  for at in 0..program.instructions.size {
    if program.can_relax(at) and rng.below(4) == 0 { program.set_level(at, rng.below(3)) }
  }

  (samples, limit) = (generate.samples(edit rng), generate.limit(edit rng))
  expect_no_loss_to_moves(each(Chip(), generate.any_chip(edit rng)), program, samples, limit)
}

test "offering corrections never loses when the path depends on the levels" (seed: u64) {
  var rng = random.new(seed)
  for _ in 0..20 {
    (program, chip) = (generate.forking_program(edit rng), generate.shallow_chip(edit rng))
    expect_no_loss_to_moves(
      chip,
      program,
      generate.dots(edit rng),
      off_by_at_most(u8(rng.below(9))),
    )
  }
}

fn expect_no_loss_to_moves(chip: Chip, program: Program, samples: [Sample], limit: ErrorLimit) {
  moves = Program.new(program.instructions.map(model.without_correction))
  with_moves = tune(moves, samples, limit, step_limit, chip) catch error {
    // An amount may make up for a level that has dropped.
    if error is :over_limit_on_chip(_) | :dearer_on_chip(_) and chip != Chip() { return }
    expect tune(program, samples, limit, step_limit, chip) fails error
    return
  }

  expect tune(program, samples, limit, step_limit, chip).energy_after <= with_moves.energy_after
}

test "giving amounts never loses to giving zeros" (seed: u64) {
  var rng = random.new(seed)
  for _ in 0..20 {
    is_forking = rng.below(2) == 0
    code = if is_forking {
      generate.forking_code(edit rng)
    } else {
      generate.maybe_correctable_code(edit rng)
    }

    samples = if is_forking { generate.dots(edit rng) } else { generate.samples(edit rng) }
    limit = generate.limit(edit rng)
    var program = generate.with_settings(code, edit rng)
    if rng.below(3) == 0 {
      earlier = tune(Program.new(code), samples, limit, step_limit) catch _ { continue }
      program = earlier.program
    }

    chip = if rng.below(2) == 0 { Chip() } else { generate.any_chip(edit rng) }
    expect_no_loss_to_zeros(chip, program, samples, limit)
  }
}

fn expect_no_loss_to_zeros(chip: Chip, program: Program, samples: [Sample], limit: ErrorLimit) {
  before = samples.filter_map(sample => model.measurement(program, sample))
  if before.size < samples.size or not before.all(each => limit.allows(each.error)) { return }

  zeros = Program.new(program.instructions.map(each => {
    if each is :correct(to, from, _) { Instruction.correct(to, from, 0) } else { each }
  }))

  rival = tune(zeros, samples, limit, step_limit, chip) catch _ { return }
  after = samples.filter_map(sample => model.measurement(rival.program, sample))
  if any i in 0..samples.size { after[i].energy > before[i].energy } { return }
  expect tune(program, samples, limit, step_limit, chip).energy_after <= rival.energy_after
}

fn expect_true_report(program: Program, edit rng: Rng) {
  expect_true_report_on(Chip(), program, generate.samples(edit rng), generate.limit(edit rng))
}

fn expect_true_report_on(chip: Chip, program: Program, samples: [Sample], limit: ErrorLimit) {
  before = samples.filter_map(sample => model.measurement(program, sample))
  if before.size < samples.size {
    _ = tune(program, samples, limit, step_limit, chip) catch error {
      expect model.is_true_fault(error, program, samples)
      expect check(program, samples, limit, step_limit) fails error
      return
    }

    panic("a fault wasn't reported")
  }

  if before.find_where(each => not limit.allows(each.error)) is some(i) {
    expect tune(program, samples, limit, step_limit, chip) fails TuneError.already_over_limit(i)
    return
  }

  dropped = model.dropped(program, chip)
  start = samples.filter_map(sample => model.measurement(dropped, sample))
  if start.size < samples.size {
    expect tune(program, samples, limit, step_limit, chip) fails :faulted_on_chip(_, _)
    return
  }

  tuned = tune(program, samples, limit, step_limit, chip) catch error {
    expect error is :over_limit_on_chip(over) and not limit.allows(start[over].error)
      or error is :dearer_on_chip(dearer) and start[dearer].energy > before[dearer].energy
    expect not model.one_step_on(dropped, chip)
      .any(each => model.would_do(each, samples, limit, before))
    return
  }

  result = Program.from_binary(tuned.binary)
  after = samples.filter_map(sample => model.measurement(result, sample))
  expect result == tuned.program and result.made_exact() == program.made_exact()
  expect result.instructions.all(each => model.is_on_chip(each, chip))
  expect every at, given in dropped.instructions {
    result.instructions[at].level() >= given.level()
  }

  reached = model.reached(result, samples)
  expect every at, given in dropped.instructions {
    reached.has(at) or result.instructions[at] == given
  }

  expect after.size == samples.size and tuned.errors == after.map(each => each.error)
  expect tuned.errors.all(
    error => error.psnr() >= limit.min_psnr and error.worst_pixel <= limit.max_pixel_error
  )
  expect tuned.energy_before == before.sum(each => each.energy)
  expect tuned.energy_after == after.sum(each => each.energy)
  expect every i in 0..samples.size { after[i].energy <= before[i].energy }

  ceiling = if program.instructions.any(each => each is :correct(_, _, _)) { before } else { after }
  for at, instruction in result.instructions {
    if not result.can_relax(at) { continue }

    // For a correction, each of these puts the amount back to 0.
    for level in instruction.level() + 1..16 {
      if not model.is_on_chip(instruction.at_level(level), chip) { continue }
      var cheaper = copy result
      cheaper.adjust(at, Setting { level, amount: 0 })
      other = samples.filter_map(sample => model.measurement(cheaper, sample))
      expect other.size < samples.size
        or other.sum(each => each.energy) >= tuned.energy_after
        or any i in 0..samples.size {
          other[i].energy > ceiling[i].energy or not limit.allows(other[i].error)
        }
    }
  }
}
