// Tunes random programs, and compares what comes back with a plain model of tuning.
import closeenough {
  Chip, ErrorLimit, Instruction, Level, Program, Sample, TuneError, Tuned, check, tune,
}
import random
import /src/measurement { Measurement }
import ./generate
import ./helpers { off_by_at_most }
import ./plain_tuning as model { step_limit }

test "tuning follows its rules on exact programs" (seed: u64) {
  var rng = random.new(seed)
  program = Program.new(generate.code(edit rng))
  expect_rules_followed(Chip(), program, generate.samples(edit rng), generate.limit(edit rng))
}

test "tuning follows its rules on programs that are given with levels and amounts" (seed: u64) {
  var rng = random.new(seed)
  program = generate.with_settings(generate.code(edit rng), edit rng)
  expect_rules_followed(Chip(), program, generate.samples(edit rng), generate.limit(edit rng))
}

test "tuning follows its rules on programs whose correction is likely to help" (seed: u64) {
  var rng = random.new(seed)
  program = Program.new(generate.correctable_code(edit rng))
  expect_rules_followed(Chip(), program, generate.samples(edit rng), generate.limit(edit rng))
}

test "tuning follows its rules on a chip that lacks some levels" (seed: u64) {
  var rng = random.new(seed)
  code = generate.maybe_correctable_code(edit rng)
  program = if rng.below(3) == 0 {
    Program.new(code)
  } else {
    generate.with_settings(code, edit rng)
  }

  expect_rules_followed(
    generate.any_chip(edit rng),
    program,
    generate.samples(edit rng),
    generate.limit(edit rng),
  )
}

// Its errors are likely to cancel, and its amounts to depend on its levels.
test "tuning follows its rules on a program that was tuned for another chip" (seed: u64) {
  var rng = random.new(seed)
  program = Program.new(generate.maybe_correctable_code(edit rng))
  (samples, limit) = (generate.samples(edit rng), generate.limit(edit rng))
  other = each(Chip(), generate.any_chip(edit rng))
  tuned = tune(program, samples, limit, step_limit, other) catch :faulted(_, _) { return }
  expect_rules_followed(generate.any_chip(edit rng), tuned.program, samples, limit)
}

test "tuning follows its rules on programs whose path depends on their levels" (seed: u64) {
  var rng = random.new(seed)
  for _ in 0..20 {
    code = generate.forking_code(edit rng)
    program = if rng.below(3) == 0 {
      Program.new(code)
    } else {
      generate.with_settings(code, edit rng)
    }

    chip = if rng.below(3) == 0 { Chip() } else { generate.any_chip(edit rng) }
    expect_rules_followed(chip, program, generate.dots(edit rng), generate.limit(edit rng))
  }
}

test "tuning follows its rules when a drop steers a sample another way" (seed: u64) {
  var rng = random.new(seed)
  for _ in 0..50 {
    (program, chip) = (generate.forking_program(edit rng), generate.shallow_chip(edit rng))
    limit = off_by_at_most(u8(rng.below(3)))
    expect_rules_followed(chip, program, generate.dots(edit rng), limit)
  }
}

// The model says which failure is due, if any is, and otherwise what the result has to be like.
fn expect_rules_followed(chip: Chip, program: Program, samples: [Sample], limit: ErrorLimit) {
  before = model.measurements(program, samples) else {
    expect_true_fault(chip, program, samples, limit)
    return
  }

  if before.find_where(each => not limit.allows(each.error)) is some(i) {
    expect tune(program, samples, limit, step_limit, chip) fails TuneError.already_over_limit(i)
    return
  }

  dropped = model.dropped(program, chip)
  start = model.measurements(dropped, samples) else {
    expect tune(program, samples, limit, step_limit, chip) fails :faulted_on_chip(_, _)
    return
  }

  tuned = tune(program, samples, limit, step_limit, chip) catch error {
    expect_drops_to_blame(error, limit, before, start)
    expect_no_way_back(chip, dropped, samples, limit, before)
    return
  }

  result = Program.from_binary(tuned.binary)
  after = model.measurements(result, samples) else panic("the binary faults")
  expect result == tuned.program
  expect_only_relaxed(chip, result, dropped)
  expect_unreached_left_alone(result, dropped, samples)
  expect_true_report(tuned, before, after)
  expect_within_limit_and_no_dearer(limit, before, after)

  // Only with a correction may a sample give back some of what it has saved.
  ceiling = if program.instructions.any(each => each is :correct(_, _, _)) { before } else { after }
  expect_no_step_saves_more(chip, tuned, samples, limit, ceiling)
}

fn expect_true_fault(chip: Chip, program: Program, samples: [Sample], limit: ErrorLimit) {
  _ = tune(program, samples, limit, step_limit, chip) catch error {
    expect model.is_true_fault(error, program, samples)
    expect check(program, samples, limit, step_limit) fails error
    return
  }

  panic("a fault wasn't reported")
}

// `start` is how the samples do just after the drops.
fn expect_drops_to_blame(
  error: TuneError,
  limit: ErrorLimit,
  before: [Measurement],
  start: [Measurement],
) {
  expect error is :over_limit_on_chip(over) and not limit.allows(start[over].error)
    or error is :dearer_on_chip(dearer) and start[dearer].energy > before[dearer].energy
}

fn expect_no_way_back(
  chip: Chip,
  dropped: Program,
  samples: [Sample],
  limit: ErrorLimit,
  before: [Measurement],
) {
  expect model.one_level_deeper(dropped, chip)
    .all(stepped => model.energy_if_allowed(stepped, samples, limit, before) is none)
}

fn expect_only_relaxed(chip: Chip, result: Program, dropped: Program) {
  expect result.made_exact() == dropped.made_exact()
  expect result.instructions.all(each => model.is_on_chip(each, chip))
  expect every at, each in dropped.instructions { result.instructions[at].level() >= each.level() }
}

fn expect_unreached_left_alone(result: Program, dropped: Program, samples: [Sample]) {
  reached = model.reached(result, samples)
  expect every at, each in dropped.instructions {
    reached.has(at) or result.instructions[at] == each
  }
}

fn expect_true_report(tuned: Tuned, before: [Measurement], after: [Measurement]) {
  expect tuned.errors == after.map(each => each.error)
  expect tuned.energy_before == before.sum(each => each.energy)
  expect tuned.energy_after == after.sum(each => each.energy)
}

// This doesn't call `allows`, so that a slip there can't go unnoticed.
fn expect_within_limit_and_no_dearer(
  limit: ErrorLimit,
  before: [Measurement],
  after: [Measurement],
) {
  for i, each in after {
    expect each.error.psnr() >= limit.min_psnr and each.error.worst_pixel <= limit.max_pixel_error
    expect each.energy <= before[i].energy
  }
}

fn expect_no_step_saves_more(
  chip: Chip,
  tuned: Tuned,
  samples: [Sample],
  limit: ErrorLimit,
  ceiling: [Measurement],
) {
  steps = model.one_level_deeper(tuned.program, chip) + model.one_amount_cleared(tuned.program)
  energies = steps.filter_map(stepped => model.energy_if_allowed(stepped, samples, limit, ceiling))
  expect energies.all(energy => energy >= tuned.energy_after)
}

test "listing all sixteen levels is the same as listing nothing" (seed: u64) {
  var rng = random.new(seed)
  program = generate.with_settings(generate.maybe_correctable_code(edit rng), edit rng)
  (samples, limit) = (generate.samples(edit rng), generate.limit(edit rng))
  levels = List<Level>.filled_by(16, i => 15 - i)
  chip = Chip(levels, levels + levels)
  unlisted = tune(program, samples, limit, step_limit) catch error {
    expect tune(program, samples, limit, step_limit, chip) fails error
    return
  }

  expect tune(program, samples, limit, step_limit, chip) == unlisted
}

test "offering corrections never loses" (seed: u64) {
  var rng = random.new(seed)
  var program = Program.new(generate.maybe_correctable_code(edit rng))
  for at in 0..program.instructions.size {
    if program.can_relax(at) and rng.below(4) == 0 { program.set_level(at, rng.below(3)) }
  }

  (samples, limit) = (generate.samples(edit rng), generate.limit(edit rng))
  expect_no_loss_to_moves(each(Chip(), generate.any_chip(edit rng)), program, samples, limit)
}

test "offering corrections never loses when the path depends on the levels" (seed: u64) {
  var rng = random.new(seed)
  for _ in 0..20 {
    (program, chip) = (generate.forking_program(edit rng), generate.shallow_chip(edit rng))
    expect_no_loss_to_moves(
      chip,
      program,
      generate.dots(edit rng),
      off_by_at_most(u8(rng.below(9))),
    )
  }
}

fn expect_no_loss_to_moves(chip: Chip, program: Program, samples: [Sample], limit: ErrorLimit) {
  moves = Program.new(program.instructions.map(model.without_correction))
  with_moves = tune(moves, samples, limit, step_limit, chip) catch error {
    // An amount may make up for a level that has dropped.
    if error is :over_limit_on_chip(_) | :dearer_on_chip(_) and chip != Chip() { return }
    expect tune(program, samples, limit, step_limit, chip) fails error
    return
  }

  expect tune(program, samples, limit, step_limit, chip).energy_after <= with_moves.energy_after
}

test "giving amounts never loses to giving zeros" (seed: u64) {
  var rng = random.new(seed)
  for _ in 0..20 {
    is_forking = rng.below(2) == 0
    code = if is_forking {
      generate.forking_code(edit rng)
    } else {
      generate.maybe_correctable_code(edit rng)
    }

    samples = if is_forking { generate.dots(edit rng) } else { generate.samples(edit rng) }
    limit = generate.limit(edit rng)
    var program = generate.with_settings(code, edit rng)
    if rng.below(3) == 0 {
      earlier = tune(Program.new(code), samples, limit, step_limit) catch _ { continue }
      program = earlier.program
    }

    chip = if rng.below(2) == 0 { Chip() } else { generate.any_chip(edit rng) }
    expect_no_loss_to_zeros(chip, program, samples, limit)
  }
}

fn expect_no_loss_to_zeros(chip: Chip, program: Program, samples: [Sample], limit: ErrorLimit) {
  before = model.measurements(program, samples) else return
  if not before.all(each => limit.allows(each.error)) { return }

  zeros = Program.new(program.instructions.map(each => {
    if each is :correct(to, from, _) { Instruction.correct(to, from, 0) } else { each }
  }))

  rival = tune(zeros, samples, limit, step_limit, chip) catch _ { return }
  after = model.measurements(rival.program, samples) else panic("the binary faults")
  if any i in 0..samples.size { after[i].energy > before[i].energy } { return }
  expect tune(program, samples, limit, step_limit, chip).energy_after <= rival.energy_after
}
