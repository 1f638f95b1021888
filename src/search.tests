import random { Rng }
import /tests/generate
import /tests/plain
import ./arithmetic { Level }
import ./builder { Builder }
import ./lanes { Access }
import /tests/helpers { dot, flawless, off_by_at_most, row }

// Adds the first two pixels, in instruction 3.
fn adder(level: Int) -> Program {
  var code = Builder()
  (zero, one, a, b) = (code.register(), code.register(1), code.register(), code.register())
  code.read_pixel(a, zero, zero)
  code.read_pixel(b, one, zero)
  code.add(a, a, b, level)
  code.write_pixel(zero, zero, a)
  code.finish()
}

test "a search, worked by hand" {
  // Two equal pixels lose a carry in each sloppy column, so level 2 is off by 3 and level 3 by 7.
  tuned = tune(adder(0), [row([63, 63])], off_by_at_most(6), 99)
  expect Program.from_binary(tuned.binary) == adder(2)
  expect tuned.errors
    == [Difference { pixel_count: 1, squared_error: 9, signed_error: -3, worst_pixel: 3 }]
  expect tuned.energy_before == 320 and tuned.energy_saved() == 6
}

test "one hard sample holds the search back, wherever it comes" {
  var samples = List.filled(9, row([64, 1]))
  expect tune(adder(0), samples, off_by_at_most(1), 99).program == adder(15)
  samples[each(0, 4, 8)] = row([63, 63])
  expect tune(adder(0), samples, off_by_at_most(1), 99).program == adder(1)
}

test "the limit is spent where it saves most, and not on whatever comes first" {
  // An addition and then a multiplication each make a pixel. For an error of 1, the addition saves
  // 3 fJ, and the multiplication 600.
  var code = Builder()
  (zero, one, three, a) = (code.register(), code.register(1), code.register(3), code.register())
  code.add(a, three, three)
  code.write_pixel(zero, zero, a)
  code.multiply(a, one, one)
  code.write_pixel(one, zero, a)

  // Over two pixels, an error of 1 is 51.1 dB, and two of them are 48.1 dB.
  sample = Sample { ..dot(0), thumbnail_width: 2 }
  tuned = tune(code.finish(), [sample], ErrorLimit { min_psnr: 50.0 }, 99)
  expect tuned.program.instructions.map(each => each.level()) == [0, 0, 0, 0, 15, 0]
}

test "a search stops at its limit when the errors are large" {
  // Each pixel is 127 + 127, so level 6 is off by 63, which is 12.1 dB, and level 7 by 127.
  var code = Builder()
  (x, a, sum) = (code.register(), code.register(127), code.register())
  code.add(sum, a, a)
  code.begin_loop(x, code.thumbnail_width)
  code.write_pixel(x, code.register(), sum)
  code.end_loop()

  sample = Sample { ..dot(0), thumbnail_width: 10_000 }
  tuned = tune(code.finish(), [sample], ErrorLimit { min_psnr: 12.0 }, 99_999)
  expect tuned.energy_saved() == 6 * 3
  expect tuned.errors == [
    Difference {
      pixel_count: 10_000,
      squared_error: 10_000 * 63 * 63,
      signed_error: 10_000 * -63,
      worst_pixel: 63,
    },
  ]
}

test "error is measured from exact arithmetic, so that tuning again can't add to it" {
  expect tune(adder(2), [row([63, 63])], off_by_at_most(6), 99).program == adder(2)
  expect tune(
    adder(3),
    [row([0, 0]), row([63, 63])],
    off_by_at_most(6),
    99,
  ) fails :already_over_limit(1)
}

test "a level that was given is kept, and its saving isn't counted again" {
  tuned = tune(adder(1), [row([63, 63])], off_by_at_most(6), 99)
  expect tuned.program == adder(2) and tuned.energy_before == 317 and tuned.energy_saved() == 3

  // No sample reaches this addition, so a search that began afresh would leave it exact.
  var code = Builder()
  (a, end) = (code.register(), code.label())
  code.jump(end)
  code.add(a, a, a, level: 5)
  code.place(end)
  expect tune(code.finish(), [dot(0)], flawless, 99).program == code.finish()
}

test "a search needs samples that the program can run on" {
  expect tune(adder(0), [], off_by_at_most(6), 99) fails :no_samples
  expect tune(adder(0), [row([1, 2]), dot(1)], off_by_at_most(6), 99) fails :faulted(
    1,
    :read_outside(Access { at: 2, x: 1, y: 0 }),
  )
  expect tune(adder(0), [row([1, 2])], off_by_at_most(6), 4) fails :faulted(0, :too_many_steps(4))
}

test "a search fails if only the program faults, or only its exact version" {
  // 1 + 1 is 2, or 1 at level 1. The column is that sum with either of those bits flipped.
  (flipped, is_exact_at_fault) = each((u16(1), true), (u16(2), false))
  var code = Builder()
  (zero, one, bit) = (code.register(), code.register(1), code.register(flipped))
  x = code.register()
  code.add(x, one, one, level: 1)
  code.accept(x, x)
  code.bit_xor(x, x, bit)
  code.read_pixel(x, x, zero)
  sound = if is_exact_at_fault { code.finish() } else { code.finish().made_exact() }
  expect machine.run(sound, dot(0), 99) succeeds
  fault = Fault.read_outside(Access { at: 5, x: 3, y: 0 })
  error: TuneError = if is_exact_at_fault {
    :faulted_when_exact(1, fault)
  } else {
    :faulted(1, fault)
  }

  expect tune(code.finish(), [row([0, 0, 0, 0]), dot(0)], flawless, 99) fails error
}

test "arithmetic that no sample reaches stays exact" {
  var code = Builder()
  (a, end) = (code.register(), code.label())
  code.jump(end)
  code.add(a, a, a)
  code.place(end)
  expect tune(code.finish(), [dot(0)], off_by_at_most(255), 99).program == code.finish()
}

test "an accepted counter isn't relaxed into a loop that never ends" {
  var code = Builder()
  (counter, one, five, top) = (code.register(), code.register(1), code.register(5), code.label())
  code.place(top)
  code.add(counter, counter, one)
  code.accept(counter, counter)
  code.branch(:below, counter, five, top)
  expect code.finish().can_relax(2)
  expect tune(code.finish(), [dot(0)], off_by_at_most(255), machine.default_max_steps)
      .energy_saved()
    == 0
}

test "an accepted address is relaxed up to the level at which it would leave the picture" {
  // 8 - 7 is 1, and levels 1 to 3 make it 2, 4 and 8.
  var code = Builder()
  (zero, eight, seven, x) = (code.register(), code.register(8), code.register(7), code.register())
  code.subtract(x, eight, seven)
  code.accept(x, x)
  code.read_pixel(x, x, zero)
  code.write_pixel(zero, zero, x)
  tuned = tune(code.finish(), [row([9, 9, 9, 9, 9])], flawless, 99)
  expect tuned.program.instructions[2].level() == 2
}

test "a relaxation that makes one sample dearer isn't kept, though the total would fall" {
  // Relaxing the addition turns 1 + 1 into 1, which no longer skips the division.
  var code = Builder()
  (zero, one, a, end) = (code.register(), code.register(1), code.register(), code.label())
  code.read_pixel(a, zero, zero)
  code.add(a, a, a)
  code.accept(a, a)
  code.branch(:not_equal, a, one, end)
  code.divide(a, a, a)
  code.place(end)
  samples = List.filled(30, dot(0))
  expect tune(code.finish(), samples, flawless, 99).energy_saved() == 30 * 45
  expect tune(code.finish(), samples + [dot(1)], flawless, 99).energy_saved() == 0
}

test "with a correction, a sample may give back some of what it has saved" {
  // Relaxing the addition turns 1 + 1 into 1, which no longer skips a load. The multiplication has
  // saved more than that by then.
  has_correction = each(false, true)
  var code = Builder()
  (zero, one, a, end) = (code.register(), code.register(1), code.register(), code.label())
  code.multiply(a, zero, zero)
  if has_correction { code.correct(a, a) }
  code.read_pixel(a, zero, zero)
  code.add(a, a, a)
  code.accept(a, a)
  code.branch(:not_equal, a, one, end)
  code.load(a, :first, zero)
  code.place(end)
  tuned = tune(code.finish(), [dot(0), dot(1)], flawless, 99)
  expect tuned.energy_saved() == 2 * 600 + if has_correction { 2 * 45 - 80 } else { 0 }
}

test "an amount that ends a loop isn't put back to 0, and no trial is waited for without it" {
  // At level 15, 1 + 1 is 1, so only the correction keeps the counter going.
  var code = Builder()
  (counter, one, two, top) = (code.register(1), code.register(1), code.register(2), code.label())
  code.place(top)
  code.add(counter, counter, one, level: 15)
  code.correct(counter, counter, 1)
  code.accept(counter, counter)
  code.branch(:below, counter, two, top)
  found = search_alone(code.finish(), [dot(0)], flawless, machine.default_max_steps, Chip())
  expect found.program == code.finish()

  // Only running the zeros for `max_steps` shows that they give no binary.
  expect tune(code.finish(), [dot(0)], flawless, 1_000_000).program == code.finish()
}

test "the zeros are tuned even if they start out running for far longer than the program" {
  // At level 15, 1 + 1 is 1, which skips the loop. So does the amount, but not both together.
  var code = Builder()
  (one, a, counter, end) = (code.register(1), code.register(), code.register(), code.label())
  code.add(a, one, one)
  code.correct(a, a, -1)
  code.accept(a, a)
  code.branch(:equal, a, one, end)
  code.begin_loop(counter, code.register(1000))
  code.end_loop()
  code.place(end)
  tuned = tune(code.finish(), [dot(0)], flawless, 9999)
  expect tuned.energy_saved() == 45 + 48
}

test "the search goes on from the zeros' result, once it has put back what wasn't reached" {
  // At any level but 0, 1 * 1 is 0. Only then is the correction reached, and its amount mends that.
  var code = Builder()
  (zero, a, skip) = (code.register(), code.register(1), code.label())
  code.multiply(a, a, a)
  code.accept(a, a)
  code.branch(:not_equal, a, zero, skip)
  code.correct(a, a, 1)
  code.place(skip)
  code.write_pixel(zero, zero, a)
  found = from_zeros(task_for(code.finish(), [dot(0)], flawless, 99, Chip()))
    else panic("the zeros give a binary")
  expect found.program.instructions[1].level() == 15 and found.program.instructions[4].amount() == 1
}

const step_limit = 200

fn without_correction(instruction: Instruction) -> Instruction {
  if instruction is :correct(to, from, _) { :move(to, from) } else { instruction }
}

fn plainly_exact(program: Program) -> List<Instruction> {
  program.instructions.map(each => without_correction(each).at_level(0))
}

// Measures by the plain processor, and returns none if the program faults.
fn plain_measurement(program: Program, sample: Sample) -> Measurement? {
  :finished(ideal) = plain.run(plainly_exact(program), sample, step_limit) else return none
  :finished(run) = plain.run(program.instructions, sample, step_limit) else return none
  errors = List.filled_by(
    run.thumbnail.pixels.size,
    i => Int(run.thumbnail.pixels[i]) - Int(ideal.thumbnail.pixels[i]),
  )
  error = Difference {
    pixel_count: errors.size,
    squared_error: errors.sum(each => each * each),
    signed_error: errors.sum(),
    worst_pixel: u8(errors.map(each => each.abs()).max() else 0),
  }

  Measurement { error, energy: run.energy }
}

test "on random programs, the report is true, and no one instruction could save more" (seed: u64) {
  var rng = random.new(seed)
  expect_true_report(Program.new(generate.code(edit rng)), edit rng)
}

test "that also holds of programs that were given with some levels and amounts" (seed: u64) {
  var rng = random.new(seed)
  expect_true_report(with_random_settings(generate.code(edit rng), edit rng), edit rng)
}

test "that also holds of programs whose correction is likely to help" (seed: u64) {
  var rng = random.new(seed)
  expect_true_report(Program.new(generate.correctable_code(edit rng)), edit rng)
}

test "that also holds on a chip that lacks some levels, and no other level is used" (seed: u64) {
  var rng = random.new(seed)
  code = random_code(edit rng)
  program = if rng.below(3) == 0 { Program.new(code) } else { with_random_settings(code, edit rng) }
  expect_true_report_on(
    random_chip(edit rng),
    program,
    random_samples(edit rng),
    random_limit(edit rng),
  )
}

// Its errors are likely to cancel, and its amounts to depend on its levels.
test "that also holds of a program that was tuned for another chip" (seed: u64) {
  var rng = random.new(seed)
  program = Program.new(random_code(edit rng))
  (samples, limit) = (random_samples(edit rng), random_limit(edit rng))
  other = each(Chip(), random_chip(edit rng))
  tuned = tune(program, samples, limit, step_limit, other) catch :faulted(_, _) { return }
  expect_true_report_on(random_chip(edit rng), tuned.program, samples, limit)
}

test "that also holds of programs whose path depends on their levels" (seed: u64) {
  var rng = random.new(seed)
  for _ in 0..20 {
    code = generate.forking_code(edit rng)
    program = if rng.below(3) == 0 {
      Program.new(code)
    } else {
      with_random_settings(code, edit rng)
    }

    chip = if rng.below(3) == 0 { Chip() } else { random_chip(edit rng) }
    expect_true_report_on(chip, program, random_dots(edit rng), random_limit(edit rng))
  }
}

test "that also holds when a drop steers a sample another way" (seed: u64) {
  var rng = random.new(seed)
  for _ in 0..50 {
    (program, chip) = (forking_program(edit rng), shallow_chip(edit rng))
    limit = off_by_at_most(u8(rng.below(3)))
    expect_true_report_on(chip, program, random_dots(edit rng), limit)
  }
}

test "listing all sixteen levels is the same as listing nothing" (seed: u64) {
  var rng = random.new(seed)
  program = with_random_settings(random_code(edit rng), edit rng)
  (samples, limit) = (random_samples(edit rng), random_limit(edit rng))
  levels = List<Level>.filled_by(16, i => 15 - i)
  chip = Chip(levels, levels + levels)
  unlisted = tune(program, samples, limit, step_limit) catch error {
    expect tune(program, samples, limit, step_limit, chip) fails error
    return
  }

  expect tune(program, samples, limit, step_limit, chip) == unlisted
}

test "offering corrections never loses" (seed: u64) {
  var rng = random.new(seed)
  var program = Program.new(random_code(edit rng))
  for at in 0..program.instructions.size {
    if program.can_relax(at) and rng.below(4) == 0 { program.set_level(at, rng.below(3)) }
  }

  (samples, limit) = (random_samples(edit rng), random_limit(edit rng))
  expect_no_loss_to_moves(each(Chip(), random_chip(edit rng)), program, samples, limit)
}

test "offering corrections never loses when the path depends on the levels" (seed: u64) {
  var rng = random.new(seed)
  for _ in 0..20 {
    (program, chip) = (forking_program(edit rng), shallow_chip(edit rng))
    expect_no_loss_to_moves(chip, program, random_dots(edit rng), off_by_at_most(u8(rng.below(9))))
  }
}

fn expect_no_loss_to_moves(chip: Chip, program: Program, samples: [Sample], limit: ErrorLimit) {
  moves = Program.new(program.instructions.map(without_correction))
  with_moves = tune(moves, samples, limit, step_limit, chip) catch error {
    // An amount may make up for a level that has dropped.
    if error is :over_limit_on_chip(_) | :dearer_on_chip(_) and chip != Chip() { return }
    expect tune(program, samples, limit, step_limit, chip) fails error
    return
  }

  expect tune(program, samples, limit, step_limit, chip).energy_after <= with_moves.energy_after
}

test "giving amounts never loses to giving zeros" (seed: u64) {
  var rng = random.new(seed)
  for _ in 0..20 {
    is_forking = rng.below(2) == 0
    code = if is_forking { generate.forking_code(edit rng) } else { random_code(edit rng) }
    samples = if is_forking { random_dots(edit rng) } else { random_samples(edit rng) }
    limit = random_limit(edit rng)
    var program = with_random_settings(code, edit rng)
    if rng.below(3) == 0 {
      earlier = tune(Program.new(code), samples, limit, step_limit) catch _ { continue }
      program = earlier.program
    }

    chip = if rng.below(2) == 0 { Chip() } else { random_chip(edit rng) }
    expect_no_loss_to_zeros(chip, program, samples, limit)
  }
}

fn expect_no_loss_to_zeros(chip: Chip, program: Program, samples: [Sample], limit: ErrorLimit) {
  before = samples.filter_map(sample => plain_measurement(program, sample))
  if before.size < samples.size or not before.all(each => limit.allows(each.error)) { return }

  zeros = Program.new(program.instructions.map(each => {
    if each is :correct(to, from, _) { Instruction.correct(to, from, 0) } else { each }
  }))

  rival = tune(zeros, samples, limit, step_limit, chip) catch _ { return }
  after = samples.filter_map(sample => plain_measurement(rival.program, sample))
  if any i in 0..samples.size { after[i].energy > before[i].energy } { return }
  expect tune(program, samples, limit, step_limit, chip).energy_after <= rival.energy_after
}

fn random_code(edit rng: Rng) -> List<Instruction> {
  if rng.below(2) == 0 { generate.code(edit rng) } else { generate.correctable_code(edit rng) }
}

fn with_random_settings(code: [Instruction], edit rng: Rng) -> Program {
  var program = Program.new(copy code)
  for at in 0..program.instructions.size {
    // Most levels are shallow, since a deep one seldom starts within the limit.
    if program.can_relax(at) {
      program.adjust(at, generate.setting(edit rng, 1 + rng.below(16)))
    }
  }

  program
}

// Only what's accepted has a level, so it mostly starts within a tight limit, and a drop often
// changes its path.
fn forking_program(edit rng: Rng) -> Program {
  var program = Program.new(generate.forking_code(edit rng))
  for at in 1..program.instructions.size {
    if program.instructions[at] is :accept(_, _) { program.set_level(at - 1, rng.below(5)) }
  }

  program
}

fn shallow_chip(edit rng: Rng) -> Chip {
  levels: List<Level> = [1 + rng.below(4), 1 + rng.below(6)]
  Chip(levels, levels)
}

fn random_chip(edit rng: Rng) -> Chip { Chip(generate.levels(edit rng), generate.levels(edit rng)) }

fn random_samples(edit rng: Rng) -> List<Sample> {
  List.filled_by(1 + rng.below(3), _ => generate.sample(edit rng))
}

fn random_dots(edit rng: Rng) -> List<Sample> {
  List.filled_by(1 + rng.below(2), _ => generate.dot(edit rng))
}

fn random_limit(edit rng: Rng) -> ErrorLimit {
  ErrorLimit { min_psnr: F64(rng.below(50)), max_pixel_error: u8(255 >> rng.below(9)) }
}

fn is_on_chip(instruction: Instruction, chip: Chip) -> Bool {
  :arithmetic(unit, level, _, _, _) = instruction else return true
  chip.has(unit, level)
}

fn plainly_dropped(program: Program, chip: Chip) -> Program {
  var code = copy program.instructions
  for edit each in code {
    while not is_on_chip(each, chip) { each = each.at_level(each.level() - 1) }
  }

  Program.new(code)
}

fn plainly_reached(program: Program, samples: [Sample]) -> Set<Int> {
  var reached = Set<Int>()
  for sample in samples {
    :finished(run) = plain.run(program.instructions, sample, step_limit) else panic("it faulted")
    for at, count in run.counts {
      if count > 0 { _ = reached.add(at) }
    }
  }

  reached
}

// Returns each program that has one instruction at a deeper level of the chip.
fn one_step_on(program: Program, chip: Chip) -> List<Program> {
  var programs = List<Program>()
  for at, instruction in program.instructions {
    if instruction is not :arithmetic(_, _, _, _, _) or not program.can_relax(at) { continue }
    for level in instruction.level() + 1..16 {
      if not is_on_chip(instruction.at_level(level), chip) { continue }
      var deeper = copy program
      deeper.set_level(at, level)
      programs.push(deeper)
    }
  }

  programs
}

fn would_do(program: Program, samples: [Sample], limit: ErrorLimit, before: [Measurement]) -> Bool {
  after = samples.filter_map(sample => plain_measurement(program, sample))
  after.size == samples.size and every i in 0..samples.size {
    limit.allows(after[i].error) and after[i].energy <= before[i].energy
  }
}

fn is_true_fault(error: TuneError, program: Program, samples: [Sample]) -> Bool {
  (code, exact) = (program.instructions, plainly_exact(program))
  match error {
    :faulted(i, fault) => plain.run(code, samples[i], step_limit) == :faulted(fault)
    :faulted_when_exact(i, fault) => plain.run(exact, samples[i], step_limit) == :faulted(fault)
      and plain.run(code, samples[i], step_limit) is :finished(_)
    else => false
  }
}

fn expect_true_report(program: Program, edit rng: Rng) {
  expect_true_report_on(Chip(), program, random_samples(edit rng), random_limit(edit rng))
}

fn expect_true_report_on(chip: Chip, program: Program, samples: [Sample], limit: ErrorLimit) {
  before = samples.filter_map(sample => plain_measurement(program, sample))
  if before.size < samples.size {
    _ = tune(program, samples, limit, step_limit, chip) catch error {
      expect is_true_fault(error, program, samples)
      expect check(program, samples, limit, step_limit) fails error
      return
    }

    panic("a fault wasn't reported")
  }

  if before.find_where(each => not limit.allows(each.error)) is some(i) {
    expect tune(program, samples, limit, step_limit, chip) fails TuneError.already_over_limit(i)
    return
  }

  dropped = plainly_dropped(program, chip)
  start = samples.filter_map(sample => plain_measurement(dropped, sample))
  if start.size < samples.size {
    expect tune(program, samples, limit, step_limit, chip) fails :faulted_on_chip(_, _)
    return
  }

  tuned = tune(program, samples, limit, step_limit, chip) catch error {
    expect error is :over_limit_on_chip(over) and not limit.allows(start[over].error)
      or error is :dearer_on_chip(dearer) and start[dearer].energy > before[dearer].energy
    expect not one_step_on(dropped, chip).any(each => would_do(each, samples, limit, before))
    return
  }

  result = Program.from_binary(tuned.binary)
  after = samples.filter_map(sample => plain_measurement(result, sample))
  expect result == tuned.program and result.made_exact() == program.made_exact()
  expect result.instructions.all(each => is_on_chip(each, chip))
  expect every at, given in dropped.instructions {
    result.instructions[at].level() >= given.level()
  }

  reached = plainly_reached(result, samples)
  expect every at, given in dropped.instructions {
    reached.has(at) or result.instructions[at] == given
  }

  expect after.size == samples.size and tuned.errors == after.map(each => each.error)
  expect tuned.errors.all(
    error => error.psnr() >= limit.min_psnr and error.worst_pixel <= limit.max_pixel_error
  )
  expect tuned.energy_before == before.sum(each => each.energy)
  expect tuned.energy_after == after.sum(each => each.energy)
  expect every i in 0..samples.size { after[i].energy <= before[i].energy }

  ceiling = if program.instructions.any(each => each is :correct(_, _, _)) { before } else { after }
  for at, instruction in result.instructions {
    if not result.can_relax(at) { continue }

    // For a correction, each of these puts the amount back to 0.
    for level in instruction.level() + 1..16 {
      if not is_on_chip(instruction.at_level(level), chip) { continue }
      var cheaper = copy result
      cheaper.adjust(at, Setting { level, amount: 0 })
      other = samples.filter_map(sample => plain_measurement(cheaper, sample))
      expect other.size < samples.size
        or other.sum(each => each.energy) >= tuned.energy_after
        or any i in 0..samples.size {
          other[i].energy > ceiling[i].energy or not limit.allows(other[i].error)
        }
    }
  }
}

test "a program that never ends is reported without waiting for it on every sample" {
  samples = List.filled(4000, dot(0))
  expect tune(Program([:jump(0)]), samples, flawless, 50_000_000) fails :faulted(
    0,
    :too_many_steps(50_000_000),
  )
}
