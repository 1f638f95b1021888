import random
import /tests/generate
import ./instruction { Register }

const zero = Register { number: 5 }
const a = Register { number: 6 }
const b = Register { number: 7 }
const rough_a = Instruction.arithmetic(:add, 3, a, zero, zero)

test "a rough value can't be an address or be compared" {
  uses_of_a: List<Instruction> = [
    :read_pixel(b, a, zero),
    :read_pixel(b, zero, a),
    :write_pixel(a, zero, zero),
    :write_pixel(zero, a, zero),
    :load(b, :first, a),
    :store(:second, a, zero),
    :branch(:equal, a, zero, 2),
    :branch(:less, zero, a, 2),
  ]

  for use in uses_of_a {
    expect Program.new([rough_a, use]) fails :rough_value_steers(0)
    expect Program.new([rough_a.at_level(0), use]) succeeds
    expect Program.new([rough_a, :accept(a, a), use]) succeeds
    expect Program.new([rough_a, :set(a, 0), use]) succeeds
  }
}

test "a rough value can be stored, and be a pixel" {
  expect Program.new([rough_a, :store(:first, zero, a), :write_pixel(zero, zero, a)]) succeeds
}

test "exact instructions pass roughness on" {
  steps: List<Instruction> = [
    :move(b, a),
    :correct(b, a, 0),
    :arithmetic(:multiply, 0, b, zero, a),
    :exact(:min, b, a, zero),
    :shift(:right, b, a, 15),
  ]

  for step in steps {
    expect Program.new([rough_a, step, :load(b, :first, b)]) fails :rough_value_steers(0)
  }
}

test "accepting a value into another register leaves the first one rough" {
  expect Program.new([rough_a, :accept(b, a), :load(b, :first, a)]) fails :rough_value_steers(0)
}

test "memory doesn't make a value exact, and one bank doesn't spoil the other" {
  start: List<Instruction> = [rough_a, :store(:first, zero, a), :store(:first, b, zero)]
  expect Program.new(
    start + [:load(b, :first, zero), :load(b, :first, b)]
  ) fails :rough_value_steers(0)
  expect Program.new(start + [:load(b, :second, zero), :load(b, :first, b)]) succeeds
}

test "a rough value is followed around a loop, and past a skipped accept" {
  expect Program.new([
    :load(b, :first, b),
    :move(b, a),
    rough_a,
    :jump(0),
  ]) fails :rough_value_steers(2)
  expect Program.new([
    rough_a,
    :branch(:equal, b, zero, 3),
    :accept(a, a),
    :load(b, :first, a),
  ]) fails :rough_value_steers(0)
}

test "a target can be the end, but not past it" {
  expect Program.new([]) succeeds
  expect Program.new([:jump(1)]) succeeds
  expect Program.new([:jump(2)]) fails :target_past_end(0)
  expect Program.new([rough_a, :branch(:equal, b, b, 3)]) fails :target_past_end(1)
}

test "the longest program is checked, even if it runs from its last instruction to its first" {
  var code = List<Instruction>.filled_by(max_instructions, at => :jump(u16(max(at - 1, 0))))
  code[0] = :load(b, :first, a)
  code[max_instructions - 2] = rough_a
  code[max_instructions - 1] = :jump(max_instructions - 3)
  expect Program.new(code) fails :rough_value_steers(max_instructions - 2)
  expect Program.new(code + [:jump(0)]) fails :too_long
}

test "a binary is checked like any other program" {
  program = Program.new([rough_a.at_level(0), :load(b, :first, a)])
  var binary = program.binary()
  expect binary == concat(["CEI1", [0x05, 0x00, 0xc5, 0x10], [0x00, 0x00, 0xe6, 0x48]])
  expect Program.from_binary(binary) == program
  expect Program.from_binary(binary[..11]) fails :not_a_binary
  expect Program.from_binary(binary[4..]) fails :not_a_binary

  binary[5] = 3  // This is the addition's level.
  expect Program.from_binary(binary) fails :rough_value_steers(0)
  binary[8] = 1
  expect Program.from_binary(binary) fails :unknown_instruction(1)
}

test "a listing shows what's relaxed and what can't be" {
  var program = Program.new([rough_a.at_level(0), :load(b, :first, a), rough_a])
  expect [-1, 0, 1, 2, 3].map(at => program.can_relax(at)) == [false, false, false, true, false]
  program.set_level(2, 9)
  expect program.listing().lines()
    == ["    0  add r6, r5, r5  ; steers", "    1  load r7, first[r6]", "    2  add~9 r6, r5, r5"]

  expect program.made_exact().instructions[2] == rough_a.at_level(0)
}

test "setting a level leaves a correction's amount, and setting an amount leaves a level" {
  var program = Program([rough_a, :correct(a, a, 7)])
  program.set_level(1, 9)
  program.set_amount(0, 9)
  expect program.instructions == [rough_a, :correct(a, a, 7)]
}

// Follows an instruction's result forward, through each register or bank that it could be in at
// each position.
fn may_steer(code: [Instruction], source: Int, result: Register) -> Bool {
  var pending: List<(Int, Text)> = [(source + 1, "{result}")], seen = Set<(Int, Text)>()
  while pending.pop() is some((at, holder)) {
    if at == code.size or not seen.add((at, holder)) { continue }

    (steering, from, to): (Text, Text, Text) = match code[at] {
      :set(to, _) | :accept(to, _) => ("", "", "{to}")
      :move(to, x) | :correct(to, x, _) | :shift(_, to, x, _) => ("", "{x}", "{to}")
      :arithmetic(_, _, to, x, y) | :exact(_, to, x, y) => ("", "{x} {y}", "{to}")
      :read_pixel(to, x, y) => ("{x} {y}", "", "{to}")
      :load(to, bank, x) => ("{x}", "{bank.name}", "{to}")
      :store(bank, x, y) => ("{x}", "{y} {bank.name}", "{bank.name}")
      :write_pixel(x, y, _) | :branch(_, x, y, _) => ("{x} {y}", "", "")
      :jump(_) => ("", "", "")
    }

    if steering.words().has(holder) { return true }
    nexts: List<Int> = match code[at] {
      :jump(target) => [target]
      :branch(_, _, _, target) => [target, at + 1]
      else => [at + 1]
    }

    for next in nexts {
      if holder != to { pending.push((next, holder)) }
      if from.words().has(holder) { pending.push((next, to)) }
    }
  }

  false
}

// The proofs would also hold of a check that refused everything.
test "an instruction is only refused if some path takes its result to an address or a branch" (
  seed: u64,
) {
  var rng = random.new(seed)
  code = generate.code(edit rng)
  for at, instruction in code {
    :arithmetic(_, _, to, _, _) | :correct(to, _, _) = instruction else continue
    var relaxed = copy code
    relaxed[at] = instruction.with_setting(Setting { level: 1, amount: -1 })
    expect Program.new(code).can_relax(at) == not may_steer(code, at, to)
    if may_steer(code, at, to) {
      expect Program.new(relaxed) fails InvalidProgram.rough_value_steers(at)
    } else {
      expect Program.new(relaxed) succeeds
    }
  }
}
