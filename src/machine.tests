import random
import /tests/generate
import /tests/plain { Outcome }
import ./instruction { Condition, Operation, Shift }
import ./lanes { Access }
import /tests/helpers { r }

fn outcome(program: Program, sample: Sample, max_steps: Size) -> Outcome {
  :finished(run(program, sample, max_steps) catch fault { return :faulted(fault) })
}

fn tiny_sample() -> Sample {
  Sample { picture: Picture(3, 1, [7, 3, 200]), thumbnail_width: 2, thumbnail_height: 1 }
}

test "a run, worked by hand" {
  program = Program.new([
    :set(r(5), 1),
    :read_pixel(r(6), r(4), r(4)),
    :read_pixel(r(7), r(5), r(4)),
    :arithmetic(:add, 2, r(6), r(6), r(7)),
    :write_pixel(r(5), r(4), r(6)),
  ])

  expect run(program, tiny_sample(), 5) == Run {
    thumbnail: Picture(2, 1, [0, 7]),
    energy: 16 + 80 + 80 + 58 + 80,
    counts: [1, 1, 1, 1, 1],
  }

  expect run(program, tiny_sample(), 4) fails :too_many_steps(4)
}

test "a program can't reach outside its pictures, or run forever" {
  expect run(Program([:read_pixel(r(4), r(0), r(4))]), tiny_sample(), 9) fails :read_outside(
    Access { at: 0, x: 3, y: 0 }
  )
  expect run(Program([:write_pixel(r(4), r(3), r(4))]), tiny_sample(), 9) fails :write_outside(
    Access { at: 0, x: 0, y: 1 }
  )
  expect run(Program([:jump(0)]), tiny_sample(), 1000) fails :too_many_steps(1000)
}

// README.md gives this limit, which would take too long to reach in a test.
expect default_max_steps == 10_000_000_000

test "each operation and condition matches the plain processor at the edges of a word" {
  edges: List<u16> = [0, 1, 255, 256, 0x7fff, 0x8000, 0xffff]
  (a, b) = (each(edges), each(edges))
  steps = Operation.all.map(operation => Instruction.exact(operation, r(6), r(6), r(7)))
    + Shift.all.map(shift => Instruction.shift(shift, r(6), r(6), Int(b) % 16))
    + Condition.all.map(condition => Instruction.branch(condition, r(6), r(7), 4))
    + [Instruction.correct(r(6), r(6), i16.wrap(b))]
  for step in steps {
    // The thumbnail gets both halves of the result.
    code: List<Instruction> = [
      :set(r(6), a),
      :set(r(7), b),
      step,
      :set(r(7), 255),
      :exact(:bit_and, r(7), r(7), r(6)),
      :write_pixel(r(4), r(4), r(7)),
      :shift(:right, r(6), r(6), 8),
      :write_pixel(r(1), r(4), r(6)),
    ]

    expect outcome(Program(code), tiny_sample(), 9) == plain.run(code, tiny_sample(), 9)
  }
}

// The plain processor also panics if a rough value steers.
test "random programs, relaxed wherever that's allowed, match the plain processor" (seed: u64) {
  var rng = random.new(seed)
  for _ in 0..10 {
    var program = Program.new(generate.code(edit rng))
    for at in 0..program.instructions.size {
      if program.can_relax(at) { program.adjust(at, generate.setting(edit rng, 16)) }
    }

    sample = generate.sample(edit rng)
    expect outcome(program, sample, 300) == plain.run(program.instructions, sample, 300)
    expect Program.from_binary(program.binary()) == program
  }
}
