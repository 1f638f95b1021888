import random
import ./machine
import ./picture { Picture, Sample }
import /tests/helpers { r }

test "each call adds its instruction, after the registers' first values" {
  var code = Builder()
  (top, end) = (code.label(), code.label())
  a = code.register()
  code.place(top)
  code.set(a, 9)
  b = code.register(7)
  c = code.thumbnail_height
  code.move(a, b)
  code.add(a, b, c)
  code.subtract(a, b, c, level: 2)
  code.multiply(a, b, c, level: 3)
  code.accept(a, b)
  code.divide(a, b, c)
  code.min(a, b, c)
  code.max(a, b, c)
  code.bit_and(a, b, c)
  code.bit_or(a, b, c)
  code.bit_xor(a, b, c)
  code.shift_left(a, b, 1)
  code.shift_right(a, b, 2)
  code.shift_right_signed(a, b, 3)
  code.read_pixel(a, code.picture_width, code.picture_height)
  code.write_pixel(a, b, c)
  code.load(a, :first, b)
  code.store(:second, a, b)
  code.branch(:less, a, b, end)
  code.jump(top)
  code.correct(a, b)
  code.correct(a, b, -30)
  code.place(end)
  expect code.finish().instructions.map(instruction => "{instruction}") == [
    "set r5, 7",
    "set r4, 9",
    "move r4, r5",
    "add r4, r5, r3",
    "subtract~2 r4, r5, r3",
    "multiply~3 r4, r5, r3",
    "accept r4, r5",
    "divide r4, r5, r3",
    "min r4, r5, r3",
    "max r4, r5, r3",
    "bit_and r4, r5, r3",
    "bit_or r4, r5, r3",
    "bit_xor r4, r5, r3",
    "shift_left r4, r5, 1",
    "shift_right r4, r5, 2",
    "shift_right_signed r4, r5, 3",
    "read_pixel r4, [r0, r1]",
    "write_pixel [r4, r5], r3",
    "load r4, first[r5]",
    "store second[r4], r5",
    "branch_less r4, r5, 24",
    "jump 1",
    "correct r4, r5, +0",
    "correct r4, r5, -30",
  ]
}

test "loops nest, and one with a count of 0 is skipped" {
  var code = Builder()
  (x, y, value, zero) = (code.register(), code.register(), code.register(), code.register())
  code.begin_loop(y, code.thumbnail_height)
  code.begin_loop(x, code.thumbnail_width)
  code.read_pixel(value, y, x)
  code.write_pixel(x, y, value)
  code.end_loop()
  code.end_loop()
  code.begin_loop(x, zero)
  code.write_pixel(zero, zero, zero)
  code.end_loop()

  sample = Sample {
    picture: Picture(3, 2, [1, 2, 3, 4, 5, 6]),
    thumbnail_width: 2,
    thumbnail_height: 3,
  }

  expect machine.run(code.finish(), sample, 1000).thumbnail == Picture(2, 3, [1, 4, 2, 5, 3, 6])
}

test "a rough count is refused until it's accepted" {
  is_accepted = each(false, true)
  var code = Builder()
  (counter, count) = (code.register(), code.register())
  code.add(count, code.picture_width, code.picture_width, level: 1)
  if is_accepted { code.accept(count, count) }
  code.begin_loop(counter, count)
  code.end_loop()
  if is_accepted {
    expect code.finish() succeeds
  } else {
    expect code.finish() fails InvalidProgram.rough_value_steers(1)
  }
}

test "mistakes with labels and loops are reported" {
  var code = Builder()
  label = code.label()
  code.jump(label)
  expect code.finish() fails BuildError.label_not_placed
  code.place(label)
  expect code.place(label) fails :label_placed_twice
  expect code.end_loop() fails :unbalanced_loop
  code.begin_loop(code.picture_width, code.picture_height)
  expect code.finish() fails BuildError.unbalanced_loop
}

test "registers and instructions run out" {
  var code = Builder()
  for number in 4..32 { expect code.register().number == number }
  expect code.register() fails :out_of_registers

  end = code.label()
  for _ in 0..max_instructions + 1 { code.jump(end) }
  code.place(end)
  expect code.finish() fails InvalidProgram.too_long
}

fn strip(pixels: [u8]) -> Sample {
  picture = Picture(pixels.size, 1, copy pixels)
  Sample { picture, thumbnail_width: picture.width, thumbnail_height: 1 }
}

test "a loop doesn't count with a register that the program names by its number" {
  var code = Builder()
  code.begin_loop(r(5), code.thumbnail_width)
  code.read_pixel(r(4), r(5), r(6))
  code.write_pixel(r(5), r(6), r(4))
  code.end_loop()
  sample = strip([2, 3, 1, 5, 7, 9])
  expect machine.run(code.finish(), sample, 99).thumbnail == sample.picture
}

test "a register that the program has named by its number isn't handed out as new" {
  var code = Builder()
  code.set(r(4), 77)
  code.write_pixel(r(9), r(9), code.register(5))
  expect machine.run(code.finish(), strip([0]), 99).thumbnail.pixels == [5]
}

test "however a program gets its registers, they hold just what its calls put there" (seed: u64) {
  var rng = random.new(seed), code = Builder()
  var expected = Map<Register, Int>(), counters = Set<Register>(), depth = 0
  for _ in 0..rng.below(20) {
    (register, start) = if rng.below(2) == 0 {
      (r(4 + rng.below(12)), 0)
    } else {
      first = rng.below(3)
      new = code.register(u16(first))
      expect not expected.has(new)
      (new, first)
    }

    // Each loop runs twice, and each addition adds 1.
    if depth < 3 and not expected.has(register) and rng.below(3) == 0 {
      code.begin_loop(register, code.thumbnail_height)
      expected[register] = 2
      _ = counters.add(register)
      depth += 1
    } else if not counters.has(register) {
      code.add(register, register, code.picture_height)
      expected.get_or_insert(register, start) += 1 << depth
    }

    if depth > 0 and rng.below(4) == 0 {
      code.end_loop()
      depth -= 1
    }
  }

  for _ in 0..depth { code.end_loop() }

  // Row 1 of the thumbnail gets each register's value, in the column of its number.
  for register, _ in expected {
    code.set(r(0), u16(register.number))
    code.write_pixel(r(0), code.picture_height, register)
  }

  sample = Sample { ..strip([0]), thumbnail_width: 32, thumbnail_height: 2 }
  expect machine.run(code.finish(), sample, 999).thumbnail.pixels[32..]
    == List.filled_by(32, number => u8(expected.get(r(number)) else 0))
}

test "a register is in use wherever an instruction names it" (instruction: Instruction) {
  words = "{instruction}".split_in(ascii_set(" ,[]")).list()
  for number in 0..register_count {
    expect names(instruction, r(number)) == words.has("r{number}")
  }
}

test "loops need one register between them" {
  var code = Builder()
  for number in 4..31 {
    code.begin_loop(r(number), code.picture_width)
    code.end_loop()
  }

  expect code.finish().instructions[0] == :set(r(31), 1)
  code.set(r(31), 0)
  expect code.finish() fails BuildError.out_of_registers
}

test "a label from another builder is refused, and doesn't lead into a loop" {
  var other = Builder(), code = Builder()
  foreign = other.label()
  if each(false, true) {
    code.begin_loop(code.register(), code.picture_width)
    code.end_loop()
  }

  code.jump(foreign)
  expect code.finish() fails BuildError.unknown_label
  expect code.place(foreign) fails :unknown_label
}

type Nth = Int where 0 <= it < 3
type Call = label | place(Nth) | jump(Nth) | branch(Nth) | begin_loop | end_loop | register

test "each label leads to where it was placed, or else the program is refused" (calls: List<Call>) {
  // Until this builder has made its nth label, the other one's is used.
  var code = Builder(), other = Builder()
  var labels = List.filled_by(3, _ => other.label()), made = 0, depth = 0
  var placed = Set<Int>(), used = List<Int>()
  for call in calls.first_items(24) {
    match call {
      :label => if made < 3 {
        labels[made] = code.label()
        made += 1
      }
      :place(n) => if n < made and placed.add(n) {
        code.place(labels[n])
        code.set(r(0), u16(n))  // This marks the place.
      } else {
        expect code.place(labels[n]) fails
      }
      :jump(n) => code.jump(labels[n])
      :branch(n) => code.branch(:equal, r(0), r(0), labels[n])
      :begin_loop => {
        code.begin_loop(r(1), r(2))
        depth += 1
      }
      :end_loop => if depth > 0 {
        code.end_loop()
        depth -= 1
      }
      :register => _ = code.register(7)
    }

    if call is :jump(n) | :branch(n) { used.push(n) }
  }

  for _ in 0..depth { code.end_loop() }
  if not placed.has_all(Set.of(used)) {
    expect code.finish() fails
    return
  }

  instructions = code.finish().instructions
  reached = instructions.filter_map(each => if each is :jump(to) | :branch(:equal, _, _, to) {
    instructions[to]
  } else {
    none
  })

  expect reached == used.map(n => Instruction.set(r(0), u16(n)))
}

test "a loop can't count in the register that holds its count" {
  var code = Builder()
  expect code.begin_loop(code.thumbnail_width, code.thumbnail_width) fails :counter_is_count
  expect code.finish().instructions == []
}

test "with any two registers, a loop either counts up to its count or is refused" {
  (counter, count, times) = (r(each(0..8)), r(each(0..8)), each(0, 1, 3))
  var code = Builder()
  code.set(counter, 9)
  code.set(count, u16(times))
  code.begin_loop(counter, count) catch _ {
    expect counter == count
    return
  }

  code.set(r(30), 1)
  code.write_pixel(counter, r(31), r(30))
  code.end_loop()
  expect machine.run(code.finish(), strip([0, 0, 0, 0]), 99).thumbnail
    == Picture.drawn(4, 1, (x, _) => if x < times { 1 } else { 0 })
}
