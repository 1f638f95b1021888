// The emulator's inner loop. It runs `n` copies of a program on one sample, one in each lane of a
// vector. They differ only in the level or the amount of one instruction.
//
// Since rough values decide no address or branch, the copies take the same path, and 16 of them
// cost little more than one. Only an `accept` can make them part ways.

part lanes_proof

import ./arithmetic { Unit, level_count }
import ./flow
import ./instruction {
  Bank, Condition, Instruction, Operation, Register, Setting, Shift, is_same_but_for_setting,
  register_count,
}
import ./picture { Sample }
import ./processor { State }
import ./program { Program }
import ./steering

// `at` is the position of the instruction that couldn't be executed.
pub type Fault = read_outside(Access) | write_outside(Access) | too_many_steps(Size)
pub data Access { at: Int, x: Int, y: Int }

Fault is Shown {
  fn text(self) -> Text {
    match self {
      :read_outside(access) =>
        "instruction {access.at} read ({access.x}, {access.y}), which is outside the picture"
      :write_outside(access) =>
        "instruction {access.at} wrote ({access.x}, {access.y}), which is outside the thumbnail"
      :too_many_steps(limit) =>
        "the program was still running after {limit} instructions, which is max_steps"
    }
  }
}

// The instruction that has another setting in each lane.
pub data Varied<n> { at: Int, settings: [Setting; n] }

// `pixels` has each lane's thumbnail, and `counts` says how often each instruction was executed.
pub data Finished<n> { pixels: List<[u8; n]>, counts: List<Int> }

// The program that one lane runs.
pub spec fn code_of<n>(program: Program, varied: Varied<n>?, lane: Int) -> [Instruction] {
  code = program.instructions
  each = varied else return code
  if not (0 <= each.at < code.size and 0 <= lane < n) { return code }
  code.with_item_at(each.at, code[each.at].with_setting(each.settings[lane]))
}

// Whether the processor runs some code to its end, and gives one lane's pixels and these counts.
pub spec fn Finished.is_run_of(
  self,
  lane: Int,
  code: [Instruction],
  sample: Sample,
  max_steps: Size,
) -> Bool {
  last = processor.after(code, sample, max_steps)
  0 <= lane < n
    and processor.fault(code, sample, max_steps) is none
    and @pixels.size == sample.thumbnail_width * sample.thumbnail_height
    and (every i in 0..@pixels.size { @pixels[i][lane] == last.pixel(i) })
    and processor.are_counts(@counts, code, last.path)
}

pub spec fn all_finish<n>(
  program: Program,
  varied: Varied<n>?,
  sample: Sample,
  max_steps: Size,
  finished: Finished<n>,
) -> Bool {
  opaque

  every lane in 0..n {
    finished.is_run_of(lane, code_of(program, varied, lane), sample, max_steps)
  }
}

pub spec fn all_fault<n>(
  program: Program,
  varied: Varied<n>?,
  sample: Sample,
  max_steps: Size,
  fault: Fault,
) -> Bool {
  opaque

  every lane in 0..n {
    processor.fault(code_of(program, varied, lane), sample, max_steps) == fault
  }
}

spec fn has_accept(code: [Instruction]) -> Bool {
  opaque

  code.any(each => each is :accept(_, _))
}

// Instructions are decoded to one flat kind each, so that each takes a single dispatch.
type Kind =
  | set
  | move
  | accept
  | correct
  | add
  | subtract
  | multiply
  | exact_multiply
  | bit_and
  | bit_or
  | bit_xor
  | min
  | max
  | divide
  | left
  | right
  | right_signed
  | read_pixel
  | write_pixel
  | load
  | store
  | equal
  | not_equal
  | below
  | not_below
  | less
  | not_less
  | jump
  | end

type Slot = u8 where it < register_count
type Distance = u8 where it < 16

// A row of the table of sloppy columns. There's one for each level, and then the varied one. The
// last row has the varied amounts instead, which a correction adds to its own.
type MaskRow = u8 where it < mask_rows

const varied_levels = level_count
const varied_amounts = level_count + 1
const mask_rows = level_count + 2

// `number` is a constant, an amount, a bank or a target. For a pixel that's written, `to` is its
// value.
data Step {
  kind: Kind,
  to: Slot = 0,
  a: Slot = 0,
  b: Slot = 0,
  mask: MaskRow = 0,
  distance: Distance = 0,
  number: u16 = 0,
}

fn decode(instruction: Instruction, is_varied: Bool) -> Step {
  match instruction {
    :set(to, number) => Step { kind: :set, to: slot(to), number }
    :move(to, a) => Step { kind: :move, to: slot(to), a: slot(a) }
    :accept(to, a) => Step { kind: :accept, to: slot(to), a: slot(a) }
    :correct(to, a, amount) => Step {
      kind: :correct,
      to: slot(to),
      a: slot(a),
      mask: if is_varied { varied_amounts } else { 0 },
      number: if is_varied { 0 } else { u16.wrap(amount) },
    }
    :arithmetic(unit, level, to, a, b) => {
      mask = u8(if is_varied { varied_levels } else { level })
      kind = if unit == :multiply and mask == 0 { :exact_multiply } else { unit_kind(unit) }
      Step { kind, to: slot(to), a: slot(a), b: slot(b), mask }
    }
    :exact(operation, to, a, b) => Step {
      kind: operation_kind(operation),
      to: slot(to),
      a: slot(a),
      b: slot(b),
    }
    :shift(shift, to, a, distance) => Step {
      kind: shift_kind(shift),
      to: slot(to),
      a: slot(a),
      distance: u8(distance),
    }
    :read_pixel(to, x, y) => Step { kind: :read_pixel, to: slot(to), a: slot(x), b: slot(y) }
    :write_pixel(x, y, value) => Step {
      kind: :write_pixel,
      to: slot(value),
      a: slot(x),
      b: slot(y),
    }
    :load(to, bank, address) => Step {
      kind: :load,
      to: slot(to),
      a: slot(address),
      number: u16(Int(bank)),
    }
    :store(bank, address, value) => Step {
      kind: :store,
      a: slot(address),
      b: slot(value),
      number: u16(Int(bank)),
    }
    :branch(condition, a, b, target) => Step {
      kind: branch_kind(condition),
      a: slot(a),
      b: slot(b),
      number: target,
    }
    :jump(target) => Step { kind: :jump, number: target }
  }
}

fn slot(register: Register) -> Slot { u8(register.number) }

table unit_kind(unit: Unit) -> Kind {
  :add      => :add
  :subtract => :subtract
  :multiply => :multiply
}

table operation_kind(operation: Operation) -> Kind {
  :bit_and => :bit_and
  :bit_or  => :bit_or
  :bit_xor => :bit_xor
  :min     => :min
  :max     => :max
  :divide  => :divide
}

table shift_kind(shift: Shift) -> Kind {
  :left         => :left
  :right        => :right
  :right_signed => :right_signed
}

table branch_kind(condition: Condition) -> Kind {
  :equal     => :equal
  :not_equal => :not_equal
  :below     => :below
  :not_below => :not_below
  :less      => :less
  :not_less  => :not_less
}

// Returns none if the lanes part ways, which takes several lanes and an `accept`. A fault is that
// of every lane.
pub simd fn execute<n>(
  program: Program,
  varied: Varied<n>?,
  sample: Sample,
  max_steps: Size,
) -> Finished<n>? fails Fault {
  proved require n >= 1 and (varied is none or program.can_relax(varied?.at else 0))

  claim if succeeds and result is some(finished) {
    all_finish(program, varied, sample, max_steps, finished)
  }

  claim if fails fault { all_fault(program, varied, sample, max_steps, fault) }
  claim if succeeds and n == 1 { result is not none }
  claim if succeeds and result is none { has_accept(program.instructions) }
  claim terminates

  code = program.instructions
  var steps = List.filled_by(code.size, at => decode(code[at], varied?.at == at))
  steps.push(Step { kind: :end })

  masks = mask_table(varied)
  picture = sample.picture
  (width, height) = (sample.thumbnail_width, sample.thumbnail_height)
  var registers = starting_registers<n>(sample)

  // A bank only grows as far as it's written, and the rest of it reads as 0.
  var banks = [List<[u16; n]>(), List<[u16; n]>()]
  var pixels = List.filled(width * height, [u8(0); n])

  var path = Path { changes: List.filled(steps.size, 0), max_steps, steps_left: max_steps }

  // Until the lanes have accepted different values, lane 0 can steer for all of them.
  var may_part = false
  var next = 0

  // `trail` has the positions of the instructions that have been executed.
  spec job = Job { program, varied, sample, max_steps }
  spec var trail = List<Int>()
  proof lanes_start(job, Lanes { next, registers, banks, pixels, may_part })
  loop {
    invariant job.has_reached(trail, Lanes { next, registers, banks, pixels, may_part })
    invariant path.has_counted(trail, next) and path.changes.size == steps.size
    invariant path.max_steps == max_steps and (n > 1 or not may_part)
    invariant not may_part or has_accept(code)
    decreases max_steps + steps.size - trail.size

    spec was = Lanes { next, registers, banks, pixels, may_part }
    at = next
    next += 1
    step = steps[at]
    (to, a, b) = (step.to, step.a, step.b)
    proof step_is_decoded(job, at, step, masks)
    proof lanes_steer_alike(job, trail, step, masks[step.mask], was)
    proof lanes_fault_alike(job, trail, step, masks[step.mask], was)
    match step.kind {
      :set => registers[to] = [step.number; n]
      :move => registers[to] = registers[a]
      :accept => {
        registers[to] = registers[a]
        if not agree(registers[a]) { may_part = true }
      }
      :correct =>
        registers[to] = pairwise(registers[a], masks[step.mask], (x, y) => x +% step.number +% y)
      :add => registers[to] = sloppily(registers[a], registers[b], masks[step.mask], arithmetic.add)
      :subtract =>
        registers[to] = sloppily(registers[a], registers[b], masks[step.mask], arithmetic.subtract)
      :multiply =>
        registers[to] = sloppily(registers[a], registers[b], masks[step.mask], arithmetic.multiply)
      :exact_multiply => registers[to] = pairwise(registers[a], registers[b], (x, y) => x *% y)
      :bit_and => registers[to] = pairwise(registers[a], registers[b], (x, y) => x & y)
      :bit_or => registers[to] = pairwise(registers[a], registers[b], (x, y) => x | y)
      :bit_xor => registers[to] = pairwise(registers[a], registers[b], (x, y) => x ^ y)
      :min => registers[to] =
        pairwise(registers[a], registers[b], (x, y) => if is_less(x, y) { x } else { y })
      :max => registers[to] =
        pairwise(registers[a], registers[b], (x, y) => if is_less(x, y) { y } else { x })
      :divide => registers[to] =
        pairwise(registers[a], registers[b], (x, y) => if y == 0 { 0xffff } else { x / y })
      :left => registers[to] = lanewise(registers[a], x => x <<% step.distance)
      :right => registers[to] = lanewise(registers[a], x => x >> step.distance)
      :right_signed =>
        registers[to] = lanewise(registers[a], x => u16.wrap(i16.wrap(x) >> step.distance))
      :read_pixel => {
        if may_part and not (agree(registers[a]) and agree(registers[b])) { return none }
        (x, y) = (Int(registers[a][0]), Int(registers[b][0]))
        if x >= picture.width or y >= picture.height {
          path.end_stretch(next)
          fail :read_outside(Access { at, x, y })
        }

        registers[to] = [u16(picture.pixels[y * picture.width + x]); n]
      }
      :write_pixel => {
        if may_part and not (agree(registers[a]) and agree(registers[b])) { return none }
        (x, y) = (Int(registers[a][0]), Int(registers[b][0]))
        if x >= width or y >= height {
          path.end_stretch(next)
          fail :write_outside(Access { at, x, y })
        }

        pixels[y * width + x] = as_pixels(registers[to])
      }
      :load => registers[to] = load(banks[step.number], registers[a], may_part)
      :store => {
        if may_part and not agree(registers[a]) { return none }
        edit bank = banks[step.number]
        address = Int(registers[a][0])
        if address >= bank.size { bank.grow_to(address + 1, [u16(0); n]) }
        bank[address] = registers[b]
      }
      :equal => if try decide(registers[a], registers[b], may_part, (x, y) => x == y) {
        next = path.jump(next, step.number)
      }
      :not_equal => if try decide(registers[a], registers[b], may_part, (x, y) => x != y) {
        next = path.jump(next, step.number)
      }
      :below => if try decide(registers[a], registers[b], may_part, (x, y) => x < y) {
        next = path.jump(next, step.number)
      }
      :not_below => if try decide(registers[a], registers[b], may_part, (x, y) => x >= y) {
        next = path.jump(next, step.number)
      }
      :less => if try decide(registers[a], registers[b], may_part, (x, y) => is_less(x, y)) {
        next = path.jump(next, step.number)
      }
      :not_less => if try decide(
        registers[a],
        registers[b],
        may_part,
        (x, y) => not is_less(x, y),
      ) {
        next = path.jump(next, step.number)
      }
      :jump => next = path.jump(next, step.number)
      :end => {
        path.end_stretch(at)
        finished = Finished { pixels, counts: path.counts() }
        proof lanes_finish(job, trail, was, finished)
        return finished
      }
    }

    spec now = Lanes { next, registers, banks, pixels, may_part }
    prove did_registers(step, masks[step.mask], sample, was, now)
    prove did_memory(step, was, now)
    prove did_pixels(step, sample, was, now)
    prove did_control(step, sample, was, now)
    proof lanes_keep_up(job, trail, step, masks[step.mask], was, now)
    spec trail = trail + [at]
  }
}

inline fn mask_table<n>(varied: Varied<n>?) -> [[u16; n]; mask_rows] {
  claim are_masks(result, varied)

  var masks = [[u16(0); n]; mask_rows]
  for level in 0..level_count { masks[level] = [arithmetic.sloppy_columns(level); n] }
  if varied is some(each) {
    for lane, setting in each.settings {
      masks[varied_levels][lane] = arithmetic.sloppy_columns(setting.level)
      masks[varied_amounts][lane] = u16.wrap(setting.amount)
    }
  }

  masks
}

inline fn starting_registers<n>(sample: Sample) -> [[u16; n]; register_count] {
  claim every k in 0..n {
    every i in 0..register_count { result[i][k] == processor.start(sample).registers[i] }
  }

  var registers = [[u16(0); n]; register_count]
  registers[0] = [u16(sample.picture.width); n]
  registers[1] = [u16(sample.picture.height); n]
  registers[2] = [u16(sample.thumbnail_width); n]
  registers[3] = [u16(sample.thumbnail_height); n]
  registers
}

// Counts instructions a whole stretch of straight code at a time. The present stretch began at
// `start`, and `changes` says how much more often each instruction has run than the one before it.
type Path { changes: List<Int>, start: Int = 0, max_steps: Size, steps_left: Int }

// How often an instruction was executed before the present stretch.
spec fn Path.count(self, at: Int) -> Int {
  if 0 <= at < @changes.size { @changes[..at + 1].sum() } else { 0 }
}

// Whether the counts and the present stretch, which has got to `next`, add up to a trail.
spec fn Path.has_counted(self, trail: [Int], next: Int) -> Bool {
  0 <= @start <= next < @changes.size
    and @steps_left >= 0
    and @steps_left - (next - @start) == @max_steps - trail.size
    and every at in 0..@changes.size {
      @count(at) + (if @start <= at < next { 1 } else { 0 }) == trail.count_of(at)
    }
}

inline fn Path.end_stretch(edit self, end: Int) fails Fault {
  proved require 0 <= @start <= end < @changes.size

  claim @changes.size == old @changes.size and @start == old @start and @max_steps == old @max_steps
  claim every at in 0..@changes.size {
    @count(at) == (old self).count(at) + if @start <= at < end { 1 } else { 0 }
  }

  claim @steps_left == old @steps_left - (end - @start)
  claim if @steps_left < 0 {
    fails :too_many_steps(limit) and limit == @max_steps
  } else {
    succeeds
  }

  @changes[@start] += 1
  @changes[end] -= 1
  @steps_left -= end - @start
  if @steps_left < 0 { fail :too_many_steps(@max_steps) }
}

inline fn Path.jump(edit self, end: Int, target: Int) -> Int fails Fault {
  @end_stretch(end)
  @start = target
  target
}

fn Path.counts(self) -> List<Int> {
  claim result.size == @changes.size - 1 and every at, count in result { count == @count(at) }

  var counts = copy @changes[..@changes.size - 1]
  for at in 1..counts.size { counts[at] += counts[at - 1] }
  counts
}

inline fn lanewise<n>(a: [u16; n], f: pure fn(u16) -> u16) -> [u16; n] {
  claim every k in 0..n { result[k] == f(a[k]) }

  var out = [u16(0); n]
  for k in 0..n { out[k] = f(a[k]) }
  out
}

inline fn pairwise<n>(a: [u16; n], b: [u16; n], f: pure fn(u16, u16) -> u16) -> [u16; n] {
  claim every k in 0..n { result[k] == f(a[k], b[k]) }

  var out = [u16(0); n]
  for k in 0..n { out[k] = f(a[k], b[k]) }
  out
}

inline fn sloppily<n>(
  a: [u16; n],
  b: [u16; n],
  sloppy: [u16; n],
  f: pure fn(u16, u16, u16) -> u16,
) -> [u16; n] {
  claim every k in 0..n { result[k] == f(a[k], b[k], sloppy[k]) }

  var out = [u16(0); n]
  for k in 0..n { out[k] = f(a[k], b[k], sloppy[k]) }
  out
}

inline fn as_pixels<n>(values: [u16; n]) -> [u8; n] {
  claim every k in 0..n { result[k] == max(0, min(255, processor.signed(values[k]))) }

  var out = [u8(0); n]
  for k in 0..n { out[k] = u8(i16.wrap(values[k]).clamp(0, 255)) }
  out
}

// Each lane can load from its own address, so that looking up an accepted value doesn't part them.
inline fn load<n>(bank: [[u16; n]], addresses: [u16; n], may_part: Bool) -> [u16; n] {
  proved require may_part or are_equal(addresses)

  claim every k in 0..n {
    result[k] == if addresses[k] < bank.size { bank[addresses[k]][k] } else { 0 }
  }

  if not may_part { return bank.get(addresses[0]) else [u16(0); n] }

  var out = [u16(0); n]
  for k in 0..n {
    if addresses[k] < bank.size { out[k] = bank[addresses[k]][k] }
  }

  out
}

// Returns whether a branch is taken, or none if the lanes disagree.
inline fn decide<n>(
  a: [u16; n],
  b: [u16; n],
  may_part: Bool,
  holds: pure fn(u16, u16) -> Bool,
) -> Bool? {
  proved require may_part or (are_equal(a) and are_equal(b))

  claim if result is some(is_taken) {
    every k in 0..n { holds(a[k], b[k]) == is_taken }
  } else {
    may_part
  }

  if may_part and not agree(pairwise(a, b, (x, y) => if holds(x, y) { 1 } else { 0 })) {
    return none
  }

  holds(a[0], b[0])
}

inline fn agree<n>(values: [u16; n]) -> Bool {
  claim result == are_equal(values)

  var differences = u16(0)
  for k in 0..n { differences |= values[k] ^ values[0] }
  differences == 0
}

spec fn are_equal<n>(values: [u16; n]) -> Bool {
  every k in 0..n { values[k] == values[0] }
}

inline fn is_less(a: u16, b: u16) -> Bool { i16.wrap(a) < i16.wrap(b) }
