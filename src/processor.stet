// What it means to run a program, one instruction at a time. The claims about the emulator and the
// search are stated in these terms. None of this is compiled, so it can be slow and obvious.

import ./instruction {
  Bank, Condition, Distance, Instruction, Operation, Register, Shift, register_count,
}
import ./lanes { Access, Fault }
import ./picture { Sample }

// `path` has the positions of the instructions that have been executed, and `at` is the next one.
// `pixels` has those of the thumbnail that have been written, numbered a row at a time.
pub spec data State {
  registers: [u16; register_count],
  memory: SpecMap<(Bank, u16), u16>,
  pixels: SpecMap<Int, u8>,
  at: Int,
  path: List<Int>,
  energy: Int,
  fault: Fault?,
}

pub spec fn State.get(self, register: Register) -> u16 { @registers[register.number] }

pub spec fn State.word(self, bank: Bank, address: u16) -> u16 {
  @memory.get((bank, address)) else 0
}

pub spec fn State.pixel(self, position: Size) -> u8 { @pixels.get(position) else 0 }

pub spec fn start(sample: Sample) -> State {
  var registers = [u16(0); register_count]
  registers[0] = u16(sample.picture.width)
  registers[1] = u16(sample.picture.height)
  registers[2] = u16(sample.thumbnail_width)
  registers[3] = u16(sample.thumbnail_height)
  State { registers, memory: SpecMap(), pixels: SpecMap(), at: 0, path: [], energy: 0, fault: none }
}

// The state after some number of steps. Once a program has ended or faulted, it stays as it is.
pub spec fn after(code: [Instruction], sample: Sample, steps: Int) -> State {
  if steps <= 0 { return start(sample) }
  state = after(code, sample, steps - 1)
  if is_running(code, state) { step(code[state.at], sample, state) } else { state }
}

pub spec fn is_running(code: [Instruction], state: State) -> Bool {
  state.fault is none and 0 <= state.at < code.size and state.at < 65_535
}

// How a run fails, or none if the program reaches its end in time.
pub spec fn fault(code: [Instruction], sample: Sample, max_steps: Size) -> Fault? {
  last = after(code, sample, max_steps)
  if is_running(code, last) { Fault.too_many_steps(max_steps) } else { last.fault }
}

// The pixels that a run leaves in its thumbnail.
pub spec fn thumbnail(code: [Instruction], sample: Sample, max_steps: Size) -> [u8] {
  claim result.size == sample.thumbnail_width * sample.thumbnail_height
  claim every i in 0..result.size { result[i] == after(code, sample, max_steps).pixel(i) }

  last = after(code, sample, max_steps)
  range_list(0, sample.thumbnail_width * sample.thumbnail_height).map(i => last.pixel(i))
}

pub spec fn energy(code: [Instruction], sample: Sample, max_steps: Size) -> Int {
  after(code, sample, max_steps).energy
}

// Whether `counts` says how often each instruction is on a path.
pub spec fn are_counts(counts: [Int], code: [Instruction], path: [Int]) -> Bool {
  counts.size == code.size and every at, count in counts { count == path.count_of(at) }
}

pub spec fn step(instruction: Instruction, sample: Sample, state: State) -> State {
  require 0 <= state.at < 65_535

  var next = State {
    ..state,
    at: state.at + 1,
    path: state.path + [state.at],
    energy: state.energy + instruction.energy(),
  }

  match instruction {
    :set(to, value) => next.registers[to.number] = value
    :move(to, from) | :accept(to, from) => next.registers[to.number] = state.get(from)
    :correct(to, from, amount) => next.registers[to.number] = u16.wrap(state.get(from) + amount)
    :arithmetic(unit, level, to, a, b) =>
      next.registers[to.number] = unit.apply(level, state.get(a), state.get(b))
    :exact(operation, to, a, b) =>
      next.registers[to.number] = operated(operation, state.get(a), state.get(b))
    :shift(shift, to, from, distance) =>
      next.registers[to.number] = shifted(shift, state.get(from), distance)
    :read_pixel(to, column, row) => {
      (x, y, picture) = (state.get(column), state.get(row), sample.picture)
      if x < picture.width and y < picture.height {
        next.registers[to.number] = picture.pixels[y * picture.width + x]
      } else {
        next.fault = :read_outside(Access { at: state.at, x, y })
      }
    }
    :write_pixel(column, row, value) => {
      (x, y) = (state.get(column), state.get(row))
      if x < sample.thumbnail_width and y < sample.thumbnail_height {
        shade = u8(max(0, min(255, signed(state.get(value)))))
        next.pixels = state.pixels.with_entry(y * sample.thumbnail_width + x, shade)
      } else {
        next.fault = :write_outside(Access { at: state.at, x, y })
      }
    }
    :load(to, bank, address) => next.registers[to.number] = state.word(bank, state.get(address))
    :store(bank, address, value) =>
      next.memory = state.memory.with_entry((bank, state.get(address)), state.get(value))
    :branch(condition, a, b, target) => if holds(condition, state.get(a), state.get(b)) {
      next.at = target
    }
    :jump(target) => next.at = target
  }

  next
}

pub spec fn signed(word: u16) -> Int {
  if word >= 32_768 { word - 65_536 } else { word }
}

pub spec fn operated(operation: Operation, a: u16, b: u16) -> u16 {
  match operation {
    :bit_and => a & b
    :bit_or => a | b
    :bit_xor => a ^ b
    :min => if signed(a) <= signed(b) { a } else { b }
    :max => if signed(a) >= signed(b) { a } else { b }
    :divide => if b == 0 { 65_535 } else { a / b }
  }
}

pub spec fn shifted(shift: Shift, word: u16, distance: Distance) -> u16 {
  match shift {
    :left => word <<% distance
    :right => word >> distance
    :right_signed => u16.wrap(signed(word) >> distance)
  }
}

pub spec fn holds(condition: Condition, a: u16, b: u16) -> Bool {
  match condition {
    :equal => a == b
    :not_equal => a != b
    :below => a < b
    :not_below => a >= b
    :less => signed(a) < signed(b)
    :not_less => signed(a) >= signed(b)
  }
}

// A run that has stopped is the same however long it's given.
pub proof fn stays_stopped(code: [Instruction], sample: Sample, steps: Int, later: Int) {
  require 0 <= steps <= later, not is_running(code, after(code, sample, steps))

  claim identical(after(code, sample, later), after(code, sample, steps))

  if later > steps { stays_stopped(code, sample, steps, later - 1) }
}

// An instruction that a run doesn't reach makes no difference to it.
pub proof fn only_the_path_matters(
  code: [Instruction],
  other: [Instruction],
  sample: Sample,
  steps: Int,
) {
  require other.size == code.size,
    every at in 0..code.size {
      if after(code, sample, steps).path.has(at) { other[at] == code[at] }
    }

  claim identical(after(other, sample, steps), after(code, sample, steps))

  if steps > 0 { only_the_path_matters(code, other, sample, steps - 1) }
}

// A run whose path is longer than some number of steps was still going after those.
pub proof fn was_running(code: [Instruction], sample: Sample, steps: Int, later: Int) {
  require 0 <= steps <= later, after(code, sample, later).path.size > steps

  claim is_running(code, after(code, sample, steps))

  path_has_a_position_for_each_step(code, sample, steps)
}

proof fn path_has_a_position_for_each_step(code: [Instruction], sample: Sample, steps: Int) {
  require steps >= 0

  claim after(code, sample, steps).path.size <= steps

  if steps > 0 { path_has_a_position_for_each_step(code, sample, steps - 1) }
}
