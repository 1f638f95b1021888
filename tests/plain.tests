// A slow and obvious processor. Each value carries a mark that says whether it's rough, and a test
// fails if a marked value ever decides an address or a branch.
import /src/instruction { Bank, Condition, Instruction, Operation, Register, Shift }
import /src/lanes { Access, Fault }
import /src/machine { Run }
import /src/picture { Picture, Sample }
import ./gates

data Word { value: Int, is_rough: Bool = false }
type State { registers: Map<Register, Word> = Map(), memory: Map<(Bank, Int), Word> = Map() }

fn State.get(self, register: Register) -> Word { @registers.get(register) else Word { value: 0 } }

fn State.set(edit self, register: Register, value: Int, is_rough: Bool) {
  @registers[register] = Word { value: value.floor_mod(65_536), is_rough }
}

fn State.steering(self, register: Register) -> Int {
  if @get(register).is_rough { panic("a rough value decided an address or a branch") }
  @get(register).value
}

pub type Outcome = finished(Run) | faulted(Fault)

pub fn run(code: [Instruction], sample: Sample, max_steps: Size) -> Outcome {
  picture = sample.picture
  var state = State {}, written = Map<(Int, Int), u8>()
  for number, size in [
    picture.width,
    picture.height,
    sample.thumbnail_width,
    sample.thumbnail_height,
  ] {
    state.set(Register { number }, size, false)
  }

  var at = 0, steps = 0, energy = 0, counts = List.filled(code.size, 0)
  while at != code.size {
    steps += 1
    if steps > max_steps { return :faulted(:too_many_steps(max_steps)) }
    energy += code[at].energy()
    counts[at] += 1
    var next = at + 1
    match code[at] {
      :set(to, value) => state.set(to, value, false)
      :move(to, from) => state.set(to, state.get(from).value, state.get(from).is_rough)
      :accept(to, from) => state.set(to, state.get(from).value, false)
      :correct(to, from, amount) =>
        state.set(to, state.get(from).value + amount, amount != 0 or state.get(from).is_rough)
      :arithmetic(unit, level, to, a, b) => {
        (x, y) = (state.get(a), state.get(b))
        state.set(
          to,
          gates.apply(unit, level, u16(x.value), u16(y.value)),
          level > 0 or x.is_rough or y.is_rough,
        )
      }
      :exact(operation, to, a, b) => {
        (x, y) = (state.get(a), state.get(b))
        state.set(to, operate(operation, x.value, y.value), x.is_rough or y.is_rough)
      }
      :shift(shift, to, from, distance) => {
        state.set(
          to,
          shifted(shift, state.get(from).value, Int(2).pow(distance)),
          state.get(from).is_rough,
        )
      }
      :read_pixel(to, column, row) => {
        (x, y) = (state.steering(column), state.steering(row))
        if x >= picture.width or y >= picture.height {
          return :faulted(:read_outside(Access { at, x, y }))
        }

        state.set(to, picture.pixels[x + picture.width * y], false)
      }
      :write_pixel(column, row, value) => {
        (x, y) = (state.steering(column), state.steering(row))
        if x >= sample.thumbnail_width or y >= sample.thumbnail_height {
          return :faulted(:write_outside(Access { at, x, y }))
        }

        written[(x, y)] = u8(max(0, min(255, signed(state.get(value).value))))
      }
      :load(to, bank, address) => {
        word = state.memory.get((bank, state.steering(address))) else Word { value: 0 }
        state.set(to, word.value, word.is_rough)
      }
      :store(bank, address, value) =>
        state.memory[(bank, state.steering(address))] = state.get(value)
      :branch(condition, a, b, target) => if holds(
        condition,
        state.steering(a),
        state.steering(b),
      ) {
        next = target
      }
      :jump(target) => next = target
    }

    at = next
  }

  thumbnail = Picture.drawn(
    sample.thumbnail_width,
    sample.thumbnail_height,
    (x, y) => written.get((x, y)) else 0,
  )
  :finished(Run { thumbnail, energy, counts })
}

fn signed(word: Int) -> Int {
  if word >= 32_768 { word - 65_536 } else { word }
}

table operate(operation: Operation, a: Int, b: Int) -> Int {
  :bit_and | _ | _ => a & b
  :bit_or  | _ | _ => a | b
  :bit_xor | _ | _ => a ^ b
  :min     | _ | _ => min(signed(a), signed(b))
  :max     | _ | _ => max(signed(a), signed(b))
  :divide  | _ | 0 => 65_535
  :divide  | _ | _ => a / b
}

fn shifted(shift: Shift, word: Int, factor: Int) -> Int {
  match shift {
    :left => word * factor
    :right => word / factor
    :right_signed => signed(word).floor_div(factor)
  }
}

fn holds(condition: Condition, a: Int, b: Int) -> Bool {
  match condition {
    :equal => a == b
    :not_equal => not (a == b)
    :below => a < b
    :not_below => not (a < b)
    :less => signed(a) < signed(b)
    :not_less => not (signed(a) < signed(b))
  }
}
