// Shows that two runs stay in step, whatever the settings of the instructions that may be rough,
// for as long as they accept the same values.

import ./flow { Places }
import ./instruction { Bank, Instruction, Register, is_same_but_for_setting }
import ./picture { Sample }
import ./processor { State }

pub type Place = register(Register) | bank(Bank)

// Whether what a place holds after an instruction comes from what `source` held before it.
pub spec fn comes_from(instruction: Instruction, place: Place, source: Place) -> Bool {
  match instruction {
    :set(to, _) | :accept(to, _) | :read_pixel(to, _, _) if place == :register(to) => false
    :move(to, a) | :correct(to, a, _) | :shift(_, to, a, _) if place == :register(to) =>
      source == :register(a)
    :arithmetic(_, _, to, a, b) | :exact(_, to, a, b) if place == :register(to) => {
      source == :register(a) or source == :register(b)
    }
    :load(to, bank, _) if place == :register(to) => source == :bank(bank)
    :store(bank, _, value) if place == :bank(bank) => source == place or source == :register(value)
    else => source == place
  }
}

// Whether an instruction uses a register as an address, or to decide a branch.
pub spec fn steers_by(instruction: Instruction, register: Register) -> Bool {
  match instruction {
    :read_pixel(_, a, b) | :write_pixel(a, b, _) | :branch(_, a, b, _) =>
      register == a or register == b
    :load(_, _, address) | :store(_, address, _) => register == address
    else => false
  }
}

pub spec fn has(places: Places, place: Place) -> Bool {
  match place {
    :register(register) => places & flow.register_place(register) != 0
    :bank(bank) => places & flow.bank_place(bank) != 0
  }
}

pub proof fn steering_is_needed(
  instruction: Instruction,
  at: Size,
  needs: [Places],
  register: Register,
) {
  require flow.is_settled(instruction, at, needs), steers_by(instruction, register)

  claim has(needs[at], :register(register))
}

pub proof fn sources_are_needed(
  instruction: Instruction,
  before: Places,
  after: Places,
  place: Place,
  source: Place,
) {
  require flow.needed_before(instruction, after) & ~before == 0
  require has(after, place), comes_from(instruction, place, source)

  claim has(before, source)
}

// The addresses that an instruction uses, or the values that it compares.
pub spec fn steered_by(instruction: Instruction, state: State) -> (u16, u16) {
  match instruction {
    :read_pixel(_, a, b) | :write_pixel(a, b, _) | :branch(_, a, b, _) =>
      (state.get(a), state.get(b))
    :load(_, _, address) | :store(_, address, _) => (state.get(address), 0)
    else => (0, 0)
  }
}

pub spec fn accepted(instruction: Instruction, state: State) -> u16? {
  if instruction is :accept(_, from) { state.get(from) } else { none }
}

// Whether two runs have come the same way, and hold the same values wherever those have to be
// exact.
pub spec fn are_in_step(needs: [Places], a: State, b: State) -> Bool {
  a.at == b.at
    and a.path == b.path
    and a.fault == b.fault
    and 0 <= a.at < needs.size
    and (a.fault is not none or agree_on(needs[a.at], a, b))
}

spec fn agree_on(places: Places, a: State, b: State) -> Bool {
  every place: Place {
    if has(places, place) { agree_at(place, a, b) }
  }
}

spec fn agree_at(place: Place, a: State, b: State) -> Bool {
  match place {
    :register(register) => a.get(register) == b.get(register)
    :bank(bank) => every address: u16 { a.word(bank, address) == b.word(bank, address) }
  }
}

pub proof fn steer_alike(instruction: Instruction, needs: [Places], a: State, b: State) {
  require are_in_step(needs, a, b), a.fault is none, a.at < 65_535
  require flow.is_settled(instruction, a.at, needs)

  claim steered_by(instruction, a) == steered_by(instruction, b)

  prove every register: Register {
    if steers_by(instruction, register) { a.get(register) == b.get(register) }
  } by {
    steering_is_needed(instruction, a.at, needs, register)
  }
}

// The processor moves values just as `comes_from` describes.
proof fn depends_only_on_sources(
  instruction: Instruction,
  other: Instruction,
  sample: Sample,
  a: State,
  b: State,
  place: Place,
) {
  require 0 <= a.at < 65_535, a.at == b.at, is_same_but_for_setting(instruction, other)
  require instruction == other
    or (instruction is :arithmetic(_, _, to, _, _) | :correct(to, _, _) and place != :register(to))
  require steered_by(instruction, a) == steered_by(instruction, b)
  require accepted(instruction, a) == accepted(other, b)
  require every source: Place {
    if comes_from(instruction, place, source) { agree_at(source, a, b) }
  }

  require processor.step(instruction, sample, a).fault is none

  claim agree_at(place, processor.step(instruction, sample, a), processor.step(other, sample, b))

  prove every register: Register {
    if comes_from(instruction, place, :register(register)) { a.get(register) == b.get(register) }
  }

  prove every bank: Bank {
    if comes_from(instruction, place, :bank(bank)) {
      every address: u16 { a.word(bank, address) == b.word(bank, address) }
    }
  }
}

pub proof fn stay_in_step(
  instruction: Instruction,
  other: Instruction,
  needs: [Places],
  sample: Sample,
  a: State,
  b: State,
) {
  require are_in_step(needs, a, b), a.fault is none, a.at < 65_535
  require flow.is_settled(instruction, a.at, needs), is_same_but_for_setting(instruction, other)
  require instruction == other or flow.may_be_rough(instruction, a.at, needs)
  require accepted(instruction, a) == accepted(other, b)

  spec next_a = processor.step(instruction, sample, a)
  spec next_b = processor.step(other, sample, b)

  claim are_in_step(needs, next_a, next_b)

  steer_alike(instruction, needs, a, b)
  prove next_a.at == next_b.at and next_a.path == next_b.path and next_a.fault == next_b.fault

  if next_a.fault is none {
    prove every place: Place {
      if has(needs[next_a.at], place) { agree_at(place, next_a, next_b) }
    } by {
      prove every source: Place {
        if comes_from(instruction, place, source) { agree_at(source, a, b) }
      } by {
        sources_are_needed(instruction, needs[a.at], needs[next_a.at], place, source)
      }

      depends_only_on_sources(instruction, other, sample, a, b, place)
    }
  }
}
