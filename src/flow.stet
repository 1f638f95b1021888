// Works out which values have to be exact, because they may go on to decide an address or a branch.
//
// It works backward from each address and branch, along every path, and stops at an `accept`. The
// answer doesn't depend on the instructions' levels or amounts, so it both checks a program and
// tells the search what it may change.

must only panic explicitly

part flow_proof

import ./instruction { Bank, Instruction, Register, register_count }

// A set of places that hold values, with a bit for each register and then one for each bank. A bank
// is one place, since addresses aren't known until the program runs.
pub type Places = u64

pub fn register_place(register: Register) -> Places { u64(1) << register.number }
pub fn bank_place(bank: Bank) -> Places { u64(1) << (register_count + Int(bank)) }

// Returns the places that have to be exact before an instruction, given those that do after it.
pub fn needed_before(instruction: Instruction, after: Places) -> Places {
  match instruction {
    :set(to, _) | :accept(to, _) => through(after, to, 0)
    :move(to, from) | :correct(to, from, _) | :shift(_, to, from, _) =>
      through(after, to, register_place(from))
    :arithmetic(_, _, to, a, b) | :exact(_, to, a, b) => through(after, to, both(a, b))
    :read_pixel(to, x, y) => through(after, to, 0) | both(x, y)
    :load(to, bank, address) => through(after, to, bank_place(bank)) | register_place(address)
    :store(bank, address, value) => {
      after
        | if after & bank_place(bank) != 0 { both(address, value) } else { register_place(address) }
    }
    :write_pixel(a, b, _) | :branch(_, a, b, _) => after | both(a, b)
    :jump(_) => after
  }
}

fn both(a: Register, b: Register) -> Places { register_place(a) | register_place(b) }

// If an instruction's result has to be exact, then so do the places that it's made from.
fn through(after: Places, to: Register, sources: Places) -> Places {
  if after & register_place(to) != 0 { (after & ~register_place(to)) | sources } else { after }
}

// Returns the two positions that may come after an instruction, which are the same if it has no
// choice.
pub fn successors(instruction: Instruction, at: Size) -> (Int, Int) {
  match instruction {
    :branch(_, _, _, target) => (at + 1, target)
    :jump(target) => (target, target)
    else => (at + 1, at + 1)
  }
}

// Returns the places that have to be exact at each position of the code, and at its end. No target
// may be past that end.
pub fn find_needs(code: [Instruction]) -> List<Places> {
  claim result.size == code.size + 1 and asks_no_more_than_needed(code, result)

  var predecessors = List.filled(code.size + 1, List<Size>())
  for at, instruction in code {
    invariant are_predecessors(predecessors, code)

    (next, other) = successors(instruction, at)
    for successor in [next, other] {
      edit found = predecessors.get(successor) else panic("the targets have been checked")
      found.push(at)
    }
  }

  // A position is only visited again when its set grows, which can happen once for each place.
  var needs = List.filled(code.size + 1, u64(0))
  var pending = List<Size>.filled_by(code.size + 1, at => at)
  while pending.pop() is some(position) {
    // A place is only added because a later position needs it.
    invariant asks_no_more_than_needed(code, needs)

    for at in predecessors[position] {
      instruction = code.get(at) else panic("a predecessor is an instruction")
      grown = needs[at] | needed_before(instruction, needs[position])
      proof growth_is_needed(code, needs, at, position)
      if grown != needs[at] {
        needs[at] = grown
        pending.push(at)
      }
    }
  }

  needs
}

// Whether the needs at a position cover those of whatever may come next.
pub fn is_settled(instruction: Instruction, at: Size, needs: [Places]) -> Bool {
  (next, other) = successors(instruction, at)
  at < needs.size
    and 0 <= next < needs.size
    and 0 <= other < needs.size
    and needed_before(instruction, needs[next]) & ~needs[at] == 0
    and needed_before(instruction, needs[other]) & ~needs[at] == 0
}

// Whether the instruction is arithmetic or a correction whose result can't decide an address or a
// branch.
pub fn may_be_rough(instruction: Instruction, at: Size, needs: [Places]) -> Bool {
  instruction is :arithmetic(_, _, to, _, _) | :correct(to, _, _)
    and at + 1 < needs.size
    and needs[at + 1] & register_place(to) == 0
}

// Whether `needs` shows that no approximate value in the code can decide an address or a branch.
pub spec fn is_safe(code: [Instruction], needs: [Places]) -> Bool {
  needs.size == code.size + 1 and every at in 0..code.size {
    is_settled(code[at], at, needs) and (code[at].is_exact() or may_be_rough(code[at], at, needs))
  }
}

// Whether any needs that show the code to be safe include all of these.
pub spec fn asks_no_more_than_needed(code: [Instruction], needs: [Places]) -> Bool {
  every other: List<Places> {
    if is_safe(code, other) { is_within(needs, other) }
  }
}

pub spec fn is_within(needs: [Places], other: [Places]) -> Bool {
  needs.size == other.size and every at in 0..needs.size { needs[at] & ~other[at] == 0 }
}
