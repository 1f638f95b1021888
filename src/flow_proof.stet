// Why `find_needs` asks for no more than it has to.
part of flow

spec fn are_predecessors(predecessors: [List<Size>], code: [Instruction]) -> Bool {
  every position, each in predecessors {
    every at in each { leads_to(code, at, position) }
  }
}

spec fn leads_to(code: [Instruction], at: Size, position: Int) -> Bool {
  at < code.size
    and (successors(code[at], at).0 == position or successors(code[at], at).1 == position)
}

proof fn growth_is_needed(code: [Instruction], needs: [Places], at: Size, position: Size) {
  require needs.size == code.size + 1, position < needs.size, leads_to(code, at, position)
  require asks_no_more_than_needed(code, needs)

  spec grown = needs.with_item_at(at, needs[at] | needed_before(code[at], needs[position]))

  claim asks_no_more_than_needed(code, grown)

  prove every other: List<Places> {
    if is_safe(code, other) { is_within(grown, other) }
  } by {
    fewer_need_fewer(code[at], needs[position], other[position])
    wanted = needed_before(code[at], needs[position])
    union_is_within(needs[at], wanted, needed_before(code[at], other[position]), other[at])
  }
}

proof fn union_is_within(a: Places, b: Places, more_than_b: Places, all: Places) {
  require a & ~all == 0, b & ~more_than_b == 0, more_than_b & ~all == 0

  claim (a | b) & ~all == 0 by bits
}

proof fn fewer_need_fewer(instruction: Instruction, fewer: Places, more: Places) {
  require fewer & ~more == 0

  claim needed_before(instruction, fewer) & ~needed_before(instruction, more) == 0

  match instruction {
    :arithmetic(_, _, to, a, b) | :exact(_, to, a, b) =>
      fewer_get_through(fewer, more, to, both(a, b), 0)
    :read_pixel(to, x, y) => fewer_get_through(fewer, more, to, 0, both(x, y))
    :move(to, from) | :correct(to, from, _) | :shift(_, to, from, _) =>
      fewer_get_through(fewer, more, to, register_place(from), 0)
    :load(to, bank, address) =>
      fewer_get_through(fewer, more, to, bank_place(bank), register_place(address))
    :store(bank, address, value) => fewer_are_stored(
      fewer,
      more,
      bank_place(bank),
      register_place(address),
      register_place(value),
    )
    else => {}
  }
}

proof fn fewer_are_stored(
  fewer: Places,
  more: Places,
  bank: Places,
  address: Places,
  value: Places,
) {
  require fewer & ~more == 0

  spec before_fewer = fewer | if fewer & bank != 0 { address | value } else { address }
  spec before_more = more | if more & bank != 0 { address | value } else { address }

  claim before_fewer & ~before_more == 0 by bits
}

proof fn fewer_get_through(
  fewer: Places,
  more: Places,
  to: Register,
  sources: Places,
  steering: Places,
) {
  require fewer & ~more == 0

  claim through(fewer, to, sources) & ~through(more, to, sources) == 0 by bits
  claim (through(fewer, to, sources) | steering) & ~(through(more, to, sources) | steering)
    == 0 by bits
}
