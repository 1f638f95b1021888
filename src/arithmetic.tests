import /tests/gates

test "small cases, worked by hand" {
  // 0111 + 0011: the two low columns are 11 or 11, and no carry leaves them.
  expect Unit.add.apply(2, 7, 3) == 7
  expect Unit.add.apply(1, 7, 3) == 9

  // 1000 - 0011: the two low columns borrow nothing.
  expect Unit.subtract.apply(2, 8, 3) == 8

  // 7 * 7 has one partial product of 1 and two of 2.
  expect Unit.multiply.apply(1, 7, 7) == 48
  expect Unit.multiply.apply(2, 7, 7) == 44
}

test "level 0 is exact" (a: u16, b: u16) {
  expect Unit.add.apply(0, a, b) == a +% b
  expect Unit.subtract.apply(0, a, b) == a -% b
  expect Unit.multiply.apply(0, a, b) == a *% b
}

test "each unit gives the bits that its gates would" (a: u16, b: u16) {
  for unit in Unit.all {
    for level in 0..level_count {
      expect unit.apply(level, a, b) == gates.apply(unit, level, a, b)
      expect unit.apply(level, ~a, b) == gates.apply(unit, level, ~a, b)
      expect unit.apply(level, ~a, ~b) == gates.apply(unit, level, ~a, ~b)
    }
  }
}

test "a product is at most level * 2^level too low" (a: u16, b: u16, level: Level) {
  expect Int((a *% b) -% Unit.multiply.apply(level, a, b)) <= level << level
}

test "the stated energy costs" {
  expect [0, 4, 8, 12, 15].map(level => Unit.add.energy(level)) == [64, 52, 40, 28, 19]
  expect [0, 4, 8, 12, 15].map(level => Unit.subtract.energy(level)) == [64, 52, 40, 28, 19]
  expect [0, 4, 8, 12, 15].map(level => Unit.multiply.energy(level)) == [680, 630, 500, 290, 80]
}

test "every level costs what its columns or its partial products do" {
  var products = 136
  for level in 0..level_count {
    // This level is the first to drop column `level - 1`, which has `level` partial products.
    products -= level
    expect Unit.add.energy(level) == 64 - 3 * level
    expect Unit.subtract.energy(level) == 64 - 3 * level
    expect Unit.multiply.energy(level) == 5 * products
  }
}
