test "a chip has level 0 and those that are listed, and its adder also subtracts" {
  chip = Chip(adder_levels: [6, 3, 2, 3], multiplier_levels: [])
  expect chip.has(each(Unit.all), 0)
  expect chip.deeper_levels(:add, 0) == [2, 3, 6] and chip.deeper_levels(:subtract, 2) == [3, 6]
  expect chip.deeper_levels(:multiply, 0) == [] and chip.deeper_levels(:add, 6) == []
}

test "a list that isn't given means all sixteen levels" {
  level = each(0..16)
  expect Chip().has(each(Unit.all), level)
  expect Chip(adder_levels: []).has(:multiply, level)
  expect Chip(multiplier_levels: []).has(:add, level)
}

test "order and repeats don't matter" (adder: List<Level>, multiplier: List<Level>) {
  expect Chip(adder, multiplier) == Chip(adder.sorted() + adder, multiplier.reversed() + [0])
}

test "a level that the chip lacks drops to the next shallower one, however near a deeper one is" {
  chip = Chip(adder_levels: [2, 8], multiplier_levels: [])
  expect [0, 1, 2, 7, 8, 15].map(level => chip.level_for(:subtract, level)) == [0, 0, 2, 2, 8, 8]
  expect chip.level_for(:multiply, each(0..16)) == 0
}
