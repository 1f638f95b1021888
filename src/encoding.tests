import /tests/helpers { r }

// Saved binaries depend on these words, so a row may be added but never changed.
test "each opcode has its word, its text and its cost" {
  cases: List<(Instruction, u32, Text, Int)> = [
    (:set(r(1), 0xbeef), 0x0420_beef, "set r1, 48879", 16),
    (:move(r(1), r(2)), 0x0822_0000, "move r1, r2", 16),
    (:accept(r(1), r(2)), 0x0c22_0000, "accept r1, r2", 16),
    (:arithmetic(:add, 0, r(1), r(2), r(3)), 0x1022_0003, "add r1, r2, r3", 64),
    (:arithmetic(:subtract, 6, r(1), r(2), r(3)), 0x1422_0603, "subtract~6 r1, r2, r3", 46),
    (:arithmetic(:multiply, 15, r(31), r(31), r(31)), 0x1bff_0f1f, "multiply~15 r31, r31, r31", 80),
    (:exact(:bit_and, r(1), r(2), r(3)), 0x1c22_0003, "bit_and r1, r2, r3", 16),
    (:exact(:bit_or, r(1), r(2), r(3)), 0x2022_0003, "bit_or r1, r2, r3", 16),
    (:exact(:bit_xor, r(1), r(2), r(3)), 0x2422_0003, "bit_xor r1, r2, r3", 16),
    (:exact(:min, r(1), r(2), r(3)), 0x2822_0003, "min r1, r2, r3", 32),
    (:exact(:max, r(1), r(2), r(3)), 0x2c22_0003, "max r1, r2, r3", 32),
    (:exact(:divide, r(1), r(2), r(3)), 0x3022_0003, "divide r1, r2, r3", 1024),
    (:shift(:left, r(1), r(2), 1), 0x3422_0001, "shift_left r1, r2, 1", 16),
    (:shift(:right, r(1), r(2), 8), 0x3822_0008, "shift_right r1, r2, 8", 16),
    (:shift(:right_signed, r(1), r(2), 15), 0x3c22_000f, "shift_right_signed r1, r2, 15", 16),
    (:read_pixel(r(1), r(2), r(3)), 0x4022_0003, "read_pixel r1, [r2, r3]", 80),
    (:write_pixel(r(1), r(2), r(3)), 0x4422_0003, "write_pixel [r1, r2], r3", 80),
    (:load(r(1), :first, r(2)), 0x4822_0000, "load r1, first[r2]", 80),
    (:load(r(1), :second, r(2)), 0x4c22_0000, "load r1, second[r2]", 80),
    (:store(:first, r(1), r(2)), 0x5022_0000, "store first[r1], r2", 80),
    (:store(:second, r(1), r(2)), 0x5422_0000, "store second[r1], r2", 80),
    (:branch(:equal, r(1), r(2), 7), 0x5822_0007, "branch_equal r1, r2, 7", 32),
    (:branch(:not_equal, r(1), r(2), 7), 0x5c22_0007, "branch_not_equal r1, r2, 7", 32),
    (:branch(:below, r(1), r(2), 7), 0x6022_0007, "branch_below r1, r2, 7", 32),
    (:branch(:not_below, r(1), r(2), 7), 0x6422_0007, "branch_not_below r1, r2, 7", 32),
    (:branch(:less, r(1), r(2), 7), 0x6822_0007, "branch_less r1, r2, 7", 32),
    (:branch(:not_less, r(1), r(2), 7), 0x6c22_0007, "branch_not_less r1, r2, 7", 32),
    (:jump(7), 0x7000_0007, "jump 7", 16),
    (:correct(r(1), r(2), 0), 0x7422_0000, "correct r1, r2, +0", 16),
    (:correct(r(1), r(2), 32_767), 0x7422_7fff, "correct r1, r2, +32767", 64),
    (:correct(r(1), r(2), -1), 0x7422_ffff, "correct r1, r2, -1", 64),
    (:correct(r(1), r(2), -32_768), 0x7422_8000, "correct r1, r2, -32768", 64),
  ]

  for (instruction, word, text, energy) in cases {
    expect encode(instruction) == word and decode(word) == instruction
    expect "{instruction}" == text and instruction.energy() == energy
  }

  // An opcode that's added has to get a row too.
  for opcode in 0..64 {
    expect (decode(u32(opcode << 26)) is not none) == cases.any(case => case.1 >> 26 == opcode)
  }
}

test "a word with an unknown opcode or a stray bit is refused" {
  expect decode(0) is none and decode(0x7800_0000) is none and decode(0xffff_ffff) is none
  expect decode(0x3022_0103) is none  // A division has no level.
}
