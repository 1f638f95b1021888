// The processor's adders and multipliers. Each comes in 16 levels, and the level is the number of
// low columns that are done sloppily, so level 0 is exact. All results wrap at 16 bits.
//
// The units take a level as a mask of those columns, which lets the emulator give each lane of a
// vector a level of its own.

must not panic

pub const level_count = 16

pub type Level = Int where 0 <= it < level_count

// The three operations that can be approximate.
pub type Unit = add | subtract | multiply

// Returns a word with a bit set for each column that's sloppy at this level.
pub fn sloppy_columns(level: Level) -> u16 { (u16(1) << level) - 1 }

// The carry chain is cut out of the sloppy columns, and each of them is just `a or b`.
pub inline fn add(a: u16, b: u16, sloppy: u16) -> u16 { a +% b -% (a & b & sloppy) }

// The borrow chain is cut out of the sloppy columns, and each of them is just `a and not b`.
pub inline fn subtract(a: u16, b: u16, sloppy: u16) -> u16 { a -% b +% (~a & b & sloppy) }

// The partial products that fall in the sloppy columns are dropped.
pub inline fn multiply(a: u16, b: u16, sloppy: u16) -> u16 {
  claim result == kept_products(a, b, sloppy, 16) % 65_536

  var product = u16(0)
  for row in 0..16 {
    invariant product == kept_products(a, b, sloppy, row) % 65_536

    product +%= (a *% (b & (u16(1) << row))) & ~sloppy
  }

  product
}

// Returns the bits that a unit gives for two operands.
pub fn Unit.apply(self, level: Level, a: u16, b: u16) -> u16 uses nothing {
  sloppy = sloppy_columns(level)
  match self {
    :add => add(a, b, sloppy)
    :subtract => subtract(a, b, sloppy)
    :multiply => multiply(a, b, sloppy)
  }
}

// Returns the femtojoules that one operation takes. A column of an adder takes 4, or 1 without its
// carry, and each of a multiplier's 136 partial products takes 5.
pub fn Unit.energy(self, level: Level) -> Int {
  claim result >= 19

  match self {
    :add | :subtract => 4 * (16 - level) + level
    :multiply => 5 * (136 - level * (level + 1) / 2)
  }
}

// An adder's high columns work as if the low ones weren't there, and its sum is less than 2^level
// too low.
pub proof fn adder_is_as_stated(level: Level, a: u16, b: u16) {
  spec sum = Unit.add.apply(level, a, b)

  claim sum
    == (((a >> level) +% (b >> level)) <<% level) | ((a | b) & ~(u16(0xffff) <<% level)) by bits
  claim ((a +% b) -% sum) >> level == 0 by bits
}

// The same for a subtracter, whose difference is less than 2^level too high.
pub proof fn subtracter_is_as_stated(level: Level, a: u16, b: u16) {
  spec difference = Unit.subtract.apply(level, a, b)

  claim difference
    == (((a >> level) -% (b >> level)) <<% level) | (a & ~b & ~(u16(0xffff) <<% level)) by bits
  claim (difference -% (a -% b)) >> level == 0 by bits
}

// A multiplier adds up the partial products outside its low columns, and its product is at most
// level * 2^level too low.
pub proof fn multiplier_is_as_stated(level: Level, a: u16, b: u16) {
  spec product = Unit.multiply.apply(level, a, b)

  claim product == kept_products(a, b, ~(u16(0xffff) <<% level), 16) % 65_536
  claim (a *% b) -% product <= level << level

  all_rows_are_exact(a, b, 16)
  little_is_dropped(level, a, b, 16)
}

// The sum of the partial products that a multiplier keeps, in its first rows. It has a row for each
// bit of `b`, which is `a` moved left to that bit's column.
spec fn kept_products(a: u16, b: u16, sloppy: u16, rows: Int) -> Int {
  require 0 <= rows <= 16

  if rows == 0 { return 0 }
  row = rows - 1
  kept_products(a, b, sloppy, row) + if (b >> row) & 1 == 1 { (a <<% row) & ~sloppy } else { 0 }
}

pub proof fn level_0_is_exact(a: u16, b: u16) {
  claim Unit.add.apply(0, a, b) == a +% b
  claim Unit.subtract.apply(0, a, b) == a -% b
  claim Unit.multiply.apply(0, a, b) == a *% b

  all_rows_are_exact(a, b, 16)
}

proof fn all_rows_are_exact(a: u16, b: u16, rows: Int) {
  require 0 <= rows <= 16

  claim kept_products(a, b, 0, rows) % 65_536 == a * (b % (1 << rows)) % 65_536

  if rows > 0 {
    row = rows - 1
    all_rows_are_exact(a, b, row)
    if (b >> row) & 1 == 1 {
      prove b % (1 << rows) == b % (1 << row) + (1 << row)
    } else {
      prove b % (1 << rows) == b % (1 << row)
    }
  }
}

// Only the first `level` rows reach a sloppy column.
proof fn little_is_dropped(level: Level, a: u16, b: u16, rows: Int) {
  require 0 <= rows <= 16

  claim 0
    <= kept_products(a, b, 0, rows) - kept_products(a, b, sloppy_columns(level), rows)
    <= min(rows, level) << level

  if rows > 0 {
    row = rows - 1
    little_is_dropped(level, a, b, row)
    whole = a <<% row
    prove 0
      <= whole - (whole & ~sloppy_columns(level))
      <= if row < level { 1 << level } else { 0 } by bits
  }
}

pub proof fn deeper_is_cheaper(unit: Unit, level: Level, deeper: Level) {
  require level < deeper

  claim unit.energy(deeper) < unit.energy(level)
}
