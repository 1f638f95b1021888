// The adders and multipliers as a hardware designer would draw them, one bit at a time.
import /src/arithmetic { Level, Unit }

pub fn apply(unit: Unit, level: Level, a: u16, b: u16) -> u16 {
  var total = 0, carry = 0
  for column in 0..16 {
    x = bit(a, column)
    y = bit(b, column)
    if column < level {
      total += (1 << column) * match unit {
        :add => max(x, y)
        :subtract => x * (1 - y)
        :multiply => 0
      }
    } else {
      sum = carry + match unit {
        :add => x + y
        :subtract => x - y
        :multiply => partial_products(a, b, column)
      }

      total += (1 << column) * sum.floor_mod(2)
      carry = sum.floor_div(2)
    }
  }

  u16(total)
}

fn partial_products(a: u16, b: u16, column: Int) -> Int {
  var count = 0
  for row in 0..=column { count += bit(a, column - row) * bit(b, row) }
  count
}

fn bit(word: u16, column: Int) -> Int { (Int(word) >> column) & 1 }
