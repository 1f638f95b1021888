// The levels that a chip has room for.

must not panic

import ./arithmetic { Level, Unit, level_count }

// Each array says whether a unit has the level at that position. The adder also subtracts.
pub type Chip { adder: [Bool; level_count], multiplier: [Bool; level_count] }
  claim @adder[0] and @multiplier[0]

Chip is Equal

const all_levels: List<Level> = [0, 1, 2, 3, 4, 5, 6, 7, 8, 9, 10, 11, 12, 13, 14, 15]

// Order and repeats don't matter, and each unit has level 0 whether or not it's listed.
pub fn Chip.new(
  adder_levels: [Level] = all_levels,
  multiplier_levels: [Level] = all_levels,
) -> Chip {
  Chip { adder: marked(adder_levels), multiplier: marked(multiplier_levels) }
}

fn marked(levels: [Level]) -> [Bool; level_count] {
  var marks = [false; level_count]
  marks[0] = true
  for level in levels { marks[level] = true }
  marks
}

pub fn Chip.has(self, unit: Unit, level: Level) -> Bool {
  if unit == :multiply { @multiplier[level] } else { @adder[level] }
}

// Returns a unit's levels that are deeper than this one, the shallowest first.
pub fn Chip.deeper_levels(self, unit: Unit, level: Level) -> List<Level> {
  var levels = List<Level>()
  for deeper in level + 1..level_count {
    if @has(unit, deeper) { levels.push(deeper) }
  }

  levels
}

// Returns the level itself if the unit has it, and otherwise the next shallower one that it has.
pub fn Chip.level_for(self, unit: Unit, level: Level) -> Level {
  for shallower in reverse 1..level + 1 {
    if @has(unit, shallower) { return shallower }
  }

  0
}
