// The levels that a chip has room for.

must not panic

import ./arithmetic { Level, Unit, level_count }
import ./instruction { Instruction, differ_only_in_settings }

// Each array says whether a unit has the level at that position. The adder also subtracts.
pub type Chip { adder: [Bool; level_count], multiplier: [Bool; level_count] }
  claim @adder[0] and @multiplier[0]

Chip is Equal

const all_levels: List<Level> = [0, 1, 2, 3, 4, 5, 6, 7, 8, 9, 10, 11, 12, 13, 14, 15]

// Order and repeats don't matter, and each unit has level 0 whether or not it's listed.
pub fn Chip.new(
  adder_levels: [Level] = all_levels,
  multiplier_levels: [Level] = all_levels,
) -> Chip {
  claim every unit: Unit {
    every level: Level {
      result.has(unit, level)
        == (level == 0
          or (if unit == :multiply { multiplier_levels } else { adder_levels }).has(level))
    }
  }

  Chip { adder: marked(adder_levels), multiplier: marked(multiplier_levels) }
}

fn marked(levels: [Level]) -> [Bool; level_count] {
  claim every level: Level { result[level] == (level == 0 or levels.has(level)) }

  var marks = [false; level_count]
  marks[0] = true
  for level in levels { marks[level] = true }
  marks
}

pub fn Chip.has(self, unit: Unit, level: Level) -> Bool {
  if unit == :multiply { @multiplier[level] } else { @adder[level] }
}

// Returns a unit's levels that are deeper than this one, the shallowest first.
internal fn Chip.deeper_levels(self, unit: Unit, level: Level) -> List<Level> {
  claim every each: Level { result.has(each) == (each > level and @has(unit, each)) }

  var levels = List<Level>()
  for deeper in level + 1..level_count {
    if @has(unit, deeper) { levels.push(deeper) }
  }

  levels
}

// Returns the level itself if the unit has it, and otherwise the next shallower one that it has.
internal fn Chip.level_for(self, unit: Unit, level: Level) -> Level {
  claim result <= level and @has(unit, result)
  claim every other in result + 1..level + 1 { not @has(unit, other) }

  for shallower in reverse 1..level + 1 {
    if @has(unit, shallower) { return shallower }
  }

  0
}

pub spec fn Chip.can_execute(self, instruction: Instruction) -> Bool {
  :arithmetic(unit, level, _, _, _) = instruction else return true
  @has(unit, level)
}

pub spec fn Chip.can_run(self, code: [Instruction]) -> Bool {
  every at in 0..code.size { @can_execute(code[at]) }
}

// The same code, with each level that the chip lacks dropped.
pub spec fn Chip.dropped(self, code: [Instruction]) -> [Instruction] {
  claim differ_only_in_settings(result, code) and @can_run(result)
  claim every at in 0..code.size { result[at] == @drop(code[at]) }

  code.map(each => @drop(each))
}

pub spec fn Chip.drop(self, instruction: Instruction) -> Instruction {
  :arithmetic(unit, level, to, a, b) = instruction else return instruction
  :arithmetic(unit, @level_for(unit, level), to, a, b)
}
