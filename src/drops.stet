// Drops the levels that a chip lacks.

import ./chip { Chip }
import ./program { Program }

// Drops each level that the chip lacks. That costs energy, and it can even add error, if the level
// was canceling another's or an amount was making up for it.
pub fn dropped_to_chip(program: Program, chip: Chip) -> Program {
  spec code = chip.dropped(program.instructions)

  claim result.instructions == code

  var dropped = copy program
  for at, instruction in program.instructions {
    invariant dropped.instructions.size == code.size and every i in 0..code.size {
      dropped.instructions[i] == if i < at { code[i] } else { program.instructions[i] }
    }

    if instruction is :arithmetic(unit, level, _, _, _) and not chip.has(unit, level) {
      dropped.set_level(at, chip.level_for(unit, level))
    }
  }

  dropped
}
