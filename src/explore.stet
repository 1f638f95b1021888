// Relaxes a program while fitting some of its corrections to each relaxation. It only proposes a
// program, and the search decides whether to keep that.

import ./arithmetic { Level }
import ./candidate { saves_within_bounds }
import ./fit
import ./instruction { is_relaxation_of }
import ./measurement { Measured, is_within_limit }
import ./program { Program }
import ./rounds
import ./task { Task }
import ./trial

// Returns the cheapest program on its way that may be kept, or else the one that it started from.
// `counts` says how often each instruction runs.
//
// Unlike `relax`, it goes a level at a time, so that the amounts never have far to move. It treats
// the corrections as paid for, since it may take several relaxations to save what one costs.
pub fn explore(start: Measured, corrections: [Int], counts: [Int], task: Task) -> Program {
  spec first = start.program.instructions

  claim is_relaxation_of(result.instructions, first)
  claim if task.chip.can_run(first) { task.chip.can_run(result.instructions) }

  var now = copy start, cheapest = copy start
  rounds.by_worth(counts.size, (at, bar) => {
    invariant is_relaxation_of(now.program.instructions, first)
    invariant if task.chip.can_run(first) { task.chip.can_run(now.program.instructions) }

    if counts[at] == 0 { return 0.0 }

    while deeper(now.program, at, corrections, task) is some(next) {
      saved = counts[at]
        * (now.program.instructions[at].energy() - next.program.instructions[at].energy())
      worth = rounds.worth(saved, now.measurements, next.measurements)
      if worth < bar { return worth }

      now = next
      if saves_within_bounds(now.measurements, cheapest.measurements, task.baseline, task.limit) {
        cheapest = now
      }
    }

    0.0
  })

  cheapest.program
}

// Takes some arithmetic to the chip's next level, if amounts can be found that keep it within the
// limit. If not, it tries the chip's last level, since a product that's dropped whole may be easier
// to make up for than a part of it.
fn deeper(program: Program, at: Int, corrections: [Int], task: Task) -> Measured? {
  claim if result is some(next) {
    is_relaxation_of(next.program.instructions, program.instructions)
      and if task.chip.can_run(program.instructions) {
        task.chip.can_run(next.program.instructions)
      }
  }

  :arithmetic(unit, level, _, _, _) = program.instructions[at] else return none
  levels = task.chip.deeper_levels(unit, level)
  if levels.is_empty() or not program.can_relax(at) { return none }
  next = corrected(program, at, levels[0], corrections, task)
  if next is none and levels.size > 1 {
    corrected(program, at, levels[levels.size - 1], corrections, task)
  } else {
    next
  }
}

// Sets a level, and fits each correction in turn. Returns none unless that ends within the limit.
fn corrected(program: Program, at: Int, level: Level, corrections: [Int], task: Task) -> Measured? {
  proved require program.can_relax(at) and level > program.instructions[at].level()
  proved require task.chip.can_execute(program.instructions[at].at_level(level))

  claim if result is some(next) {
    is_relaxation_of(next.program.instructions, program.instructions)
      and if task.chip.can_run(program.instructions) {
        task.chip.can_run(next.program.instructions)
      }
  }

  var changed = copy program, fitted: trial.Trial? = none
  changed.set_level(at, level)
  for correction in corrections {
    found = fit.best_amount(changed, correction, task) else continue
    changed.set_amount(correction, found.setting.amount)
    fitted = found
  }

  last = try fitted
  if not is_within_limit(last.measurements, task.limit) { return none }
  Measured { program: changed, measurements: last.measurements }
}
