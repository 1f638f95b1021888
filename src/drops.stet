// Drops the levels that a chip lacks, and looks for one step that makes up for that.

import ./candidate { is_measured_relaxation, is_no_worse_than_given, objection }
import ./chip { Chip }
import ./measurement { Measured, total_energy }
import ./program { Program }
import ./relaxing { cheaper_settings }
import ./results { TuneError }
import ./runs
import ./task { Task, is_prepared }
import ./terms { faults_on }
import ./trial

// Drops each level that the chip lacks. That costs energy, and it can even add error, if the level
// was canceling another's or an amount was making up for it.
pub fn dropped_to_chip(program: Program, chip: Chip) -> Program {
  spec code = chip.dropped(program.instructions)

  claim result.instructions == code

  var dropped = copy program
  for at, instruction in program.instructions {
    invariant dropped.instructions.size == code.size and every i in 0..code.size {
      dropped.instructions[i] == if i < at { code[i] } else { program.instructions[i] }
    }

    if instruction is :arithmetic(unit, level, _, _, _) and not chip.has(unit, level) {
      dropped.set_level(at, chip.level_for(unit, level))
    }
  }

  dropped
}

pub fn measured_on_chip(task: Task) -> Measured fails TuneError {
  spec code = task.dropped.instructions

  proved require is_prepared(task)

  claim if succeeds {
    result.program.instructions == code and is_measured_relaxation(result, task)
  }

  claim if task.chip.can_run(task.program.instructions) {
    succeeds and result.measurements == task.baseline
  }

  claim if fails {
    fails :faulted_on_chip(i, fault) and faults_on(code, task.samples, i, task.max_steps, fault)
  }

  if task.dropped.instructions == task.program.instructions {
    return Measured { program: task.dropped, measurements: task.baseline }
  }

  measurements = runs.measure_all(
    task.dropped, task.samples, task.ideals, task.max_steps,
  ) catch :faulted(i, fault) {
    fail TuneError.faulted_on_chip(i, fault)
  }

  Measured { program: task.dropped, measurements }
}

// Returns the cheapest change of one instruction that makes up for the drops by itself. `relax` can
// miss it, since it may cost more than a program that the drops have broken, or be a poor bargain.
pub fn way_back(start: Measured, task: Task) -> Measured? {
  proved require is_measured_relaxation(start, task)

  claim if result is some(stepped) {
    is_measured_relaxation(stepped, task) and is_no_worse_than_given(stepped.measurements, task)
  }

  var best: Measured? = none
  for at, instruction in start.program.instructions {
    if not start.program.can_relax(at) { continue }
    settings = cheaper_settings(instruction, task.chip)
    for each in trial.try_settings(start.program, at, settings, task.baseline, task) {
      if objection(each.measurements, task) is not none { continue }
      if best is some(held) and total_energy(held.measurements) <= total_energy(each.measurements) {
        continue
      }

      var program = copy start.program
      program.adjust(at, each.setting)
      prove program.instructions == trial.with_setting(start.program.instructions, at, each.setting)
      best = Measured { program, measurements: each.measurements }
    }
  }

  best
}
