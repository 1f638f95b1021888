// Shows what a Program's check means, in terms that don't use the analysis. On any path through a
// Program, no register that's an address or a branch's operand holds a rough value. And on any
// sample, those hold just what they would with exact arithmetic, until an accepted value differs.
import ./flow { Places }
import ./instruction { Instruction, Register, differ_only_in_settings, exact_version }
import ./picture { Sample }
import ./processor { after, is_running }
import ./program { Program }
import ./steering {
  Place, comes_from, has, sources_are_needed, steering_is_needed, steers_by, steered_by,
}

// A path is the positions of the instructions that have been executed so far, and `next` is the one
// that's about to be. A branch may go either way.
spec fn leads_to(code: [Instruction], path: [Int], next: Int) -> Bool {
  at = path.last() else return next == 0
  0 <= at < code.size and leads_to(code, path[..path.size - 1], at) and match code[at] {
    :jump(target) => next == target
    :branch(_, _, _, target) => next == target or next == at + 1
    else => next == at + 1
  }
}

// Whether a place holds something that came from an approximate operation, and not through an
// `accept`, at the end of a path.
spec fn is_rough(code: [Instruction], path: [Int], place: Place) -> Bool {
  at = path.last() else return false
  if not 0 <= at < code.size { return false }
  if code[at] is :arithmetic(_, level, to, _, _) and level > 0 and place == :register(to) {
    return true
  }

  if code[at] is :correct(to, _, amount) and amount != 0 and place == :register(to) { return true }

  any source: Place {
    comes_from(code[at], place, source) and is_rough(code, path[..path.size - 1], source)
  }
}

pub proof fn no_rough_value_steers(program: Program, path: [Int], next: Int, register: Register) {
  require leads_to(program.instructions, path, next), 0 <= next < program.instructions.size
  require steers_by(program.instructions[next], register)

  claim not is_rough(program.instructions, path, :register(register))

  steering_is_needed(program.instructions[next], next, program.needs, register)
  what_is_needed_is_exact(program.instructions, program.needs, path, next, :register(register))
}

proof fn what_is_needed_is_exact(
  code: [Instruction],
  needs: [Places],
  path: [Int],
  next: Int,
  place: Place,
) {
  require code.size <= 65_535, flow.is_safe(code, needs), leads_to(code, path, next)
  require 0 <= next <= code.size, has(needs[next], place)

  claim not is_rough(code, path, place)

  if path.last() is some(at) {
    before = path[..path.size - 1]
    prove every source: Place {
      if comes_from(code[at], place, source) { not is_rough(code, before, source) }
    } by {
      sources_are_needed(code[at], needs[at], needs[next], place, source)
      what_is_needed_is_exact(code, needs, before, at, source)
    }
  }
}

// What a run has executed is always one of those paths, so that claim covers every run.
pub proof fn a_run_follows_a_path(code: [Instruction], sample: Sample, steps: Size) {
  claim leads_to(code, after(code, sample, steps).path, after(code, sample, steps).at)

  if steps > 0 { a_run_follows_a_path(code, sample, steps - 1) }
}

pub proof fn only_accepted_values_steer(program: Program, sample: Sample, steps: Size) {
  spec code = program.instructions
  spec exact = exact_version(code)
  spec rough_run = after(code, sample, steps)
  spec exact_run = after(exact, sample, steps)

  require accept_the_same(code, exact, sample, steps)

  claim rough_run.path == exact_run.path and rough_run.at == exact_run.at
  claim rough_run.fault == exact_run.fault
  claim if is_running(code, rough_run) {
    steered_by(code[rough_run.at], rough_run) == steered_by(code[rough_run.at], exact_run)
  }

  runs_are_in_step(code, program.needs, exact, sample, steps)
  if is_running(code, rough_run) {
    steering.steer_alike(code[rough_run.at], program.needs, rough_run, exact_run)
  }
}

spec fn is_made_exact(code: [Instruction], exact: [Instruction]) -> Bool {
  differ_only_in_settings(code, exact) and every instruction in exact { instruction.is_exact() }
}

spec fn accept_the_same(a: [Instruction], b: [Instruction], sample: Sample, steps: Int) -> Bool {
  every step in 0..steps { accepted_at(a, sample, step) == accepted_at(b, sample, step) }
}

// The value that a run accepts in one of its steps, if that's an `accept`.
spec fn accepted_at(code: [Instruction], sample: Sample, step: Int) -> u16? {
  state = after(code, sample, step)
  if is_running(code, state) { steering.accepted(code[state.at], state) } else { none }
}

proof fn runs_are_in_step(
  code: [Instruction],
  needs: [Places],
  exact: [Instruction],
  sample: Sample,
  steps: Int,
) {
  require code.size <= 65_535, flow.is_safe(code, needs), is_made_exact(code, exact)
  require accept_the_same(code, exact, sample, steps)

  claim steering.are_in_step(needs, after(code, sample, steps), after(exact, sample, steps))

  if steps > 0 {
    runs_are_in_step(code, needs, exact, sample, steps - 1)
    (a, b) = (after(code, sample, steps - 1), after(exact, sample, steps - 1))
    if is_running(code, a) {
      steering.stay_in_step(code[a.at], exact[a.at], needs, sample, a, b)
    }
  }
}
