// Offers a program's corrections to the search, and only uses those that it ends cheaper with.

import ./candidate {
  changes_only_reached, is_better, is_measured_relaxation, is_no_worse_than_given,
  is_unchanged_or_within_bounds, kept_if_it_saves,
}
import ./explore
import ./measurement { Measured, spent }
import ./program { Program }
import ./relaxing { relax }
import ./runs
import ./task { Task }

// `positions` has the corrections whose amounts may be chosen, the one that runs least first.
// `counts` says how often each of the program's instructions runs.
pub type Corrections { positions: List<Int>, counts: List<Int> }

// Finds the corrections that a sample reaches and that don't steer.
pub fn Corrections.new(program: Program, task: Task) -> Corrections {
  counts = runs.total_counts(program, task.samples, task.max_steps)
  var positions = List<Int>()
  for at, instruction in program.instructions {
    if instruction is :correct(_, _, _) and program.can_relax(at) and counts[at] > 0 {
      positions.push(at)
    }
  }

  positions.sort_by(at => counts[at])
  Corrections { positions, counts }
}

// Puts all of their amounts back to 0 at once, since amounts that the program can do without would
// only be a cost to carry along. Returns `start` if that change may not be kept, and none if
// they're all 0 already.
//
// This is one change within a search, and has to be a saving by itself. `search.from_zeros` is a
// whole other search, which takes the zeros as its program even if they cost more at first.
pub fn Corrections.cleared(self, start: Measured, task: Task) -> Measured? {
  proved require is_measured_relaxation(start, task)

  claim if result is some(cleared) {
    is_measured_relaxation(cleared, task)
      and is_unchanged_or_within_bounds(cleared.measurements, start.measurements, task)
  }

  var program = copy start.program
  for at in @positions { program.set_amount(at, 0) }
  if program == start.program { return none }
  kept_if_it_saves(program, start, task)
}

// Searches from `start` with each correction in turn, beside those that are in use. Then it offers
// all of them at once, for a relaxation that needs several. Returns `rival` unless one of those
// searches beats it.
pub fn Corrections.offer(self, start: Measured, rival: Measured, task: Task) -> Measured {
  proved require is_measured_relaxation(start, task)
  proved require is_measured_relaxation(rival, task) and changes_only_reached(rival.program, task)

  claim is_rival_or_better(result, rival, start, task)

  var progress = Progress { start, best: rival }
  for at in @positions {
    invariant progress.has_come_from(start, rival, task)

    group = @positions.filter(
      each => each == at or not progress.start.program.instructions[each].is_exact()
    )
    progress.search_with(group, @counts, task)
  }

  progress.search_with(@positions, @counts, task)
  progress.best
}

// The next search begins at `start`, and has to beat `best`. At first that's the rival, which isn't
// one to go on from, since it may have relaxed the instructions that an amount has to pass through.
type Progress { start: Measured, best: Measured, offered: Set<List<Int>> = Set() }

// Searches with a group of corrections, unless that group has been offered before.
fn Progress.search_with(edit self, group: List<Int>, counts: [Int], task: Task) {
  proved require is_measured_relaxation(@start, task)
  proved require is_measured_relaxation(@best, task) and changes_only_reached(@best.program, task)

  // Whatever was proposed, only a program that has been measured and follows the rules is held.
  claim @has_come_from(old @start, old @best, task)

  if group.is_empty() or not @offered.add(group) { return }
  proposed = explore.explore(@start, group, counts, task)
  if proposed == @start.program { return }
  found = relax(kept_if_it_saves(proposed, @start, task), task, :baseline)
  if is_better(found, @best, task) {
    @start = found
    @best = found
  }
}

spec fn Progress.has_come_from(self, start: Measured, rival: Measured, task: Task) -> Bool {
  is_measured_relaxation(@start, task)
    and is_unchanged_or_within_bounds(@start.measurements, start.measurements, task)
    and is_rival_or_better(@best, rival, start, task)
}

// Whether `found` measures as the rival does, or else was reached from `start` by the rules. Either
// way, it doesn't lose to a rival that could be the result.
pub spec fn is_rival_or_better(
  found: Measured,
  rival: Measured,
  start: Measured,
  task: Task,
) -> Bool {
  is_measured_relaxation(found, task)
    and changes_only_reached(found.program, task)
    and (found.measurements == rival.measurements
      or is_unchanged_or_within_bounds(found.measurements, start.measurements, task))
    and if is_no_worse_than_given(rival.measurements, task) {
      is_no_worse_than_given(found.measurements, task)
        and spent(found.measurements) <= spent(rival.measurements)
    }
}
