// The order in which instructions are relaxed.
//
// Taking each as deep as it can go would spend the whole limit on the first few. So each relaxation
// is rated by its worth, and each round only keeps those that are worth at least half as much as
// the best one that's known.

import ./measurement { Measurement, total_squared_error }

// Returns the energy that a change saves, for each unit of squared error that it adds.
pub fn worth(saved: Int, now: [Measurement], tried: [Measurement]) -> F64 {
  F64(saved) / F64(max(total_squared_error(tried) - total_squared_error(now), 1))
}

// Goes round the instructions until none has anything to offer. `relax_at` gets a position and the
// round's bar. It keeps that instruction's changes while they're worth as much as the bar, and
// returns the worth of the one that it turned down, or 0 if there was none.
pub fn by_worth(instruction_count: Int, relax_at: fn(Int, F64) -> F64) {
  // The first round keeps nothing, and only fills these in.
  var worths = List.filled(instruction_count, F64.infinity())
  while worths.max() is some(best) and best > 0.0 {
    bar = best / 2.0
    for at, edit known in worths {
      if known >= bar { known = relax_at(at, bar) }
    }
  }
}
