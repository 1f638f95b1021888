// Why a trial's measurements are those that the processor gives.
part of trial

spec fn lane_of(pixels: [[u8; level_count]], lane: Level) -> [u8] {
  claim result.size == pixels.size and every i in 0..pixels.size { result[i] == pixels[i][lane] }

  pixels.map(lanes => lanes[lane])
}

spec fn is_summed(
  pixels: [[u8; level_count]],
  ideal: [u8],
  lane: Level,
  count: Int,
  squared: u64,
  signed: Int,
  worst: u8,
) -> Bool {
  difference = difference_of(lane_of(pixels, lane), ideal, count)
  squared == difference.squared_error
    and signed == difference.signed_error
    and worst == difference.worst_pixel
}

// Whether each measurement that's there is that of the code with one instruction at that level.
spec fn are_levels(
  measured: [Measurement?],
  code: [Instruction],
  at: Int,
  sample: Sample,
  ideal: Picture,
  max_steps: Size,
) -> Bool {
  measured.size == level_count and every level in 0..level_count {
    if measured[level] is some(each) {
      each.is_of(with_level(code, at, level), sample, ideal, max_steps)
    }
  }
}

proof fn more_steps_change_nothing(
  measured: [Measurement?],
  code: [Instruction],
  at: Int,
  sample: Sample,
  ideal: Picture,
  steps: Size,
  more: Size,
) {
  require steps <= more, are_levels(measured, code, at, sample, ideal, steps)

  claim are_levels(measured, code, at, sample, ideal, more)

  prove every level in 0..level_count {
    if measured[level] is some(each) {
      each.is_of(with_level(code, at, level), sample, ideal, more)
    }
  } by {
    relaxed = with_level(code, at, level)
    if measured[level] is some(each) { processor.stays_stopped(relaxed, sample, steps, more) }
  }
}

proof fn lane_is_measured(
  finished: Finished<level_count>,
  level: Level,
  code: [Instruction],
  at: Int,
  sample: Sample,
  ideal: Picture,
  max_steps: Size,
  measurement: Measurement,
) {
  spec relaxed = with_level(code, at, level)

  require 0 <= at < code.size, finished.is_run_of(level, relaxed, sample, max_steps)
  require measurement.error
    == difference_of(lane_of(finished.pixels, level), ideal.pixels, finished.pixels.size)
  require measurement.energy
    == machine.counted_energy(code, finished.counts, code.size)
      - finished.counts[at] * code[at].energy()
      + finished.counts[at] * code[at].at_level(level).energy()

  claim measurement.is_of(relaxed, sample, ideal, max_steps)

  prove lane_of(finished.pixels, level) == processor.thumbnail(relaxed, sample, max_steps)
  machine.counts_give_energy(relaxed, finished.counts, sample, max_steps)
  one_cost_changes(code, finished.counts, at, level, code.size)
}

proof fn one_cost_changes(code: [Instruction], counts: [Int], at: Int, level: Level, end: Int) {
  require counts.size == code.size, 0 <= at < code.size, 0 <= end <= code.size

  claim machine.counted_energy(with_level(code, at, level), counts, end)
    == machine.counted_energy(code, counts, end)
      + if at < end {
        counts[at] * code[at].at_level(level).energy() - counts[at] * code[at].energy()
      } else {
        0
      }

  if end > 0 { one_cost_changes(code, counts, at, level, end - 1) }
}
