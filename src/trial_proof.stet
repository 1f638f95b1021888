// Why a trial's measurements are those that the processor gives.
part of trial

type Lane = Int where 0 <= it < lane_count

spec fn lane_of(pixels: [[u8; lane_count]], lane: Lane) -> [u8] {
  claim result.size == pixels.size and every i in 0..pixels.size { result[i] == pixels[i][lane] }

  pixels.map(lanes => lanes[lane])
}

spec fn is_summed(
  pixels: [[u8; lane_count]],
  ideal: [u8],
  lane: Lane,
  count: Int,
  squared: u64,
  signed: Int,
  worst: u8,
) -> Bool {
  difference = difference_of(lane_of(pixels, lane), ideal, count)
  squared == difference.squared_error
    and signed == difference.signed_error
    and worst == difference.worst_pixel
}

// Whether each measurement that's there is that of the code with that setting of one instruction.
spec fn are_settings(
  measured: [Measurement?],
  code: [Instruction],
  at: Int,
  settings: [Setting],
  sample: Sample,
  ideal: Picture,
  max_steps: Size,
) -> Bool {
  measured.size == settings.size and every lane in 0..settings.size {
    if measured[lane] is some(each) {
      each.is_of(with_setting(code, at, settings[lane]), sample, ideal, max_steps)
    }
  }
}

proof fn more_steps_change_nothing(
  measured: [Measurement?],
  code: [Instruction],
  at: Int,
  settings: [Setting],
  sample: Sample,
  ideal: Picture,
  steps: Size,
  more: Size,
) {
  require steps <= more, are_settings(measured, code, at, settings, sample, ideal, steps)

  claim are_settings(measured, code, at, settings, sample, ideal, more)

  // A setting that was measured had stopped in time, and stays stopped.
  prove every lane in 0..settings.size {
    if measured[lane] is some(each) {
      each.is_of(with_setting(code, at, settings[lane]), sample, ideal, more)
    }
  } by {
    relaxed = with_setting(code, at, settings[lane])
    if measured[lane] is some(each) { processor.stays_stopped(relaxed, sample, steps, more) }
  }
}

proof fn lane_is_measured(
  finished: Finished<lane_count>,
  lane: Lane,
  setting: Setting,
  code: [Instruction],
  at: Int,
  sample: Sample,
  ideal: Picture,
  max_steps: Size,
  measurement: Measurement,
) {
  spec relaxed = with_setting(code, at, setting)

  require 0 <= at < code.size, finished.is_run_of(lane, relaxed, sample, max_steps)
  require measurement.error
    == difference_of(lane_of(finished.pixels, lane), ideal.pixels, finished.pixels.size)
  require measurement.energy
    == machine.counted_energy(code, finished.counts, code.size)
      - finished.counts[at] * code[at].energy()
      + finished.counts[at] * code[at].with_setting(setting).energy()

  claim measurement.is_of(relaxed, sample, ideal, max_steps)

  prove lane_of(finished.pixels, lane) == processor.thumbnail(relaxed, sample, max_steps)
  machine.counts_give_energy(relaxed, finished.counts, sample, max_steps)
  one_cost_changes(code, finished.counts, at, setting, code.size)
}

proof fn one_cost_changes(code: [Instruction], counts: [Int], at: Int, setting: Setting, end: Int) {
  require counts.size == code.size, 0 <= at < code.size, 0 <= end <= code.size

  claim machine.counted_energy(with_setting(code, at, setting), counts, end)
    == machine.counted_energy(code, counts, end)
      + if at < end {
        counts[at] * code[at].with_setting(setting).energy() - counts[at] * code[at].energy()
      } else {
        0
      }

  if end > 0 { one_cost_changes(code, counts, at, setting, end - 1) }
}
