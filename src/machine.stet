// Runs a program on a sample.

import ./instruction { Instruction }
import ./lanes { Fault }
import ./picture { Picture, Sample }
import ./processor
import ./program { Program }

// A program that loops forever is stopped after some tens of seconds.
pub const default_max_steps = 10_000_000_000

// `energy` is in femtojoules, and `counts` says how often each instruction was executed.
pub data Run { thumbnail: Picture, energy: Int, counts: List<Int> }

pub fn run(program: Program, sample: Sample, max_steps: Size) -> Run fails Fault uses nothing {
  spec code = program.instructions

  claim if fails fault { processor.fault(code, sample, max_steps) == fault }
  claim if succeeds {
    processor.fault(code, sample, max_steps) is none
      and result.thumbnail.width == sample.thumbnail_width
      and result.thumbnail.height == sample.thumbnail_height
      and result.thumbnail.pixels == processor.thumbnail(code, sample, max_steps)
      and result.energy == processor.energy(code, sample, max_steps)
      and processor.are_counts(result.counts, code, processor.after(code, sample, max_steps).path)
  }

  finished = lanes.execute<1>(program, none, sample, max_steps) else panic("one lane can't part")
  proof counts_give_energy(code, finished.counts, sample, max_steps)
  pixels = finished.pixels.map(lane => lane[0])
  thumbnail = Picture.new(sample.thumbnail_width, sample.thumbnail_height, pixels) catch _ {
    panic("the size is a sample's")
  }

  Run {
    thumbnail,
    energy: energy_of(program.instructions, finished.counts),
    counts: finished.counts,
  }
}

// Returns the femtojoules that it takes to execute each instruction as often as `counts` says.
pub fn energy_of(code: [Instruction], counts: [Int]) -> Int {
  claim result == counted_energy(code, counts, code.size)

  var energy = 0
  for at, instruction in code { energy += counts[at] * instruction.energy() }
  energy
}

// The same, for the instructions before `end`.
pub spec fn counted_energy(code: [Instruction], counts: [Int], end: Int) -> Int {
  if not 0 < end <= min(code.size, counts.size) { return 0 }
  counted_energy(code, counts, end - 1) + counts[end - 1] * code[end - 1].energy()
}

// Adding up costs by instruction gives what the processor does by adding them up as it goes.
pub proof fn counts_give_energy(code: [Instruction], counts: [Int], sample: Sample, steps: Int) {
  require processor.are_counts(counts, code, processor.after(code, sample, steps).path)
  decreases steps

  claim counted_energy(code, counts, code.size) == processor.after(code, sample, steps).energy

  if steps > 0 {
    state = processor.after(code, sample, steps - 1)
    if processor.is_running(code, state) {
      counts_give_energy(
        code,
        counts.with_item_at(state.at, counts[state.at] - 1),
        sample,
        steps - 1,
      )
      one_count_less(code, counts, state.at, code.size)
    } else {
      counts_give_energy(code, counts, sample, steps - 1)
    }
  }
}

proof fn one_count_less(code: [Instruction], counts: [Int], at: Int, end: Int) {
  require counts.size == code.size, 0 <= at < code.size, 0 <= end <= code.size

  claim counted_energy(code, counts.with_item_at(at, counts[at] - 1), end)
    == counted_energy(code, counts, end) - if at < end { code[at].energy() } else { 0 }

  if end > 0 { one_count_less(code, counts, at, end - 1) }
}
