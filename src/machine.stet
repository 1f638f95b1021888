// Runs a program on a sample.

import ./instruction { Instruction }
import ./lanes { Fault }
import ./picture { Picture, Sample }
import ./program { Program }

// A program that loops forever is stopped after some tens of seconds.
pub const default_max_steps = 10_000_000_000

// `energy` is in femtojoules, and `counts` says how often each instruction was executed.
pub data Run { thumbnail: Picture, energy: Int, counts: List<Int> }

pub fn run(program: Program, sample: Sample, max_steps: Size) -> Run fails Fault uses nothing {
  finished = lanes.execute<1>(program, none, sample, max_steps) else panic("one lane can't part")
  pixels = finished.pixels.map(lane => lane[0])
  thumbnail = Picture.new(sample.thumbnail_width, sample.thumbnail_height, pixels) catch _ {
    panic("the size is a sample's")
  }

  Run {
    thumbnail,
    energy: energy_of(program.instructions, finished.counts),
    counts: finished.counts,
  }
}

// Returns the femtojoules that it takes to execute each instruction as often as `counts` says.
pub fn energy_of(code: [Instruction], counts: [Int]) -> Int {
  var energy = 0
  for at, instruction in code { energy += counts[at] * instruction.energy() }
  energy
}
