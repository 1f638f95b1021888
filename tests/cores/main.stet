// Prints all that `tune` returns, for test/cores.sh to compare on different numbers of cores.
import closeenough { ErrorLimit, Sample }
import codec
import /demo/thumbnails

fn main() {
  program = thumbnails.shrink_by_four()

  // The first samples are the largest, so that on several cores they finish out of order.
  var samples = List.filled_by(7, seed => thumbnails.frame(seed, 64 * (7 - seed), 36 * (7 - seed)))
  corrected = thumbnails.shrink_by_four(:on_constant)
  for (each, min_psnr) in [(program, 45.0), (program, 30.0), (corrected, 40.0)] {
    tuned = closeenough.tune(each, samples, ErrorLimit { min_psnr })
    Console.print("from {tuned.energy_before} to {tuned.energy_after} fJ, with {tuned.errors}")
    Console.print(codec.hex(tuned.binary))
  }

  // Sample 1 faults late, and each one after it faults at once.
  samples[1].thumbnail_height += 1
  for edit sample in samples[2..] { sample.thumbnail_width += 1 }
  _ = closeenough.tune(program, samples, ErrorLimit { min_psnr: 30.0 }) catch error {
    Console.print("{error}")
  }
}
