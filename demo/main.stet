// Shows how much energy a thumbnail program can save at several limits, and how it's changed.
import closeenough { ErrorLimit, Tuned }
import ./thumbnails

fn summary(limit: ErrorLimit, tuned: Tuned) -> Text {
  lowest = tuned.errors.map(error => error.psnr()).min() else panic("there are samples")
  worst = tuned.errors.map(error => error.worst_pixel).max() else panic("there are samples")
  percent = 100.0 * F64(tuned.energy_saved()) / F64(tuned.energy_before)
  "{limit.min_psnr} dB limit: saves {percent.to_fixed(1)}%, and the worst is {lowest.to_fixed(2)} dB, with no pixel off by more than {worst}"
}

fn main() {
  program = thumbnails.shrink_by_four()
  samples = List.filled_by(4, seed => thumbnails.frame(seed, 192, 108))
  for min_psnr in [50.0, 40.0, 30.0] {
    limit = ErrorLimit { min_psnr }
    tuned = closeenough.tune(program, samples, limit)
    Console.print(summary(limit, tuned))
    if min_psnr == 30.0 { Console.print("\n{tuned.program.listing().trim_end()}") }
  }
}
