// Shows how much energy a thumbnail program can save at several limits, with a correction and
// without, and what the correction does to a black frame.
import closeenough { ErrorLimit, Tuned }
import ./thumbnails

fn summary(tuned: Tuned) -> Text {
  lowest = tuned.errors.map(error => error.psnr()).min() else panic("there are samples")
  worst = tuned.errors.map(error => error.worst_pixel).max() else panic("there are samples")
  shift = tuned.errors.sum(error => error.shift()) / F64(tuned.errors.size)
  percent = 100.0 * F64(tuned.energy_saved()) / F64(tuned.energy_before)
  "saves {percent.to_fixed(1)}%, and the worst is {lowest.to_fixed(2)} dB, with no pixel off by more than {worst} and a mean shift of {shift.to_fixed(1)}"
}

fn main() {
  (plain, corrected) = (thumbnails.shrink_by_four(), thumbnails.shrink_by_four(:on_constant))
  samples = List.filled_by(4, seed => thumbnails.frame(seed, 192, 108))
  for min_psnr in [50.0, 40.0, 30.0] {
    limit = ErrorLimit { min_psnr }
    Console.print("{min_psnr} dB limit")
    Console.print("  without a correction: {summary(closeenough.tune(plain, samples, limit))}")
    Console.print("  with a correction: {summary(closeenough.tune(corrected, samples, limit))}")
  }

  limit = ErrorLimit { min_psnr: 40.0 }
  black = thumbnails.black_frame(192, 108)
  for_daylight = closeenough.tune(corrected, samples, limit).program
  checked = closeenough.check(for_daylight, [black], limit)[0]
  verdict = if checked.is_within_limit { "within" } else { "over" }
  Console.print(
    "\nAt 40 dB, the correction shifts a black frame by {checked.error.shift().to_fixed(1)}, which is {verdict} the limit"
  )

  tuned = closeenough.tune(corrected, samples + [black], limit)
  Console.print("  with that frame as a sample too: {summary(tuned)}")
  Console.print("\n{tuned.program.listing().trim_end()}")
}
