// Times one run and a whole search with each placement of a correction, on full-HD frames.
import closeenough { ErrorLimit }
import ../demo/thumbnails

fn main() {
  program = thumbnails.shrink_by_four()
  samples = List.filled_by(8, seed => thumbnails.frame(seed, 1920, 1080))

  var start = Clock.monotonic()
  steps = samples.sum(sample => closeenough.run(program, sample).counts.sum())
  Console.print("ran {steps.with_commas()} instructions in {Clock.monotonic() - start}")

  for placement in thumbnails.Placement.all {
    start = Clock.monotonic()
    tuned =
      closeenough.tune(thumbnails.shrink_by_four(placement), samples, ErrorLimit { min_psnr: 35.0 })
    saved = "{tuned.energy_saved().with_commas()} of {tuned.energy_before.with_commas()} fJ"
    Console.print(
      "correction {placement.name}: found how to save {saved} in {Clock.monotonic() - start}"
    )
  }
}
