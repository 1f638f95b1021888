// What `tune` and `check` return, and what they fail with.

import ./lanes { Fault }
import ./picture { Difference }
import ./program { Program }

// `errors` has one item for each sample, and compares with the exact version. The energies are
// femtojoules for all of the samples, with the program as it was given and as it is now.
pub data Tuned {
  binary: List<u8>,
  program: Program,
  errors: List<Difference>,
  energy_before: Int,
  energy_after: Int,
}

pub fn Tuned.energy_saved(self) -> Int { @energy_before - @energy_after }

// How a program does on one sample. The energies are femtojoules, for the program and for its exact
// version.
pub data Checked { error: Difference, energy: Int, exact_energy: Int, is_within_limit: Bool }

// A number is the position of a sample. `faulted` is the program's own fault, and
// `faulted_when_exact` is its exact version's, on a sample that the program runs on. The last three
// only happen to a program that was given with a level that the chip lacks.
pub type TuneError =
  | no_samples
  | faulted(Int, Fault)
  | faulted_when_exact(Int, Fault)
  | already_over_limit(Int)
  | faulted_on_chip(Int, Fault)
  | over_limit_on_chip(Int)
  | dearer_on_chip(Int)

TuneError is Shown {
  fn text(self) -> Text {
    match self {
      :no_samples => "there are no samples to measure the error on"
      :faulted(sample, fault) => "on sample {sample}, {fault}"
      :faulted_when_exact(sample, fault) => "on sample {sample}, only in the exact version, {fault}"
      :already_over_limit(sample) =>
        "sample {sample} is over the error limit before anything is relaxed"
      :faulted_on_chip(sample, fault) => "on sample {sample}, at the chip's levels, {fault}"
      :over_limit_on_chip(sample) => "sample {sample} is over the error limit at the chip's levels, and the search found no way back within it"
      :dearer_on_chip(sample) => "sample {sample} costs more at the chip's levels than with the program as it was given, even after the search"
    }
  }
}
