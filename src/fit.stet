// Finds the amount at which one correction does a program's thumbnails most good.
//
// On its way to the picture an amount may be scaled, subtracted, clamped or run through sloppy
// units, so nothing is assumed about how it bears on a pixel. One run measures amounts at all
// distances from the present one, and each further run looks more closely around the best so far.
// That may miss a better amount elsewhere.

import ./instruction { Setting }
import ./measurement { total_squared_error }
import ./picture { Difference, ErrorLimit }
import ./program { Program }
import ./task { Task }
import ./trial { Trial, lane_count }

// An amount that has been tried, by its offset from the starting one. It has no trial if a sample
// faulted or ran for too long.
data Probe { offset: Int, trial: Trial? }

const first_offsets: List<Int> = [
  -32_768, -8192, -2048, -512, -128, -32, -8, -2, 0, 2, 8, 32, 128, 512, 2048, 8192,
]

// Returns the trial of the best amount that it finds for the correction at a position, which may
// still be over the limit. Returns none if the program finishes with none that it tries.
pub fn best_amount(program: Program, at: Int, task: Task) -> Trial? {
  require program.can_relax(at) and task.ideals.size == task.samples.size

  start = program.instructions[at].amount()
  var probes = List<Probe>(), offsets = copy first_offsets
  loop {
    settings = offsets.map(offset => Setting { amount: i16.wrap(start + offset) })
    trials = trial.try_settings(program, at, settings, task.baseline, task)
    for i, offset in offsets {
      probes.push(Probe { offset, trial: trials.first_where(each => each.setting == settings[i]) })
    }

    probes.sort_by(probe => probe.offset)

    // Of equally good amounts, the one that changes least wins.
    best = probes.find_min_by(probe => (probe.badness(task.limit), probe.offset.abs()))
      else panic("there are probes")
    found = try probes[best].trial
    offsets = closer_offsets(probes, best)
    if offsets.is_empty() { return found }
  }
}

fn Probe.errors(self) -> List<Difference> {
  tried = @trial else return []
  tried.measurements.map(each => each.error)
}

// Lower is better. Getting every sample within the limit comes first, and then the total error.
fn Probe.badness(self, limit: ErrorLimit) -> (F64, Int) {
  tried = @trial else return (F64.infinity(), 0)
  var most = 0.0
  for each in tried.measurements { most = max(most, excess(each.error, limit)) }
  (most, total_squared_error(tried.measurements))
}

// Returns 0 for an error that's within the limit. Any other gets 1, plus about how many shades it's
// over by.
fn excess(error: Difference, limit: ErrorLimit) -> F64 {
  if limit.allows(error) { return 0.0 }
  typical = (F64(error.squared_error) / F64(error.pixel_count)).sqrt()
  allowed = 255.0 / 10.0.pow(limit.min_psnr / 20.0)
  1.0 + max(typical - allowed, F64(error.worst_pixel) - F64(limit.max_pixel_error))
}

// Returns offsets in the gaps on each side of the best probe, where a better one may still be.
fn closer_offsets(probes: [Probe], best: Int) -> List<Int> {
  var offsets = List<Int>()
  errors = probes[best].errors()
  if errors.all(error => error.squared_error == 0) { return offsets }

  for direction in [-1, 1] {
    // Rounding and clamping make whole ranges of amounts alike, so the gap is at the range's end.
    // Sums wrap, so the first probe comes after the last.
    var inner = probes[best].offset
    for step in 1..probes.size {
      outer = probes[(best + direction * step).floor_mod(probes.size)]
      if outer.errors() != errors {
        if outer.trial is none or not is_near(outer.errors(), errors) {
          offsets.append(spread_between(inner, outer.offset, direction))
        }

        break
      }

      inner = outer.offset
    }
  }

  offsets
}

// Whether two amounts do so nearly the same that those between them aren't worth a run. Their
// squared errors can't show that, since one may be as much too dark as the other is too bright.
fn is_near(a: [Difference], b: [Difference]) -> Bool {
  var moved = 0.0, added = 0, total = 0
  for i, error in b {
    moved += (a[i].shift() - error.shift()).powi(2) * F64(error.pixel_count)
    added += a[i].squared_error - error.squared_error
    total += error.squared_error
  }

  max(moved, F64(added.abs())) <= F64(total) / 32.0
}

// Returns evenly spaced offsets on the way up or down from one to another, to fill up to half of
// the lanes.
fn spread_between(from: Int, to: Int, direction: Int) -> List<Int> {
  distance = Int(u16.wrap(direction * (to - from)))
  parts = min(distance, lane_count / 2 + 1)
  List.filled_by(parts - 1, i => Int(i16.wrap(from + direction * distance * (i + 1) / parts)))
}
