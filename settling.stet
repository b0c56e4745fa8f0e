// The errors' half of an iteration, and the pace at which the iterations settle.
//
// This is the alternating direction method of multipliers, arranged so that the errors are never
// stored. Each cell keeps only its pull: what is left of its gap from the pattern once the error
// has been shrunk out of it, on a scale of -1 to 1. So a glitch of 1e300 pulls no harder than one
// of 100, and never enters a sum where it would swamp the other readings.

import ./scaling { Row }
import ./vectors

// The parts have settled when no cell moves by more than this share of the noise.
const tolerance = 0.01

// Changes below this share of the pattern's largest cell may be nothing but rounding.
const resolution = 1e-13

// The step has fallen below any rounding before this many iterations, so none is ever cut off.
pub const max_iterations = 500

// Soft shrinking takes the same amount off everything, which makes the problem convex, so that it
// needs no first guess. Fading takes less off what's far above the threshold, which removes the
// bias.
pub type Shrinking = soft | fading

// Shrinks the errors of one row, and writes the row that the pattern should be fitted to next. A
// gap of up to `slack` noise levels is taken as noise. Returns how far the errors moved.
pub simd fn shrink_errors(
  row: Row,
  pattern: [F64],
  edit pulls: [F64],
  edit target: [F64],
  step: F64,
  slack: F64,
  shrinking: Shrinking,
) -> F64 {
  require pattern.size == row.readings.size, pulls.size == pattern.size, target.size == pattern.size

  var largest_change = 0.0
  for j in 0..pattern.size {
    gain = 1.0 / (step + slack * row.noise.at(pattern[j]))
    gap = row.readings[j] - pattern[j]
    excess = 0.5 * gap * gain
    limit = if shrinking is :fading and excess.abs() > 1.0 { 1.0 / (excess * excess) } else { 1.0 }
    pull = if gap.is_nan() { 0.0 } else { ((gap + step * pulls[j]) * gain).clamp(-limit, limit) }
    target[j] = pattern[j] + step * (2.0 * pull - pulls[j])
    largest_change = max(largest_change, (pull - pulls[j]).abs())
    pulls[j] = pull
  }

  step * largest_change
}

// The step is about how far a cell can move in one iteration. A long one gets the pattern near its
// place quickly, and a short one tells small errors from noise. So it starts long and is shortened
// in every iteration, which also means that the iterations always end.
pub type Pace {
  pub readonly step: F64,
  largest_move: F64 = 0.0,
  largest_cell: F64 = 0.0,
  largest_excess: F64 = 0.0,
}

// A wild value that fills one column among zeros costs as much in the pattern as in the errors, so
// the pattern stays wherever the first step puts it. Stopping short of it leaves it an error.
pub fn Pace.new(largest_reading: F64) -> Pace {
  Pace { step: min(0.8 * largest_reading, scaling.reach) }
}

// Records how far the errors moved in a row with this noise level.
pub fn Pace.errors_moved(edit self, distance: F64, noise: F64) {
  @largest_excess = max(@largest_excess, distance - tolerance * noise)
}

// Records the move of a row's pattern.
pub fn Pace.pattern_moved(edit self, from: [F64], to: [F64], noise: F64) {
  require from.size == to.size

  distance = vectors.largest_difference(from, to)
  @largest_move = max(@largest_move, distance)
  @largest_cell = max(@largest_cell, vectors.largest_size(to))
  @largest_excess = max(@largest_excess, distance - tolerance * noise)
}

pub fn Pace.has_settled(self) -> Bool {
  rounding = resolution * max(@largest_cell, 1.0)
  not (@largest_excess > rounding and @step > rounding)
}

// Begins the next iteration. While the pattern is still traveling, the step is shortened less, so
// that it doesn't freeze on the way.
pub fn Pace.next(self) -> Pace {
  Pace { step: @step * if @largest_move < 0.1 * @step { 0.8 } else { 0.9 } }
}
