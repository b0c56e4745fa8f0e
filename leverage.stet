// Works out how much of each cell's noise is left in its gap from the pattern.
//
// The pattern is fitted to the readings, so it follows their noise a little, and their gaps are too
// small. It follows a reading almost all the way if that's the only one to show some shape, or if
// its stated level is far too low. Uncorrected, such gaps would lower that level further.

import math
import ./scaling { gross_sigmas }
import ./scatter { Scatter }
import ./solver { Fit }
import ./vectors { have_size }

// No level counts as less than this share of its row's peak, so that nothing here overflows.
const finest_level = 1e-12

// Returns the share of each cell's variance that's left, once its row and its column are fitted.
pub fn variance_left(
  readings: [List<F64?>],
  columns: Size,
  fit: Fit,
  share: F64,
) -> List<List<F64>> {
  proved require every row in readings { row.size == columns }
  proved require fit.pattern.size == readings.size
    and have_size(fit.pattern, columns)
    and have_size(fit.shapes, columns)
  claim result.size == readings.size and have_size(result, columns)

  // Each row is in units of its own peak.
  peaks = fit.pattern.map(row => max(vectors.largest_size(row), F64.smallest_normal()))
  amounts = fit.shapes.map(shape => List.filled_by(readings.size, r => {
    math.sum_of_pairs(fit.pattern[r], shape, (cell, height) => cell / peaks[r] * height)
  }))

  levels = Scatter { noise: fit.noise, share }
  weights = List.filled_by(readings.size, r => List.filled_by(columns, c => {
    reading = readings[r][c] else return 0.0
    level = max(levels.at(fit.pattern[r][c].abs()), finest_level * peaks[r])
    if (reading - fit.pattern[r][c]).abs() <= gross_sigmas * level { peaks[r] / level } else { 0.0 }
  }))

  var left = weights.map(row => left_after(fit.shapes, row))
  for c in 0..columns {
    for r, part in left_after(amounts, weights.map(row => row[c])) { left[r][c] *= part }
  }

  left
}

// Returns 1 less each cell's leverage, in a weighted least squares fit to the vectors.
fn left_after(basis: [List<F64>], weights: [F64]) -> List<F64> {
  proved require have_size(basis, weights.size)
  claim result.size == weights.size

  heaviest = max(vectors.largest_size(weights), F64.smallest_normal())
  weighted =
    basis.map(vector => List.filled_by(weights.size, i => weights[i] / heaviest * vector[i]))
  var left = List.filled(weights.size, 1.0)
  for unit in vectors.orthonormalize(weighted) {
    for i, x in unit { left[i] -= x * x }
  }

  left
}
