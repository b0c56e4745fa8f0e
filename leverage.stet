// Works out how much of each cell's noise is left in its gap from the pattern.
//
// The pattern is fitted to the readings, so it follows their noise a little, and their gaps are too
// small. It follows a reading almost all the way if that's the only one to show some shape, or if
// its stated level is far too low. Uncorrected, such gaps would lower that level further.

import math
import ./levels { NoiseLevel, gross_sigmas }
import ./solver { Fit }
import ./vectors { have_size }

// No level counts as less than this share of its row's peak, so that nothing here overflows.
const finest_level = 1e-12

// Returns the share of each cell's variance that's left, once its row and its column are fitted.
pub fn variance_left(readings: [List<F64?>], columns: Size, fit: Fit) -> List<List<F64>> {
  proved require every row in readings { row.size == columns }
  proved require fit.pattern.size == readings.size
    and have_size(fit.pattern, columns)
    and have_size(fit.shapes, columns)
  claim result.size == readings.size and have_size(result, columns)

  // Each row is in units of its own peak.
  peaks = fit.pattern.map(row => max(vectors.largest_size(row), F64.smallest_normal()))
  amounts = fit.shapes.map(shape => amounts_of(shape, fit.pattern, peaks))
  prove have_size(amounts, readings.size)
  weights = List.filled_by(
    readings.size,
    r => cell_weights(readings[r], fit.pattern[r], peaks[r], fit.noise),
  )

  prove have_size(weights, columns)
  down = List.filled_by(columns, c => left_after(amounts, column_of(weights, c)))
  List.filled_by(readings.size, r => times(left_after(fit.shapes, weights[r]), column_of(down, r)))
}

fn column_of(matrix: [List<F64>], column: Size) -> List<F64> {
  proved require every row in matrix { column < row.size }
  claim result.size == matrix.size

  matrix.map(row => row[column])
}

fn times(a: [F64], b: [F64]) -> List<F64> {
  proved require a.size == b.size
  claim result.size == a.size

  List.filled_by(a.size, i => a[i] * b[i])
}

// Returns how much of a shape each row has, for each unit of its peak.
fn amounts_of(shape: [F64], pattern: [List<F64>], peaks: [F64]) -> List<F64> {
  proved require have_size(pattern, shape.size) and peaks.size == pattern.size
  claim result.size == pattern.size

  List.filled_by(pattern.size, r => {
    peak = peaks[r]
    math.sum_of_pairs(pattern[r], shape, (cell, height) => cell / peak * height)
  })
}

// Returns the row's peak over each cell's level, or 0 for a cell that has no say in the pattern.
fn cell_weights(row: [F64?], pattern: [F64], peak: F64, noise: NoiseLevel) -> List<F64> {
  proved require pattern.size == row.size
  claim result.size == row.size

  List.filled_by(row.size, c => {
    reading = row[c] else return 0.0
    level = max(noise.at(pattern[c]), finest_level * peak)
    if (reading - pattern[c]).abs() <= gross_sigmas * level { peak / level } else { 0.0 }
  })
}

// Returns 1 less each cell's leverage, in a weighted least squares fit to the vectors.
fn left_after(basis: [List<F64>], weights: [F64]) -> List<F64> {
  proved require have_size(basis, weights.size)
  claim result.size == weights.size

  heaviest = max(vectors.largest_size(weights), F64.smallest_normal())
  shares = weights.map(weight => weight / heaviest)
  var left = List.filled(weights.size, 1.0)
  for unit in vectors.orthonormalize(basis.map(vector => times(shares, vector))) {
    for i, x in unit { left[i] -= x * x }
  }

  left
}
