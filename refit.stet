// Fits one row to shapes that are already known. It serves for a column too, with the rows' amounts
// of each shape in place of the shapes.
//
// Shrinking the singular values pulls every row toward zero, most of all at its peaks, and there a
// sound reading can end up far enough from the pattern to pass for a fault. Fitting the row again,
// with its amount of each shape left free, takes that pull away.
//
// The fit is by least squares, with little weight on the cells that are outside a band around the
// last fit. The band narrows each time, until it's about as wide as each cell's noise.

import math
import ./cholesky
import ./scaling { Row }
import ./vectors { have_size }

// Beside a search that stays near the pursuit's fit, others start from these shares of the row's
// peak. The narrower resists a long run of small faults, and the wider wins back a lost peak.
const wide_bands = [0.05, 0.5]

// They have nothing to win if that fit has no gross error, and under this misfit for each reading.
// Noise alone gives 0.04.
const close_fit = 0.1

// A last search starts wider than the peak. It finds more by luck, so it has to win back more than
// one reading, and leave no more than this share of the row unexplained.
const widest_band = 2.0
const clear_gain = 1.1
const poor_fit = 0.25

const narrowing = 0.6

// This takes a band far wider than the pattern can reach down to the finest.
const max_narrowings = 200

// In noise levels. At this width the fit is nearly as exact as plain least squares on clean cells.
const last_band = 4.0
const fits_at_last_band = 3

// Bands under this are lost in the rounding of scaled readings.
const finest_band = 1e-15

// Keeps the equations solvable when a row has too few cells to settle every amount. It only
// shortens a step. As a pull toward the start, it would be larger than the noise in exact data.
const least_damping = 1e-10

// A row's cells are weighted by their noise levels, over at most this ratio of levels. Beyond it,
// the damping and the rounding would swamp the noisiest cells.
const widest_spread = 1e4

// Polishing stays near the pattern that it's given, and takes a fraction of a search's time.
pub type Effort = search | polish

// Returns the sum of the shapes that best explains the row, searching from the pursuit's pattern.
// The shapes are perpendicular unit vectors, and `tallest` is the highest peak in any row.
pub fn refit(
  row: Row,
  pattern: [F64],
  shapes: [List<F64>],
  tallest: F64 = 0.0,
  effort: Effort = :search,
) -> List<F64> {
  proved require pattern.size == row.readings.size and have_size(shapes, pattern.size)
  claim result.size == pattern.size

  var start = List.filled(pattern.size, 0.0)
  for shape in shapes {
    vectors.add_scaled(edit start, math.dot(pattern, shape), shape)
  }

  // The pursuit may have shrunk the row to nothing, so its readings have a say in its size.
  usual_size = row.usual_size() else return start
  peak = max(vectors.largest_size(start), usual_size.clamp(1.0, scaling.reach))

  var best = fit_from_band(row, start, shapes, 0.0, peak)
  if effort is :polish { return best }
  if row.count_gross(best) == 0 and misfit(row, best) < close_fit * F64(row.observed()) {
    return best
  }

  // A search from afar can always pass through a few wild readings, so it has to explain most.
  var cost_to_beat = min(misfit(row, best), 0.5 * F64(row.observed()))
  for share in wide_bands {
    candidate = fit_from_band(row, start, shapes, share * peak, peak)
    cost = misfit(row, candidate)
    if cost < cost_to_beat { (best, cost_to_beat) = (candidate, cost) }
  }

  // Those searches stay at zero where the pursuit has taken a whole peak for errors, or if dropouts
  // hold them there. The last one reaches as far as the tallest row does. Any further, and a run of
  // wild readings could pass for a flat peak.
  if row.count_gross(best) >= 2 {
    far_peak = max(peak, tallest)
    candidate = fit_from_band(row, start, shapes, widest_band * far_peak, far_peak)
    if misfit(row, candidate) < min(cost_to_beat - clear_gain, poor_fit * F64(row.observed())) {
      best = candidate
    }
  }

  best
}

fn fit_from_band(
  row: Row,
  start: [F64],
  shapes: [List<F64>],
  first_band: F64,
  peak: F64,
) -> List<F64> {
  proved require start.size == row.readings.size and have_size(shapes, start.size)
  claim result.size == start.size

  narrowest = max(last_band * row.noise.base, finest_band)
  var fit = LeastSquares.new(start, shapes.size), band = first_band
  for _ in 0..max_narrowings {
    if not (band > max(narrowest, last_band * row.least_noise(fit.pattern))) { break }
    fit.improve(row, shapes, band, peak)
    band *= narrowing
  }

  for _ in 0..fits_at_last_band { fit.improve(row, shapes, narrowest, peak) }
  fit.pattern
}

// `shifts` is how much of each shape has been added to the pursuit's pattern. The other fields are
// scratch space.
type LeastSquares {
  pattern: List<F64>,
  shifts: List<F64>,
  weights: List<F64>,
  weighted: List<F64>,
  equations: List<List<F64>>,
  changes: List<F64>,
}
  claim @weights.size == @pattern.size and @weighted.size == @pattern.size
  claim @changes.size == @shifts.size
    and @equations.size == @shifts.size
    and have_size(@equations, @shifts.size)

fn LeastSquares.new(start: [F64], rank: Size) -> LeastSquares {
  (per_cell, per_shape) = (List.filled(start.size, 0.0), List.filled(rank, 0.0))
  LeastSquares {
    pattern: start,
    shifts: per_shape,
    weights: per_cell,
    weighted: per_cell,
    equations: List.filled(rank, per_shape),
    changes: per_shape,
  }
}

// Takes one step of reweighted least squares, with Geman and McClure's weights. No cell's band is
// narrower than its own noise calls for.
simd fn LeastSquares.improve(edit self, row: Row, shapes: [List<F64>], least_band: F64, peak: F64) {
  proved require row.readings.size == @pattern.size
  proved require shapes.size == @shifts.size and have_size(shapes, @pattern.size)
  claim @pattern.size == old @pattern.size and @shifts.size == old @shifts.size

  // A cell with this band gets the full weight, and a noisier one gets less.
  band = max(least_band, last_band * row.noise.at(peak) / widest_spread)
  for j, reading in row.readings {
    gap = reading - @pattern[j]
    root = if row.noise.share == 0.0 {
      closeness(gap, band)
    } else {
      own_band = max(least_band, last_band * row.noise.at(@pattern[j]))
      closeness(gap, own_band) * min(band / own_band, 1.0)
    }

    // The test fails for a missing cell's NaN too.
    (@weights[j], @weighted[j]) = if root > 0.0 {
      (root * root, root * root * gap)
    } else {
      (0.0, 0.0)
    }
  }

  // A slight pull toward the pursuit's fit stops a shape that lies mostly in missing cells from
  // being set by the noise in its tails. It lets each cell move by about the peak's size.
  restraint = (band / last_band / peak).powi(2) / F64(row.readings.size)
  for k, shape in shapes {
    @changes[k] = math.dot(@weighted, shape) - restraint * @shifts[k]
  }

  for k, shape in shapes {
    for j, height in shape { @weighted[j] = @weights[j] * height }
    for other in 0..=k { @equations[k][other] = math.dot(@weighted, shapes[other]) }
    @equations[k][k] += max(restraint, least_damping)
  }

  cholesky.solve(edit @equations, edit @changes)
  for k, change in @changes {
    @shifts[k] += change
    vectors.add_scaled(edit @pattern, change, shapes[k])
  }
}

inline fn closeness(gap: F64, band: F64) -> F64 { 1.0 / (1.0 + (gap / band) * (gap / band)) }

// Sums the squared gaps, but charges the same 1 for every gross error.
pub fn misfit(row: Row, pattern: [F64]) -> F64 {
  require pattern.size == row.readings.size

  math.sum_of_pairs(row.readings, pattern, (reading, expected) => {
    (gap, limit) = ((reading - expected).abs(), row.gross_gap(expected))
    if gap.is_nan() { return 0.0 }
    if not (gap < limit) { return 1.0 }

    // By the pattern's level alone, a pattern that chased a wild reading would raise the row's
    // levels enough to excuse missing all the others. So the reading's level has half of the say.
    min((gap / limit) * (gap / row.gross_gap(reading)), 1.0)
  })
}
