// Finds the pattern, at a noise level that's high enough to cover its own rounding.
//
// This scales the rows, has stages.stet find their pattern, and scales that back.

import ./factors { are_zeros, is_made_of }
import ./levels { NoiseLevel }
import ./scaling { Scaled, must_keep_noise }
import ./stages
import ./vectors { have_size }

// The noise level is never raised above this share of the pattern's peak.
const most_noise_per_peak = 1e-8

// Each attempt is a whole fit. If this many find no typical reading, the stated noise level stands.
const max_attempts = 10

// `noise` is the level that was used, which is the stated one unless the pattern's rounding needs a
// higher base.
pub data Fit { pattern: List<List<F64>>, shapes: List<List<F64>>, noise: NoiseLevel }

pub fn fit(readings: [[F64?]], columns: Size, stated: NoiseLevel) -> Fit {
  proved require stated.base >= 0.0 and every row in readings { row.size == columns }
  claim result.pattern.size == readings.size and have_size(result.pattern, columns)
  claim is_made_of(result.pattern, result.shapes) and have_size(result.shapes, columns)
  claim result.shapes.is_empty() or result.shapes.size < readings.size
  claim every r, row in readings {
    if scaling.is_silent(row) { are_zeros(result.pattern[r]) }
  }

  claim result.noise.base >= stated.base and identical(result.noise.share, stated.share)
  claim if must_keep_noise(readings, stated.base) { result.noise.base == stated.base }
  claim result.noise.base == stated.base or is_tiny_beside(result.noise.base, result.pattern)

  var ceiling = F64.infinity()
  for _ in 0..max_attempts {
    typical = scaling.typical_size(readings, stated.base, ceiling)
    found = fit_scaled(scaling.scale_rows(readings, columns, stated, typical))
    peak = vectors.largest_cell(found.pattern)
    proof peak_bounds_noise(found.pattern, peak, found.noise.base)
    if found.noise.base == stated.base or found.noise.base <= most_noise_per_peak * peak {
      return found
    }

    // Where most cells are zero, glitches can outnumber the other readings and pass for typical, as
    // they have here. So try again with the readings that are near the pattern's size, and those
    // that were too small for it to see.
    ceiling = max(2.0 * peak, typical / scaling.reach)
  }

  fit_scaled(scaling.scale_rows(readings, columns, stated, typical: 0.0))
}

fn fit_scaled(scaled: Scaled) -> Fit {
  claim result.pattern.size == scaled.rows.size and have_size(result.pattern, scaled.columns)
  claim is_made_of(result.pattern, result.shapes) and have_size(result.shapes, scaled.columns)
  claim result.shapes.is_empty() or result.shapes.size < scaled.rows.size
  claim identical(result.noise, scaled.noise)
  claim every r, row in scaled.rows {
    if row.observed() == 0 { are_zeros(result.pattern[r]) }
  }

  var draft = stages.find_pattern(scaled)
  draft.clear_overflowing_guesses(scaled)
  found = draft.into_factors(scaled)
  Fit { pattern: found.multiply(scaled.columns), shapes: found.shapes, noise: scaled.noise }
}

pub spec fn is_tiny_beside(noise: F64, pattern: [List<F64>]) -> Bool {
  any row in pattern {
    any cell in row { noise <= 1e-8 * cell.abs() }
  }
}

pub proof fn tiny_noise_gives_tiny_threshold(noise: F64, pattern: [List<F64>], sigmas: F64) {
  require sigmas.is_finite() and sigmas > 0.0
  claim if is_tiny_beside(noise, pattern) {
    any row in pattern {
      any cell in row { sigmas * noise <= sigmas * (1e-8 * cell.abs()) }
    }
  }
}

proof fn peak_bounds_noise(pattern: [List<F64>], peak: F64, noise: F64) {
  require peak == 0.0 or any row in pattern {
    any cell in row { cell.abs() == peak }
  }

  claim if 0.0 < noise <= 1e-8 * peak { is_tiny_beside(noise, pattern) }
}
