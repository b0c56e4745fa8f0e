// Fits a noise level that grows with the load to the gaps between readings and their pattern.

import ./averages { median_size }
import ./levels { NoiseLevel }

// The size of the pattern in a cell, and how far the reading is from it.
pub data Sample { load: F64, gap: F64 }

// A gap of more than this many noise levels is left out as a glitch.
const glitch_sigmas = 3.5

// The median size of a normal number, and the mean size of those that aren't left out.
const normal_median = 0.6745
const normal_mean = 0.7965

// A step takes a part down to no less than this share of itself. If the share fell to 0 at once, a
// few large meters' gaps would all be glitches from then on, and could never bring it back.
const steepest_fall = 0.25

// The fit has settled when no sample's level changes by more than this share.
const tolerance = 0.002
const max_steps = 40

// A part is dropped if it's under this share of every sample's level.
const negligible = 0.01

// A part is only the solver's rounding if it's under this share of the median load, or of each.
const rounding_base = 1e-9
const rounding_share = 1e-12

// Whether `other` is within `margin` of `level`, as a share of it, at every sample's load.
pub fn are_near(level: NoiseLevel, other: NoiseLevel, samples: [Sample], margin: F64) -> Bool {
  samples.all(it => (level.at(it.load) - other.at(it.load)).abs() <= margin * level.at(it.load))
}

// Returns none if the gaps are so large that the level overflows.
pub fn fit(samples: [Sample]) -> NoiseLevel? {
  claim if result is some(found) { found.is_in_range() }

  // Each part starts high enough to explain half of the gaps by itself. So the fit comes down from
  // above, and sheds the glitches on its way.
  shares = samples.filter_map(it => if it.load > 0.0 { it.gap / it.load } else { none })
  var found = NoiseLevel {
    base: median_size(samples.map(it => it.gap)) / normal_median,
    share: min(median_size(shares) / normal_median, 1.0),
  }

  for _ in 0..max_steps {
    if not improve(edit found, samples) { break }
  }

  loads = samples.filter_map(it => if it.load > 0.0 { it.load } else { none })
  if found.base < rounding_base * median_size(loads) { found.base = 0.0 }
  if found.share < rounding_share { found.share = 0.0 }
  found.checked()
}

// Takes one step of reweighted least squares, and returns whether the levels are still moving. It
// solves for a factor on each part, so that no sum depends on the readings' units.
fn improve(edit found: NoiseLevel, samples: [Sample]) -> Bool {
  // In each sample, a and b are the two parts' shares of the level, and z is the level that the gap
  // suggests, over the present one. The factors make a and b add up to z as nearly as they can.
  var aa = 0.0, ab = 0.0, bb = 0.0, az = 0.0, bz = 0.0, most_a = 0.0, most_b = 0.0
  for sample in samples {
    level = found.at(sample.load)
    sigmas = sample.gap / level
    if not (sigmas <= glitch_sigmas and level.is_finite()) { continue }

    (a, z) = (found.base / level, sigmas / normal_mean)
    b = 1.0 - a
    (aa, ab, bb, az, bz) = (aa + a * a, ab + a * b, bb + b * b, az + a * z, bz + b * z)
    (most_a, most_b) = (max(most_a, a), max(most_b, b))
  }

  if aa + bb == 0.0 { return false }

  // If all the loads are alike, the parts can't be told apart, and get the same factor.
  var for_a = (az + bz) / (aa + 2.0 * ab + bb), for_b = for_a
  determinant = aa * bb - ab * ab
  if determinant > 1e-9 * aa * bb {
    (for_a, for_b) = ((az * bb - bz * ab) / determinant, (bz * aa - az * ab) / determinant)
    if for_b < steepest_fall {
      for_a = (az - steepest_fall * ab) / aa
    } else if for_a < steepest_fall {
      for_b = (bz - steepest_fall * ab) / bb
    }
  }

  for_a = if most_a < negligible { 0.0 } else { max(for_a, steepest_fall) }
  for_b = if most_b < negligible { 0.0 } else { max(for_b, steepest_fall) }
  found = NoiseLevel { base: for_a * found.base, share: min(for_b * found.share, 1.0) }
  most_a * (for_a - 1.0).abs() + most_b * (for_b - 1.0).abs() > tolerance
}
