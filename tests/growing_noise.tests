// With a `noise_percent`, the pattern goes by each cell's own noise level.

import pursuit { Incident, Options }
import random
import ./curves {
  exactly, household_shapes, houses, mix, mixed, mixed_faults, mixed_load, short_peak, with_noise,
}

type Percent = Int where 1 <= it <= 10
type Exponent = Int where 0 <= it <= 6

test "from flats to factories, the incidents are just the faults" {
  found =
    pursuit.split(mixed(percent: 2.0, seed: each(1..=10)), 0.01, Options { noise_percent: 2.0 })
  expect found.rank == 2 and found.untrustworthy_rows == [] and found.untrustworthy_columns == []
  expect found.incidents == mixed_faults().map(((row, c)) => Incident { row, start: c, end: c + 1 })
  for (r, c) in mixed_faults() {
    expect (found.cleaned[r][c] / mixed_load(r, c) - 1.0).abs() < 0.1
  }
}

test "a few factories' scatter doesn't become a shape, or bend the flats' pattern" (
  percent: Percent,
  exponent: Exponent,
  seed: u32,
) {
  var rng = random.new(seed)
  var truth = mix(household_shapes(24), meters: 50, spread: 4.0, edit rng)
  for edit row in truth[..5] { row = row.map(load => load * (10.0).powi(exponent)) }

  noise_percent = F64(percent)
  readings = with_noise(truth, edit rng, level: 0.01, percent: noise_percent)
  found = pursuit.split(readings, 0.01, Options { noise_percent })
  expect found.rank == 3 and found.incidents == []

  // In noise levels. With even noise and no factories, such a fleet's pattern misses by about 0.45
  // on average, and now and then by 3 in one cell.
  misses = List.filled_by(50 * 24, k => {
    (r, c) = (k / 24, k % 24)
    (found.pattern[r][c] - truth[r][c]).abs() / (0.01 + noise_percent / 100.0 * truth[r][c])
  })

  expect misses.all(miss => miss < 4.0)
    and (misses.sum(miss => miss * miss) / (50.0 * 24.0)).sqrt() < 0.6
}

test "a few glitches of any sizes don't bend the pattern at any percent" (
  glitches: [F64; 5],
  percent: pursuit.Percent,
  seed: u32,
) {
  var rng = random.new(seed)
  truth = mix(household_shapes(24)[..1], meters: 30, spread: 100.0, edit rng)
  var readings = exactly(truth)
  for k, glitch in glitches {
    readings[k][4 * k + rng.below(4)] = if glitch.is_finite() { some(glitch) } else { none }
  }

  // A glitch that's within the threshold is scatter, and has its share of the say.
  found = pursuit.split(readings, 0.01, Options { noise_percent: F64(percent) })
  expect found.rank == 1 and found.fault_threshold == 0.05
  for r, row in truth {
    for c, load in row {
      expect (found.pattern[r][c] - load).abs() < 0.01 + F64(percent) / 100.0 * load
    }
  }
}

test "with a percent alone, loads that are off for hours are fitted, and a stray reading stands out" (
  percent: Percent,
  is_flat: Bool,
  seed: u32,
) {
  var rng = random.new(seed)
  truth = mix([short_peak(24, start: 8, width: 10, is_flat)], meters: 30, spread: 100.0, edit rng)
  var readings = with_noise(truth, edit rng, level: 0.0, percent: F64(percent))
  readings[7][2] = 0.001

  found = pursuit.split(readings, 0.0, Options { noise_percent: F64(percent) })
  expect found.rank == 1 and found.incidents == [Incident { row: 7, start: 2, end: 3 }]
}

test "a wild value that every meter reports in one column isn't excused as a tall peak" {
  var readings = each(houses(), List.filled(40, List.filled(24, some(0.0))))
  (column, glitch) = each((7, 65535.0), (0, -999.0))
  for edit row in readings { row[column] = glitch }
  for edit row in readings[..30] { row[column + 1] = none }

  found = pursuit.split(readings, 0.02, Options { noise_percent: each(2.0, 10.0, 25.0, 100.0) })
  expect found.incidents
    == List.filled_by(40, row => Incident { row, start: column, end: column + 1 })
  expect found.untrustworthy_columns == [column, column + 1]
}

test "a real peak in one column scatters, and is still fitted" {
  var rng = random.new(1)
  shape = List.filled_by(24, c => if c == 7 { 12.0 } else { 1.0 })
  readings =
    with_noise(mix([shape], meters: 40, spread: 4.0, edit rng), edit rng, level: 0.01, percent: 2.0)
  expect pursuit.split(readings, 0.01, Options { noise_percent: 2.0 }).incidents == []
}
