// The noise level and the percent can be measured from the readings.

import pursuit { Cell, Incident, NoiseEstimate, Options, Split }
import ./curves { house_load, houses, mixed, mixed_faults }

fn split_with(readings: [List<F64?>], estimate: NoiseEstimate) -> Split {
  pursuit.split(readings, estimate.noise, Options { noise_percent: estimate.noise_percent })
}

test "a mixed fleet's estimate is near the truth, and a split with it finds the faults" {
  var readings = mixed(percent: 2.0, seed: each(1..=10))
  if each(false, true) {
    for (r, c) in mixed_faults() { readings[r][c] = 1e30 }
  }

  estimate = pursuit.estimate_noise(readings)
  expect 0.007 <= estimate.noise <= 0.014 and 1.7 <= estimate.noise_percent <= 2.4

  errors = split_with(readings, estimate).errors
  expect mixed_faults().all(((r, c)) => errors[r][c] != 0.0)
  expect errors.sum(row => row.count(error => error != 0.0)) <= 42
}

test "the noise is in the readings' units, and the percent has none" {
  (unit, seed) = each((1000.0, 1), (1000.0, 2), (1000.0, 3), (-1e-200, 4), (1e300, 5))
  readings = mixed(percent: 2.0, seed).map(row => row.map(cell => cell.map(it => it * unit)))
  estimate = pursuit.estimate_noise(readings)
  expect 0.007 <= estimate.noise / unit.abs() <= 0.014 and 1.7 <= estimate.noise_percent <= 2.4
}

test "noise that doesn't grow has no percent to speak of" {
  estimate = pursuit.estimate_noise(mixed(percent: 0.0, seed: each(1..=10)))
  expect 0.008 <= estimate.noise <= 0.0125 and estimate.noise_percent < 0.001
}

test "exact readings have no noise, and a split with that finds just the glitch" {
  var readings = houses()
  readings[39][10] = house_load(39, 10) + 50.0

  estimate = pursuit.estimate_noise(readings)
  expect estimate.noise < 0.001 and estimate.noise_percent < 0.001
  expect split_with(readings, estimate).incidents == [Incident { row: 39, start: 10, end: 11 }]
}

test "an estimate takes ten rows that count" {
  expect pursuit.estimate_noise([]) fails :too_few_rows
  expect pursuit.estimate_noise(houses()[..9]) fails :too_few_rows
  expect pursuit.estimate_noise(houses()[..9] + [List.filled(24, some(0.0))]) fails :too_few_rows
  expect pursuit.estimate_noise(houses()[..10]) == NoiseEstimate { noise: 0.0, noise_percent: 0.0 }
}

test "a row counts from twelve readings, even if only one of them differs" {
  var row = List.filled(24, some(5.0))
  row[0] = 6.0
  row[12..].fill(none)
  expect pursuit.estimate_noise(houses()[..9] + [row]) succeeds

  row[11] = none
  expect pursuit.estimate_noise(houses()[..9] + [row]) fails :too_few_rows
}

test "bad readings are refused first, even in a row that doesn't count" {
  rows = each(1, 40)
  expect pursuit.estimate_noise(houses()[..rows] + [[some(1.0)]]) fails :uneven_row(rows)

  var readings = houses()[..rows] + [List<F64?>.filled(24, none)]
  readings[rows][3] = each(F64.nan(), F64.infinity())
  expect pursuit.estimate_noise(readings) fails :not_finite(Cell { row: rows, column: 3 })
}

test "readings that scatter over the whole range of an F64 are refused as an overflow" {
  readings = List.filled_by(10, r => List.filled_by(12, c => {
    some(F64.max_value() * (1.0 - F64(c) / 100.0) * if (r * r + c) % 2 == 0 { 1.0 } else { -1.0 })
  }))

  expect pursuit.estimate_noise(readings) fails :overflow
}
