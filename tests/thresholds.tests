// With a `noise_percent`, each cell has a threshold of its own, which follows the pattern.

import pursuit { Incident, Options }
import ./curves { house_load, houses, noise }

const first_cell = Incident { row: 0, start: 0, end: 1 }

fn houses_with_corners_raised() -> List<List<F64?>> {
  var readings = houses()
  readings[0][0] = house_load(0, 0) + 1.0
  readings[39][23] = house_load(39, 23) + 1.0
  readings
}

test "the same error is a fault in a small load, and scatter in a large one" {
  sign = each(1.0, -1.0)
  readings = houses_with_corners_raised().map(row => row.map(cell => cell.map(it => sign * it)))

  found = pursuit.split(readings, noise, Options { noise_percent: 2.0 })
  expect found.fault_threshold == 0.1 and found.incidents == [first_cell]
  expect (found.threshold_at(0, 0) - 0.2).abs() < 0.01
  expect (found.cleaned[0][0] - sign).abs() < 0.02
  expect (found.threshold_at(39, 23) - 2.0).abs() < 0.05
  expect found.cleaned[39][23] == readings[39][23]
}

test "with no percent, the same error is a fault in any load, and every cell has the same threshold" {
  found = pursuit.split(houses_with_corners_raised(), noise)
  expect found.incidents == [first_cell, Incident { row: 39, start: 23, end: 24 }]
  expect found.threshold_at(0, 0) == 0.1 and found.threshold_at(39, 23) == 0.1
}

test "a wild reading can't excuse itself" {
  var readings = houses()
  readings[39][10] = each(65535.0, 1000.0, -1e300)

  found = pursuit.split(readings, noise, Options { noise_percent: each(25.0, 100.0) })
  expect found.incidents == [Incident { row: 39, start: 10, end: 11 }]
  expect (found.cleaned[39][10] - 11.025).abs() < 0.1
}

test "a dropout is no fault once fault_sigmas times the percent reaches 100" {
  var readings = houses()
  readings[39][10] = 0.0

  (noise_percent, faults) = each((25.0, 0), (20.0, 0), (19.0, 1))
  expect pursuit.split(readings, noise, Options { noise_percent }).incidents.size == faults
}

test "a reading that's just as far from the pattern as its threshold isn't a fault" {
  // At 4 times 25%, a dropout's gap and its threshold are both the pattern itself. The small meters
  // keep the shared part too low to change that sum.
  var readings = houses()
  readings[39][10] = 0.0
  for edit row in readings[..20] { row = row.map(cell => cell.map(it => 1e-12 * it)) }

  found = pursuit.split(readings, 1e-19, Options { fault_sigmas: 4.0, noise_percent: 25.0 })
  expect found.pattern[39][10] > 10.0 and found.threshold_at(39, 10) == found.pattern[39][10]
  expect found.errors[39][10] == 0.0
}

test "a percent has to be from 0 to 100" {
  noise_percent = each(-1.0, 100.5, F64.nan(), F64.infinity())
  expect pursuit.split(houses(), noise, Options { noise_percent }) fails :bad_noise_percent
}

test "a percent may be a fraction, or 0, or 100" {
  options = Options { noise_percent: each(0.0, -0.0, 5e-324, 0.5, 100.0) }
  expect pursuit.split(houses(), noise, options).incidents == []
}
