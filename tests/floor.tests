// Cleaning never makes up a load that's under the floor, and a floor changes nothing else.

import pursuit { Incident, Options, Split }
import random
import ./curves { houses, noise, short_peak }

fn houses_with(change: fn(F64) -> F64) -> List<List<F64?>> {
  houses().map(row => row.map(cell => cell.map(load => change(load))))
}

fn lowered_houses() -> List<List<F64?>> {
  var readings = houses_with(load => load - 1.05)
  readings[0][0] = none
  readings[20][8] = none
  readings
}

fn glitched_houses(glitch: F64) -> List<List<F64?>> {
  var readings = houses()
  readings[0][0] = glitch
  readings
}

fn exporting_houses() -> List<List<F64?>> {
  var readings = houses_with(load => -load)
  readings[39][23] = none
  readings[0][0] = none
  readings
}

fn damaged_houses() -> List<List<F64?>> {
  var readings = houses()
  readings[5].fill(65535.0)
  readings[6].fill(none)
  for edit row in readings { row[9] = none }
  readings
}

// Returns the answers without the floor and with it, which may differ only in their cleaned values.
fn split_both_ways(readings: [List<F64?>], floor: F64, options: Options) -> (Split, Split) {
  plain = pursuit.split(readings, noise, options)
  floored = pursuit.split(readings, noise, Options { ..options, floor })
  expect Split { ..floored, cleaned: plain.cleaned } == plain
  (plain, floored)
}

fn each_percent() -> Options { Options { noise_percent: each(0.0, 2.0) } }

test "a missing cell is raised to the floor, and one above it is left alone" {
  (plain, floored) = split_both_ways(lowered_houses(), floor: 0.0, each_percent())
  expect (plain.cleaned[0][0] + 0.05).abs() < 0.02 and floored.cleaned[0][0] == 0.0
  expect floored.cleaned[20][8] == plain.cleaned[20][8]
  expect (floored.cleaned[20][8] - 4.95).abs() < 0.02
  expect floored.incidents == []
}

test "a fault is cleaned to the floor, and its error is still measured from the pattern" {
  (glitch, error) = each((65535.0, 65534.0), (-50.0, -51.0))
  (_, floored) = split_both_ways(glitched_houses(glitch), floor: 1.05, each_percent())
  expect floored.incidents == [Incident { row: 0, start: 0, end: 1 }]
  expect floored.cleaned[0][0] == 1.05
  expect (floored.pattern[0][0] - 1.0).abs() < 0.02 and (floored.errors[0][0] - error).abs() < 0.02
}

test "a floor may be negative" {
  (_, floored) = split_both_ways(exporting_houses(), floor: -18.8, each_percent())
  expect floored.cleaned[39][23] == -18.8 and (floored.cleaned[0][0] + 1.0).abs() < 0.02
}

test "untrustworthy rows and columns get the floor too" {
  (_, floored) = split_both_ways(damaged_houses(), floor: 0.5, each_percent())
  expect floored.cleaned[5..7].all(row => row == List.filled(24, 0.5))
  expect floored.cleaned.all(row => row[9] == 0.5)
  expect floored.untrustworthy_rows == [5, 6] and floored.untrustworthy_columns == [9]
}

test "a floor that's under every load changes nothing" {
  readings = each(
    lowered_houses(),
    glitched_houses(65535.0),
    glitched_houses(-50.0),
    exporting_houses(),
    damaged_houses(),
  )

  (plain, floored) = split_both_ways(readings, floor: -1000.0, each_percent())
  expect floored == plain
}

test "an empty matrix with a floor gives an empty answer" {
  (plain, floored) = split_both_ways([], floor: 0.0, Options {})
  expect floored == plain and floored.cleaned.is_empty()
}

test "a sound reading that's under the floor is kept" {
  (_, floored) = split_both_ways(houses_with(load => load - 1.05), floor: 0.0, each_percent())
  expect floored.incidents == [] and floored.cleaned[0][0] == 1.0 - 1.05
}

test "solar meters that never read under 0 are never cleaned to under 0" {
  var rng = random.new(each(1, 2, 3))

  // Half of the panels face east, and half face west. In the shade, they read exactly 0.
  shapes = [short_peak(24, 6, 12, is_flat: false), short_peak(24, 9, 10, is_flat: false)]
  var readings = List.filled_by(200, r => shapes[r % 2].map(sun => {
    load = sun * (1.0 + F64(r) / 50.0)
    some(if load == 0.0 { 0.0 } else { max(load + noise * rng.normal(), 0.0) })
  }))

  for edit row in readings {
    row[rng.below(24)] = none
    row[rng.below(24)] = 65535.0
  }

  (plain, floored) = split_both_ways(readings, floor: 0.0, each_percent())
  expect plain.cleaned.any(row => row.any(load => load < 0.0))
  expect floored.cleaned.all(row => row.all(load => load >= 0.0))
}

test "a value that's just at the floor keeps even the sign of its zero" {
  (plain, floored) = split_both_ways(damaged_houses(), floor: each(0.0, -0.0), Options {})
  expect plain.cleaned[6][0] == 0.0 and floored.cleaned[6][0].bits() == plain.cleaned[6][0].bits()
}

test "a floor has to be finite" {
  floor = each(F64.nan(), F64.infinity(), -F64.infinity())
  expect pursuit.split(houses(), noise, Options { floor }) fails :bad_floor
}

test "a floor is checked after the other options, and before the readings" {
  bad = Options { floor: F64.nan() }
  expect pursuit.split(houses(), -1.0, bad) fails :bad_noise
  expect pursuit.split(houses(), noise, Options {
    ..bad,
    fault_sigmas: 0.0,
  }) fails :bad_fault_sigmas

  expect pursuit.split(houses(), noise, Options {
    ..bad,
    noise_percent: -1.0,
  }) fails :bad_noise_percent

  expect pursuit.split([[1.0, 2.0], [3.0]], noise, bad) fails :bad_floor
  expect pursuit.split([[F64.nan()]], noise, bad) fails :bad_floor
}
