// Hours in which every meter reads exactly 0, as at night, don't turn sound readings into faults.

import pursuit { Incident, Options }
import random
import ./curves {
  exactly, fleet, household_shapes, is_spotless, mix, noise, short_peak, with_noise, zeros,
}

type Hours = Int where 0 <= it <= 40
type IdleMeters = Int where 0 <= it <= 90
type Exponent = Int where 0 <= it <= 3

// Each office is `growth` times the size of the one before, and reads 0 outside columns 8 to 17.
fn offices(growth: F64) -> List<List<F64?>> {
  fleet(200, 24, (r, c) => {
    if not (8 <= c <= 17) { return 0.0 }
    growth.powi(r) * (2.0 + (F64(c) / 2.0).sin() + F64(r % 5 * (c - 8)) / 10.0)
  })
}

test "offices with rounded readings are spotless, at their true level or at their estimate" {
  readings = offices(1.03).map(row => row.map(cell => cell.map(load => load.round_to(2))))
  level = if each(false, true) {
    pursuit.estimate_noise(readings)
  } else {
    pursuit.NoiseEstimate { noise: 0.0029, noise_percent: 0.0 }
  }

  found = pursuit.split(readings, level.noise, Options { noise_percent: level.noise_percent })
  expect is_spotless(found) and found.rank == 2
}

test "offices with exact readings are spotless" {
  found = pursuit.split(offices(1.03), noise: 0.0)
  expect is_spotless(found) and found.rank == 2
}

test "offices that are only noisy by day are spotless" {
  var rng = random.new(each(1..=10)), readings = offices(1.035)
  for edit row in readings {
    for edit cell in row[8..18] { cell = cell.map(load => load + noise * rng.normal()) }
  }

  expect is_spotless(pursuit.split(readings, noise))
}

// The sizes are up to a thousandfold apart. With so short a day, the second shape is easy to lose.
test "any night and any idle crowd leave a sound fleet spotless" (
  morning: Hours,
  evening: Hours,
  idle: IdleMeters,
  exponent: Exponent,
  is_exact: Bool,
  seed: u32,
) {
  var rng = random.new(seed)
  shapes: List<List<F64>> = [
    List.filled_by(10, c => 2.0 + (4.0 + F64(c) / 2.0).sin()),
    List.filled_by(10, c => F64(c) / 5.0),
  ]

  truth = mix(shapes, meters: 40, spread: (10.0).powi(exponent), edit rng)
  days = if is_exact { exactly(truth) } else { with_noise(truth, edit rng) }
  var readings = days.map(day => zeros(1 + morning) + day + zeros(1 + evening))
  readings.grow_by(idle, zeros(readings[0].size))
  rng.shuffle(edit readings)

  found = pursuit.split(readings, if is_exact { 0.0 } else { noise })
  expect is_spotless(found) and found.rank == 2
}

// Leaving the zeros out makes any shape seem more common, and so it would a shared fault.
test "a number that a quarter of the meters send for hours is still a fault, whatever the night" {
  var rng = random.new(each(1..=4))
  days = with_noise(mix(household_shapes(24)[..1], meters: 24, spread: 4.0, edit rng), edit rng)
  var readings = days.map(day => day + zeros(72))
  for edit row in readings[..6] { row[10..15].fill(65535.0) }

  expect pursuit.split(readings, noise).incidents
    == List.filled_by(6, row => Incident { row, start: 10, end: 15 })
}

test "the hours of daylight in which a fifth of the meters freeze are still faults" {
  var rng = random.new(1)
  truth = mix([short_peak(24, start: 7, width: 11, is_flat: false)], 100, spread: 4.0, edit rng)
  var readings = exactly(truth)
  for edit row in readings[..20] { row[8..12].fill(row[7]) }

  expect pursuit.split(readings, noise: 0.0).incidents
    == List.filled_by(20, row => Incident { row, start: 8, end: 12 })
}
