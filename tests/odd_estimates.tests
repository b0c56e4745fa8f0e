// Glitches, broken meters and flat loads mustn't lead the estimate astray.

import pursuit { NoiseEstimate, Options }
import random { Rng }
import ./curves { bumps, household_shapes, is_spotless, mix, mixed, short_peak, with_noise }

type Exponent = Int where 0 <= it <= 308

const no_noise = NoiseEstimate { noise: 0.0, noise_percent: 0.0 }

fn households(edit rng: Rng) -> List<List<F64?>> {
  with_noise(
    mix(household_shapes(24), meters: 40, spread: 10.0, edit rng),
    edit rng,
    level: 0.05,
    percent: 2.0,
  )
}

// Whether the two give about the same level to a small load and to a large one.
fn are_near(a: NoiseEstimate, b: NoiseEstimate, margin: F64) -> Bool {
  [2.0, 20.0].all(load => {
    ratio = (a.noise + a.noise_percent / 100.0 * load) / (b.noise + b.noise_percent / 100.0 * load)
    (ratio - 1.0).abs() < margin
  })
}

test "a few glitches of any size don't inflate the estimate" (exponent: Exponent, seed: u32) {
  var rng = random.new(seed)
  sound = households(edit rng)
  var readings = copy sound
  for edit row in readings[..20] {
    row[rng.below(24)] = (10.0).pow(F64(exponent)) * (2.0 * (rng.float() - 0.5))
  }

  expect are_near(pursuit.estimate_noise(readings), pursuit.estimate_noise(sound), 0.15)
}

test "rows of garbage don't inflate the estimate" {
  var rng = random.new(1)
  sound = households(edit rng)
  size = each(10.0, 1e12, F64.max_value())
  garbage = List.filled_by(3, _ => List.filled_by(24, _ => some(size * rng.float())))
  expect are_near(pursuit.estimate_noise(sound + garbage), pursuit.estimate_noise(sound), 0.15)
}

test "stuck, idle and nearly silent meters don't change the estimate" {
  readings = mixed(percent: 2.0, seed: 1)
  sparse = List.filled_by(48, c => if c < 11 { some(F64(c * c)) } else { none })
  crowd = [List.filled(48, some(65535.0)), List.filled(48, some(0.0)), sparse]
  others = List.filled_by(300, k => crowd[k % 3])

  estimate = pursuit.estimate_noise(readings)
  expect pursuit.estimate_noise(readings + others) == estimate
  expect pursuit.estimate_noise(others[..150] + readings[..99] + others[150..] + readings[99..])
    == estimate
}

test "meters that are idle or stuck but for one reading count, and don't move the estimate far" {
  var rng = random.new(2)
  sound = households(edit rng)
  (usual, other) = each((0.0, 65535.0), (65535.0, 1.0))
  crowd = List.filled_by(each(5, 100), r => {
    List.filled_by(24, c => some(if c == r % 24 { other } else { usual }))
  })

  expect are_near(pursuit.estimate_noise(sound + crowd), pursuit.estimate_noise(sound), 0.15)
}

test "an idle or steady fleet with glitches has no noise, even if some come in runs" {
  var rng = random.new(3)
  load = each(0.0, 1.0)
  var readings = List.filled_by(40, r => List.filled(24, some(load * F64(r + 1))))
  for r, edit row in readings {
    for edit cell in row[r % 20..][..if r % 3 == 0 { 4 } else { 1 }] { cell = 1e3 * rng.float() }
  }

  expect pursuit.estimate_noise(readings) == no_noise
}

test "exact zeros at night don't hide the noise of the day" {
  var rng = random.new(4)
  truth = mix([short_peak(24, start: 8, width: 8, each(false, true))], 60, spread: 30.0, edit rng)
  var readings = with_noise(truth, edit rng, level: 0.05, percent: 2.0)
  for edit row in readings {
    row[..8].fill(0.0)
    row[16..].fill(0.0)
  }

  stated = NoiseEstimate { noise: 0.05, noise_percent: 2.0 }
  expect are_near(pursuit.estimate_noise(readings), stated, 0.25)
}

test "rounding counts as noise" {
  var rng = random.new(5)
  truth = mix(household_shapes(each(24, 96, 288)), meters: 40, spread: 4.0, edit rng)
  readings = truth.map(row => row.map(load => some(load.round_to(1))))

  rounding = NoiseEstimate { noise: 0.1 / (12.0).sqrt(), noise_percent: 0.0 }
  estimate = pursuit.estimate_noise(readings)
  expect are_near(estimate, rounding, 0.5)

  options = Options { noise_percent: estimate.noise_percent }
  expect pursuit.split(readings, estimate.noise, options).incidents == []
}

test "two factories among flats keep their percent, though the pattern could fit them exactly" {
  var rng = random.new(each(1..=5))
  var truth = mix(household_shapes(48), meters: 100, spread: 2.0, edit rng)
  for r, edit row in truth {
    row = row.map(load => load * if r < 2 { 1000.0 } else { 0.1 })
  }

  expect 1.5
    < pursuit.estimate_noise(with_noise(truth, edit rng, level: 0.01, percent: 2.0)).noise_percent
    < 2.6
}

test "readings with no pattern scatter about 0" {
  var rng = random.new(6)
  estimate =
    pursuit.estimate_noise(List.filled_by(40, _ => List.filled_by(24, _ => some(rng.normal()))))
  expect 0.9 < estimate.noise < 1.1 and estimate.noise_percent == 0.0
}

test "exact readings among glitchy idle meters get a low estimate that keeps the pattern" {
  var rng = random.new(each(1..=8))
  truth = mix(household_shapes(24), meters: 40, spread: 30.0, edit rng)
  var readings = truth.map(row => row.map(load => if rng.chance(0.05) { none } else { some(load) }))
  for _ in 0..30 {
    var idle = List.filled(24, some(0.0))
    idle[rng.below(24)] = if rng.chance(0.3) { 65535.0 } else { 0.06 * rng.float() }
    readings.push(idle)
  }

  estimate = pursuit.estimate_noise(readings)
  expect estimate.noise < 0.01 and estimate.noise_percent < 0.5

  options = Options { noise_percent: estimate.noise_percent }
  expect pursuit.split(readings, estimate.noise, options).rank == 3
}

// A small fleet loses all three of its shapes at a level of 0, and one with gaps loses one of them.
test "if the split loses the pattern at the true level, the estimate is a low one that keeps it" {
  (meters, has_gaps, rank_at_zero) = each((14, false, 0), (16, true, 2))
  var readings = bumps(meters)
  if has_gaps {
    for k in 0..meters * 24 by 7 { readings[k / 24][k % 24] = none }
  }

  // If this fails, the fleet no longer reaches the retreat in `gauge.measure`, so find one that
  // does.
  expect pursuit.split(readings, noise: 0.0).rank == rank_at_zero

  estimate = pursuit.estimate_noise(readings)
  expect estimate != no_noise and estimate.noise < 0.001 and estimate.noise_percent < 0.05

  options = Options { noise_percent: estimate.noise_percent }
  found = pursuit.split(readings, estimate.noise, options)
  expect found.rank == 3 and is_spotless(found)
}
