import random

fn samples_of(loads: [F64], truth: NoiseLevel, seed: Int) -> List<Sample> {
  var rng = random.new(seed)
  loads.map(load => Sample { load, gap: (truth.at(load) * rng.normal()).abs() })
}

fn spread_loads() -> List<F64> { List.filled_by(4000, i => 0.01 * (1.003).powi(i)) }

test "a level's base or share is found, or both, in any units" {
  (noise, share) = each((0.01, 0.02), (0.01, 0.0), (0.0, 0.02), (0.5, 0.9))
  unit = each(1.0, 1e-200, 1e200)
  truth = NoiseLevel { base: noise * unit, share }
  samples = samples_of(spread_loads().map(load => load * unit), truth, seed: 1)
  expect fit(samples) is some(found) and are_near(truth, found, samples, 0.15)
}

test "one gap in ten can be a glitch" {
  truth = NoiseLevel { base: 0.01, share: 0.02 }
  var samples = samples_of(spread_loads(), truth, seed: 2)
  sigmas = each(6.0, 100.0, 1e300, F64.infinity())
  for i in 0..samples.size by 10 { samples[i].gap = sigmas * truth.at(samples[i].load) }

  expect fit(samples) is some(found) and are_near(truth, found, samples, 0.1)
}

test "a few large loads set the percent, if the small ones can't show it" {
  truth = NoiseLevel { base: 0.01, share: 0.002 }
  samples = samples_of(List.filled(4000, 0.1) + List.filled(100, 1000.0), truth, seed: 3)
  expect fit(samples) is some(found) and are_near(truth, found, samples, 0.2)
}

test "with no gaps, or only rounding, there's no noise" {
  samples = List.filled_by(each(0, 50), i => Sample { load: F64(i), gap: F64(i % 3) * 1e-15 })
  expect fit(samples) == NoiseLevel { base: 0.0, share: 0.0 }
}

expect fit([Sample { load: 1.0, gap: F64.max_value() }]) is none
