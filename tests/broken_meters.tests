// A broken meter often sends the largest number that it can. That mustn't harm the sound ones.

import pursuit { Incident, Options }
import random
import ./curves { household_shapes, mix, noise, with_noise }

type SoundMeters = Int where 30 <= it <= 99
type Exponent = Int where 4 <= it <= 300

// The first `sound` of 100 meters have one glitch and one gap, and the rest are stuck.
fn expect_sound_meters_cleaned(sound: Size, stuck_at: F64, seed: u32) {
  var rng = random.new(seed)
  truth = mix(household_shapes(24), meters: sound, spread: 4.0, edit rng)
  var readings = with_noise(truth, edit rng)
  readings[3][11] = truth[3][11] + 5.0
  readings[5][18] = none
  readings.grow_to(100, List.filled(24, some(stuck_at)))

  trust_steady_rows = each(false, true)
  found = pursuit.split(readings, noise, Options { trust_steady_rows })
  expect found.fault_threshold == 5.0 * noise

  // Taken for steady loads, half of the meters or more make the others' weaker shapes too rare.
  if trust_steady_rows and sound < 60 { return }
  expect found.incidents.filter(incident => incident.row < sound)
    == [Incident { row: 3, start: 11, end: 12 }]
  expect (found.cleaned[5][18] - truth[5][18]).abs() < 5.0 * noise
}

test "many stuck meters don't hide a sound meter's glitch" {
  expect_sound_meters_cleaned(sound: 60, stuck_at: each(4294967295.0, 3.4e38), seed: 1)
}

test "no number of stuck meters hides a glitch, whatever they're stuck at" (
  sound: SoundMeters,
  exponent: Exponent,
  seed: u32,
) {
  expect_sound_meters_cleaned(sound, stuck_at: (10.0).pow(F64(exponent)), seed)
}

test "stuck meters don't cut the refit short, and leave a fault in a sound one" {
  expect_sound_meters_cleaned(sound: 62, stuck_at: 1e9, seed: 2)
}

test "a huge value that idle meters share doesn't hide a glitch" {
  var readings = List.filled(100, List.filled(24, some(0.0)))
  (meters, hours) = each((90, 2), (3, 24))
  for edit row in readings[..meters] { row[..hours].fill(3.4e38) }
  readings[95][6] = 100.0

  found = pursuit.split(readings, noise, Options { trust_steady_rows: each(false, true) })
  expect found.fault_threshold == 5.0 * noise and found.errors[95][6] == 100.0
  expect found.cleaned[0][0] == 0.0 or found.untrustworthy_rows.has(0)
}

test "a few meters that are stuck together aren't the pattern of a steady or idle fleet" {
  (load, start, end) = each((0.0, 0, 24), (0.0, 6, 16), (5.0, 6, 7), (5.0, 6, 16))
  var readings = List.filled(400, List.filled(24, some(load)))
  for edit row in readings[..5] { row[start..end].fill(9999.0) }

  expect pursuit.split(readings, noise, Options { trust_steady_rows: true }).incidents
    == List.filled_by(5, row => Incident { row, start, end })
}

test "one meter that's stuck at the largest F64 doesn't get the whole fleet refused" {
  expect_sound_meters_cleaned(sound: 99, stuck_at: each(1.0, -1.0) * F64.max_value(), seed: 1)
}

test "nor does a row with any amount of such numbers in it" (seed: u32) {
  var rng = random.new(seed)
  var readings = with_noise(mix(household_shapes(24), meters: 40, spread: 4.0, edit rng), edit rng)
  extremes = rng.sample([1.0, -1.0, 0.7, -0.7, 0.01], 1 + rng.below(3))
  broken_rows = 1 + rng.below(3)
  for edit row in readings[..broken_rows] {
    share = rng.float()
    for edit cell in row {
      if rng.chance(share) { cell = extremes[rng.below(extremes.size)] * F64.max_value() }
    }
  }

  found = pursuit.split(readings, noise)
  expect found.incidents.all(incident => incident.row < broken_rows)
  for r, row in found.cleaned {
    expect found.untrustworthy_rows.has(r) or row.all(load => load.abs() < 100.0)
  }
}

test "nor does a meter whose only reading is such a number" {
  var rng = random.new(1)
  var readings = with_noise(mix(household_shapes(24), meters: 40, spread: 4.0, edit rng), edit rng)
  readings[0].fill(none)
  readings[0][each(0..24)] = F64.max_value()
  expect pursuit.split(readings, noise).untrustworthy_rows == [0]
}
