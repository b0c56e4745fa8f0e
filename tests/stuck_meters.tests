// A meter that repeats one number all day is never trusted, and has no say in the others' answers.

import pursuit { Incident, Options }
import random
import ./curves {
  chargers, exactly, fleet, house_load, household_shapes, houses, mix, noise, shifts, with_noise,
}

type Meters = Int where 1 <= it <= 30
type Columns = Int where 12 <= it <= 30
type SoundMeters = Int where 30 <= it <= 99
type Exponent = Int where 4 <= it <= 300

const glitch = Incident { row: 39, start: 10, end: 11 }

fn houses_with_glitch() -> List<List<F64?>> {
  var readings = houses()
  readings[39][10] = house_load(39, 10) + 50.0
  readings
}

fn first_rows(count: Size) -> List<Size> { List.filled_by(count, row => row) }

test "stuck meters are marked, and each is one incident that's cleaned to 0" {
  (stuck, is_frozen) = (each(4, 36), each(false, true))
  var readings = houses_with_glitch()
  for r in 0..stuck {
    readings[r].fill(if is_frozen { house_load(r, 0) } else { 65535.0 })
  }

  found = pursuit.split(readings, noise)
  expect found.rank == 1 and found.untrustworthy_rows == first_rows(stuck)
  expect found.incidents
    == first_rows(stuck).map(row => Incident { row, start: 0, end: 24 }) + [glitch]
  expect found.cleaned[..stuck].all(row => row.all(load => load == 0.0))
  expect (found.cleaned[39][10] - 11.025).abs() < 0.01
}

test "stuck meters don't vouch for one that sticks later in the day" {
  var readings = houses_with_glitch()
  for edit row in readings[..4] { row.fill(65535.0) }
  readings[4][3..].fill(65535.0)
  expect pursuit.split(readings, noise).untrustworthy_rows == first_rows(5)
}

test "stuck meters don't raise the threshold of exact data" {
  var readings = houses_with_glitch()
  for edit row in readings[..20] { row.fill(3.4e38) }

  found = pursuit.split(readings, noise: 0.0)
  expect found.untrustworthy_rows == first_rows(20) and found.fault_threshold < 1e-6
  expect found.incidents.filter(incident => incident.row >= 20) == [glitch]
}

test "a fleet that's all stuck has no pattern" {
  found = pursuit.split(List.filled(20, List.filled(12, some(5.0))), noise)
  expect found.rank == 0 and found.untrustworthy_rows == first_rows(20)
}

test "a steady fleet is trusted if the caller says so, or if it has under twelve readings" {
  (columns, trust_steady_rows) = each((12, true), (11, false))
  readings = List.filled(20, List.filled(columns, some(5.0)))
  found = pursuit.split(readings, noise, Options { trust_steady_rows })
  expect found.rank == 1 and found.incidents == [] and found.untrustworthy_rows == []
}

test "a stuck meter is marked even if none of its readings is a fault, and the columns ignore it" {
  var readings = houses()
  for edit row in readings[..36] { row.fill(0.2) }
  for edit row in readings[36..] { row[7] = none }

  found = pursuit.split(readings, noise, Options { fault_sigmas: 20.0, min_clean_percent: 0 })
  expect found.untrustworthy_rows == first_rows(36) and found.untrustworthy_columns == [7]
  expect found.incidents == [] and found.cleaned[0] == List.filled(24, 0.2)
  expect found.residual == 0.2
}

// Each stuck row has its own number and its own gaps, and the others have glitches and gaps too.
test "every other answer is exactly what it would be if the stuck meters had sent nothing" (
  meters: Meters,
  columns: Columns,
  is_exact: Bool,
  seed: u32,
) {
  var rng = random.new(seed)
  truth = mix(household_shapes(columns), meters, spread: 4.0, edit rng)
  var readings = if is_exact { exactly(truth) } else { with_noise(truth, edit rng) }

  for edit row in readings {
    row[rng.below(columns)] = if rng.chance(0.5) { none } else { some(99.0) }
  }

  numbers = [0.11, -3.0, 65535.0, 3.4e38, F64.max_value()]
  stuck = rng.sample(first_rows(meters), 1 + rng.below(meters))
  var silent = copy readings
  for r in stuck {
    silent[r].fill(none)
    readings[r].fill(numbers[rng.below(numbers.size)])
    readings[r][12 + rng.below(columns - 11)..].fill(none)
    rng.shuffle(edit readings[r])
  }

  stated_noise = if is_exact { 0.0 } else { noise }
  (found, expected) = (pursuit.split(readings, stated_noise), pursuit.split(silent, stated_noise))
  expect stuck.all(r => found.untrustworthy_rows.has(r) and found.pattern[r].all(it => it == 0.0))
  expect found.rank == expected.rank and found.fault_threshold == expected.fault_threshold
  expect found.pattern == expected.pattern and found.cleaned == expected.cleaned
  expect found.incidents.filter(incident => not stuck.has(incident.row)) == expected.incidents
  expect found.untrustworthy_rows == expected.untrustworthy_rows
  expect found.untrustworthy_columns == expected.untrustworthy_columns
}

// The first `sound` of 100 meters have one glitch and one gap, and the rest are stuck.
fn expect_sound_meters_cleaned(sound: Size, stuck_at: F64, seed: u32) {
  var rng = random.new(seed)
  truth = mix(household_shapes(24), meters: sound, spread: 4.0, edit rng)
  var readings = with_noise(truth, edit rng)
  readings[3][11] = truth[3][11] + 5.0
  readings[5][18] = none
  readings.grow_to(100, List.filled(24, some(stuck_at)))

  trust_steady_rows = each(false, true)
  found = pursuit.split(readings, noise, Options { trust_steady_rows })
  expect found.fault_threshold == 5.0 * noise

  // Taken for steady loads, half of the meters or more make the others' weaker shapes too rare.
  if trust_steady_rows and sound < 60 { return }
  expect found.incidents.filter(incident => incident.row < sound)
    == [Incident { row: 3, start: 11, end: 12 }]
  expect (found.cleaned[5][18] - truth[5][18]).abs() < 5.0 * noise
}

test "many stuck meters don't hide a sound meter's glitch" {
  expect_sound_meters_cleaned(sound: 60, stuck_at: each(4294967295.0, 3.4e38), seed: 1)
}

test "no number of stuck meters hides a glitch, whatever they're stuck at" (
  sound: SoundMeters,
  exponent: Exponent,
  seed: u32,
) {
  expect_sound_meters_cleaned(sound, stuck_at: (10.0).pow(F64(exponent)), seed)
}

test "stuck meters don't cut the refit short, and leave a fault in a sound one" {
  expect_sound_meters_cleaned(sound: 62, stuck_at: 1e9, seed: 2)
}

test "one meter that's stuck at the largest F64 doesn't get the whole fleet refused" {
  expect_sound_meters_cleaned(sound: 99, stuck_at: each(1.0, -1.0) * F64.max_value(), seed: 1)
}

test "a few meters that are stuck together aren't the pattern of a steady or idle fleet" {
  (load, start, end) = each((0.0, 0, 24), (0.0, 6, 16), (5.0, 6, 7), (5.0, 6, 16))
  var readings = List.filled(400, List.filled(24, some(load)))
  for edit row in readings[..5] { row[start..end].fill(9999.0) }

  expect pursuit.split(readings, noise, Options { trust_steady_rows: true }).incidents
    == List.filled_by(5, row => Incident { row, start, end })
}

test "stuck meters don't make four shifts too rare to keep" {
  found = pursuit.split(shifts() + fleet(20, 24, (_, _) => 65535.0), noise)
  stuck = List.filled_by(20, k => 40 + k)
  expect found.untrustworthy_rows == stuck and found.untrustworthy_columns == []
  expect found.incidents == stuck.map(row => Incident { row, start: 0, end: 24 })
  expect found.rank == 5 and (found.cleaned.sum(row => row.sum()) - 8023.0).abs() < 1e-6
}

test "with a percent, stuck meters and hidden shapes are marked, and a missing cell has a threshold" {
  var readings = chargers()
  for edit row in readings[..4] { row.fill(65535.0) }
  readings[7][1..6].fill(none)

  found = pursuit.split(readings, noise, Options { noise_percent: 2.0 })
  expect found.untrustworthy_rows == [0, 1, 2, 3, 7]
  expect found.incidents == List.filled_by(4, row => Incident { row, start: 0, end: 24 })
  expect found.threshold_at(each(0..4), each(0, 23)) == 0.1
  expect (found.threshold_at(7, 3) - (0.1 + 0.1 * found.cleaned[7][3])).abs() < 1e-12
}

test "whether a row is stuck goes by the noise level alone" {
  var readings = houses()
  readings[0].fill(0.11)
  readings[1].fill(0.09)
  expect pursuit.split(readings, noise, Options { noise_percent: 100.0 }).untrustworthy_rows == [0]
}
