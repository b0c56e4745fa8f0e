// An idle meter is trusted, and a crowd of them doesn't harm the busy ones. Where most readings are
// exactly zero, glitches can be most of those that aren't.

import pursuit { Incident, Options }
import random
import ./curves {
  bumps, exactly, fleet, household_shapes, houses, is_spotless, mix, noise, with_noise, zeros,
}
import ./damage { Fleet }

type Exponent = Int where 1 <= it <= 40
type Exponents = List<Exponent> where it.size <= 10
type Bystanders = Int where 0 <= it <= 300
type Bystander = idle | noisy | glitchy | nearly_dead

test "a meter that stays within the noise of 0 is idle, and is trusted" {
  var readings = houses()
  readings[0].fill(0.0)
  readings[1].fill(0.05)

  found = pursuit.split(readings, noise)
  expect found.incidents == [] and found.untrustworthy_rows == []
}

test "two huge glitches don't hide a smaller one" {
  var readings = List.filled(20, List.filled(24, some(0.0)))
  readings[3][4] = 3.4e38
  readings[8][4] = 3.4e38
  readings[5][6] = 100.0

  stated_noise = each(0.01, 1e-12, 0.0)
  found = pursuit.split(readings, stated_noise)
  expect found.fault_threshold == 5.0 * stated_noise
  expect found.cleaned.all(row => row.all(cell => cell == 0.0))
  expect found.incidents == [
    Incident { row: 3, start: 4, end: 5 },
    Incident { row: 5, start: 6, end: 7 },
    Incident { row: 8, start: 4, end: 5 },
  ]
}

// The first `busy` meters follow one shape exactly, and the rest are idle.
fn load(busy: Size, row: Int, column: Int) -> F64 {
  if row < busy { F64(row + 5) * F64(4 + column % 3) / 7.0 } else { 0.0 }
}

// Damages one cell in 25, in turn by each of the glitches.
fn expect_recovered(busy: Size, glitches: [F64], stated_noise: F64) {
  var rng = random.new(1), count = 0
  errors = List.filled_by(100, _ => List.filled_by(24, _ => {
    if glitches.is_empty() or not rng.chance(0.04) { return 0.0 }
    count += 1
    glitches[count % glitches.size]
  }))

  found = pursuit.split(
    List.filled_by(100, r => List.filled_by(24, c => some(load(busy, r, c) + errors[r][c]))),
    stated_noise,
  )

  expect found.rank == Int(busy > 0)
  expect found.fault_threshold <= 5.0 * max(stated_noise, 1e-7)
  for r, row in errors {
    for c, error in row {
      expect (found.errors[r][c] != 0.0) == (error != 0.0)
      expect (found.pattern[r][c] - load(busy, r, c)).abs() <= max(stated_noise, 1e-7)
    }
  }
}

test "glitches that outnumber the busy meters' readings don't drown them" {
  glitches: List<F64> = each([3.4e38, 3.4e38, 20.0], [1e300, -3.4e38, 1e12, 20.0], [1e6, 1e6, 20.0])
  expect_recovered(busy: each(0, 7), glitches, stated_noise: each(0.01, 0.0))
}

test "rounding isn't reported as faults when few meters are busy" {
  expect_recovered(busy: each(7, 30), glitches: [], stated_noise: each(0.0, 1e-20))
}

test "a wild value that every meter reports is a fault in each, even if most are idle" {
  (rows, busy) = each((12, 0), (24, 0), (60, 0), (60, 5))
  var readings = List.filled_by(rows, r => List.filled_by(24, c => some(load(busy, r, c))))
  glitch = each(1000.0, 3.4e38)
  for edit row in readings { row[7] = glitch }

  stated_noise = each(0.01, 0.0)
  found = pursuit.split(readings, stated_noise)
  expect found.fault_threshold <= 5.0 * max(stated_noise, 1e-7)
    and found.untrustworthy_columns == [7]
  expect found.incidents == List.filled_by(rows, row => Incident { row, start: 7, end: 8 })
}

test "glitches of more sizes than there are attempts don't hide the smallest" {
  // Each size is typical once the larger ones have been set aside.
  var glitches: List<F64> = [1.0]
  for power in 1..=11 {
    glitches.grow_by(glitches.size * 3 / 5 + 1, (1e20).powi(power))
  }

  expect glitches.size < 400

  var cells = copy glitches, rng = random.new(1)
  cells.grow_to(100 * 80, 0.0)
  rng.shuffle(edit cells)

  stated_noise = each(0.01, 0.0)
  found = pursuit.split(cells.chunks(80).map(row => row.map(cell => some(cell))), stated_noise)
  expect found.fault_threshold == 5.0 * stated_noise and found.errors.flat_map(row => row) == cells
}

fn bystander_readings(kind: Bystander, edit rng: random.Rng) -> List<F64?> {
  match kind {
    :idle => List.filled(24, some(0.0))
    :noisy => with_noise([List.filled(24, 0.0)], edit rng)[0]
    :glitchy => List.filled_by(24, _ => some(if rng.chance(0.02) { 65535.0 } else { 0.0 }))
    :nearly_dead => List.filled_by(24, c => if c == 0 { some(1.0) } else { none })
  }
}

fn expect_busy_meters_left_alone(kind: Bystander, count: Size, seed: u32) {
  var rng = random.new(seed)
  busy = with_noise(mix(household_shapes(24), meters: 30, spread: 4.0, edit rng), edit rng)
  readings = busy + List.filled_by(count, _ => bystander_readings(kind, edit rng))
  found = pursuit.split(readings, noise)
  expect found.incidents.filter(incident => incident.row < 30) == []
  expect found.untrustworthy_rows.all(row => row >= 30)
  expect found.cleaned.all(row => not row.has(65535.0))
}

test "a crowd of idle or nearly dead meters doesn't make faults in the busy ones" {
  (kind, count) = each((Bystander.idle, 120), (Bystander.nearly_dead, 270))
  expect_busy_meters_left_alone(kind, count, seed: 1)
}

test "no number of idle or nearly dead meters makes faults in the busy ones" (
  kind: Bystander,
  count: Bystanders,
  seed: u32,
) {
  expect_busy_meters_left_alone(kind, count, seed)
}

test "a shape that the crowd hides is found again, and not patched with short loads" {
  expect_busy_meters_left_alone(:nearly_dead, count: 57, seed: 10)
}

test "a minority of nearly dead meters can't hold a column or a spare shape in place" {
  expect_busy_meters_left_alone(:nearly_dead, count: 20, seed: each(0, 98, 1121))
}

test "glitches that are each alone in their row and column don't hide the pattern" (
  exponents: Exponents,
) {
  // The first 12 meters are idle, and so are the first 12 hours.
  var readings = List.filled_by(30, r => List.filled_by(24, c => {
    some(if r < 12 or c < 12 { 0.0 } else { load(busy: 30, r, c) })
  }))

  for k, exponent in exponents { readings[k][k] = (10.0).pow(F64(exponent)) }

  expect pursuit.split(readings, 0.01).incidents
    == List.filled_by(exponents.size, k => Incident { row: k, start: k, end: k + 1 })
}

test "a huge value that idle meters share doesn't hide a glitch" {
  var readings = List.filled(100, List.filled(24, some(0.0)))
  (meters, hours) = each((90, 2), (3, 24))
  for edit row in readings[..meters] { row[..hours].fill(3.4e38) }
  readings[95][6] = 100.0

  found = pursuit.split(readings, noise, Options { trust_steady_rows: each(false, true) })
  expect found.fault_threshold == 5.0 * noise and found.errors[95][6] == 100.0
  expect found.cleaned[0][0] == 0.0 or found.untrustworthy_rows.has(0)
}

test "thirty idle meters don't spoil forty exact ones" {
  found = pursuit.split(bumps(busy: 40, idle: each(0, 30)), noise: 0.0)
  expect is_spotless(found) and found.rank == 3
}

test "thirty idle meters that each have a glitch don't spoil forty exact ones" {
  var readings = bumps(busy: 40, idle: 30)
  glitches = List.filled_by(30, k => {
    (row, column) = (40 + k, (40 + k) % 24)
    readings[row][column] = 65535.0
    Incident { row, start: column, end: column + 1 }
  })

  found = pursuit.split(readings, noise: 0.0)
  expect found.incidents == glitches and found.rank == 3
  expect found.untrustworthy_rows == [] and found.untrustworthy_columns == []
}

test "flat runs of glitches in an idle fleet are still faults" {
  var rng = random.new(each(1..=4)), readings = List.filled(400, zeros(24))
  runs = List.filled_by(12, row => {
    start = rng.below(5)
    readings[row][start..start + 20].fill(10.0 + 1000.0 * rng.float())
    Incident { row, start, end: start + 20 }
  })

  expect pursuit.split(readings, noise).incidents == runs
}

test "idle meters don't make a load too rare to keep, or to mark" {
  (step, marked) = each((0.1, 0), (0.0, 4))
  var readings = fleet(100, 24, (r, c) => if r < 8 and c < 4 { 7.0 + step * F64(r) } else { 0.0 })
  for r in 8..100 { readings[r][6 + r % 17..][..2].fill(50.0 + F64(r)) }

  found = pursuit.split(readings, noise)
  expect found.untrustworthy_columns == List.filled_by(marked, column => column)
  expect found.incidents.any(incident => incident.row < 8) == (marked > 0)
}

test "an idle meter with one glitch is cleaned to zero" {
  var fleet = Fleet(60, noise: 0.02, seed: 5)
  fleet.truth[0].fill(0.0)
  fleet.readings[0].fill(0.0)
  fleet.readings[0][20] = 3.4e38
  _ = fleet.glitches.add((0, 20))
  fleet.expect_recovered(pursuit.split(fleet.readings, fleet.noise))
}

fn expect_unbent(glitches: [F64], seed: u32) {
  // Every third meter is idle, and so is the first half of the day.
  truth = List.filled_by(24, r => List.filled_by(24, c => {
    if c < 12 { 0.0 } else { F64(r % 3) * F64(4 + c % 5) }
  }))

  var readings = exactly(truth), rng = random.new(seed)
  for glitch in glitches {
    readings[rng.below(24)][rng.below(24)] = if glitch.is_finite() { some(glitch) } else { none }
  }

  found = pursuit.split(readings, 0.01)
  expect found.fault_threshold == 0.05
  for r, row in truth {
    for c, load in row { expect (found.pattern[r][c] - load).abs() < 0.05 }
  }
}

test "a few glitches of any sizes move neither the pattern nor the threshold" (
  glitches: [F64; 5],
  seed: u32,
) {
  expect_unbent(glitches, seed)
}

test "three dropouts in a half-idle row don't hold its pattern at zero" {
  expect_unbent([0.0; 5], each(406878481, 11860, 17180))
}

test "four glitches in idle meters' idle hours don't wipe out the pattern" {
  expect_unbent([476.0, 509.0, 319.0, F64.nan(), -11843893.0], 1360752615)
}
