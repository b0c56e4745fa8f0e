// Where most readings are exactly zero, glitches can be most of those that aren't.

import pursuit { Incident }
import random
import ./curves { household_shapes, mix, with_noise }

type Exponent = Int where 1 <= it <= 40
type Exponents = List<Exponent> where it.size <= 10
type Bystanders = Int where 0 <= it <= 300
type Bystander = idle | noisy | glitchy | nearly_dead

test "two huge glitches don't hide a smaller one" {
  var readings = List.filled(20, List.filled(24, some(0.0)))
  readings[3][4] = 3.4e38
  readings[8][4] = 3.4e38
  readings[5][6] = 100.0

  noise = each(0.01, 1e-12, 0.0)
  found = pursuit.split(readings, noise)
  expect found.fault_threshold == 5.0 * noise
  expect found.cleaned.all(row => row.all(cell => cell == 0.0))
  expect found.incidents == [
    Incident { row: 3, start: 4, end: 5 },
    Incident { row: 5, start: 6, end: 7 },
    Incident { row: 8, start: 4, end: 5 },
  ]
}

// The first `busy` meters follow one shape exactly, and the rest are idle.
fn load(busy: Size, row: Int, column: Int) -> F64 {
  if row < busy { F64(row + 5) * F64(4 + column % 3) / 7.0 } else { 0.0 }
}

// Damages one cell in 25, in turn by each of the glitches.
fn expect_recovered(busy: Size, glitches: [F64], noise: F64) {
  var rng = random.new(1), count = 0
  errors = List.filled_by(100, _ => List.filled_by(24, _ => {
    if glitches.is_empty() or not rng.chance(0.04) { return 0.0 }
    count += 1
    glitches[count % glitches.size]
  }))

  found = pursuit.split(
    List.filled_by(100, r => List.filled_by(24, c => some(load(busy, r, c) + errors[r][c]))),
    noise,
  )

  expect found.rank == Int(busy > 0)
  expect found.fault_threshold <= 5.0 * max(noise, 1e-7)
  for r, row in errors {
    for c, error in row {
      expect (found.errors[r][c] != 0.0) == (error != 0.0)
      expect (found.pattern[r][c] - load(busy, r, c)).abs() <= max(noise, 1e-7)
    }
  }
}

test "glitches that outnumber the busy meters' readings don't drown them" {
  glitches: List<F64> = each([3.4e38, 3.4e38, 20.0], [1e300, -3.4e38, 1e12, 20.0], [1e6, 1e6, 20.0])
  expect_recovered(busy: each(0, 7), glitches, noise: each(0.01, 0.0))
}

test "rounding isn't reported as faults when few meters are busy" {
  expect_recovered(busy: each(7, 30), glitches: [], noise: each(0.0, 1e-20))
}

test "a wild value that every meter reports is a fault in each, even if most are idle" {
  (rows, busy) = each((12, 0), (24, 0), (60, 0), (60, 5))
  var readings = List.filled_by(rows, r => List.filled_by(24, c => some(load(busy, r, c))))
  glitch = each(1000.0, 3.4e38)
  for edit row in readings { row[7] = glitch }

  noise = each(0.01, 0.0)
  found = pursuit.split(readings, noise)
  expect found.fault_threshold <= 5.0 * max(noise, 1e-7) and found.untrustworthy_columns == [7]
  expect found.incidents == List.filled_by(rows, row => Incident { row, start: 7, end: 8 })
}

test "glitches of more sizes than there are attempts don't hide the smallest" {
  // Each size is typical once the larger ones have been set aside.
  var glitches: List<F64> = [1.0]
  for power in 1..=11 {
    glitches.grow_by(glitches.size * 3 / 5 + 1, (1e20).powi(power))
  }

  expect glitches.size < 400

  var cells = copy glitches, rng = random.new(1)
  cells.grow_to(100 * 80, 0.0)
  rng.shuffle(edit cells)

  noise = each(0.01, 0.0)
  found = pursuit.split(cells.chunks(80).map(row => row.map(cell => some(cell))), noise)
  expect found.fault_threshold == 5.0 * noise and found.errors.flat_map(row => row) == cells
}

fn bystander_readings(kind: Bystander, edit rng: random.Rng) -> List<F64?> {
  match kind {
    :idle => List.filled(24, some(0.0))
    :noisy => with_noise([List.filled(24, 0.0)], edit rng)[0]
    :glitchy => List.filled_by(24, _ => some(if rng.chance(0.02) { 65535.0 } else { 0.0 }))
    :nearly_dead => List.filled_by(24, c => if c == 0 { some(1.0) } else { none })
  }
}

fn expect_busy_meters_left_alone(kind: Bystander, count: Size, seed: u32) {
  var rng = random.new(seed)
  busy = with_noise(mix(household_shapes(24), meters: 30, spread: 4.0, edit rng), edit rng)
  readings = busy + List.filled_by(count, _ => bystander_readings(kind, edit rng))
  found = pursuit.split(readings, curves.noise)
  expect found.incidents.filter(incident => incident.row < 30) == []
  expect found.untrustworthy_rows.all(row => row >= 30)
  expect found.cleaned.all(row => not row.has(65535.0))
}

test "a crowd of idle or nearly dead meters doesn't make faults in the busy ones" {
  (kind, count) = each((Bystander.idle, 120), (Bystander.nearly_dead, 270))
  expect_busy_meters_left_alone(kind, count, seed: 1)
}

test "nor does any number of them" (kind: Bystander, count: Bystanders, seed: u32) {
  expect_busy_meters_left_alone(kind, count, seed)
}

test "a shape that the crowd hides is found again, and not patched with short loads" {
  expect_busy_meters_left_alone(:nearly_dead, count: 57, seed: 10)
}

test "a minority of nearly dead meters can't hold a column or a spare shape in place" {
  expect_busy_meters_left_alone(:nearly_dead, count: 20, seed: each(0, 98, 1121))
}

test "glitches that are each alone in their row and column don't hide the pattern" (
  exponents: Exponents,
) {
  // The first 12 meters are idle, and so are the first 12 hours.
  var readings = List.filled_by(30, r => List.filled_by(24, c => {
    some(if r < 12 or c < 12 { 0.0 } else { load(busy: 30, r, c) })
  }))

  for k, exponent in exponents { readings[k][k] = (10.0).pow(F64(exponent)) }

  expect pursuit.split(readings, 0.01).incidents
    == List.filled_by(exponents.size, k => Incident { row: k, start: k, end: k + 1 })
}
