// A load that one meter in five has, and at least eight, in the same four adjacent columns, is
// never wiped in a trusted row and column.

import pursuit { Incident, Options, Percent }
import random { Rng }
import ./curves {
  add_chargers, exactly, fleet, house_load, household_shapes, houses, is_spotless, mix, noise,
  quarter, shifts, short_peak, with_noise, wobbled,
}
import ./plain_trust { expect_marks_right }

type Meters = Int where 40 <= it <= 60
type Households = Int where 0 <= it <= 2
type Groups = Int where 1 <= it <= 3
type Width = Int where 4 <= it <= 7
type Damage = nothing | gap | dropout | wild

test "a fleet that charges in four shifts keeps all its charging" {
  found = pursuit.split(shifts(), noise)
  expect is_spotless(found) and found.rank == 5
  expect (found.cleaned.sum(row => row.sum()) - 8023.0).abs() < 1e-6
}

test "four shifts are kept in a noisy fleet, and in a large one" {
  expect is_spotless(pursuit.split(each(wobbled(shifts()), shifts(rows: 4000)), noise))
}

test "four shifts are kept in chargers that have no other load" {
  readings = fleet(40, 24, (r, c) => if c / 4 == r % 4 { 1.0 + F64(r) / 10.0 } else { 0.0 })
  found = pursuit.split(readings, noise)
  expect is_spotless(found) and found.rank == 4
}

test "four shifts are kept with a noise percent" {
  found = pursuit.split(shifts(), noise, Options { noise_percent: 2.0 })
  expect is_spotless(found) and found.rank == 5
}

test "four shifts are kept if every reading is negative, or if a shift ends the day" {
  negated = shifts().map(row => row.map(cell => cell.map(load => -load)))
  found = pursuit.split(each(negated, shifts().map(row => row.reversed())), noise)
  expect is_spotless(found) and found.rank == 5
}

test "an hour's peak in five-minute readings is kept, even in a small fleet" {
  readings = fleet(40, 288, (r, c) => {
    peak = if 12 <= c <= 23 { F64(3 + 2 * (r % 4)) } else { 0.0 }
    (1.0 + F64(r) / 10.0) * (1.0 + F64(c) / 96.0) + peak
  })

  found = pursuit.split(readings, noise)
  expect is_spotless(found) and found.rank == 2
}

// The houses, the first few of which have 50 more in columns 10 to 13.
fn houses_with_tall_load(owners: Size) -> List<List<F64?>> {
  fleet(40, 24, (r, c) => house_load(r, c) + if r < owners and 10 <= c <= 13 { 50.0 } else { 0.0 })
}

test "a tall load that eight meters in forty have is kept" {
  found = pursuit.split(houses_with_tall_load(owners: 8), noise)
  expect is_spotless(found) and found.rank == 2
}

test "a tall load that seven meters in forty have is a fault in each, and marks nothing" {
  found = pursuit.split(houses_with_tall_load(owners: 7), noise)
  expect found.rank == 1
  expect found.incidents == List.filled_by(7, row => Incident { row, start: 10, end: 14 })
  expect found.untrustworthy_rows == [] and found.untrustworthy_columns == []
}

test "eight of ten common loads are put back, and the other two get their columns marked" {
  readings = fleet(40, 96, (r, c) => {
    is_charging = c / 4 == r % 5 or c / 4 == 5 + r / 8
    (1.0 + F64(r) / 10.0) * (1.0 + F64(c) / 32.0) + if is_charging { 7.0 } else { 0.0 }
  })

  found = pursuit.split(readings, noise)
  expect found.rank == 9
  expect found.incidents
    == List.filled_by(8, k => Incident { row: 24 + k, start: 32, end: 36 })
      + List.filled_by(8, k => Incident { row: 32 + k, start: 36, end: 40 })
  expect found.untrustworthy_rows == []
  expect found.untrustworthy_columns == List.filled_by(8, k => 32 + k)
}

test "a dropout anywhere in the peak is the only fault" {
  (row, column) = (4 * each(0..10), each(1..=5))
  var readings = each(quarter(), wobbled(quarter()))
  readings[row][column] = 0.0

  found = pursuit.split(readings, noise)
  expect found.incidents == [Incident { row, start: column, end: column + 1 }]
  expect (found.cleaned[row][column] - (house_load(row, column) + 7.0)).abs() < 0.05
  expect found.untrustworthy_rows == [] and found.untrustworthy_columns == []
}

test "a missing cell in the peak is filled with the load" {
  var readings = quarter()
  readings[20][3] = none

  found = pursuit.split(readings, noise)
  expect is_spotless(found) and (found.cleaned[20][3] - 11.125).abs() < 0.05
}

test "a wild run in one meter is still the only incident" {
  var readings = houses()
  readings[3][1..5].fill(65535.0)

  found = pursuit.split(readings, noise)
  expect found.incidents == [Incident { row: 3, start: 1, end: 5 }]
  expect found.untrustworthy_rows == [] and found.untrustworthy_columns == []
}

test "a wild value in one column of every meter is still a fault in each" {
  var readings = houses()
  for edit row in readings { row[10] = 65535.0 }
  expect pursuit.split(readings, noise).incidents
    == List.filled_by(40, row => Incident { row, start: 10, end: 11 })
}

// Returns the households' true loads, which are all 0 if they have no shapes.
fn base_loads(meters: Size, households: Households, edit rng: Rng) -> List<List<F64>> {
  if households == 0 { return List.filled(meters, List.filled(24, 0.0)) }
  mix(household_shapes(24)[..households], meters, spread: 4.0, edit rng)
}

fn expect_trusted_loads_right(truth: [List<F64>], found: pursuit.Split) {
  for r, row in truth {
    for c, load in row {
      expect found.untrustworthy_rows.has(r)
        or found.untrustworthy_columns.has(c)
        or (found.cleaned[r][c] - load).abs() < 10.0 * noise
    }
  }
}

test "common loads in their own hours are kept or marked, even if one cell is wrong or missing" (
  meters: Meters,
  households: Households,
  groups: Groups,
  width: Width,
  is_flat: Bool,
  damage: Damage,
  seed: u32,
) {
  _ = check_loads(meters, households, groups, width, is_flat, damage, seed)
}

test "common loads are kept, and not just marked, in fleets of every kind" {
  (households, groups, width) = (each(0..=2), each(1..=3), each(4..=7))
  (is_flat, damage) = (each(false, true), each(Damage.all))
  expect check_loads(40 + 3 * width - groups, households, groups, width, is_flat, damage, seed: 1)
}

test "a dropout doesn't hold one hour of a charger's shape at zero" {
  expect check_loads(
    41,
    households: 0,
    groups: 3,
    width: 7,
    is_flat: false,
    damage: :dropout,
    seed: 1,
  )
}

test "a wild cell in one of just eight chargers doesn't cost the others their load" {
  expect check_loads(
    40,
    households: 0,
    groups: 1,
    width: 5,
    is_flat: false,
    damage: :wild,
    seed: 12,
  )
}

test "a load that a stray shape hides from the search isn't wiped with no mark" {
  _ = check_loads(40, households: 2, groups: 3, width: 5, is_flat: true, damage: :nothing, seed: 3)
}

// Expects every trusted cell to be right. Returns whether the loads were kept, with nothing marked.
fn check_loads(
  meters: Meters,
  households: Households,
  groups: Groups,
  width: Width,
  is_flat: Bool,
  damage: Damage,
  seed: u32,
) -> Bool {
  var rng = random.new(seed)
  var truth = base_loads(meters, households, edit rng)
  first = rng.below(24 - groups * width + 1)

  // Each load has just enough of the meters.
  owners = meters.ceil_div(5)
  for group in 0..groups {
    peak = short_peak(24, first + group * width, width, is_flat)
    add_chargers(edit truth[group * owners..][..owners], peak, edit rng)
  }

  var readings = with_noise(truth, edit rng)
  (row, column) = (rng.below(8), first + rng.below(width))
  match damage {
    :nothing => {}
    :gap => readings[row][column] = none
    :dropout => readings[row][column] = 0.0
    :wild => readings[row][column] = 65535.0
  }

  found = pursuit.split(readings, noise)
  expect_trusted_loads_right(truth, found)
  expect_marks_right(readings, noise, Options {}, found)
  if found.untrustworthy_columns != [] { return false }

  expect found.incidents.all(it => it == Incident { row, start: column, end: column + 1 })
  expect found.untrustworthy_rows == []
  true
}

test "chargers that all read the very same can't be told from a fault, so their hours are marked" {
  var readings = fleet(40, 24, (r, c) => if r < 8 and 1 <= c <= 4 { 7.0 } else { 0.0 })
  readings[0][2] = each(some(7.0), none, some(0.0), some(65535.0))
  expect pursuit.split(readings, noise).untrustworthy_columns == [1, 2, 3, 4]
}

test "where one load outlasts another, the hours that are left over are marked" {
  truth = List.filled_by(40, r => List.filled_by(24, c => {
    house_load(r, c) + if r % 4 < 2 and 8 <= c < 13 + r % 4 { 7.0 } else { 0.0 }
  }))

  var readings = exactly(truth)
  for k in 0..each(0, 4) { readings[1 + 4 * k][13] = none }
  expect_trusted_loads_right(truth, pursuit.split(readings, noise))
}

test "a wild run that's common is still a fault in each meter, and marks its hours" {
  var readings = houses()
  for edit row in readings[..8] { row[1..5].fill(65535.0) }

  found = pursuit.split(readings, noise)
  expect found.incidents == List.filled_by(8, row => Incident { row, start: 1, end: 5 })
  expect found.untrustworthy_rows == [] and found.untrustworthy_columns == [1, 2, 3, 4]
}

test "a wild run that's too rare or too short to be common marks nothing" {
  (rows, meters, end) = each((40, 7, 5), (30, 7, 5), (41, 8, 5), (40, 10, 4))
  var readings = fleet(rows, 24, house_load)
  for edit row in readings[..meters] { row[1..end].fill(65535.0) }

  found = pursuit.split(readings, noise)
  expect found.incidents == List.filled_by(meters, row => Incident { row, start: 1, end })
  expect found.untrustworthy_rows == [] and found.untrustworthy_columns == []
}

test "rows of garbage don't make a run in one sound meter common" {
  var rng = random.new(1), readings = houses()
  for edit row in readings[..10] { row = row.map(_ => some(100.0 * rng.float())) }
  readings[20][1..5].fill(65535.0)

  found = pursuit.split(readings, noise)
  expect found.untrustworthy_rows == List.filled_by(10, row => row)
  expect found.untrustworthy_columns == []
}

// The runs are near the line in width and in number, and some of their cells are sound or missing.
test "whatever the solver makes of shared runs, their columns are marked just when they're common" (
  meters: Meters,
  min_clean_percent: Percent,
  seed: u32,
) {
  var rng = random.new(seed)
  var readings = with_noise(base_loads(meters, households: 1, edit rng), edit rng)
  for _ in 0..2 {
    (start, width, size) = (rng.below(18), 1 + rng.below(7), (10.0).powi(rng.below(4)))
    for edit row in readings[rng.below(20)..][..meters / 5 - 1 + rng.below(4)] {
      for edit cell in row[start..start + width] {
        if rng.chance(0.03) { continue }
        cell = if rng.chance(0.03) { none } else { cell.map(it => it + size * (0.3 + rng.float())) }
      }
    }
  }

  options = Options { min_clean_percent }
  expect_marks_right(readings, noise, options, pursuit.split(readings, noise, options))
}

test "a glitch beside a load doesn't become part of its shape" {
  var readings = shifts()
  readings[1][3] = 65535.0
  readings[5][3] = none

  found = pursuit.split(readings, noise)
  expect found.incidents == [Incident { row: 1, start: 3, end: 4 }]
  expect found.untrustworthy_rows == [] and found.untrustworthy_columns == []
}
