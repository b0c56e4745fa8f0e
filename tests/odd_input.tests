// Matrices that are no pattern plus rare faults at all must still get an answer that keeps the
// rules.

import pursuit { Options, Split }
import random
import ./curves { household_shapes, mix, with_noise }
import ./plain_trust { expect_marks_right }

type Side = Int where 1 <= it <= 7
type LongSide = Int where 8 <= it <= 32

const odd_numbers = [
  0.0, -0.0, 5e-324, 1e-300, 1e-9, 1.0, -1.0, 3.0, 65535.0, 3.4e38, -1e150, 1e290,
]

// The rules of SPEC.md and NOTES.md, as a caller would check them.
fn expect_rules_kept(
  readings: [List<F64?>],
  noise: F64,
  found: Split,
  options: Options = Options {},
) {
  for r, row in readings {
    for c, cell in row {
      expect found.cleaned[r][c].is_finite()
      listings = found.incidents.count(it => it.row == r and it.start <= c < it.end)
      expect listings == Int(cell is not none and found.errors[r][c] != 0.0)

      reading = cell else continue
      expect (found.pattern[r][c] + found.errors[r][c] - reading).abs() <= found.residual

      growth = options.fault_sigmas * (options.noise_percent / 100.0) * found.pattern[r][c].abs()
      is_too_far = (reading - found.pattern[r][c]).abs() > found.fault_threshold + growth
      expect listings == Int(is_too_far)
    }
  }

  expect_marks_right(readings, noise, options, found)
}

fn expect_mix_split(rows: Size, columns: Size, seed: u32) {
  var rng = random.new(seed)
  palette = rng.sample(odd_numbers, 1 + rng.below(4))
  gap_chance = rng.float().powi(2)
  readings = List.filled_by(rows, _ => List.filled_by(columns, _ => {
    if rng.chance(gap_chance) { none } else { rng.choice(palette) }
  }))

  noise = odd_numbers[rng.below(odd_numbers.size)].abs()
  expect_rules_kept(readings, noise, pursuit.split(readings, noise))

  options = Options { noise_percent: [1e-300, 1e-6, 2.0, 25.0, 100.0][rng.below(5)] }
  expect_rules_kept(readings, noise, pursuit.split(readings, noise, options), options)
}

test "any mix of extreme numbers and gaps is split" (rows: Side, columns: Side, seed: u32) {
  expect_mix_split(rows, columns, seed)
}

test "a larger mix of extreme numbers and gaps is split" (
  rows: LongSide,
  columns: LongSide,
  seed: u32,
) {
  expect_mix_split(rows, columns, seed)
}

test "a mix of extreme numbers whose pattern has subnormal rows is split" {
  expect_mix_split(rows: 31, columns: 32, seed: 1780)
}

test "an extreme floor raises just the made-up loads that are under it" (
  rows: LongSide,
  columns: LongSide,
  seed: u32,
) {
  var rng = random.new(seed)
  curve = List.filled_by(columns, _ => rng.normal())
  palette = rng.sample(odd_numbers, 3)
  readings = List.filled_by(rows, _ => {
    size = palette[rng.below(2)]
    curve.map(load => {
      if rng.chance(0.1) { none } else if rng.chance(0.05) { palette[2] } else { some(size * load) }
    })
  })

  options = Options { noise_percent: if rng.chance(0.5) { 0.0 } else { 2.0 } }
  plain = pursuit.split(readings, 0.01, options)

  // The last one ties with a cleaned value.
  floors = palette + [F64.max_value(), -F64.max_value(), plain.cleaned[0][0]]
  floor = floors[rng.below(floors.size)]
  floored = pursuit.split(readings, 0.01, Options { ..options, floor })
  expect Split { ..floored, cleaned: plain.cleaned } == plain

  for r, row in plain.cleaned {
    for c, load in row {
      is_made_up =
        readings[r][c] is none or plain.incidents.any(it => it.row == r and it.start <= c < it.end)
      expected = if is_made_up and load < floor { floor } else { load }
      expect floored.cleaned[r][c].bits() == expected.bits()
    }
  }
}

test "any mix of extreme numbers and gaps gets an estimate that the split accepts" (
  rows: LongSide,
  columns: LongSide,
  seed: u32,
) {
  var rng = random.new(seed)
  palette = rng.sample(odd_numbers, 2 + rng.below(4))
  readings = List.filled_by(rows, _ => List.filled_by(columns, _ => {
    if rng.chance(0.1) { none } else { rng.choice(palette) }
  }))

  counted = readings.filter(row => {
    numbers = row.filter_map(cell => cell)
    numbers.size >= 12 and numbers.min() != numbers.max()
  })

  if counted.size < 10 {
    expect pursuit.estimate_noise(readings) fails :too_few_rows
    return
  }

  estimate = pursuit.estimate_noise(readings)
  expect pursuit.estimate_noise(counted) == estimate

  options = Options { noise_percent: estimate.noise_percent }
  expect_rules_kept(
    readings,
    estimate.noise,
    pursuit.split(readings, estimate.noise, options),
    options,
  )
}

test "a row or column with no readings is filled with 0, and marked" (
  rows: LongSide,
  columns: LongSide,
  seed: u32,
) {
  expect_empty_lines_marked(rows, columns, seed)
}

test "an empty row or column is filled and marked, even if the only trusted rows are subnormal" {
  expect_empty_lines_marked(rows: 10, columns: 12, seed: 5)
}

fn expect_empty_lines_marked(rows: Size, columns: Size, seed: u32) {
  var rng = random.new(seed)
  curves = List.filled_by(2, _ => List.filled_by(columns, _ => rng.normal()))
  sizes = rng.sample(odd_numbers, 2)
  var readings = List.filled_by(rows, _ => {
    size = sizes[rng.below(2)]
    curves[rng.below(2)].map(load => some(size * load))
  })

  (dead_row, dead_column) = (rng.below(rows), rng.below(columns))
  readings[dead_row].fill(none)
  for edit row in readings { row[dead_column] = none }

  noise = if rng.chance(0.5) { 0.0 } else { 0.01 }
  found = pursuit.split(readings, noise)
  expect_rules_kept(readings, noise, found)
  expect found.untrustworthy_rows.has(dead_row) and found.untrustworthy_columns.has(dead_column)
  expect found.cleaned[dead_row].all(cell => cell == 0.0)
  expect found.cleaned.all(row => row[dead_column] == 0.0)
}

test "rows of wildly different sizes are split" (rows: Side, columns: Side, seed: u32) {
  expect_sizes_split(rows, columns, seed)
}

test "rows of wildly different sizes are split, even if one's noise level is too small for an F64" {
  expect_sizes_split(rows: 7, columns: 3, seed: 134508164)
}

fn expect_sizes_split(rows: Size, columns: Size, seed: u32) {
  var rng = random.new(seed)
  curve = List.filled_by(columns, _ => rng.normal())
  readings = List.filled_by(rows, _ => {
    size = odd_numbers[rng.below(odd_numbers.size)]
    curve.map(load => some(size * load))
  })

  noise = if rng.chance(0.5) { 0.0 } else { 0.01 }
  expect_rules_kept(readings, noise, pursuit.split(readings, noise))

  options = Options { noise_percent: 100.0 * rng.float() }
  expect_rules_kept(readings, noise, pursuit.split(readings, noise, options), options)
}

fn expect_garbage_distrusted(seed: u32) {
  var rng = random.new(seed)
  readings = List.filled_by(14, _ => List.filled_by(12, _ => some(rng.normal())))
  found = pursuit.split(readings, 0.001)
  expect found.untrustworthy_rows.size == 14
  expect_rules_kept(readings, 0.001, found)
}

test "random numbers that are far above the stated noise aren't trusted" (seed: u32) {
  expect_garbage_distrusted(seed)
}

test "a random row can't earn trust by becoming a shape of its own" {
  expect_garbage_distrusted(each(4, 28, 29))
}

test "garbage of every size leaves the threshold where the caller put it" {
  var rng = random.new(1)
  readings =
    List.filled_by(30, _ => List.filled_by(24, _ => some((10.0).pow(600.0 * rng.float() - 300.0))))
  noise = each(0.0, 0.01)
  found = pursuit.split(readings, noise)
  expect found.rank == 0 and found.fault_threshold == 5.0 * noise
  expect_rules_kept(readings, noise, found)
}

test "a row with any amount of numbers near the largest F64 doesn't get the fleet refused" (
  seed: u32,
) {
  var rng = random.new(seed)
  var readings = with_noise(mix(household_shapes(24), meters: 40, spread: 4.0, edit rng), edit rng)
  extremes = rng.sample([1.0, -1.0, 0.7, -0.7, 0.01], 1 + rng.below(3))
  broken_rows = 1 + rng.below(3)
  for edit row in readings[..broken_rows] {
    share = rng.float()
    for edit cell in row {
      if rng.chance(share) { cell = extremes[rng.below(extremes.size)] * F64.max_value() }
    }
  }

  found = pursuit.split(readings, curves.noise)
  expect found.incidents.all(incident => incident.row < broken_rows)
  for r, row in found.cleaned {
    expect found.untrustworthy_rows.has(r) or row.all(load => load.abs() < 100.0)
  }
}

test "a meter whose only reading is the largest F64 doesn't get the fleet refused" {
  var rng = random.new(1)
  var readings = with_noise(mix(household_shapes(24), meters: 40, spread: 4.0, edit rng), edit rng)
  readings[0].fill(none)
  readings[0][each(0..24)] = F64.max_value()
  expect pursuit.split(readings, curves.noise).untrustworthy_rows == [0]
}
