// Damages load curves whose truth is known, and checks that the truth comes back.

import pursuit { Incident, Split }
import random
import ./curves { exactly, half_hourly_shapes }

const columns = 48

data Fleet {
  truth: List<List<F64>>,
  readings: List<List<F64?>>,
  noise: F64,
  glitches: Set<(Int, Int)>,
  rng: random.Rng,
}

// `spread` is the standard deviation of the logarithm of a meter's size. One cell in 20 is missing.
fn Fleet.new(meters: Size, noise: F64, seed: Int, spread: F64 = 0.4) -> Fleet {
  var rng = random.new(seed), truth = List<List<F64>>(), readings = List<List<F64?>>()
  shapes = half_hourly_shapes()
  for _ in 0..meters {
    size = 2.0 * (spread * rng.normal()).exp()
    amounts = List.filled_by(3, _ => size * rng.float())
    loads = List.filled_by(columns, c => [0, 1, 2].sum(k => amounts[k] * shapes[k][c]))
    readings.push(loads.map(load => if rng.chance(0.05) {
      none
    } else {
      some(load + noise * rng.normal())
    }))

    truth.push(loads)
  }

  Fleet { truth, readings, noise, glitches: Set(), rng }
}

// Adds a run to every second row, of between `size` and ten times that in either direction.
fn Fleet.add_glitches(edit self, length: Size, size: F64) {
  for r in 0..@readings.size by 2 {
    start = @rng.below(columns - length + 1)
    error = size * (1.0 + 9.0 * @rng.float()) * (if @rng.chance(0.7) { 1.0 } else { -1.0 })
    for c in start..start + length {
      reading = @readings[r][c] else continue
      @readings[r][c] = reading + error
      _ = @glitches.add((r, c))
    }
  }
}

// In the rows from `first_row` on, the faults must be the glitches, and the pattern must be nearer
// to the truth than any fault could be. Nine in ten of those rows must be trusted.
fn Fleet.expect_recovered(self, found: Split, first_row: Size = 0) {
  for r in first_row..@truth.size {
    for c, load in @truth[r] {
      expect (found.errors[r][c] != 0.0) == @glitches.has((r, c))
      expect (found.pattern[r][c] - load).abs() < max(5.0 * @noise, 1e-7)
    }
  }

  expect found.untrustworthy_rows.count(r => r >= first_row) <= @truth.size / 10
}

test "scattered glitches are found, and no peak is mistaken for one" {
  var fleet = Fleet(100, noise: each(0.02, 0.0002, 0.0), seed: each(1..=2))
  fleet.add_glitches(1, 5.0)
  found = pursuit.split(fleet.readings, fleet.noise)
  expect found.rank == 3
  fleet.expect_recovered(found)
}

test "the size of a glitch doesn't matter" {
  var fleet = Fleet(100, noise: 0.02, seed: 3)
  fleet.add_glitches(1, each(0.3, 1e4, 4e9, 1e300))
  fleet.expect_recovered(pursuit.split(fleet.readings, fleet.noise))
}

fn expect_unbent(glitches: [F64], seed: u32) {
  // Every third meter is idle, and so is the first half of the day.
  truth = List.filled_by(24, r => List.filled_by(24, c => {
    if c < 12 { 0.0 } else { F64(r % 3) * F64(4 + c % 5) }
  }))

  var readings = exactly(truth), rng = random.new(seed)
  for glitch in glitches {
    readings[rng.below(24)][rng.below(24)] = if glitch.is_finite() { some(glitch) } else { none }
  }

  found = pursuit.split(readings, 0.01)
  expect found.fault_threshold == 0.05
  for r, row in truth {
    for c, load in row { expect (found.pattern[r][c] - load).abs() < 0.05 }
  }
}

test "a few glitches of any sizes move neither the pattern nor the threshold" (
  glitches: [F64; 5],
  seed: u32,
) {
  expect_unbent(glitches, seed)
}

test "three dropouts in a half-idle row don't hold its pattern at zero" {
  expect_unbent([0.0; 5], each(406878481, 11860, 17180))
}

test "four glitches in idle meters' idle hours don't wipe out the pattern" {
  expect_unbent([476.0, 509.0, 319.0, F64.nan(), -11843893.0], 1360752615)
}

// Counts the rows that elimination leaves standing. It shares no code with the solver.
fn plain_rank(matrix: [List<F64>]) -> Int {
  var rest = copy matrix, rank = 0
  while rest.max_by(row => row.sum(cell => cell * cell)) is some(longest) {
    pivot = copy longest
    square = pivot.sum(cell => cell * cell)
    if square < 1e-18 { break }
    for edit row in rest {
      share = List.filled_by(columns, c => row[c] * pivot[c]).sum() / square
      for c, cell in pivot { row[c] -= share * cell }
    }

    rank += 1
  }

  rank
}

test "the rank is the pattern's own, even when a wrong noise level makes it wrong" {
  var fleet = Fleet(30, noise: 0.02, seed: 12)
  fleet.add_glitches(3, 5.0)
  found = pursuit.split(fleet.readings, each(0.001, 0.01, 0.02, 0.5, 100.0))
  expect found.rank == plain_rank(found.pattern)
}

test "the units don't matter" {
  var fleet = Fleet(60, noise: 0.02, seed: 4)
  fleet.add_glitches(1, 5.0)
  unit = each(1e-200, -1000.0, 1e200)
  converted = fleet.readings.map(row => row.map(cell => cell.map(reading => reading * unit)))

  usual = pursuit.split(fleet.readings, fleet.noise)
  found = pursuit.split(converted, fleet.noise * unit.abs())
  expect found.incidents == usual.incidents
  for r, row in found.pattern {
    for c, cell in row { expect (cell / unit - usual.pattern[r][c]).abs() < 1e-6 }
  }
}

test "an idle meter with one glitch is cleaned to zero" {
  var fleet = Fleet(60, noise: 0.02, seed: 5)
  fleet.truth[0].fill(0.0)
  fleet.readings[0].fill(0.0)
  fleet.readings[0][20] = 3.4e38
  _ = fleet.glitches.add((0, 20))
  fleet.expect_recovered(pursuit.split(fleet.readings, fleet.noise))
}

test "runs of glitches don't become a shape of their own" {
  var fleet = Fleet(100, noise: 0.02, seed: each(6..=7))
  fleet.add_glitches(7, each(3.0, 1e9))
  found = pursuit.split(fleet.readings, fleet.noise)
  expect found.rank == 3
  fleet.expect_recovered(found)
}

test "rows of garbage are marked, and don't harm the others" {
  var fleet = Fleet(each(30, 100), noise: 0.02, seed: 9)
  size = each(10.0, 1e12)
  for edit row in fleet.readings[..3] {
    for edit cell in row { cell = size * fleet.rng.float() }
  }

  found = pursuit.split(fleet.readings, fleet.noise)
  expect found.rank == 3 and found.untrustworthy_rows == [0, 1, 2]
  fleet.expect_recovered(found, first_row: 3)
}

test "meters a hundred times larger than most are fitted as closely" {
  var fleet = Fleet(100, noise: 0.02, seed: 8, spread: 2.0)
  fleet.add_glitches(1, 500.0)
  fleet.expect_recovered(pursuit.split(fleet.readings, fleet.noise))
}

test "a peak that every meter shares isn't a fault, even in a tiny matrix" {
  curve = [1.0, 1.0, 2.0, 9.0, 2.0, 1.0, 1.0, 1.0]
  var readings = List.filled_by(8, r => curve.map(load => some(load * F64(r + 3))))
  readings[2][6] = 100.0
  expect pursuit.split(readings, each(0.0, 0.01)).incidents
    == [Incident { row: 2, start: 6, end: 7 }]
}

test "a glitch in every meter at once is a fault in each, and its column is marked" {
  var fleet = Fleet(60, noise: 0.02, seed: 10)
  glitch = each(65535.0, 3.4e38)
  for edit row in fleet.readings { row[30] = glitch }

  found = pursuit.split(fleet.readings, fleet.noise)
  expect found.incidents == List.filled_by(60, row => Incident { row, start: 30, end: 31 })
  expect found.untrustworthy_columns == [30]
}

test "a meter that's scaled by an absurd factor doesn't harm the others" {
  var fleet = Fleet(60, noise: 0.02, seed: 11)
  factor = each(1000.0, 1e9, 1e38, 1e290)
  fleet.readings[0] = fleet.readings[0].map(cell => cell.map(reading => reading * factor))
  found = pursuit.split(fleet.readings, fleet.noise)
  expect found.rank == 3 and found.untrustworthy_rows.has(0)
  fleet.expect_recovered(found, first_row: 1)
}
