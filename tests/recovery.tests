// Damages load curves whose truth is known, and checks that the truth comes back.

import pursuit { Incident }
import ./damage { Fleet, columns }

test "scattered glitches are found, and no peak is mistaken for one" {
  var fleet = Fleet(100, noise: each(0.02, 0.0002, 0.0), seed: each(1..=2))
  fleet.add_glitches(1, 5.0)
  found = pursuit.split(fleet.readings, fleet.noise)
  expect found.rank == 3
  fleet.expect_recovered(found)
}

test "the size of a glitch doesn't matter" {
  var fleet = Fleet(100, noise: 0.02, seed: 3)
  fleet.add_glitches(1, each(0.3, 1e4, 4e9, 1e300))
  fleet.expect_recovered(pursuit.split(fleet.readings, fleet.noise))
}

// Counts the rows that elimination leaves standing. It shares no code with the solver.
fn plain_rank(matrix: [List<F64>]) -> Int {
  var rest = copy matrix, rank = 0
  while rest.max_by(row => row.sum(cell => cell * cell)) is some(longest) {
    pivot = copy longest
    square = pivot.sum(cell => cell * cell)
    if square < 1e-18 { break }
    for edit row in rest {
      share = List.filled_by(columns, c => row[c] * pivot[c]).sum() / square
      for c, cell in pivot { row[c] -= share * cell }
    }

    rank += 1
  }

  rank
}

test "the rank is the pattern's own, even when a wrong noise level makes it wrong" {
  var fleet = Fleet(30, noise: 0.02, seed: 12)
  fleet.add_glitches(3, 5.0)
  found = pursuit.split(fleet.readings, each(0.001, 0.01, 0.02, 0.5, 100.0))
  expect found.rank == plain_rank(found.pattern)
}

test "the units don't matter" {
  var fleet = Fleet(60, noise: 0.02, seed: 4)
  fleet.add_glitches(1, 5.0)
  unit = each(1e-200, -1000.0, 1e200)
  converted = fleet.readings.map(row => row.map(cell => cell.map(reading => reading * unit)))

  usual = pursuit.split(fleet.readings, fleet.noise)
  found = pursuit.split(converted, fleet.noise * unit.abs())
  expect found.incidents == usual.incidents
  for r, row in found.pattern {
    for c, cell in row { expect (cell / unit - usual.pattern[r][c]).abs() < 1e-6 }
  }
}

test "runs of glitches don't become a shape of their own" {
  var fleet = Fleet(100, noise: 0.02, seed: each(6..=7))
  fleet.add_glitches(7, each(3.0, 1e9))
  found = pursuit.split(fleet.readings, fleet.noise)
  expect found.rank == 3
  fleet.expect_recovered(found)
}

test "rows of garbage are marked, and don't harm the others" {
  var fleet = Fleet(each(30, 100), noise: 0.02, seed: 9)
  size = each(10.0, 1e12)
  for edit row in fleet.readings[..3] {
    for edit cell in row { cell = size * fleet.rng.float() }
  }

  found = pursuit.split(fleet.readings, fleet.noise)
  expect found.rank == 3 and found.untrustworthy_rows == [0, 1, 2]
  fleet.expect_recovered(found, first_row: 3)
}

test "meters a hundred times larger than most are fitted as closely" {
  var fleet = Fleet(100, noise: 0.02, seed: 8, spread: 2.0)
  fleet.add_glitches(1, 500.0)
  fleet.expect_recovered(pursuit.split(fleet.readings, fleet.noise))
}

test "a peak that every meter shares isn't a fault, even in a tiny matrix" {
  curve = [1.0, 1.0, 2.0, 9.0, 2.0, 1.0, 1.0, 1.0]
  var readings = List.filled_by(8, r => curve.map(load => some(load * F64(r + 3))))
  readings[2][6] = 100.0
  expect pursuit.split(readings, each(0.0, 0.01)).incidents
    == [Incident { row: 2, start: 6, end: 7 }]
}

test "a glitch in every meter at once is a fault in each, and its column is marked" {
  var fleet = Fleet(60, noise: 0.02, seed: 10)
  glitch = each(65535.0, 3.4e38)
  for edit row in fleet.readings { row[30] = glitch }

  found = pursuit.split(fleet.readings, fleet.noise)
  expect found.incidents == List.filled_by(60, row => Incident { row, start: 30, end: 31 })
  expect found.untrustworthy_columns == [30]
}

test "a meter that's scaled by an absurd factor doesn't harm the others" {
  var fleet = Fleet(60, noise: 0.02, seed: 11)
  factor = each(1000.0, 1e9, 1e38, 1e290)
  fleet.readings[0] = fleet.readings[0].map(cell => cell.map(reading => reading * factor))
  found = pursuit.split(fleet.readings, fleet.noise)
  expect found.rank == 3 and found.untrustworthy_rows.has(0)
  fleet.expect_recovered(found, first_row: 1)
}
