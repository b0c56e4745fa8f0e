// Twelve meters of different sizes that follow one shape exactly.
fn meters() -> List<List<F64?>> {
  List.filled_by(12, r => List.filled_by(10, c => some(true_load(r, c))))
}

fn true_load(row: Int, column: Int) -> F64 { F64(row + 5) * F64(4 + column % 3) }

test "a glitch becomes an error, and a missing cell is filled in" {
  var readings = meters()
  readings[2][3] = true_load(2, 3) + 900.0
  readings[7][0] = none

  found = split(readings, 0.0)
  expect found.rank == 1
  expect found.residual < 1e-6
  expect found.errors.sum(row => row.count(error => error != 0.0)) == 1
  expect (found.errors[2][3] - 900.0).abs() < 1e-6
  for r, row in found.cleaned {
    for c, cell in row { expect (cell - true_load(r, c)).abs() < 1e-6 }
  }
}

test "neighboring faults are one incident, unless a missing cell is between them" {
  var readings = meters()
  for column in [2, 3] { readings[1][column] = 0.0 }
  readings[6][5] = 500.0
  readings[6][6] = none
  readings[6][7] = 500.0

  expect split(readings, 0.01).incidents == [
    Incident { row: 1, start: 2, end: 4 },
    Incident { row: 6, start: 5, end: 6 },
    Incident { row: 6, start: 7, end: 8 },
  ]
}

test "fault_sigmas decides how small a fault can be" {
  var readings = meters()
  readings[4][4] = true_load(4, 4) - 0.08

  usual = split(readings, 0.01)
  expect usual.fault_threshold == 0.05 and usual.errors[4][4] < -0.05

  lenient = split(readings, 0.01, Options { fault_sigmas: 10.0 })
  expect lenient.errors[4][4] == 0.0 and lenient.cleaned[4][4] == readings[4][4]
  expect 0.05 < lenient.residual < 0.1
}

test "the options for faults and clean cells don't change the pattern" {
  var readings = meters()
  readings[2][3] = 900.0
  readings[4][4] = true_load(4, 4) - 0.08
  readings[7][..4].fill(none)

  plain = Options { noise_percent: each(0.0, 2.0) }
  options = Options {
    ..plain,
    fault_sigmas: each(0.01, 10.0, 1e9),
    min_clean_percent: each(0, 100),
  }

  (usual, found) = (split(readings, 0.01, plain), split(readings, 0.01, options))
  expect found.pattern == usual.pattern and found.rank == usual.rank
}

test "missing and faulty cells both count against a row" {
  var readings = meters()
  readings[3][0] = none
  readings[3][4] = 700.0
  readings[8][1] = none
  readings[8][2] = none
  readings[8][6] = 700.0
  readings[10].fill(none)

  found = split(readings, 0.01)
  expect found.untrustworthy_rows == [8, 10] and found.untrustworthy_columns.is_empty()

  // Row 3 is 80% clean, and row 8 is 70%.
  expect split(readings, 0.01, Options { min_clean_percent: 81 }).untrustworthy_rows == [3, 8, 10]
  expect split(readings, 0.01, Options { min_clean_percent: 80 }).untrustworthy_rows == [8, 10]
  expect split(readings, 0.01, Options { min_clean_percent: each(0, 70) }).untrustworthy_rows
    == [10]
}

test "a row with no more clean cells than the rank is never trusted" {
  var readings = meters()
  readings[5][1..].fill(none)
  readings[9][2..].fill(none)
  expect split(readings, 0.01, Options { min_clean_percent: 0 }).untrustworthy_rows == [5]
}

test "a column that no meter reported is marked, but dead meters don't condemn the others" {
  var readings = meters()
  for edit row in readings { row[4] = none }
  for edit row in readings[..4] { row.fill(none) }

  found = split(readings, 0.01)
  expect found.untrustworthy_rows == [0, 1, 2, 3] and found.untrustworthy_columns == [4]
}

test "input that has no meaning is refused" {
  expect split(meters(), each(-0.1, F64.nan(), F64.infinity())) fails :bad_noise
  expect split(meters(), 0.1, Options {
    fault_sigmas: each(0.0, -1.0, F64.nan()),
  }) fails :bad_fault_sigmas

  expect split([[1.0, 2.0], [3.0, 4.0], [5.0]], 0.1) fails :uneven_row(2)
  expect split([[1.0, each(F64.nan(), -F64.infinity())]], 0.1) fails :not_finite(Cell {
    row: 0,
    column: 1,
  })
}

test "an error that's too large for an F64 is refused" {
  var readings = List.filled(8, List.filled(8, some(1e308)))
  readings[0][0] = -1e308
  expect split(readings, 0.0) fails :overflow
}

test "a missing cell that's too large for an F64 is refused, and one that fits is filled" {
  unit = each(1e307, 1e308)
  var readings = List.filled(8, List.filled(8, some(unit)))
  readings[0].fill(1.5 * unit)
  for edit row in readings { row[0] = 1.5 * unit }
  readings[0][0] = none

  if unit == 1e308 {
    expect split(readings, 0.0) fails :overflow
  } else {
    expect (split(readings, 0.0).cleaned[0][0] / unit - 2.25).abs() < 1e-6
  }
}

test "a single row has no pattern, so each reading beyond the threshold is a fault" {
  found = split([[3.0, 0.04, none, -0.06]], 0.01)
  expect found.rank == 0 and found.pattern == [[0.0, 0.0, 0.0, 0.0]]
  expect found.errors == [[3.0, 0.0, 0.0, -0.06]] and found.untrustworthy_rows == [0]
}

test "a matrix with nothing in it has no pattern" {
  expect split([], 0.1).cleaned.is_empty()
  expect split([[], []], 0.1).cleaned == [[], []]

  found = split(List.filled(2, List.filled(2, each(none, some(0.0)))), each(0.0, 0.1))
  expect found.rank == 0 and found.residual == 0.0
  expect found.cleaned == [[0.0, 0.0], [0.0, 0.0]]
}
