// A load that one meter in five has, and at least eight, in the same four adjacent columns, is
// never wiped in a trusted row and column.

import pursuit { Incident }
import ./curves { fleet, house_load, houses, is_spotless, noise, quarter, wobbled }

// Each of the houses charges a car in one of four shifts.
fn shifts(rows: Size = 40) -> List<List<F64?>> {
  fleet(rows, 24, (r, c) => house_load(r % 40, c) + if c / 4 == r % 4 { 7.0 } else { 0.0 })
}

test "a fleet that charges in four shifts keeps all its charging" {
  found = pursuit.split(shifts(), noise)
  expect is_spotless(found) and found.rank == 5
  expect (found.cleaned.sum(row => row.sum()) - 8023.0).abs() < 1e-6
}

test "so does a noisy one, and a large one" {
  expect is_spotless(pursuit.split(each(wobbled(shifts()), shifts(rows: 4000)), noise))
}

test "so do chargers that have no other load" {
  readings = fleet(40, 24, (r, c) => if c / 4 == r % 4 { 1.0 + F64(r) / 10.0 } else { 0.0 })
  found = pursuit.split(readings, noise)
  expect is_spotless(found) and found.rank == 4
}

test "a dropout anywhere in the peak is the only fault" {
  (row, column) = (4 * each(0..10), each(1..=5))
  var readings = each(quarter(), wobbled(quarter()))
  readings[row][column] = 0.0

  found = pursuit.split(readings, noise)
  expect found.incidents == [Incident { row, start: column, end: column + 1 }]
  expect (found.cleaned[row][column] - (house_load(row, column) + 7.0)).abs() < 0.05
  expect found.untrustworthy_rows == [] and found.untrustworthy_columns == []
}

test "a missing cell in the peak is filled with the load" {
  var readings = quarter()
  readings[20][3] = none

  found = pursuit.split(readings, noise)
  expect is_spotless(found) and (found.cleaned[20][3] - 11.125).abs() < 0.05
}

test "a wild run in one meter is still the only incident" {
  var readings = houses()
  readings[3][1..5].fill(65535.0)

  found = pursuit.split(readings, noise)
  expect found.incidents == [Incident { row: 3, start: 1, end: 5 }]
  expect found.untrustworthy_rows == [] and found.untrustworthy_columns == []
}

test "a wild value in one column of every meter is still a fault in each" {
  var readings = houses()
  for edit row in readings { row[10] = 65535.0 }
  expect pursuit.split(readings, noise).incidents
    == List.filled_by(40, row => Incident { row, start: 10, end: 11 })
}
