// A glitch in a column that the other meters missed has nothing to contradict it, and mustn't bend
// the pattern.

import pursuit { Split }
import ./curves { house_load, houses, noise }

// Leaves the column with readings in just these rows.
fn keep_only(edit readings: [List<F64?>], column: Size, rows: [Int]) {
  for r, edit row in readings {
    if not rows.has(r) { row[column] = none }
  }
}

fn expect_harm_kept_to(rows: [Int], columns: [Size], found: Split) {
  expect found.untrustworthy_columns == columns
  expect found.untrustworthy_rows.all(row => rows.has(row))
  expect found.incidents.all(incident => rows.has(incident.row))
}

test "a glitch that's alone in its column condemns no other meter or hour" {
  var readings = houses()
  keep_only(edit readings, 10, [20])
  readings[20][10] = each(some(65535.0), none)
  expect_harm_kept_to([20], [10], pursuit.split(readings, noise))
}

test "nor does a run of them" {
  var readings = houses()
  for column in 10..13 { keep_only(edit readings, column, [20]) }
  readings[20][10..13].fill(65535.0)
  expect_harm_kept_to([20], [10, 11, 12], pursuit.split(readings, noise))
}

test "a sound reading that's alone in its column is kept, and fills in the others" {
  var readings = houses()
  keep_only(edit readings, 10, [20])

  found = pursuit.split(readings, noise)
  expect_harm_kept_to([], [10], found)
  expect (found.cleaned[0][10] - house_load(0, 10)).abs() < 0.05
}
