// A glitch in a column that the other meters missed has nothing to contradict it, and mustn't bend
// the pattern.

import pursuit { Split }
import random
import ./curves { house_load, household_shapes, houses, mix, noise, quarter, with_noise }

type Shapes = Int where 1 <= it <= 3
type Reporters = Int where 1 <= it <= 3
type Exponent = Int where 0 <= it <= 8

// Leaves the column with readings in just these rows.
fn keep_only(edit readings: [List<F64?>], column: Size, rows: [Int]) {
  for r, edit row in readings {
    if not rows.has(r) { row[column] = none }
  }
}

fn expect_harm_kept_to(rows: [Int], columns: [Size], found: Split) {
  expect found.untrustworthy_columns == columns
  expect found.untrustworthy_rows.all(row => rows.has(row))
  expect found.incidents.all(incident => rows.has(incident.row))
}

test "a glitch that's alone in its column condemns no other meter or hour" {
  var readings = houses()
  keep_only(edit readings, 10, [20])
  readings[20][10] = each(some(65535.0), none)
  expect_harm_kept_to([20], [10], pursuit.split(readings, noise))
}

test "a run of glitches that are alone in their columns condemns no other meter or hour" {
  var readings = houses()
  for column in 10..13 { keep_only(edit readings, column, [20]) }
  readings[20][10..13].fill(65535.0)
  expect_harm_kept_to([20], [10, 11, 12], pursuit.split(readings, noise))
}

test "a sound reading that's alone in its column is kept, and fills in the others" {
  var readings = houses()
  keep_only(edit readings, 10, [20])

  found = pursuit.split(readings, noise)
  expect_harm_kept_to([], [10], found)
  expect (found.cleaned[0][10] - house_load(0, 10)).abs() < 0.05
}

test "whatever the few meters that report an hour send, the rest of the answer is sound" (
  shapes: Shapes,
  reporters: Reporters,
  exponent: Exponent,
  seed: u32,
) {
  var rng = random.new(seed)
  truth = mix(household_shapes(24)[..shapes], meters: 40, spread: 4.0, edit rng)
  var readings = with_noise(truth, edit rng)
  (column, rows) = (rng.below(24), List.filled_by(reporters, row => row))
  keep_only(edit readings, column, rows)
  for edit row in readings[..1 + rng.below(reporters)] {
    row[column] = (10.0).powi(exponent) * rng.normal()
  }

  found = pursuit.split(readings, noise)
  expect_harm_kept_to(rows, [column], found)
  expect found.rank == shapes
}

test "a lone glitch stays out of the pattern when a common load is put back" {
  var readings = quarter()
  readings[0][1] = 0.0
  keep_only(edit readings, 10, [20])
  readings[20][10] = each(300.0, 65535.0)
  expect_harm_kept_to([0, 20], [10], pursuit.split(readings, noise))
}
