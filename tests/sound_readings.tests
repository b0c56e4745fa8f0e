// A sound reading is never a fault, so cleaning leaves it alone.

import pursuit
import random
import ./curves { household_shapes, measure, mix, noise }

fn expect_households_left_alone(meters: Size, columns: Size, spread: F64, seed: u32) {
  var rng = random.new(seed)
  readings = measure(mix(household_shapes(columns), meters, spread, edit rng), edit rng)
  found = pursuit.split(readings, noise)
  expect found.incidents == [] and found.untrustworthy_rows == []
}

test "fifteen sound meters have no faults" {
  expect_households_left_alone(meters: 15, columns: 96, spread: 4.0, seed: each(0, 5, 6))
}
