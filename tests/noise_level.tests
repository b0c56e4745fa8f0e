// The time grows with the square of the rank, and faster if the rank grows with the matrix. So a
// noise level that's too low mustn't turn the noise into shapes.

import pursuit
import random
import ./curves { household_shapes, measure, mix, noise }

fn expect_few_shapes(meters: Size, columns: Size, stated_noise: F64, seed: u32) {
  var rng = random.new(seed)
  readings = measure(mix(household_shapes(columns), meters, spread: 4.0, edit rng), edit rng)
  expect pursuit.split(readings, stated_noise).rank <= 8
}

test "a quarter of the true noise level doesn't give dozens of shapes" {
  expect_few_shapes(meters: 100, columns: 100, stated_noise: noise / 4.0, seed: 1)
}
