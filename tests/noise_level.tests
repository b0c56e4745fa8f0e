// The time grows with the square of the rank, and faster if the rank grows with the matrix. So a
// noise level that's too low mustn't turn the noise into shapes.

import pursuit
import random
import ./curves { household_shapes, mix, noise, with_noise }

type Side = Int where 50 <= it <= 80
type Percent = Int where 0 <= it <= 100

fn expect_few_shapes(meters: Size, columns: Size, stated_noise: F64, seed: u32) {
  var rng = random.new(seed)
  readings = with_noise(mix(household_shapes(columns), meters, spread: 4.0, edit rng), edit rng)

  // Eight shapes go unquestioned, and now and then noise gets another past the edge.
  expect pursuit.split(readings, stated_noise).rank <= 10
}

test "a quarter of the true noise level doesn't give dozens of shapes" {
  expect_few_shapes(meters: 100, columns: 100, stated_noise: noise / 4.0, seed: 1)
}

test "a level at which noise gets one more shape past the edge doesn't give dozens" {
  expect_few_shapes(meters: 50, columns: 75, stated_noise: noise * 0.12, seed: 0)
}

test "no level up to the true one gives dozens of shapes" (
  meters: Side,
  columns: Side,
  percent: Percent,
  seed: u32,
) {
  expect_few_shapes(meters, columns, stated_noise: noise * F64(percent) / 100.0, seed)
}

test "many shapes are still found if they're real, even if none is stronger than the rest" {
  var rng = random.new(each(1..=2))
  shapes = List.filled_by(16, _ => List.filled_by(80, _ => rng.normal()))
  truth = List.filled_by(80, _ => {
    amounts = shapes.map(_ => rng.normal())
    List.filled_by(80, c => List.filled_by(16, k => amounts[k] * shapes[k][c]).sum())
  })

  found = pursuit.split(with_noise(truth, edit rng), noise)
  expect found.rank == 16 and found.incidents == []
}
