// A refusal reads as plain words.

import pursuit
import ./curves { houses, noise }

fn refusal_of_split(readings: [List<F64?>], stated_noise: F64) -> Text {
  _ = pursuit.split(readings, stated_noise) catch problem { return "{problem}" }
  "no refusal"
}

fn refusal_of_estimate(readings: [List<F64?>]) -> Text {
  _ = pursuit.estimate_noise(readings) catch problem { return "{problem}" }
  "no refusal"
}

test "a negative noise level is refused with the range that's allowed" {
  expect refusal_of_split(houses(), -1.0) == "the noise level must be finite, and 0 or more"
}

test "an uneven row is refused by its number" {
  expect refusal_of_split([[1.0, 2.0], [3.0, 4.0], [5.0]], noise) == "row 2 isn't as long as row 0"
}

test "an estimate of too few rows is refused with what it takes" {
  expect refusal_of_estimate(houses()[..9])
    == "estimating the noise takes 10 rows that each have 12 readings, not all the same"
}
