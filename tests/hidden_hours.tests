// If what a column says of some shape rests on one reading or none, its filled cells are guesses.

import pursuit { Options }
import random
import ./curves {
  add_chargers, fleet, house_load, household_shapes, is_spotless, mix, noise, quarter, short_peak,
  with_noise, wobbled,
}
import ./plain_trust { expect_marks_right }

type Households = Int where 1 <= it <= 2
type Chargers = Int where 8 <= it <= 10
type Reporters = Int where 0 <= it <= 3
type Exponent = Int where 0 <= it <= 3

// Every fourth house charges in columns 1 to 8, and these many of those missed column 3.
fn long(missed: Size) -> List<List<F64?>> {
  var readings = quarter(last: 8)
  for k in 0..missed { readings[4 * k][3] = none }
  readings
}

test "an hour that all the chargers missed is marked" {
  found = pursuit.split(each(long(missed: 10), wobbled(long(missed: 10))), noise)
  expect found.untrustworthy_columns == [3]
  expect found.untrustworthy_rows == [] and found.incidents == []
}

test "an hour that a single charger reported is marked, whatever it sent" {
  var readings = long(missed: 10)
  readings[20][3] = each(0.0, 11.125, 30.0, 65535.0)

  found = pursuit.split(readings, noise)
  expect found.untrustworthy_columns == [3]
  expect found.untrustworthy_rows.all(row => row == 20) and found.incidents.all(it => it.row == 20)
}

test "a lone charger's dropout can't fill the others' hour with less than the floor" {
  var readings = long(missed: 10)
  readings[20][3] = 0.0

  found = pursuit.split(readings, noise, Options { floor: 0.0 })
  expect found.cleaned[0][3] == 0.0 and found.untrustworthy_columns == [3]
  expect found.untrustworthy_rows == [] and found.incidents == []
}

test "an hour that two chargers missed is filled with their load" {
  var readings = quarter(last: 8)
  for row in [0, 20] { readings[row][3] = none }

  found = pursuit.split(readings, noise)
  expect is_spotless(found) and (found.cleaned[0][3] - 8.375).abs() < 0.05
}

test "two chargers' readings are enough to fill in an hour that the others missed" {
  found = pursuit.split(long(missed: 8), noise)
  expect is_spotless(found) and (found.cleaned[0][3] - 8.375).abs() < 0.05
}

test "a meter that's far larger than the rest gets no hour marked, even one that it missed" {
  exact = fleet(40, 24, (r, c) => house_load(r, c) * if r == 7 { 1000.0 } else { 1.0 })
  var readings = each(exact, wobbled(exact))
  if each(false, true) { readings[7][3] = none }
  expect is_spotless(pursuit.split(readings, noise))
}

// Ten meters are idle but for their noise, and one of the others may be a factory.
test "an hour is marked if under two chargers report it, and just when some blend is hidden" (
  households: Households,
  chargers: Chargers,
  reporters: Reporters,
  exponent: Exponent,
  has_percent: Bool,
  seed: u32,
) {
  expect_hour_marked(households, chargers, reporters, exponent, has_percent, seed)
}

test "a factory that's fitted wrongly gets no other hour marked" {
  expect_hour_marked(
    2,
    chargers: 8,
    reporters: 0,
    exponent: 2,
    has_percent: false,
    seed: each(6, 200),
  )
}

test "if a wrongly fitted factory costs the chargers some hours, only those are marked too" {
  expect_hour_marked(2, chargers: 8, reporters: 2, exponent: 2, has_percent: false, seed: 17)
}

fn expect_hour_marked(
  households: Households,
  chargers: Chargers,
  reporters: Reporters,
  exponent: Exponent,
  has_percent: Bool,
  seed: u32,
) {
  var rng = random.new(seed)
  var truth = mix(household_shapes(24)[..households], meters: 40, spread: 4.0, edit rng)
  start = rng.below(17)
  add_chargers(edit truth[..chargers], short_peak(24, start, 8, is_flat: true), edit rng)
  truth[20] = truth[20].map(load => load * (10.0).powi(exponent))
  for edit row in truth[30..] { row.fill(0.0) }

  options = Options { noise_percent: if has_percent { 1.0 } else { 0.0 } }
  var readings = with_noise(truth, edit rng, percent: options.noise_percent)
  hour = start + rng.below(8)
  for edit row in readings[reporters..chargers] { row[hour] = none }
  readings[20][(hour + 12) % 24] = none

  found = pursuit.split(readings, noise, options)
  expect reporters >= 2 or found.untrustworthy_columns.has(hour)

  // Where the solver has wiped every charger's reading, the rule for common loads calls for a mark.
  expect found.untrustworthy_columns.all(column => {
    column == hour or found.errors[..chargers].all(row => row[column] != 0.0)
  })

  expect_marks_right(readings, noise, options, found)
}
