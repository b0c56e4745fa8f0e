// If what a column says of some shape rests on one reading or none, its filled cells are guesses.

import pursuit
import ./curves { fleet, house_load, is_spotless, noise, quarter, wobbled }

// Every fourth house charges in columns 1 to 8, and these many of those missed column 3.
fn long(missed: Size) -> List<List<F64?>> {
  var readings = quarter(last: 8)
  for k in 0..missed { readings[4 * k][3] = none }
  readings
}

test "an hour that all the chargers missed is marked" {
  found = pursuit.split(each(long(missed: 10), wobbled(long(missed: 10))), noise)
  expect found.untrustworthy_columns == [3]
  expect found.untrustworthy_rows == [] and found.incidents == []
}

test "so is one that a single charger reported, whatever it sent" {
  var readings = long(missed: 10)
  readings[20][3] = each(0.0, 11.125, 30.0, 65535.0)

  found = pursuit.split(readings, noise)
  expect found.untrustworthy_columns == [3]
  expect found.untrustworthy_rows.all(row => row == 20) and found.incidents.all(it => it.row == 20)
}

test "an hour that two chargers missed is filled with their load" {
  var readings = quarter(last: 8)
  for row in [0, 20] { readings[row][3] = none }

  found = pursuit.split(readings, noise)
  expect is_spotless(found) and (found.cleaned[0][3] - 8.375).abs() < 0.05
}

test "two chargers' readings are enough" {
  found = pursuit.split(long(missed: 8), noise)
  expect is_spotless(found) and (found.cleaned[0][3] - 8.375).abs() < 0.05
}

test "a meter that's far larger than the rest gets no hour marked, even one that it missed" {
  exact = fleet(40, 24, (r, c) => house_load(r, c) * if r == 7 { 1000.0 } else { 1.0 })
  var readings = each(exact, wobbled(exact))
  if each(false, true) { readings[7][3] = none }
  expect is_spotless(pursuit.split(readings, noise))
}
