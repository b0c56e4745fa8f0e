// If a row's clean cells can't show one of the shapes, its amount of that shape is a guess.

import pursuit { Incident, Options }
import random
import ./curves { chargers, household_shapes, measure, mix, noise, short_peak }

test "a meter that missed just the charging hours isn't trusted" {
  var readings = chargers()
  readings[7][1..6].fill(none)

  found = pursuit.split(readings, noise, Options { min_clean_percent: each(75, 0) })
  expect found.untrustworthy_rows == [7] and found.incidents == []
}

test "nor is one whose charging hours are all faults" {
  var readings = chargers()
  readings[7][1..6].fill(65535.0)

  found = pursuit.split(readings, noise)
  expect found.untrustworthy_rows == [7]
  expect found.incidents == [Incident { row: 7, start: 1, end: 6 }]
}

test "one clean charging hour is enough to fill in the others" {
  var readings = chargers()
  readings[7][2..6].fill(none)

  found = pursuit.split(readings, noise)
  expect found.untrustworthy_rows == [] and (found.cleaned[7][3] - 11.3375).abs() < 0.01
}

test "a sound peak that's so tall that it's wiped as a fault leaves its row marked" {
  var rng = random.new(1)
  peak = short_peak(48, start: 30, width: 4, is_flat: true)
  var truth = mix([peak], meters: 80, spread: 1.0, edit rng)
  truth[7] = peak.map(height => 220.0 * height)

  found = pursuit.split(measure(truth, edit rng), noise)
  expect found.incidents == [Incident { row: 7, start: 30, end: 34 }]
  expect found.untrustworthy_rows == [7]
}
