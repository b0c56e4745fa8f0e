// If a row's clean cells can't show one of the shapes, its amount of that shape is a guess.

import pursuit { Incident, Options, Percent }
import random
import ./curves { chargers, household_shapes, mix, noise, short_peak, with_noise }
import ./plain_trust { expect_marks_right }

type Households = Int where 0 <= it <= 3

test "a meter that missed just the charging hours isn't trusted" {
  var readings = chargers()
  readings[7][1..6].fill(none)

  found = pursuit.split(readings, noise, Options { min_clean_percent: each(75, 0) })
  expect found.untrustworthy_rows == [7] and found.incidents == []
}

test "a meter whose charging hours are all faults isn't trusted" {
  var readings = chargers()
  readings[7][1..6].fill(65535.0)

  found = pursuit.split(readings, noise)
  expect found.untrustworthy_rows == [7]
  expect found.incidents == [Incident { row: 7, start: 1, end: 6 }]
}

test "one clean charging hour is enough to fill in the others" {
  var readings = chargers()
  readings[7][2..6].fill(none)

  found = pursuit.split(readings, noise)
  expect found.untrustworthy_rows == [] and (found.cleaned[7][3] - 11.3375).abs() < 0.01
}

test "a sound peak that's so tall that it's wiped as a fault leaves its row marked" {
  var rng = random.new(1)
  peak = short_peak(48, start: 30, width: 4, is_flat: true)
  var truth = mix([peak], meters: 80, spread: 1.0, edit rng)
  truth[7] = peak.map(height => 220.0 * height)

  found = pursuit.split(with_noise(truth, edit rng), noise)
  expect found.incidents == [Incident { row: 7, start: 30, end: 34 }]
  expect found.untrustworthy_rows == [7]
}

test "the line is at 99%, to within a millionth" {
  (share, marked) = each((0.989998, 0), (0.990002, 1))
  shape = List.filled_by(24, c => {
    (if c < 4 { share / 4.0 } else { (1.0 - share) * F64(1 + c % 2) / 30.0 }).sqrt()
  })

  var readings = List.filled_by(40, r => shape.map(height => some(F64(r + 20) * height)))
  readings[7][..4].fill(none)
  expect pursuit.split(readings, noise: 0.0).untrustworthy_rows == List.filled(marked, 7)
}

// Each meter has some of the households' shapes, and up to two short peaks whose tails put their
// share on either side of the line. A third of the meters have a gap or a wild run near a peak.
test "a row is marked just when some blend of the shapes is hidden, or too few cells are clean" (
  households: Households,
  min_clean_percent: Percent,
  seed: u32,
) {
  var rng = random.new(seed), shapes = copy household_shapes(24)[..households]
  peaks = List.filled_by(1 + rng.below(2), _ => (1 + rng.below(17), 4 + rng.below(2)))
  for (start, width) in peaks {
    tail = 0.1 * rng.float()
    shapes.push(short_peak(24, start, width, is_flat: rng.chance(0.5)).map(it => 4.0 * (it + tail)))
  }

  var readings = with_noise(mix(shapes, meters: 36, spread: 4.0, edit rng), edit rng)
  for edit row in readings[..12] {
    (start, width) = peaks[rng.below(peaks.size)]
    for edit cell in row[start - 1 + rng.below(3)..start + width + rng.below(2)] {
      cell = if rng.chance(0.8) { none } else { some(65535.0) }
    }
  }

  options = Options { min_clean_percent }
  expect_marks_right(readings, noise, options, pursuit.split(readings, noise, options))
}
