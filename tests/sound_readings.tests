// A sound reading is never a fault, so cleaning leaves it alone.

import pursuit { Incident }
import random
import ./curves { exactly, household_shapes, mix, noise, short_peak, with_noise }

type FewMeters = Int where 18 <= it <= 24
type ManyMeters = Int where 40 <= it <= 60
type PeakWidth = Int where 4 <= it <= 24
type HalfWidth = Int where 4 <= it <= 12
type Columns = Int where 24 <= it <= 96

fn expect_households_left_alone(meters: Size, columns: Size, spread: F64, seed: u32) {
  var rng = random.new(seed)
  readings = with_noise(mix(household_shapes(columns), meters, spread, edit rng), edit rng)
  found = pursuit.split(readings, noise)
  expect found.rank == 3
  expect found.incidents == [] and found.untrustworthy_rows == []
}

test "fifteen sound meters have no faults" {
  expect_households_left_alone(meters: 15, columns: 96, spread: 4.0, seed: each(0, 5, 6))
}

test "no small fleet of sound meters has a fault" (meters: FewMeters, columns: Columns, seed: u32) {
  expect_households_left_alone(meters, columns, spread: 4.0, seed)
}

test "a meter doesn't get a shape of its own, with its true peak as a fault" {
  (meters, columns, spread, seed) = each((19, 30, 4.0, 0), (40, 24, 100.0, 158))
  expect_households_left_alone(meters, columns, spread, u32(seed))
}

test "no sound fleet of very different sizes has a fault, or a spare shape" (
  meters: ManyMeters,
  columns: Columns,
  seed: u32,
) {
  expect_households_left_alone(meters, columns, spread: 100.0, seed)
}

fn expect_peaks_left_alone(width: Size, is_flat: Bool, standby: F64, seed: u32) {
  var rng = random.new(seed)
  peak = short_peak(48, start: rng.below(48 - width), width, is_flat)
  peaks = mix([peak], meters: 80, spread: 30.0, edit rng)
  readings = with_noise(peaks.map(row => row.map(load => load + standby)), edit rng)
  expect pursuit.split(readings, noise).incidents == []
}

test "the largest chargers' two hours of load aren't wiped out as faults" {
  expect_peaks_left_alone(width: 4, is_flat: true, standby: each(0.0, 0.3), seed: 1)
}

test "no peak that the whole fleet shares is a fault" (
  width: PeakWidth,
  is_flat: Bool,
  has_standby: Bool,
  seed: u32,
) {
  expect_peaks_left_alone(width, is_flat, standby: if has_standby { 0.3 } else { 0.0 }, seed)
}

test "a wild run isn't taken for a flat peak, even if it covers just that" {
  var rng = random.new(1)
  truth = mix([short_peak(48, start: 30, width: 4, is_flat: true)], 80, spread: 4.0, edit rng)
  var readings = exactly(truth)
  readings[7][30..34].fill(each(999.0, 65535.0))
  expect pursuit.split(readings, each(0.0, noise)).incidents
    == [Incident { row: 7, start: 30, end: 34 }]
}

// The peak's tails are tiny but not zero, which puts the peak far above the row's usual size.
fn expect_only_glitches_found(half_width: F64, seed: u32) {
  var rng = random.new(seed)
  peak = List.filled_by(48, c => (-(F64(c - 24) / half_width).powi(2)).exp())
  truth = mix([peak], meters: 60, spread: 4.0, edit rng)
  var readings = truth.map(row => row.map(load => if rng.chance(0.05) { none } else { some(load) }))
  glitches = List.filled_by(60, row => {
    column = rng.below(48)
    readings[row][column] = 100.0 * rng.normal()
    Incident { row, start: column, end: column + 1 }
  })

  expect pursuit.split(readings, noise: 0.0).incidents == glitches
}

test "exact data with gaps doesn't lose a whole row" {
  expect_only_glitches_found(half_width: 5.0, seed: each(3, 8, 21))
}

test "in exact data, the faults are the glitches and no more" (half_width: HalfWidth, seed: u32) {
  expect_only_glitches_found(F64(half_width), seed)
}
