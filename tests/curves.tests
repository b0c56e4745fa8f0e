// Makes up sound load curves for the other tests.

import math { pi }
import pursuit { Split }
import random { Rng }

pub const noise = 0.02

// A morning, a midday and an evening peak, each above a base load.
pub fn household_shapes(columns: Size) -> List<List<F64>> {
  three_peaks(columns, (k, c) => 9.6 * (F64(c) / F64(columns) - F64(k + 1) / 4.0))
}

// These differ from `household_shapes(48)` only in rounding, but seeds are pinned to each.
pub fn half_hourly_shapes() -> List<List<F64>> {
  three_peaks(48, (k, c) => F64(c - 12 * (k + 1)) / 5.0)
}

fn three_peaks(columns: Size, distance: fn(Int, Int) -> F64) -> List<List<F64>> {
  List.filled_by(3, k => List.filled_by(columns, c => 0.2 + (-distance(k, c).powi(2)).exp()))
}

// A load that's off for most of the day. It's flat like a charger's, or round like a solar panel's.
pub fn short_peak(columns: Size, start: Size, width: Size, is_flat: Bool) -> List<F64> {
  List.filled_by(columns, c => {
    if not (start <= c < start + width) { return 0.0 }
    if is_flat { 1.0 } else { (pi * F64(c - start + 1) / F64(width + 1)).sin() }
  })
}

// Gives each meter its own mix of the shapes, and a size of up to `spread` times the smallest.
pub fn mix(shapes: [List<F64>], meters: Size, spread: F64, edit rng: Rng) -> List<List<F64>> {
  List.filled_by(meters, _ => {
    size = spread.pow(rng.float())
    var loads = List.filled(shapes[0].size, 0.0)
    for shape in shapes {
      amount = size * (0.2 + 2.0 * rng.float())
      for c, height in shape { loads[c] += amount * height }
    }

    loads
  })
}

// Gives each of the meters its own amount of the peak.
pub fn add_chargers(edit meters: [List<F64>], peak: [F64], edit rng: Rng) {
  for edit row in meters {
    amount = 3.0 + 6.0 * rng.float()
    for c, height in peak { row[c] += amount * height }
  }
}

// Adds noise whose level is `level`, plus a percent of the load. It's uniform, so that no reading
// is a fault by chance.
pub fn with_noise(
  truth: [List<F64>],
  edit rng: Rng,
  level: F64 = noise,
  percent: F64 = 0.0,
) -> List<List<F64?>> {
  truth.map(row => row.map(load => {
    some(load + (level + percent / 100.0 * load.abs()) * (12.0).sqrt() * (rng.float() - 0.5))
  }))
}

pub fn exactly(truth: [List<F64>]) -> List<List<F64?>> {
  truth.map(row => row.map(load => some(load)))
}

// Exact readings of the load in each row and column.
pub fn fleet(rows: Size, columns: Size, load: fn(Int, Int) -> F64) -> List<List<F64?>> {
  List.filled_by(rows, r => List.filled_by(columns, c => some(load(r, c))))
}

// Forty meters that follow one rising shape exactly, for 24 hours.
pub fn houses() -> List<List<F64?>> { fleet(40, 24, house_load) }

pub fn house_load(row: Int, column: Int) -> F64 {
  (1.0 + F64(row) / 10.0) * (1.0 + F64(column) / 8.0)
}

// The same houses, each of which charges a car in columns 1 to 5.
pub fn chargers() -> List<List<F64?>> {
  fleet(40, 24, (r, c) => house_load(r, c) + if 1 <= c <= 5 { F64(3 + 2 * (r % 4)) } else { 0.0 })
}

// Two hundred meters from flats to factories, with normal noise of 0.01 plus a percent of the load.
// Every fifth has one fault.
pub fn mixed(percent: F64, seed: Int) -> List<List<F64?>> {
  var rng = random.new(seed)
  var readings = List.filled_by(200, r => List.filled_by(48, c => {
    load = mixed_load(r, c)
    some(load + (0.01 + percent / 100.0 * load) * rng.normal())
  }))

  for (r, c) in mixed_faults() { readings[r][c] = 3.0 * mixed_load(r, c) }
  readings
}

pub fn mixed_load(row: Int, column: Int) -> F64 {
  (c, swing) = (F64(column), F64(row % 4))
  0.1 * (1.04).powi(row) * (1.0 + c / 16.0 + swing * (1.0 + (c / 4.0).sin()))
}

pub fn mixed_faults() -> List<(Size, Size)> { List.filled_by(40, k => (5 * k, 5 * k % 48)) }

// Whether there's no incident, no marked row and no marked column.
pub fn is_spotless(found: Split) -> Bool {
  found.incidents == [] and found.untrustworthy_rows == [] and found.untrustworthy_columns == []
}

// The same houses, every fourth of which charges a car in columns 1 to `last`.
pub fn quarter(last: Int = 5) -> List<List<F64?>> {
  fleet(40, 24, (r, c) => house_load(r, c) + if r % 4 == 0 and 1 <= c <= last { 7.0 } else { 0.0 })
}

// Adds a stand-in for noise, which is never over one level.
pub fn wobbled(readings: [List<F64?>]) -> List<List<F64?>> {
  List.filled_by(readings.size, r => List.filled_by(readings[r].size, c => {
    readings[r][c].map(load => load + noise * F64(24 * r + c).powi(2).sin())
  }))
}

// Meters with a morning and an evening bump, in three shapes, and then the idle ones.
pub fn bumps(busy: Size, idle: Size = 0) -> List<List<F64?>> {
  fleet(busy + idle, 24, (r, c) => {
    if r >= busy { return 0.0 }
    (1.0 + F64(r) / 10.0) * (1.0 + F64(1 + r % 3) * bump(c - 7) + F64(r % 5) * bump(c - 19))
  })
}

fn bump(distance: Int) -> F64 { (-F64(distance).powi(2) / 4.0).exp() }

// Each of the houses charges a car in one of four shifts.
pub fn shifts(rows: Size = 40) -> List<List<F64?>> {
  fleet(rows, 24, (r, c) => house_load(r % 40, c) + if c / 4 == r % 4 { 7.0 } else { 0.0 })
}

pub fn zeros(count: Size) -> List<F64?> { List.filled(count, some(0.0)) }
