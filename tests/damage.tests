// Makes up fleets whose truth is known, and damages them.

import pursuit { Split }
import random
import ./curves { half_hourly_shapes }

pub const columns = 48

pub data Fleet {
  truth: List<List<F64>>,
  readings: List<List<F64?>>,
  noise: F64,
  glitches: Set<(Int, Int)>,
  rng: random.Rng,
}

// `spread` is the standard deviation of the logarithm of a meter's size. One cell in 20 is missing.
pub fn Fleet.new(meters: Size, noise: F64, seed: Int, spread: F64 = 0.4) -> Fleet {
  var rng = random.new(seed), truth = List<List<F64>>(), readings = List<List<F64?>>()
  shapes = half_hourly_shapes()
  for _ in 0..meters {
    size = 2.0 * (spread * rng.normal()).exp()
    amounts = List.filled_by(3, _ => size * rng.float())
    loads = List.filled_by(columns, c => [0, 1, 2].sum(k => amounts[k] * shapes[k][c]))
    readings.push(loads.map(load => if rng.chance(0.05) {
      none
    } else {
      some(load + noise * rng.normal())
    }))

    truth.push(loads)
  }

  Fleet { truth, readings, noise, glitches: Set(), rng }
}

// Adds a run to every second row, of between `size` and ten times that in either direction.
pub fn Fleet.add_glitches(edit self, length: Size, size: F64) {
  for r in 0..@readings.size by 2 {
    start = @rng.below(columns - length + 1)
    error = size * (1.0 + 9.0 * @rng.float()) * (if @rng.chance(0.7) { 1.0 } else { -1.0 })
    for c in start..start + length {
      reading = @readings[r][c] else continue
      @readings[r][c] = reading + error
      _ = @glitches.add((r, c))
    }
  }
}

// In the rows from `first_row` on, the faults must be the glitches, and the pattern must be nearer
// to the truth than any fault could be. Nine in ten of those rows must be trusted.
pub fn Fleet.expect_recovered(self, found: Split, first_row: Size = 0) {
  for r in first_row..@truth.size {
    for c, load in @truth[r] {
      expect (found.errors[r][c] != 0.0) == @glitches.has((r, c))
      expect (found.pattern[r][c] - load).abs() < max(5.0 * @noise, 1e-7)
    }
  }

  expect found.untrustworthy_rows.count(r => r >= first_row) <= @truth.size / 10
}
