// Measures how the sound readings scatter about the pattern.
//
// Finding the pattern takes a noise level, and measuring the level takes a pattern. So this starts
// from the gaps between neighboring readings, which are usually too large, and then finds each in
// turn until they agree. Coming down from above, noise never gets the chance to become a shape.

import ./averages { median_size }
import ./cells { has_shape_of }
import ./levels { NoiseLevel }
import ./leverage
import ./scatter { Sample }
import ./solver

// Each is as much work as a split. Most fleets need two to five.
const max_fits = 7

// The estimate has settled when no cell's level changes by more than this share.
const tolerance = 0.05

// A level has lost the pattern if its gaps are this many times too large. The next one is this
// share of the way back.
const worst_rebound = 4.0
const retreat = 0.1

// A gap with less of its cell's variance than this says more about the solver than about the noise.
const least_variance = 0.05

// Fewer readings than this between a meter's flat parts are likely to be glitches. So are all of
// them, if they're under this share of the readings that aren't 0.
const least_run = 3
const least_moving = 0.1

// Returns none if the pattern or the level overflows.
pub fn measure(readings: [List<F64?>], columns: Size) -> NoiseLevel? {
  proved require every row in readings { row.size == columns }
  claim if result is some(found) { found.is_in_range() }

  rows = readings.map(row => row[..])
  telling = telling_readings(readings)
  var level = try scatter.fit(telling.flat_map(row => gaps_from_neighbors(row)))
  load = median_size(telling.flat_map(row => row.filter_map(cell => cell.map(it => it.abs()))))

  // The last level at which a pattern was found, and whether a later one has lost it.
  var workable: NoiseLevel? = none, has_lost = false
  for _ in 0..max_fits {
    invariant level.is_in_range() and if workable is some(earlier) { earlier.is_in_range() }

    fit = solver.fit(rows, columns, level)
    if not fit.pattern.all(row => row.all(cell => cell.is_finite())) { return none }

    // Where there's no pattern at all, the zeros are the sound readings.
    sound = if fit.shapes.is_empty() { readings } else { telling[..] }
    left = leverage.variance_left(readings, columns, fit)
    samples = gaps_from_pattern(sound, fit.pattern, left)
    if samples.is_empty() { break }
    measured = try scatter.fit(samples)

    // A small or damaged fleet can lose some or all of its pattern at a low level, as the caller's
    // split would too. So go back toward the last level that kept it.
    if workable is some(earlier)
        and level.at(load) < earlier.at(load)
        and (fit.shapes.is_empty() or measured.at(load) > worst_rebound * level.at(load)) {
      level = try level.toward(earlier, retreat)
      has_lost = true
      continue
    }

    if scatter.are_near(measured, level, samples, tolerance) { return measured }
    if not fit.shapes.is_empty() { workable = level }
    level = measured
  }

  if has_lost { workable } else { level }
}

// Returns the readings that show the noise, with the others missing. A meter that's off or stuck
// for part of the day repeats one number, which would pass for no noise at all. But if nearly every
// load is like that, then that's how they scatter.
fn telling_readings(readings: [List<F64?>]) -> List<List<F64?>> {
  claim result.size == readings.size and every r, row in readings { result[r].size == row.size }

  moving = readings.map(row => without_flat_parts(row))
  if count_loads(moving) > least_moving * count_loads(readings) { moving } else { readings }
}

fn count_loads(readings: [List<F64?>]) -> F64 {
  readings.sum(row => F64(row.count(cell => cell is some(reading) and reading != 0.0)))
}

// Leaves out the zeros, and any number that fills a third of the row. Short runs between those go
// too, or an idle meter would have nothing but its glitches to show.
fn without_flat_parts(row: [F64?]) -> List<F64?> {
  claim result.size == row.size

  numbers = row.filter_map(cell => cell).sorted()
  flat = numbers.chunks_by(it => it).filter_map(same => {
    if 3 * same.size >= numbers.size { same.first() } else { none }
  })

  var kept = List<F64?>.filled(row.size, none), run = List<Size>()
  for c, cell in row {
    reading = cell else continue
    if reading == 0.0 or flat.has(reading) { run.clear() } else { run.push(c) }
    if run.size >= least_run {
      for column in run.last_items(least_run) { kept[column] = row[column] }
    }
  }

  kept
}

// Stands in for the gaps from the pattern, before there is one.
fn gaps_from_neighbors(row: [F64?]) -> List<Sample> {
  numbers = row.filter_map(cell => cell)
  List.filled_by(max(numbers.size - 2, 0), k => {
    (before, reading, after) = (numbers[k], numbers[k + 1], numbers[k + 2])
    Sample {
      load: reading.clamp(min(before, after), max(before, after)).abs(),
      // The mean of the two neighbors adds half as much variance again.
      gap: (reading - (0.5 * before + 0.5 * after)).abs() / (1.5).sqrt(),
    }
  })
}

// `left` is the share of each cell's variance that its gap still has.
fn gaps_from_pattern(
  readings: [List<F64?>],
  pattern: [List<F64>],
  left: [List<F64>],
) -> List<Sample> {
  proved require has_shape_of(pattern, readings) and has_shape_of(left, readings)

  var samples = List<Sample>()
  for r, row in readings {
    for c, cell in row {
      reading = cell else continue
      if not (left[r][c] > least_variance) { continue }

      // A reading of 0 misses by 100% of the pattern, even if that's only a trace of rounding.
      load = if reading == 0.0 { 0.0 } else { pattern[r][c].abs() }
      samples.push(Sample { load, gap: (reading - pattern[r][c]).abs() / left[r][c].sqrt() })
    }
  }

  samples
}
