// Keeps readings of exactly 0 from misleading the pursuit.
//
// They do that in two ways. An error's price goes by the matrix's size, so idle meters and idle
// hours make each shape seem rarer than it is, until it's cheaper as errors. And the typical
// reading leaves the zeros out, so most rows are smaller than it, and a few large ones decide all.

import ./averages { are_one_number, usual_size }
import ./common { is_common }
import ./levels { NoiseLevel }
import ./scaling { Row, have_columns }

// Zeros do no harm if they're no more than this share of the readings, and have done none if the
// crowded errors are no more than this share of the loads.
const few_zeros = 0.02
const few_errors = 0.02

// A column's errors are crowded if they're more than this share of its readings.
const crowded = 0.1

// Past this share, they're too many to be a load that was lost just for being short.
const widespread = 0.35

// An idle row or column has more than this many zeros for each stray reading.
const zeros_per_stray = 9.0

// With fewer rows than this whose loads vary, the fleet may be idle but for runs of glitches.
const least_varied_rows = 8

// A small row is enlarged to a size of 1, but by no more than this factor, nor past this noise.
const most_enlargement = 1000.0
pub const most_enlarged_noise = 0.02

// Returns the rows with the idle ones and the idle columns missing, if zeros may be why the pursuit
// found so many gross errors. Those are the readings that `sound_rows` lacks.
pub fn without_idle(rows: [Row], sound_rows: [Row], columns: Size) -> List<Row>? {
  proved require have_columns(rows, columns) and have_columns(sound_rows, columns)
  proved require sound_rows.size == rows.size
  claim if result is some(busy) { busy.size == rows.size and have_columns(busy, columns) }

  zeros = rows.sum(row => F64(row.readings.count(reading => reading == 0.0)))
  loads = rows.sum(row => F64(row.readings.count(reading => reading.abs() > 0.0)))
  if zeros <= few_zeros * (zeros + loads) { return none }

  idle_rows = rows.map(row => List.filled_by(columns, j => vote(row.readings, j)).sum() > 0.0)
  varied = List.filled_by(rows.size, i => not idle_rows[i] and not rows[i].has_one_load())
  if varied.count(is_varied => is_varied) < least_varied_rows { return none }

  var votes = List.filled(columns, 0.0)
  for i, row in rows {
    if idle_rows[i] { continue }
    for j in 0..columns { votes[j] += vote(row.readings, j) }
  }

  // A fault that many meters share would seem more common too. So an error is left out if it
  // repeats the other meters' number, or the meter's own last reading.
  are_shared = shared_errors(rows, sound_rows, columns)
  busy = List.filled_by(rows.size, i => {
    readings = List.filled_by(columns, j => {
      if idle_rows[i] or votes[j] > 0.0 { return F64.nan() }
      is_frozen = j > 0 and rows[i].readings[j] == rows[i].readings[j - 1]
      if are_shared[j] or is_frozen { sound_rows[i].readings[j] } else { rows[i].readings[j] }
    })

    Row { ..rows[i], readings }
  })

  if count_errors(busy, sound_rows, columns) > few_errors * loads { busy } else { none }
}

// Counts the readings that `sound_rows` lacks, in the columns where they're crowded. A lost shape
// crowds them, and scattered glitches don't. A short common load is left out too, since
// the search for those wins it back for less than a second pursuit.
pub fn count_errors(rows: [Row], sound_rows: [Row], columns: Size) -> F64 {
  proved require have_columns(rows, columns) and have_columns(sound_rows, columns)
  proved require sound_rows.size == rows.size

  are_short = List.filled_by(rows.size, i => has_few_errors(rows[i], sound_rows[i]))
  var total = 0.0
  for j in 0..columns {
    var observed: Size = 0, errors: Size = 0, in_short_runs: Size = 0
    for i, row in rows {
      if row.readings[j].is_nan() { continue }
      observed += 1
      if not sound_rows[i].readings[j].is_nan() { continue }
      errors += 1
      if are_short[i] { in_short_runs += 1 }
    }

    share = F64(errors) / F64(observed)
    is_short_load = share <= widespread and is_common(in_short_runs, observed)
    if share > crowded and not is_short_load { total += F64(errors) }
  }

  total
}

// Whether no more than a third of the row's cells are readings that `sound_row` lacks.
fn has_few_errors(row: Row, sound_row: Row) -> Bool {
  proved require sound_row.readings.size == row.readings.size

  var errors: Size = 0
  for j, reading in row.readings {
    if not reading.is_nan() and sound_row.readings[j].is_nan() { errors += 1 }
  }

  3 * errors <= row.readings.size
}

// A row or a column is idle if its cells' votes add up to more than 0. A stray reading has zeros on
// both sides, and any other may be part of a load.
fn vote(readings: [F64], j: Size) -> F64 {
  proved require j < readings.size

  if readings[j].is_nan() { return 0.0 }
  if readings[j] == 0.0 { return 1.0 }
  is_stray =
    (j == 0 or readings[j - 1] == 0.0) and (j + 1 == readings.size or readings[j + 1] == 0.0)
  if is_stray { -zeros_per_stray } else { -F64.infinity() }
}

// Tells for each column whether its gross errors are mostly the very same reading.
fn shared_errors(rows: [Row], sound_rows: [Row], columns: Size) -> List<Bool> {
  proved require have_columns(rows, columns) and have_columns(sound_rows, columns)
  proved require sound_rows.size == rows.size
  claim result.size == columns

  var errors = List.filled(columns, List<F64>())
  for i, row in rows {
    for j, reading in row.readings {
      if not reading.is_nan() and sound_rows[i].readings[j].is_nan() {
        errors[j].push(reading * row.scale)
      }
    }
  }

  errors.map(readings => are_one_number(readings))
}

// Returns the row on a scale that suits its own loads, if they're small.
pub fn enlarged(row: Row) -> Row {
  claim result.readings.size == row.readings.size

  loads = row.readings.filter(reading => reading.abs() > 0.0).map(reading => reading.abs())
  size = max(usual_size(loads) else 1.0, row.noise.base / most_enlarged_noise)
  factor = max(min(1.0 / size, most_enlargement), 1.0)
  Row {
    readings: row.readings.map(reading => factor * reading),
    noise: NoiseLevel { ..row.noise, base: factor * row.noise.base },
    scale: row.scale / factor,
  }
}
