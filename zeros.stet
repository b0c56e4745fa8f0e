// Keeps readings of exactly 0 from misleading the pursuit.
//
// They do that in two ways. An error's price goes by the matrix's size, so idle meters and idle
// hours make each shape seem rarer than it is, until it's cheaper as errors. And the typical
// reading leaves the zeros out, so most rows are smaller than it, and a few large ones decide all.

import ./averages { are_one_number, usual_size }
import ./common { Quorum }
import ./grades { Grade, count_faults }
import ./gross { has_sides }
import ./idle
import ./iteration { Screening }
import ./levels { NoiseLevel, gross_sigmas }
import ./scaling { Row, have_columns }

// Zeros do no harm if they're no more than this share of the readings, and have done none if the
// crowded errors are no more than this share of the loads.
const few_zeros = 0.02
const few_errors = 0.02

// A column's errors are crowded if they're more than this share of its readings.
const crowded = 0.1

// Past this share, they're too many to be a load that was lost just for being short.
const widespread = 0.35

// With fewer rows than this whose loads vary, the fleet may be idle but for runs of glitches.
const least_varied_rows = 8

// A small row is enlarged to a size of 1, but by no more than this factor, nor past this noise.
const most_enlargement = 1000.0
const most_enlarged_noise = 0.02

// The zeros stay out of the pursuit if that leaves no more than this share of the gross errors.
const fewer_errors = 2.0 / 3.0

// Screens the rows without their zeros. Returns none unless those are why so many cells were graded
// as faults.
pub fn screen_again(rows: [Row], columns: Size, grades: [List<Grade>]) -> Screening? {
  proved require have_columns(rows, columns) and has_sides(grades, rows.size, columns)
  claim if result is some(screening) { screening.has_sides(rows.size, columns) }

  zeros = rows.sum(row => F64(row.readings.count(reading => reading == 0.0)))
  loads = rows.sum(row => F64(row.readings.count(reading => reading.abs() > 0.0)))
  if zeros <= few_zeros * (zeros + loads) { return none }

  rest = try without_blanks(rows, columns, grades)
  errors = count_errors(rest, columns)
  if errors <= few_errors * loads { return none }

  // Exact rows get as much leeway as the noisiest, or a rough pattern would hide all their cells.
  larger = gross.graded_cells(rows, columns, rest).map(row => enlarged(row))
  screening = iteration.screen(larger, columns, least_gap: gross_sigmas * most_enlarged_noise)
  if count_errors(screening.grades, columns) > fewer_errors * errors { none } else { screening }
}

// Returns the grades with the blank rows and columns missing, or none if too few other rows are
// left to go by.
fn without_blanks(rows: [Row], columns: Size, grades: [List<Grade>]) -> List<List<Grade>>? {
  proved require have_columns(rows, columns) and has_sides(grades, rows.size, columns)
  claim if result is some(rest) { has_sides(rest, rows.size, columns) }

  kinds = rows.map(row => idle.kinds_of(row.readings))
  blank_rows = kinds.map(row => idle.is_blank(row))
  others = List.filled_by(rows.size, i => i).filter(i => not blank_rows[i])
  if others.count(i => idle.has_varied_loads(rows[i])) < least_varied_rows { return none }

  blank_columns = List.filled_by(columns, j => idle.is_blank(others.map(i => kinds[i][j])))

  // A fault that many meters share would seem more common too. So an error is left out if it
  // repeats the other meters' number, or the meter's own last reading.
  are_shared = shared_errors(rows, columns, grades)
  List.filled_by(rows.size, i => List.filled_by(columns, j => {
    if blank_rows[i] or blank_columns[j] { return Grade.missing }
    is_frozen = j > 0 and rows[i].readings[j] == rows[i].readings[j - 1]
    if grades[i][j] is :faulty and (are_shared[j] or is_frozen) { return Grade.missing }
    grades[i][j]
  }))
}

// Counts the gross errors in the columns where they're crowded. A lost shape crowds them, and
// scattered glitches don't. A short common load is left out too, since the search for those wins it
// back for less than a second pursuit.
fn count_errors(grades: [List<Grade>], columns: Size) -> F64 {
  proved require has_sides(grades, grades.size, columns)

  are_short = grades.map(row => 3 * count_faults(row) <= columns)
  var total = 0.0
  for j in 0..columns {
    var observed: Size = 0, errors: Size = 0, in_short_runs: Size = 0
    for i, row in grades {
      if row[j] is :missing { continue }
      observed += 1
      if row[j] is :clean { continue }
      errors += 1
      if are_short[i] { in_short_runs += 1 }
    }

    share = F64(errors) / F64(observed)
    is_short_load = share <= widespread and Quorum.of(observed).is_met_by(in_short_runs)
    if share > crowded and not is_short_load { total += F64(errors) }
  }

  total
}

// Tells for each column whether its gross errors are mostly the very same reading.
fn shared_errors(rows: [Row], columns: Size, grades: [List<Grade>]) -> List<Bool> {
  proved require have_columns(rows, columns) and has_sides(grades, rows.size, columns)
  claim result.size == columns

  var errors = List.filled(columns, List<F64>())
  for i, row in rows {
    for j, reading in row.readings {
      if grades[i][j] is :faulty { errors[j].push(reading * row.scale) }
    }
  }

  errors.map(readings => are_one_number(readings))
}

// Returns the row on a scale that suits its own loads, if they're small.
fn enlarged(row: Row) -> Row {
  claim result.readings.size == row.readings.size

  loads = row.readings.filter(reading => reading.abs() > 0.0).map(reading => reading.abs())
  size = max(usual_size(loads) else 1.0, row.noise.base / most_enlarged_noise)
  factor = max(min(1.0 / size, most_enlargement), 1.0)
  Row {
    readings: row.readings.map(reading => factor * reading),
    noise: NoiseLevel { ..row.noise, base: factor * row.noise.base },
    scale: row.scale / factor,
  }
}
