// Decides which rows and columns can't be trusted.
//
// The rows come first, and each is judged by its own cells. The columns are then judged by the
// rows' reports, for three reasons: too few clean cells, a hidden shape (column_shapes.stet) and a
// common load (common.stet).

import math
import ./cells { has_shape_of }
import ./cholesky
import ./column_shapes
import ./common
import ./grades { Report, have_columns }
import ./levels { NoiseLevel }
import ./vectors { have_size }

// A blend of the shapes is hidden from a row if more than this share of its sum of squares is in
// the cells that aren't clean.
const hidden_share = 0.99

pub type Percent = Int where 0 <= it <= 100

pub data Standard { min_clean_percent: Percent, rank: Size }

// A pattern of some rank can be bent to fit that many cells whatever they hold, so it takes one
// more before their agreement shows anything.
fn Standard.is_met(self, clean: Size, total: Size) -> Bool {
  clean > @rank and 100 * clean >= @min_clean_percent * total
}

fn is_clean(cell: F64?, error: F64) -> Bool { cell is not none and error == 0.0 }

pub fn untrustworthy_rows(
  readings: [List<F64?>],
  errors: [List<F64>],
  are_stuck: [Bool],
  shapes: [List<F64>],
  standard: Standard,
) -> List<Size> {
  proved require has_shape_of(errors, readings) and are_stuck.size == readings.size
  proved require every row in readings { have_size(shapes, row.size) }
  claim every r: Size {
    result.has(r)
      == (r < readings.size
        and (are_stuck[r]
          or has_too_few(readings[r], errors[r], standard)
          or hides_a_shape(readings[r], errors[r], shapes)))
  }

  claim every r, row in readings {
    result.has(r) or any c, cell in row { cell is not none and errors[r][c] == 0.0 }
  }

  claim rises_under(result, readings.size)

  var found = List<Size>()
  for r, row in readings {
    if are_stuck[r]
        or not standard.is_met(count_clean(row, errors[r]), row.size)
        or hides_a_shape(row, errors[r], shapes) {
      found.push(r)
    }
  }

  found
}

// Whether some blend of the shapes is hidden from the row, which leaves its amount a guess. Trying
// each shape alone would miss most, since the solver's shapes are themselves blends of real loads.
pub fn hides_a_shape(row: [F64?], errors: [F64], shapes: [List<F64>]) -> Bool {
  proved require errors.size == row.size and have_size(shapes, row.size)
  claim if result {
    not shapes.is_empty() and clean_cells(row, errors) < row.size
  }

  if count_clean(row, errors) == row.size { return false }

  // With these weights, a blend's squares add up to less than 0 just when it's hidden. That sum is
  // x * products * x, where x holds the blend's amount of each shape.
  var products = List.filled(shapes.size, List.filled(shapes.size, 0.0))
  var weighted = List.filled(row.size, 0.0)
  for k, shape in shapes {
    for c, cell in row {
      weight = if is_clean(cell, errors[c]) { hidden_share } else { hidden_share - 1.0 }
      weighted[c] = weight * shape[c]
    }

    for other in 0..=k { products[k][other] = math.dot(weighted, shapes[other]) }
  }

  not cholesky.is_positive_definite(edit products)
}

fn count_clean(row: [F64?], errors: [F64]) -> Size {
  proved require errors.size == row.size
  claim result == clean_cells(row, errors)
  claim result == 0 or any c, cell in row { cell is not none and errors[c] == 0.0 }

  var count: Size = 0
  for c, cell in row {
    if is_clean(cell, errors[c]) { count += 1 }
  }

  count
}

// Tells for each column whether its faults may be a common load, or it hides a shape.
pub fn doubtful_columns(
  reports: [Report],
  pattern: [List<F64>],
  shapes: [List<F64>],
  noise: NoiseLevel,
  columns: Size,
) -> List<Bool> {
  proved require have_columns(reports, columns) and pattern.size == reports.size
  proved require have_size(pattern, columns) and have_size(shapes, columns)
  claim result.size == columns
  claim every start in 0..=columns - 4 {
    if common.loses_a_load(reports, start) {
      every c in start..start + 4 { result[c] }
    }
  }

  may_hold_loads = common.may_hold_loads(reports, columns)
  hide_shapes = column_shapes.hide_shapes(reports, pattern, shapes, noise, columns)
  List.filled_by(columns, c => may_hold_loads[c] or hide_shapes[c])
}

// Returns the columns that are in doubt, or have too few clean cells. For that only the trusted
// rows are counted, so that a batch of dead meters doesn't condemn every column.
pub fn untrustworthy_columns(
  readings: [List<F64?>],
  errors: [List<F64>],
  marked_rows: [Size],
  are_in_doubt: [Bool],
  standard: Standard,
) -> List<Size> {
  spec columns = are_in_doubt.size

  proved require has_shape_of(errors, readings) and rises_under(marked_rows, readings.size)
  proved require every row in readings { row.size == columns }
  claim every c in 0..columns {
    result.has(c)
      == (are_in_doubt[c] or column_has_too_few(readings, errors, marked_rows, c, standard))
  }

  claim every c in 0..columns {
    result.has(c) or any r, row in readings {
      not marked_rows.has(r) and row[c] is not none and errors[r][c] == 0.0
    }
  }

  claim rises_under(result, columns)

  is_marked = grades.mark_each(readings.size, marked_rows)
  var trusted_rows: Size = 0, clean_counts = List<Size>.filled(are_in_doubt.size, 0)
  for r, row in readings {
    invariant trusted_rows == count_trusted(marked_rows, r)
    invariant every c in 0..columns {
      clean_counts[c] == count_clean_in_column(readings, errors, marked_rows, c, r)
    }

    if is_marked[r] { continue }
    trusted_rows += 1
    add_clean(edit clean_counts, row, errors[r])
  }

  var found = List<Size>()
  for c, clean in clean_counts {
    if are_in_doubt[c] or not standard.is_met(clean, trusted_rows) { found.push(c) }
  }

  found
}

fn add_clean(edit counts: [Size], row: [F64?], errors: [F64]) {
  proved require counts.size == row.size and errors.size == row.size
  proved require every count in counts { count < Size.largest() }
  claim every c, cell in row {
    counts[c] == old counts[c] + Int(cell is not none and errors[c] == 0.0)
  }

  for c, cell in row {
    if is_clean(cell, errors[c]) { counts[c] += 1 }
  }
}

// How many of a row's cells are neither missing nor faulty.
pub spec fn clean_cells(row: [F64?], errors: [F64]) -> Int {
  range_list(0, row.size).count(c => row[c] is not none and errors.get(c) == some(0.0))
}

pub spec fn has_too_few(row: [F64?], errors: [F64], standard: Standard) -> Bool {
  clean = clean_cells(row, errors)
  clean <= standard.rank or clean * 100 < standard.min_clean_percent * row.size
}

pub spec fn column_has_too_few(
  readings: [List<F64?>],
  errors: [List<F64>],
  marked_rows: [Size],
  column: Int,
  standard: Standard,
) -> Bool {
  trusted = count_trusted(marked_rows, readings.size)
  clean = count_clean_in_column(readings, errors, marked_rows, column, readings.size)
  clean <= standard.rank or clean * 100 < standard.min_clean_percent * trusted
}

// How many of the first `rows` rows are trusted.
spec fn count_trusted(marked_rows: [Size], rows: Int) -> Int {
  range_list(0, rows).count(r => is_trusted(marked_rows, r))
}

// How many of those have a clean cell in the column.
spec fn count_clean_in_column(
  readings: [List<F64?>],
  errors: [List<F64>],
  marked_rows: [Size],
  column: Int,
  rows: Int,
) -> Int {
  range_list(0, rows).count(
    r => is_trusted(marked_rows, r)
      and readings.get(r)?.get(column) is some(some(_))
      and errors.get(r)?.get(column) == some(0.0)
  )
}

spec fn is_trusted(marked_rows: [Size], row: Int) -> Bool {
  every marked in marked_rows { marked != row }
}

// Whether each number is above the one before it, and all are under the limit.
pub spec fn rises_under(numbers: [Size], limit: Int) -> Bool {
  every i, number in numbers { number < limit and (i == 0 or numbers[i - 1] < number) }
}

// What's in the marked rows makes no difference to a column.
pub proof fn columns_ignore_marked_rows(
  readings: [List<F64?>],
  errors: [List<F64>],
  marked_rows: [Size],
  other_readings: [List<F64?>],
  other_errors: [List<F64>],
  other_marked_rows: [Size],
) {
  require has_shape_of(errors, readings) and has_shape_of(other_errors, other_readings)
  require other_readings.size == readings.size and every r, row in readings {
    marked_rows.has(r) == other_marked_rows.has(r)
      and (marked_rows.has(r)
        or (identical(other_readings[r], row) and identical(other_errors[r], errors[r])))
  }

  claim count_trusted(marked_rows, readings.size) == count_trusted(other_marked_rows, readings.size)
  claim every c: Int {
    count_clean_in_column(readings, errors, marked_rows, c, readings.size)
      == count_clean_in_column(other_readings, other_errors, other_marked_rows, c, readings.size)
  }
}
