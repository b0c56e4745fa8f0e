// Grades the scaled rows' cells against a pattern, with a gross error as a fault.

import ./grades { Grade }
import ./scaling { Row, have_columns }
import ./vectors { have_size }

pub spec fn has_sides(grades: [List<Grade>], rows: Int, columns: Int) -> Bool {
  grades.size == rows and every row in grades { row.size == columns }
}

pub inline fn grade(row: Row, j: Size, expected: F64, least_gap: F64 = 0.0) -> Grade {
  proved require j < row.readings.size

  if row.is_gross(j, expected, least_gap) { return :faulty }
  if row.readings[j].is_nan() { :missing } else { :clean }
}

// Grades every cell, leniently. A large row misses a rough pattern by more than the noise all
// along, yet it has the most to say about the shapes. So an error has to be gross by the ordinary
// rows' scale, and over `least_gap`.
pub fn grade_all(
  rows: [Row],
  columns: Size,
  pattern: [List<F64>],
  least_gap: F64 = 0.0,
) -> List<List<Grade>> {
  proved require have_columns(rows, columns)
  proved require pattern.size == rows.size and have_size(pattern, columns)
  claim has_sides(result, rows.size, columns)

  gap = max(vectors.largest_size(rows.map(row => row.gross_gap())), least_gap)
  List.filled_by(
    rows.size,
    i => List.filled_by(columns, j => grade(rows[i], j, pattern[i][j], gap)),
  )
}

// Returns the rows with only their clean cells, and the others missing.
pub fn clean_cells(rows: [Row], columns: Size, grades: [List<Grade>]) -> List<Row> {
  proved require have_columns(rows, columns) and has_sides(grades, rows.size, columns)
  claim result.size == rows.size and have_columns(result, columns)

  List.filled_by(rows.size, i => rows[i].without(grades[i].map(it => it is not :clean)))
}

// Returns the rows without the cells that are graded as missing.
pub fn graded_cells(rows: [Row], columns: Size, grades: [List<Grade>]) -> List<Row> {
  proved require have_columns(rows, columns) and has_sides(grades, rows.size, columns)
  claim result.size == rows.size and have_columns(result, columns)

  List.filled_by(rows.size, i => rows[i].without(grades[i].map(it => it is :missing)))
}
