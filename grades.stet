// Sums up what became of each meter's cells, for the rules that look across the meters.

import ./scaling { is_silent }

// A fault is an edge if the pattern within this many columns rises or falls by at least half of it,
// as it would if only part of a load had been kept.
const edge_reach = 3

pub type Grade = clean | missing | faulty | edge

// A marked meter is still working if most of its cells are clean. Otherwise it's broken.
pub type Standing = trusted | marked | broken

// `reads_only_zero` goes by the clean readings.
pub data Report { grades: List<Grade>, standing: Standing, reads_only_zero: Bool }

pub fn Report.is_working(self) -> Bool { @standing is not :broken }

pub spec fn have_columns(reports: [Report], columns: Int) -> Bool {
  every report in reports { report.grades.size == columns }
}

pub fn count_faults(grades: [Grade]) -> Size { grades.count(grade => grade is :faulty | :edge) }

pub fn count_clean(grades: [Grade]) -> Size { grades.count(grade => grade is :clean) }

pub fn is_mostly_clean(grades: [Grade]) -> Bool { 2 * count_clean(grades) > grades.size }

pub fn reports(
  readings: [[F64?]],
  pattern: [List<F64>],
  errors: [List<F64>],
  marked_rows: [Size],
) -> List<Report> {
  proved require pattern.size == readings.size and errors.size == readings.size
  proved require every r, row in readings {
    pattern[r].size == row.size and errors[r].size == row.size
  }

  proved require every r in marked_rows { r < readings.size }
  claim result.size == readings.size and every r, row in readings {
    identical(result[r], report(row, pattern[r], errors[r], marked_rows.has(r)))
  }

  is_marked = mark_each(readings.size, marked_rows)
  List.filled_by(readings.size, r => report(readings[r], pattern[r], errors[r], is_marked[r]))
}

// Tells for each row whether it's one of the marked ones.
pub fn mark_each(rows: Size, marked_rows: [Size]) -> List<Bool> {
  proved require every r in marked_rows { r < rows }
  claim result.size == rows and every r in 0..rows { result[r] == marked_rows.has(r) }

  var is_marked = List.filled(rows, false)
  for marked in marked_rows { is_marked[marked] = true }

  is_marked
}

pub fn report(row: [F64?], pattern: [F64], errors: [F64], is_marked: Bool) -> Report {
  proved require pattern.size == row.size and errors.size == row.size
  claim result.grades.size == row.size and (result.standing is :trusted) == not is_marked
  claim if is_silent(row) and is_marked { result.standing is :broken }
  claim every c, grade in result.grades {
    (grade is :missing) == (row[c] is none)
      and (grade is :clean) == (row[c] is not none and errors[c] == 0.0)
  }

  grades = List.filled_by(row.size, c => {
    if row[c] is none { return Grade.missing }
    if errors[c] == 0.0 { return Grade.clean }
    if errors[c].abs() <= 2.0 * rise_near(pattern, c) { Grade.edge } else { Grade.faulty }
  })

  standing: Standing = if not is_marked {
    :trusted
  } else if is_mostly_clean(grades) {
    :marked
  } else {
    :broken
  }

  has_load = List.filled_by(row.size, c => grades[c] is :clean and row[c] != 0.0).has(true)
  Report { grades, standing, reads_only_zero: not has_load }
}

fn rise_near(pattern: [F64], column: Size) -> F64 {
  proved require column < pattern.size

  var lowest = pattern[column], highest = pattern[column]
  for load in pattern[max(column - edge_reach, 0)..min(column + edge_reach + 1, pattern.size)] {
    (lowest, highest) = (min(lowest, load), max(highest, load))
  }

  highest - lowest
}

// The errors of a row with no readings make no difference to the reports.
pub proof fn reports_ignore_silent_rows(
  readings: [[F64?]],
  pattern: [List<F64>],
  errors: [List<F64>],
  marked_rows: [Size],
  other_errors: [List<F64>],
  other_marked_rows: [Size],
) {
  require pattern.size == readings.size
    and errors.size == readings.size
    and other_errors.size == readings.size
  require every r in marked_rows { r < readings.size }
  require every r in other_marked_rows { r < readings.size }
  require every r, row in readings {
    pattern[r].size == row.size
      and errors[r].size == row.size
      and other_errors[r].size == row.size
      and marked_rows.has(r) == other_marked_rows.has(r)
      and (is_silent(row) or identical(errors[r], other_errors[r]))
  }

  claim identical(
    reports(readings, pattern, errors, marked_rows),
    reports(readings, pattern, other_errors, other_marked_rows),
  )
}
