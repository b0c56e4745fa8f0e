// Says when faults are so common that they may be a load.
//
// The readings can't always tell the two apart, so this goes by one rule: a load is common if one
// meter in five has it, and at least eight do, in the same four adjacent columns.

import ./grades { Grade, Report, count_faults, have_columns }

pub const width = 4

pub fn is_common(count: Int, meters: Size) -> Bool { count >= 8 and 5 * i128(count) >= meters }

// Whether the four cells from `start` on are faults, but for one at most.
pub fn has_run(grades: [Grade], start: Size) -> Bool {
  proved require start + width <= grades.size

  count_faults(grades[start..start + width]) >= width - 1
}

// The same, where that one is no clean cell either.
pub fn has_whole_run(grades: [Grade], start: Size) -> Bool {
  proved require start + width <= grades.size

  has_run(grades, start) and not grades[start..start + width].has(:clean)
}

// Tells for each column whether a trusted meter may have lost a common load there.
pub fn may_hold_loads(reports: [Report], columns: Size) -> List<Bool> {
  proved require have_columns(reports, columns)
  claim result.size == columns

  meters = reports.count(report => report.counts())
  runs = List.filled_by(columns, start => {
    start + width <= columns and is_common_run(reports, meters, start)
  })

  List.filled_by(columns, c => {
    runs[max(c + 1 - width, 0)..=c].has(true) or is_common_edge(reports, meters, c)
  })
}

// Half of the runs that it takes have to be whole, and in meters that count. Otherwise a fault in
// three columns would do, or a batch of broken meters.
fn is_common_run(reports: [Report], meters: Size, start: Size) -> Bool {
  proved require every report in reports { start + width <= report.grades.size }

  is_common(reports.count(report => has_run(report.grades, start)), meters)
    and is_common(2 * reports.count(it => it.counts() and has_whole_run(it.grades, start)), meters)
    and reports.any(report => report.standing is :trusted and has_run(report.grades, start))
}

// Where loads overlap, the pattern can keep the hours that they share and leave the rest as faults,
// which may be a single column. A quarter of its cells may be wrong or missing.
fn is_common_edge(reports: [Report], meters: Size, column: Size) -> Bool {
  proved require every report in reports { column < report.grades.size }

  edges = reports.count(report => report.counts() and report.grades[column] is :edge)
  is_common(4 * edges / 3, meters)
    and is_common(reports.count(it => it.counts() and it.grades[column] is not :clean), meters)
    and reports.any(report => report.standing is :trusted and report.grades[column] is :edge)
}
