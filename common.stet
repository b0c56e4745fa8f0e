// Says when faults are so common that they may be a load.
//
// The readings can't always tell the two apart, so this goes by one rule: a load is common if one
// meter in five has it, and at least eight do, in the same four adjacent columns.

import ./grades { Grade, Report, count_faults, have_columns }

// A common load fills at least this many adjacent columns.
pub const run_length = 4

// How many meters a load needs, to be common in its fleet.
pub data Quorum { meters: Size }

// Some signs of a load only have to show in a part of its meters.
pub table Part   | quarters: Int {
  quarter        | 1
  half           | 2
  three_quarters | 3
  whole          | 4
}

pub fn Quorum.of(fleet: Size) -> Quorum { Quorum { meters: max(fleet.ceil_div(5), 8) } }

pub fn Quorum.is_met_by(self, count: Size, part: Part = :whole) -> Bool {
  4 * count >= part.quarters * @meters
}

// Whether a working meter is one of the fleet that sets the quorum. An idle one doesn't make a load
// any rarer, but one with enough faults may only seem idle because its load was wiped.
pub fn is_in_fleet(grades: [Grade], has_load: Bool) -> Bool {
  has_load or count_faults(grades) >= run_length - 1
}

// Whether the four cells from `start` on are faults, but for one at most.
pub fn has_run(grades: [Grade], start: Size) -> Bool {
  proved require start + run_length <= grades.size
  claim result == (faults_from(grades, start) >= 3)

  count_faults(grades[start..start + run_length]) >= run_length - 1
}

// The same, where that one is no clean cell either.
pub fn has_whole_run(grades: [Grade], start: Size) -> Bool {
  proved require start + run_length <= grades.size
  claim if faults_from(grades, start) == 4 { result }

  has_run(grades, start) and not grades[start..start + run_length].has(:clean)
}

// Tells for each column whether a trusted meter may have lost a common load there.
pub fn may_hold_loads(reports: [Report], columns: Size) -> List<Bool> {
  proved require have_columns(reports, columns)
  claim result.size == columns

  // If a common load has been wiped, but for one cell, and any of that would be billed, its columns
  // are all in doubt.
  claim every start in 0..=columns - 4 {
    if loses_a_load(reports, start) {
      every c in start..start + 4 { result[c] }
    }
  }

  fleet = reports.count(it => it.is_working() and is_in_fleet(it.grades, not it.reads_only_zero))
  quorum = Quorum.of(fleet)
  runs = List.filled_by(columns, start => {
    start + run_length <= columns and is_common_run(reports, quorum, start)
  })

  List.filled_by(columns, c => {
    runs[max(c + 1 - run_length, 0)..=c].has(true) or is_common_edge(reports, quorum, c)
  })
}

// Half of the runs that it takes have to be whole, and in working meters. Otherwise a fault in
// three columns would do, or a batch of broken meters.
fn is_common_run(reports: [Report], quorum: Quorum, start: Size) -> Bool {
  proved require every report in reports { start + run_length <= report.grades.size }
  claim if quorum.meters <= max(reports.size.ceil_div(5), 8) and loses_a_load(reports, start) {
    result
  }

  proof runs_cover_faults(reports, start)

  runs = reports.count(report => has_run(report.grades, start))
  if not quorum.is_met_by(runs) { return false }

  whole_runs = reports.count(it => it.is_working() and has_whole_run(it.grades, start))
  quorum.is_met_by(whole_runs, :half)
    and reports.any(report => report.standing is :trusted and has_run(report.grades, start))
}

// Where loads overlap, the pattern can keep the hours that they share and leave the rest as faults,
// which may be a single column. A quarter of its cells may be wrong or missing.
fn is_common_edge(reports: [Report], quorum: Quorum, column: Size) -> Bool {
  proved require every report in reports { column < report.grades.size }

  edges = reports.count(report => report.is_working() and report.grades[column] is :edge)
  quorum.is_met_by(edges, :three_quarters)
    and quorum.is_met_by(reports.count(it => it.is_working() and it.grades[column] is not :clean))
    and reports.any(report => report.standing is :trusted and report.grades[column] is :edge)
}

// Whether one meter in five, and at least eight, have faults in the four columns from `start` on,
// but for one cell, and one of those meters is trusted.
pub spec fn loses_a_load(reports: [Report], start: Int) -> Bool {
  lost = reports.count(report => faults_from(report.grades, start) >= 3)
  wholly_lost =
    reports.count(report => report.is_working() and faults_from(report.grades, start) == 4)
  lost >= 8
    and 5 * lost >= reports.size
    and wholly_lost >= lost - 1
    and reports.any(
      report => report.standing is :trusted and faults_from(report.grades, start) >= 3
    )
}

spec fn faults_from(grades: [Grade], start: Int) -> Int {
  fault_at(grades, start)
    + fault_at(grades, start + 1)
    + fault_at(grades, start + 2)
    + fault_at(grades, start + 3)
}

spec fn fault_at(grades: [Grade], column: Int) -> Int {
  Int(grades.get(column) is some(:faulty) | some(:edge))
}

proof fn runs_cover_faults(reports: [Report], start: Size) {
  require every report in reports { start + run_length <= report.grades.size }
  decreases reports.size
  claim reports.count(report => faults_from(report.grades, start) >= 3)
    == reports.count(report => has_run(report.grades, start))
  claim reports.count(report => report.is_working() and faults_from(report.grades, start) == 4)
    <= reports.count(it => it.is_working() and has_whole_run(it.grades, start))

  if not reports.is_empty() { runs_cover_faults(reports[..reports.size - 1], start) }
}
