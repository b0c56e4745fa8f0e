// The pattern so far, which each stage of the solver improves.

import math
import ./factors { Factors }
import ./grades { Grade, count_clean, count_faults }
import ./gross
import ./refit { misfit }
import ./scaling { Row, Scaled, have_columns }
import ./vectors { have_size }

// The pattern is in scaled units. Its rows are sums of the shapes, which are perpendicular unit
// vectors.
pub data Draft { pattern: List<List<F64>>, shapes: List<List<F64>> }

pub spec fn Draft.has_sides(self, rows: Int, columns: Int) -> Bool {
  @pattern.size == rows and have_size(@pattern, columns) and have_size(@shapes, columns)
}

pub spec fn are_under(indexes: [Int], limit: Int) -> Bool {
  every i in indexes { 0 <= i < limit }
}

pub fn Draft.zero(rows: Size, columns: Size) -> Draft {
  Draft { pattern: List.filled(rows, List.filled(columns, 0.0)), shapes: [] }
}

// Returns the rows that kept more than half of their readings, and more than any shapes could fit.
// The others' patterns are guesses.
pub fn Draft.witnesses_by(self, grades: [List<Grade>]) -> List<Int> {
  claim result.size <= grades.size and are_under(result, grades.size)

  List.filled_by(grades.size, i => i).filter(i => {
    count_clean(grades[i]) > max(count_faults(grades[i]), @shapes.size)
  })
}

// The same, going by this pattern's own gross errors.
pub fn Draft.witnesses(self, scaled: Scaled) -> List<Int> {
  proved require @has_sides(scaled.rows.size, scaled.columns)
  claim are_under(result, scaled.rows.size)

  @witnesses_by(gross.grade_all(scaled.rows, scaled.columns, @pattern))
}

// A pattern can pass through as many cells as it has degrees of freedom, whatever they hold, and
// through a few more by luck. Unless it explains clearly more, it has only memorized them.
pub fn Draft.is_borne_out(self, rows: [Row], columns: Size) -> Bool {
  proved require have_columns(rows, columns) and @has_sides(rows.size, columns)
  claim if result { @shapes.size < rows.size }

  grades = gross.grade_all(rows, columns, @pattern)
  witnesses = @witnesses_by(grades)
  column_counts = List.filled_by(columns, j => witnesses.count(i => grades[i][j] is :clean))

  rank = @shapes.size
  freedom = i128(rank) * (witnesses.size + column_counts.count(count => count > 0) - rank)
  witnesses.size > rank and 4 * column_counts.sum(count => i128(count)) > 5 * freedom
}

pub fn Draft.total_misfit(self, rows: [Row]) -> F64 {
  proved require @pattern.size == rows.size
    and every i, row in rows { @pattern[i].size == row.readings.size }

  List.filled_by(rows.size, i => misfit(rows[i], @pattern[i])).sum()
}

// Where a row's noise is lost in its rounding, its pattern is only a guess. One that could overflow
// would fail the whole call, so it's left at zero.
pub fn Draft.clear_overflowing_guesses(edit self, scaled: Scaled) {
  proved require @has_sides(scaled.rows.size, scaled.columns)
  claim @has_sides(scaled.rows.size, scaled.columns) and @shapes.size == old @shapes.size

  for i, row in scaled.rows {
    if row.noise.base >= F64.epsilon() { continue }
    widest_gap = vectors.largest_size(row.readings) + vectors.largest_size(@pattern[i])
    if not (2.0 * widest_gap * row.scale).is_finite() { @pattern[i].fill(0.0) }
  }
}

// Keeps only the part of the pattern that the shapes account for. A row with no readings has none.
pub fn Draft.into_factors(take self, scaled: Scaled) -> Factors {
  proved require @has_sides(scaled.rows.size, scaled.columns)
  claim result.fit_together(scaled.columns) and result.scales.size == scaled.rows.size
  claim result.shapes.size == old @shapes.size
  claim every r, row in scaled.rows {
    if row.observed() == 0 {
      every amount in result.amounts[r] { amount == 0.0 }
    }
  }

  amounts = List.filled_by(@pattern.size, i => {
    if scaled.rows[i].observed() == 0 { return List.filled(@shapes.size, 0.0) }
    List.filled_by(@shapes.size, k => math.dot(@pattern[i], @shapes[k]))
  })

  Factors { shapes: @shapes, amounts, scales: scaled.rows.map(row => row.scale) }
}
