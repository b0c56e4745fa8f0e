// Refits a draft's columns and then its rows, from all their readings, so that a cell that was
// wrongly hidden is cleared. That's repeated while it helps, since each is fitted to the other.

import math
import ./drafts { Draft, are_under }
import ./refit { Effort, refit }
import ./scaling { Row, Scaled }
import ./vectors { have_size }

// In a column's refit, a row counts as at most this many times the size of an ordinary one. A row
// that was 1e38 times the rest would otherwise round them all away.
const heaviest_witness = 1000.0

// The refit is repeated while a round takes this share off the misfit. Most matrices need two
// rounds, and a small one can creep on for many.
const least_gain = 0.005
const max_rounds = 20

// The witness rows, and the size of each in units of `scale`.
data Panel { rows: [Int], sizes: List<F64>, scale: F64 } where sizes.size == rows.size

pub fn refit_until_settled(
  edit draft: Draft,
  scaled: Scaled,
  first_witnesses: [Int],
  effort: Effort = :search,
) {
  proved require draft.has_sides(scaled.rows.size, scaled.columns)
  proved require are_under(first_witnesses, scaled.rows.size)
  claim draft.has_sides(scaled.rows.size, scaled.columns)

  // The first round can make things worse on its way to better, so a second always follows.
  var witnesses = copy first_witnesses, last_misfit = F64.infinity()
  for _ in 0..max_rounds {
    refit_columns(edit draft, scaled, witnesses, effort)
    refit_rows(edit draft, scaled, effort)

    new_misfit = draft.total_misfit(scaled.rows)
    if not (new_misfit < (1.0 - least_gain) * last_misfit) { return }
    last_misfit = new_misfit
    witnesses = draft.witnesses(scaled)
  }
}

pub fn refit_rows(edit draft: Draft, scaled: Scaled, effort: Effort = :search) {
  proved require draft.has_sides(scaled.rows.size, scaled.columns)
  claim draft.has_sides(scaled.rows.size, scaled.columns)

  tallest = vectors.largest_cell(draft.pattern)
  for i, row in scaled.rows {
    draft.pattern[i] = refit(row, draft.pattern[i], draft.shapes, tallest, effort)
  }
}

// Refits each column to the witness rows' amounts of the shapes, which gives new shapes. The rows
// go back to their true proportions for this, so that one rule gives every cell's noise.
fn refit_columns(edit draft: Draft, scaled: Scaled, witnesses: [Int], effort: Effort) {
  proved require draft.has_sides(scaled.rows.size, scaled.columns)
  proved require are_under(witnesses, scaled.rows.size)
  claim draft.has_sides(scaled.rows.size, scaled.columns)

  scales = List.filled_by(witnesses.size, w => scaled.rows[witnesses[w]].scale)
  scale = scales.min() else return
  sizes = scales.map(own => min(own / scale, heaviest_witness))
  panel = Panel { rows: witnesses, sizes, scale }
  amounts =
    vectors.orthonormalize(draft.shapes.map(shape => panel.amounts_of(shape, draft.pattern)))

  peaks =
    List.filled_by(sizes.size, w => sizes[w] * vectors.largest_size(draft.pattern[witnesses[w]]))
  tallest = vectors.largest_size(peaks)

  var shapes = List.filled(amounts.size, List.filled(scaled.columns, 0.0))
  for j in 0..scaled.columns {
    invariant shapes.size == amounts.size and have_size(shapes, scaled.columns)

    column = panel.refit_column(j, scaled, amounts, tallest, effort, edit draft.pattern)
    for k, amount in amounts { shapes[k][j] = math.dot(column, amount) }
  }

  draft.shapes = vectors.orthonormalize(shapes)
}

// Returns how much of a shape each row has, at its size.
fn Panel.amounts_of(self, shape: [F64], pattern: [List<F64>]) -> List<F64> {
  proved require are_under(@rows, pattern.size) and have_size(pattern, shape.size)
  claim result.size == @rows.size

  List.filled_by(@rows.size, w => @sizes[w] * math.dot(pattern[@rows[w]], shape))
}

// Refits these rows' cells in column j of the pattern, and returns them at the rows' sizes.
fn Panel.refit_column(
  self,
  j: Size,
  scaled: Scaled,
  amounts: [List<F64>],
  tallest: F64,
  effort: Effort,
  edit pattern: [List<F64>],
) -> List<F64> {
  proved require j < scaled.columns
    and pattern.size == scaled.rows.size
    and have_size(pattern, scaled.columns)
  proved require are_under(@rows, pattern.size) and have_size(amounts, @rows.size)
  claim result.size == @rows.size and have_size(pattern, scaled.columns)

  readings = List.filled_by(@rows.size, w => @sizes[w] * scaled.rows[@rows[w]].readings[j])
  start = List.filled_by(@rows.size, w => @sizes[w] * pattern[@rows[w]][j])
  cells = Row { readings, noise: scaled.noise.divided_by(@scale), scale: @scale }
  column = refit(cells, start, amounts, tallest, effort)
  for w, i in @rows { pattern[i][j] = column[w] / @sizes[w] }
  column
}
