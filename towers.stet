// Finds a glitch that has become part of a shape, in a column that hardly any meter reported.
//
// The pattern can pass through as many of a column's readings as it has shapes, whatever they hold.
// A wild one then towers over the rest of its shape, and every meter that lacks the column seems to
// hide that shape.

import math
import ./cholesky
import ./drafts { Draft, are_under }
import ./gross
import ./idle
import ./rounds
import ./scaling { Row, Scaled, have_columns }
import ./vectors { have_size }

// A column towers if some blend of the shapes is this many times as long there as in all the
// well-reported columns together.
const steepness = 3.0

// Keeps the equations solvable if a shape has nothing in those columns.
const damping = 1e-14

// Which columns tower, and the rows as they'd be if no meter had reported those.
pub type Towers { are_towers: List<Bool>, pub readonly rest: Scaled }
  claim @are_towers.size == @rest.columns

// Returns none if no column towers.
pub fn find(draft: Draft, scaled: Scaled) -> Towers? {
  proved require draft.has_sides(scaled.rows.size, scaled.columns)
  claim if result is some(found) {
    found.rest.rows.size == scaled.rows.size and found.rest.columns == scaled.columns
  }

  are_towers = towering_columns(scaled.rows, scaled.columns, draft.pattern, draft.shapes)
  if not are_towers.has(true) { return none }
  Towers { rest: scaled.without_columns(are_towers), are_towers }
}

// Takes these columns out of the draft, and refits it to the rest.
pub fn Towers.leave_out(self, edit draft: Draft, witnesses: [Int]) {
  proved require draft.has_sides(@rest.rows.size, @rest.columns)
  proved require are_under(witnesses, @rest.rows.size)
  claim draft.has_sides(@rest.rows.size, @rest.columns)

  draft.pattern = draft.pattern.map(row => vectors.without(row, @are_towers))
  draft.shapes = vectors.orthonormalize(draft.shapes.map(it => vectors.without(it, @are_towers)))
  rounds.refit_until_settled(edit draft, @rest, witnesses)
}

// Tells for each column whether it towers, and rests on at most one reading more than the rank.
fn towering_columns(
  rows: [Row],
  columns: Size,
  pattern: [List<F64>],
  shapes: [List<F64>],
) -> List<Bool> {
  proved require have_columns(rows, columns) and have_size(shapes, columns)
  proved require pattern.size == rows.size and have_size(pattern, columns)
  claim result.size == columns

  // The readings of a meter with no load say nothing about a shape's height.
  var loaded_rows = 0.0, clean = List.filled(columns, 0.0)
  for i, row in rows {
    if not idle.shows_load(row, pattern[i]) { continue }
    loaded_rows += 1.0
    for j, expected in pattern[i] {
      if gross.grade(row, j, expected) is :clean { clean[j] += 1.0 }
    }
  }

  are_thin = clean.map(count => count <= F64(shapes.size + 1) and 2.0 * count < loaded_rows)
  if 2 * are_thin.count(is_thin => is_thin) >= columns { return List.filled(columns, false) }

  products = products_of(shapes.map(shape => vectors.without(shape, are_thin)))
  List.filled_by(columns, j => {
    if not are_thin[j] { return false }
    heights = shapes.map(shape => shape[j])
    var factor = copy products, blend = copy heights
    cholesky.solve(edit factor, edit blend)
    not (math.dot(heights, blend) <= steepness * steepness)
  })
}

fn products_of(shapes: [List<F64>]) -> List<List<F64>> {
  proved require shapes.is_empty() or have_size(shapes, shapes[0].size)
  claim result.size == shapes.size and have_size(result, shapes.size)

  List.filled_by(shapes.size, k => List.filled_by(shapes.size, other => {
    math.dot(shapes[k], shapes[other]) + if other == k { damping } else { 0.0 }
  }))
}
