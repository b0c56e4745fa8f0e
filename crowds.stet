// Keeps a crowd of idle or nearly dead meters from costing the others a shape.
//
// An error's price goes by the matrix's size, so such rows make each shape seem rarer than it is,
// until it's cheaper as errors. Unlike those in zeros.stet, they needn't read exactly 0.

import ./drafts { Draft, are_under }
import ./idle
import ./rounds
import ./scaling { Scaled }

// Returns the informative rows, if they're a minority and have gross errors.
pub fn outnumbered_rows(draft: Draft, scaled: Scaled) -> List<Int>? {
  proved require draft.has_sides(scaled.rows.size, scaled.columns)
  claim if result is some(chosen) {
    are_under(chosen, scaled.rows.size) and chosen.size < scaled.rows.size
  }

  rows = scaled.rows
  chosen =
    List.filled_by(rows.size, i => i).filter(i => idle.is_informative(rows[i], draft.pattern[i]))
  if 2 * chosen.size >= rows.size { return none }
  if chosen.any(i => rows[i].count_gross(draft.pattern[i]) > 0) { chosen } else { none }
}

// Fits every row to the shapes that were found in the chosen ones.
pub fn extend_to_all(take found: Draft, chosen: [Int], scaled: Scaled) -> Draft {
  proved require are_under(chosen, scaled.rows.size)
  proved require found.has_sides(chosen.size, scaled.columns)
  claim result.has_sides(scaled.rows.size, scaled.columns)
  claim result.shapes.size == (old found).shapes.size

  var draft = Draft { ..Draft.zero(scaled.rows.size, scaled.columns), shapes: found.shapes }
  for k, i in chosen { draft.pattern[i] = found.pattern[k] }
  rounds.refit_rows(edit draft, scaled)
  draft
}
