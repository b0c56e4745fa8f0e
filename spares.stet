// Drops the shapes that a draft fits as well without.
//
// The pursuit can leave a hidden cell's wrong value behind as a shape. The refit then keeps it, as
// it fits the other cells' noise.

import math
import ./drafts { Draft, are_under }
import ./iteration { noise_margin }
import ./levels { gross_sigmas }
import ./rounds { refit_until_settled }
import ./scaling { Scaled }
import ./svd
import ./vectors

// A shape may be spare if one row or column has this much of its unit vector, or if it's no more
// than this share of the strongest. Finding out takes a refit, so the others aren't tried.
const lopsided = 0.5
const faint = 0.01

// Drops the weakest shape, for as long as the others fit as well without it.
pub fn drop_spare_shapes(edit draft: Draft, scaled: Scaled) {
  proved require draft.has_sides(scaled.rows.size, scaled.columns)
  claim draft.has_sides(scaled.rows.size, scaled.columns)

  // Any shape takes up to this much off the misfit, just by fitting noise.
  sides = F64(scaled.rows.size).sqrt() + F64(scaled.columns).sqrt()
  allowance = (noise_margin * sides / gross_sigmas).powi(2)

  for _ in 1..draft.shapes.size {
    witnesses = draft.witnesses(scaled)
    var simpler = without_doubtful_shape(draft, witnesses, scaled.columns) else return
    refit_until_settled(edit simpler, scaled, witnesses)
    if simpler.total_misfit(scaled.rows) > draft.total_misfit(scaled.rows) + allowance { return }
    draft = simpler
  }
}

// Returns the draft without the witnesses' weakest shape, if that may be spare.
fn without_doubtful_shape(draft: Draft, witnesses: [Int], columns: Size) -> Draft? {
  proved require draft.has_sides(draft.pattern.size, columns)
    and are_under(witnesses, draft.pattern.size)
  claim if result is some(simpler) { simpler.has_sides(draft.pattern.size, columns) }

  var parts = svd.decompose_along(witnesses.map(i => draft.pattern[i]), columns, draft.shapes)
  weakest = try parts.pop()
  strongest = try parts.first()
  share = max(vectors.largest_size(weakest.left), vectors.largest_size(weakest.right))
  if share < lopsided and weakest.value > faint * strongest.value { return none }

  var pattern = copy draft.pattern
  for edit row in pattern {
    vectors.add_scaled(edit row, -math.dot(row, weakest.right), weakest.right)
  }

  Draft { pattern, shapes: parts.map(part => part.right) }
}
