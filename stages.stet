// The stages that find the pattern, in order.
//
// Principal component pursuit needs no first guess, but it's biased: it flattens peaks, and takes a
// shape for errors if that's cheaper. So it's only the first stage, and the others correct it. Four
// of them are rescues, which most fleets don't need.

import ./crowds
import ./drafts { Draft }
import ./gross
import ./iteration { Screening }
import ./loads
import ./rounds
import ./scaling { Scaled }
import ./spares
import ./towers
import ./zeros

// Stages 1 to 7. They stand apart only because stage 8 runs them again, on fewer rows.
fn find_shapes(scaled: Scaled) -> Draft {
  claim result.has_sides(scaled.rows.size, scaled.columns)
  claim result.shapes.is_empty() or result.shapes.size < scaled.rows.size

  (rows, columns) = (scaled.rows, scaled.columns)

  // 1. The pursuit finds the gross errors.
  var screenings: List<Screening> = [iteration.screen(rows, columns)]

  // 2. A rescue: if exact zeros are why it found many, it looks again without those. That screening
  //    is tried first, and the plain one only if stage 7 rejects the result.
  if zeros.screen_again(rows, columns, screenings[0].grades) is some(better) {
    screenings.insert(0, better)
  }

  for screening in screenings {
    // 3. The pursuit runs again with the errors hidden. Runs of errors that overlap in several rows
    //    leak into the first pattern as false shapes, and this leaves only the true ones.
    var draft = screening.pursue_sound_cells(scaled)

    // 4. Each column and each row is refitted from all its readings.
    witnesses = draft.witnesses_by(screening.grades)
    rounds.refit_until_settled(edit draft, scaled, witnesses)

    // 5. A rescue: a column that a lone glitch has taken over is left out.
    // 6. Spare shapes are dropped, going by the columns that are left.
    if towers.find(draft, scaled) is some(found) {
      found.leave_out(edit draft, witnesses)
      spares.drop_spare_shapes(edit draft, found.rest)
    } else {
      spares.drop_spare_shapes(edit draft, scaled)
    }

    // 7. The draft stands only if the readings that were screened bear it out.
    if draft.is_borne_out(gross.graded_cells(rows, columns, screening.grades), columns) {
      return draft
    }
  }

  Draft.zero(rows.size, columns)
}

// All nine stages.
pub fn find_pattern(scaled: Scaled) -> Draft {
  claim result.has_sides(scaled.rows.size, scaled.columns)
  claim result.shapes.is_empty() or result.shapes.size < scaled.rows.size

  var draft = find_shapes(scaled)

  // 8. A rescue: if a crowd of idle or nearly dead meters may have cost the others a shape, the
  //    shapes are found again in those others alone. The draft that fits better is kept.
  if crowds.outnumbered_rows(draft, scaled) is some(chosen) {
    rival = crowds.extend_to_all(find_shapes(scaled.only(chosen)), chosen, scaled)
    if rival.total_misfit(scaled.rows) < draft.total_misfit(scaled.rows) { draft = rival }
  }

  // 9. A rescue: errors of one shape that enough meters share are a load, and are put back. Stages
  //    4, 5 and 7 are then repeated, but not 6, since a short load could pass for a spare shape.
  //    This comes last, or it could patch a shape that stage 8 would find with several short ones.
  var fuller = loads.restore(draft, scaled) else return draft
  witnesses = fuller.witnesses(scaled)
  rounds.refit_until_settled(edit fuller, scaled, witnesses, :polish)
  if towers.find(fuller, scaled) is some(found) { found.leave_out(edit fuller, witnesses) }
  if fuller.is_borne_out(scaled.rows, scaled.columns) { fuller } else { draft }
}
