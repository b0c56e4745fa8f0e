// Finds the pattern by principal component pursuit.
//
// The pursuit needs no first guess, but it's biased, so the work has five stages:
// 1. The pursuit itself finds the gross errors. If it finds many, and many readings are exactly 0,
//    it's tried without those too.
// 2. It runs again with those cells hidden. Runs of errors that overlap in several rows leak into
//    the first pattern as false shapes, and this leaves only the true ones.
// 3. Each column and then each row is refitted from all its readings, so a cell that was wrongly
//    hidden is cleared. That's repeated while it helps, since each is fitted to the other. A
//    column that a lone glitch has taken over is then left out.
// 4. The weakest shape is dropped, for as long as the others fit as well without it.
// 5. Errors of one shape that enough meters share are a load, and are put back in the pattern.

import ./drafts { Draft, are_under }
import ./factors { are_zeros, is_made_of }
import ./grades { Grade }
import ./gross
import ./idle
import ./iteration { pursue, weigh }
import ./levels { NoiseLevel, gross_sigmas }
import ./loads
import ./rounds { refit_rows, refit_until_settled }
import ./scaling { Scaled, must_keep_noise }
import ./spares { drop_spare_shapes }
import ./towers
import ./vectors { have_size }
import ./zeros

// The zeros stay out of the pursuit if that leaves no more than this share of the gross errors.
const fewer_errors = 2.0 / 3.0

// The noise level is never raised above this share of the pattern's peak.
const most_noise_per_peak = 1e-8

// Each attempt is a whole fit. If this many find no typical reading, the stated noise level stands.
const max_attempts = 10

// `noise` is the level that was used, which is the stated one unless the pattern's rounding needs a
// higher base.
pub data Fit { pattern: List<List<F64>>, shapes: List<List<F64>>, noise: NoiseLevel }

pub fn fit(readings: [[F64?]], columns: Size, stated: NoiseLevel) -> Fit {
  proved require stated.base >= 0.0 and every row in readings { row.size == columns }
  claim result.pattern.size == readings.size and have_size(result.pattern, columns)
  claim is_made_of(result.pattern, result.shapes) and have_size(result.shapes, columns)
  claim result.shapes.is_empty() or result.shapes.size < readings.size
  claim every r, row in readings {
    if scaling.is_silent(row) { are_zeros(result.pattern[r]) }
  }

  claim result.noise.base >= stated.base and identical(result.noise.share, stated.share)
  claim if must_keep_noise(readings, stated.base) { result.noise.base == stated.base }
  claim result.noise.base == stated.base or is_tiny_beside(result.noise.base, result.pattern)

  var ceiling = F64.infinity()
  for _ in 0..max_attempts {
    typical = scaling.typical_size(readings, stated.base, ceiling)
    found = fit_scaled(scaling.scale_rows(readings, columns, stated, typical))
    peak = vectors.largest_cell(found.pattern)
    proof peak_bounds_noise(found.pattern, peak, found.noise.base)
    if found.noise.base == stated.base or found.noise.base <= most_noise_per_peak * peak {
      return found
    }

    // Where most cells are zero, glitches can outnumber the other readings and pass for typical, as
    // they have here. So try again with the readings that are near the pattern's size, and those
    // that were too small for it to see.
    ceiling = max(2.0 * peak, typical / scaling.reach)
  }

  fit_scaled(scaling.scale_rows(readings, columns, stated, typical: 0.0))
}

fn fit_scaled(scaled: Scaled) -> Fit {
  claim result.pattern.size == scaled.rows.size and have_size(result.pattern, scaled.columns)
  claim is_made_of(result.pattern, result.shapes) and have_size(result.shapes, scaled.columns)
  claim result.shapes.is_empty() or result.shapes.size < scaled.rows.size
  claim identical(result.noise, scaled.noise)
  claim every r, row in scaled.rows {
    if row.observed() == 0 { are_zeros(result.pattern[r]) }
  }

  var draft = find_draft(scaled)

  // Idle and nearly dead rows make each shape seem rarer, until it's cheaper as errors. So where
  // they're the majority and the others have errors, see whether those rows' shapes fit better.
  busy = informative_rows(draft, scaled)
  if 2 * busy.size < scaled.rows.size
      and busy.any(i => scaled.rows[i].count_gross(draft.pattern[i]) > 0) {
    rival = draft_from(busy, scaled)
    if rival.total_misfit(scaled.rows) < draft.total_misfit(scaled.rows) { draft = rival }
  }

  // This comes last. Any sooner, it could patch a lost shape with several short ones, or a short
  // load could pass for a spare shape.
  if with_common_loads(draft, scaled) is some(fuller) { draft = fuller }

  draft.clear_overflowing_guesses(scaled)
  found = draft.into_factors(scaled)
  Fit { pattern: found.multiply(scaled.columns), shapes: found.shapes, noise: scaled.noise }
}

fn find_draft(scaled: Scaled) -> Draft {
  claim result.has_sides(scaled.rows.size, scaled.columns)
  claim result.shapes.is_empty() or result.shapes.size < scaled.rows.size

  (rows, columns) = (scaled.rows, scaled.columns)
  weights = weigh(rows, columns)

  grades = gross.screen(rows, columns, pursue(rows, columns, weights, :soft).pattern)
  if draft_without_zeros(scaled, grades) is some(found) { return found }

  var draft = pursue(gross.clean_cells(rows, columns, grades), columns, weights, :fading)
  refine(edit draft, scaled, draft.witnesses_by(grades))
  if draft.is_borne_out(rows, columns) { draft } else { Draft.zero(rows.size, columns) }
}

// Returns none unless zeros are why so many cells are graded as faults.
fn draft_without_zeros(scaled: Scaled, grades: [List<Grade>]) -> Draft? {
  proved require gross.has_sides(grades, scaled.rows.size, scaled.columns)
  claim if result is some(found) {
    found.has_sides(scaled.rows.size, scaled.columns) and found.shapes.size < scaled.rows.size
  }

  columns = scaled.columns
  rest = try zeros.without_blanks(scaled.rows, columns, grades)
  busy = gross.graded_cells(scaled.rows, columns, rest)
  rows = busy.map(row => zeros.enlarged(row))
  weights = weigh(rows, columns)

  // Exact rows get as much leeway as the noisiest, or a rough pattern would hide all their cells.
  leeway = gross_sigmas * zeros.most_enlarged_noise
  kept = gross.screen(rows, columns, pursue(rows, columns, weights, :soft).pattern, leeway)
  if zeros.count_errors(kept, columns) > fewer_errors * zeros.count_errors(rest, columns) {
    return none
  }

  var draft = pursue(gross.clean_cells(rows, columns, kept), columns, weights, :fading)
  for i, row in rows {
    vectors.scale(edit draft.pattern[i], row.scale / busy[i].scale)
  }

  refine(edit draft, scaled, draft.witnesses_by(kept))
  if draft.is_borne_out(busy, columns) { draft } else { none }
}

// Takes the pursuit's draft through the third and fourth stages.
fn refine(edit draft: Draft, scaled: Scaled, witnesses: [Int]) {
  proved require draft.has_sides(scaled.rows.size, scaled.columns)
  proved require are_under(witnesses, scaled.rows.size)
  claim draft.has_sides(scaled.rows.size, scaled.columns)

  refit_until_settled(edit draft, scaled, witnesses)
  if drop_towers(edit draft, scaled, witnesses) is some(rest) {
    drop_spare_shapes(edit draft, rest)
  } else {
    drop_spare_shapes(edit draft, scaled)
  }
}

// If lone glitches have taken over some columns, refits as if no meter had reported those, and
// returns the rows without them.
fn drop_towers(edit draft: Draft, scaled: Scaled, witnesses: [Int]) -> Scaled? {
  proved require draft.has_sides(scaled.rows.size, scaled.columns)
  proved require are_under(witnesses, scaled.rows.size)
  claim draft.has_sides(scaled.rows.size, scaled.columns)
  claim if result is some(rest) {
    rest.rows.size == scaled.rows.size and rest.columns == scaled.columns
  }

  are_towers = towers.find(scaled.rows, scaled.columns, draft.pattern, draft.shapes)
  if not are_towers.has(true) { return none }

  rest = scaled.without_columns(are_towers)
  draft.pattern = draft.pattern.map(row => vectors.without(row, are_towers))
  draft.shapes =
    vectors.orthonormalize(draft.shapes.map(shape => vectors.without(shape, are_towers)))
  refit_until_settled(edit draft, rest, witnesses)
  rest
}

// Returns none if the draft has lost no common load.
fn with_common_loads(draft: Draft, scaled: Scaled) -> Draft? {
  proved require draft.has_sides(scaled.rows.size, scaled.columns)
  claim if result is some(fuller) {
    fuller.has_sides(scaled.rows.size, scaled.columns) and fuller.shapes.size < scaled.rows.size
  }

  (rows, columns) = (scaled.rows, scaled.columns)
  (pattern, shapes) = try loads.restore(rows, columns, draft.pattern, draft.shapes)
  var fuller = Draft { pattern, shapes }
  witnesses = fuller.witnesses(scaled)
  refit_until_settled(edit fuller, scaled, witnesses, :polish)
  _ = drop_towers(edit fuller, scaled, witnesses)
  if fuller.is_borne_out(rows, columns) { fuller } else { none }
}

// Finds the shapes in the chosen rows alone, and fits every row to them.
fn draft_from(chosen: [Int], scaled: Scaled) -> Draft {
  proved require are_under(chosen, scaled.rows.size)
  claim result.has_sides(scaled.rows.size, scaled.columns)
  claim result.shapes.is_empty() or result.shapes.size < chosen.size

  found = find_draft(scaled.only(chosen))
  var draft = Draft { ..Draft.zero(scaled.rows.size, scaled.columns), shapes: found.shapes }

  for k, i in chosen { draft.pattern[i] = found.pattern[k] }
  refit_rows(edit draft, scaled)
  draft
}

fn informative_rows(draft: Draft, scaled: Scaled) -> List<Int> {
  proved require draft.pattern.size == scaled.rows.size
  claim are_under(result, scaled.rows.size)

  List
    .filled_by(scaled.rows.size, i => i)
    .filter(i => idle.is_informative(scaled.rows[i], draft.pattern[i]))
}

pub spec fn is_tiny_beside(noise: F64, pattern: [List<F64>]) -> Bool {
  any row in pattern {
    any cell in row { noise <= 1e-8 * cell.abs() }
  }
}

pub proof fn tiny_noise_gives_tiny_threshold(noise: F64, pattern: [List<F64>], sigmas: F64) {
  require sigmas.is_finite() and sigmas > 0.0
  claim if is_tiny_beside(noise, pattern) {
    any row in pattern {
      any cell in row { sigmas * noise <= sigmas * (1e-8 * cell.abs()) }
    }
  }
}

proof fn peak_bounds_noise(pattern: [List<F64>], peak: F64, noise: F64) {
  require peak == 0.0 or any row in pattern {
    any cell in row { cell.abs() == peak }
  }

  claim if 0.0 < noise <= 1e-8 * peak { is_tiny_beside(noise, pattern) }
}
