// Finds the pattern by principal component pursuit.
//
// The pursuit needs no first guess, but it's biased, so the work has five stages:
// 1. The pursuit itself finds the gross errors. If it finds many, and many readings are exactly 0,
//    it's tried without those too.
// 2. It runs again with those cells hidden. Runs of errors that overlap in several rows leak into
//    the first pattern as false shapes, and this leaves only the true ones.
// 3. Each column and then each row is refitted from all its readings, so a cell that was wrongly
//    hidden is cleared. That's repeated while it helps, since each is fitted to the other. A
//    column that a lone glitch has taken over is then left out.
// 4. The weakest shape is dropped, for as long as the others fit as well without it.
// 5. Errors of one shape that enough meters share are a load, and are put back in the pattern.

import math
import ./drafts { Draft, are_under }
import ./factors { are_zeros, is_made_of }
import ./grades { Grade }
import ./gross
import ./idle
import ./iteration { noise_margin, pursue, weigh }
import ./levels { NoiseLevel, gross_sigmas }
import ./loads
import ./refit { Effort, misfit, refit }
import ./scaling { Row, Scaled, have_columns, must_keep_noise }
import ./svd
import ./towers
import ./vectors { have_size }
import ./zeros

// In a column's refit, a row counts as at most this many times the size of an ordinary one. A row
// that was 1e38 times the rest would otherwise round them all away.
const heaviest_witness = 1000.0

// The refit is repeated while a round takes this share off the misfit. Most matrices need two
// rounds, and a small one can creep on for many.
const least_gain = 0.005
const max_rounds = 20

// A shape may be spare if one row or column has this much of its unit vector, or if it's no more
// than this share of the strongest. Finding out takes a refit, so the others aren't tried.
const lopsided = 0.5
const faint = 0.01

// The zeros stay out of the pursuit if that leaves no more than this share of the gross errors.
const fewer_errors = 2.0 / 3.0

// The noise level is never raised above this share of the pattern's peak.
const most_noise_per_peak = 1e-8

// Each attempt is a whole fit. If this many find no typical reading, the stated noise level stands.
const max_attempts = 10

// `noise` is the level that was used, which is the stated one unless the pattern's rounding needs a
// higher base.
pub data Fit { pattern: List<List<F64>>, shapes: List<List<F64>>, noise: NoiseLevel }

// The witness rows, and the size of each in units of `scale`.
data Panel { rows: [Int], sizes: List<F64>, scale: F64 } where sizes.size == rows.size

pub fn fit(readings: [[F64?]], columns: Size, stated: NoiseLevel) -> Fit {
  proved require stated.base >= 0.0 and every row in readings { row.size == columns }
  claim result.pattern.size == readings.size and have_size(result.pattern, columns)
  claim is_made_of(result.pattern, result.shapes) and have_size(result.shapes, columns)
  claim result.shapes.is_empty() or result.shapes.size < readings.size
  claim every r, row in readings {
    if scaling.is_silent(row) { are_zeros(result.pattern[r]) }
  }

  claim result.noise.base >= stated.base and identical(result.noise.share, stated.share)
  claim if must_keep_noise(readings, stated.base) { result.noise.base == stated.base }
  claim result.noise.base == stated.base or is_tiny_beside(result.noise.base, result.pattern)

  var ceiling = F64.infinity()
  for _ in 0..max_attempts {
    typical = scaling.typical_size(readings, stated.base, ceiling)
    found = fit_scaled(scaling.scale_rows(readings, columns, stated, typical))
    peak = vectors.largest_cell(found.pattern)
    proof peak_bounds_noise(found.pattern, peak, found.noise.base)
    if found.noise.base == stated.base or found.noise.base <= most_noise_per_peak * peak {
      return found
    }

    // Where most cells are zero, glitches can outnumber the other readings and pass for typical, as
    // they have here. So try again with the readings that are near the pattern's size, and those
    // that were too small for it to see.
    ceiling = max(2.0 * peak, typical / scaling.reach)
  }

  fit_scaled(scaling.scale_rows(readings, columns, stated, typical: 0.0))
}

fn fit_scaled(scaled: Scaled) -> Fit {
  claim result.pattern.size == scaled.rows.size and have_size(result.pattern, scaled.columns)
  claim is_made_of(result.pattern, result.shapes) and have_size(result.shapes, scaled.columns)
  claim result.shapes.is_empty() or result.shapes.size < scaled.rows.size
  claim identical(result.noise, scaled.noise)
  claim every r, row in scaled.rows {
    if row.observed() == 0 { are_zeros(result.pattern[r]) }
  }

  var draft = find_draft(scaled)

  // Idle and nearly dead rows make each shape seem rarer, until it's cheaper as errors. So where
  // they're the majority and the others have errors, see whether those rows' shapes fit better.
  busy = informative_rows(draft, scaled)
  if 2 * busy.size < scaled.rows.size
      and busy.any(i => scaled.rows[i].count_gross(draft.pattern[i]) > 0) {
    rival = draft_from(busy, scaled)
    if rival.total_misfit(scaled.rows) < draft.total_misfit(scaled.rows) { draft = rival }
  }

  // This comes last. Any sooner, it could patch a lost shape with several short ones, or a short
  // load could pass for a spare shape.
  if with_common_loads(draft, scaled) is some(fuller) { draft = fuller }

  draft.clear_overflowing_guesses(scaled)
  found = draft.into_factors(scaled)
  Fit { pattern: found.multiply(scaled.columns), shapes: found.shapes, noise: scaled.noise }
}

fn find_draft(scaled: Scaled) -> Draft {
  claim result.has_sides(scaled.rows.size, scaled.columns)
  claim result.shapes.is_empty() or result.shapes.size < scaled.rows.size

  (rows, columns) = (scaled.rows, scaled.columns)
  weights = weigh(rows, columns)

  grades = gross.screen(rows, columns, pursue(rows, columns, weights, :soft).pattern)
  if draft_without_zeros(scaled, grades) is some(found) { return found }

  var draft = pursue(gross.clean_cells(rows, columns, grades), columns, weights, :fading)
  refine(edit draft, scaled, draft.witnesses_by(grades))
  if draft.is_borne_out(rows, columns) { draft } else { Draft.zero(rows.size, columns) }
}

// Returns none unless zeros are why so many cells are graded as faults.
fn draft_without_zeros(scaled: Scaled, grades: [List<Grade>]) -> Draft? {
  proved require gross.has_sides(grades, scaled.rows.size, scaled.columns)
  claim if result is some(found) {
    found.has_sides(scaled.rows.size, scaled.columns) and found.shapes.size < scaled.rows.size
  }

  columns = scaled.columns
  rest = try zeros.without_blanks(scaled.rows, columns, grades)
  busy = gross.graded_cells(scaled.rows, columns, rest)
  rows = busy.map(row => zeros.enlarged(row))
  weights = weigh(rows, columns)

  // Exact rows get as much leeway as the noisiest, or a rough pattern would hide all their cells.
  leeway = gross_sigmas * zeros.most_enlarged_noise
  kept = gross.screen(rows, columns, pursue(rows, columns, weights, :soft).pattern, leeway)
  if zeros.count_errors(kept, columns) > fewer_errors * zeros.count_errors(rest, columns) {
    return none
  }

  var draft = pursue(gross.clean_cells(rows, columns, kept), columns, weights, :fading)
  for i, row in rows {
    vectors.scale(edit draft.pattern[i], row.scale / busy[i].scale)
  }

  refine(edit draft, scaled, draft.witnesses_by(kept))
  if draft.is_borne_out(busy, columns) { draft } else { none }
}

// Takes the pursuit's draft through the third and fourth stages.
fn refine(edit draft: Draft, scaled: Scaled, witnesses: [Int]) {
  proved require draft.has_sides(scaled.rows.size, scaled.columns)
  proved require are_under(witnesses, scaled.rows.size)
  claim draft.has_sides(scaled.rows.size, scaled.columns)

  refit_until_settled(edit draft, scaled, witnesses)
  if drop_towers(edit draft, scaled, witnesses) is some(rest) {
    drop_spare_shapes(edit draft, rest)
  } else {
    drop_spare_shapes(edit draft, scaled)
  }
}

// If lone glitches have taken over some columns, refits as if no meter had reported those, and
// returns the rows without them.
fn drop_towers(edit draft: Draft, scaled: Scaled, witnesses: [Int]) -> Scaled? {
  proved require draft.has_sides(scaled.rows.size, scaled.columns)
  proved require are_under(witnesses, scaled.rows.size)
  claim draft.has_sides(scaled.rows.size, scaled.columns)
  claim if result is some(rest) {
    rest.rows.size == scaled.rows.size and rest.columns == scaled.columns
  }

  are_towers = towers.find(scaled.rows, scaled.columns, draft.pattern, draft.shapes)
  if not are_towers.has(true) { return none }

  rest = scaled.without_columns(are_towers)
  draft.pattern = draft.pattern.map(row => vectors.without(row, are_towers))
  draft.shapes =
    vectors.orthonormalize(draft.shapes.map(shape => vectors.without(shape, are_towers)))
  refit_until_settled(edit draft, rest, witnesses)
  rest
}

// Returns none if the draft has lost no common load.
fn with_common_loads(draft: Draft, scaled: Scaled) -> Draft? {
  proved require draft.has_sides(scaled.rows.size, scaled.columns)
  claim if result is some(fuller) {
    fuller.has_sides(scaled.rows.size, scaled.columns) and fuller.shapes.size < scaled.rows.size
  }

  (rows, columns) = (scaled.rows, scaled.columns)
  (pattern, shapes) = try loads.restore(rows, columns, draft.pattern, draft.shapes)
  var fuller = Draft { pattern, shapes }
  witnesses = fuller.witnesses(scaled)
  refit_until_settled(edit fuller, scaled, witnesses, :polish)
  _ = drop_towers(edit fuller, scaled, witnesses)
  if fuller.is_borne_out(rows, columns) { fuller } else { none }
}

// Finds the shapes in the chosen rows alone, and fits every row to them.
fn draft_from(chosen: [Int], scaled: Scaled) -> Draft {
  proved require are_under(chosen, scaled.rows.size)
  claim result.has_sides(scaled.rows.size, scaled.columns)
  claim result.shapes.is_empty() or result.shapes.size < chosen.size

  found = find_draft(scaled.only(chosen))
  var draft = Draft { ..Draft.zero(scaled.rows.size, scaled.columns), shapes: found.shapes }

  for k, i in chosen { draft.pattern[i] = found.pattern[k] }
  refit_rows(edit draft, scaled)
  draft
}

fn informative_rows(draft: Draft, scaled: Scaled) -> List<Int> {
  proved require draft.pattern.size == scaled.rows.size
  claim are_under(result, scaled.rows.size)

  List
    .filled_by(scaled.rows.size, i => i)
    .filter(i => idle.is_informative(scaled.rows[i], draft.pattern[i]))
}

fn refit_until_settled(
  edit draft: Draft,
  scaled: Scaled,
  first_witnesses: [Int],
  effort: Effort = :search,
) {
  proved require draft.has_sides(scaled.rows.size, scaled.columns)
  proved require are_under(first_witnesses, scaled.rows.size)
  claim draft.has_sides(scaled.rows.size, scaled.columns)

  // The first round can make things worse on its way to better, so a second always follows.
  var witnesses = copy first_witnesses, last_misfit = F64.infinity()
  for _ in 0..max_rounds {
    refit_columns(edit draft, scaled, witnesses, effort)
    refit_rows(edit draft, scaled, effort)

    new_misfit = draft.total_misfit(scaled.rows)
    if not (new_misfit < (1.0 - least_gain) * last_misfit) { return }
    last_misfit = new_misfit
    witnesses = draft.witnesses(scaled)
  }
}

// The pursuit can leave a hidden cell's wrong value behind as a shape. The refit then keeps it, as
// it fits the other cells' noise.
fn drop_spare_shapes(edit draft: Draft, scaled: Scaled) {
  proved require draft.has_sides(scaled.rows.size, scaled.columns)
  claim draft.has_sides(scaled.rows.size, scaled.columns)

  // Any shape takes up to this much off the misfit, just by fitting noise.
  sides = F64(scaled.rows.size).sqrt() + F64(scaled.columns).sqrt()
  allowance = (noise_margin * sides / gross_sigmas).powi(2)

  for _ in 1..draft.shapes.size {
    witnesses = draft.witnesses(scaled)
    var simpler = without_doubtful_shape(draft, witnesses, scaled.columns) else return
    refit_until_settled(edit simpler, scaled, witnesses)
    if simpler.total_misfit(scaled.rows) > draft.total_misfit(scaled.rows) + allowance { return }
    draft = simpler
  }
}

// Returns the draft without the witnesses' weakest shape, if that may be spare.
fn without_doubtful_shape(draft: Draft, witnesses: [Int], columns: Size) -> Draft? {
  proved require draft.has_sides(draft.pattern.size, columns)
    and are_under(witnesses, draft.pattern.size)
  claim if result is some(simpler) { simpler.has_sides(draft.pattern.size, columns) }

  var parts = svd.decompose_along(witnesses.map(i => draft.pattern[i]), columns, draft.shapes)
  weakest = try parts.pop()
  strongest = try parts.first()
  share = max(vectors.largest_size(weakest.left), vectors.largest_size(weakest.right))
  if share < lopsided and weakest.value > faint * strongest.value { return none }

  var pattern = copy draft.pattern
  for edit row in pattern {
    vectors.add_scaled(edit row, -math.dot(row, weakest.right), weakest.right)
  }

  Draft { pattern, shapes: parts.map(part => part.right) }
}

fn refit_rows(edit draft: Draft, scaled: Scaled, effort: Effort = :search) {
  proved require draft.has_sides(scaled.rows.size, scaled.columns)
  claim draft.has_sides(scaled.rows.size, scaled.columns)

  tallest = vectors.largest_cell(draft.pattern)
  for i, row in scaled.rows {
    draft.pattern[i] = refit(row, draft.pattern[i], draft.shapes, tallest, effort)
  }
}

// Refits each column to the witness rows' amounts of the shapes, which gives new shapes. The rows
// go back to their true proportions for this, so that one rule gives every cell's noise.
fn refit_columns(edit draft: Draft, scaled: Scaled, witnesses: [Int], effort: Effort) {
  proved require draft.has_sides(scaled.rows.size, scaled.columns)
  proved require are_under(witnesses, scaled.rows.size)
  claim draft.has_sides(scaled.rows.size, scaled.columns)

  scales = List.filled_by(witnesses.size, w => scaled.rows[witnesses[w]].scale)
  scale = scales.min() else return
  sizes = scales.map(own => min(own / scale, heaviest_witness))
  panel = Panel { rows: witnesses, sizes, scale }
  amounts =
    vectors.orthonormalize(draft.shapes.map(shape => panel.amounts_of(shape, draft.pattern)))

  peaks =
    List.filled_by(sizes.size, w => sizes[w] * vectors.largest_size(draft.pattern[witnesses[w]]))
  tallest = vectors.largest_size(peaks)

  var shapes = List.filled(amounts.size, List.filled(scaled.columns, 0.0))
  for j in 0..scaled.columns {
    invariant shapes.size == amounts.size and have_size(shapes, scaled.columns)

    column = panel.refit_column(j, scaled, amounts, tallest, effort, edit draft.pattern)
    for k, amount in amounts { shapes[k][j] = math.dot(column, amount) }
  }

  draft.shapes = vectors.orthonormalize(shapes)
}

// Returns how much of a shape each row has, at its size.
fn Panel.amounts_of(self, shape: [F64], pattern: [List<F64>]) -> List<F64> {
  proved require are_under(@rows, pattern.size) and have_size(pattern, shape.size)
  claim result.size == @rows.size

  List.filled_by(@rows.size, w => @sizes[w] * math.dot(pattern[@rows[w]], shape))
}

// Refits these rows' cells in column j of the pattern, and returns them at the rows' sizes.
fn Panel.refit_column(
  self,
  j: Size,
  scaled: Scaled,
  amounts: [List<F64>],
  tallest: F64,
  effort: Effort,
  edit pattern: [List<F64>],
) -> List<F64> {
  proved require j < scaled.columns
    and pattern.size == scaled.rows.size
    and have_size(pattern, scaled.columns)
  proved require are_under(@rows, pattern.size) and have_size(amounts, @rows.size)
  claim result.size == @rows.size and have_size(pattern, scaled.columns)

  readings = List.filled_by(@rows.size, w => @sizes[w] * scaled.rows[@rows[w]].readings[j])
  start = List.filled_by(@rows.size, w => @sizes[w] * pattern[@rows[w]][j])
  cells = Row { readings, noise: scaled.noise.divided_by(@scale), scale: @scale }
  column = refit(cells, start, amounts, tallest, effort)
  for w, i in @rows { pattern[i][j] = column[w] / @sizes[w] }
  column
}

pub spec fn is_tiny_beside(noise: F64, pattern: [List<F64>]) -> Bool {
  any row in pattern {
    any cell in row { noise <= 1e-8 * cell.abs() }
  }
}

pub proof fn tiny_noise_gives_tiny_threshold(noise: F64, pattern: [List<F64>], sigmas: F64) {
  require sigmas.is_finite() and sigmas > 0.0
  claim if is_tiny_beside(noise, pattern) {
    any row in pattern {
      any cell in row { sigmas * noise <= sigmas * (1e-8 * cell.abs()) }
    }
  }
}

proof fn peak_bounds_noise(pattern: [List<F64>], peak: F64, noise: F64) {
  require peak == 0.0 or any row in pattern {
    any cell in row { cell.abs() == peak }
  }

  claim if 0.0 < noise <= 1e-8 * peak { is_tiny_beside(noise, pattern) }
}
