// Finds the pattern by principal component pursuit.
//
// It minimizes the sum of the pattern's singular values, plus a price times the sum of the errors'
// sizes, plus a squared cost for what's left as noise. See Candès, Li, Ma and Wright, "Robust
// principal component analysis?", and Zhou and others, "Stable principal component pursuit".
//
// That minimum needs no first guess, but it's biased, so the work has five stages:
// 1. The pursuit itself finds the gross errors. If it finds many, and many readings are exactly 0,
//    it's tried without those too.
// 2. It runs again with those cells hidden. Runs of errors that overlap in several rows leak into
//    the first pattern as false shapes, and this leaves only the true ones.
// 3. Each column and then each row is refitted from all its readings, so a cell that was wrongly
//    hidden is cleared. That's repeated while it helps, since each is fitted to the other. A
//    column that a lone glitch has taken over is then left out.
// 4. The weakest shape is dropped, for as long as the others fit as well without it.
// 5. Errors of one shape that enough meters share are a load, and are put back in the pattern.

import math
import ./factors { Factors, are_zeros, is_made_of }
import ./grades { Grade, count_clean, count_faults }
import ./gross
import ./idle
import ./levels { NoiseLevel, gross_sigmas }
import ./loads
import ./refit { Effort, misfit, refit }
import ./scaling { Row, Scaled, have_columns, must_keep_noise }
import ./settling { Pace, Shrinking }
import ./svd
import ./towers
import ./vectors { have_size }
import ./zeros

// How far a singular value has to stand above the largest that noise alone would give.
const noise_margin = 1.25

// In a column's refit, a row counts as at most this many times the size of an ordinary one. A row
// that was 1e38 times the rest would otherwise round them all away.
const heaviest_witness = 1000.0

// The refit is repeated while a round takes this share off the misfit. Most matrices need two
// rounds, and a small one can creep on for many.
const least_gain = 0.005
const max_rounds = 20

// A shape may be spare if one row or column has this much of its unit vector, or if it's no more
// than this share of the strongest. Finding out takes a refit, so the others aren't tried.
const lopsided = 0.5
const faint = 0.01

// The zeros stay out of the pursuit if that leaves no more than this share of the gross errors.
const fewer_errors = 2.0 / 3.0

// The noise level is never raised above this share of the pattern's peak.
const most_noise_per_peak = 1e-8

// Each attempt is a whole fit. If this many find no typical reading, the stated noise level stands.
const max_attempts = 10

// `noise` is the level that was used, which is the stated one unless the pattern's rounding needs a
// higher base.
pub data Fit { pattern: List<List<F64>>, shapes: List<List<F64>>, noise: NoiseLevel }

// `error_price` is the papers' lambda. `slack` is the gap, in noise levels, at which a cell begins
// to have an error.
data Weights { error_price: F64, slack: F64 }

// The pattern is in scaled units. Its rows are sums of the shapes, which are perpendicular unit
// vectors.
data Estimate { pattern: List<List<F64>>, shapes: List<List<F64>> }

// The witness rows, and the size of each in units of `scale`.
data Panel { rows: [Int], sizes: List<F64>, scale: F64 } where sizes.size == rows.size

spec fn Estimate.has_sides(self, rows: Int, columns: Int) -> Bool {
  @pattern.size == rows and have_size(@pattern, columns) and have_size(@shapes, columns)
}

spec fn are_under(indexes: [Int], limit: Int) -> Bool {
  every i in indexes { 0 <= i < limit }
}

pub fn fit(readings: [[F64?]], columns: Size, stated: NoiseLevel) -> Fit {
  proved require stated.base >= 0.0 and every row in readings { row.size == columns }
  claim result.pattern.size == readings.size and have_size(result.pattern, columns)
  claim is_made_of(result.pattern, result.shapes) and have_size(result.shapes, columns)
  claim result.shapes.is_empty() or result.shapes.size < readings.size
  claim every r, row in readings {
    if scaling.is_silent(row) { are_zeros(result.pattern[r]) }
  }

  claim result.noise.base >= stated.base and identical(result.noise.share, stated.share)
  claim if must_keep_noise(readings, stated.base) { result.noise.base == stated.base }
  claim result.noise.base == stated.base or is_tiny_beside(result.noise.base, result.pattern)

  var ceiling = F64.infinity()
  for _ in 0..max_attempts {
    typical = scaling.typical_size(readings, stated.base, ceiling)
    found = fit_scaled(scaling.scale_rows(readings, columns, stated, typical))
    peak = vectors.largest_cell(found.pattern)
    proof peak_bounds_noise(found.pattern, peak, found.noise.base)
    if found.noise.base == stated.base or found.noise.base <= most_noise_per_peak * peak {
      return found
    }

    // Where most cells are zero, glitches can outnumber the other readings and pass for typical, as
    // they have here. So try again with the readings that are near the pattern's size, and those
    // that were too small for it to see.
    ceiling = max(2.0 * peak, typical / scaling.reach)
  }

  fit_scaled(scaling.scale_rows(readings, columns, stated, typical: 0.0))
}

fn fit_scaled(scaled: Scaled) -> Fit {
  claim result.pattern.size == scaled.rows.size and have_size(result.pattern, scaled.columns)
  claim is_made_of(result.pattern, result.shapes) and have_size(result.shapes, scaled.columns)
  claim result.shapes.is_empty() or result.shapes.size < scaled.rows.size
  claim identical(result.noise, scaled.noise)
  claim every r, row in scaled.rows {
    if row.observed() == 0 { are_zeros(result.pattern[r]) }
  }

  var estimate = find_estimate(scaled)

  // Idle and nearly dead rows make each shape seem rarer, until it's cheaper as errors. So where
  // they're the majority and the others have errors, see whether those rows' shapes fit better.
  busy = estimate.informative_rows(scaled)
  if 2 * busy.size < scaled.rows.size
      and busy.any(i => scaled.rows[i].count_gross(estimate.pattern[i]) > 0) {
    rival = estimate_from(busy, scaled)
    if rival.total_misfit(scaled.rows) < estimate.total_misfit(scaled.rows) { estimate = rival }
  }

  // This comes last. Any sooner, it could patch a lost shape with several short ones, or a short
  // load could pass for a spare shape.
  if estimate.with_common_loads(scaled) is some(fuller) { estimate = fuller }

  estimate.clear_overflowing_guesses(scaled)
  found = estimate.into_factors(scaled)
  Fit { pattern: found.multiply(scaled.columns), shapes: found.shapes, noise: scaled.noise }
}

fn find_estimate(scaled: Scaled) -> Estimate {
  claim result.has_sides(scaled.rows.size, scaled.columns)
  claim result.shapes.is_empty() or result.shapes.size < scaled.rows.size

  (rows, columns) = (scaled.rows, scaled.columns)
  weights = weigh(rows, columns)

  grades = gross.screen(rows, columns, pursue(rows, columns, weights, :soft).pattern)
  if estimate_without_zeros(scaled, grades) is some(found) { return found }

  var estimate = pursue(gross.clean_cells(rows, columns, grades), columns, weights, :fading)
  estimate.refine(scaled, estimate.witnesses_by(grades))
  if estimate.is_borne_out(rows, columns) { estimate } else { Estimate.zero(rows.size, columns) }
}

// Returns none unless zeros are why so many cells are graded as faults.
fn estimate_without_zeros(scaled: Scaled, grades: [List<Grade>]) -> Estimate? {
  proved require gross.has_sides(grades, scaled.rows.size, scaled.columns)
  claim if result is some(found) {
    found.has_sides(scaled.rows.size, scaled.columns) and found.shapes.size < scaled.rows.size
  }

  columns = scaled.columns
  rest = try zeros.without_blanks(scaled.rows, columns, grades)
  busy = gross.graded_cells(scaled.rows, columns, rest)
  rows = busy.map(row => zeros.enlarged(row))
  weights = weigh(rows, columns)

  // Exact rows get as much leeway as the noisiest, or a rough pattern would hide all their cells.
  leeway = gross_sigmas * zeros.most_enlarged_noise
  kept = gross.screen(rows, columns, pursue(rows, columns, weights, :soft).pattern, leeway)
  if zeros.count_errors(kept, columns) > fewer_errors * zeros.count_errors(rest, columns) {
    return none
  }

  var estimate = pursue(gross.clean_cells(rows, columns, kept), columns, weights, :fading)
  for i, row in rows {
    vectors.scale(edit estimate.pattern[i], row.scale / busy[i].scale)
  }

  estimate.refine(scaled, estimate.witnesses_by(kept))
  if estimate.is_borne_out(busy, columns) { estimate } else { none }
}

// Takes the pursuit's estimate through the third and fourth stages.
fn Estimate.refine(edit self, scaled: Scaled, witnesses: [Int]) {
  proved require @has_sides(scaled.rows.size, scaled.columns)
  proved require are_under(witnesses, scaled.rows.size)
  claim @has_sides(scaled.rows.size, scaled.columns)

  @refit_until_settled(scaled, witnesses)
  if @drop_towers(scaled, witnesses) is some(rest) {
    @drop_spare_shapes(rest)
  } else {
    @drop_spare_shapes(scaled)
  }
}

// If lone glitches have taken over some columns, refits as if no meter had reported those, and
// returns the rows without them.
fn Estimate.drop_towers(edit self, scaled: Scaled, witnesses: [Int]) -> Scaled? {
  proved require @has_sides(scaled.rows.size, scaled.columns)
  proved require are_under(witnesses, scaled.rows.size)
  claim @has_sides(scaled.rows.size, scaled.columns)
  claim if result is some(rest) {
    rest.rows.size == scaled.rows.size and rest.columns == scaled.columns
  }

  are_towers = towers.find(scaled.rows, scaled.columns, @pattern, @shapes)
  if not are_towers.has(true) { return none }

  rest = scaled.without_columns(are_towers)
  @pattern = @pattern.map(row => vectors.without(row, are_towers))
  @shapes = vectors.orthonormalize(@shapes.map(shape => vectors.without(shape, are_towers)))
  @refit_until_settled(rest, witnesses)
  rest
}

// Returns none if the estimate has lost no common load.
fn Estimate.with_common_loads(self, scaled: Scaled) -> Estimate? {
  proved require @has_sides(scaled.rows.size, scaled.columns)
  claim if result is some(fuller) {
    fuller.has_sides(scaled.rows.size, scaled.columns) and fuller.shapes.size < scaled.rows.size
  }

  (rows, columns) = (scaled.rows, scaled.columns)
  (pattern, shapes) = try loads.restore(rows, columns, @pattern, @shapes)
  var fuller = Estimate { pattern, shapes }
  witnesses = fuller.witnesses(scaled)
  fuller.refit_until_settled(scaled, witnesses, :polish)
  _ = fuller.drop_towers(scaled, witnesses)
  if fuller.is_borne_out(rows, columns) { fuller } else { none }
}

// Finds the shapes in the chosen rows alone, and fits every row to them.
fn estimate_from(chosen: [Int], scaled: Scaled) -> Estimate {
  proved require are_under(chosen, scaled.rows.size)
  claim result.has_sides(scaled.rows.size, scaled.columns)
  claim result.shapes.is_empty() or result.shapes.size < chosen.size

  found = find_estimate(scaled.only(chosen))
  var estimate = Estimate {
    ..Estimate.zero(scaled.rows.size, scaled.columns),
    shapes: found.shapes,
  }

  for k, i in chosen { estimate.pattern[i] = found.pattern[k] }
  estimate.refit_rows(scaled)
  estimate
}

fn Estimate.zero(rows: Size, columns: Size) -> Estimate {
  Estimate { pattern: List.filled(rows, List.filled(columns, 0.0)), shapes: [] }
}

fn Estimate.informative_rows(self, scaled: Scaled) -> List<Int> {
  proved require @pattern.size == scaled.rows.size
  claim are_under(result, scaled.rows.size)

  List
    .filled_by(scaled.rows.size, i => i)
    .filter(i => idle.is_informative(scaled.rows[i], @pattern[i]))
}

// Where a row's noise is lost in its rounding, its pattern is only a guess. One that could overflow
// would fail the whole call, so it's left at zero.
fn Estimate.clear_overflowing_guesses(edit self, scaled: Scaled) {
  proved require @has_sides(scaled.rows.size, scaled.columns)
  claim @has_sides(scaled.rows.size, scaled.columns) and @shapes.size == old @shapes.size

  for i, row in scaled.rows {
    if row.noise.base >= F64.epsilon() { continue }
    widest_gap = vectors.largest_size(row.readings) + vectors.largest_size(@pattern[i])
    if not (2.0 * widest_gap * row.scale).is_finite() { @pattern[i].fill(0.0) }
  }
}

// Keeps only the part of the pattern that the shapes account for. A row with no readings has none.
fn Estimate.into_factors(take self, scaled: Scaled) -> Factors {
  proved require @has_sides(scaled.rows.size, scaled.columns)
  claim result.fit_together(scaled.columns) and result.scales.size == scaled.rows.size
  claim result.shapes.size == old @shapes.size
  claim every r, row in scaled.rows {
    if row.observed() == 0 {
      every amount in result.amounts[r] { amount == 0.0 }
    }
  }

  amounts = List.filled_by(@pattern.size, i => {
    if scaled.rows[i].observed() == 0 { return List.filled(@shapes.size, 0.0) }
    List.filled_by(@shapes.size, k => math.dot(@pattern[i], @shapes[k]))
  })

  Factors { shapes: @shapes, amounts, scales: scaled.rows.map(row => row.scale) }
}

// Returns the rows that kept more than half of their readings, and more than any shapes could fit.
// The others' patterns are guesses.
fn Estimate.witnesses_by(self, grades: [List<Grade>]) -> List<Int> {
  claim result.size <= grades.size and are_under(result, grades.size)

  List.filled_by(grades.size, i => i).filter(i => {
    count_clean(grades[i]) > max(count_faults(grades[i]), @shapes.size)
  })
}

// The same, going by this pattern's own gross errors.
fn Estimate.witnesses(self, scaled: Scaled) -> List<Int> {
  proved require @has_sides(scaled.rows.size, scaled.columns)
  claim are_under(result, scaled.rows.size)

  @witnesses_by(gross.screen(scaled.rows, scaled.columns, @pattern))
}

// A pattern can pass through as many cells as it has degrees of freedom, whatever they hold, and
// through a few more by luck. Unless it explains clearly more, it has only memorized them.
fn Estimate.is_borne_out(self, rows: [Row], columns: Size) -> Bool {
  proved require have_columns(rows, columns) and @has_sides(rows.size, columns)
  claim if result { @shapes.size < rows.size }

  grades = gross.screen(rows, columns, @pattern)
  witnesses = @witnesses_by(grades)
  column_counts = List.filled_by(columns, j => witnesses.count(i => grades[i][j] is :clean))

  rank = @shapes.size
  freedom = i128(rank) * (witnesses.size + column_counts.count(count => count > 0) - rank)
  witnesses.size > rank and 4 * column_counts.sum(count => i128(count)) > 5 * freedom
}

fn Estimate.total_misfit(self, rows: [Row]) -> F64 {
  proved require @pattern.size == rows.size
    and every i, row in rows { @pattern[i].size == row.readings.size }

  List.filled_by(rows.size, i => misfit(rows[i], @pattern[i])).sum()
}

fn Estimate.refit_until_settled(
  edit self,
  scaled: Scaled,
  first_witnesses: [Int],
  effort: Effort = :search,
) {
  proved require @has_sides(scaled.rows.size, scaled.columns)
  proved require are_under(first_witnesses, scaled.rows.size)
  claim @has_sides(scaled.rows.size, scaled.columns)

  // The first round can make things worse on its way to better, so a second always follows.
  var witnesses = copy first_witnesses, last_misfit = F64.infinity()
  for _ in 0..max_rounds {
    @refit_columns(scaled, witnesses, effort)
    @refit_rows(scaled, effort)

    new_misfit = @total_misfit(scaled.rows)
    if not (new_misfit < (1.0 - least_gain) * last_misfit) { return }
    last_misfit = new_misfit
    witnesses = @witnesses(scaled)
  }
}

// The pursuit can leave a hidden cell's wrong value behind as a shape. The refit then keeps it, as
// it fits the other cells' noise.
fn Estimate.drop_spare_shapes(edit self, scaled: Scaled) {
  proved require @has_sides(scaled.rows.size, scaled.columns)
  claim @has_sides(scaled.rows.size, scaled.columns)

  // Any shape takes up to this much off the misfit, just by fitting noise.
  sides = F64(scaled.rows.size).sqrt() + F64(scaled.columns).sqrt()
  allowance = (noise_margin * sides / gross_sigmas).powi(2)

  for _ in 1..@shapes.size {
    witnesses = @witnesses(scaled)
    var simpler = @without_doubtful_shape(witnesses, scaled.columns) else return
    simpler.refit_until_settled(scaled, witnesses)
    if simpler.total_misfit(scaled.rows) > @total_misfit(scaled.rows) + allowance { return }
    self = simpler
  }
}

// Returns the estimate without the witnesses' weakest shape, if that may be spare.
fn Estimate.without_doubtful_shape(self, witnesses: [Int], columns: Size) -> Estimate? {
  proved require @has_sides(@pattern.size, columns) and are_under(witnesses, @pattern.size)
  claim if result is some(simpler) { simpler.has_sides(@pattern.size, columns) }

  var parts = svd.decompose_along(witnesses.map(i => @pattern[i]), columns, @shapes)
  weakest = try parts.pop()
  strongest = try parts.first()
  share = max(vectors.largest_size(weakest.left), vectors.largest_size(weakest.right))
  if share < lopsided and weakest.value > faint * strongest.value { return none }

  var pattern = copy @pattern
  for edit row in pattern {
    vectors.add_scaled(edit row, -math.dot(row, weakest.right), weakest.right)
  }

  Estimate { pattern, shapes: parts.map(part => part.right) }
}

fn Estimate.refit_rows(edit self, scaled: Scaled, effort: Effort = :search) {
  proved require @has_sides(scaled.rows.size, scaled.columns)
  claim @has_sides(scaled.rows.size, scaled.columns)

  tallest = vectors.largest_cell(@pattern)
  for i, row in scaled.rows {
    @pattern[i] = refit(row, @pattern[i], @shapes, tallest, effort)
  }
}

// Refits each column to the witness rows' amounts of the shapes, which gives new shapes. The rows
// go back to their true proportions for this, so that one rule gives every cell's noise.
fn Estimate.refit_columns(edit self, scaled: Scaled, witnesses: [Int], effort: Effort) {
  proved require @has_sides(scaled.rows.size, scaled.columns)
  proved require are_under(witnesses, scaled.rows.size)
  claim @has_sides(scaled.rows.size, scaled.columns)

  scales = List.filled_by(witnesses.size, w => scaled.rows[witnesses[w]].scale)
  scale = scales.min() else return
  sizes = scales.map(own => min(own / scale, heaviest_witness))
  panel = Panel { rows: witnesses, sizes, scale }
  amounts = vectors.orthonormalize(@shapes.map(shape => panel.amounts_of(shape, @pattern)))

  peaks = List.filled_by(sizes.size, w => sizes[w] * vectors.largest_size(@pattern[witnesses[w]]))
  tallest = vectors.largest_size(peaks)

  var shapes = List.filled(amounts.size, List.filled(scaled.columns, 0.0))
  for j in 0..scaled.columns {
    invariant shapes.size == amounts.size and have_size(shapes, scaled.columns)

    column = panel.refit_column(j, scaled, amounts, tallest, effort, edit @pattern)
    for k, amount in amounts { shapes[k][j] = math.dot(column, amount) }
  }

  @shapes = vectors.orthonormalize(shapes)
}

// Returns how much of a shape each row has, at its size.
fn Panel.amounts_of(self, shape: [F64], pattern: [List<F64>]) -> List<F64> {
  proved require are_under(@rows, pattern.size) and have_size(pattern, shape.size)
  claim result.size == @rows.size

  List.filled_by(@rows.size, w => @sizes[w] * math.dot(pattern[@rows[w]], shape))
}

// Refits these rows' cells in column j of the pattern, and returns them at the rows' sizes.
fn Panel.refit_column(
  self,
  j: Size,
  scaled: Scaled,
  amounts: [List<F64>],
  tallest: F64,
  effort: Effort,
  edit pattern: [List<F64>],
) -> List<F64> {
  proved require j < scaled.columns
    and pattern.size == scaled.rows.size
    and have_size(pattern, scaled.columns)
  proved require are_under(@rows, pattern.size) and have_size(amounts, @rows.size)
  claim result.size == @rows.size and have_size(pattern, scaled.columns)

  readings = List.filled_by(@rows.size, w => @sizes[w] * scaled.rows[@rows[w]].readings[j])
  start = List.filled_by(@rows.size, w => @sizes[w] * pattern[@rows[w]][j])
  cells = Row { readings, noise: scaled.noise.divided_by(@scale), scale: @scale }
  column = refit(cells, start, amounts, tallest, effort)
  for w, i in @rows { pattern[i][j] = column[w] / @sizes[w] }
  column
}

// These are the usual weights, with the fullest row and column in place of the matrix's sides, so
// that missing cells don't count.
fn weigh(rows: [Row], columns: Size) -> Weights {
  proved require have_columns(rows, columns)

  var fullest_row = 1, column_counts = List.filled(columns, 0)
  for row in rows {
    fullest_row = max(fullest_row, row.observed())
    for j, reading in row.readings { column_counts[j] += Int(not reading.is_nan()) }
  }

  (across, down) = (F64(fullest_row).sqrt(), F64(column_counts.max() else 0).sqrt())
  error_price = 1.0 / max(across, down)
  Weights { error_price, slack: noise_margin * (across + down) * error_price }
}

// Shrinks the errors and the singular values in turn, until both settle.
fn pursue(rows: [Row], columns: Size, weights: Weights, shrinking: Shrinking) -> Estimate {
  proved require have_columns(rows, columns)
  claim result.has_sides(rows.size, columns)

  var pattern = List.filled(rows.size, List.filled(columns, 0.0))
  var pulls = copy pattern, targets = copy pattern, next_row = List.filled(columns, 0.0)
  var tracker = svd.Tracker.new(columns)
  var pace =
    Pace.new(max(vectors.largest_size(rows.map(row => vectors.largest_size(row.readings))), 1.0))
  var components = List<svd.Component>()
  for _ in 0..settling.max_iterations {
    invariant svd.fit_matrix(components, rows.size, columns)
    invariant pattern.size == rows.size and pulls.size == rows.size and targets.size == rows.size
    invariant have_size(pattern, columns)
      and have_size(pulls, columns)
      and have_size(targets, columns)
    invariant tracker.columns == columns and next_row.size == columns

    for i, row in rows {
      moved = settling.shrink_errors(
        row,
        pattern[i],
        edit pulls[i],
        edit targets[i],
        pace.step,
        weights.slack,
        shrinking,
      )
      pace.errors_moved(moved, row.least_noise(pattern[i]))
    }

    // If the stated noise level is too low, the pulls are large enough to pass for many shapes.
    components = tracker.shrink(targets, pace.step / weights.error_price, shrinking, () => {
      pace.step * svd.noise_edge(pulls, columns)
    })

    for i, row in rows {
      next_row.fill(0.0)
      for part in components {
        vectors.add_scaled(edit next_row, part.value * part.left[i], part.right)
      }

      pace.pattern_moved(pattern[i], next_row, row.least_noise(next_row))
      pattern[i].copy_from(next_row)
    }

    if pace.has_settled() { break }
    pace = pace.next()
  }

  Estimate { pattern, shapes: components.map(part => part.right) }
}

pub spec fn is_tiny_beside(noise: F64, pattern: [List<F64>]) -> Bool {
  any row in pattern {
    any cell in row { noise <= 1e-8 * cell.abs() }
  }
}

pub proof fn tiny_noise_gives_tiny_threshold(noise: F64, pattern: [List<F64>], sigmas: F64) {
  require sigmas.is_finite() and sigmas > 0.0
  claim if is_tiny_beside(noise, pattern) {
    any row in pattern {
      any cell in row { sigmas * noise <= sigmas * (1e-8 * cell.abs()) }
    }
  }
}

proof fn peak_bounds_noise(pattern: [List<F64>], peak: F64, noise: F64) {
  require peak == 0.0 or any row in pattern {
    any cell in row { cell.abs() == peak }
  }

  claim if 0.0 < noise <= 1e-8 * peak { is_tiny_beside(noise, pattern) }
}
