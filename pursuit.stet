// Splits a matrix into a low-rank pattern and sparse gross errors, by principal component pursuit.
//
//     found = pursuit.split(readings, noise: 0.02)
//
// If you don't know the noise level, `estimate_noise` measures it.
//
// Each row of `readings` is one curve, such as a meter's day, and `none` is a missing cell.

pub module

must not panic

import ./cells { Threshold }
import ./factors
import ./gauge
import ./grades
import ./incidents { are_apart, is_fault, times_covered }
import ./levels { NoiseLevel }
import ./promises {
  column_count, counts_for_estimate, is_sound_input, is_sound_matrix, without_stuck,
}
import ./solver
import ./stuck
import ./trust { Standard, has_too_few, rises_under }

// The noise estimate needs this many rows that each have this many readings.
const least_rows = 10
const least_readings = 12

pub type Incident = incidents.Incident
pub type Percent = trust.Percent

pub data Options {
  // A reading is a fault if it's further from the pattern than this many times its noise level. At
  // 5, normal noise gives about one false fault in two million cells.
  fault_sigmas: F64 = 5.0,
  // A row is trusted only if at least this share of its cells are clean: neither missing nor
  // faulty. It also needs more clean cells than the pattern's rank.
  min_clean_percent: Percent = 75,
  // A row is stuck if it has at least 12 readings, all the very same and over five noise levels
  // from 0. It's never trusted, its pattern is 0, and it has no say in the other rows' answers. A
  // steady load looks the same, so if this is true, no row is stuck.
  trust_steady_rows: Bool = false,
  // A cell's noise level is `noise`, plus this percent of the pattern's absolute value there. It's
  // from 0 to 100. Whether a row is stuck goes by `noise` alone.
  noise_percent: F64 = 0.0,
  // The lowest load that cleaning may put in a faulty or missing cell, which can be any finite
  // number. A sound reading is kept even if it's lower, and only `cleaned` changes.
  floor: F64? = none,
}

// Each matrix has the shape of the readings, and rows and columns are counted from 0.
pub data Split {
  // The low-rank part, with a value for every cell.
  pattern: List<List<F64>>,
  // The reading minus the pattern at each fault, and exactly 0 everywhere else.
  errors: List<List<F64>>,
  // The readings, with the pattern in place of those that are faulty or missing, or the floor
  // where the pattern is under it.
  cleaned: List<List<F64>>,
  // The runs of faults, by row and then by column.
  incidents: List<Incident>,
  // The rows that are stuck, have too few clean cells, or have clean cells that can't show one of
  // the shapes, in order. Their cleaned values and their faults are guesses.
  untrustworthy_rows: List<Size>,
  // The columns that have too few clean cells in the trusted rows, hide a shape, or have faults so
  // common that they may be a load, in order. Their cleaned values are guesses too.
  untrustworthy_columns: List<Size>,
  // The most by which the pattern plus the error misses any reading.
  residual: F64,
  // The part of the threshold that all cells share. `threshold_at` gives a cell's whole threshold.
  fault_threshold: F64,
  // What a cell's threshold gains for each unit of the pattern's absolute value there.
  threshold_growth: F64,
  // How many shapes the pattern's rows are made of.
  rank: Size,
}

// Returns how far from the pattern a reading in this cell had to be to count as a fault. A missing
// cell has a threshold too.
pub fn Split.threshold_at(self, row: Size, column: Size) -> F64 {
  require row < @pattern.size and column < @pattern[row].size
  claim identical(result, @fault_threshold + @threshold_growth * @pattern[row][column].abs())

  Threshold { shared: @fault_threshold, growth: @threshold_growth }.at(@pattern[row][column])
}

// The two numbers to pass to `split`, as its `noise` and as the option `noise_percent`.
pub data NoiseEstimate { noise: F64, noise_percent: F64 }

pub data Cell { row: Size, column: Size }

pub type Problem =
  | bad_noise
  | bad_fault_sigmas
  | uneven_row(Size)
  | not_finite(Cell)
  | overflow
  | bad_noise_percent
  | too_few_rows
  | bad_floor

Problem is Shown {
  fn text(self) -> Text {
    match self {
      :bad_noise => "the noise level must be finite, and 0 or more"
      :bad_fault_sigmas => "fault_sigmas must be finite, and more than 0"
      :bad_noise_percent => "noise_percent must be from 0 to 100"
      :bad_floor => "the floor must be finite (no floor is none)"
      :uneven_row(row) => "row {row} isn't as long as row 0"
      :not_finite(cell) =>
        "row {cell.row}, column {cell.column} isn't finite (a missing cell is none)"
      :too_few_rows => "estimating the noise takes {least_rows} rows that each have {least_readings} readings, not all the same"
      :overflow => "the readings are so large that the pattern or an error doesn't fit in an F64"
    }
  }
}

// `noise` is the standard deviation of a sound reading about the pattern, in the readings' units.
// Rounding counts as noise, so pass 0 only for exact data. If larger loads scatter more, it's the
// part that they all share, and `options.noise_percent` is the rest.
pub fn split(readings: [List<F64?>], noise: F64, options: Options = Options {}) -> Split
    fails Problem uses nothing {
  // SPEC.md's rules are stated here. The other claims are grouped by subject, and promises.stet
  // spells them out under the same headings.

  // The solver's fit of the readings, in which the stuck rows have no say.
  spec counted = without_stuck(readings, noise, options)
  spec level = NoiseLevel { base: noise, share: options.noise_percent / 100.0 }
  spec fit = solver.fit(counted, column_count(readings), level)

  // There's always an answer for sound input, unless it doesn't fit in floats.
  claim never panics
  claim terminates
  claim is_sound_input(readings, noise, options) == (succeeds or fails :overflow)
  claim if succeeds { promises.has_a_value_for_each_cell(result, readings) }

  // SPEC.md: the pattern and the errors add back to every observed cell, within the residual.
  claim if succeeds {
    every r, row in readings {
      every c, cell in row {
        if cell is some(reading) {
          (reading - (result.pattern[r][c] + result.errors[r][c])).abs() <= result.residual
        }
      }
    }
  }

  // SPEC.md: a missing cell is never listed as a fault.
  claim if succeeds {
    every r, row in readings {
      every c, cell in row {
        cell is not none or times_covered(result.incidents, r, c) == 0
      }
    }
  }

  // SPEC.md: each fault is in exactly one incident. No other cell is in any, and each is a whole
  // run.
  claim if succeeds {
    are_apart(result.incidents) and every r: Size, c: Size {
      times_covered(result.incidents, r, c) == Int(is_fault(result.errors, r, c))
    }
  }

  // SPEC.md: a row with too few clean cells is always marked.
  claim if succeeds {
    every r, row in readings {
      if has_too_few(row, result.errors[r], promises.standard_for(options, result.rank)) {
        result.untrustworthy_rows.has(r)
      }
    }
  }

  // The parts.
  claim if succeeds { promises.is_finite(result, readings) }
  claim if succeeds { promises.has_least_residual(result, readings) }
  claim if succeeds { promises.misses_no_reading_by_much(result, readings) }

  // The pattern.
  claim if succeeds { promises.comes_from(result, fit, options) }
  claim if succeeds { promises.is_mixed_from(result, fit.shapes) }
  claim if succeeds { promises.has_low_rank(result, readings) }

  // The faults.
  claim if succeeds { promises.faults_are_the_far_readings(result, readings) }
  claim if succeeds { promises.errors_are_whole_gaps(result, readings) }
  claim if succeeds { promises.errors_go_cell_by_cell(result, readings) }

  // The thresholds. The shared part is what the caller asked for, unless rounding needs more.
  spec asked = options.fault_sigmas * noise
  claim if succeeds { promises.thresholds_follow_the_pattern(result, options) }
  claim if succeeds { promises.thresholds_start_at_the_shared_one(result, options) }
  claim if succeeds { result.fault_threshold >= asked }
  claim if succeeds {
    result.fault_threshold == asked or promises.only_covers_rounding(result, options)
  }

  claim if succeeds and promises.must_keep_the_threshold(counted, noise) {
    result.fault_threshold == asked
  }

  // Cleaning.
  claim if succeeds {
    promises.cleans_just_the_bad_cells(result, readings, options)
  }

  claim if succeeds and options.floor is some(floor) {
    promises.makes_up_nothing_under(result, readings, floor)
  }

  // The rows' marks.
  claim if succeeds {
    promises.marks_rows_by(result, readings, noise, options, fit.shapes)
  }

  claim if succeeds {
    promises.sets_stuck_rows_aside(result, readings, noise, options)
  }

  claim if succeeds { promises.trusts_no_made_up_row(result, readings) }
  claim if succeeds { rises_under(result.untrustworthy_rows, readings.size) }

  // The columns' marks. A proof that compares two splits has to know that the check returns.
  claim if succeeds {
    size = column_count(readings)
    summary = grades.reports(counted, result.pattern, result.errors, result.untrustworthy_rows)
    in_doubt = trust.doubtful_columns(summary, result.pattern, fit.shapes, fit.noise, size)
    promises.marks_columns_by(result, readings, options, in_doubt)
      and promises.marks_wiped_loads(result, summary, size)
      and trust.doubtful_columns(summary, result.pattern, fit.shapes, fit.noise, size) returns _
  }

  claim if succeeds { promises.trusts_no_made_up_column(result, readings) }
  claim if succeeds {
    rises_under(result.untrustworthy_columns, column_count(readings))
  }

  check_settings(noise, options)
  columns = check_readings(readings)

  // The solver gets each stuck row as one with no readings, so it can't tell the two apart.
  are_stuck = readings.map(row => not options.trust_steady_rows and stuck.looks_stuck(row, noise))
  silence = List<F64?>.filled(columns, none)
  heard =
    List.filled_by(readings.size, r => if are_stuck[r] { silence[..] } else { readings[r][..] })

  // This step keeps the proofs about the threshold quick.
  prove identical(heard[..], counted)

  stated = NoiseLevel { base: noise, share: options.noise_percent / 100.0 }
  solver.Fit { pattern, shapes, noise: used } = solver.fit(heard, columns, stated)
  rank = shapes.size
  proof factors.no_shapes_make_zeros(pattern, shapes)
  threshold = Threshold {
    shared: options.fault_sigmas * used.base,
    growth: options.fault_sigmas * used.share,
  }

  // This step keeps the proofs about each cell's threshold quick.
  prove threshold.shared >= 0.0
    and threshold.growth >= 0.0
    and (options.noise_percent > 0.0 or threshold.growth == 0.0)

  proof solver.tiny_noise_gives_tiny_threshold(used.base, pattern, options.fault_sigmas)
  errors = cells.errors(readings, pattern, threshold)
  cleaned = cells.cleaned(readings, pattern, errors, options.floor)
  residual = cells.residual(readings, pattern, errors) else fail Problem.overflow
  standard = Standard { min_clean_percent: options.min_clean_percent, rank }
  untrustworthy_rows = trust.untrustworthy_rows(readings, errors, are_stuck, shapes, standard)
  reports = grades.reports(heard, pattern, errors, untrustworthy_rows)
  are_in_doubt = trust.doubtful_columns(reports, pattern, shapes, used, columns)
  Split {
    pattern,
    errors,
    cleaned,
    incidents: incidents.group(errors),
    untrustworthy_rows,
    untrustworthy_columns: trust.untrustworthy_columns(
      readings, errors, untrustworthy_rows, are_in_doubt, standard,
    ),
    residual,
    fault_threshold: threshold.shared,
    threshold_growth: threshold.growth,
    rank,
  }
}

// Measures how the sound readings scatter about the pattern. A row counts only if it has at least
// 12 readings that aren't all the very same, and at least 10 rows have to count. It takes about as
// long as two to seven splits.
pub fn estimate_noise(readings: [List<F64?>]) -> NoiseEstimate fails Problem uses nothing {
  claim never panics
  claim terminates

  // The split accepts both numbers.
  claim if succeeds {
    result.noise.is_finite() and result.noise >= 0.0 and 0.0 <= result.noise_percent <= 100.0
  }

  // Bad readings are refused first, in any row, and then too few rows. Anything else is an
  // overflow.
  spec has_enough = readings.count(row => counts_for_estimate(row)) >= 10
  claim is_sound_matrix(readings) == not (fails :uneven_row(_) or fails :not_finite(_))
  claim (is_sound_matrix(readings) and not has_enough) == fails :too_few_rows
  claim (is_sound_matrix(readings) and has_enough) == (succeeds or fails :overflow)

  columns = check_readings(readings)
  counted = readings.filter(row => shows_scatter(row))
  if counted.size < least_rows { fail :too_few_rows }

  found = gauge.measure(counted, columns) else fail Problem.overflow
  NoiseEstimate { noise: found.base, noise_percent: 100.0 * found.share }
}

fn shows_scatter(row: [F64?]) -> Bool {
  claim result == counts_for_estimate(row)

  some(some(first)) = row.first_where(cell => cell is not none) else return false
  row.count(cell => cell is not none) >= least_readings
    and row.any(cell => cell is some(reading) and reading != first)
}

fn check_settings(noise: F64, options: Options) fails Problem {
  if not (noise.is_finite() and noise >= 0.0) { fail :bad_noise }
  if not (options.fault_sigmas.is_finite() and options.fault_sigmas > 0.0) {
    fail :bad_fault_sigmas
  }

  if not (0.0 <= options.noise_percent <= 100.0) { fail :bad_noise_percent }
  if options.floor is some(floor) and not floor.is_finite() { fail :bad_floor }
}

// Returns the number of columns. A NaN is refused and not taken as missing, since that would hide
// whatever went wrong in the caller's arithmetic.
fn check_readings(readings: [List<F64?>]) -> Size fails Problem {
  claim if succeeds {
    result == column_count(readings) and every row in readings { row.size == result }
  }

  claim succeeds == is_sound_matrix(readings)

  columns = readings.first()?.size else 0
  for row, cells_of_row in readings {
    if cells_of_row.size != columns { fail :uneven_row(row) }
    if cells_of_row.find_where(cell => cell is some(reading) and not reading.is_finite())
        is some(column) {
      fail :not_finite(Cell { row, column })
    }
  }

  columns
}
