// Splits a matrix into a low-rank pattern and sparse gross errors, by principal component pursuit.
//
//     found = pursuit.split(readings, noise: 0.02)
//
// If you don't know the noise level, `estimate_noise` measures it.
//
// Each row of `readings` is one curve, such as a meter's day, and `none` is a missing cell.

pub module

must not panic

import ./cells { Threshold, has_shape_of }
import ./common
import ./factors { is_made_of }
import ./gauge
import ./grades
import ./incidents { are_apart, is_fault, times_covered }
import ./levels { NoiseLevel }
import ./scaling { are_few, count_ordinary, count_outsized }
import ./solver
import ./stuck
import ./trust { Standard, has_too_few, rises_under }
import ./vectors { have_size }

// The noise estimate needs this many rows that each have this many readings.
const least_rows = 10
const least_readings = 12

pub type Incident = incidents.Incident
pub type Percent = trust.Percent

pub data Options {
  // A reading is a fault if it's further from the pattern than this many times its noise level. At
  // 5, normal noise gives about one false fault in two million cells.
  fault_sigmas: F64 = 5.0,
  // A row is trusted only if at least this share of its cells are clean: neither missing nor
  // faulty. It also needs more clean cells than the pattern's rank.
  min_clean_percent: Percent = 75,
  // A row is stuck if it has at least 12 readings, all the very same and over five noise levels
  // from 0. It's never trusted, its pattern is 0, and it has no say in the other rows' answers. A
  // steady load looks the same, so if this is true, no row is stuck.
  trust_steady_rows: Bool = false,
  // A cell's noise level is `noise`, plus this percent of the pattern's absolute value there. It's
  // from 0 to 100. Whether a row is stuck goes by `noise` alone.
  noise_percent: F64 = 0.0,
  // The lowest load that cleaning may put in a faulty or missing cell, which can be any finite
  // number. A sound reading is kept even if it's lower, and only `cleaned` changes.
  floor: F64? = none,
}

// Each matrix has the shape of the readings, and rows and columns are counted from 0.
pub data Split {
  // The low-rank part, with a value for every cell.
  pattern: List<List<F64>>,
  // The reading minus the pattern at each fault, and exactly 0 everywhere else.
  errors: List<List<F64>>,
  // The readings, with the pattern in place of those that are faulty or missing, or the floor
  // where the pattern is under it.
  cleaned: List<List<F64>>,
  // The runs of faults, by row and then by column.
  incidents: List<Incident>,
  // The rows that are stuck, have too few clean cells, or have clean cells that can't show one of
  // the shapes, in order. Their cleaned values and their faults are guesses.
  untrustworthy_rows: List<Size>,
  // The columns that have too few clean cells in the trusted rows, hide a shape, or have faults so
  // common that they may be a load, in order. Their cleaned values are guesses too.
  untrustworthy_columns: List<Size>,
  // The most by which the pattern plus the error misses any reading.
  residual: F64,
  // The part of the threshold that all cells share. `threshold_at` gives a cell's whole threshold.
  fault_threshold: F64,
  // What a cell's threshold gains for each unit of the pattern's absolute value there.
  threshold_growth: F64,
  // How many shapes the pattern's rows are made of.
  rank: Size,
}

// Returns how far from the pattern a reading in this cell had to be to count as a fault. A missing
// cell has a threshold too.
pub fn Split.threshold_at(self, row: Size, column: Size) -> F64 {
  require row < @pattern.size and column < @pattern[row].size
  claim identical(result, @fault_threshold + @threshold_growth * @pattern[row][column].abs())

  Threshold { shared: @fault_threshold, growth: @threshold_growth }.at(@pattern[row][column])
}

// The two numbers to pass to `split`, as its `noise` and as the option `noise_percent`.
pub data NoiseEstimate { noise: F64, noise_percent: F64 }

pub data Cell { row: Size, column: Size }

pub type Problem =
  | bad_noise
  | bad_fault_sigmas
  | uneven_row(Size)
  | not_finite(Cell)
  | overflow
  | bad_noise_percent
  | too_few_rows
  | bad_floor

Problem is Shown {
  fn text(self) -> Text {
    match self {
      :bad_noise => "the noise level must be finite, and 0 or more"
      :bad_fault_sigmas => "fault_sigmas must be finite, and more than 0"
      :bad_noise_percent => "noise_percent must be from 0 to 100"
      :bad_floor => "the floor must be finite (no floor is none)"
      :uneven_row(row) => "row {row} isn't as long as row 0"
      :not_finite(cell) =>
        "row {cell.row}, column {cell.column} isn't finite (a missing cell is none)"
      :too_few_rows => "estimating the noise takes {least_rows} rows that each have {least_readings} readings, not all the same"
      :overflow => "the readings are so large that the pattern or an error doesn't fit in an F64"
    }
  }
}

// `noise` is the standard deviation of a sound reading about the pattern, in the readings' units.
// Rounding counts as noise, so pass 0 only for exact data. If larger loads scatter more, it's the
// part that they all share, and `options.noise_percent` is the rest.
pub fn split(readings: [List<F64?>], noise: F64, options: Options = Options {}) -> Split
    fails Problem uses nothing {
  claim never panics
  claim terminates

  // Sound input is refused only if the answer doesn't fit in floats.
  claim is_sound_input(readings, noise, options) == (succeeds or fails :overflow)

  claim if succeeds {
    has_shape_of(result.pattern, readings)
      and has_shape_of(result.errors, readings)
      and has_shape_of(result.cleaned, readings)
  }

  // The two parts add back to every observed cell.
  claim if succeeds {
    every r, row in readings {
      every c, cell in row {
        if cell is some(reading) {
          (reading - (result.pattern[r][c] + result.errors[r][c])).abs() <= result.residual
        }
      }
    }
  }

  // The residual is no larger than it has to be.
  claim if succeeds {
    result.residual == 0.0
      or cells.is_a_miss(result.residual, readings, result.pattern, result.errors)
  }

  // The faults are just the readings that are too far from the pattern, so none is a missing cell.
  claim if succeeds {
    every r, row in readings {
      every c, cell in row {
        (result.errors[r][c] != 0.0)
          == (cell is some(reading)
            and (reading - result.pattern[r][c]).abs() > result.threshold_at(r, c))
      }
    }
  }

  // An error is the reading's whole gap from the pattern.
  claim if succeeds {
    every r, row in readings {
      every c, cell in row {
        result.errors[r][c] == 0.0
          or (cell is some(reading) and result.errors[r][c] == reading - result.pattern[r][c])
      }
    }
  }

  // Nothing but a cell's own reading, pattern and threshold decides its error, down to the last
  // bit.
  claim if succeeds {
    every r, row in readings {
      every c, cell in row {
        identical(
          result.errors[r][c],
          cells.error_of(cell, result.pattern[r][c], result.threshold_at(r, c)),
        )
      }
    }
  }

  // So the residual can't cover up a wrong part. A reading is missed by no more than its threshold,
  // or by a fault's rounding. The prover only follows rounding in numbers of up to about 1e60.
  claim if succeeds {
    every r, row in readings {
      every c, cell in row {
        if cell is some(reading) {
          cells.is_close(
            reading,
            result.pattern[r][c],
            result.errors[r][c],
            result.threshold_at(r, c),
          )
        }
      }
    }
  }

  // No NaN or infinity gets out in a matrix.
  claim if succeeds {
    every r, row in readings {
      every c in 0..row.size {
        result.pattern[r][c].is_finite()
          and result.errors[r][c].is_finite()
          and result.cleaned[r][c].is_finite()
      }
    }
  }

  // A cell's threshold goes by the pattern there, and not by the reading.
  claim if succeeds {
    every r, row in result.pattern {
      every c, expected in row {
        result.threshold_at(r, c)
          == result.fault_threshold
            + options.fault_sigmas * (options.noise_percent / 100.0) * expected.abs()
      }
    }
  }

  // No cell's is under the part that they all share, and with no percent that's all there is.
  claim if succeeds {
    every r, row in result.pattern {
      every c in 0..row.size {
        result.threshold_at(r, c) >= result.fault_threshold
          and (options.noise_percent > 0.0 or result.threshold_at(r, c) == result.fault_threshold)
      }
    }
  }

  // The shared part is never under what the caller asked for.
  claim if succeeds { result.fault_threshold >= options.fault_sigmas * noise }

  // The stuck rows' readings have no say in it.
  spec counted = without_stuck(readings, noise, options)
  spec level = NoiseLevel { base: noise, share: options.noise_percent / 100.0 }

  // A few glitches can't raise it, however large they are.
  claim if succeeds and are_few(count_outsized(counted, noise), counted) {
    result.fault_threshold == options.fault_sigmas * noise
  }

  // Nor can any number, if there are ordinary readings whose faults that would hide.
  claim if succeeds and not are_few(count_ordinary(counted, noise), counted) {
    result.fault_threshold == options.fault_sigmas * noise
  }

  // Otherwise it's only raised if the pattern is so large that its rounding has to be allowed for.
  claim if succeeds {
    result.fault_threshold == options.fault_sigmas * noise or any row in result.pattern {
      any cell in row {
        result.fault_threshold <= options.fault_sigmas * (1e-8 * cell.abs())
      }
    }
  }

  // The pattern, the shared threshold and the shapes that mark a row all come from the solver's fit
  // of those readings. The rules in proved.stet compare two calls through it.
  claim if succeeds {
    fit = solver.fit(counted, column_count(readings), level)
    identical(result.pattern, fit.pattern)
      and result.rank == fit.shapes.size
      and identical(result.fault_threshold, options.fault_sigmas * fit.noise.base)
      and every r, row in readings {
        result.untrustworthy_rows.has(r)
          == (is_stuck(row, noise, options)
            or has_too_few(row, result.errors[r], standard_for(options, result.rank))
            or trust.hides_a_shape(row, result.errors[r], fit.shapes))
      }
  }

  // Each fault is in exactly one incident, no other cell is in any, and each is a whole run.
  claim if succeeds {
    are_apart(result.incidents) and every r: Size, c: Size {
      times_covered(result.incidents, r, c) == Int(is_fault(result.errors, r, c))
    }
  }

  // No incident lists a missing cell.
  claim if succeeds {
    every r, row in readings {
      every c, cell in row {
        cell is not none or times_covered(result.incidents, r, c) == 0
      }
    }
  }

  // The rank that decides which rows are trusted is the pattern's: it has no more shapes than that.
  claim if succeeds {
    any shapes: List<List<F64>> {
      shapes.size == result.rank and is_made_of(result.pattern, shapes)
    }
  }

  // Nor can the rank be so high that each row has a shape of its own.
  claim if succeeds { result.rank == 0 or result.rank < readings.size }

  // With no shapes, there is no pattern.
  claim if succeeds and result.rank == 0 {
    every row in result.pattern {
      every cell in row { cell == 0.0 }
    }
  }

  // A stuck meter is never trusted, and its pattern is 0.
  claim if succeeds {
    every r, row in readings {
      if is_stuck(row, noise, options) {
        result.untrustworthy_rows.has(r) and every cell in result.pattern[r] { cell == 0.0 }
      }
    }
  }

  // A row with too few clean cells is always marked.
  claim if succeeds {
    every r, row in readings {
      if has_too_few(row, result.errors[r], standard_for(options, result.rank)) {
        result.untrustworthy_rows.has(r)
      }
    }
  }

  // A row is marked exactly when it's stuck, has too few clean cells, or hides a blend of the
  // shapes that the pattern is made of. The arithmetic of `hides_a_shape` is only tested.
  claim if succeeds {
    any shapes: List<List<F64>> {
      shapes.size == result.rank
        and is_made_of(result.pattern, shapes)
        and every r, row in readings {
          have_size(shapes, row.size)
            and result.untrustworthy_rows.has(r)
              == (is_stuck(row, noise, options)
                or has_too_few(row, result.errors[r], standard_for(options, result.rank))
                or trust.hides_a_shape(row, result.errors[r], shapes))
        }
    }
  }

  // Whatever that arithmetic says, it marks nothing at rank 0, nor a row whose cells are all clean.
  claim if succeeds {
    every r, row in readings {
      if result.rank == 0 or trust.clean_cells(row, result.errors[r]) == row.size {
        result.untrustworthy_rows.has(r)
          == (is_stuck(row, noise, options)
            or has_too_few(row, result.errors[r], standard_for(options, result.rank)))
      }
    }
  }

  // A column with too few clean cells in the rows that aren't is always marked.
  claim if succeeds {
    every c in 0..column_count(readings) {
      if is_too_sparse(readings, options, result, c) { result.untrustworthy_columns.has(c) }
    }
  }

  // Any other is marked exactly when its faults may be a common load, or it hides a shape.
  claim if succeeds {
    fit = solver.fit(counted, column_count(readings), level)
    summary = grades.reports(counted, result.pattern, result.errors, result.untrustworthy_rows)
    in_doubt =
      trust.doubtful_columns(summary, result.pattern, fit.shapes, fit.noise, column_count(readings))
    every c in 0..column_count(readings) {
      result.untrustworthy_columns.has(c)
        == (in_doubt[c] or is_too_sparse(readings, options, result, c))
    }
  }

  // Those calls do return, which a proof that compares two splits has to know.
  claim if succeeds {
    fit = solver.fit(counted, column_count(readings), level)
    summary = grades.reports(counted, result.pattern, result.errors, result.untrustworthy_rows)
    trust.doubtful_columns(
      summary,
      result.pattern,
      fit.shapes,
      fit.noise,
      column_count(readings),
    ) returns _
  }

  // So where a common load has been wiped in a trusted row, its columns are marked.
  claim if succeeds {
    summary = grades.reports(counted, result.pattern, result.errors, result.untrustworthy_rows)
    every start in 0..=column_count(readings) - 4 {
      if common.loses_a_load(summary, start) {
        every c in start..start + 4 { result.untrustworthy_columns.has(c) }
      }
    }
  }

  // Both lists are in order, without repeats and inside the matrix.
  claim if succeeds {
    rises_under(result.untrustworthy_rows, readings.size)
      and rises_under(result.untrustworthy_columns, column_count(readings))
  }

  // Whatever the options, nobody is told to trust a row that's made up from end to end.
  claim if succeeds {
    every r, row in readings {
      result.untrustworthy_rows.has(r) or any c, cell in row {
        cell is some(reading) and identical(result.cleaned[r][c], reading)
      }
    }
  }

  // Nor a column that's made up in every trusted row.
  claim if succeeds {
    every c in 0..column_count(readings) {
      result.untrustworthy_columns.has(c) or any r, row in readings {
        not result.untrustworthy_rows.has(r)
          and row[c] is some(reading)
          and identical(result.cleaned[r][c], reading)
      }
    }
  }

  // Cleaning replaces the faulty and the missing cells, and never changes another. They get the
  // pattern, or exactly the floor if the pattern is under it.
  claim if succeeds {
    every r, row in readings {
      every c, cell in row {
        if cell is some(reading) and result.errors[r][c] == 0.0 {
          identical(result.cleaned[r][c], reading)
        } else if options.floor is some(floor) and result.pattern[r][c] < floor {
          identical(result.cleaned[r][c], floor)
        } else {
          identical(result.cleaned[r][c], result.pattern[r][c])
        }
      }
    }
  }

  // Whatever the marks, a load under the floor is never made up. The meter sent that very number,
  // and it's in no incident.
  claim if succeeds and options.floor is some(floor) {
    every r, row in readings {
      every c, cell in row {
        result.cleaned[r][c] >= floor
          or (cell is some(reading)
            and identical(result.cleaned[r][c], reading)
            and times_covered(result.incidents, r, c) == 0)
      }
    }
  }

  check_settings(noise, options)
  columns = check_readings(readings)

  // The solver gets each stuck row as one with no readings, so it can't tell the two apart.
  are_stuck = readings.map(row => not options.trust_steady_rows and stuck.looks_stuck(row, noise))
  silence = List<F64?>.filled(columns, none)
  heard =
    List.filled_by(readings.size, r => if are_stuck[r] { silence[..] } else { readings[r][..] })

  // This step keeps the proofs about the threshold quick.
  prove identical(heard[..], counted)

  stated = NoiseLevel { base: noise, share: options.noise_percent / 100.0 }
  solver.Fit { pattern, shapes, noise: used } = solver.fit(heard, columns, stated)
  rank = shapes.size
  proof factors.no_shapes_make_zeros(pattern, shapes)
  threshold = Threshold {
    shared: options.fault_sigmas * used.base,
    growth: options.fault_sigmas * used.share,
  }

  proof solver.tiny_noise_gives_tiny_threshold(used.base, pattern, options.fault_sigmas)
  errors = cells.errors(readings, pattern, threshold)
  cleaned = cells.cleaned(readings, pattern, errors, options.floor)
  residual = cells.residual(readings, pattern, errors) else fail Problem.overflow
  standard = Standard { min_clean_percent: options.min_clean_percent, rank }
  untrustworthy_rows = trust.untrustworthy_rows(readings, errors, are_stuck, shapes, standard)
  reports = grades.reports(heard, pattern, errors, untrustworthy_rows)
  are_in_doubt = trust.doubtful_columns(reports, pattern, shapes, used, columns)
  Split {
    pattern,
    errors,
    cleaned,
    incidents: incidents.group(errors),
    untrustworthy_rows,
    untrustworthy_columns: trust.untrustworthy_columns(
      readings, errors, untrustworthy_rows, are_in_doubt, standard,
    ),
    residual,
    fault_threshold: threshold.shared,
    threshold_growth: threshold.growth,
    rank,
  }
}

// Measures how the sound readings scatter about the pattern. A row counts only if it has at least
// 12 readings that aren't all the very same, and at least 10 rows have to count. It takes about as
// long as two to seven splits.
pub fn estimate_noise(readings: [List<F64?>]) -> NoiseEstimate fails Problem uses nothing {
  claim never panics
  claim terminates

  // The split accepts both numbers.
  claim if succeeds {
    result.noise.is_finite() and result.noise >= 0.0 and 0.0 <= result.noise_percent <= 100.0
  }

  // Bad readings are refused first, in any row, and then too few rows. Anything else is an
  // overflow.
  spec has_enough = readings.count(row => counts_for_estimate(row)) >= 10
  claim is_sound_matrix(readings) == not (fails :uneven_row(_) or fails :not_finite(_))
  claim (is_sound_matrix(readings) and not has_enough) == fails :too_few_rows
  claim (is_sound_matrix(readings) and has_enough) == (succeeds or fails :overflow)

  columns = check_readings(readings)
  counted = readings.filter(row => shows_scatter(row))
  if counted.size < least_rows { fail :too_few_rows }

  found = gauge.measure(counted, columns) else fail Problem.overflow
  NoiseEstimate { noise: found.base, noise_percent: 100.0 * found.share }
}

fn shows_scatter(row: [F64?]) -> Bool {
  claim result == counts_for_estimate(row)

  some(some(first)) = row.first_where(cell => cell is not none) else return false
  row.count(cell => cell is not none) >= least_readings
    and row.any(cell => cell is some(reading) and reading != first)
}

fn check_settings(noise: F64, options: Options) fails Problem {
  if not (noise.is_finite() and noise >= 0.0) { fail :bad_noise }
  if not (options.fault_sigmas.is_finite() and options.fault_sigmas > 0.0) {
    fail :bad_fault_sigmas
  }

  if not (0.0 <= options.noise_percent <= 100.0) { fail :bad_noise_percent }
  if options.floor is some(floor) and not floor.is_finite() { fail :bad_floor }
}

// Returns the number of columns. A NaN is refused and not taken as missing, since that would hide
// whatever went wrong in the caller's arithmetic.
fn check_readings(readings: [List<F64?>]) -> Size fails Problem {
  claim if succeeds {
    result == column_count(readings) and every row in readings { row.size == result }
  }

  claim succeeds == is_sound_matrix(readings)

  columns = readings.first()?.size else 0
  for row, cells_of_row in readings {
    if cells_of_row.size != columns { fail :uneven_row(row) }
    if cells_of_row.find_where(cell => cell is some(reading) and not reading.is_finite())
        is some(column) {
      fail :not_finite(Cell { row, column })
    }
  }

  columns
}

internal spec fn is_stuck(row: [F64?], noise: F64, options: Options) -> Bool {
  not options.trust_steady_rows and stuck.is_stuck(row, noise)
}

// Whether a row has at least 12 readings, and two that differ.
internal spec fn counts_for_estimate(row: [F64?]) -> Bool {
  row.count(cell => cell is not none) >= 12 and any a in row {
    any b in row { a is some(one) and b is some(other) and one != other }
  }
}

// The readings, with every cell of a stuck row missing.
internal spec fn without_stuck(readings: [List<F64?>], noise: F64, options: Options) -> [[F64?]] {
  readings.map(row => if is_stuck(row, noise, options) { row.map(_ => none) } else { row })
}

spec fn standard_for(options: Options, rank: Size) -> Standard {
  Standard { min_clean_percent: options.min_clean_percent, rank }
}

internal spec fn is_too_sparse(
  readings: [List<F64?>],
  options: Options,
  found: Split,
  column: Int,
) -> Bool {
  standard = standard_for(options, found.rank)
  trust.column_has_too_few(readings, found.errors, found.untrustworthy_rows, column, standard)
}

internal spec fn column_count(readings: [List<F64?>]) -> Int {
  if readings.is_empty() { 0 } else { readings[0].size }
}

spec fn is_sound_input(readings: [List<F64?>], noise: F64, options: Options) -> Bool {
  (noise.is_finite() and noise >= 0.0)
    and (options.fault_sigmas.is_finite() and options.fault_sigmas > 0.0)
    and 0.0 <= options.noise_percent <= 100.0
    and (if options.floor is some(floor) { floor.is_finite() })
    and is_sound_matrix(readings)
}

spec fn is_sound_matrix(readings: [List<F64?>]) -> Bool {
  every row in readings {
    row.size == readings[0].size and every cell in row {
      if cell is some(reading) { reading.is_finite() }
    }
  }
}
