// Spells out what `split` and `estimate_noise` claim, by subject. None of it is ever built.

import ./cells { has_shape_of }
import ./common
import ./factors { is_made_of }
import ./grades { Report }
import ./incidents { times_covered }
import ./pursuit { Options, Split }
import ./scaling { are_few, count_ordinary, count_outsized }
import ./solver { Fit }
import ./stuck
import ./trust { Standard, has_too_few }
import ./vectors { have_size }

// ---- Terms

pub spec fn is_sound_input(readings: [List<F64?>], noise: F64, options: Options) -> Bool {
  (noise.is_finite() and noise >= 0.0)
    and (options.fault_sigmas.is_finite() and options.fault_sigmas > 0.0)
    and 0.0 <= options.noise_percent <= 100.0
    and (if options.floor is some(floor) { floor.is_finite() })
    and is_sound_matrix(readings)
}

pub spec fn is_sound_matrix(readings: [List<F64?>]) -> Bool {
  every row in readings {
    row.size == readings[0].size and every cell in row {
      if cell is some(reading) { reading.is_finite() }
    }
  }
}

pub spec fn column_count(readings: [List<F64?>]) -> Int {
  if readings.is_empty() { 0 } else { readings[0].size }
}

pub spec fn is_stuck(row: [F64?], noise: F64, options: Options) -> Bool {
  not options.trust_steady_rows and stuck.is_stuck(row, noise)
}

// The readings, with every cell of a stuck row missing.
pub spec fn without_stuck(readings: [List<F64?>], noise: F64, options: Options) -> [[F64?]] {
  readings.map(row => if is_stuck(row, noise, options) { row.map(_ => none) } else { row })
}

// Whether a row has at least 12 readings, and two that differ.
pub spec fn counts_for_estimate(row: [F64?]) -> Bool {
  row.count(cell => cell is not none) >= 12 and any a in row {
    any b in row { a is some(one) and b is some(other) and one != other }
  }
}

pub spec fn standard_for(options: Options, rank: Size) -> Standard {
  Standard { min_clean_percent: options.min_clean_percent, rank }
}

pub spec fn is_too_sparse(
  readings: [List<F64?>],
  options: Options,
  found: Split,
  column: Int,
) -> Bool {
  standard = standard_for(options, found.rank)
  trust.column_has_too_few(readings, found.errors, found.untrustworthy_rows, column, standard)
}

// ---- The parts

pub spec fn has_a_value_for_each_cell(found: Split, readings: [List<F64?>]) -> Bool {
  has_shape_of(found.pattern, readings)
    and has_shape_of(found.errors, readings)
    and has_shape_of(found.cleaned, readings)
}

// No NaN or infinity gets out in a matrix.
pub spec fn is_finite(found: Split, readings: [List<F64?>]) -> Bool {
  require has_a_value_for_each_cell(found, readings)

  every r, row in readings {
    every c in 0..row.size {
      found.pattern[r][c].is_finite()
        and found.errors[r][c].is_finite()
        and found.cleaned[r][c].is_finite()
    }
  }
}

// The residual is no larger than it has to be.
pub spec fn has_least_residual(found: Split, readings: [List<F64?>]) -> Bool {
  found.residual == 0.0 or cells.is_a_miss(found.residual, readings, found.pattern, found.errors)
}

// The residual can't cover up a wrong part. A reading is missed by no more than its threshold, or
// by a fault's rounding. The prover only follows rounding in numbers of up to about 1e60.
pub spec fn misses_no_reading_by_much(found: Split, readings: [List<F64?>]) -> Bool {
  require has_a_value_for_each_cell(found, readings)

  every r, row in readings {
    every c, cell in row {
      if cell is some(reading) {
        cells.is_close(reading, found.pattern[r][c], found.errors[r][c], found.threshold_at(r, c))
      }
    }
  }
}

// ---- The pattern

// The pattern and the shared threshold come from the solver's fit. The rules in proved.stet compare
// two calls through it.
pub spec fn comes_from(found: Split, fit: Fit, options: Options) -> Bool {
  identical(found.pattern, fit.pattern)
    and identical(found.fault_threshold, options.fault_sigmas * fit.noise.base)
}

// The rank that decides which rows are trusted is the pattern's: it has no more shapes than that.
pub spec fn is_mixed_from(found: Split, shapes: [List<F64>]) -> Bool {
  shapes.size == found.rank and is_made_of(found.pattern, shapes)
}

// The rank can't be so high that each row has a shape of its own. With no shapes, there's no
// pattern.
pub spec fn has_low_rank(found: Split, readings: [List<F64?>]) -> Bool {
  if found.rank > 0 { return found.rank < readings.size }
  every row in found.pattern {
    every cell in row { cell == 0.0 }
  }
}

// ---- The faults

// The faults are just the readings that are too far from the pattern, so none is a missing cell.
pub spec fn faults_are_the_far_readings(found: Split, readings: [List<F64?>]) -> Bool {
  require has_a_value_for_each_cell(found, readings)

  every r, row in readings {
    every c, cell in row {
      (found.errors[r][c] != 0.0)
        == (cell is some(reading)
          and (reading - found.pattern[r][c]).abs() > found.threshold_at(r, c))
    }
  }
}

pub spec fn errors_are_whole_gaps(found: Split, readings: [List<F64?>]) -> Bool {
  require has_a_value_for_each_cell(found, readings)

  every r, row in readings {
    every c, cell in row {
      found.errors[r][c] == 0.0
        or (cell is some(reading) and found.errors[r][c] == reading - found.pattern[r][c])
    }
  }
}

// Nothing but a cell's own reading, pattern and threshold decides its error, down to the last bit.
pub spec fn errors_go_cell_by_cell(found: Split, readings: [List<F64?>]) -> Bool {
  require has_a_value_for_each_cell(found, readings)

  every r, row in readings {
    every c, cell in row {
      identical(
        found.errors[r][c],
        cells.error_of(cell, found.pattern[r][c], found.threshold_at(r, c)),
      )
    }
  }
}

// ---- The thresholds

// A cell's threshold goes by the pattern there, and not by the reading.
pub spec fn thresholds_follow_the_pattern(found: Split, options: Options) -> Bool {
  every r, row in found.pattern {
    every c, expected in row {
      found.threshold_at(r, c)
        == found.fault_threshold
          + options.fault_sigmas * (options.noise_percent / 100.0) * expected.abs()
    }
  }
}

// No cell's is under the part that they all share, and with no percent that's all there is.
pub spec fn thresholds_start_at_the_shared_one(found: Split, options: Options) -> Bool {
  every r, row in found.pattern {
    every c in 0..row.size {
      found.threshold_at(r, c) >= found.fault_threshold
        and (options.noise_percent > 0.0 or found.threshold_at(r, c) == found.fault_threshold)
    }
  }
}

// A few glitches can't raise the shared part, however large they are. Nor can any number, if there
// are ordinary readings whose faults that would hide.
pub spec fn must_keep_the_threshold(heard: [[F64?]], noise: F64) -> Bool {
  are_few(count_outsized(heard, noise), heard) or not are_few(count_ordinary(heard, noise), heard)
}

// Whether the pattern is so large that the shared part only allows for its rounding.
pub spec fn only_covers_rounding(found: Split, options: Options) -> Bool {
  any row in found.pattern {
    any cell in row {
      found.fault_threshold <= options.fault_sigmas * (1e-8 * cell.abs())
    }
  }
}

// ---- Cleaning

// Cleaning replaces the faulty and the missing cells, and never changes another. They get the
// pattern, or exactly the floor if the pattern is under it.
pub spec fn cleans_just_the_bad_cells(
  found: Split,
  readings: [List<F64?>],
  options: Options,
) -> Bool {
  require has_a_value_for_each_cell(found, readings)

  every r, row in readings {
    every c, cell in row {
      if cell is some(reading) and found.errors[r][c] == 0.0 {
        identical(found.cleaned[r][c], reading)
      } else if options.floor is some(floor) and found.pattern[r][c] < floor {
        identical(found.cleaned[r][c], floor)
      } else {
        identical(found.cleaned[r][c], found.pattern[r][c])
      }
    }
  }
}

// Whatever the marks, a load under the floor is never made up. The meter sent that very number, and
// it's in no incident.
pub spec fn makes_up_nothing_under(found: Split, readings: [List<F64?>], floor: F64) -> Bool {
  require has_a_value_for_each_cell(found, readings)

  every r, row in readings {
    every c, cell in row {
      found.cleaned[r][c] >= floor
        or (cell is some(reading)
          and identical(found.cleaned[r][c], reading)
          and times_covered(found.incidents, r, c) == 0)
    }
  }
}

// ---- The rows' marks

// A row is marked exactly when it's stuck, has too few clean cells, or hides a blend of the shapes.
// The arithmetic of `hides_a_shape` is only tested. Whatever it says, that marks nothing at rank 0,
// nor a row whose cells are all clean.
pub spec fn marks_rows_by(
  found: Split,
  readings: [List<F64?>],
  noise: F64,
  options: Options,
  shapes: [List<F64>],
) -> Bool {
  require has_a_value_for_each_cell(found, readings)

  every r, row in readings {
    may_hide = found.rank > 0 and trust.clean_cells(row, found.errors[r]) != row.size
    have_size(shapes, row.size)
      and found.untrustworthy_rows.has(r)
        == (is_stuck(row, noise, options)
          or has_too_few(row, found.errors[r], standard_for(options, found.rank))
          or (may_hide and trust.hides_a_shape(row, found.errors[r], shapes)))
  }
}

// A stuck meter is never trusted, and its pattern is 0.
pub spec fn sets_stuck_rows_aside(
  found: Split,
  readings: [List<F64?>],
  noise: F64,
  options: Options,
) -> Bool {
  require has_a_value_for_each_cell(found, readings)

  every r, row in readings {
    if is_stuck(row, noise, options) {
      found.untrustworthy_rows.has(r) and every cell in found.pattern[r] { cell == 0.0 }
    }
  }
}

// Whatever the options, nobody is told to trust a row that's made up from end to end.
pub spec fn trusts_no_made_up_row(found: Split, readings: [List<F64?>]) -> Bool {
  require has_a_value_for_each_cell(found, readings)

  every r, row in readings {
    found.untrustworthy_rows.has(r) or any c, cell in row {
      cell is some(reading) and identical(found.cleaned[r][c], reading)
    }
  }
}

// ---- The columns' marks

// A column is marked exactly when it has too few clean cells in the trusted rows, or is in doubt:
// its faults may be a common load, or it hides a shape.
pub spec fn marks_columns_by(
  found: Split,
  readings: [List<F64?>],
  options: Options,
  are_in_doubt: [Bool],
) -> Bool {
  are_in_doubt.size == column_count(readings) and every c in 0..column_count(readings) {
    found.untrustworthy_columns.has(c)
      == (are_in_doubt[c] or is_too_sparse(readings, options, found, c))
  }
}

// Where a common load has been wiped in a trusted row, its columns are marked.
pub spec fn marks_wiped_loads(found: Split, reports: [Report], columns: Int) -> Bool {
  every start in 0..=columns - 4 {
    if common.loses_a_load(reports, start) {
      every c in start..start + 4 { found.untrustworthy_columns.has(c) }
    }
  }
}

// Nobody is told to trust a column that's made up in every trusted row.
pub spec fn trusts_no_made_up_column(found: Split, readings: [List<F64?>]) -> Bool {
  require has_a_value_for_each_cell(found, readings) and is_sound_matrix(readings)

  every c in 0..column_count(readings) {
    found.untrustworthy_columns.has(c) or any r, row in readings {
      not found.untrustworthy_rows.has(r)
        and row[c] is some(reading)
        and identical(found.cleaned[r][c], reading)
    }
  }
}
