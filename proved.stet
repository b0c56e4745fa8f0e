// Rules that compare two calls.

import ./grades
import ./incidents { times_covered }
import ./promises { column_count, counts_for_estimate, is_stuck, is_too_sparse, without_stuck }
import ./pursuit { Options, Split, estimate_noise, split }
import ./scaling { is_silent }
import ./trust

// Only `trust_steady_rows` and `noise_percent` can change it.
pub proof fn options_leave_the_pattern(readings: [List<F64?>], noise: F64, a: Options, b: Options) {
  require a.trust_steady_rows == b.trust_steady_rows and identical(a.noise_percent, b.noise_percent)
  claim if split(readings, noise, a) returns first and split(readings, noise, b) returns second {
    identical(first.pattern, second.pattern) and first.rank == second.rank
  }
}

pub proof fn a_floor_changes_only_cleaned(
  readings: [List<F64?>],
  noise: F64,
  options: Options,
  floor: F64,
) {
  require options.floor is none and floor.is_finite()

  spec with_floor = Options { ..options, floor }

  // It doesn't decide whether there's an answer.
  claim (split(readings, noise, options) returns _)
    == (split(readings, noise, with_floor) returns _)

  claim if split(readings, noise, options) returns a
      and split(readings, noise, with_floor) returns b {
    identical(Split { ..b, cleaned: a.cleaned }, a)
  }

  // A cleaned value changes only if it was under the floor, and then it's exactly the floor.
  claim if split(readings, noise, options) returns a
      and split(readings, noise, with_floor) returns b {
    every r, row in a.cleaned {
      every c, load in row {
        identical(b.cleaned[r][c], load) or (load < floor and identical(b.cleaned[r][c], floor))
      }
    }
  }
}

pub proof fn stuck_rows_leave_the_pattern(
  readings: [List<F64?>],
  others: [List<F64?>],
  noise: F64,
  options: Options,
) {
  require only_lack_stuck_rows(others, readings, noise, options)

  claim if split(readings, noise, options) returns a and split(others, noise, options) returns b {
    a.rank == b.rank
      and identical(a.fault_threshold, b.fault_threshold)
      and identical(a.threshold_growth, b.threshold_growth)
      and identical(a.pattern, b.pattern)
  }

  // The solver is given the same matrix in both calls.
  prove column_count(readings) == column_count(others)
  prove identical(without_stuck(readings, noise, options), without_stuck(others, noise, options))
}

pub proof fn stuck_rows_have_no_say(
  readings: [List<F64?>],
  others: [List<F64?>],
  noise: F64,
  options: Options,
) {
  require only_lack_stuck_rows(others, readings, noise, options)

  claim if split(readings, noise, options) returns a and split(others, noise, options) returns b {
    every r, row in readings {
      if not is_stuck(row, noise, options) {
        identical(a.errors[r], b.errors[r])
          and identical(a.cleaned[r], b.cleaned[r])
          and every c: Size {
            times_covered(a.incidents, r, c) == times_covered(b.incidents, r, c)
          }
      }
    }
  }

  claim if split(readings, noise, options) returns a and split(others, noise, options) returns b {
    every r in 0..readings.size { a.untrustworthy_rows.has(r) == b.untrustworthy_rows.has(r) }
  }

  stuck_rows_leave_the_pattern(readings, others, noise, options)

  // The solver is given the same matrix, so it returns the same shapes too.
  prove column_count(readings) == column_count(others)
  prove identical(without_stuck(readings, noise, options), without_stuck(others, noise, options))

  // So every cell has the same threshold in both, and the same reading has the same error.
  if split(readings, noise, options) returns a and split(others, noise, options) returns b {
    prove every r, row in readings {
      if not is_stuck(row, noise, options) {
        every c in 0..row.size { identical(a.errors[r][c], b.errors[r][c]) }
      }
    }

    prove every r, row in readings {
      if not is_stuck(row, noise, options) { identical(a.errors[r], b.errors[r]) }
    }

    prove every r, row in readings {
      if not is_stuck(row, noise, options) {
        identical(others[r], row) and not is_stuck(others[r], noise, options)
      }
    }

    prove every r, row in readings {
      if not is_stuck(row, noise, options) {
        a.untrustworthy_rows.has(r) == b.untrustworthy_rows.has(r)
      }
    }
  }

  // A stuck row is marked in both, since one with no readings is never trusted either.
  if split(others, noise, options) returns b {
    prove every r, row in readings {
      if is_stuck(row, noise, options) { b.untrustworthy_rows.has(r) }
    }
  }
}

pub proof fn stuck_rows_mark_no_column(
  readings: [List<F64?>],
  others: [List<F64?>],
  noise: F64,
  options: Options,
) {
  require only_lack_stuck_rows(others, readings, noise, options)

  claim if split(readings, noise, options) returns a and split(others, noise, options) returns b {
    every row in readings {
      every c in 0..row.size {
        a.untrustworthy_columns.has(c) == b.untrustworthy_columns.has(c)
      }
    }
  }

  stuck_rows_have_no_say(readings, others, noise, options)
  if split(readings, noise, options) returns a and split(others, noise, options) returns b {
    trust.columns_ignore_marked_rows(
      readings, a.errors, a.untrustworthy_rows, others, b.errors, b.untrustworthy_rows,
    )

    // The other reasons to mark a column go by the solver's fit and the reports, and a stuck row is
    // silent in both.
    heard = without_stuck(readings, noise, options)
    prove column_count(readings) == column_count(others)
    prove identical(heard, without_stuck(others, noise, options))

    grades.reports_ignore_silent_rows(
      heard, a.pattern, a.errors, a.untrustworthy_rows, b.errors, b.untrustworthy_rows,
    )

    // Only the trusted rows count toward a column's clean cells, and those are the same in both.
    prove every c in 0..column_count(readings) {
      is_too_sparse(readings, options, a, c) == is_too_sparse(others, options, b, c)
    }

    prove every c in 0..column_count(readings) {
      a.untrustworthy_columns.has(c) == b.untrustworthy_columns.has(c)
    }
  }
}

// The estimate depends on nothing but the rows that count, in their order.
pub proof fn other_rows_leave_the_estimate(readings: [List<F64?>], others: [List<F64?>]) {
  require identical(
    readings.filter(row => counts_for_estimate(row)),
    others.filter(row => counts_for_estimate(row)),
  )

  claim if estimate_noise(readings) returns a and estimate_noise(others) returns b {
    identical(a, b)
  }
}

// So a stuck or silent meter never changes it, whatever the noise level that makes it stuck.
pub proof fn stuck_and_silent_rows_never_count(row: [F64?], noise: F64, options: Options) {
  claim if is_stuck(row, noise, options) or is_silent(row) { not counts_for_estimate(row) }
}

// Whether `others` is the same matrix, with every cell missing in some or all of the stuck rows.
spec fn only_lack_stuck_rows(
  others: [List<F64?>],
  readings: [List<F64?>],
  noise: F64,
  options: Options,
) -> Bool {
  others.size == readings.size and every r, row in readings {
    identical(others[r], row)
      or (is_stuck(row, noise, options) and others[r].size == row.size and is_silent(others[r]))
  }
}
