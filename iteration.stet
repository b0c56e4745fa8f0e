// The loop of principal component pursuit.
//
// It minimizes the sum of the pattern's singular values, plus a price times the sum of the errors'
// sizes, plus a squared cost for what's left as noise. See Candès, Li, Ma and Wright, "Robust
// principal component analysis?", and Zhou and others, "Stable principal component pursuit".

import ./drafts { Draft }
import ./grades { Grade }
import ./gross
import ./scaling { Row, Scaled, have_columns }
import ./settling { Pace, Shrinking }
import ./svd
import ./vectors { have_size }

// How far a singular value has to stand above the largest that noise alone would give.
pub const noise_margin = 1.25

// `error_price` is the papers' lambda. `slack` is the gap, in noise levels, at which a cell begins
// to have an error.
data Weights { error_price: F64, slack: F64 }

// What a first pursuit made of each cell, and the rows with only the cells that it found clean.
pub type Screening {
  pub readonly grades: List<List<Grade>>,
  sound_rows: List<Row>,
  weights: Weights,
}

pub spec fn Screening.has_sides(self, rows: Int, columns: Int) -> Bool {
  gross.has_sides(@grades, rows, columns)
    and @sound_rows.size == rows
    and have_columns(@sound_rows, columns)
}

// Runs the pursuit to find the gross errors. A gap of up to `least_gap` is never one.
pub fn screen(rows: [Row], columns: Size, least_gap: F64 = 0.0) -> Screening {
  proved require have_columns(rows, columns)
  claim result.has_sides(rows.size, columns)

  weights = weigh(rows, columns)
  grades = gross.grade_all(rows, columns, pursue(rows, columns, weights, :soft).pattern, least_gap)
  Screening { grades, sound_rows: gross.clean_cells(rows, columns, grades), weights }
}

// Runs the pursuit on the clean cells alone. The rows may have been screened on other scales than
// those in `scaled`, which are the draft's.
pub fn Screening.pursue_sound_cells(self, scaled: Scaled) -> Draft {
  proved require @has_sides(scaled.rows.size, scaled.columns)
  claim result.has_sides(scaled.rows.size, scaled.columns)

  var draft = pursue(@sound_rows, scaled.columns, @weights, :fading)
  for i, row in @sound_rows {
    vectors.scale(edit draft.pattern[i], row.scale / scaled.rows[i].scale)
  }

  draft
}

// These are the usual weights, with the fullest row and column in place of the matrix's sides, so
// that missing cells don't count.
fn weigh(rows: [Row], columns: Size) -> Weights {
  proved require have_columns(rows, columns)

  var fullest_row = 1, column_counts = List.filled(columns, 0)
  for row in rows {
    fullest_row = max(fullest_row, row.observed())
    for j, reading in row.readings { column_counts[j] += Int(not reading.is_nan()) }
  }

  (across, down) = (F64(fullest_row).sqrt(), F64(column_counts.max() else 0).sqrt())
  error_price = 1.0 / max(across, down)
  Weights { error_price, slack: noise_margin * (across + down) * error_price }
}

// Shrinks the errors and the singular values in turn, until both settle.
fn pursue(rows: [Row], columns: Size, weights: Weights, shrinking: Shrinking) -> Draft {
  proved require have_columns(rows, columns)
  claim result.has_sides(rows.size, columns)

  var pattern = List.filled(rows.size, List.filled(columns, 0.0))
  var pulls = copy pattern, targets = copy pattern, next_row = List.filled(columns, 0.0)
  var tracker = svd.Tracker.new(columns)
  var pace =
    Pace.new(max(vectors.largest_size(rows.map(row => vectors.largest_size(row.readings))), 1.0))
  var components = List<svd.Component>()
  for _ in 0..settling.max_iterations {
    invariant svd.fit_matrix(components, rows.size, columns)
    invariant pattern.size == rows.size and pulls.size == rows.size and targets.size == rows.size
    invariant have_size(pattern, columns)
      and have_size(pulls, columns)
      and have_size(targets, columns)
    invariant tracker.columns == columns and next_row.size == columns

    for i, row in rows {
      moved = settling.shrink_errors(
        row,
        pattern[i],
        edit pulls[i],
        edit targets[i],
        pace.step,
        weights.slack,
        shrinking,
      )
      pace.errors_moved(moved, row.least_noise(pattern[i]))
    }

    // If the stated noise level is too low, the pulls are large enough to pass for many shapes.
    components = tracker.shrink(targets, pace.step / weights.error_price, shrinking, () => {
      pace.step * svd.noise_edge(pulls, columns)
    })

    for i, row in rows {
      next_row.fill(0.0)
      for part in components {
        vectors.add_scaled(edit next_row, part.value * part.left[i], part.right)
      }

      pace.pattern_moved(pattern[i], next_row, row.least_noise(next_row))
      pattern[i].copy_from(next_row)
    }

    if pace.has_settled() { break }
    pace = pace.next()
  }

  Draft { pattern, shapes: components.map(part => part.right) }
}
