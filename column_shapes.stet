// Decides which columns hide a shape: what they say of it rests on one reading or none.
//
// This is the rows' rule turned on its side. A blend of the shapes is hidden from a column if
// nearly all of it is in the meters whose cells there aren't clean.

import math
import ./cholesky
import ./grades { Report, count_faults, have_columns }
import ./levels { NoiseLevel }
import ./vectors { have_size }

// A blend is hidden if its squared amounts in those meters add up to this many times what they do
// in the others. The others get one noise level for free, so a blend that nobody has isn't hidden.
const hidden_ratio = 99.0

// A meter's size is the length of its pattern, in its own noise levels. So that a few large meters
// aren't all that matters, none counts as larger than one in five of those that are clear of the
// noise, nor than the limit. Small ones aren't enlarged, since their noise would show every shape.
const clear_size = 10.0
const size_limit = 1000.0

// A meter's amounts of the shapes are `size` times `direction`, which is a unit vector or 0.
data Mix { direction: List<F64>, size: F64 }

// Tells for each column whether it hides a shape.
pub fn hide_shapes(
  reports: [Report],
  pattern: [List<F64>],
  shapes: [List<F64>],
  noise: NoiseLevel,
  columns: Size,
) -> List<Bool> {
  proved require have_columns(reports, columns) and pattern.size == reports.size
  proved require have_size(pattern, columns) and have_size(shapes, columns)
  claim result.size == columns

  // Whatever the arithmetic says, there has to be a shape, and a cell to guess.
  claim every c, hides in result {
    if hides {
      not shapes.is_empty() and any report in reports { report.grades[c] is not :clean }
    }
  }

  var mixes = pattern.map(row => mix_of(row, shapes, noise))
  for r, report in reports {
    if not has_known_mix(report) { mixes[r].size = 0.0 }
  }

  clear = mixes.map(mix => mix.size).filter(size => size > clear_size).sorted().reversed()
  limit = min(clear.get(clear.size / 5) else size_limit, size_limit)
  amounts = mixes.map(mix => mix.direction.map(share => share * min(mix.size, limit)))

  var whole = List.filled(shapes.size, List.filled(shapes.size, 0.0))
  for k in 0..shapes.size { whole[k][k] = hidden_ratio }
  for row in amounts { add_square(edit whole, hidden_ratio, row) }

  List.filled_by(columns, c => column_hides_a_shape(reports, c, amounts, whole))
}

// `whole` is the balance of a column whose cells are all clean. A blend x is hidden from a column
// if x * balance * x is under 0.
fn column_hides_a_shape(
  reports: [Report],
  column: Size,
  amounts: [List<F64>],
  whole: [List<F64>],
) -> Bool {
  proved require every report in reports { column < report.grades.size }
  proved require amounts.size == reports.size
  proved require have_size(amounts, whole.size) and have_size(whole, whole.size)

  are_clean = reports.map(report => report.grades[column] is :clean)
  if whole.is_empty() or not are_clean.has(false) { return false }

  var balance = copy whole
  for r, row in amounts {
    if not are_clean[r] { add_square(edit balance, -hidden_ratio - 1.0, row) }
  }

  if not cholesky.is_positive_definite(edit balance) { return true }

  // Leaving out one clean cell takes its square off the balance too.
  var scratch = List.filled(whole.size, 0.0)
  for r, row in amounts {
    if not are_clean[r] { continue }
    scratch.copy_from(row)
    cholesky.divide_by_factor(balance, edit scratch)
    if hidden_ratio * math.dot(scratch, scratch) > 1.0 { return true }
  }

  false
}

// A marked meter with a fault may have been fitted wrongly, even to a shape of its own.
fn has_known_mix(report: Report) -> Bool {
  match report.standing {
    :trusted => true
    :marked => count_faults(report.grades) == 0
    :broken => false
  }
}

fn mix_of(row: [F64], shapes: [List<F64>], noise: NoiseLevel) -> Mix {
  proved require have_size(shapes, row.size)
  claim result.direction.size == shapes.size

  // The sums are in units of the peak, so that they can't overflow.
  peak = vectors.largest_size(row)
  if peak == 0.0 {
    return Mix { direction: List.filled(shapes.size, 0.0), size: 0.0 }
  }

  curve = row.map(load => load / peak)
  length = vectors.length(curve)
  Mix {
    direction: shapes.map(shape => math.dot(curve, shape) / length),
    size: length / (noise.base / peak + noise.share * length / F64(row.size).sqrt()),
  }
}

// Adds the weighted product of each two of the amounts to the matrix's lower triangle.
fn add_square(edit matrix: [List<F64>], weight: F64, amounts: [F64]) {
  proved require matrix.size == amounts.size and have_size(matrix, matrix.size)
  claim have_size(matrix, matrix.size)

  for k, amount in amounts {
    vectors.add_scaled(edit matrix[k][..=k], weight * amount, amounts[..=k])
  }
}
