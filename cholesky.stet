// Solves a small system of linear equations, or tells whether its matrix is positive definite.

import math
import ./vectors { have_size }

// Replaces `values` with the x for which matrix * x = values. The matrix has to be symmetric and
// positive definite. Only its lower triangle is read, and that's overwritten.
pub fn solve(edit matrix: [List<F64>], edit values: [F64]) {
  require matrix.size == values.size
  proved require have_size(matrix, matrix.size)
  claim have_size(matrix, matrix.size)

  factor(edit matrix)
  divide_by_factor(matrix, edit values)
  for i, row in reverse matrix {
    values[i] /= row[i]
    for j in 0..i { values[j] -= values[i] * row[j] }
  }
}

// Replaces `values` with the x for which factor * x = values, where the factor is a lower triangle.
pub fn divide_by_factor(triangle: [List<F64>], edit values: [F64]) {
  require triangle.size == values.size
  proved require have_size(triangle, triangle.size)

  for i, row in triangle {
    values[i] = (values[i] - math.dot(row[..i], values[..i])) / row[i]
  }
}

// Whether x * matrix * x is above 0 for every x but 0, where the matrix is symmetric. Only its
// lower triangle is read, and that's replaced with its Cholesky factor.
pub fn is_positive_definite(edit matrix: [List<F64>]) -> Bool {
  proved require have_size(matrix, matrix.size)
  claim have_size(matrix, matrix.size)
  claim if matrix.is_empty() { result }

  factor(edit matrix)
  for i, row in matrix {
    if not (row[i] > 0.0) { return false }
  }

  true
}

// Replaces the lower triangle with its Cholesky factor. If the matrix isn't positive definite, that
// has a 0 or a NaN on its diagonal.
fn factor(edit matrix: [List<F64>]) {
  proved require have_size(matrix, matrix.size)
  claim have_size(matrix, matrix.size)

  for i in 0..matrix.size {
    for j in 0..=i {
      rest = matrix[i][j] - math.dot(matrix[i][..j], matrix[j][..j])
      matrix[i][j] = if j == i { rest.sqrt() } else { rest / matrix[j][j] }
    }
  }
}
