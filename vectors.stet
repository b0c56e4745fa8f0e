// Arithmetic on vectors of floats.

import math

pub spec fn have_size(vectors: [List<F64>], size: Int) -> Bool {
  every vector in vectors { vector.size == size }
}

pub fn length(vector: [F64]) -> F64 { math.dot(vector, vector).sqrt() }

pub fn scale(edit vector: [F64], factor: F64) {
  for edit x in vector { x *= factor }
}

// Returns the vector with 0 in the chosen places.
pub fn without(vector: [F64], are_chosen: [Bool]) -> List<F64> {
  proved require are_chosen.size == vector.size
  claim result.size == vector.size

  List.filled_by(vector.size, i => if are_chosen[i] { 0.0 } else { vector[i] })
}

// Adds `factor` times `vector` to `total`.
pub simd fn add_scaled(edit total: [F64], factor: F64, vector: [F64]) {
  require vector.size == total.size
  claim every i, x in total { identical(x, old total[i] + factor * vector[i]) }

  for i in 0..total.size { total[i] += factor * vector[i] }
}

// Turns two vectors by an angle, in the plane that they span.
pub simd fn rotate(edit a: [F64], edit b: [F64], cos: F64, sin: F64) {
  require a.size == b.size

  for i in 0..a.size {
    (a[i], b[i]) = (cos * a[i] - sin * b[i], sin * a[i] + cos * b[i])
  }
}

// Returns perpendicular unit vectors that span the same space. A vector that adds nothing but
// rounding to those before it is left out.
pub fn orthonormalize(take vectors: List<List<F64>>) -> List<List<F64>> {
  proved require vectors.is_empty() or have_size(vectors, vectors[0].size)
  claim result.size <= (old vectors).size
    and every unit in result { unit.size == (old vectors)[0].size }

  var basis = List<List<F64>>()
  for given in take vectors {
    var vector = given
    full_length = length(vector)
    remove_span(edit vector, basis)
    var remaining = length(vector)
    if remaining <= 1e-15 * full_length { continue }

    // When much of a vector cancels, the rounding that's left isn't perpendicular to the basis.
    if remaining < 0.5 * full_length {
      remove_span(edit vector, basis)
      if length(vector) < 0.5 * remaining { continue }
      remaining = length(vector)
    }

    scale(edit vector, 1.0 / remaining)
    basis.push(vector)
  }

  basis
}

fn remove_span(edit vector: [F64], basis: [List<F64>]) {
  proved require have_size(basis, vector.size)

  for unit in basis { add_scaled(edit vector, -math.dot(vector, unit), unit) }
}

// Returns the largest absolute value, ignoring NaNs, or 0 if there is none.
pub simd fn largest_size(vector: [F64]) -> F64 {
  claim result >= 0.0
  claim result == 0.0 or any x in vector { x.abs() == result }

  var largest = 0.0
  for x in vector {
    largest = if x.abs() > largest { x.abs() } else { largest }
  }

  largest
}

// The same for a matrix.
pub fn largest_cell(matrix: [List<F64>]) -> F64 {
  claim result >= 0.0
  claim result == 0.0 or any row in matrix {
    any x in row { x.abs() == result }
  }

  largest_size(matrix.map(row => largest_size(row)))
}

// Returns the smallest absolute value, ignoring NaNs, or infinity if there is none.
pub simd fn smallest_size(vector: [F64]) -> F64 {
  var smallest = F64.infinity()
  for x in vector {
    smallest = if x.abs() < smallest { x.abs() } else { smallest }
  }

  smallest
}

pub simd fn largest_difference(a: [F64], b: [F64]) -> F64 {
  require a.size == b.size

  var largest = 0.0
  for i in 0..a.size { largest = max(largest, (a[i] - b[i]).abs()) }
  largest
}
