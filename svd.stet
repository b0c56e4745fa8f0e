// Follows the largest singular values of a matrix that changes a little at a time.
//
// A full decomposition in each iteration of the pursuit would be wasted, since only the few values
// above a threshold are kept. So each call takes one step of subspace iteration from the last
// call's answer, and the two iterations converge together.

import math
import random
import ./settling { Shrinking }
import ./vectors { have_size }

// How many vectors are followed beyond those that are kept, so that a new shape can be noticed.
const spare_vectors = 4

// This many shapes are kept even if noise could explain them. In a small matrix, the real ones are
// no larger than that while they're being found.
const unquestioned_rank = 8

// How far a further one has to stand above the largest that noise would give. At 1.2, forty real
// shapes in 200 by 200 cells can be lost.
const edge_margin = 1.1

// Jacobi's method needs under ten sweeps. Past this many it would only be turning rounding errors.
const max_sweeps = 30

// One term of a singular value decomposition: value * left * right, with two unit vectors.
pub data Component { value: F64, left: List<F64>, right: List<F64> }

pub type Tracker { pub readonly columns: Size, probes: List<List<F64>>, rng: random.Rng }
  claim have_size(@probes, @columns)

// The seed is fixed, so that the same matrix always gives the same answer.
pub fn Tracker.new(columns: Size) -> Tracker { Tracker { columns, probes: [], rng: random.new(1) } }

// Returns the components whose values exceed the threshold, largest first, with each value shrunk.
// They're estimates, which get better with each call on a similar matrix. Beyond the first few,
// they have to exceed the noise's edge too, which is only found if there are that many.
pub fn Tracker.shrink(
  edit self,
  matrix: [List<F64>],
  threshold: F64,
  shrinking: Shrinking,
  find_edge: fn() -> F64,
) -> List<Component> {
  proved require have_size(matrix, @columns)
  claim @columns == old @columns and fit_matrix(result, matrix.size, @columns)

  @add_probes(spare_vectors)

  var components = decompose_along(matrix, @columns, @probes)
  var rank = components.count(component => component.value > threshold)
  if rank > unquestioned_rank {
    floor = max(threshold, edge_margin * find_edge())
    rank = max(components.count(component => component.value > floor), unquestioned_rank)
  }

  // One spare is always drawn afresh. Glitches among zeros can capture the others so exactly that
  // they'd never see another shape.
  wanted = min(rank + spare_vectors, min(matrix.size, @columns))
  @probes = components.first_items(max(rank, wanted - 1)).map(component => component.right)
  @add_probes(wanted)

  components.truncate(rank)
  for edit component in components {
    component.value -= match shrinking {
      :soft => threshold
      :fading => threshold * (threshold / component.value)
    }
  }

  components
}

// Returns about the largest singular value that a matrix would have if its cells had random signs.
// That's the length of a row plus that of a column, where the longer ones count for more.
pub simd fn noise_edge(matrix: [List<F64>], columns: Size) -> F64 {
  proved require have_size(matrix, columns)

  across = matrix.map(row => math.dot(row, row))
  var down = List.filled(columns, 0.0)
  for row in matrix {
    for j, cell in row { down[j] += cell * cell }
  }

  total = across.sum()
  if total == 0.0 { return 0.0 }
  (math.dot(across, across) / total).sqrt() + (math.dot(down, down) / total).sqrt()
}

fn Tracker.add_probes(edit self, wanted: Int) {
  for _ in @probes.size..wanted {
    probe = List.filled_by(@columns, _ => @rng.normal())
    @probes.push(probe)
  }
}

// Decomposes the part of the matrix that lies in the span of its products with the probes. The
// largest component comes first.
pub fn decompose_along(matrix: [List<F64>], columns: Size, probes: [List<F64>]) -> List<Component> {
  proved require have_size(matrix, columns) and have_size(probes, columns)
  claim fit_matrix(result, matrix.size, columns)

  var lefts = vectors.orthonormalize(multiply(matrix, probes))
  var rights = multiply_transposed(matrix, columns, lefts)
  make_perpendicular(edit rights, edit lefts)

  var components = List<Component>()
  while lefts.pop() is some(left) and rights.pop() is some(found) {
    invariant have_size(lefts, matrix.size) and have_size(rights, columns)
    invariant fit_matrix(components, matrix.size, columns)

    var right = found
    value = vectors.length(right)
    if value == 0.0 { continue }
    vectors.scale(edit right, 1.0 / value)
    components.push(Component { value, left, right })
  }

  components.sort_by(component => -component.value)
  components
}

// Returns the matrix times each vector, in one pass over the matrix.
simd fn multiply(matrix: [List<F64>], factors: [List<F64>]) -> List<List<F64>> {
  proved require every row in matrix { have_size(factors, row.size) }
  claim have_size(result, matrix.size)

  var products = List.filled(factors.size, List.filled(matrix.size, 0.0))
  for i, row in matrix {
    for k, factor in factors { products[k][i] = math.dot(row, factor) }
  }

  products
}

// Returns the matrix's transpose times each vector, in one pass over the matrix.
simd fn multiply_transposed(
  matrix: [List<F64>],
  columns: Size,
  factors: [List<F64>],
) -> List<List<F64>> {
  proved require have_size(matrix, columns) and have_size(factors, matrix.size)
  claim result.size == factors.size and have_size(result, columns)

  var products = List.filled(factors.size, List.filled(columns, 0.0))
  for i, row in matrix {
    for k, factor in factors { vectors.add_scaled(edit products[k], factor[i], row) }
  }

  products
}

// One-sided Jacobi: turns pairs of `rights` until all are perpendicular. Turning `lefts` by the
// same angles leaves the sum of their products unchanged. Unlike a method that squares the matrix,
// this keeps the small values accurate beside a huge one.
fn make_perpendicular(edit rights: [List<F64>], edit lefts: [List<F64>]) {
  proved require lefts.size == rights.size
  proved require rights.is_empty()
    or (have_size(rights, rights[0].size) and have_size(lefts, lefts[0].size))
  claim every i in 0..rights.size {
    rights[i].size == old rights[i].size and lefts[i].size == old lefts[i].size
  }

  for _ in 0..max_sweeps {
    var has_turned = false
    for j in 1..rights.size {
      for i in 0..j {
        (cos, sin) = perpendicular_turn(rights[i], rights[j]) else continue
        rights.edit_two(i, j, (edit a, edit b) => vectors.rotate(edit a, edit b, cos, sin))
        lefts.edit_two(i, j, (edit a, edit b) => vectors.rotate(edit a, edit b, cos, sin))
        has_turned = true
      }
    }

    if not has_turned { return }
  }
}

// Returns the cosine and sine of the smallest turn that makes two vectors perpendicular, or none if
// they already are.
fn perpendicular_turn(a: [F64], b: [F64]) -> (F64, F64)? {
  require a.size == b.size

  (aa, bb, ab) = (math.dot(a, a), math.dot(b, b), math.dot(a, b))
  if ab.abs() <= 1e-14 * aa.sqrt() * bb.sqrt() { return none }

  cot_double = (bb - aa) / (2.0 * ab)
  tan = (1.0).copysign(cot_double) / (cot_double.abs() + cot_double.hypot(1.0))
  cos = 1.0 / tan.hypot(1.0)
  (cos, cos * tan)
}

pub spec fn fit_matrix(components: [Component], rows: Int, columns: Int) -> Bool {
  every part in components { part.left.size == rows and part.right.size == columns }
}
