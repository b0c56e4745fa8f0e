import math

type Entry = Int where -3 <= it <= 3

test "any vectors become perpendicular unit vectors that span them" (given: List<[Entry; 4]>) {
  originals = given.map(entries => entries.map(entry => F64(entry)))
  basis = orthonormalize(originals)
  for i, a in basis {
    for j, b in basis { expect (math.dot(a, b) - F64(Int(i == j))).abs() < 1e-14 }
  }

  for original in originals {
    expect (basis.sum(unit => math.dot(unit, original).powi(2)) - length(original).powi(2)).abs()
      < 1e-12
  }
}

test "zero and repeated vectors are left out" {
  expect orthonormalize([[0.0, 0.0], [0.0, 2.0], [0.0, -5.0]]) == [[0.0, 1.0]]
}
