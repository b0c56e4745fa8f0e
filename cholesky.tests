test "three equations are solved exactly" {
  var matrix: List<List<F64>> = [[4.0, 12.0, -16.0], [12.0, 37.0, -43.0], [-16.0, -43.0, 98.0]]
  var values = [-68.0, -191.0, 364.0]
  solve(edit matrix, edit values)
  expect values == [1.0, -2.0, 3.0]
}

test "a matrix is positive definite only if every direction is, and not just each axis" {
  (corner, expected) = each((1.9, true), (-1.9, true), (2.0, false), (-2.1, false))
  var matrix: List<List<F64>> = [[1.0, corner], [corner, 4.0]]
  expect is_positive_definite(edit matrix) == expected
}
