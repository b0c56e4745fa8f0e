test "it solves three equations" {
  var matrix: List<List<F64>> = [[4.0, 12.0, -16.0], [12.0, 37.0, -43.0], [-16.0, -43.0, 98.0]]
  var values = [-68.0, -191.0, 364.0]
  solve(edit matrix, edit values)
  expect values == [1.0, -2.0, 3.0]
}
