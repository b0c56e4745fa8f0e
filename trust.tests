test "a row needs more clean cells than the rank, however low the percentage" {
  readings: List<List<F64?>> = [[1.0, 1.0, 1.0], [1.0, none, 1.0], [1.0, 1.0, 9.0]]
  errors: List<List<F64>> = [[0.0, 0.0, 0.0], [0.0, 0.0, 0.0], [0.0, 0.0, 8.0]]
  expect untrustworthy_rows(readings, errors, [false; 3], [], Standard {
    min_clean_percent: 0,
    rank: 1,
  }).is_empty()

  expect untrustworthy_rows(readings, errors, [false; 3], [], Standard {
    min_clean_percent: 0,
    rank: 2,
  }) == [1, 2]
}

test "a column is judged by its faults and gaps in the trusted rows" {
  var readings = List.filled(5, List.filled(4, some(1.0)))
  var errors = List.filled(5, List.filled(4, 0.0))
  readings[0][1] = none
  errors[1][1] = 5.0
  errors[2][3] = 5.0
  errors[4].fill(5.0)
  expect untrustworthy_columns(readings, errors, [4], [false; 4], Standard {
    min_clean_percent: 75,
    rank: 1,
  }) == [1]
}

test "a blend can be hidden though each shape shows in the clean cells" {
  shapes: List<List<F64>> = [[0.5, 0.5, 0.5, 0.5], [-0.5, 0.5, 0.5, 0.5]]
  expect hides_a_shape([none, 1.0, 1.0, 1.0], [0.0; 4], shapes)
  expect hides_a_shape([9.0, 1.0, 1.0, 1.0], [8.0, 0.0, 0.0, 0.0], shapes)
  expect not hides_a_shape([1.0, none, none, 1.0], [0.0; 4], shapes)
}
