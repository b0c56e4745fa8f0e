test "the slowest pace settles before the iterations run out" {
  var pace = Pace.new(F64.infinity()), iterations = 1
  loop {
    pace.pattern_moved([F64.max_value()], [0.0], 0.0)
    if pace.has_settled() { break }
    pace = pace.next()
    iterations += 1
  }

  expect iterations < max_iterations
}
