test "a run may hold errors of both signs, and ends with its row" {
  expect group([[0.0, 3.0, -2.0], [1.0, 0.0, 0.0], [0.0, 4.0, 0.0]]) == [
    Incident { row: 0, start: 1, end: 3 },
    Incident { row: 1, start: 0, end: 1 },
    Incident { row: 2, start: 1, end: 2 },
  ]
}

expect group([[0.0, -0.0], [0.0, 0.0]]).is_empty()
