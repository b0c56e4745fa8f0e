test "each row is its scale times its mix of the shapes" {
  factors = Factors {
    shapes: [[1.0, 0.0, 2.0], [0.0, 1.0, -1.0]],
    amounts: [[3.0, 4.0], [0.0, 1.0]],
    scales: [1.0, 10.0],
  }

  expect factors.multiply(3) == [[3.0, 4.0, 2.0], [0.0, 10.0, -10.0]]
}
