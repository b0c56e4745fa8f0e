test "in a fit to a constant, each cell has its share of the squared weights" {
  left = left_after([[1.0, 1.0, 1.0, 1.0]], [1.0, 1.0, 2.0, 0.0])
  for i, expected in [5.0 / 6.0, 5.0 / 6.0, 2.0 / 6.0, 1.0] {
    expect left[i].is_near(expected, 1e-12)
  }
}

test "with one level for all, a large meter's gaps keep less of its noise than with a percent" {
  pattern = [1.0, 1.0, 1.0, 100.0].map(size => List.filled(4, size))
  readings = pattern.map(row => row.map(load => some(load)))
  fit = Fit { pattern, shapes: [List.filled(4, 0.5)], noise: NoiseLevel { base: 1e-6 } }
  with_percent = Fit { ..fit, noise: NoiseLevel { base: 1e-6, share: 0.02 } }

  expect variance_left(readings, 4, fit)[3][0] < 0.001
  expect variance_left(readings, 4, with_percent)[3][0].is_near(0.75 * 0.75, 0.001)
}
