import random
import ./levels { NoiseLevel }

// The plain version: the spec's two steps at fixed thresholds, with a full decomposition each time.
// It shares no code with the solver.
fn plain_pursuit(
  readings: [List<F64>],
  value_threshold: F64,
  error_threshold: F64,
) -> List<List<F64>> {
  var pattern = readings.map(row => row.map(_ => 0.0))
  for _ in 0..400 {
    without_errors = List.filled_by(readings.size, i => List.filled_by(readings[i].size, j => {
      gap = readings[i][j] - pattern[i][j]
      if gap.is_nan() { return pattern[i][j] }
      readings[i][j] - gap.sign() * max(gap.abs() - error_threshold, 0.0)
    }))

    pattern = plain_shrink(without_errors, value_threshold)
  }

  pattern
}

// Takes out one singular value after another by the power method.
fn plain_shrink(matrix: [List<F64>], threshold: F64) -> List<List<F64>> {
  var rest = copy matrix, shrunk = matrix.map(row => row.map(_ => 0.0))
  loop {
    var right = List.filled_by(matrix[0].size, j => F64(j + 1).sqrt()), left = List<F64>()
    for _ in 0..20 {
      left = rest.map(row => plain_dot(row, right))
      turned = List.filled_by(right.size, j => plain_dot(rest.map(row => row[j]), left))
      right = turned.map(x => x / plain_dot(turned, turned).sqrt())
    }

    left = rest.map(row => plain_dot(row, right))
    value = plain_dot(left, left).sqrt()
    if not (value > threshold) { return shrunk }
    for i, x in left {
      for j, y in right {
        rest[i][j] -= x * y
        shrunk[i][j] += x * y * (value - threshold) / value
      }
    }
  }
}

fn plain_dot(a: [F64], b: [F64]) -> F64 {
  var total = 0.0
  for i, x in a { total += x * b[i] }
  total
}

test "the pursuit settles where the plain version does" {
  (height, width) = each((16, 9), (9, 16))
  noise = 0.05
  var rng = random.new(each(1..=2)), readings = List<List<F64>>()
  for _ in 0..height {
    (level, swing) = (1.0 + rng.float(), rng.normal())
    readings.push(List.filled_by(width, j => level + swing * F64(j).sin() + noise * rng.normal()))
  }

  for i in 0..5 {
    readings[i][rng.below(width)] += 20.0
    readings[height - 1 - i][rng.below(width)] = F64.nan()
  }

  rows = readings.map(row => Row { readings: row, noise: NoiseLevel { base: noise }, scale: 1.0 })
  found = pursue(rows, width, weigh(rows, width), :soft)

  // The sides' square roots are 3 and 4.
  value_threshold = 1.25 * noise * (3.0 + 4.0)

  // The solver's shortening step stops it up to a third of a noise level from the exact minimum.
  for i, row in plain_pursuit(readings, value_threshold, value_threshold / 4.0) {
    for j, cell in row { expect (found.pattern[i][j] - cell).abs() < 0.5 * noise }
  }
}
