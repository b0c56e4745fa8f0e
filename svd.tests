import math { pi }

// The kth of `size` perpendicular unit vectors.
fn wave(k: Int, size: Size) -> List<F64> {
  height = (2.0 / F64(size + 1)).sqrt()
  List.filled_by(size, i => height * (pi * F64((k + 1) * (i + 1)) / F64(size + 1)).sin())
}

fn with_singular_values(values: [F64], rows: Size, columns: Size) -> List<List<F64>> {
  var matrix = List.filled(rows, List.filled(columns, 0.0))
  for k, value in values {
    for i, weight in wave(k, rows) {
      vectors.add_scaled(edit matrix[i], value * weight, wave(k, columns))
    }
  }

  matrix
}

fn settled_components(
  matrix: [List<F64>],
  threshold: F64,
  shrinking: Shrinking = :soft,
  edge: F64 = 0.0,
) -> List<Component> {
  var tracker = Tracker.new(matrix[0].size)
  for _ in 0..20 { _ = tracker.shrink(matrix, threshold, shrinking, () => edge) }
  tracker.shrink(matrix, threshold, shrinking, () => edge)
}

test "values above the threshold are lowered by it, and the rest are dropped" {
  (rows, columns) = each((30, 12), (12, 30), (12, 12))
  values = [90.0, 50.0, 50.0, 20.0, 9.0, 8.0, 7.0, 1.5, 1.0, 0.7, 0.5, 0.1]
  components = settled_components(with_singular_values(values, rows, columns), 2.0)
  expect components.size == 7

  expected = with_singular_values([88.0, 48.0, 48.0, 18.0, 7.0, 6.0, 5.0], rows, columns)
  for i, row in expected {
    for j, cell in row {
      expect (components.sum(it => it.value * it.left[i] * it.right[j]) - cell).abs() < 1e-9
    }
  }
}

test "fading takes less off the larger values" {
  components = settled_components(with_singular_values([100.0, 4.0, 1.0], 9, 6), 2.0, :fading)
  expect components.map(component => component.value.round_to(9)) == [99.96, 3.0]
}

test "a small value is accurate beside one that's ten billion times larger" {
  components = settled_components(with_singular_values([1e10, 1.0], 20, 8), 0.25)
  expect components.size == 2
  expect (components[1].value - 0.75).abs() < 1e-5
}

test "every value is found when all exceed the threshold" {
  components = settled_components(with_singular_values([6.0, 5.0, 4.0, 3.0, 2.0], 5, 9), 1.0)
  expect components.map(component => component.value.round_to(9)) == [5.0, 4.0, 3.0, 2.0, 1.0]
}

test "a matrix of zeros has no components" {
  expect settled_components(with_singular_values([], 3, 3), 0.0).is_empty()
}

test "beyond the first eight, a value has to exceed the noise's edge too" {
  matrix = with_singular_values(List.filled_by(12, k => F64(120 - 10 * k)), 14, 14)
  (edge, rank) = each((0.0, 12), (20.0, 10), (1000.0, 8))
  expect settled_components(matrix, 1.0, edge: edge).size == rank
}
