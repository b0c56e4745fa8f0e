fn repeated(number: F64, count: Size) -> List<F64?> { List.filled(count, some(number)) }

test "a stuck row has twelve readings, and missing cells don't count either way" {
  gap = List<F64?>.filled(each(0, 1, 30), none)
  expect looks_stuck(gap + repeated(5.0, 6) + gap + repeated(5.0, 6), 0.02)
  expect not looks_stuck(gap + repeated(5.0, 11), 0.02)
  expect not looks_stuck(gap, 0.02)
}

test "a stuck row's readings are the very same number" {
  var row = repeated(5.0, 24)
  row[each(0, 9, 23)] = each(5.000000000000001, -5.0, 0.0)
  expect not looks_stuck(row, 0.02)
}

test "a stuck row's number is more than five noise levels from 0, on either side" {
  sign = each(1.0, -1.0)
  expect not looks_stuck(repeated(sign * 5.0, 12), 1.0)
  expect looks_stuck(repeated(sign * 5.000000000000001, 12), 1.0)
  expect not looks_stuck(repeated(sign * 0.0, 12), 0.0)
  expect looks_stuck(repeated(sign * 5e-324, 12), 0.0)
}
