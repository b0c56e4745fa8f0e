fn is_blank_row(readings: [F64]) -> Bool { is_blank(kinds_of(readings)) }

test "a blank row has more than nine zeros for each stray reading" {
  expect is_blank_row(List.filled(10, 0.0) + [5.0])
  expect not is_blank_row(List.filled(9, 0.0) + [5.0])
}

test "no number of zeros outweighs two readings in a row, or one beside a gap" {
  expect not is_blank_row(List.filled(1000, 0.0) + [5.0, each(5.0, F64.nan())])
}

test "a row with no readings isn't blank" { expect not is_blank_row([F64.nan()]) }
