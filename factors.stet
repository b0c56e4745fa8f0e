// Builds the pattern from its shapes, so that it can't have more of them than its rank says.

import ./vectors { have_size }

// Row r of the pattern is `scales[r]` times the sum of each `amounts[r][k] * shapes[k]`. The scale
// is kept apart since an amount in the caller's units could overflow where no cell does.
pub data Factors { shapes: List<List<F64>>, amounts: List<List<F64>>, scales: List<F64> }

pub fn Factors.multiply(self, columns: Size) -> List<List<F64>> {
  proved require @fit_together(columns)
  claim result.size == @scales.size and have_size(result, columns)
  claim @make(result)
  claim every r, amounts in @amounts {
    if (every amount in amounts { amount == 0.0 }) { are_zeros(result[r]) }
  }

  List.filled_by(@scales.size, r => {
    mix(@amounts[r], @shapes, columns).map(cell => cell * @scales[r])
  })
}

// Returns the sum of each amount times its shape.
fn mix(amounts: [F64], shapes: [List<F64>], columns: Size) -> List<F64> {
  proved require amounts.size == shapes.size and have_size(shapes, columns)
  claim result.size == columns
  claim every c, cell in result { identical(cell, mixed(amounts, shapes, c)) }

  var row = List.filled(columns, 0.0)
  for k, shape in shapes { vectors.add_scaled(edit row, amounts[k], shape) }

  row
}

// Whether every row of the pattern is a mix of these shapes.
pub spec fn is_made_of(pattern: [List<F64>], shapes: [List<F64>]) -> Bool {
  any factors: Factors {
    identical(factors.shapes[..], shapes) and factors.make(pattern)
  }
}

pub spec fn Factors.make(self, pattern: [List<F64>]) -> Bool {
  pattern.size == @scales.size and every r, row in pattern {
    @fit_together(row.size)
      and every c, cell in row { identical(cell, mixed(@amounts[r], @shapes, c) * @scales[r]) }
  }
}

pub spec fn Factors.fit_together(self, columns: Int) -> Bool {
  @amounts.size == @scales.size
    and have_size(@shapes, columns)
    and have_size(@amounts, @shapes.size)
}

// The sum of each amount times its shape's height in one column.
spec fn mixed(amounts: [F64], shapes: [List<F64>], column: Int) -> F64 {
  claim if (every amount in amounts { amount == 0.0 }) { result == 0.0 or result.is_nan() }

  amount = amounts.last() else return 0.0
  last = amounts.size - 1
  mixed(amounts[..last], shapes, column) + amount * (shapes.get(last)?.get(column) else 0.0)
}

// An infinite scale would give a NaN, which is refused later as an overflow.
pub spec fn are_zeros(row: [F64]) -> Bool {
  every cell in row { cell == 0.0 or cell.is_nan() }
}

pub proof fn no_shapes_make_zeros(pattern: [List<F64>], shapes: [List<F64>]) {
  claim if shapes.is_empty() and is_made_of(pattern, shapes) {
    every row in pattern { are_zeros(row) }
  }
}
