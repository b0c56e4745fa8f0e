// Compares each reading with the pattern.

pub spec fn has_shape_of(matrix: [List<F64>], readings: [List<F64?>]) -> Bool {
  matrix.size == readings.size and every r, row in readings { matrix[r].size == row.size }
}

// How far from the pattern a reading may be: `shared`, plus `growth` times the pattern's size.
pub data Threshold { shared: F64, growth: F64 }

pub fn Threshold.at(self, expected: F64) -> F64 {
  claim if @shared >= 0.0 and @growth >= 0.0 { not (result < 0.0) }

  @shared + @growth * expected.abs()
}

// Returns the gap from the pattern for each reading that's further than its threshold, and 0 for
// the other cells.
pub fn errors(
  readings: [List<F64?>],
  pattern: [List<F64>],
  threshold: Threshold,
) -> List<List<F64>> {
  proved require has_shape_of(pattern, readings)
  proved require threshold.shared >= 0.0
    and threshold.growth >= 0.0
    and threshold.growth.is_finite()
  claim has_shape_of(result, readings)
  claim every r, row in readings {
    every c, cell in row {
      if cell is some(reading) and (reading - pattern[r][c]).abs() > threshold.at(pattern[r][c]) {
        identical(result[r][c], reading - pattern[r][c]) and result[r][c] != 0.0
      } else {
        identical(result[r][c], 0.0)
      }
    }
  }

  claim every r, row in readings {
    every c, cell in row {
      if cell is some(reading) and reading.is_finite() and pattern[r][c].is_finite() {
        is_close(reading, pattern[r][c], result[r][c], threshold.at(pattern[r][c]))
      }
    }
  }

  List.filled_by(readings.size, r => {
    List.filled_by(
      readings[r].size,
      c => error(readings[r][c], pattern[r][c], threshold.at(pattern[r][c])),
    )
  })
}

fn error(cell: F64?, expected: F64, threshold: F64) -> F64 {
  claim if cell is some(reading)
      and reading.is_finite()
      and expected.is_finite()
      and threshold >= 0.0 {
    is_close(reading, expected, result, threshold)
  }

  if cell is some(reading) and (reading - expected).abs() > threshold {
    reading - expected
  } else {
    0.0
  }
}

pub spec fn error_of(cell: F64?, expected: F64, threshold: F64) -> F64 {
  reading = cell else return 0.0
  if (reading - expected).abs() > threshold { reading - expected } else { 0.0 }
}

// Returns the sound readings as they are, even under the floor, and fills in the other cells.
pub fn cleaned(
  readings: [List<F64?>],
  pattern: [List<F64>],
  errors: [List<F64>],
  floor: F64?,
) -> List<List<F64>> {
  proved require has_shape_of(pattern, readings) and has_shape_of(errors, readings)

  List.filled_by(readings.size, r => {
    List.filled_by(readings[r].size, c => {
      if readings[r][c] is some(reading) and errors[r][c] == 0.0 { return reading }
      if floor is some(lowest) and pattern[r][c] < lowest { lowest } else { pattern[r][c] }
    })
  })
}

// Returns the most by which the two parts miss a reading, or none if either has overflowed.
pub fn residual(readings: [List<F64?>], pattern: [List<F64>], errors: [List<F64>]) -> F64? {
  proved require has_shape_of(pattern, readings) and has_shape_of(errors, readings)
  claim if result is some(bound) {
    bound.is_finite() and every r, row in readings { adds_back(row, pattern[r], errors[r], bound) }
  }

  claim if result is some(bound) { bound == 0.0 or is_a_miss(bound, readings, pattern, errors) }
  claim if result is not none {
    every row in pattern { are_finite(row) }
  }

  claim if result is not none {
    every r, row in readings {
      every c, cell in row { cell is none or errors[r][c].is_finite() }
    }
  }

  var largest = 0.0
  for r, row in readings {
    for c, cell in row {
      invariant largest.is_finite()
      invariant adds_back(row[..c], pattern[r], errors[r], largest)

      if not pattern[r][c].is_finite() { return none }
      reading = cell else continue
      miss = (reading - (pattern[r][c] + errors[r][c])).abs()
      if not miss.is_finite() { return none }
      if miss > largest { largest = miss }
    }
  }

  largest
}

spec fn adds_back(row: [F64?], pattern: [F64], errors: [F64], bound: F64) -> Bool {
  row.size <= pattern.size and row.size <= errors.size and every c, cell in row {
    if cell is some(reading) {
      errors[c].is_finite() and (reading - (pattern[c] + errors[c])).abs() <= bound
    }
  }
}

// Whether the two parts miss some reading by exactly this much.
pub spec fn is_a_miss(
  amount: F64,
  readings: [List<F64?>],
  pattern: [List<F64>],
  errors: [List<F64>],
) -> Bool {
  has_shape_of(pattern, readings) and has_shape_of(errors, readings) and any r, row in readings {
    any c, cell in row {
      cell is some(reading) and (reading - (pattern[r][c] + errors[r][c])).abs() == amount
    }
  }
}

// Whether the two parts miss a reading by no more than the threshold, or else only by rounding.
pub spec fn is_close(reading: F64, pattern: F64, error: F64, threshold: F64) -> Bool {
  miss = (reading - (pattern + error)).abs()
  if error == 0.0 { return miss <= threshold }
  reading.abs() > 1e59 or pattern.abs() > 1e59 or miss <= rounding(reading, pattern)
}

spec fn rounding(a: F64, b: F64) -> F64 { 1e-15 * (a.abs() + b.abs()) + 1e-50 }

spec fn are_finite(numbers: [F64]) -> Bool {
  every number in numbers { number.is_finite() }
}
