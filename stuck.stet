// Finds the meters that repeat one number all day.

// Whether a row has at least 12 readings, which are all the same and clear of the noise.
pub spec fn is_stuck(row: [F64?], noise: F64) -> Bool {
  row.count(cell => cell is not none) >= 12 and any first in row {
    first is some(number) and number.abs() > 5.0 * noise and every cell in row {
      if cell is some(reading) { reading == number }
    }
  }
}
