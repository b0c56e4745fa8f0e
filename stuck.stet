// Finds the meters that repeat one number all day.

// A sound meter can repeat itself for a while.
const least_readings = 12

// A meter that stays within this many noise levels of 0 is idle.
const idle_sigmas = 5.0

pub fn looks_stuck(row: [F64?], noise: F64) -> Bool {
  claim result == is_stuck(row, noise)

  some(some(number)) = row.first_where(cell => cell is not none) else return false
  number.abs() > idle_sigmas * noise
    and row.all(cell => cell is none or cell == number)
    and row.count(cell => cell is not none) >= least_readings
}

// Whether a row has at least 12 readings, which are all the same and clear of the noise.
pub spec fn is_stuck(row: [F64?], noise: F64) -> Bool {
  row.count(cell => cell is not none) >= 12 and any first in row {
    first is some(number) and number.abs() > 5.0 * noise and every cell in row {
      if cell is some(reading) { reading == number }
    }
  }
}
