// Sums up a list of numbers in ways that a few glitches can't move.

import sorted

// Returns the size that a third of the sizes exceed. Glitches don't move it, and unlike the median
// it isn't zero for a meter that's idle half of the day.
pub fn usual_size(candidates: [F64]) -> F64? {
  claim if result is some(size) {
    any candidate in candidates { identical(candidate, size) }
  }

  if candidates.is_empty() { return none }
  at = (candidates.size - 1) * 2 / 3

  // Sizes are in the same order as their bits, and the prover only follows a selection of integers.
  var bits = candidates.map(size => size.bits())
  sorted.select_nth(edit bits, at, (a, b) => a < b)
  F64.from_bits(bits[at])
}

// The sizes are 0 or more, and an infinite one counts. Returns 0 if there are none.
pub fn median_size(sizes: [F64]) -> F64 {
  if sizes.is_empty() { return 0.0 }
  var bits = sizes.map(size => size.bits())
  sorted.select_nth(edit bits, sizes.size / 2, (a, b) => a < b)
  F64.from_bits(bits[sizes.size / 2])
}

// The numbers may have either sign, and only the finite ones count. Returns 0 if there are none.
pub fn finite_median(numbers: [F64]) -> F64 {
  finite = numbers.filter(number => number.is_finite()).sorted()
  finite.get(finite.size / 2) else 0.0
}

// Whether most of the readings, and at least three, are one number but for the rounding of scaling.
pub fn are_one_number(readings: [F64]) -> Bool {
  middle = readings.sorted().get(readings.size / 2) else return false
  same = readings.count(reading => reading == middle or (reading / middle - 1.0).abs() < 1e-14)
  same >= 3 and 2 * same > readings.size
}
