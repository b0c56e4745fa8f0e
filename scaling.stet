// Puts the rows on a common scale.
//
// The pursuit takes a row that's far larger than the others for a row of errors, so one factory
// among houses would be all faults. Dividing a row by its size changes neither the pattern's rank
// nor which cells are wrong, and it keeps the arithmetic far from overflow in any units.

import ./averages { usual_size }
import ./levels { NoiseLevel, gross_sigmas }
import ./spikes { shared_spikes }
import ./vectors

// The least noise that's assumed, as a share of the typical reading. Without it, the solver's own
// rounding would be reported as faults.
const least_noise_share = 1e-9

// The pattern doesn't reach for scaled readings beyond this. It would leave too few digits for the
// ordinary ones.
pub const reach = 1e6

// A row's readings and their noise level, both divided by `scale`. A missing reading is NaN, which
// lets the inner loops run on plain floats.
pub data Row { readings: List<F64>, noise: NoiseLevel, scale: F64 }

// The lowest level that any of the row's cells has.
pub fn Row.least_noise(self, pattern: [F64]) -> F64 {
  if @noise.share == 0.0 { @noise.base } else { @noise.at(vectors.smallest_size(pattern)) }
}

pub fn Row.observed(self) -> Size { @readings.count(reading => not reading.is_nan()) }

pub fn Row.usual_size(self) -> F64? {
  usual_size(@readings.filter_map(reading => if reading.is_nan() { none } else { reading.abs() }))
}

// The gap from a pattern of `load` that noise can't explain. The solver goes by this and not by the
// caller's threshold, so that the pattern is the same whichever faults the caller wants to hear
// about.
pub inline fn Row.gross_gap(self, load: F64 = 0.0) -> F64 { gross_sigmas * @noise.at(load) }

// Whether a reading is a gross error, and more than `least_gap` from the pattern. A missing one
// isn't.
pub inline fn Row.is_gross(self, j: Size, expected: F64, least_gap: F64 = 0.0) -> Bool {
  proved require j < @readings.size

  gap = (@readings[j] - expected).abs()
  gap > @gross_gap(expected) and gap > least_gap
}

pub fn Row.count_gross(self, pattern: [F64]) -> Size {
  proved require pattern.size == @readings.size

  var count: Size = 0
  for j, expected in pattern {
    if @is_gross(j, expected) { count += 1 }
  }

  count
}

// Returns the row with its readings missing in the chosen columns.
pub fn Row.without(self, are_chosen: [Bool]) -> Row {
  proved require are_chosen.size == @readings.size
  claim result.readings.size == @readings.size

  readings =
    List.filled_by(@readings.size, j => if are_chosen[j] { F64.nan() } else { @readings[j] })
  Row { readings, noise: @noise, scale: @scale }
}

// `noise` is in the caller's units.
pub type Scaled {
  pub readonly rows: List<Row>,
  pub readonly columns: Size,
  pub readonly noise: NoiseLevel,
}
  claim have_columns(@rows, @columns)

pub fn Scaled.only(self, chosen: [Int]) -> Scaled {
  proved require every i in chosen { 0 <= i < @rows.size }
  claim result.rows.size == chosen.size and result.columns == @columns

  rows = List.filled_by(chosen.size, k => @rows[chosen[k]])
  Scaled { rows, columns: @columns, noise: @noise }
}

// Returns the same rows, with every reading missing in the chosen columns.
pub fn Scaled.without_columns(self, are_chosen: [Bool]) -> Scaled {
  proved require are_chosen.size == @columns
  claim result.rows.size == @rows.size and result.columns == @columns

  rows = @rows.map(row => row.without(are_chosen))
  Scaled { rows, columns: @columns, noise: @noise }
}

pub spec fn have_columns(rows: [Row], columns: Int) -> Bool {
  every row in rows { row.readings.size == columns }
}

// Returns the usual size of the readings that are above zero and under the ceiling, or 0 if there
// are none.
pub fn typical_size(readings: [[F64?]], stated_noise: F64, ceiling: F64) -> F64 {
  proved require stated_noise >= 0.0
  claim result >= 0.0
  claim if must_keep_noise(readings, stated_noise) { 1e-9 * result <= stated_noise }

  may_raise = may_raise_noise(readings, stated_noise)
  candidates = readings.flat_map(row => sizes(row).filter(size => {
    0.0 < size < ceiling and (may_raise or least_noise_share * size <= stated_noise)
  }))

  usual_size(candidates) else 0.0
}

// Whether the readings that are too large for the stated noise level may count as typical.
fn may_raise_noise(readings: [[F64?]], noise: F64) -> Bool {
  claim if result { not must_keep_noise(readings, noise) }

  observed = readings.sum(row => i128(row.count(cell => cell is not none)))
  outsized = readings.sum(row => {
    i128(row.count(cell => cell is some(reading) and least_noise_share * reading.abs() > noise))
  })

  // Among zeros, even a single glitch would be typical. A pattern has to fill more cells than a
  // side of the matrix does, so fewer readings than that have no say.
  if not is_many(outsized, observed) { return false }

  // Broken meters can outnumber the sound ones, whose faults a higher level would hide.
  ordinary = readings.sum(row => {
    i128(row.count(cell => {
      cell is some(reading)
        and reading.abs() > gross_sigmas * noise
        and least_noise_share * reading.abs() <= noise
    }))
  })

  not is_many(ordinary, observed) and (noise == 0.0 or not outsized_are_one_size(readings, noise))
}

fn is_many(count: i128, observed: i128) -> Bool {
  proved require count >= 0 and observed >= 0
  claim result == (count * count > observed)

  count > 0 and count > observed / count
}

// Whether most of the outsized readings are the very same size, as noisy readings never are.
fn outsized_are_one_size(readings: [[F64?]], noise: F64) -> Bool {
  outsized = readings.flat_map(row => sizes(row).filter(size => least_noise_share * size > noise))
  usual = usual_size(outsized) else return false
  2 * outsized.count(size => size == usual) > outsized.size
}

pub fn scale_rows(readings: [[F64?]], columns: Size, stated: NoiseLevel, typical: F64) -> Scaled {
  proved require every row in readings { row.size == columns }
  claim result.rows.size == readings.size and every r, row in readings {
    if is_silent(row) { result.rows[r].observed() == 0 }
  }

  noise = NoiseLevel { ..stated, base: max(stated.base, least_noise_share * typical) }

  // Small rows aren't enlarged, since they may be nothing but noise.
  least_scale = max(max(typical, noise.base), F64.smallest_normal())
  hidden = if noise.share == 0.0 {
    List<F64?>.filled(columns, none)
  } else {
    shared_spikes(readings, columns)
  }

  rows = readings.map(row => {
    scale = max(usual_size(sizes(row)) else 0.0, least_scale)
    scaled = List.filled_by(columns, c => {
      if row[c] is some(reading) and hidden[c] != reading { reading / scale } else { F64.nan() }
    })

    Row { readings: scaled, noise: noise.divided_by(scale), scale }
  })

  Scaled { rows, columns, noise }
}

fn sizes(row: [F64?]) -> List<F64> { row.filter_map(cell => cell.map(reading => reading.abs())) }

pub spec fn is_silent(row: [F64?]) -> Bool {
  every cell in row { cell is none }
}

pub spec fn must_keep_noise(readings: [[F64?]], noise: F64) -> Bool {
  are_few(count_outsized(readings, noise), readings)
    or not are_few(count_ordinary(readings, noise), readings)
}

// How many readings are more than a billion times the noise level.
pub spec fn count_outsized(readings: [[F64?]], noise: F64) -> Int {
  readings.sum(row => row.count(cell => cell is some(reading) and 1e-9 * reading.abs() > noise))
}

// How many readings stand clear of the noise, without being outsized.
pub spec fn count_ordinary(readings: [[F64?]], noise: F64) -> Int {
  readings.sum(row => row.count(cell => {
    cell is some(reading) and reading.abs() > 5.0 * noise and 1e-9 * reading.abs() <= noise
  }))
}

// Whether a count is no more than the square root of the number of readings.
pub spec fn are_few(count: Int, readings: [[F64?]]) -> Bool {
  count * count <= readings.sum(row => row.count(cell => cell is not none))
}
