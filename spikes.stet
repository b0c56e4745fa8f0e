// Finds a wild value that most of the meters report in a single column.
//
// With one noise level it can't be fitted, since it doesn't follow the meters' sizes. But a level
// that grows with the pattern would let it pass for a tall peak, which scatters as widely as the
// sizes do. What gives it away is that it's the very same number.

// A spike is more than this many times the size of the readings beside it.
const steepness = 10.0

// Returns the number that's a spike in more than half of a column's readings, for each column that
// has one.
pub fn shared_spikes(readings: [[F64?]], columns: Size) -> List<F64?> {
  proved require every row in readings { row.size == columns }
  claim result.size == columns

  List.filled_by(columns, c => {
    spikes = readings.filter_map(row => spike_at(row, c)).sorted()
    middle = try spikes.get(spikes.size / 2)
    observed = readings.count(row => row[c] is not none)
    if 2 * spikes.count(spike => spike == middle) > observed { middle } else { none }
  })
}

// Returns the reading if it's a spike, beside the nearest readings that the row has.
fn spike_at(row: [F64?], column: Size) -> F64? {
  reading = try try row.get(column)
  before = row[..column].last_where(cell => cell is not none) else none
  after = row[column + 1..].first_where(cell => cell is not none) else none
  if before is none and after is none { return none }

  beside = max((before else 0.0).abs(), (after else 0.0).abs())
  if reading.abs() > steepness * beside { reading } else { none }
}
