// Tells the meters that have something to say from those that don't.
//
// "Idle" means something different to each rule that asks, so each sense has its own name:
// - A row or a column is blank if it's exact zeros, but for a few stray readings. That goes by the
//   readings alone, since it's asked when the pattern is in doubt.
// - A row shows a load if its pattern is clear of the noise.
// - A row is informative if shapes could be learned from it, which takes more than a load.
//
// The marks go by what a caller can see, so they have their own sense, `Report.reads_only_zero`.

import ./scaling { Row }
import ./vectors

// A blank row or column has more than this many zeros for each stray reading.
const zeros_per_stray = 9

// A stray reading has zeros on both sides in its row. Any other may be part of a load.
pub type Kind = missing | zero | stray | load

pub fn kinds_of(readings: [F64]) -> List<Kind> {
  claim result.size == readings.size

  List.filled_by(readings.size, j => {
    if readings[j].is_nan() { return Kind.missing }
    if readings[j] == 0.0 { return Kind.zero }
    is_stray =
      (j == 0 or readings[j - 1] == 0.0) and (j + 1 == readings.size or readings[j + 1] == 0.0)
    if is_stray { Kind.stray } else { Kind.load }
  })
}

pub fn is_blank(cells: [Kind]) -> Bool {
  not cells.has(:load)
    and cells.count(kind => kind is :zero) > zeros_per_stray * cells.count(kind => kind is :stray)
}

pub fn shows_load(row: Row, pattern: [F64]) -> Bool {
  vectors.largest_size(pattern) > row.gross_gap()
}

// Whether the readings that are clear of the noise differ, as a run of glitches often doesn't.
pub fn has_varied_loads(row: Row) -> Bool {
  loads = row.readings.filter(reading => reading.abs() > row.gross_gap())
  loads.any(load => load != loads[0])
}

// Whether the row has most of its readings, and a load that varies. The pattern may have lost that
// load, so the readings can show it instead.
pub fn is_informative(row: Row, pattern: [F64]) -> Bool {
  2 * row.observed() > row.readings.size
    and has_varied_loads(row)
    and (shows_load(row, pattern) or (row.usual_size() else 0.0) > row.gross_gap())
}
