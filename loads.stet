// Wins back a common load that the pursuit took for errors.
//
// A short load is cheaper as errors unless a large share of the meters have it. What gives it away
// is that those errors all have one shape, in different amounts.

import ./averages { are_one_number, finite_median }
import ./common { Quorum, has_run, has_whole_run, run_length }
import ./drafts { Draft }
import ./grades { Grade, count_faults, is_mostly_clean }
import ./gross
import ./idle
import ./refit { misfit, refit }
import ./scaling { Row, Scaled }
import ./vectors { have_size }

// Each try is a pass over the matrix, and each load slows the refit. Any that are left stay
// faults, and get their columns marked.
const max_tries = 16
const max_loads = 8

// A meter has a load if no more than this share of the load's cells stay errors, and if it takes
// this much off the misfit for each of them.
const most_errors = 0.25
const least_gain_per_cell = 0.25

// One of the rows, with its pattern so far and what that makes of its cells.
type Meter { row: Row, pattern: List<F64>, grades: List<Grade> }
  claim @pattern.size == @row.readings.size and @grades.size == @pattern.size

spec fn have_patterns_of(meters: [Meter], columns: Int) -> Bool {
  every meter in meters { meter.pattern.size == columns }
}

// Returns the draft with the common loads added, or none if it has lost none.
pub fn restore(draft: Draft, scaled: Scaled) -> Draft? {
  proved require draft.has_sides(scaled.rows.size, scaled.columns)
  claim if result is some(fuller) { fuller.has_sides(scaled.rows.size, scaled.columns) }

  (rows, columns) = (scaled.rows, scaled.columns)
  var meters = List.filled_by(rows.size, i => Meter.new(rows[i], draft.pattern[i]))
  quorum = Quorum.of(meters.count(meter => meter.is_in_fleet()))

  var shapes = copy draft.shapes, tries = 0, found = 0
  for end in run_length..=columns {
    invariant meters.size == rows.size and have_patterns_of(meters, columns)
    invariant have_size(shapes, columns)

    start = end - run_length
    owners = likely_owners(meters, quorum, start) else continue
    if tries >= max_tries or found >= max_loads { break }
    tries += 1

    load = shape_of(owners, start, columns)
    if 2 * owners.count(meter => meter.with_load(load) is not none) <= owners.size { continue }

    var more_shapes = copy shapes
    more_shapes.push(load)
    more_shapes = vectors.orthonormalize(more_shapes)
    if not add_if_common(edit meters, quorum, load, start, more_shapes) { continue }
    shapes = more_shapes
    found += 1
  }

  if found == 0 { return none }

  tallest = vectors.largest_size(meters.map(meter => vectors.largest_size(meter.pattern)))
  pattern = meters.map(meter => {
    if meter.has_close_faults() {
      refit(meter.row, meter.pattern, shapes, tallest)
    } else {
      meter.pattern
    }
  })

  Draft { pattern, shapes }
}

// Returns the meters that have lost the four columns from `start` on, if that may be a common load.
fn likely_owners(meters: [Meter], quorum: Quorum, start: Size) -> List<Meter>? {
  proved require every meter in meters { start + run_length <= meter.pattern.size }
  claim if result is some(owners) {
    every owner in owners {
      any meter in meters { owner.pattern.size == meter.pattern.size }
    }
  }

  owners = meters.filter(meter => has_whole_run(meter.grades, start) and meter.is_in_fleet())

  // The load's other meters may have a gap there, or a part of some load that overlaps it.
  if not quorum.is_met_by(owners.size, :quarter) or are_broken(owners, start) { return none }

  // One column short of a load, the few whole runs are those with a gap or a glitch beside it.
  if 3 * owners.size < meters.count(meter => has_run(meter.grades, start)) { none } else { owners }
}

// Gives the load to the meters that have it, if there are enough of them. `shapes` includes it.
fn add_if_common(
  edit meters: [Meter],
  quorum: Quorum,
  load: [F64],
  start: Size,
  shapes: [List<F64>],
) -> Bool {
  proved require have_patterns_of(meters, load.size) and have_size(shapes, load.size)
  proved require start + run_length <= load.size
  claim have_patterns_of(meters, load.size)

  loaded = meters.map(meter => meter.with_load(load))
  count = loaded.count(pattern => pattern is not none)
  if not quorum.is_met_by(count) {
    tallest = vectors.largest_cell(loaded.filter_map(pattern => pattern))
    others = meters.count(meter => {
      meter.with_load(load) is none and meter.search_finds(load, start, shapes, tallest)
    })

    if not quorum.is_met_by(count + others) { return false }
  }

  for i in 0..meters.size {
    if loaded[i] is some(pattern) { meters[i] = Meter.new(meters[i].row, pattern) }
  }

  true
}

fn Meter.new(row: Row, take pattern: List<F64>) -> Meter {
  proved require pattern.size == row.readings.size
  claim result.pattern.size == row.readings.size

  cells = List.filled_by(pattern.size, j => gross.grade(row, j, pattern[j]))
  Meter { row, pattern, grades: cells }
}

// No row has been marked yet, so a meter is taken to be working if it's mostly clean.
fn Meter.is_in_fleet(self) -> Bool {
  is_mostly_clean(@grades) and common.is_in_fleet(@grades, idle.shows_load(@row, @pattern))
}

fn Meter.has_close_faults(self) -> Bool {
  for end in run_length..=@grades.size {
    if count_faults(@grades[end - run_length..end]) >= 2 { return true }
  }

  false
}

// Whether the meters repeat each other's number or their own, as in an outage. A load hardly does.
fn are_broken(owners: [Meter], start: Size) -> Bool {
  proved require every meter in owners { start + run_length <= meter.pattern.size }

  if 2 * owners.count(meter => meter.is_frozen(start)) > owners.size { return true }
  for j in start..start + run_length {
    readings = owners.map(meter => meter.row.readings[j] * meter.row.scale)
    if not are_one_number(readings.filter(reading => not reading.is_nan())) { return false }
  }

  true
}

// Whether the four readings from `start` on are the very same, though the pattern moves.
fn Meter.is_frozen(self, start: Size) -> Bool {
  proved require start + run_length <= @pattern.size

  readings = @row.readings[start..start + run_length].filter(reading => not reading.is_nan())
  readings.min() == readings.max()
    and @pattern[start..start + run_length].any(
      load => (load - @pattern[start]).abs() > @row.gross_gap()
    )
}

// Returns the usual shape of the owners' errors, which is 0 where most of them have none, or only
// one has.
fn shape_of(owners: [Meter], start: Size, columns: Size) -> List<F64> {
  proved require start + run_length <= columns
  proved require every meter in owners { meter.pattern.size == columns }
  claim result.size == columns

  sizes = owners.map(meter => finite_median(List.filled_by(run_length, k => meter.gap(start + k))))
  List.filled_by(columns, j => {
    faults = owners.count(meter => meter.grades[j] is :faulty)
    if faults < 2 or faults <= owners.count(meter => meter.grades[j] is :clean) { return 0.0 }
    finite_median(List.filled_by(owners.size, k => owners[k].gap(j) / sizes[k]))
  })
}

fn Meter.gap(self, j: Size) -> F64 {
  proved require j < @pattern.size

  @row.readings[j] - @pattern[j]
}

// Returns the pattern with the meter's amount of the load added, or none if it doesn't have the
// load.
fn Meter.with_load(self, load: [F64]) -> List<F64>? {
  proved require load.size == @pattern.size
  claim if result is some(fuller) { fuller.size == @pattern.size }

  hours = List.filled_by(load.size, j => j).filter(j => load[j] != 0.0)
  var pattern = copy @pattern
  vectors.add_scaled(edit pattern, finite_median(hours.map(j => @gap(j) / load[j])), load)
  if not @is_improved_by(pattern, load) or vectors.largest_size(pattern) > scaling.reach {
    return none
  }

  errors = hours.count(j => gross.grade(@row, j, pattern[j]) is :faulty)
  if F64(errors) <= most_errors * F64(hours.size) { pattern } else { none }
}

// Whether a refit finds the load. A glitch can throw off the quick guess at its amount, and a meter
// may have been given a load that overlaps its own, which leaves errors on either side.
fn Meter.search_finds(self, load: [F64], start: Size, shapes: [List<F64>], tallest: F64) -> Bool {
  proved require start + run_length <= @pattern.size and have_size(shapes, @pattern.size)

  count_faults(@grades[max(start - run_length, 0)..min(start + 2 * run_length, @grades.size)]) >= 2
    and @is_improved_by(refit(@row, @pattern, shapes, tallest), load)
}

fn Meter.is_improved_by(self, pattern: [F64], load: [F64]) -> Bool {
  proved require pattern.size == @pattern.size

  gain = misfit(@row, @pattern) - misfit(@row, pattern)
  gain > least_gain_per_cell * F64(load.count(height => height != 0.0))
}
