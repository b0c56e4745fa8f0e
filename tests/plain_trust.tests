// Says which rows and columns should be marked, from only what a caller can see. It's slow and
// plain, and shares no code with the package.

import pursuit { Options, Split }

pub fn expect_marks_right(readings: [List<F64?>], noise: F64, options: Options, found: Split) {
  shapes = shapes_of(found)
  clean = List.filled_by(readings.size, r => {
    List.filled_by(readings[r].size, c => readings[r][c] is not none and found.errors[r][c] == 0.0)
  })

  var trusted = List<List<Bool>>()
  for r, row in readings {
    is_marked = found.untrustworthy_rows.has(r)
    if not is_marked { trusted.push(clean[r]) }

    if are_too_few(clean[r], options, found.rank) or is_stuck(row, noise, options) {
      expect is_marked
    } else {
      share = largest_hidden_share(shapes, clean[r])
      expect (share - 0.99).abs() <= 1e-6 or is_marked == (share > 0.99)
    }
  }

  heard =
    List.filled_by(readings.size, r => r).filter(r => not is_stuck(readings[r], noise, options))
  counted = heard.filter(r => {
    not found.untrustworthy_rows.has(r) or 2 * clean[r].count(it => it) > clean[r].size
  })

  busy = counted.count(r => {
    found.errors[r].count(error => error != 0.0) >= 3
      or List.filled_by(clean[r].size, c => clean[r][c] and readings[r][c] != 0.0).has(true)
  })

  known = counted.filter(r => {
    not found.untrustworthy_rows.has(r) or found.errors[r].all(error => error == 0.0)
  })

  amounts = amounts_in_levels(found, options, shapes, known)
  for c in 0..readings[0].size {
    is_marked = found.untrustworthy_columns.has(c)
    if are_too_few(trusted.map(row => row[c]), options, found.rank)
        or may_have_lost_a_load(found, clean, heard, counted, busy, c) {
      expect is_marked
    } else {
      // Rounding may decide a column that's on the line.
      cells = known.map(r => clean[r][c])
      expect hides_a_blend(amounts, cells, ratio: if is_marked { 98.99 } else { 99.01 })
        == is_marked
    }
  }
}

// Returns each counted row's amounts of the shapes, scaled by README.md's rule for a column that
// hides one.
fn amounts_in_levels(
  found: Split,
  options: Options,
  shapes: [List<F64>],
  counted: [Int],
) -> List<List<F64>> {
  sizes = counted.map(r => {
    // The length is in units of the peak, since a subnormal row's could round to 0.
    peak = found.pattern[r].map(load => load.abs()).max() else 0.0
    if peak == 0.0 { return 0.0 }
    length = dot(found.pattern[r].map(load => load / peak), unit(found.pattern[r]))
    growth = options.noise_percent / 100.0 / F64(found.pattern[r].size).sqrt()
    1.0 / (found.fault_threshold / options.fault_sigmas / peak / length + growth)
  })

  clear = sizes.filter(size => size > 10.0).sorted().reversed()
  limit = min(clear.get(clear.size / 5) else 1000.0, 1000.0)
  List.filled_by(counted.size, i => {
    shapes.map(shape => min(sizes[i], limit) * dot(unit(found.pattern[counted[i]]), shape))
  })
}

// Tries leaving out each of the clean cells in turn, and none of them.
fn hides_a_blend(amounts: [List<F64>], clean: [Bool], ratio: F64) -> Bool {
  if not clean.has(false) { return false }

  // A blend x is hidden if x * balance * x is under 0.
  rank = amounts[0].size
  var balance = List.filled_by(rank, a => List.filled_by(rank, b => ratio * F64(Int(a == b))))
  for i, row in amounts {
    add_square(edit balance, if clean[i] { ratio } else { -1.0 }, row)
  }

  for i, row in amounts {
    var rest = copy balance
    if clean[i] { add_square(edit rest, -ratio, row) }
    if has_negative_pivot(rest) { return true }
  }

  false
}

fn add_square(edit matrix: [List<F64>], weight: F64, vector: [F64]) {
  for a, x in vector {
    for b, y in vector { matrix[a][b] += weight * x * y }
  }
}

fn has_negative_pivot(take matrix: List<List<F64>>) -> Bool {
  for k in 0..matrix.size {
    pivot = copy matrix[k]
    if pivot[k] <= 0.0 { return true }
    add_square(edit matrix, -1.0 / pivot[k], pivot)
  }

  false
}

// README.md's rule for a column that may hold a common load.
fn may_have_lost_a_load(
  found: Split,
  clean: [List<Bool>],
  heard: [Int],
  counted: [Int],
  busy: Size,
  column: Int,
) -> Bool {
  needed = max(8, busy.ceil_div(5))
  for start in max(column - 3, 0)..=min(column, clean[0].size - 4) {
    runs = heard.filter(r => found.errors[r][start..start + 4].count(error => error != 0.0) >= 3)
    whole = runs.count(r => counted.has(r) and not clean[r][start..start + 4].has(true))
    if runs.size >= needed and 2 * whole >= needed and not are_all_marked(found, runs) {
      return true
    }
  }

  edges = counted.filter(r => {
    near = found.pattern[r][max(column - 3, 0)..].first_items(min(column, 3) + 4).sorted()
    0.0 < found.errors[r][column].abs() <= 2.0 * (near[near.size - 1] - near[0])
  })

  damaged = counted.count(r => not clean[r][column])
  4 * edges.size >= 3 * needed and damaged >= needed and not are_all_marked(found, edges)
}

fn are_all_marked(found: Split, rows: [Int]) -> Bool {
  rows.all(r => found.untrustworthy_rows.has(r))
}

fn are_too_few(clean: [Bool], options: Options, rank: Size) -> Bool {
  count = clean.count(is_clean => is_clean)
  count <= rank or 100 * count < options.min_clean_percent * clean.size
}

fn is_stuck(row: [F64?], noise: F64, options: Options) -> Bool {
  numbers = row.filter_map(cell => cell)
  not options.trust_steady_rows
    and numbers.size >= 12
    and numbers.min() == numbers.max()
    and numbers[0].abs() > 5.0 * noise
}

// Returns perpendicular unit vectors that the pattern's rows are blends of.
fn shapes_of(found: Split) -> List<List<F64>> {
  // A row of subnormal numbers is mostly rounding, so it's used only if the others run out.
  var shapes = List<List<F64>>()
  var rest = found.pattern.map(row => {
    weight = if row.all(cell => cell.abs() < F64.smallest_normal()) { 1e-6 } else { 1.0 }
    unit(row).map(x => weight * x)
  })

  for _ in 0..found.rank {
    shape = unit(rest.max_by(row => dot(row, row)) else panic("a rank needs rows"))
    for edit row in rest {
      amount = dot(row, shape)
      for c, height in shape { row[c] -= amount * height }
    }

    shapes.push(shape)
  }

  shapes
}

// Returns the largest share of its sum of squares that any blend has outside the clean cells.
// That's the largest eigenvalue of the shapes' products there, which a high power of them singles
// out.
fn largest_hidden_share(shapes: [List<F64>], clean: [Bool]) -> F64 {
  hidden =
    shapes.map(shape => List.filled_by(clean.size, c => if clean[c] { 0.0 } else { shape[c] }))
  products = hidden.map(a => hidden.map(b => dot(a, b)))

  var power = copy products
  for _ in 0..30 {
    squared = unit(power.flat_map(a => power.map(b => dot(a, b))))
    for i, edit row in power { row = squared[i * shapes.size..][..shapes.size] }
  }

  blend = unit(power.max_by(row => dot(row, row)) else return 0.0)
  dot(blend, products.map(row => dot(row, blend)))
}

// Zeros stay as they are.
fn unit(vector: [F64]) -> List<F64> {
  largest = vector.map(x => x.abs()).max() else 0.0
  if largest == 0.0 { return vector }
  scaled = vector.map(x => x / largest)
  length = dot(scaled, scaled).sqrt()
  scaled.map(x => x / length)
}

fn dot(a: [F64], b: [F64]) -> F64 {
  var total = 0.0
  for i, x in a { total += x * b[i] }
  total
}
