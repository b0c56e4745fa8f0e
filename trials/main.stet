// Measures how close the noise estimate comes, on made-up fleets. README.md quotes the results.

import pursuit { Options }
import random { Rng }

const draws = 200
const noise = 0.01
const percent = 2.0

// Each meter has its own mix of two shapes, and a size from 0.1 to 100.
fn true_loads(rows: Size, columns: Size, edit rng: Rng) -> List<List<F64>> {
  List.filled_by(rows, _ => {
    (size, swing) = (0.1 * (1000.0).pow(rng.float()), 3.0 * rng.float())
    List.filled_by(columns, c => {
      time = F64(c) / F64(columns)
      size * (1.0 + 3.0 * time + swing * (1.0 + (12.0 * time).sin()))
    })
  })
}

fn run_trials(rows: Size, columns: Size, gap_chance: F64) {
  var noises = List<F64>(), percents = List<F64>(), false_faults = 0, bad_draws = 0
  for seed in 0..draws {
    var rng = random.new(seed)
    truth = true_loads(rows, columns, edit rng)
    is_glitch = truth.map(row => row.map(_ => rng.chance(0.01)))
    readings = List.filled_by(rows, r => List.filled_by(columns, c => {
      load = truth[r][c]
      if rng.chance(gap_chance) { return none }
      some(
        if is_glitch[r][c] {
          3.0 * load
        } else {
          load + (noise + percent / 100.0 * load) * rng.normal()
        }
      )
    }))

    estimate = pursuit.estimate_noise(readings)
    noises.push(estimate.noise)
    percents.push(estimate.noise_percent)

    found =
      pursuit.split(readings, estimate.noise, Options { noise_percent: estimate.noise_percent })
    var wrong = 0
    for r, row in found.errors {
      for c, error in row { wrong += Int(error != 0.0 and not is_glitch[r][c]) }
    }

    false_faults += wrong
    bad_draws += Int(wrong > 0)
  }

  Console.print(
    "{rows} x {columns}, {100.0 * gap_chance}% missing: noise {middle_range(noises, 4)}, percent {middle_range(percents, 2)}, {false_faults} false faults in {bad_draws} of {draws} draws"
  )
}

// The range that nine in ten of the numbers are in, and the whole range.
fn middle_range(numbers: [F64], places: Size) -> Text {
  all = numbers.sorted().map(number => number.to_fixed(places))
  "{all[draws / 20]} to {all[draws - 1 - draws / 20]} ({all[0]} to {all[draws - 1]})"
}

fn main() {
  for (rows, columns, gap_chance) in [
    (200, 48, 0.0),
    (200, 48, 0.2),
    (200, 48, 0.5),
    (40, 24, 0.0),
    (40, 24, 0.2),
    (20, 24, 0.0),
    (10, 48, 0.0),
    (10, 48, 0.2),
    (10, 12, 0.0),
  ] {
    run_trials(rows, columns, gap_chance)
  }
}
