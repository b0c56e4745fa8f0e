// Times the split and the noise estimate of large matrices of rank 3, with 2% of the cells glitched
// and 5% missing.

import pursuit { Options }
import random

const noise = 0.02

fn time_split(rows: Size, columns: Size) {
  var rng = random.new(1), glitches = 0
  shapes = List.filled_by(3, _ => List.filled_by(columns, _ => rng.float()))
  readings = List.filled_by(rows, _ => {
    amounts = shapes.map(_ => 0.2 + rng.float())
    List.filled_by(columns, c => {
      if rng.chance(0.05) { return none }
      is_glitch = rng.chance(0.02)
      glitches += Int(is_glitch)
      load = [0, 1, 2].sum(k => amounts[k] * shapes[k][c])
      some(load + noise * rng.normal() + if is_glitch { 50.0 } else { 0.0 })
    })
  })

  start = Clock.monotonic()
  found = pursuit.split(readings, noise)
  elapsed = Clock.monotonic() - start

  faults = found.incidents.sum(incident => incident.end - incident.start)
  Console.print(
    "{rows} x {columns}: rank {found.rank}, {faults} faults for {glitches} glitches, in {elapsed}"
  )

  estimate_start = Clock.monotonic()
  estimate = pursuit.estimate_noise(readings)
  Console.print(
    "  noise {estimate.noise.to_fixed(4)} and {estimate.noise_percent.to_fixed(4)}%, in {Clock.monotonic() - estimate_start}"
  )

  percent_start = Clock.monotonic()
  rank = pursuit.split(readings, noise, Options { noise_percent: 1.0 }).rank
  Console.print("  rank {rank} at 1%, in {Clock.monotonic() - percent_start}")
}

fn main() {
  for (rows, columns) in [(1000, 48), (10_000, 96), (100_000, 96), (100, 35_040), (2000, 2000)] {
    time_split(rows, columns)
  }
}
