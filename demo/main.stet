// Cleans a day of hourly readings from 40 made-up meters, some of which have gone wrong.

import pursuit
import random

const noise = 0.02

// Each meter has its own mix of a morning and an evening peak, in kW.
fn sound_readings() -> List<List<F64?>> {
  var rng = random.new(7)
  List.filled_by(40, _ => {
    (morning, evening) = (0.5 + rng.float(), 1.0 + 2.0 * rng.float())
    List.filled_by(24, hour => {
      some(morning * peak(hour, 8) + evening * peak(hour, 19) + noise * rng.normal())
    })
  })
}

fn peak(hour: Int, center: Int) -> F64 { 0.2 + (-(F64(hour - center) / 3.0).powi(2)).exp() }

fn main() {
  var readings = sound_readings()
  readings[3][11] = 65535.0       // A corrupt message.
  readings[12][18..21].fill(0.0)  // A dropout at the evening peak.
  readings[20][6..8].fill(none)   // A short gap, which can be filled.
  readings[31][4..].fill(none)    // A meter that died in the night.

  found = pursuit.split(readings, noise)

  Console.print("{found.rank} shapes, with a residual of {found.residual.to_fixed(2)} kW")
  for incident in found.incidents {
    cleaned = found.cleaned[incident.row][incident.start..incident.end]
    Console.print(
      "meter {incident.row}, {incident.start}:00 to {incident.end}:00: faulty, cleaned to {in_kw(cleaned)}"
    )
  }

  Console.print("meter 20, 6:00 to 8:00: missing, filled with {in_kw(found.cleaned[20][6..8])}")
  for row in found.untrustworthy_rows { Console.print("meter {row}: too damaged to trust") }
}

fn in_kw(loads: [F64]) -> Text { loads.map(load => load.to_fixed(2)).join(", ") + " kW" }
