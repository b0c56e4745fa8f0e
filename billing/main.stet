// Cleans a day of readings from 24 houses, and bills what can be trusted.

import pursuit { Options }

// Each row is a meter and each column is an hour, in kWh to two places.
fn readings_for_a_day() -> List<List<F64?>> {
  var readings = List.filled_by(24, meter => List.filled_by(24, hour => {
    some(((1.0 + F64(meter) / 7.0) * (1.2 + (F64(hour) / 4.0).sin())).round_to(2))
  }))

  readings[3][11] = 65535.0                   // A corrupt message.
  readings[8][6] = none                       // A missing reading.
  readings[15].fill(4.0)                      // A meter that's stuck.
  for edit row in readings { row[2] = none }  // An hour that no meter reported.
  readings
}

fn main() {
  readings = readings_for_a_day()

  // 1. Estimate the noise.
  estimate = pursuit.estimate_noise(readings)
  Console.print(
    "noise: {estimate.noise.to_fixed(3)} kWh, plus {estimate.noise_percent.to_fixed(1)}%"
  )

  // 2. Split the readings. The floor keeps a filled cell from being negative.
  options = Options { noise_percent: estimate.noise_percent, floor: 0.0 }
  found = pursuit.split(readings, estimate.noise, options)
  for incident in found.incidents {
    Console.print("fault in meter {incident.row}, from {incident.start}:00 to {incident.end}:00")
  }

  // 3. Bill a cell only if both its row and its column are trusted.
  var total = 0.0
  for meter, loads in found.cleaned {
    if found.untrustworthy_rows.has(meter) { continue }
    for hour, load in loads {
      if not found.untrustworthy_columns.has(hour) { total += load }
    }
  }

  Console.print("bill {total.to_fixed(1)} kWh")
  Console.print(
    "hold back meters {found.untrustworthy_rows} and hours {found.untrustworthy_columns}"
  )
}
