// Groups the faults into runs.

// A run of faults in one row, from column `start` up to but not including `end`.
pub data Incident { row: Size, start: Size, end: Size } where start < end

// Returns the runs of errors that aren't 0, by row and then by column.
pub fn group(errors: [List<F64>]) -> List<Incident> {
  claim every r: Size, c: Size { times_covered(result, r, c) == Int(is_fault(errors, r, c)) }
  claim are_apart(result)

  var incidents = List<Incident>()
  for r, row in errors {
    invariant covers_faults_before(incidents, errors, r, 0)

    for c, error in row {
      invariant covers_faults_before(incidents, errors, r, c)

      if error != 0.0 { add_fault(edit incidents, r, c) }
    }
  }

  incidents
}

fn add_fault(edit incidents: List<Incident>, row: Size, column: Size) {
  require column < Size.largest()

  var start = column
  if incidents.last() is some(last) and last.row == row and last.end == column {
    start = last.start
    _ = incidents.pop()
  }

  incidents.push(Incident { row, start, end: column + 1 })
}

// No place outside the matrix is a fault.
pub spec fn is_fault(errors: [List<F64>], row: Size, column: Size) -> Bool {
  row < errors.size and column < errors[row].size and errors[row][column] != 0.0
}

pub spec fn times_covered(incidents: [Incident], row: Size, column: Size) -> Int {
  incidents.count(incident => incident.row == row and incident.start <= column < incident.end)
}

// The incidents are in order and don't touch, so no run has been cut in two.
pub spec fn are_apart(incidents: [Incident]) -> Bool {
  every i in 1..incidents.size {
    incidents[i - 1].row < incidents[i].row
      or (incidents[i - 1].row == incidents[i].row and incidents[i - 1].end < incidents[i].start)
  }
}

spec fn covers_faults_before(
  incidents: [Incident],
  errors: [List<F64>],
  row: Int,
  column: Int,
) -> Bool {
  are_apart(incidents)
    and (every incident in incidents {
      incident.row < row or (incident.row == row and incident.end <= column)
    })
    and every r: Size, c: Size {
      times_covered(incidents, r, c)
        == Int(is_fault(errors, r, c) and (r < row or (r == row and c < column)))
    }
}
