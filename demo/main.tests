import system { FakeLog, FakeStdout }

test "the demo finds what it broke" {
  var stdout = FakeStdout.new()
  code = with Console = edit stdout, Log = FakeLog.new() { main() }
  expect code == 0
  expect stdout.out.utf8_lossy().lines() == [
    "2 shapes, with a residual of 0.07 kW",
    "meter 3, 11:00 to 12:00: faulty, cleaned to 0.75 kW",
    "meter 12, 18:00 to 21:00: faulty, cleaned to 3.23, 3.52, 3.24 kW",
    "meter 20, 6:00 to 8:00: missing, filled with 0.81, 0.96 kW",
    "meter 31: too damaged to trust",
  ]
}
