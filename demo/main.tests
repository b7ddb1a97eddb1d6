import system { FakeLog, FakeStdout }

test "one extra reading finds the burst" {
  var stdout = FakeStdout.new()
  code = with Console = edit stdout, Log = FakeLog.new() { main() }
  expect code == 0
  expect stdout.out.utf8_lossy().lines() == [
    "Sensors: reservoir, farm",
    "No permitted sensors can tell apart: farm, east_cottage, west_cottage",
    "After 2 readings, the burst may be at: market, school",
    "Measure next at: market",
    "After 3 readings, the burst may be at: school",
  ]
}
