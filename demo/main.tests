import system { FakeLog, FakeStdout }

// This also notices if a change gives a different sequence for the same seed.
test "the demo prints its tour" {
  var stdout = FakeStdout.new()
  code = with Console = edit stdout, Log = FakeLog.new() { main() }
  expect code == 0
  expect stdout.out.utf8_lossy().lines() == [
    "Drill: cross jab duck hook jab cross slip duck jab slip cross jab",
    "Stripes: ▒▒██░░▒▒░░▓▓░░██▒▒░░▓▓▒▒░░▒▒██░░▒▒░░▓▓░░██▒▒░░▓▓▒▒██░░▓▓░░▒▒▓▓▒▒",
    "Echo from track 2: jazz folk rock folk jazz rock",
    "Stuck after: left right left",
    "Round 1: jab duck jab hook jab hook",
    "Round 2: jab hook jab duck hook jab",
    "Playing rock, and then: jazz rock folk soul",
    "Picked soul, and then: jazz rock folk",
    "Picked folk, and then: jazz rock",
    "Picked rock, and then: jazz",
  ]
}
