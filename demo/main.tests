import system { FakeLog, FakeStdout }

test "the demo sends one report, and has one refused" {
  var stdout = FakeStdout.new()
  code = with Console = edit stdout, Log = FakeLog.new() { main() }
  expect code == 0
  expect stdout.out.utf8_lossy().lines() == [
    "a run's length takes 7 bits, and a delta 8",
    "200 packets took 203 bytes",
    "  128 arrived",
    "  22 arrived",
    "  8 lost",
    "  42 arrived",
    "every arrival came back exactly: true",
    "refused: deltas[1] must be from -16 to 239, but is 800",
  ]
}
