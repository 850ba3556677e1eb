import system { FakeLog, FakeStdout }

test "the busy event loses its softest lepton, and the quiet one keeps both" {
  var stdout = FakeStdout.new()
  code = with Console = edit stdout, Log = FakeLog.new() { main() }
  expect code == 0
  expect stdout.out.utf8_lossy().lines() == [
    "offsets: [0, 4, 6], px: [15, -45, 60, -25, 4, -3]",
    "removed by each cut: [3]; dropped: 0 events, with 0 particles left; over the limit: 1",
  ]
}
