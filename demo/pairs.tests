import system { FakeLog, FakeStdout }

test "just the listed pairs go, and not other events with the same run or number" {
  var stdout = FakeStdout.new()
  code = with Console = edit stdout, Log = FakeLog.new() { main() }
  expect code == 0
  expect stdout.out.utf8_lossy().lines()
    == ["kept events: [0, 3]", "removed by each cut: [4]; dropped: 2 events, with 0 particles left"]
}
