import system { FakeLog, FakeStdout }

test "the three hard leptons become the Higgs's products" {
  var stdout = FakeStdout.new()
  code = with Console = edit stdout, Log = FakeLog.new() { main() }
  expect code == 0
  expect stdout.out.utf8_lossy().lines() == [
    "kept events: [0]",
    "energy: [125, 50, 45, 27]",
    "parent: [-1, 0, 0, 0]",
    "removed by each cut: [2, 4]; dropped: 1 event, with 1 particle left",
  ]
}
