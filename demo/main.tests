import system { FakeLog, FakeStdout }

test "the three hard leptons become the Higgs's products" {
  var stdout = FakeStdout.new()
  code = with Console = edit stdout, Log = FakeLog.new() { main() }
  expect code == 0
  expect stdout.out.utf8_lossy().lines() == [
    "kept events: [0]",
    "energy: [125, 50, 45, 27]",
    "parent: [-1, 0, 0, 0]",
    "Report \{ removed_by_cut: [2, 4], dropped_events: 1, dropped_particles: 1 }",
  ]
}
