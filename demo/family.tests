import system { FakeLog, FakeStdout }

test "the Z's muons are kept with the last Higgs, and then with all their ancestors" {
  var stdout = FakeStdout.new()
  code = with Console = edit stdout, Log = FakeLog.new() { main() }
  expect code == 0
  expect stdout.out.utf8_lossy().lines() == [
    "pdg_id: [25, -13, 13], parent: [-1, 0, 0]",
    "pdg_id: [2212, 25, 25, 23, 13, -13, 13], parent: [-1, 0, 1, 2, 3, 3, 4]",
  ]
}
