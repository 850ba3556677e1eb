import random
import system { FakeLog, FakeStdout }
import ../tests/helpers/awkward

test "the two hardest leptons keep their own Z, and all four keep everything" {
  var stdout = FakeStdout.new()
  code = with Console = edit stdout, Log = FakeLog.new() { main() }
  expect code == 0
  expect stdout.out.utf8_lossy().lines() == [
    "rows: [0, 1, 2, 4, 5], parent: [-1, 0, 1, 2, 2]",
    "rows: [0, 1, 2, 3, 4, 5, 6, 7], parent: [-1, 0, 1, 1, 2, 2, 3, 3]",
  ]
}

test "in one selection, the retained ancestors take all four places" {
  selection = Selection { cuts: [lepton], retain: [:ancestor_of(lepton)], max_particles: 4 }
  thinned = thinner.thin(Events(collision()), selection)
  expect thinned.events.columns.ints.get("pdg_id") == [21, 25, 23, 23]
  expect thinned.report.removed_by_limit == 4
}

test "on any events, just the hardest leptons and their ancestors stay" (seed: u64) {
  var rng = random.new(seed)
  var columns = awkward.columns(edit rng, 10)
  columns.ints["pdg_id"] = List.filled_by(columns.parent.size, _ => [i32(13), 22][rng.below(2)])
  count = rng.below(6)

  hardest = thinner.thin(Events(columns), Selection { cuts: [lepton], max_particles: count })
  var wanted = Set<i32>()
  for row in rows_of(hardest) {
    start = columns.offsets[columns.offsets.partition_point(offset => offset <= row) - 1]
    var particle = row - start
    while particle != thinner.no_parent {
      wanted.add(i32(start + particle))
      particle = columns.parent[start + particle]
    }
  }

  expect rows_of(hardest_with_ancestors(columns, count)) == wanted.keys().sorted()
}
