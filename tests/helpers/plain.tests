// Answers worked out by hand, to check the plain version itself.

// The first event is the chain 0 -> 1 -> 2 -> 3, with a second product 4 of particle 1. The third
// is the chain 2 -> 1 -> 0.
fn three_events() -> Columns {
  Columns {
    offsets: [0, 5, 7, 10],
    parent: [-1, 0, 1, 2, 1, -1, 0, 1, 2, -1],
    energy: [1.0, 2.0, 3.0, 40.0, 10.0, 60.0, 70.0, 80.0, 9.0, 90.0],
    px: [9.0, 9.0, 0.0, 3.0, 4.0, 0.0, 9.0, 0.0, 0.0, 1.0],
    py: [0.0, 1.0, 2.0, 3.0, 4.0, 5.0, 6.0, 7.0, 8.0, 9.0],
    pz: [9.0, 8.0, 7.0, 6.0, 5.0, 4.0, 3.0, 2.0, 1.0, 0.0],
    ints: Map.of_pairs([("pdg_id", [21, 25, 15, 11, 13, 22, 22, 11, 15, 23])]),
  }
}

test "cuts, retention and a smallest size act together" {
  selection = Selection {
    cuts: [:at_least(:energy, 10.0), :at_most(:px, 4.0)],
    retain: [:one_of("pdg_id", [25])],
    min_particles: 2,
  }

  expect thin(three_events(), selection) == Outcome {
    columns: Columns {
      offsets: [0, 3, 5],
      parent: [-1, 0, 0, 1, -1],
      energy: [2.0, 40.0, 10.0, 80.0, 90.0],
      px: [9.0, 3.0, 4.0, 0.0, 1.0],
      py: [1.0, 3.0, 4.0, 7.0, 9.0],
      pz: [8.0, 6.0, 5.0, 2.0, 0.0],
      ints: Map.of_pairs([("pdg_id", [25, 11, 13, 11, 23])]),
    },
    source_events: [0, 2],
    report: Report { removed_by_cut: [3, 1], dropped_events: 1, dropped_particles: 1 },
  }
}

test "the limit takes the softest unmarked particles that the cuts leave" {
  selection = Selection {
    cuts: [:at_least(:energy, 2.0)],
    retain: [:one_of("pdg_id", [15])],
    max_particles: 2,
  }

  outcome = thin(three_events(), selection)
  expect outcome.columns.energy == [2.0, 3.0, 60.0, 70.0, 9.0, 90.0]
  expect outcome.columns.parent == [-1, 0, -1, 0, 1, -1]
  expect outcome.report.removed_by_cut == [1] and outcome.report.removed_by_limit == 3
}

test "an empty selection changes nothing" {
  expect thin(three_events(), Selection {}).columns == three_events()
}

// The scripts only pass or fail by `differences`, so it mustn't overlook a part.
test "a difference in any part is named" {
  selection = Selection { cuts: [:at_least(:energy, 3.0)] }
  var input = three_events()
  input.floats["mass"] = List.filled(10, 0.0)
  actual = thinner.thin(thinner.Events(input), selection)
  var expected = thin(input, selection)
  expect differences(expected, actual) == []

  part = each(
    "report",
    "source_events",
    "offsets",
    "parent",
    "energy",
    "px",
    "py",
    "pz",
    "floats",
    "ints",
  )
  match part {
    "report" => expected.report.dropped_particles += 1
    "source_events" => expected.source_events[2] += 1
    "offsets" => expected.columns.offsets[1] += 1
    "parent" => expected.columns.parent[7] += 1
    "energy" => expected.columns.energy[7] += 1.0
    "px" => expected.columns.px[7] += 1.0
    "py" => expected.columns.py[7] += 1.0
    "pz" => expected.columns.pz[7] += 1.0
    "floats" => expected.columns.floats["mass"] = List.filled(8, -0.0)
    else => expected.columns.ints["pdg_id"] = List.filled(8, 0)
  }

  expect differences(expected, actual) == [part]
}
