// Answers worked out by hand, to check the plain version itself.

// The first event is the chain 0 -> 1 -> 2 -> 3, with a second product 4 of particle 1. The third
// is the chain 2 -> 1 -> 0.
fn three_events() -> Columns {
  Columns {
    offsets: [0, 5, 7, 10],
    parent: [-1, 0, 1, 2, 1, -1, 0, 1, 2, -1],
    energy: [1.0, 2.0, 3.0, 40.0, 10.0, 60.0, 70.0, 80.0, 9.0, 90.0],
    px: [9.0, 9.0, 0.0, 3.0, 4.0, 0.0, 9.0, 0.0, 0.0, 1.0],
    py: [0.0, 1.0, 2.0, 3.0, 4.0, 5.0, 6.0, 7.0, 8.0, 9.0],
    pz: [9.0, 8.0, 7.0, 6.0, 5.0, 4.0, 3.0, 2.0, 1.0, 0.0],
    ints: Map.of_pairs([("pdg_id", [21, 25, 15, 11, 13, 22, 22, 11, 15, 23])]),
  }
}

test "cuts, retention and a smallest size act together" {
  selection = Selection {
    cuts: [:at_least(:energy, 10.0), :at_most(:px, 4.0)],
    retain: [:one_of("pdg_id", [25])],
    min_particles: 2,
  }

  expect thin(three_events(), selection) == Outcome {
    columns: Columns {
      offsets: [0, 3, 5],
      parent: [-1, 0, 0, 1, -1],
      energy: [2.0, 40.0, 10.0, 80.0, 90.0],
      px: [9.0, 3.0, 4.0, 0.0, 1.0],
      py: [1.0, 3.0, 4.0, 7.0, 9.0],
      pz: [8.0, 6.0, 5.0, 2.0, 0.0],
      ints: Map.of_pairs([("pdg_id", [25, 11, 13, 11, 23])]),
    },
    source_events: [0, 2],
    report: Report { removed_by_cut: [3, 1], dropped_events: 1, dropped_particles: 1 },
  }
}

test "an empty selection changes nothing" {
  expect thin(three_events(), Selection {}).columns == three_events()
}
