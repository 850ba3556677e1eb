import ./tests/helpers/by_hand { blank }

test "a block in the middle of the input has just its own rows and events" {
  columns = Columns {
    ..blank([0, 1, 4, 6, 8, 9], List.filled(9, -1)),
    energy: [5.0, 1.0, 5.0, 99.0, 5.0, 20.0, 5.0, 5.0, 1.0],
  }

  selection = Selection {
    cuts: [:at_least(:energy, 2.0), :at_least(:energy, 3.0), :at_most(:energy, 10.0)],
    retain: [:at_least(:energy, 99.0)],
    min_particles: 2,
  }

  block = select(columns, selection, Plans(selection), EventRange { first: 1, end: 4 })
  expect block.keep.bits == [0b11_00_110_0, 0] and block.survivor_count == 4
  expect block.kept_events.map(event => (event.index, event.survivors_before)) == [(0, 0), (2, 2)]
  expect block.removed_by_cut == [1, 0, 1] and block.dropped_particles == 1
}
