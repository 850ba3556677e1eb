import ./tests/helpers/by_hand { blank }

test split {
  [0], 4                   => [0]
  [0, 0, 0], 4             => [0, 2]
  [0, 2, 4, 4, 5], 4       => [0, 2, 4]
  [0, 1, 9, 9, 10], 4      => [0, 1, 2, 3, 4]
  [0, 2, 4, 6, 6, 6, 6], 4 => [0, 2, 5, 6]
}

expect split(List.filled(100_001, 0), 4) == [0, 65_536, 100_000]

test "only a block of one event is over the limit" (sizes: List<u8>, max_rows: u8) {
  var offsets: List<Int> = [0]
  for event, size in sizes { offsets.push(offsets[event] + size) }
  bounds = split(offsets, max_rows)
  for block in 1..bounds.size {
    (first, end) = (bounds[block - 1], bounds[block])
    expect end == first + 1 or offsets[end] - offsets[first] <= max_rows
  }
}

test "a block in the middle of the input has just its own rows and events" {
  columns = Columns {
    ..blank([0, 1, 4, 6, 8, 9], List.filled(9, -1)),
    energy: [5.0, 1.0, 5.0, 99.0, 5.0, 20.0, 5.0, 5.0, 1.0],
  }

  selection = Selection {
    cuts: [:at_least(:energy, 2.0), :at_least(:energy, 3.0), :at_most(:energy, 10.0)],
    retain: [:at_least(:energy, 99.0)],
    min_particles: 2,
  }

  block = select(columns, selection, Plans(selection), 1, 4)
  expect block.keep.bits == [0b11_00_110_0, 0] and block.survivor_count == 4
  expect block.kept_events.map(event => (event.index, event.survivors_before)) == [(0, 0), (2, 2)]
  expect block.removed_by_cut == [1, 0, 1] and block.dropped_particles == 1
}
