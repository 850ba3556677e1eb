fn pairs(offsets: [Int], max_rows: Size) -> List<(Int, Int)> {
  split(offsets, max_rows).map(range => (Int(range.first), Int(range.end)))
}

test pairs {
  [0], 4                   => []
  [0, 0, 0], 4             => [(0, 2)]
  [0, 2, 4, 4, 5], 4       => [(0, 2), (2, 4)]
  [0, 1, 9, 9, 10], 4      => [(0, 1), (1, 2), (2, 3), (3, 4)]
  [0, 2, 4, 6, 6, 6, 6], 4 => [(0, 2), (2, 5), (5, 6)]
}

expect pairs(List.filled(100_001, 0), 4) == [(0, 65_536), (65_536, 100_000)]

test "only a block of one event is over the limit" (sizes: List<u8>, max_rows: u8) {
  var offsets: List<Int> = [0]
  for event, size in sizes { offsets.push(offsets[event] + size) }
  for (first, end) in pairs(offsets, max_rows) {
    expect end == first + 1 or offsets[end] - offsets[first] <= max_rows
  }
}
