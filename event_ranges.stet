// Divides events into blocks, which are worked on one at a time by each core.

// The events first..end.
pub data EventRange { first: Size, end: Size }

// Events may be empty, so a limit on a block's rows doesn't keep their number within 32 bits.
internal const max_events = 65_536

// Returns each block's events. A block is either one event, or has at most `max_rows` particles.
internal fn split(offsets: [Int], max_rows: Size) -> List<EventRange> {
  require offsets.size >= 1
  proved require every offset in offsets { 0 <= offset <= 1 << 56 }
  claim divide_events(result, offsets.size - 1)
  claim every range in result {
    range.end == range.first + 1 or offsets[range.end] - offsets[range.first] <= max_rows
  }

  claim every range in result { range.end - range.first <= max_events }

  // This many events of average size fill most of a block. Trying that first saves a search, which
  // would wait for memory at each step.
  event_count = offsets.size - 1
  block_count = offsets[event_count] / max(1, max_rows - max_rows / 8) + 1
  usual = (event_count / block_count).clamp(1, max_events)

  var ranges = List<EventRange>(), first = 0
  while first < event_count {
    (start, guess) = (offsets[first], min(first + usual, event_count))
    end = if offsets[guess] - start <= max_rows {
      guess
    } else {
      first
        + 1
        + offsets[first + 2..guess + 1].partition_point(offset => offset - start <= max_rows)
    }

    ranges.push(EventRange { first, end })
    first = end
  }

  ranges
}

// Every event is in exactly one of the ranges, which are in order, and none of them is empty.
pub spec fn divide_events(ranges: [EventRange], event_count: Int) -> Bool {
  events_before(ranges, ranges.size) == event_count and every index, range in ranges {
    events_before(ranges, index) == range.first < range.end <= event_count
  }
}

// How many events are in the ranges before this one.
pub spec fn events_before(ranges: [EventRange], index: Int) -> Int {
  if 0 < index <= ranges.size { ranges[index - 1].end } else { 0 }
}
