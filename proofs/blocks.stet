part of blocks

spec fn is_block(input: Columns, range: EventRange) -> Bool {
  range.first <= range.end < input.offsets.size
    and numbering.rise_within(input.offsets, input.parent.size)
}

// A block's mask, after the cuts and the limit.
spec fn has_rows_left(mask: Mask, input: Columns, selection: Selection, range: EventRange) -> Bool {
  (from, to) = (input.start_of(range.first), input.start_of(range.end))
  mask.spans(from, to) and every row in from..to { mask.has(row) == is_left(input, selection, row) }
}

// A block's mask, once the events that are too small have gone too.
pub spec fn has_survivors(
  mask: Mask,
  input: Columns,
  selection: Selection,
  range: EventRange,
) -> Bool {
  mask.spans(input.start_of(range.first), input.start_of(range.end))
    and every event in range.first..range.end { has_survivors_of(mask, input, selection, event) }
}

pub spec fn has_survivors_of(mask: Mask, input: Columns, selection: Selection, event: Int) -> Bool {
  every row in input.start_of(event)..input.start_of(event + 1) {
    mask.has(row) == (is_kept(input, selection, event) and is_left(input, selection, row))
  }
}

pub spec fn lists_kept_events(
  listed: [KeptEvent],
  input: Columns,
  selection: Selection,
  first: Int,
  end: Int,
) -> Bool {
  kept = model.kept_events(input, selection, first, end)
  listed.size == kept.size and every at, event in kept {
    first + listed[at].index == event
      and listed[at].survivors_before == model.survivors(input, selection, first, event).size
  }
}

spec fn Kept.is_of(self, input: Columns, selection: Selection, range: EventRange) -> Bool {
  lists_kept_events(@events, input, selection, range.first, range.end)
    and @survivor_count == model.survivors(input, selection, range.first, range.end).size
    and @dropped_particles == model.dropped_particles(input, selection, range.first, range.end)
}

spec fn are_in_order(events: [KeptEvent], offsets: [Int]) -> Bool {
  (every event in events { event.index + 1 < offsets.size }) and every at, event in events {
    offsets[if at == 0 { 0 } else { events[at - 1].index + 1 }]
      <= offsets[event.index]
      <= offsets[event.index + 1]
  }
}

spec fn is_in_any(events: [KeptEvent], offsets: [Int], row: Int) -> Bool {
  any event in events {
    event.index + 1 < offsets.size and offsets[event.index] <= row < offsets[event.index + 1]
  }
}

proof fn limit_count_of_a_block(
  whole: Mask,
  input: Columns,
  selection: Selection,
  from: Int,
  to: Int,
) {
  require whole.start <= from <= to < whole.end()
  require every row: Int { whole.has(row) == (from <= row < to) }
  claim whole.count_where(row => model.is_over_limit(input, selection, row))
    == model.removed_by_limit(input, selection, from, to)

  numbering.those_within(
    whole.start,
    from,
    to,
    whole.end(),
    row => whole.has(row) and model.is_over_limit(input, selection, row),
    row => model.is_over_limit(input, selection, row),
  )
}

// The limit only takes rows that the cuts have left, so none is counted twice.
proof fn limit_follows_cuts(
  whole: Mask,
  uncut: Mask,
  left: Mask,
  input: Columns,
  selection: Selection,
) {
  require uncut.narrows(whole, row => model.is_uncut(input, selection, row))
  require left.narrows(uncut, row => not model.is_over_limit(input, selection, row))
  claim left.narrows(whole, row => is_left(input, selection, row))
  claim uncut.rows().size - left.rows().size
    == whole.count_where(row => model.is_over_limit(input, selection, row))

  numbering.those_split(
    whole.start,
    whole.end(),
    row => uncut.has(row),
    row => left.has(row),
    row => whole.has(row) and model.is_over_limit(input, selection, row),
  )
}

proof fn size_of_event(
  mask: Mask,
  input: Columns,
  selection: Selection,
  range: EventRange,
  event: Int,
) {
  require is_block(input, range), range.first <= event < range.end
  require has_rows_left(mask, input, selection, range)

  spec (from, to) = (input.start_of(event), input.start_of(event + 1))
  claim mask.rows_in(mask.start, to).size
    == mask.rows_in(mask.start, from).size + model.rows_left(input, selection, event).size

  numbering.bounds_rise(input.offsets, input.parent.size)
  numbering.those_join(mask.start, from, to, row => mask.has(row))
  numbering.those_same(from, to, row => mask.has(row), row => is_left(input, selection, row))
}

proof fn kept_events_rise(
  listed: [KeptEvent],
  input: Columns,
  selection: Selection,
  range: EventRange,
) {
  require is_block(input, range),
    lists_kept_events(listed, input, selection, range.first, range.end)
  claim are_in_order(listed, input.offsets[range.first..range.end + 1])

  numbering.those_gaps(range.first, range.end, event => is_kept(input, selection, event))
}

proof fn others_are_removed(
  mask: Mask,
  left: Mask,
  listed: [KeptEvent],
  input: Columns,
  selection: Selection,
  range: EventRange,
) {
  require is_block(input, range), has_rows_left(left, input, selection, range)
  require lists_kept_events(listed, input, selection, range.first, range.end)

  spec offsets = input.offsets[range.first..range.end + 1]

  require mask.narrows(left, row => is_in_any(listed, offsets, row))

  claim has_survivors(mask, input, selection, range)

  numbering.bounds_rise(input.offsets, input.parent.size)
  prove every event in range.first..range.end {
    every row in input.start_of(event)..input.start_of(event + 1) {
      is_in_any(listed, offsets, row) == is_kept(input, selection, event)
    }
  } by {
    if is_kept(input, selection, event) {
      numbering.those_rank(range.first, event, range.end, each => is_kept(input, selection, each))
    }
  }
}

// If the dropped events had no particles left, the mask has none of theirs.
proof fn nothing_to_drop(
  mask: Mask,
  input: Columns,
  selection: Selection,
  range: EventRange,
  done: Int,
) {
  require is_block(input, range), range.first <= done <= range.end
  require has_rows_left(mask, input, selection, range)
  require model.dropped_particles(input, selection, range.first, done) == 0
  decreases done - range.first
  claim every event in range.first..done { has_survivors_of(mask, input, selection, event) }

  if range.first < done {
    nothing_to_drop(mask, input, selection, range, done - 1)
    numbering.bounds_rise(input.offsets, input.parent.size)
    numbering.those_gaps(
      input.start_of(done - 1),
      input.start_of(done),
      row => is_left(input, selection, row),
    )
  }
}

proof fn rows_of_events(mask: Mask, input: Columns, selection: Selection, first: Int, end: Int) {
  require 0 <= first <= end < input.offsets.size
  require numbering.rise_within(input.offsets, input.parent.size)
  require every event in first..end { has_survivors_of(mask, input, selection, event) }
  decreases end - first
  claim mask.rows_in(input.start_of(first), input.start_of(end))
    == model.survivors(input, selection, first, end)

  if first < end {
    (from, to) = (input.start_of(end - 1), input.start_of(end))
    rows_of_events(mask, input, selection, first, end - 1)
    numbering.those_join(input.start_of(first), from, to, row => mask.has(row))
    if is_kept(input, selection, end - 1) {
      numbering.those_same(from, to, row => mask.has(row), row => is_left(input, selection, row))
    } else {
      numbering.those_none(from, to, row => mask.has(row))
    }
  }
}

proof fn rows_of_a_block(mask: Mask, input: Columns, selection: Selection, range: EventRange) {
  require is_block(input, range), has_survivors(mask, input, selection, range)
  claim mask.rows() == model.survivors(input, selection, range.first, range.end)

  rows_of_events(mask, input, selection, range.first, range.end)
  numbering.those_within(
    mask.start,
    input.start_of(range.first),
    input.start_of(range.end),
    mask.end(),
    row => mask.has(row),
    row => mask.has(row),
  )
}
