part of interpreter

// Where a row stands, going by the masks themselves.
spec fn state_of(
  mask: Mask,
  saved: [Mask],
  columns: Columns,
  range: EventRange,
  row: Int,
) -> RowState {
  RowState {
    is_in_block: columns.start_of(range.first) <= row < columns.start_of(range.end),
    is_in_mask: mask.has(row),
    saved: saved_bits(saved, row),
  }
}

spec fn saved_bits(saved: [Mask], row: Int) -> Saved {
  if saved.size == 0 { return :bottom }
  :top(saved[saved.size - 1].has(row), saved_bits(saved[..saved.size - 1], row))
}

spec fn are_for(mask: Mask, saved: [Mask], columns: Columns, range: EventRange) -> Bool {
  mask.is_for(columns, range) and every each in saved { each.is_for(columns, range) }
}
