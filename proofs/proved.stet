part of proved

proof fn count_left(input: Columns, selection: Selection, from: Int, to: Int) {
  decreases to - from
  claim those(from, to, row => is_left(input, selection, row)).size == range_list(from, to)
    .count(row => is_marked(input, selection, row) or passes_all(input, row, selection.cuts))

  if from < to { count_left(input, selection, from, to - 1) }
}

proof fn events_share_what_is_left(input: Columns, selection: Selection, end: Int) {
  require input.are_valid(), 0 <= end <= input.event_count()
  decreases end
  claim model.survivors(input, selection, 0, end).size
      + model.dropped_particles(input, selection, 0, end)
    == those(0, input.start_of(end), row => is_left(input, selection, row)).size

  if end > 0 {
    events_share_what_is_left(input, selection, end - 1)
    numbering.those_join(
      0,
      input.start_of(end - 1),
      input.start_of(end),
      row => is_left(input, selection, row),
    )
  }
}

// Whether a particle is left after the first few cuts.
spec fn is_left_after(input: Columns, selection: Selection, count: Int, row: Int) -> Bool {
  0 <= count <= selection.cuts.size
    and (is_marked(input, selection, row) or passes_all(input, row, selection.cuts[..count]))
}

proof fn cuts_share_the_rest(input: Columns, selection: Selection, count: Int) {
  require 0 <= count <= selection.cuts.size
  decreases count

  spec size = input.parent.size
  claim model.removed_by_cuts(input, selection, size)[..count].sum()
      + those(0, size, row => is_left_after(input, selection, count, row)).size
    == size

  if count > 0 {
    cuts_share_the_rest(input, selection, count - 1)
    counts = model.removed_by_cuts(input, selection, size)
    prove counts[count - 1] == model.removed_by(input, selection, count - 1, 0, size)
    numbering.those_split(
      0,
      size,
      row => is_left_after(input, selection, count - 1, row),
      row => is_left_after(input, selection, count, row),
      row => model.is_removed_by(input, selection, count - 1, row),
    )
  }
}
