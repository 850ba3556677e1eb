part of thinner

// The counts of the first few blocks add up to those of their events.
proof fn blocks_add_up(source: Source, selected: [Block], count: Int) {
  require source.gives(selected), 0 <= count <= selected.size
  decreases count

  spec (input, selection, end) = (source.input, source.selection, source.events_before(count))
  claim selected[..count].sum(block => block.kept_events.size)
    == model.kept_events(input, selection, 0, end).size
  claim selected[..count].sum(block => block.dropped_particles)
    == model.dropped_particles(input, selection, 0, end)
  claim selected[..count].sum(block => block.removed_by_limit)
    == model.removed_by_limit(input, selection, 0, input.start_of(end))
  claim every cut in 0..selection.cuts.size {
    selected[..count].sum(block => block.removed_by_cut[cut])
      == model.removed_by(input, selection, cut, 0, input.start_of(end))
  }

  if count > 0 {
    first = source.events_before(count - 1)
    blocks_add_up(source, selected, count - 1)
    model.runs_join(input, selection, 0, first, end)
    numbering.bounds_rise(input.offsets, input.parent.size)
    (from, to) = (input.start_of(first), input.start_of(end))
    numbering.those_join(0, from, to, row => model.is_over_limit(input, selection, row))
    prove every cut in 0..selection.cuts.size {
      model.removed_by(input, selection, cut, 0, to)
        == model.removed_by(input, selection, cut, 0, from)
          + selected[count - 1].removed_by_cut[cut]
    } by {
      numbering.those_join(0, from, to, row => model.is_removed_by(input, selection, cut, row))
    }
  }
}
