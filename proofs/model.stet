part of model

// Thinning two runs of events one after the other is the same as thinning both at once.
pub proof fn runs_join(input: Columns, selection: Selection, first: Int, middle: Int, end: Int) {
  require first <= middle <= end
  decreases end - middle
  claim survivors(input, selection, first, end)
    == survivors(input, selection, first, middle) + survivors(input, selection, middle, end)
  claim links(input, selection, first, end)
    == links(input, selection, first, middle) + links(input, selection, middle, end)
  claim kept_events(input, selection, first, end)
    == kept_events(input, selection, first, middle) + kept_events(input, selection, middle, end)
  claim dropped_particles(input, selection, first, end)
    == dropped_particles(input, selection, first, middle)
      + dropped_particles(input, selection, middle, end)

  if middle < end { runs_join(input, selection, first, middle, end - 1) }
}

pub proof fn a_link_for_each_survivor(input: Columns, selection: Selection, first: Int, end: Int) {
  require input.are_valid(), 0 <= first, end <= input.event_count()
  decreases end - first
  claim links(input, selection, first, end).size == survivors(input, selection, first, end).size

  if first < end { a_link_for_each_survivor(input, selection, first, end - 1) }
}
