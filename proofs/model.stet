part of model

// Thinning two runs of events one after the other is the same as thinning both at once.
pub proof fn runs_join(input: Columns, selection: Selection, first: Int, middle: Int, end: Int) {
  require first <= middle <= end
  decreases end - middle
  claim survivors(input, selection, first, end)
    == survivors(input, selection, first, middle) + survivors(input, selection, middle, end)
  claim links(input, selection, first, end)
    == links(input, selection, first, middle) + links(input, selection, middle, end)
  claim kept_events(input, selection, first, end)
    == kept_events(input, selection, first, middle) + kept_events(input, selection, middle, end)
  claim dropped_particles(input, selection, first, end)
    == dropped_particles(input, selection, first, middle)
      + dropped_particles(input, selection, middle, end)

  if middle < end { runs_join(input, selection, first, middle, end - 1) }
}

pub proof fn a_link_for_each_survivor(input: Columns, selection: Selection, first: Int, end: Int) {
  require input.are_valid(), 0 <= first, end <= input.event_count()
  decreases end - first
  claim links(input, selection, first, end).size == survivors(input, selection, first, end).size

  if first < end { a_link_for_each_survivor(input, selection, first, end - 1) }
}

// Thinning adds no rows, so a count of them is as far from overflowing as the input's size is.
pub proof fn no_rows_are_added(input: Columns, selection: Selection, first: Int, end: Int) {
  require input.are_valid(), 0 <= first <= end <= input.event_count()
  decreases end - first
  claim survivors(input, selection, first, end).size
      + dropped_particles(input, selection, first, end)
    <= input.start_of(end) - input.start_of(first)

  if first < end { no_rows_are_added(input, selection, first, end - 1) }
}

// Each kept event's survivors are followed at once by the next one's.
proof fn kept_events_adjoin(input: Columns, selection: Selection, end: Int) {
  decreases end

  spec kept = kept_events(input, selection, 0, end)
  claim survivors(input, selection, 0, kept.first() else end).size == 0
  claim every at, event in kept {
    survivors(input, selection, 0, kept.get(at + 1) else end).size
      == survivors(input, selection, 0, event + 1).size
  }

  if end > 0 { kept_events_adjoin(input, selection, end - 1) }
}

// One of the output's events has what's left of one of the input's.
pub proof fn output_event(output: Columns, input: Columns, selection: Selection, at: Int) {
  spec kept = kept_events(input, selection, 0, input.event_count())

  require input.are_valid(), is_thinned(output, input, selection), 0 <= at < kept.size

  spec event = kept[at]
  spec rows = survivors(input, selection, 0, input.event_count())
  spec (from, to) = (output.start_of(at), output.start_of(at + 1))
  claim 0 <= from <= to <= rows.size == output.parent.size
    and rows[from..to] == rows_left(input, selection, event)
  claim ancestry.are_new_links(
    output.links_of(at),
    input.links_of(event),
    input.start_of(event),
    row => is_left(input, selection, row),
  )

  kept_events_adjoin(input, selection, input.event_count())
  runs_join(input, selection, 0, event + 1, input.event_count())
  a_link_for_each_survivor(input, selection, 0, event)
  prove links(input, selection, 0, input.event_count())[from..to]
    == links_left(input, selection, event)
}

pub proof fn output_is_valid(output: Columns, input: Columns, selection: Selection) {
  require input.are_valid(), is_thinned(output, input, selection)
  claim output.are_valid()

  kept = kept_events(input, selection, 0, input.event_count())
  kept_events_adjoin(input, selection, input.event_count())
  a_link_for_each_survivor(input, selection, 0, input.event_count())
  prove every at in 0..kept.size {
    0 <= output.offsets[at] <= output.offsets[at + 1] <= output.parent.size
      and output.offsets[at + 1] - output.offsets[at] < 1 << 31
      and ancestry.is_forest(output.links_of(at))
  } by {
    output_event(output, input, selection, at)
    ancestry.new_links_are_a_forest(
      output.links_of(at),
      input.links_of(kept[at]),
      input.start_of(kept[at]),
      row => is_left(input, selection, row),
    )
  }
}

pub proof fn survivors_rise(input: Columns, selection: Selection, end: Int) {
  require input.are_valid(), 0 <= end <= input.event_count()
  decreases end

  spec rows = survivors(input, selection, 0, end)
  claim every row in rows { 0 <= row < input.start_of(end) }
  claim every at in 1..rows.size { rows[at - 1] < rows[at] }

  if end > 0 {
    survivors_rise(input, selection, end - 1)
    numbering.those_gaps(
      input.start_of(end - 1),
      input.start_of(end),
      row => is_left(input, selection, row),
    )
  }
}

// A row of an event is among the survivors exactly if it's left, and the event is kept.
pub proof fn survivors_of_event(input: Columns, selection: Selection, event: Int, end: Int) {
  require input.are_valid(), 0 <= event < end <= input.event_count()
  decreases end

  spec (from, to) = (input.start_of(event), input.start_of(event + 1))
  claim every row in from..to {
    survivors(input, selection, 0, end).has(row)
      == (is_kept(input, selection, event) and is_left(input, selection, row))
  }

  if event < end - 1 {
    survivors_of_event(input, selection, event, end - 1)
  } else {
    survivors_rise(input, selection, event)
    prove every row in from..to {
      rows_left(input, selection, event).has(row) == is_left(input, selection, row)
    } by {
      if is_left(input, selection, row) {
        numbering.those_rank(from, row, to, each => is_left(input, selection, each))
      }
    }
  }
}

// A row's relatives are those of its particle, in its event.
pub proof fn relatives_in_event(input: Columns, event: Int, particle: Int, relation: Relation) {
  spec (start, parents) = (input.start_of(event), input.links_of(event))

  require input.are_valid(), 0 <= event < input.event_count(), 0 <= particle < parents.size

  claim 0 <= start and start + parents.size == input.start_of(event + 1) <= input.parent.size
  claim every other in 0..input.parent.size {
    is_relative(input, start + particle, relation, other)
      == ancestry.is_relative(parents, particle, relation, other - start)
  }

  claim every other in 0..parents.size {
    ancestry.is_relative(parents, particle, relation, other)
      == is_relative(input, start + particle, relation, start + other)
  }
}

// Of two particles, just one is the softer, and that puts them all in one order.
pub proof fn softness_is_an_order(input: Columns, one: Int, two: Int, three: Int) {
  claim Int(is_softer(input, one, two)) + Int(is_softer(input, two, one)) == Int(one != two)
  claim if is_softer(input, one, two) and is_softer(input, two, three) {
    is_softer(input, one, three)
  }
}

// A harder particle has at least as many below it, and more if the softer is among those counted.
pub proof fn harder_has_more_below(
  input: Columns,
  selection: Selection,
  from: Int,
  to: Int,
  soft: Int,
  hard: Int,
) {
  require is_softer(input, soft, hard)
  claim count_softer(input, selection, from, to, soft)
      + Int(from <= soft < to and is_removable(input, selection, soft))
    <= count_softer(input, selection, from, to, hard)

  // Whatever is below the softer one is below the harder too.
  prove every row in from..to {
    if is_softer(input, row, soft) { row != soft and is_softer(input, row, hard) }
  }

  numbering.those_fewer(
    from,
    to,
    row => is_removable(input, selection, row) and is_softer(input, row, soft),
    row => is_removable(input, selection, row) and is_softer(input, row, hard),
  )
}

// How many of the rows from..to are among the `count` softest of the removable ones there.
spec fn count_softest(input: Columns, selection: Selection, from: Int, to: Int, count: Int) -> Int {
  those(
    from,
    to,
    row => is_removable(input, selection, row)
      and count_softer(input, selection, from, to, row) < count,
  ).size
}

// A further row either isn't among the softest, or joins them and leaves one place fewer.
proof fn softest_are_that_many(
  input: Columns,
  selection: Selection,
  from: Int,
  to: Int,
  count: Int,
) {
  require count >= 0
  decreases to - from
  claim count_softest(input, selection, from, to, count)
    == min(count, those(from, to, row => is_removable(input, selection, row)).size)

  if from < to {
    last = to - 1
    joins = is_removable(input, selection, last)
      and count_softer(input, selection, from, last, last) < count
    places = count - Int(joins)
    softest_are_that_many(input, selection, from, last, places)
    numbering.those_fewer(
      from,
      last,
      row => is_removable(input, selection, row) and is_softer(input, row, last),
      row => is_removable(input, selection, row),
    )
    prove every row in from..last {
      if is_removable(input, selection, row) {
        (count_softer(input, selection, from, to, row) < count)
          == (count_softer(input, selection, from, last, row) < places)
      }
    } by {
      if is_softer(input, row, last) {
        harder_has_more_below(input, selection, from, last, row, last)
      } else {
        harder_has_more_below(input, selection, from, last, last, row)
      }
    }

    numbering.those_same(
      from,
      last,
      row => is_removable(input, selection, row)
        and count_softer(input, selection, from, to, row) < count,
      row => is_removable(input, selection, row)
        and count_softer(input, selection, from, last, row) < places,
    )
  }
}

// An event's `count` softest are that many, unless it has fewer that are removable.
pub proof fn softest_of_event(input: Columns, selection: Selection, event: Int, count: Int) {
  claim count_in(input, event, row => is_among_softest(input, selection, event, count, row))
    == min(max(count, 0), count_in(input, event, row => is_removable(input, selection, row)))

  (from, to) = (input.start_of(event), input.start_of(event + 1))
  if count >= 0 {
    softest_are_that_many(input, selection, from, to, count)
    numbering.those_same(
      from,
      to,
      row => is_among_softest(input, selection, event, count, row),
      row => is_removable(input, selection, row)
        and count_softer(input, selection, from, to, row) < count,
    )
  }
}

// Which of an event's rows are over the limit.
pub proof fn limit_in_event(input: Columns, selection: Selection, event: Int) {
  require input.are_valid(), 0 <= event < input.event_count()
  claim every row in input.start_of(event)..input.start_of(event + 1) {
    is_over_limit(input, selection, row)
      == (selection.max_particles is some(limit)
        and is_among_softest(
          input,
          selection,
          event,
          size_after_cuts(input, selection, event) - limit,
          row,
        ))
  }
}

// Each row that the cuts leave is either over the limit, or left.
pub proof fn limit_shares_the_uncut(input: Columns, selection: Selection, from: Int, to: Int) {
  claim those(from, to, row => is_uncut(input, selection, row)).size
    == removed_by_limit(input, selection, from, to)
      + those(from, to, row => is_left(input, selection, row)).size
}
