part of plain

// The output so far has what survives of the events before `end`.
spec fn has_events_before(output: Columns, input: Columns, selection: Selection, end: Int) -> Bool {
  (kept, rows) =
    (model.kept_events(input, selection, 0, end), model.survivors(input, selection, 0, end))
  links = model.links(input, selection, 0, end)
  model.has_values_at(output, input, rows)
    and output.offsets.size == kept.size + 1
    and output.offsets[kept.size] == rows.size
    and (every at, event in kept {
      output.offsets[at] == model.survivors(input, selection, 0, event).size
    })
    and output.parent.size == links.size
    and every at, link in links { output.parent[at] == link }
}

spec fn counts_rows_before(report: Report, input: Columns, selection: Selection, end: Int) -> Bool {
  report.removed_by_cut.size == selection.cuts.size
    and every cut, removed in report.removed_by_cut {
      removed == model.removed_by(input, selection, cut, 0, end)
    }
}

// An event's rows, once the cuts and the `count` softest have gone.
spec fn rows_after(input: Columns, selection: Selection, event: Int, count: Int) -> [Int] {
  those(
    input.start_of(event),
    input.start_of(event + 1),
    row => stays_after(input, selection, event, count, row),
  )
}

spec fn stays_after(
  input: Columns,
  selection: Selection,
  event: Int,
  count: Int,
  row: Int,
) -> Bool {
  model.is_uncut(input, selection, row)
    and not model.is_among_softest(input, selection, event, count, row)
}

spec fn are_unmarked_of(
  unmarked: [Int],
  rows: [Int],
  input: Columns,
  selection: Selection,
) -> Bool {
  (every row in unmarked { rows.has(row) and not model.is_marked(input, selection, row) })
    and every row in rows { unmarked.has(row) or model.is_marked(input, selection, row) }
}

proof fn those_has(from: Int, to: Int, passes: fn(Int) -> Bool) {
  claim every number in from..to { those(from, to, passes).has(number) == passes(number) }
}

proof fn those_but_one(
  from: Int,
  to: Int,
  gone: Int,
  passes: fn(Int) -> Bool,
  other: fn(Int) -> Bool,
) {
  require every number in from..to { other(number) == (passes(number) and number != gone) }
  decreases to - from
  claim those(from, to, passes).filter(number => number != gone) == those(from, to, other)
  claim those(from, to, other).size
    == those(from, to, passes).size - Int(from <= gone < to and passes(gone))

  if from < to { those_but_one(from, to - 1, gone, passes, other) }
}

proof fn removal_begins(input: Columns, selection: Selection, event: Int) {
  require input.are_valid(), 0 <= event < input.event_count()

  spec (from, to) = (input.start_of(event), input.start_of(event + 1))
  spec uncut = those(from, to, row => model.is_uncut(input, selection, row))
  claim uncut == rows_after(input, selection, event, 0)
  claim if selection.max_particles is none { uncut == model.rows_left(input, selection, event) }

  numbering.those_same(
    from,
    to,
    row => model.is_uncut(input, selection, row),
    row => stays_after(input, selection, event, 0, row),
  )
  if selection.max_particles is none {
    numbering.those_same(
      from,
      to,
      row => model.is_uncut(input, selection, row),
      row => model.is_left(input, selection, row),
    )
  }
}

// Only those that have gone are softer than the softest that's left, so it's the next to go.
proof fn softest_goes_next(
  input: Columns,
  selection: Selection,
  event: Int,
  count: Int,
  unmarked: [Int],
  next: Int,
) {
  spec rows = rows_after(input, selection, event, count)

  require count >= 0, are_unmarked_of(unmarked, rows, input, selection)
  require unmarked.has(next),
    every row in unmarked { row == next or model.is_softer(input, next, row) }

  claim rows.filter(row => row != next) == rows_after(input, selection, event, count + 1)
  claim rows_after(input, selection, event, count + 1).size == rows.size - 1

  (from, to) = (input.start_of(event), input.start_of(event + 1))
  those_has(from, to, row => stays_after(input, selection, event, count, row))
  prove from <= next < to
    and model.is_removable(input, selection, next)
    and model.count_softer(input, selection, from, to, next) >= count
  prove every row in from..to {
    if model.is_removable(input, selection, row)
        and not model.is_among_softest(input, selection, event, count, row) {
      not model.is_softer(input, row, next)
        and (row == next or model.count_softer(input, selection, from, to, row) > count)
    }
  } by {
    model.softness_is_an_order(input, row, next, next)
    if model.is_softer(input, next, row) {
      model.harder_has_more_below(input, selection, from, to, next, row)
    }
  }

  model.softest_of_event(input, selection, event, count)
  numbering.those_fewer(
    from,
    to,
    row => model.is_removable(input, selection, row) and model.is_softer(input, row, next),
    row => model.is_among_softest(input, selection, event, count, row),
  )
  those_but_one(
    from,
    to,
    next,
    row => stays_after(input, selection, event, count, row),
    row => stays_after(input, selection, event, count + 1, row),
  )
}

// Either the event's excess has gone, or there's nothing more that can go.
proof fn removal_ends(input: Columns, selection: Selection, event: Int, count: Int) {
  spec rows = rows_after(input, selection, event, count)

  require input.are_valid(), 0 <= event < input.event_count(), selection.max_particles is not none

  spec excess =
    max(model.size_after_cuts(input, selection, event) - (selection.max_particles else 0), 0)

  require count == excess
    or (count < excess and every row in rows { model.is_marked(input, selection, row) })

  claim rows == model.rows_left(input, selection, event)

  (from, to) = (input.start_of(event), input.start_of(event + 1))
  those_has(from, to, row => stays_after(input, selection, event, count, row))
  numbering.those_same(
    from,
    to,
    row => stays_after(input, selection, event, count, row),
    row => model.is_left(input, selection, row),
  )
}

proof fn limit_counts_add(input: Columns, selection: Selection, event: Int) {
  require input.are_valid(), 0 <= event < input.event_count()

  spec (from, to) = (input.start_of(event), input.start_of(event + 1))
  claim model.removed_by_limit(input, selection, 0, to)
    == model.removed_by_limit(input, selection, 0, from)
      + model.size_after_cuts(input, selection, event)
      - model.rows_left(input, selection, event).size

  numbering.those_join(0, from, to, row => model.is_over_limit(input, selection, row))
  model.limit_shares_the_uncut(input, selection, from, to)
}

spec fn link_among(parents: [i32], start: Int, survivors: [Int], particle: Int) -> Int {
  ancestry.link_to(parents, start, row => survivors.has(row), particle)
}

proof fn places_in_list(from: Int, to: Int, rows: [Int]) {
  require rows == those(from, to, each => rows.has(each))
  claim every at, row in rows { those(from, row, each => rows.has(each)).size == at }
}

// The model's links can be worked out from a list of the rows that are left.
proof fn links_by_list(input: Columns, selection: Selection, event: Int, rows: [Int]) {
  require input.are_valid(), 0 <= event < input.event_count()

  spec (start, end) = (input.start_of(event), input.start_of(event + 1))

  require rows == model.rows_left(input, selection, event)

  claim rows == those(start, end, each => rows.has(each))
  spec parents = input.links_of(event)
  claim every at, row in rows {
    model.links_left(input, selection, event)[at]
      == link_among(parents, start, rows, input.parent[row])
  }

  numbering.those_same(
    start,
    end,
    each => rows.has(each),
    each => model.is_left(input, selection, each),
  )
  prove every at, row in rows {
    model.links_left(input, selection, event)[at]
      == link_among(parents, start, rows, parents[row - start])
  } by {
    ancestry.same_link(
      parents,
      start,
      each => rows.has(each),
      each => model.is_left(input, selection, each),
      parents[row - start],
    )
  }
}

// The model allows only one output.
proof fn only_one_output(one: Columns, other: Columns, input: Columns, selection: Selection) {
  require model.is_thinned(one, input, selection), model.is_thinned(other, input, selection)
  claim identical(one, other)

  maps_go_by_entries()
  prove identical(one.floats.entry_list(), other.floats.entry_list())
}
