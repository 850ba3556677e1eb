part of plain

// The output so far has what survives of the events before `end`.
spec fn has_events_before(output: Columns, input: Columns, selection: Selection, end: Int) -> Bool {
  (kept, rows) =
    (model.kept_events(input, selection, 0, end), model.survivors(input, selection, 0, end))
  links = model.links(input, selection, 0, end)
  model.has_values_at(output, input, rows)
    and output.offsets.size == kept.size + 1
    and output.offsets[kept.size] == rows.size
    and (every at, event in kept {
      output.offsets[at] == model.survivors(input, selection, 0, event).size
    })
    and output.parent.size == links.size
    and every at, link in links { output.parent[at] == link }
}

spec fn counts_rows_before(report: Report, input: Columns, selection: Selection, end: Int) -> Bool {
  report.removed_by_cut.size == selection.cuts.size
    and every cut, removed in report.removed_by_cut {
      removed == model.removed_by(input, selection, cut, 0, end)
    }
}

spec fn link_among(parents: [i32], start: Int, survivors: [Int], particle: Int) -> Int {
  ancestry.link_to(parents, start, row => survivors.has(row), particle)
}

proof fn places_in_list(from: Int, to: Int, rows: [Int]) {
  require rows == those(from, to, each => rows.has(each))
  claim every at, row in rows { those(from, row, each => rows.has(each)).size == at }
}

// The model's links can be worked out from a list of the rows that are left.
proof fn links_by_list(input: Columns, selection: Selection, event: Int, rows: [Int]) {
  require input.are_valid(), 0 <= event < input.event_count()

  spec (start, end) = (input.start_of(event), input.start_of(event + 1))

  require rows == model.rows_left(input, selection, event)

  claim rows == those(start, end, each => rows.has(each))
  spec parents = input.links_of(event)
  claim every at, row in rows {
    model.links_left(input, selection, event)[at]
      == link_among(parents, start, rows, input.parent[row])
  }

  numbering.those_same(
    start,
    end,
    each => rows.has(each),
    each => model.is_left(input, selection, each),
  )
  prove every at, row in rows {
    model.links_left(input, selection, event)[at]
      == link_among(parents, start, rows, parents[row - start])
  } by {
    ancestry.same_link(
      parents,
      start,
      each => rows.has(each),
      each => model.is_left(input, selection, each),
      parents[row - start],
    )
  }
}

// The model allows only one output.
proof fn only_one_output(one: Columns, other: Columns, input: Columns, selection: Selection) {
  require model.is_thinned(one, input, selection), model.is_thinned(other, input, selection)
  claim identical(one, other)

  maps_go_by_entries()
  prove identical(one.floats.entry_list(), other.floats.entry_list())
}
