part of survivors

spec fn Source.links(self) -> [Int] { model.links(@input, @selection, 0, @input.event_count()) }

spec fn Source.rows_before(self, event: Int) -> Int {
  model.survivors(@input, @selection, 0, event).size
}

spec fn Source.has_bounds(self, row_bounds: [Int], event_bounds: [Int]) -> Bool {
  event_bounds.size == row_bounds.size <= @ranges.size + 1 and every index in 0..row_bounds.size {
    row_bounds[index] == @rows_before(@events_before(index))
      and event_bounds[index]
        == model.kept_events(@input, @selection, 0, @events_before(index)).size
  }
}

spec fn is_part(part: [Int], whole: [Int], from: Int, to: Int) -> Bool {
  0 <= from
    and from + part.size == to <= whole.size
    and every at, item in part { whole[from + at] == item }
}

proof fn blocks_divide_rows(survivors: Survivors) {
  spec source = survivors.source
  claim every index, block in survivors.blocks {
    block.route.covers(block.keep.bits)
      and block.keep.fits(source.input.parent.size)
      and is_part(
        block.keep.rows(),
        source.rows(),
        survivors.row_bounds[index],
        survivors.row_bounds[index + 1],
      )
  } by {
    block_is_a_run(source, source.events_before(index), source.events_before(index + 1))
  }

  claim survivors.row_bounds.first() == 0 and survivors.row_bounds.last() == source.rows().size
  claim source.rows().size <= source.input.parent.size by {
    model.no_rows_are_added(source.input, source.selection, 0, source.input.event_count())
  }
}

proof fn blocks_divide_events(survivors: Survivors) {
  spec source = survivors.source
  claim every index, block in survivors.blocks {
    from = survivors.event_bounds[index]
    0 <= from
      and from + block.kept_events.size == survivors.event_bounds[index + 1] <= source.events().size
      and every at, kept in block.kept_events {
        event = source.events()[from + at]
        block.range.first + kept.index == event
          and survivors.row_bounds[index] + kept.survivors_before == source.rows_before(event)
      }
  } by {
    block_is_a_run(source, source.events_before(index), source.events_before(index + 1))
  }

  claim survivors.event_bounds.first() == 0
    and survivors.event_bounds.last() == source.events().size
  claim survivors.row_bounds.last() == source.rows().size
}

proof fn blocks_divide_links(survivors: Survivors) {
  spec source = survivors.source
  claim every index in 0..survivors.blocks.size {
    part = model.links(
      source.input,
      source.selection,
      source.events_before(index),
      source.events_before(index + 1),
    )
    is_part(part, source.links(), survivors.row_bounds[index], survivors.row_bounds[index + 1])
  } by {
    block_is_a_run(source, source.events_before(index), source.events_before(index + 1))
    model.a_link_for_each_survivor(source.input, source.selection, 0, source.events_before(index))
  }

  claim survivors.row_bounds.first() == 0 and survivors.row_bounds.last() == source.links().size
}

proof fn block_is_a_run(source: Source, first: Int, end: Int) {
  spec (input, selection) = (source.input, source.selection)

  require 0 <= first <= end <= input.event_count()

  claim is_part(
    model.survivors(input, selection, first, end),
    source.rows(),
    source.rows_before(first),
    source.rows_before(end),
  )
  claim is_part(
    model.links(input, selection, first, end),
    source.links(),
    model.links(input, selection, 0, first).size,
    model.links(input, selection, 0, end).size,
  )
  claim is_part(
    model.kept_events(input, selection, first, end),
    source.events(),
    model.kept_events(input, selection, 0, first).size,
    model.kept_events(input, selection, 0, end).size,
  )
  claim every event in first..end {
    source.rows_before(event)
      == source.rows_before(first) + model.survivors(input, selection, first, event).size
  }

  model.runs_join(input, selection, 0, end, input.event_count())
}

spec fn are_spans_of(spans: [Span], input: Columns, events: [Int]) -> Bool {
  spans.size == events.size and every at, event in events {
    spans[at].start == input.start_of(event)
      and spans[at].start + spans[at].size == input.start_of(event + 1)
  }
}

proof fn links_of_spans(
  input: Columns,
  selection: Selection,
  first: Int,
  end: Int,
  spans: [Span],
  keep: Mask,
) {
  require input.are_valid(), 0 <= first <= end <= input.event_count()
  require are_spans_of(spans, input, model.kept_events(input, selection, first, end))
  require every event in first..end { blocks.has_survivors_of(keep, input, selection, event) }
  decreases end - first
  claim links.are_forests(input.parent, spans)
  claim spans.sum(span => Int(span.size)) <= input.start_of(end) - input.start_of(first)
  claim every span in spans {
    input.start_of(first) <= span.start and span.start + span.size <= input.start_of(end)
  }

  claim links.links_of(input.parent, spans, keep) == model.links(input, selection, first, end)

  if first < end {
    if model.is_kept(input, selection, end - 1) {
      links_of_spans(input, selection, first, end - 1, spans[..spans.size - 1], keep)
      ancestry.same_links(
        input.links_of(end - 1),
        input.start_of(end - 1),
        row => keep.has(row),
        row => model.is_left(input, selection, row),
      )
    } else {
      links_of_spans(input, selection, first, end - 1, spans, keep)
    }
  }
}

proof fn events_of_a_block(source: Source, block: Block, index: Int) {
  require source.input.are_valid(), 0 <= index < source.ranges.size

  spec (first, end) = (source.ranges[index].first, source.ranges[index].end)
  spec offsets = source.input.offsets

  require 0 <= first <= end <= source.input.event_count()
  require block.is_selected(source.input, source.selection, source.ranges[index])

  claim every kept in block.kept_events {
    event = block.range.first + kept.index
    event + 1 < offsets.size
      and 0 <= offsets[event] <= offsets[event + 1] <= source.input.parent.size
      and offsets[event + 1] - offsets[event] < 1 << 31
  }
}

proof fn links_of_a_block(source: Source, block: Block, index: Int, spans: [Span]) {
  require source.input.are_valid(), 0 <= index < source.ranges.size

  spec (first, end) = (source.ranges[index].first, source.ranges[index].end)

  require 0 <= first <= end <= source.input.event_count()
  require block.is_selected(source.input, source.selection, source.ranges[index])
  require are_spans_of(
    spans,
    source.input,
    model.kept_events(source.input, source.selection, first, end),
  )

  claim links.are_forests(source.input.parent, spans) and links.are_in_a_block(spans, block.keep)
  claim links.links_of(source.input.parent, spans, block.keep)
    == model.links(source.input, source.selection, first, end)
  claim model.links(source.input, source.selection, first, end).size < 1 << 31

  model.a_link_for_each_survivor(source.input, source.selection, first, end)
  model.no_rows_are_added(source.input, source.selection, first, end)
  links_of_spans(source.input, source.selection, first, end, spans, block.keep)
}

// A job for each of the input's fields, in order, and then one for the links.
spec fn are_jobs_for(jobs: [Job], input: Columns) -> Bool {
  jobs.size == 4 + input.floats.size + input.ints.size + 1
    and jobs[0] is :energy(_)
    and jobs[1] is :px(_)
    and jobs[2] is :py(_)
    and jobs[3] is :pz(_)
    and (every at, field in input.floats.entry_list() {
      jobs[4 + at] is :floats(name, column, _)
        and name == field.key
        and identical(column, field.value)
    })
    and (every at, field in input.ints.entry_list() {
      jobs[4 + input.floats.size + at] is :ints(name, column, _)
        and name == field.key
        and column == field.value
    })
    and jobs[jobs.size - 1] is :parent(_)
}

spec fn Job.is_done(self, source: Source) -> Bool {
  match self {
    :energy(rows) => are_values_at(rows, source.input.energy, source.rows())
    :px(rows) => are_values_at(rows, source.input.px, source.rows())
    :py(rows) => are_values_at(rows, source.input.py, source.rows())
    :pz(rows) => are_values_at(rows, source.input.pz, source.rows())
    :floats(_, column, rows) => are_values_at(rows, column, source.rows())
    :ints(_, column, rows) => are_values_at(rows, column, source.rows())
    :parent(rows) => model.are_links(rows, source.input, source.selection)
  }
}

// Whether the output has the rows of the first `count` jobs, and no other further fields.
spec fn has_rows_of(output: Columns, jobs: [Job], count: Int, input: Columns) -> Bool {
  first_int = 4 + input.floats.size
  are_jobs_for(jobs, input)
    and (count <= 0 or (jobs[0] is :energy(rows) and identical(output.energy, rows)))
    and (count <= 1 or (jobs[1] is :px(rows) and identical(output.px, rows)))
    and (count <= 2 or (jobs[2] is :py(rows) and identical(output.py, rows)))
    and (count <= 3 or (jobs[3] is :pz(rows) and identical(output.pz, rows)))
    and output.floats.size == min(max(count - 4, 0), input.floats.size)
    and output.ints.size == min(max(count - first_int, 0), input.ints.size)
    and (every at, field in output.floats.entry_list() {
      jobs[4 + at] is :floats(name, _, rows) and field.key == name and identical(field.value, rows)
    })
    and (every at, field in output.ints.entry_list() {
      jobs[first_int + at] is :ints(name, _, rows) and field.key == name and field.value == rows
    })
    and (count < jobs.size or (jobs[jobs.size - 1] is :parent(rows) and output.parent == rows))
}
