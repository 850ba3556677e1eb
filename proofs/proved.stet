part of proved

proof fn count_left(input: Columns, selection: Selection, from: Int, to: Int) {
  decreases to - from
  claim those(from, to, row => is_left(input, selection, row)).size
    == range_list(from, to).count(row => is_wanted(input, selection, row))

  if from < to { count_left(input, selection, from, to - 1) }
}

proof fn count_over_limit(input: Columns, selection: Selection, event: Int, limit: Size) {
  require input.are_valid(), 0 <= event < input.event_count(), selection.max_particles == limit

  spec (from, to) = (input.start_of(event), input.start_of(event + 1))
  spec uncut = model.size_after_cuts(input, selection, event)
  spec marked = model.count_in(input, event, row => is_marked(input, selection, row))
  claim marked <= uncut
    and model.removed_by_limit(input, selection, from, to)
      == min(max(uncut - limit, 0), uncut - marked)

  model.softest_of_event(input, selection, event, uncut - limit)
  numbering.those_same(
    from,
    to,
    row => is_over_limit(input, selection, row),
    row => model.is_among_softest(input, selection, event, uncut - limit, row),
  )
  numbering.those_split(
    from,
    to,
    row => model.is_uncut(input, selection, row),
    row => is_marked(input, selection, row),
    row => model.is_removable(input, selection, row),
  )
}

proof fn events_share_what_is_left(input: Columns, selection: Selection, end: Int) {
  require input.are_valid(), 0 <= end <= input.event_count()
  decreases end
  claim model.survivors(input, selection, 0, end).size
      + model.dropped_particles(input, selection, 0, end)
    == those(0, input.start_of(end), row => is_left(input, selection, row)).size

  if end > 0 {
    events_share_what_is_left(input, selection, end - 1)
    numbering.those_join(
      0,
      input.start_of(end - 1),
      input.start_of(end),
      row => is_left(input, selection, row),
    )
  }
}

// Whether a particle is left after the first few cuts.
spec fn is_left_after(input: Columns, selection: Selection, count: Int, row: Int) -> Bool {
  0 <= count <= selection.cuts.size
    and (is_marked(input, selection, row) or passes_all(input, row, selection.cuts[..count]))
}

proof fn cuts_share_the_rest(input: Columns, selection: Selection, count: Int) {
  require 0 <= count <= selection.cuts.size
  decreases count

  spec size = input.parent.size
  claim model.removed_by_cuts(input, selection, size)[..count].sum()
      + those(0, size, row => is_left_after(input, selection, count, row)).size
    == size

  if count > 0 {
    cuts_share_the_rest(input, selection, count - 1)
    counts = model.removed_by_cuts(input, selection, size)
    prove counts[count - 1] == model.removed_by(input, selection, count - 1, 0, size)
    numbering.those_split(
      0,
      size,
      row => is_left_after(input, selection, count - 1, row),
      row => is_left_after(input, selection, count, row),
      row => model.is_removed_by(input, selection, count - 1, row),
    )
  }
}

proof fn climbs_are_alike(parents: [i32], moved: [i32], places: [Int], particle: Int, steps: Int) {
  require ancestry.stays_inside(parents), are_reordered(parents, moved, places)
  require 0 <= particle < places.size
  decreases steps
  claim -1 <= ancestor(parents, particle, steps) < places.size
  claim ancestor(moved, places[particle], steps)
    == (places.get(ancestor(parents, particle, steps)) else -1)

  if steps > 0 {
    climbs_are_alike(parents, moved, places, particle, steps - 1)
  }
}

proof fn descents_are_alike(
  parents: [i32],
  moved: [i32],
  places: [Int],
  particle: Int,
  elder: Int,
) {
  require ancestry.stays_inside(parents), are_reordered(parents, moved, places)
  require 0 <= particle < places.size, 0 <= elder < places.size
  claim ancestry.descends(parents, particle, elder)
    == ancestry.descends(moved, places[particle], places[elder])

  prove every steps in 1..places.size + 1 {
    (ancestor(parents, particle, steps) == elder)
      == (ancestor(moved, places[particle], steps) == places[elder])
  } by {
    climbs_are_alike(parents, moved, places, particle, steps)
  }
}

spec fn has_one(event: Event, particle: Int, relation: Relation, passes: fn(Int) -> Bool) -> Bool {
  any row in 0..event.input.parent.size {
    model.is_relative(event.input, event.row_of(particle), relation, row) and passes(row)
  }
}

// If two tests of rows agree on each particle, they agree on whether it has a relative that passes.
proof fn relatives_are_alike(
  event: Event,
  other: Event,
  places: [Int],
  relation: Relation,
  particle: Int,
  passes: fn(Int) -> Bool,
  passes_there: fn(Int) -> Bool,
) {
  require event.exists(), other.exists(), are_reordered(event.links(), other.links(), places)
  require 0 <= particle < places.size
  require every relative, place in places {
    passes(event.row_of(relative)) == passes_there(other.row_of(place))
  }

  claim has_one(event, particle, relation, passes)
    == has_one(other, places[particle], relation, passes_there)

  (parents, moved) = (event.links(), other.links())
  relatives_by_particle(event, particle, relation, passes)
  relatives_by_particle(other, places[particle], relation, passes_there)
  prove every relative, place in places {
    ancestry.is_relative(parents, particle, relation, relative)
      == ancestry.is_relative(moved, places[particle], relation, place)
  } by {
    descents_are_alike(parents, moved, places, particle, relative)
    descents_are_alike(parents, moved, places, relative, particle)
  }
}

proof fn relatives_by_particle(
  event: Event,
  particle: Int,
  relation: Relation,
  passes: fn(Int) -> Bool,
) {
  require event.exists(), 0 <= particle < event.links().size
  claim has_one(event, particle, relation, passes) == any relative in 0..event.links().size {
    ancestry.is_relative(event.links(), particle, relation, relative)
      and passes(event.row_of(relative))
  }
}

proof fn relatives_pass_alike(
  event: Event,
  other: Event,
  places: [Int],
  relation: Relation,
  condition: Condition,
) {
  require event.exists(), other.exists(), are_reordered(event.links(), other.links(), places)
  require pass_alike(event, other, places, condition)
  claim every particle, place in places {
    model.has_relative(event.input, event.row_of(particle), relation, condition)
      == model.has_relative(other.input, other.row_of(place), relation, condition)
  } by {
    relatives_are_alike(
      event,
      other,
      places,
      relation,
      particle,
      row => model.passes(event.input, row, condition),
      row => model.passes(other.input, row, condition),
    )
  }
}

proof fn copies_are_alike(
  event: Event,
  other: Event,
  places: [Int],
  relation: Relation,
  name: Text,
) {
  require event.exists(), other.exists(), event.is_reordered_in(other, places)
  claim every particle, place in places {
    model.has_copy(event.input, event.row_of(particle), relation, name)
      == model.has_copy(other.input, other.row_of(place), relation, name)
  } by {
    relatives_are_alike(
      event,
      other,
      places,
      relation,
      particle,
      row => int_at(event.input, row, name) == int_at(event.input, event.row_of(particle), name),
      row => int_at(other.input, row, name) == int_at(other.input, other.row_of(place), name),
    )
  }
}
