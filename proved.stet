// The spec's rules, in terms of what an analysis passes to `thin` and gets back. `thin` claims that
// its result `is_of` its input, and these say what follows from that.

part proofs/proved

import ./ancestry { Relation, ancestor }
import ./model { int_at, is_left, is_marked, is_over_limit, passes_all }
import ./numbering { those }
import ./thinner { Columns, Condition, Selection, Thinned }

// Each link points to the particle's nearest surviving ancestor in the same event, or says that
// there is none. A climb through the input's links finds which, and always ends at one or the
// other.
pub proof fn links_are_to_nearest_survivors(
  input: Columns,
  selection: Selection,
  thinned: Thinned,
  event: Int,
  row: Int,
  steps: Int,
) {
  spec output = thinned.events.columns
  spec survivors = thinned.source_rows()

  require input.are_valid(), thinned.is_of(input, selection)
  require 0 <= event < output.event_count(),
    output.start_of(event) <= row < output.start_of(event + 1)

  spec start = input.start_of(thinned.source_events.get(event) else 0)
  spec parents = input.links_of(thinned.source_events.get(event) else 0)
  spec particle = (survivors.get(row) else 0) - start

  require steps > 0,
    every closer in 1..steps {
      passed = ancestor(parents, particle, closer)
      passed != -1 and not survivors.has(start + passed)
    }

  spec found = ancestor(parents, particle, steps)
  spec link = output.parent[row]
  claim 0 <= particle < parents.size and ancestor(parents, particle, parents.size) == -1
  claim if found == -1 { link == -1 }
  claim if found != -1 and survivors.has(start + found) {
    0 <= link < output.start_of(event + 1) - output.start_of(event)
      and survivors[output.start_of(event) + link] == start + found
  }

  source = thinned.source_events[event]
  model.output_event(output, input, selection, event)
  prove link
    == ancestry.link_to(parents, start, each => is_left(input, selection, each), parents[particle])
  model.survivors_of_event(input, selection, source, input.event_count())
  ancestry.link_passes_over(
    parents,
    start,
    each => is_left(input, selection, each),
    particle,
    steps,
  )
  prove ancestry.reaches_root(parents, particle)
  if found != -1 and survivors.has(start + found) {
    numbering.those_rank(
      start,
      start + found,
      start + parents.size,
      each => is_left(input, selection, each),
    )
  }
}

// Unless its event is dropped, a marked particle stays, and so does one that passes every cut
// and isn't over the limit. No other does.
pub proof fn marked_particles_stay(
  input: Columns,
  selection: Selection,
  thinned: Thinned,
  event: Int,
  row: Int,
) {
  require input.are_valid(), thinned.is_of(input, selection)
  require 0 <= event < input.event_count(), input.start_of(event) <= row < input.start_of(event + 1)
  claim thinned.source_rows().has(row)
    == (thinned.source_events.has(event) and is_wanted(input, selection, row))

  model.survivors_of_event(input, selection, event, input.event_count())
  small_events_are_dropped(input, selection, thinned, event)
}

pub spec fn is_wanted(input: Columns, selection: Selection, row: Int) -> Bool {
  is_marked(input, selection, row)
    or (passes_all(input, row, selection.cuts) and not is_over_limit(input, selection, row))
}

// Without a limit, no particle is over it, so the cuts and the marks alone decide.
pub proof fn no_limit_removes_nothing(input: Columns, selection: Selection, thinned: Thinned) {
  require thinned.is_of(input, selection), selection.max_particles is none
  claim every row: Int { not is_over_limit(input, selection, row) }
  claim thinned.report.removed_by_limit == 0
}

// The limit takes nothing from an event that's within it. It takes any other down to just the
// limit, or to its marked particles if they're more. That size decides whether the event is
// dropped.
pub proof fn limit_takes_just_the_excess(
  input: Columns,
  selection: Selection,
  thinned: Thinned,
  event: Int,
  limit: Size,
) {
  require input.are_valid(), thinned.is_of(input, selection), 0 <= event < input.event_count()
  require selection.max_particles == limit

  spec output = thinned.events.columns
  spec uncut = model.size_after_cuts(input, selection, event)
  spec marked = model.count_in(input, event, row => is_marked(input, selection, row))
  spec size = if uncut <= limit { uncut } else { max(limit, marked) }
  claim model.removed_by_limit(input, selection, input.start_of(event), input.start_of(event + 1))
    == uncut - size
  claim thinned.source_events.has(event) == (size >= selection.min_particles)
  claim every at, source in thinned.source_events {
    if source == event { output.start_of(at + 1) - output.start_of(at) == size }
  } by {
    model.output_event(output, input, selection, at)
  }

  count_over_limit(input, selection, event, limit)
  model.limit_shares_the_uncut(input, selection, input.start_of(event), input.start_of(event + 1))
  if model.is_kept(input, selection, event) {
    numbering.those_rank(
      0,
      event,
      input.event_count(),
      each => model.is_kept(input, selection, each),
    )
  }
}

// A particle that passed the cuts is only lost to the limit if it's softer than each unmarked
// survivor of its event. So no lower limit on pt would have kept it, and removed that survivor.
pub proof fn survivors_are_the_hardest(
  input: Columns,
  selection: Selection,
  thinned: Thinned,
  event: Int,
  lost: Int,
  survivor: Int,
) {
  spec (from, to) = (input.start_of(event), input.start_of(event + 1))

  require input.are_valid(), thinned.is_of(input, selection), 0 <= event < input.event_count()
  require from <= lost < to,
    passes_all(input, lost, selection.cuts),
    not thinned.source_rows().has(lost)
  require from <= survivor < to,
    not is_marked(input, selection, survivor),
    thinned.source_rows().has(survivor)

  claim model.is_softer(input, lost, survivor)
  claim every low: F32 {
    if model.passes(input, lost, :at_least(:pt, low)) {
      model.passes(input, survivor, :at_least(:pt, low))
    }
  }

  marked_particles_stay(input, selection, thinned, event, lost)
  marked_particles_stay(input, selection, thinned, event, survivor)
  model.limit_in_event(input, selection, event)
  if model.is_softer(input, survivor, lost) {
    model.harder_has_more_below(input, selection, from, to, survivor, lost)
  }
}

// An event is dropped exactly when the cuts and the limit leave it too small.
pub proof fn small_events_are_dropped(
  input: Columns,
  selection: Selection,
  thinned: Thinned,
  event: Int,
) {
  require thinned.is_of(input, selection), 0 <= event < input.event_count()

  spec left = range_list(input.start_of(event), input.start_of(event + 1))
    .count(row => is_wanted(input, selection, row))
  claim thinned.source_events.has(event) == (left >= selection.min_particles)

  count_left(input, selection, input.start_of(event), input.start_of(event + 1))
  if model.is_kept(input, selection, event) {
    numbering.those_rank(
      0,
      event,
      input.event_count(),
      each => model.is_kept(input, selection, each),
    )
  }
}

// No particle or event passes another or comes out twice, and no particle moves to another event.
pub proof fn order_is_kept(input: Columns, selection: Selection, thinned: Thinned) {
  require input.are_valid(), thinned.is_of(input, selection)

  spec (output, rows, sources) =
    (thinned.events.columns, thinned.source_rows(), thinned.source_events)
  claim rows.size == output.parent.size and every at in 1..rows.size { rows[at - 1] < rows[at] }
  claim sources.size == output.event_count()
    and every at in 1..sources.size { sources[at - 1] < sources[at] }
  claim every event, source in sources {
    every row in output.start_of(event)..output.start_of(event + 1) {
      input.start_of(source) <= rows[row] < input.start_of(source + 1)
    }
  } by {
    model.output_event(output, input, selection, event)
  }

  model.survivors_rise(input, selection, input.event_count())
  numbering.those_gaps(0, input.event_count(), event => model.is_kept(input, selection, event))
}

// Every particle survived, was removed by one cut or the limit, or went with a dropped event. Every
// event survived or was dropped.
pub proof fn everything_is_counted(input: Columns, selection: Selection, thinned: Thinned) {
  require input.are_valid(), thinned.is_of(input, selection)

  spec (output, report) = (thinned.events.columns, thinned.report)
  claim output.parent.size
      + report.removed_by_cut.sum()
      + report.removed_by_limit
      + report.dropped_particles
    == input.parent.size
  claim output.event_count() + report.dropped_events == input.event_count()
  claim report.removed_by_cut.size == selection.cuts.size
    and every count in report.removed_by_cut { count >= 0 }
  claim report.removed_by_limit >= 0
    and report.dropped_particles >= 0
    and report.dropped_events >= 0

  events_share_what_is_left(input, selection, input.event_count())
  model.limit_shares_the_uncut(input, selection, 0, input.parent.size)
  cuts_share_the_rest(input, selection, selection.cuts.size)

  numbering.those_same(
    0,
    input.parent.size,
    row => model.is_uncut(input, selection, row),
    row => is_left_after(input, selection, selection.cuts.size, row),
  )
}

// No particle is its own parent, ancestor, product or descendant.
pub proof fn none_is_its_own_relative(input: Columns, row: Int, relation: Relation) {
  require input.are_valid(), 0 <= row < input.parent.size
  claim not model.is_relative(input, row, relation, row)

  (parents, particle) =
    (input.links_of(input.event_of(row)), row - input.start_of(input.event_of(row)))
  prove every steps in 1..parents.size + 1 { ancestor(parents, particle, steps) != particle } by {
    ancestry.forest_has_no_cycle(parents, particle, steps)
  }

  prove ancestor(parents, particle, 1) == parents[particle]
}

// One event of some input.
pub spec data Event { input: Columns, index: Int }

pub spec fn Event.links(self) -> [i32] { @input.links_of(@index) }

pub spec fn Event.row_of(self, particle: Int) -> Int { @input.start_of(@index) + particle }

pub spec fn Event.exists(self) -> Bool { @input.are_valid() and 0 <= @index < @input.event_count() }

// Whether `other` has the same particles, with the same fields and the same parents, in any order.
// Particle p is at places[p] there.
pub spec fn Event.is_reordered_in(self, other: Event, places: [Int]) -> Bool {
  are_reordered(@links(), other.links(), places) and every particle, place in places {
    have_same_fields(@input, @row_of(particle), other.input, other.row_of(place))
  }
}

pub spec fn are_reordered(parents: [i32], moved: [i32], places: [Int]) -> Bool {
  places.size == parents.size
    and moved.size == parents.size
    and (every place in 0..moved.size { places.has(place) })
    and (every one, place in places {
      every two in 0..places.size {
        if places[two] == place { two == one }
      }
    })
    and every particle, place in places {
      0 <= place < moved.size and moved[place] == (places.get(parents[particle]) else -1)
    }
}

pub spec fn have_same_fields(input: Columns, row: Int, other: Columns, other_row: Int) -> Bool {
  identical(input.energy.get(row), other.energy.get(other_row))
    and identical(input.px.get(row), other.px.get(other_row))
    and identical(input.py.get(row), other.py.get(other_row))
    and identical(input.pz.get(row), other.pz.get(other_row))
    and (every name: Text {
      identical(input.floats.get(name)?.get(row), other.floats.get(name)?.get(other_row))
    })
    and every name: Text { int_at(input, row, name) == int_at(other, other_row, name) }
}

// Whether a particle passes depends on neither the order of its event's particles, nor the other
// events. `passes` isn't given the selection, so it can't depend on the cuts either.
pub proof fn only_its_own_event_counts(
  event: Event,
  other: Event,
  places: [Int],
  condition: Condition,
) {
  require event.exists(), other.exists(), event.is_reordered_in(other, places)
  claim pass_alike(event, other, places, condition)

  match condition {
    :all_of(parts) | :any_of(parts) => {
      prove every part in parts { pass_alike(event, other, places, part) } by {
        only_its_own_event_counts(event, other, places, part)
      }
    }
    :not(inner) => only_its_own_event_counts(event, other, places, inner)
    :child_of(inner) => {
      only_its_own_event_counts(event, other, places, inner)
      relatives_pass_alike(event, other, places, :parent, inner)
    }
    :descends_from(inner) => {
      only_its_own_event_counts(event, other, places, inner)
      relatives_pass_alike(event, other, places, :ancestor, inner)
    }
    :parent_of(inner) => {
      only_its_own_event_counts(event, other, places, inner)
      relatives_pass_alike(event, other, places, :product, inner)
    }
    :ancestor_of(inner) => {
      only_its_own_event_counts(event, other, places, inner)
      relatives_pass_alike(event, other, places, :descendant, inner)
    }
    :first_copy(name) => copies_are_alike(event, other, places, :parent, name)
    :last_copy(name) => copies_are_alike(event, other, places, :product, name)
    else => {}
  }
}

pub spec fn pass_alike(event: Event, other: Event, places: [Int], condition: Condition) -> Bool {
  every particle, place in places {
    model.passes(event.input, event.row_of(particle), condition)
      == model.passes(other.input, other.row_of(place), condition)
  }
}
