// What thinning means, a particle at a time, for claims. None of this is compiled, and it calls
// none of the package's code.

part proofs/model

import ./ancestry { Relation }
import ./events { Columns }
import ./numbering { are_values_at, those }
import ./selections { Condition, Quantity, Selection }

pub spec fn is_thinned(output: Columns, input: Columns, selection: Selection) -> Bool {
  has_values_at(output, input, survivors(input, selection, 0, input.event_count()))
    and are_offsets(output.offsets, input, selection)
    and are_links(output.parent, input, selection)
}

// Every field has the values of these rows, in this order.
pub spec fn has_values_at(output: Columns, input: Columns, rows: [Int]) -> Bool {
  are_values_at(output.energy, input.energy, rows)
    and are_values_at(output.px, input.px, rows)
    and are_values_at(output.py, input.py, rows)
    and are_values_at(output.pz, input.pz, rows)
    and are_named_values_at(output.floats, input.floats, rows)
    and are_named_values_at(output.ints, input.ints, rows)
}

pub spec fn are_named_values_at<T: Plain>(
  output: Map<Text, List<T>>,
  input: Map<Text, List<T>>,
  rows: [Int],
) -> Bool {
  output.size == input.size and every at, field in input.entry_list() {
    output.entry_list()[at].key == field.key
      and are_values_at(output.entry_list()[at].value, field.value, rows)
  }
}

// Each event that's kept starts where the survivors of those before it end.
pub spec fn are_offsets(offsets: [Int], input: Columns, selection: Selection) -> Bool {
  kept = kept_events(input, selection, 0, input.event_count())
  offsets.size == kept.size + 1
    and offsets[kept.size] == survivors(input, selection, 0, input.event_count()).size
    and every at, event in kept { offsets[at] == survivors(input, selection, 0, event).size }
}

pub spec fn are_links(parent: [i32], input: Columns, selection: Selection) -> Bool {
  wanted = links(input, selection, 0, input.event_count())
  parent.size == wanted.size and every at, link in wanted { parent[at] == link }
}

// The new links of the survivors of the events first..end.
pub spec fn links(input: Columns, selection: Selection, first: Int, end: Int) -> [Int] {
  decreases end - first

  if end <= first { return [] }
  earlier = links(input, selection, first, end - 1)
  if is_kept(input, selection, end - 1) {
    earlier + links_left(input, selection, end - 1)
  } else {
    earlier
  }
}

pub spec fn links_left(input: Columns, selection: Selection, event: Int) -> [Int] {
  ancestry.new_links(
    input.links_of(event),
    input.start_of(event),
    row => is_left(input, selection, row),
  )
}

// The rows that survive of the events first..end, in order.
pub spec fn survivors(input: Columns, selection: Selection, first: Int, end: Int) -> [Int] {
  decreases end - first

  if end <= first { return [] }
  earlier = survivors(input, selection, first, end - 1)
  if is_kept(input, selection, end - 1) {
    earlier + rows_left(input, selection, end - 1)
  } else {
    earlier
  }
}

pub spec fn kept_events(input: Columns, selection: Selection, first: Int, end: Int) -> [Int] {
  those(first, end, event => is_kept(input, selection, event))
}

// How many particles the dropped events among first..end still had.
pub spec fn dropped_particles(input: Columns, selection: Selection, first: Int, end: Int) -> Int {
  decreases end - first
  claim result >= 0

  if end <= first { return 0 }
  earlier = dropped_particles(input, selection, first, end - 1)
  if is_kept(input, selection, end - 1) {
    earlier
  } else {
    earlier + rows_left(input, selection, end - 1).size
  }
}

// How many of the first `end` rows each cut removes.
pub spec fn removed_by_cuts(input: Columns, selection: Selection, end: Int) -> [Int] {
  range_list(0, selection.cuts.size).map(cut => removed_by(input, selection, cut, 0, end))
}

// How many of the rows from..to a cut removes.
pub spec fn removed_by(input: Columns, selection: Selection, cut: Int, from: Int, to: Int) -> Int {
  those(from, to, row => is_removed_by(input, selection, cut, row)).size
}

pub spec fn is_kept(input: Columns, selection: Selection, event: Int) -> Bool {
  rows_left(input, selection, event).size >= selection.min_particles
}

pub spec fn rows_left(input: Columns, selection: Selection, event: Int) -> [Int] {
  those(input.start_of(event), input.start_of(event + 1), row => is_left(input, selection, row))
}

pub spec fn is_marked(input: Columns, selection: Selection, row: Int) -> Bool {
  passes_any(input, row, selection.retain)
}

// Whether a particle is left after the cuts and the limit. Its event may still be dropped.
pub spec fn is_left(input: Columns, selection: Selection, row: Int) -> Bool {
  opaque
  is_uncut(input, selection, row) and not is_over_limit(input, selection, row)
}

pub spec fn is_uncut(input: Columns, selection: Selection, row: Int) -> Bool {
  is_marked(input, selection, row) or passes_all(input, row, selection.cuts)
}

pub spec fn size_after_cuts(input: Columns, selection: Selection, event: Int) -> Int {
  count_in(input, event, row => is_uncut(input, selection, row))
}

// How many of an event's rows pass a test.
pub spec fn count_in(input: Columns, event: Int, is_counted: fn(Int) -> Bool) -> Int {
  those(input.start_of(event), input.start_of(event + 1), is_counted).size
}

// How many of the rows from..to the limit removes.
pub spec fn removed_by_limit(input: Columns, selection: Selection, from: Int, to: Int) -> Int {
  those(from, to, row => is_over_limit(input, selection, row)).size
}

pub spec fn is_over_limit(input: Columns, selection: Selection, row: Int) -> Bool {
  opaque
  limit = selection.max_particles else return false
  event = input.event_of(row)
  is_among_softest(input, selection, event, size_after_cuts(input, selection, event) - limit, row)
}

// Whether it's one of the `count` softest of an event's removable particles.
pub spec fn is_among_softest(
  input: Columns,
  selection: Selection,
  event: Int,
  count: Int,
  row: Int,
) -> Bool {
  is_removable(input, selection, row)
    and count_softer(input, selection, input.start_of(event), input.start_of(event + 1), row)
      < count
}

// The limit can only remove an unmarked particle that the cuts have left.
pub spec fn is_removable(input: Columns, selection: Selection, row: Int) -> Bool {
  opaque
  is_uncut(input, selection, row) and not is_marked(input, selection, row)
}

// How many of the rows from..to are removable, and softer than this one.
pub spec fn count_softer(
  input: Columns,
  selection: Selection,
  from: Int,
  to: Int,
  row: Int,
) -> Int {
  those(
    from,
    to,
    other => is_removable(input, selection, other) and is_softer(input, other, row),
  ).size
}

pub spec fn is_softer(input: Columns, row: Int, other: Int) -> Bool {
  opaque
  is_softer_by(pt_at(input, row) else F32.nan(), row, pt_at(input, other) else F32.nan(), other)
}

// The same, for two particles with these values of pt, at these positions.
pub spec fn is_softer_by(pt: F32, position: Int, other_pt: F32, other_position: Int) -> Bool {
  if pt.is_nan() != other_pt.is_nan() { return pt.is_nan() }
  if pt.is_nan() or pt == other_pt { position > other_position } else { pt < other_pt }
}

pub spec fn is_removed_by(input: Columns, selection: Selection, cut: Int, row: Int) -> Bool {
  not is_marked(input, selection, row) and fails_first(input, row, selection.cuts, cut)
}

pub spec fn fails_first(input: Columns, row: Int, cuts: [Condition], cut: Int) -> Bool {
  0 <= cut < cuts.size and passes_all(input, row, cuts[..cut]) and not passes(input, row, cuts[cut])
}

pub spec fn passes(input: Columns, row: Int, condition: Condition) -> Bool {
  match condition {
    :at_least(quantity, limit) => is_within(input, row, quantity, limit, F32.infinity())
    :at_most(quantity, limit) => is_within(input, row, quantity, -F32.infinity(), limit)
    :one_of(name, values) => int_at(input, row, name) is some(value) and values.has(value)
    :none_of(name, values) => int_at(input, row, name) is some(value) and not values.has(value)
    :all_of(parts) => every part in parts { passes(input, row, part) }
    :any_of(parts) => any part in parts { passes(input, row, part) }
    :not(inner) => not passes(input, row, inner)
    :child_of(inner) => has_relative(input, row, :parent, inner)
    :descends_from(inner) => has_relative(input, row, :ancestor, inner)
    :parent_of(inner) => has_relative(input, row, :product, inner)
    :ancestor_of(inner) => has_relative(input, row, :descendant, inner)
    :first_copy(name) => not has_copy(input, row, :parent, name)
    :last_copy(name) => not has_copy(input, row, :product, name)
  }
}

// Whether such a relative passes a condition.
pub spec fn has_relative(
  input: Columns,
  row: Int,
  relation: Relation,
  condition: Condition,
) -> Bool {
  any other in 0..input.parent.size {
    is_relative(input, row, relation, other) and passes(input, other, condition)
  }
}

// Whether such a relative has the particle's own value in a field.
pub spec fn has_copy(input: Columns, row: Int, relation: Relation, name: Text) -> Bool {
  any other in 0..input.parent.size {
    is_relative(input, row, relation, other)
      and int_at(input, other, name) == int_at(input, row, name)
  }
}

// Whether the row `other` is that relative of a row, by the links of the row's own event.
pub spec fn is_relative(input: Columns, row: Int, relation: Relation, other: Int) -> Bool {
  event = input.event_of(row)
  start = input.start_of(event)
  ancestry.is_relative(input.links_of(event), row - start, relation, other - start)
}

pub spec fn passes_all(input: Columns, row: Int, conditions: [Condition]) -> Bool {
  every condition in conditions { passes(input, row, condition) }
}

pub spec fn passes_any(input: Columns, row: Int, conditions: [Condition]) -> Bool {
  any condition in conditions { passes(input, row, condition) }
}

// This is false if there's no such row or field.
pub spec fn is_within(input: Columns, row: Int, quantity: Quantity, low: F32, high: F32) -> Bool {
  measured = match quantity {
    :energy => input.energy.get(row)
    :px => input.px.get(row)
    :py => input.py.get(row)
    :pz => input.pz.get(row)
    :pt => pt_at(input, row)
    :field(name) => input.floats.get(name)?.get(row)

    // The sinh of a pseudorapidity is pz / pt.
    :abs_eta => {
      return squared_slope(input, row) is some(slope)
        and squared_sinh(low) <= slope <= squared_sinh(high)
    }
  }

  measured is some(value) and low <= value <= high
}

// It keeps its argument's sign, and is only infinite if that is.
spec fn squared_sinh(eta: F32) -> F64 {
  if not eta.is_finite() { return F64(eta) }
  min(F64(eta).sinh() * F64(eta).sinh().abs(), F64.max_value())
}

spec fn squared_slope(input: Columns, row: Int) -> F64? {
  squared(try input.pz.get(row)) / (try squared_pt(input, row))
}

pub spec fn pt_at(input: Columns, row: Int) -> F32? {
  squared_pt(input, row).map(square => F32(square.sqrt()))
}

spec fn squared_pt(input: Columns, row: Int) -> F64? {
  squared(try input.px.get(row)) + squared(try input.py.get(row))
}

spec fn squared(value: F32) -> F64 { F64(value) * F64(value) }

pub spec fn int_at(input: Columns, row: Int, name: Text) -> i32? {
  (try input.ints.get(name)).get(row)
}
