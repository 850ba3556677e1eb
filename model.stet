// What thinning means, a particle at a time, for claims. None of this is compiled, and it calls
// none of the package's code.

import ./events { Columns }
import ./numbering { those }
import ./selections { Condition, Quantity, Selection }

// The rows that survive of the events first..end, in order.
pub spec fn survivors(input: Columns, selection: Selection, first: Int, end: Int) -> [Int] {
  decreases end - first

  if end <= first { return [] }
  earlier = survivors(input, selection, first, end - 1)
  if is_kept(input, selection, end - 1) {
    earlier + rows_left(input, selection, end - 1)
  } else {
    earlier
  }
}

pub spec fn kept_events(input: Columns, selection: Selection, first: Int, end: Int) -> [Int] {
  those(first, end, event => is_kept(input, selection, event))
}

// How many particles the dropped events among first..end still had.
pub spec fn dropped_particles(input: Columns, selection: Selection, first: Int, end: Int) -> Int {
  decreases end - first
  claim result >= 0

  if end <= first { return 0 }
  earlier = dropped_particles(input, selection, first, end - 1)
  if is_kept(input, selection, end - 1) {
    earlier
  } else {
    earlier + rows_left(input, selection, end - 1).size
  }
}

// How many of the rows from..to a cut removes.
pub spec fn removed_by(input: Columns, selection: Selection, cut: Int, from: Int, to: Int) -> Int {
  those(from, to, row => is_removed_by(input, selection, cut, row)).size
}

pub spec fn is_kept(input: Columns, selection: Selection, event: Int) -> Bool {
  rows_left(input, selection, event).size >= selection.min_particles
}

pub spec fn rows_left(input: Columns, selection: Selection, event: Int) -> [Int] {
  those(input.start_of(event), input.start_of(event + 1), row => is_left(input, selection, row))
}

pub spec fn is_marked(input: Columns, selection: Selection, row: Int) -> Bool {
  passes_any(input, row, selection.retain)
}

// Whether a particle is left after the cuts. Its event may still be dropped.
pub spec fn is_left(input: Columns, selection: Selection, row: Int) -> Bool {
  opaque
  is_marked(input, selection, row) or passes_all(input, row, selection.cuts)
}

pub spec fn is_removed_by(input: Columns, selection: Selection, cut: Int, row: Int) -> Bool {
  not is_marked(input, selection, row) and fails_first(input, row, selection.cuts, cut)
}

pub spec fn fails_first(input: Columns, row: Int, cuts: [Condition], cut: Int) -> Bool {
  0 <= cut < cuts.size and passes_all(input, row, cuts[..cut]) and not passes(input, row, cuts[cut])
}

pub spec fn passes(input: Columns, row: Int, condition: Condition) -> Bool {
  match condition {
    :at_least(quantity, limit) =>
      measure(input, row, quantity) is some(value) and value >= bound(quantity, limit)
    :at_most(quantity, limit) =>
      measure(input, row, quantity) is some(value) and value <= bound(quantity, limit)
    :one_of(name, values) => int_at(input, row, name) is some(value) and values.has(value)
    :none_of(name, values) => int_at(input, row, name) is some(value) and not values.has(value)
    :all_of(parts) => every part in parts { passes(input, row, part) }
    :any_of(parts) => any part in parts { passes(input, row, part) }
  }
}

pub spec fn passes_all(input: Columns, row: Int, conditions: [Condition]) -> Bool {
  every condition in conditions { passes(input, row, condition) }
}

pub spec fn passes_any(input: Columns, row: Int, conditions: [Condition]) -> Bool {
  any condition in conditions { passes(input, row, condition) }
}

// This is none if there's no such row or field. Pseudorapidity is measured by its sinh.
pub spec fn measure(input: Columns, row: Int, quantity: Quantity) -> F32? {
  match quantity {
    :energy => input.energy.get(row)
    :px => input.px.get(row)
    :py => input.py.get(row)
    :pz => input.pz.get(row)
    :pt => pt_at(input, row)
    :abs_eta => (try input.pz.get(row)).abs() / (try pt_at(input, row))
    :field(name) => (try input.floats.get(name)).get(row)
  }
}

pub spec fn bound(quantity: Quantity, limit: F32) -> F32 {
  if quantity is :abs_eta and limit.is_finite() {
    min(limit.sinh(), F32.max_value())
  } else {
    limit
  }
}

spec fn pt_at(input: Columns, row: Int) -> F32? {
  (px, py) = (try input.px.get(row), try input.py.get(row))
  (px * px + py * py).sqrt()
}

spec fn int_at(input: Columns, row: Int, name: Text) -> i32? { (try input.ints.get(name)).get(row) }
