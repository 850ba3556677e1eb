// The plain version, which thins one particle at a time. It says what the package's answer has to
// be, so it shares the package's types and none of its code. Both are proved to follow model.stet.

part proofs/plain

import ../../ancestry { Relation }
import ../../events
import ../../model
import ../../numbering { those }
import ../../thinner { Columns, Condition, InvalidEvents, Quantity, Report, Selection, Thinned }

pub data Outcome { columns: Columns, source_events: List<Int>, report: Report }

// The package's output equals the plain version's, bit for bit apart from which NaN a NaN is.
pub proof fn versions_agree(input: Columns, selection: Selection, thinned: Thinned) {
  require input.are_valid(), thinned.is_of(input, selection)
  claim if thin(input, selection) returns expected {
    identical(thinned.events.columns, expected.columns)
      and thinned.source_events == expected.source_events
      and thinned.report == expected.report
  }

  if thin(input, selection) returns expected {
    only_one_output(thinned.events.columns, expected.columns, input, selection)
  }
}

pub fn thin(input: Columns, selection: Selection) -> Outcome {
  proved require input.are_valid()
  claim model.is_thinned(result.columns, input, selection)
  claim result.source_events == model.kept_events(input, selection, 0, input.event_count())
  claim result.report.is_of(input, selection)

  var output = Columns { offsets: [0], parent: [], energy: [], px: [], py: [], pz: [] }
  output.floats = without_rows(input.floats)
  output.ints = without_rows(input.ints)

  var source_events = List<Int>()
  var report = Report {
    removed_by_cut: List.filled(selection.cuts.size, 0),
    dropped_events: 0,
    dropped_particles: 0,
  }

  for event in 0..input.offsets.size - 1 {
    invariant has_events_before(output, input, selection, event)
    invariant source_events == model.kept_events(input, selection, 0, event)
    invariant counts_rows_before(report, input, selection, input.offsets[event])
    invariant report.dropped_events == event - source_events.size
    invariant report.dropped_particles == model.dropped_particles(input, selection, 0, event)
    invariant report.removed_by_limit
      == model.removed_by_limit(input, selection, 0, input.offsets[event])

    start = input.offsets[event]
    var survivors = List<Int>()
    for row in start..input.offsets[event + 1] {
      invariant survivors == those(start, row, each => model.is_uncut(input, selection, each))
      invariant counts_rows_before(report, input, selection, row)

      is_marked = selection.retain.any(condition => passes(input, row, condition))
      match selection.cuts.find_where(cut => not passes(input, row, cut)) {
        some(cut) if not is_marked => report.removed_by_cut[cut] += 1
        else => survivors.push(row)
      }
    }

    size_after_cuts = survivors.size
    apply_limit(input, selection, edit survivors, proof_only(event))
    proof limit_counts_add(input, selection, event)
    report.removed_by_limit += size_after_cuts - survivors.size
    if survivors.size < selection.min_particles {
      report.dropped_events += 1
      report.dropped_particles += survivors.size
      continue
    }

    spec earlier = output
    for at, row in survivors {
      invariant model.has_values_at(
        output,
        input,
        model.survivors(input, selection, 0, event) + survivors[..at],
      )
      invariant output.offsets == earlier.offsets and output.parent.size == earlier.parent.size + at
      invariant earlier.parent.is_prefix_of(output.parent)
      invariant every done in 0..at {
        output.parent[earlier.parent.size + done] == model.links_left(input, selection, event)[done]
      }

      proof links_by_list(input, selection, event, survivors)
      output.parent.push(
        new_link(input.parent, start, row, survivors, proof_only(input.links_of(event)))
      )
      push_fields(
        input,
        row,
        edit output,
        proof_only(model.survivors(input, selection, 0, event) + survivors[..at]),
      )
    }

    proof model.a_link_for_each_survivor(input, selection, 0, event + 1)
    output.offsets.push(output.parent.size)
    source_events.push(event)
  }

  Outcome { columns: output, source_events, report }
}

// Removes the softest of an event's unmarked rows, one at a time, while there are too many rows.
fn apply_limit(input: Columns, selection: Selection, edit rows: List<Int>, event: ProofOnly<Int>) {
  proved require input.are_valid(), 0 <= event < input.event_count()
  proved require rows == those(
    input.start_of(event),
    input.start_of(event + 1),
    row => model.is_uncut(input, selection, row),
  )
  claim rows == model.rows_left(input, selection, event)

  proof removal_begins(input, selection, event)
  limit = selection.max_particles else return
  var unmarked = List<Int>()
  for at, row in rows {
    invariant are_unmarked_of(unmarked, rows[..at], input, selection)

    if not passes_any(input, row, selection.retain) { unmarked.push(row) }
  }

  while rows.size > limit and not unmarked.is_empty() {
    decreases rows.size
    invariant rows.size == old rows.size or limit <= rows.size < old rows.size
    invariant rows == rows_after(input, selection, event, old rows.size - rows.size)
    invariant are_unmarked_of(unmarked, rows, input, selection)

    removed = softest(input, unmarked)
    proof softest_goes_next(input, selection, event, old rows.size - rows.size, unmarked, removed)
    rows.retain(row => row != removed)
    unmarked.retain(row => row != removed)
  }

  proof removal_ends(input, selection, event, old rows.size - rows.size)
}

fn softest(input: Columns, rows: [Int]) -> Int {
  proved require input.are_valid(), every row in rows { 0 <= row < input.parent.size }
  claim rows.has(result)
    and every row in rows { row == result or model.is_softer(input, result, row) }

  var found = rows[0]
  for row in rows {
    if is_softer(input, row, found) { found = row }
  }

  found
}

fn is_softer(input: Columns, row: Int, other: Int) -> Bool {
  claim result == model.is_softer(input, row, other)

  (own, others) = (pt(input, row), pt(input, other))
  if own == others or (own.is_nan() and others.is_nan()) { return row > other }
  own.is_nan() or own < others
}

// Climbs from a row until it meets a survivor of its event, whose first row is `start`.
fn new_link(
  parent: [i32],
  start: Int,
  row: Int,
  survivors: [Int],
  parents: ProofOnly<List<i32>>,
) -> i32 {
  proved require 0 <= start <= row < start + parents.size <= parent.size
  proved require parents == parent[start..start + parents.size] and ancestry.is_forest(parents)
  proved require survivors == those(start, start + parents.size, each => survivors.has(each))
  claim result == link_among(parents, start, survivors, parent[row])

  proof places_in_list(start, start + parents.size, survivors)
  var ancestor = row
  while parent[ancestor] != -1 {
    decreases ancestry.depth(parents, ancestor - start)
    invariant link_among(parents, start, survivors, parent[ancestor])
      == link_among(parents, start, survivors, parent[row])

    proof ancestry.parent_is_shallower(parents, ancestor - start)
    ancestor = start + parent[ancestor]
    if survivors.find(ancestor) is some(position) { return i32(position) }
  }

  -1
}

fn push_fields(input: Columns, row: Int, edit output: Columns, rows: ProofOnly<List<Int>>) {
  proved require model.has_values_at(output, input, rows)
  claim model.has_values_at(output, input, rows + [row])
  claim output.offsets == old output.offsets and output.parent == old output.parent

  output.energy.push(input.energy[row])
  output.px.push(input.px[row])
  output.py.push(input.py[row])
  output.pz.push(input.pz[row])
  push_named(input.floats, row, edit output.floats, rows)
  push_named(input.ints, row, edit output.ints, rows)
}

fn without_rows<T: Plain>(input: Map<Text, List<T>>) -> Map<Text, List<T>> {
  claim model.are_named_values_at(result, input, [])

  var output = Map<Text, List<T>>()
  for name, _ in input { output[name] = [] }
  output
}

fn push_named<T: Plain>(
  input: Map<Text, List<T>>,
  row: Int,
  edit output: Map<Text, List<T>>,
  rows: ProofOnly<List<Int>>,
) {
  proved require model.are_named_values_at(output, input, rows)
  claim model.are_named_values_at(output, input, rows + [row])

  for name, column in input {
    invariant output.size == input.size
    invariant every at, field in input.entry_list() {
      pushed = output.entry_list()[at]
      pushed.key == field.key
        and numbering.are_values_at(
          pushed.value,
          field.value,
          if _rest.has(field.key) { rows } else { rows + [row] },
        )
    }

    output.get_or_insert(name, []).push(column[row])
  }
}

pub fn passes(input: Columns, row: Int, condition: Condition) -> Bool {
  proved require input.are_valid(), 0 <= row < input.parent.size
  claim result == model.passes(input, row, condition)

  match condition {
    :at_least(quantity, limit) => is_within(input, row, quantity, limit, F32.infinity())
    :at_most(quantity, limit) => is_within(input, row, quantity, -F32.infinity(), limit)
    :one_of(name, values) => values.has(field_at(input.ints, name, row))
    :none_of(name, values) => not values.has(field_at(input.ints, name, row))
    :all_of(parts) => passes_all(input, row, parts)
    :any_of(parts) => passes_any(input, row, parts)
    :not(inner) => not passes(input, row, inner)
    :child_of(inner) => has_relative(input, row, :parent, inner)
    :descends_from(inner) => has_relative(input, row, :ancestor, inner)
    :parent_of(inner) => has_relative(input, row, :product, inner)
    :ancestor_of(inner) => has_relative(input, row, :descendant, inner)
    :first_copy(name) => not has_copy(input, row, :parent, name)
    :last_copy(name) => not has_copy(input, row, :product, name)
  }
}

fn passes_all(input: Columns, row: Int, conditions: [Condition]) -> Bool {
  proved require input.are_valid(), 0 <= row < input.parent.size
  claim result == model.passes_all(input, row, conditions)

  conditions.all(condition => passes(input, row, condition))
}

fn passes_any(input: Columns, row: Int, conditions: [Condition]) -> Bool {
  proved require input.are_valid(), 0 <= row < input.parent.size
  claim result == model.passes_any(input, row, conditions)

  conditions.any(condition => passes(input, row, condition))
}

fn has_relative(input: Columns, row: Int, relation: Relation, condition: Condition) -> Bool {
  proved require input.are_valid(), 0 <= row < input.parent.size
  claim result == model.has_relative(input, row, relation, condition)

  relatives(input, row, relation).any(other => passes(input, other, condition))
}

fn has_copy(input: Columns, row: Int, relation: Relation, name: Text) -> Bool {
  proved require input.are_valid(), 0 <= row < input.parent.size
  claim result == model.has_copy(input, row, relation, name)

  value = field_at(input.ints, name, row)
  relatives(input, row, relation).any(other => field_at(input.ints, name, other) == value)
}

// The rows of a particle's relatives of one kind.
fn relatives(input: Columns, row: Int, relation: Relation) -> List<Int> {
  proved require input.are_valid(), 0 <= row < input.parent.size
  claim every other in result {
    0 <= other < input.parent.size and model.is_relative(input, row, relation, other)
  }

  claim every other in 0..input.parent.size {
    if model.is_relative(input, row, relation, other) { result.has(other) }
  }

  proof numbering.bounds_rise(input.offsets, input.parent.size)
  event = input.offsets.partition_point(offset => offset <= row) - 1
  proof events.row_is_in_one_event(input, event, row)
  start = input.offsets[event]
  parents = input.parent[start..input.offsets[event + 1]]
  particle = row - start
  var found = List<Int>()
  for other in 0..parents.size {
    invariant every each in start..start + other {
      if model.is_relative(input, row, relation, each) { found.has(each) }
    }

    is_relative = match relation {
      :parent => parents[particle] == other
      :ancestor => descends(parents, particle, other)
      :product => parents[other] == particle
      :descendant => descends(parents, other, particle)
    }

    if is_relative { found.push(start + other) }
  }

  found
}

fn descends(parents: [i32], particle: Int, elder: Int) -> Bool {
  proved require ancestry.is_forest(parents),
    0 <= particle < parents.size,
    0 <= elder < parents.size
  claim result == ancestry.descends(parents, particle, elder)

  var at = particle
  while parents[at] != -1 {
    decreases ancestry.depth(parents, at)
    invariant ancestry.descends(parents, at, elder) == ancestry.descends(parents, particle, elder)

    proof ancestry.parent_is_shallower(parents, at)
    proof ancestry.descends_through_parent(parents, at)
    at = parents[at]
    if at == elder { return true }
  }

  proof ancestry.descends_through_parent(parents, at)
  false
}

fn is_within(input: Columns, row: Int, quantity: Quantity, low: F32, high: F32) -> Bool {
  value = match quantity {
    :energy => input.energy[row]
    :px => input.px[row]
    :py => input.py[row]
    :pz => input.pz[row]
    :pt => pt(input, row)
    :field(name) => field_at(input.floats, name, row)

    // Pseudorapidity is compared by the square of its sinh, which is pz / pt.
    :abs_eta => {
      pz = F64(input.pz[row])
      return squared_sinh(low) <= pz * pz / squared_pt(input, row) <= squared_sinh(high)
    }
  }

  low <= value <= high
}

fn squared_sinh(limit: F32) -> F64 {
  if not limit.is_finite() { return limit }
  slope = F64(limit).sinh()
  min(slope * slope.abs(), F64.max_value())
}

fn pt(input: Columns, row: Int) -> F32 { F32(squared_pt(input, row).sqrt()) }

fn squared_pt(input: Columns, row: Int) -> F64 {
  (px, py) = (F64(input.px[row]), F64(input.py[row]))
  px * px + py * py
}

fn field_at<T: Plain>(fields: Map<Text, List<T>>, name: Str, row: Int) -> T {
  column = fields.get(name) else panic("the selection names a field that the events have")
  column[row]
}

// What's wrong with the links of the first event that has a bad one.
pub fn link_fault(input: Columns) -> InvalidEvents? {
  for event in 0..input.offsets.size - 1 {
    parents = input.parent[input.offsets[event]..input.offsets[event + 1]]
    for particle, parent in parents {
      if not -1 <= parent < parents.size { return :link_outside_event(event, particle) }
    }

    for particle in 0..parents.size {
      var path = List<Int>(), at = particle

      // allow(may-not-terminate): each pass adds a particle that wasn't on the path.
      while at != -1 {
        if path.has(at) { return :own_ancestor(event, at) }
        path.push(at)
        at = parents[at]
      }
    }
  }

  none
}

// Names each part of the package's answer that isn't the plain one. Floats are compared by their
// bits, so NaN equals itself, and -0 doesn't equal 0.
pub fn differences(expected: Outcome, actual: Thinned) -> List<Text> {
  a = expected.columns
  b = actual.events.columns
  same_floats = a.floats.keys() == b.floats.keys()
    and a.floats.all(
      (name, column) => b.floats.get(name) is some(other) and same_bits(column, other)
    )

  checks: List<(Text, Bool)> = [
    ("report", expected.report == actual.report),
    ("source_events", expected.source_events == actual.source_events),
    ("offsets", a.offsets == b.offsets),
    ("parent", a.parent == b.parent),
    ("energy", same_bits(a.energy, b.energy)),
    ("px", same_bits(a.px, b.px)),
    ("py", same_bits(a.py, b.py)),
    ("pz", same_bits(a.pz, b.pz)),
    ("floats", same_floats),
    ("ints", a.ints == b.ints),
  ]

  checks.filter(((_, is_same)) => not is_same).map(((name, _)) => name)
}

fn same_bits(a: [F32], b: [F32]) -> Bool {
  a.size == b.size and every row in 0..a.size { a[row].bits() == b[row].bits() }
}
