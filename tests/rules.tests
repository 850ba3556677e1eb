// What an analysis relies on, checked through the public interface and without the plain version.

import random { Rng }
import sim
import tasks
import thinner { Columns, Condition, Events, Report, Selection }
import ./helpers/awkward
import ./helpers/results { int_field, survivors }
import ./helpers/vertices { vertex_at }

fn some_events(edit rng: Rng) -> Events { Events(awkward.columns(edit rng, 15)) }

test "the output is valid, and every particle and event is accounted for" (seed: u64) {
  var rng = random.new(seed)
  input = some_events(edit rng)
  thinned = thinner.thin(input, awkward.selection(edit rng))
  report = thinned.report
  expect Events(thinned.events.columns) succeeds
  expect thinned.events.event_count() + report.dropped_events == input.event_count()
  expect thinned.events.particle_count() + report.removed_by_cut.sum() + report.dropped_particles
    == input.particle_count()
}

test "no particle moves to another event, or past another particle" (seed: u64) {
  var rng = random.new(seed)
  input = some_events(edit rng)
  thinned = thinner.thin(input, awkward.selection(edit rng))
  rows = survivors(thinned)
  offsets = thinned.events.columns.offsets
  expect every at in 1..rows.size { rows[at - 1] < rows[at] }
  for event, source in thinned.source_events {
    for row in rows[offsets[event]..offsets[event + 1]] {
      expect input.columns.offsets[source] <= row < input.columns.offsets[source + 1]
    }
  }
}

test "a marked particle outlives any cuts" (seed: u64) {
  var rng = random.new(seed)
  input = some_events(edit rng)
  selection = Selection { cuts: awkward.selection(edit rng).cuts, retain: [:one_of("kind", [2])] }
  output = thinner.thin(input, selection).events
  expect int_field(output, "kind").count(kind => kind == 2)
    == int_field(input, "kind").count(kind => kind == 2)
}

test "cutting in two passes gives the same family trees as cutting in one" (seed: u64) {
  var rng = random.new(seed)
  input = some_events(edit rng)
  first = awkward.selection(edit rng)
  second = Selection { ..first, cuts: [awkward.condition(edit rng)] }
  twice = thinner.thin(thinner.thin(input, first).events, second).events
  once = thinner.thin(input, Selection { ..first, cuts: first.cuts + second.cuts }).events
  expect int_field(twice, "row") == int_field(once, "row")
  expect twice.columns.offsets == once.columns.offsets
  expect twice.columns.parent == once.columns.parent
}

// The input's rows that survive, in order, by its field "row".
fn surviving_rows(input: Events, selection: Selection) -> List<i32> {
  survivors(thinner.thin(input, selection)).sorted()
}

test "no cut changes which particles pass a family condition" (seed: u64) {
  var rng = random.new(seed)
  input = some_events(edit rng)
  cuts = List.filled_by(2, _ => awkward.family_condition(edit rng, 3))
  alone = cuts.map(cut => surviving_rows(input, Selection { cuts: [cut] }))
  both = alone[0].filter(row => alone[1].has(row))
  expect surviving_rows(input, Selection { cuts }) == both
  expect surviving_rows(input, Selection { cuts: cuts.reversed() }) == both
  expect surviving_rows(input, Selection { cuts: [:any_of([])], retain: [cuts[0]] }) == alone[0]
}

// One of the events by itself, with its particles in a random order.
fn shuffled_event(edit rng: Rng, input: Columns, event: Int) -> Events {
  start = input.offsets[event]
  var rows = List.filled_by(input.offsets[event + 1] - start, particle => start + particle)
  rng.shuffle(edit rows)
  var output = Columns {
    offsets: [0, rows.size],
    parent: rows.map(row => {
      if input.parent[row] == thinner.no_parent { return thinner.no_parent }
      i32(rows.find(start + input.parent[row]) else panic("a link stays in its event"))
    }),
    energy: rows.map(row => input.energy[row]),
    px: rows.map(row => input.px[row]),
    py: rows.map(row => input.py[row]),
    pz: rows.map(row => input.pz[row]),
  }

  for name, column in input.floats { output.floats[name] = rows.map(row => column[row]) }
  for name, column in input.ints { output.ints[name] = rows.map(row => column[row]) }
  Events(output)
}

test "the same particles survive in any order, and without the other events" (seed: u64) {
  var rng = random.new(seed)
  input = some_events(edit rng)
  selection = awkward.family_selection(edit rng)
  var one_by_one = List<i32>()
  for event in 0..input.event_count() {
    one_by_one.append(surviving_rows(shuffled_event(edit rng, input.columns, event), selection))
  }

  expect one_by_one == surviving_rows(input, selection)
}

test "retaining the ancestors of those that pass leaves every survivor its parent" (seed: u64) {
  var rng = random.new(seed)
  input = some_events(edit rng)
  cuts = awkward.family_selection(edit rng).cuts
  thinned = thinner.thin(input, Selection { cuts, retain: [:ancestor_of(:all_of(cuts))] })
  (output, rows) = (thinned.events.columns, survivors(thinned))
  for event, source in thinned.source_events {
    for at in output.offsets[event]..output.offsets[event + 1] {
      (before, after) = (input.columns.parent[rows[at]], output.parent[at])
      expect (after == thinner.no_parent) == (before == thinner.no_parent)
      if after != thinner.no_parent {
        expect rows[output.offsets[event] + after] == input.columns.offsets[source] + before
      }
    }
  }
}

fn size_of(events: Events, event: Int) -> Int {
  events.columns.offsets[event + 1] - events.columns.offsets[event]
}

test "the limit takes just an event's excess, and leaves the cuts' counts alone" (seed: u64) {
  var rng = random.new(seed)
  input = some_events(edit rng)
  limit = Size(rng.below(20))
  unlimited = Selection { cuts: awkward.selection(edit rng).cuts, min_particles: 0 }
  before = thinner.thin(input, unlimited)
  after = thinner.thin(input, Selection { ..unlimited, max_particles: limit })
  for event in 0..input.event_count() {
    expect size_of(after.events, event) == min(size_of(before.events, event), limit)
  }

  expect after.report == Report {
    ..before.report,
    removed_by_limit: before.events.particle_count() - after.events.particle_count(),
  }
}

test "a marked particle outlives any limit" (seed: u64) {
  var rng = random.new(seed)
  input = some_events(edit rng)
  selection = Selection {
    ..awkward.limited_selection(edit rng),
    retain: [:one_of("kind", [2])],
    min_particles: 1,
  }

  output = thinner.thin(input, selection).events
  expect int_field(output, "kind").count(kind => kind == 2)
    == int_field(input, "kind").count(kind => kind == 2)
}

test "a cut on pt gives the same survivors before the limit as after it" (seed: u64) {
  var rng = random.new(seed)
  input = some_events(edit rng)
  limited = Selection { max_particles: Size(rng.below(20)) }
  cuts: List<Condition> = [:at_least(:pt, F32(rng.below(8)))]
  expect surviving_rows(input, Selection { ..limited, cuts })
    == surviving_rows(thinner.thin(input, limited).events, Selection { cuts })
}

test "a field of another type stays with its particles" (seed: u64) {
  var rng = random.new(seed)
  input = Events(awkward.columns(edit rng, each(0, 15)))
  thinned = thinner.thin(input, awkward.selection(edit rng))
  expect thinned.compact(int_field(input, "row").map(row => vertex_at(row)))
    == survivors(thinned).map(row => vertex_at(row))
}

test "a column of the wrong size isn't compacted" {
  sim.allow_panics(1)
  var rng = random.new(1)
  input = some_events(edit rng)
  thinned = thinner.thin(input, Selection { cuts: [:any_of([])] })
  column = List.filled(input.particle_count() + each(-1, 1), 0.0)
  expect tasks.isolated(() => thinned.compact(column)) fails tasks.StopReport { .. }
}
