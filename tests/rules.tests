// What an analysis relies on, checked through the public interface and without the plain version.

import random { Rng }
import sim
import tasks
import thinner { Events, Selection }
import ./awkward

fn some_events(edit rng: Rng) -> Events { Events(awkward.columns(edit rng, 15)) }

fn int_field(events: Events, name: Str) -> [i32] {
  events.columns.ints.get(name) else panic("the generator makes this field")
}

test "the output is valid, and every particle and event is accounted for" (seed: u64) {
  var rng = random.new(seed)
  input = some_events(edit rng)
  thinned = thinner.thin(input, awkward.selection(edit rng))
  report = thinned.report
  expect Events(thinned.events.columns) succeeds
  expect thinned.events.event_count() + report.dropped_events == input.event_count()
  expect thinned.events.particle_count() + report.removed_by_cut.sum() + report.dropped_particles
    == input.particle_count()
}

test "no particle moves to another event, or past another particle" (seed: u64) {
  var rng = random.new(seed)
  input = some_events(edit rng)
  thinned = thinner.thin(input, awkward.selection(edit rng))
  rows = int_field(thinned.events, "row")
  offsets = thinned.events.columns.offsets
  expect every at in 1..rows.size { rows[at - 1] < rows[at] }
  for event, source in thinned.source_events {
    for row in rows[offsets[event]..offsets[event + 1]] {
      expect input.columns.offsets[source] <= row < input.columns.offsets[source + 1]
    }
  }
}

test "a marked particle outlives any cuts" (seed: u64) {
  var rng = random.new(seed)
  input = some_events(edit rng)
  selection = Selection { cuts: awkward.selection(edit rng).cuts, retain: [:one_of("kind", [2])] }
  output = thinner.thin(input, selection).events
  expect int_field(output, "kind").count(kind => kind == 2)
    == int_field(input, "kind").count(kind => kind == 2)
}

test "cutting in two passes gives the same family trees as cutting in one" (seed: u64) {
  var rng = random.new(seed)
  input = some_events(edit rng)
  first = awkward.selection(edit rng)
  second = Selection { ..first, cuts: [awkward.condition(edit rng)] }
  twice = thinner.thin(thinner.thin(input, first).events, second).events
  once = thinner.thin(input, Selection { ..first, cuts: first.cuts + second.cuts }).events
  expect int_field(twice, "row") == int_field(once, "row")
  expect twice.columns.offsets == once.columns.offsets
  expect twice.columns.parent == once.columns.parent
}

data Vertex { z: F64, is_primary: Bool }

fn vertex_at(row: i32) -> Vertex { Vertex { z: F64(row), is_primary: row % 3 == 0 } }

test "a field of another type stays with its particles" (seed: u64) {
  var rng = random.new(seed)
  input = Events(awkward.columns(edit rng, each(0, 15)))
  thinned = thinner.thin(input, awkward.selection(edit rng))
  expect thinned.compact(int_field(input, "row").map(vertex_at))
    == int_field(thinned.events, "row").map(vertex_at)
}

test "a column of the wrong size isn't compacted" {
  sim.allow_panics(1)
  var rng = random.new(1)
  input = some_events(edit rng)
  thinned = thinner.thin(input, Selection { cuts: [:any_of([])] })
  column = List.filled(input.particle_count() + each(-1, 1), 0.0)
  expect tasks.isolated(() => thinned.compact(column)) fails tasks.StopReport { .. }
}
