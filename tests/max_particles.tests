// Selections that limit an event's size by `max_particles`, with answers worked out by hand.

import thinner { Columns, Condition, Events, Report, Selection, Thinned }
import ./helpers/by_hand { blank, higgs_event, joined, numbered, pion_event }
import ./helpers/results { links, survivors }

fn limited(input: Events, limit: Size) -> Thinned {
  thinner.thin(input, Selection { max_particles: limit })
}

// Its values of pt are 50, 10, 30, 5, 30 and 20.
fn collision() -> Events {
  numbered(Columns {
    ..blank([0, 6], [-1, 0, 1, 1, 2, 3]),
    px: [50.0, 10.0, 30.0, 3.0, 30.0, -12.0],
    py: [0.0, 0.0, 0.0, 4.0, 0.0, 16.0],
    energy: [60.0, 200.0, 35.0, 5.0, 90.0, 25.0],
  })
}

test "the hardest stay in their order, and links pass over the others" {
  thinned = limited(collision(), 4)
  expect survivors(thinned) == [0, 2, 4, 5] and links(thinned) == [-1, 0, 1, 0]
  expect thinned.report.removed_by_limit == 2
}

test "a limit that isn't exceeded changes nothing, and isn't reported" {
  selection =
    each(Selection {}, Selection { max_particles: 6 }, Selection { max_particles: 1 << 56 })
  thinned = thinner.thin(collision(), selection)
  expect thinned.events.columns == collision().columns and thinned.report.removed_by_limit == 0
  expect "{thinned.report}" == "removed by each cut: []; dropped: 0 events, with 0 particles left"
}

test "of two equals, the earlier stays" {
  thinned = limited(collision(), 2)
  expect survivors(thinned) == [0, 2] and links(thinned) == [-1, 0]
  expect thinned.report.removed_by_limit == 4
}

test "in an event that's written backward, the other equal stays" {
  forward = collision().columns
  backward = Columns {
    ..blank([0, 6], [2, 3, 4, 4, 5, -1]),
    px: forward.px.reversed(),
    py: forward.py.reversed(),
    energy: forward.energy.reversed(),
  }

  thinned = limited(numbered(backward), 2)
  expect survivors(thinned) == [1, 5] and links(thinned) == [1, -1]
}

test "the limit only ranks and counts what the cuts leave" {
  selection = Selection { cuts: [:at_most(:energy, 50.0)], max_particles: 2 }
  thinned = thinner.thin(collision(), selection)
  expect survivors(thinned) == [2, 5] and links(thinned) == [-1, -1]
  expect "{thinned.report}"
    == "removed by each cut: [3]; dropped: 0 events, with 0 particles left; over the limit: 1"
}

test "the limit follows a cut by family" {
  selection = Selection { cuts: [:child_of(:at_least(:energy, 100.0))], max_particles: 1 }
  thinned = thinner.thin(collision(), selection)
  expect survivors(thinned) == [2] and links(thinned) == [-1]
  expect thinned.report.removed_by_cut == [4] and thinned.report.removed_by_limit == 1
}

test "an event that the limit leaves too small is dropped" {
  thinned = thinner.thin(collision(), Selection { min_particles: 3, max_particles: 2 })
  expect thinned.events.event_count() == 0
  expect thinned.report
    == Report { removed_by_cut: [], dropped_events: 1, dropped_particles: 2, removed_by_limit: 4 }
}

test "a limit of 0 empties an event" {
  thinned = thinner.thin(collision(), Selection { min_particles: 0, max_particles: 0 })
  expect thinned.events.columns.offsets == [0, 0] and thinned.source_events == [0]
  expect thinned.report.removed_by_limit == 6
}

test "each event keeps its own hardest" {
  first = collision().columns
  both = Columns {
    ..blank([0, 6, 9], first.parent + [-1, 0, 1]),
    px: first.px + [1.0, 2.0, 3.0],
    py: first.py + [0.0, 0.0, 0.0],
  }

  thinned = limited(numbered(both), 2)
  expect survivors(thinned) == [0, 2, 7, 8] and links(thinned) == [-1, 0, -1, 0]
  expect thinned.events.columns.offsets == [0, 2, 4] and thinned.report.removed_by_limit == 5
}

fn with_nans() -> Events {
  px: List<F32> = [F32.nan(), 0.0, F32.infinity(), F32.nan()]
  numbered(Columns { ..blank([0, 4], [-1, -1, -1, -1]), px })
}

expect survivors(limited(with_nans(), 1)) == [2]
expect survivors(limited(with_nans(), 2)) == [1, 2]
expect survivors(limited(with_nans(), 3)) == [0, 1, 2]

fn harder_of_two(px: [F32], py: [F32]) -> i32 {
  survivors(limited(numbered(Columns { ..blank([0, 2], [-1, -1]), px, py }), 1))[0]
}

test "the limit sees a cut's pt, which is squared in 64 bits and then rounded to 32" {
  expect harder_of_two([1e30, 2e30], [0.0, 0.0]) == 1
  expect harder_of_two([1e-30, 2e-30], [0.0, 0.0]) == 1
  expect harder_of_two([1.0, 1.0], [0.0, 1e-5]) == 0
  expect harder_of_two([3e38, F32.infinity()], [3e38, 0.0]) == 0
  expect harder_of_two([-0.0, 0.0], [-0.0, 0.0]) == 0
  expect harder_of_two([F32.infinity(), 0.0], [F32.nan(), 0.0]) == 1
}

fn marking(rows: [i32], limit: Size, cuts: List<Condition> = []) -> Thinned {
  thinner.thin(collision(), Selection {
    cuts,
    retain: [:one_of("row", rows)],
    max_particles: limit,
  })
}

test "a soft marked particle stays, and the next softest goes in its place" {
  thinned = marking([3], 4)
  expect survivors(thinned) == [0, 2, 3, 4] and links(thinned) == [-1, 0, 0, 1]
  expect thinned.report.removed_by_limit == 2
}

test "marking one of the hardest changes nothing" {
  expect survivors(marking([0, 5], 4)) == [0, 2, 4, 5]
}

test "a marked particle that fails a cut takes a place too" {
  thinned = marking([1], 2, [:at_most(:energy, 50.0)])
  expect survivors(thinned) == [1, 2] and links(thinned) == [-1, 0]
  expect thinned.report.removed_by_cut == [2] and thinned.report.removed_by_limit == 2
}

test "marked particles all stay, even if they alone are over the limit" {
  thinned = marking([1, 3, 5], each(0, 2, 3))
  expect survivors(thinned) == [1, 3, 5] and links(thinned) == [-1, 0, 1]
  expect thinned.report.removed_by_limit == 3
}

test "the limit acts together with long lists, marks by family and empty events" {
  empty = blank([0, 0], [])
  input = numbered(joined([empty, higgs_event(), empty, pion_event()]))
  expect input.columns.offsets == [0, 0, 8, 8, 11]
  listed = Condition.one_of("pdg_id", List.filled_by(300, at => i32(at + 1)))
  selection = Selection {
    cuts: [listed, listed, :one_of("status", [1])],
    retain: [:parent_of(:one_of("pdg_id", [13]))],
    min_particles: 0,
    max_particles: 2,
  }

  all = thinner.thin(input, selection)
  expect survivors(all) == [2, 4, 9, 10] and links(all) == [-1, 0, -1, -1]
  expect all.events.columns.offsets == [0, 0, 2, 2, 4] and all.source_events == [0, 1, 2, 3]
  expect "{all.report}"
    == "removed by each cut: [2, 0, 4]; dropped: 0 events, with 0 particles left; over the limit: 1"
  expect all.compact(List.filled_by(11, row => F64(row) + 0.5)) == [2.5, 4.5, 9.5, 10.5]

  occupied = thinner.thin(input, Selection { ..selection, min_particles: 1 })
  expect survivors(occupied) == [2, 4, 9, 10] and occupied.events.columns.offsets == [0, 2, 4]
  expect occupied.source_events == [1, 3] and occupied.report.dropped_events == 2
}
