// What a caller is told about bad events or a bad selection.

import thinner { Columns, Condition, Events }
import ./helpers/by_hand { blank, higgs_event, three_energies }
import ./helpers/results { cut_by }

test "a missing field or a NaN limit is refused" {
  expect cut_by(three_energies(), :last_copy("flavor")) fails :no_int_field("flavor")
  expect cut_by(three_energies(), :ancestor_of(:at_least(:energy, F32.nan()))) fails :limit_is_nan
}

fn refusal_of_cut(take cut: Condition) -> Text? {
  input = Events(higgs_event())
  _ = cut_by(input, cut) catch reason { return "{reason}" }
  none
}

test "a selection's refusal says what's wrong" {
  expect refusal_of_cut(:at_least(:field("mass"), 1.0))
    == "the events have no float field named mass"
  expect refusal_of_cut(:at_least(:energy, F32.nan())) == "a condition's limit is NaN"

  var deep = Condition.one_of("charge", [1])
  for _ in 0..10_000 { deep = :not(take deep) }
  expect refusal_of_cut(deep) == "the events have no integer field named charge"
  expect refusal_of_cut(:not(deep))
    == "conditions are nested over 10000 deep: list them in one all_of or any_of instead"
}

fn refusal_of_events(columns: Columns) -> Text? {
  _ = Events(columns) catch reason { return "{reason}" }
  none
}

test "sizes are checked first, then offsets, then links, and cycles last" {
  var columns = Columns { ..blank([0, 4], [1, 0, 3]), px: [0.0, 0.0] }
  expect refusal_of_events(columns) == "px has 2 rows, but parent has 3"
  columns.px.push(0.0)
  expect refusal_of_events(columns)
    == "offset 1 is wrong or missing: offsets must rise from 0 to the number of particles"
  columns.offsets = [0, 3]
  expect refusal_of_events(columns) == "the parent of particle 2 in event 0 isn't in that event"
  columns.parent[2] = -1
  expect refusal_of_events(columns) == "particle 0 in event 0 is its own ancestor"
}
