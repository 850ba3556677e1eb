// Conditions on a particle's own fields, such as thresholds, lists and `not`, with answers worked
// out by hand.

import thinner { Condition, Selection }
import ./helpers/by_hand { higgs_event, numbered, three_energies, with_ids }
import ./helpers/results { cut_by, int_field, links, survivors }

test "NaN passes the opposite of a threshold" {
  expect survivors(cut_by(three_energies(), :not(:at_least(:energy, 5.0)))) == [0, 2]
}

test "a long list is matched exactly, from the least i32 to the greatest" {
  (least, greatest) = (i32.min_value(), i32.max_value())
  chain = with_ids([0, 6], [least, -1, 0, 7, greatest, 8], [-1, 0, 1, 2, 3, 4])
  list = [greatest] + List.filled_by(100_000, at => i32(7 * (at + 1))) + [least]
  cases: List<(Condition, List<i32>)> = [
    (:one_of("id", list), [0, 3, 4]),
    (:none_of("id", list), [1, 2, 5]),
    (:child_of(:one_of("id", list)), [1, 4, 5]),
  ]

  for (cut, kept) in cases {
    thinned = cut_by(chain, cut)
    expect survivors(thinned) == kept and links(thinned) == [-1, 0, 1]
  }
}

test "a further field may share its name with a built-in one, or with one of the other type" {
  var columns = higgs_event()
  columns.floats["energy"] = [1.0, 2.0, 3.0, 4.0, 5.0, 6.0, 7.0, 8.0]
  columns.ints["energy"] = [8, 7, 6, 5, 4, 3, 2, 1]
  input = numbered(columns)
  expect survivors(cut_by(input, :at_least(:energy, 100.0))) == [0, 1]
  expect survivors(cut_by(input, :at_least(:field("energy"), 7.0))) == [6, 7]

  thinned = cut_by(input, :one_of("energy", [6, 7]))
  expect survivors(thinned) == [1, 2] and links(thinned) == [-1, 0]
  expect thinned.events.columns.energy == [125.0, 95.0]
  expect thinned.events.columns.floats.get("energy") == [2.0, 3.0]
  expect int_field(thinned.events, "energy") == [7, 6]
}

test "none or all of nothing passes every particle, and one or any of nothing passes none" {
  cuts: List<Condition> = [:none_of("pdg_id", []), :all_of([]), :one_of("pdg_id", []), :any_of([])]
  expect "{thinner.thin(numbered(higgs_event()), Selection { cuts }).report}"
    == "removed by each cut: [0, 0, 8, 0]; dropped: 1 event, with 0 particles left"
}

test "abs_eta is never negative, and a particle at rest has none" {
  input = numbered(higgs_event())
  moving = cut_by(input, :at_least(:abs_eta, -1.0))
  expect survivors(moving) == [0, 2, 3, 4, 5, 6, 7] and links(moving) == [-1, 0, 0, 1, 1, 2, 2]
  expect survivors(cut_by(input, :at_most(:abs_eta, 0.0))) == [4]
  expect survivors(cut_by(input, :at_most(:abs_eta, -0.0))) == [4]
  expect cut_by(input, :at_most(:abs_eta, -1.0)).report.removed_by_cut == [8]
}
