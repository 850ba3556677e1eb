// Selections by family, with answers worked out by hand.

import thinner { Columns, Condition, Events, Selection, Thinned }

// The field "row" says where a survivor came from.
fn columns_of(offsets: [Int], ids: [i32], parent: [i32]) -> Columns {
  zeros = List.filled(ids.size, F32(0))
  Columns {
    offsets,
    parent,
    energy: zeros,
    px: zeros,
    py: zeros,
    pz: zeros,
    ints: Map.of_pairs([("id", copy ids), ("row", List.filled_by(ids.size, row => i32(row)))]),
  }
}

fn survivors(thinned: Thinned) -> [i32] {
  thinned.events.columns.ints.get("row") else panic("every event here has this field")
}

fn cut_by(input: Events, take cut: Condition) -> Thinned {
  thinner.thin(input, Selection { cuts: [cut] })
}

fn three_energies() -> Events {
  Events(Columns {
    ..columns_of([0, 3], [22, 22, 22], [-1, -1, -1]),
    energy: [4.0, 5.0, F32.nan()],
  })
}

test "NaN passes the opposite of a limit" {
  expect survivors(cut_by(three_energies(), :not(:at_least(:energy, 5.0)))) == [0, 2]
}

test "each `not` is a level of nesting" {
  var condition = Condition.at_least(:energy, 5.0)
  for _ in 0..10_000 { condition = :not(take condition) }
  expect survivors(cut_by(three_energies(), condition)) == [1]
  expect cut_by(three_energies(), :not(condition)) fails :nested_too_deeply
}
