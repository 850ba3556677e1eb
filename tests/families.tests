// Selections by family, with answers worked out by hand.

import thinner { Columns, Condition, Events, Selection, Thinned }

const muon = Condition.one_of("id", [13, -13])
const photon = Condition.one_of("id", [22])
const z = Condition.one_of("id", [23])
const higgs = Condition.one_of("id", [25])

// The field "row" says where a survivor came from.
fn columns_of(offsets: [Int], id: [i32], parent: [i32]) -> Columns {
  zeros = List.filled(id.size, F32(0))
  Columns {
    offsets,
    parent,
    energy: zeros,
    px: zeros,
    py: zeros,
    pz: zeros,
    ints: Map.of_pairs([("id", copy id), ("row", List.filled_by(id.size, row => i32(row)))]),
  }
}

fn survivors(thinned: Thinned) -> [i32] {
  thinned.events.columns.ints.get("row") else panic("every event here has this field")
}

fn cut_by(input: Events, take cut: Condition) -> Thinned {
  thinner.thin(input, Selection { cuts: [cut] })
}

// A proton makes a Higgs and a B. The Higgs is copied, and decays to two Zs. One Z gives two muons,
// of which the first radiates a photon, and the other gives two neutrinos. The B gives a muon.
const ids: List<i32> = [2212, 25, 25, 23, 23, 13, -13, 13, 22, 12, -12, 521, -13]
const parents: List<i32> = [-1, 0, 1, 2, 2, 3, 3, 5, 5, 4, 4, 0, 11]

fn collision() -> Events { Events(columns_of([0, 13], ids, parents)) }

fn kept_by(take cut: Condition) -> List<i32> { copy survivors(cut_by(collision(), cut)) }

expect kept_by(:child_of(z)) == [5, 6, 9, 10]
expect kept_by(:descends_from(higgs)) == [2, 3, 4, 5, 6, 7, 8, 9, 10]
expect kept_by(:parent_of(muon)) == [3, 5, 11]
expect kept_by(:ancestor_of(muon)) == [0, 1, 2, 3, 5, 11]
expect kept_by(:child_of(:parent_of(photon))) == [7, 8]
expect kept_by(:first_copy("id")) == [0, 1, 3, 4, 5, 6, 8, 9, 10, 11, 12]
expect kept_by(:last_copy("id")) == [0, 2, 3, 4, 6, 7, 8, 9, 10, 11, 12]

test "a copy has exactly its parent's value, and a grandparent's doesn't count" {
  chain = Events(columns_of([0, 4], [13, -13, 13, 13], [-1, 0, 1, 2]))
  expect survivors(cut_by(chain, :first_copy("id"))) == [0, 1, 2]
  expect survivors(cut_by(chain, :last_copy("id"))) == [0, 1, 3]
}

test "copies by a missing field are refused" {
  expect cut_by(three_energies(), :last_copy("flavor")) fails :no_int_field("flavor")
}

fn three_energies() -> Events {
  Events(Columns {
    ..columns_of([0, 3], [22, 22, 22], [-1, -1, -1]),
    energy: [4.0, 5.0, F32.nan()],
  })
}

test "NaN passes the opposite of a limit" {
  expect survivors(cut_by(three_energies(), :not(:at_least(:energy, 5.0)))) == [0, 2]
}

test "each `not` is a level of nesting" {
  var condition = Condition.at_least(:energy, 5.0)
  for _ in 0..10_000 { condition = :not(take condition) }
  expect survivors(cut_by(three_energies(), condition)) == [1]
  expect cut_by(three_energies(), :not(condition)) fails :nested_too_deeply
}
