// Selects particles by their family: first a skim, and then the same muons with their ancestors.

import thinner { Columns, Condition, Events, Selection, Thinned }

fn main() {
  // A proton makes a Higgs and a B. The Higgs is copied, and decays to two Zs. One Z gives two
  // muons, of which the first radiates a photon, and the other two neutrinos. The B gives a muon.
  zeros = List.filled(13, F32(0))
  events = Events(Columns {
    offsets: [0, 13],
    parent: [-1, 0, 1, 2, 2, 3, 3, 5, 5, 4, 4, 0, 11],
    energy: zeros,
    px: zeros,
    py: zeros,
    pz: zeros,
    ints: Map.of_pairs([("pdg_id", [2212, 25, 25, 23, 23, 13, -13, 13, 22, 12, -12, 521, -13])]),
  })

  muon = Condition.one_of("pdg_id", [13, -13])
  z = Condition.one_of("pdg_id", [23])
  higgs = Condition.one_of("pdg_id", [25])
  cuts: List<Condition> = [muon, :descends_from(z), :last_copy("pdg_id")]

  skim = Selection { cuts, retain: [:all_of([higgs, :last_copy("pdg_id")])] }
  show(thinner.thin(events, skim))

  with_ancestors = Selection { cuts, retain: [:ancestor_of(:all_of(cuts))] }
  show(thinner.thin(events, with_ancestors))
}

fn show(thinned: Thinned) {
  columns = thinned.events.columns
  ids = columns.ints.get("pdg_id") else panic("thinning keeps every field")
  Console.print("pdg_id: {ids}, parent: {columns.parent}")
}
