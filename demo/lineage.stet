// Keeps each event's hardest leptons together with just their ancestors, by thinning twice.

import thinner { Columns, Condition, Events, Selection, Thinned }

const lepton = Condition.one_of("pdg_id", [11, -11, 13, -13])

fn hardest_with_ancestors(take columns: Columns, count: Size) -> Thinned {
  columns.ints["row"] = List.filled_by(columns.parent.size, row => i32(row))
  events = Events(columns)

  hardest = thinner.thin(events, Selection { cuts: [lepton], max_particles: count })
  chosen = Condition.one_of("row", rows_of(hardest))
  thinner.thin(events, Selection { cuts: [chosen], retain: [:ancestor_of(chosen)] })
}

fn rows_of(thinned: Thinned) -> [i32] {
  thinned.events.columns.ints.get("row") else panic("thinning keeps every field")
}

// A gluon makes a Higgs, which decays to two Zs, and each of those to two leptons.
fn collision() -> Columns {
  Columns {
    offsets: [0, 8],
    parent: [-1, 0, 1, 1, 2, 2, 3, 3],
    energy: [140.0, 125.0, 95.0, 30.0, 50.0, 45.0, 27.0, 3.0],
    px: [0.0, 0.0, 20.0, -20.0, 30.0, -10.0, -19.0, -1.0],
    py: [0.0, 0.0, 0.0, 0.0, 40.0, -40.0, 2.0, -2.0],
    pz: [140.0, 0.0, 20.0, -20.0, 0.0, 20.0, -18.0, -2.0],
    ints: Map.of_pairs([("pdg_id", [21, 25, 23, 23, 13, -13, 11, -11])]),
  }
}

fn main() {
  for count in [2, 4] {
    thinned = hardest_with_ancestors(collision(), count)
    Console.print("rows: {rows_of(thinned)}, parent: {thinned.events.columns.parent}")
  }
}
