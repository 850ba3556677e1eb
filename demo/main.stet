// Thins two events down to their energetic, stable particles, and keeps the Higgs boson.

import thinner { Columns, Events, Selection }

fn main() {
  // In event 0, a gluon makes a Higgs, which decays to two Zs, and each of those to two leptons.
  // In event 1, a pion decays to two photons.
  events = Events(Columns {
    offsets: [0, 8, 11],
    parent: [-1, 0, 1, 1, 2, 2, 3, 3, -1, 0, 0],
    energy: [140.0, 125.0, 95.0, 30.0, 50.0, 45.0, 27.0, 3.0, 12.0, 10.0, 2.0],
    px: [0.0, 0.0, 20.0, -20.0, 30.0, -10.0, -19.0, -1.0, 12.0, 10.0, 2.0],
    py: [0.0, 0.0, 0.0, 0.0, 40.0, -40.0, 2.0, -2.0, 0.0, 0.0, 0.0],
    pz: [140.0, 0.0, 20.0, -20.0, 0.0, 20.0, -18.0, -2.0, 0.0, 0.0, 0.0],
    ints: Map.of_pairs([
      ("pdg_id", [21, 25, 23, 23, 13, -13, 11, -11, 111, 22, 22]),
      ("status", [2, 2, 2, 2, 1, 1, 1, 1, 2, 1, 1]),
    ]),
  })

  thinned = thinner.thin(events, Selection {
    cuts: [:at_least(:energy, 5.0), :one_of("status", [1])],
    retain: [:one_of("pdg_id", [25])],
    min_particles: 2,
  })

  Console.print("kept events: {thinned.source_events}")
  Console.print("energy: {thinned.events.columns.energy}")
  Console.print("parent: {thinned.events.columns.parent}")
  Console.print("{thinned.report}")
}
