// Keeps each event's four hardest leptons.

import thinner { Columns, Condition, Events, Selection }

fn main() {
  // A Higgs gives four leptons, and a hard B gives a soft muon. In the next event, a Z gives two
  // muons that are softer still.
  zeros = List.filled(10, F32(0))
  events = Events(Columns {
    offsets: [0, 7, 10],
    parent: [-1, 0, 0, 0, 0, -1, 5, -1, 0, 0],
    energy: zeros,
    px: [5.0, 15.0, -45.0, 60.0, -25.0, 80.0, 9.0, 1.0, 4.0, -3.0],
    py: zeros,
    pz: zeros,
    ints: Map.of_pairs([("pdg_id", [25, 11, -11, 13, -13, 521, -13, 23, 13, -13])]),
  })

  lepton = Condition.one_of("pdg_id", [11, -11, 13, -13])
  thinned = thinner.thin(events, Selection { cuts: [lepton], max_particles: 4 })

  Console.print("offsets: {thinned.events.columns.offsets}, px: {thinned.events.columns.px}")
  Console.print("{thinned.report}")
}
