// Builds the events of tests whose answers are worked out by hand.

import thinner { Columns, Events }

// Its particles have no energy, no momentum and no further fields.
pub fn blank(take offsets: List<Int>, take parent: List<i32>) -> Columns {
  rows = parent.size
  Columns {
    offsets,
    parent,
    energy: List.filled(rows, 0.0),
    px: List.filled(rows, 0.0),
    py: List.filled(rows, 0.0),
    pz: List.filled(rows, 0.0),
  }
}

pub fn with_ints(take columns: Columns, name: Str, take values: List<i32>) -> Columns {
  columns.ints[name] = values
  columns
}

// Adds the field "row", by which `results.survivors` tells where a survivor came from.
pub fn numbered(take columns: Columns) -> Events {
  rows = List.filled_by(columns.parent.size, row => i32(row))
  Events(with_ints(columns, "row", rows))
}

// Numbered events, with nothing else but their links and the field "id".
pub fn with_ids(offsets: [Int], id: [i32], parent: [i32]) -> Events {
  numbered(with_ints(blank(offsets, parent), "id", id))
}

// A proton makes a Higgs and a B. The Higgs is copied, and decays to two Zs. One Z gives two muons,
// of which the first radiates a photon, and the other gives two neutrinos. The B gives a muon.
pub fn higgs_and_b() -> Events {
  with_ids(
    [0, 13],
    [2212, 25, 25, 23, 23, 13, -13, 13, 22, 12, -12, 521, -13],
    [-1, 0, 1, 2, 2, 3, 3, 5, 5, 4, 4, 0, 11],
  )
}

pub fn three_energies() -> Events {
  numbered(Columns { ..blank([0, 3], [-1, -1, -1]), energy: [4.0, 5.0, F32.nan()] })
}

// A gluon makes a Higgs, which decays to two Zs, and each of those to two leptons. This is the
// first event of demo/main.stet.
pub fn higgs_event() -> Columns {
  Columns {
    offsets: [0, 8],
    parent: [-1, 0, 1, 1, 2, 2, 3, 3],
    energy: [140.0, 125.0, 95.0, 30.0, 50.0, 45.0, 27.0, 3.0],
    px: [0.0, 0.0, 20.0, -20.0, 30.0, -10.0, -19.0, -1.0],
    py: [0.0, 0.0, 0.0, 0.0, 40.0, -40.0, 2.0, -2.0],
    pz: [140.0, 0.0, 20.0, -20.0, 0.0, 20.0, -18.0, -2.0],
    ints: Map.of_pairs([
      ("pdg_id", [21, 25, 23, 23, 13, -13, 11, -11]),
      ("status", [2, 2, 2, 2, 1, 1, 1, 1]),
    ]),
  }
}

// A pion decays to two photons. This is the second event of demo/main.stet.
pub fn pion_event() -> Columns {
  Columns {
    ..blank([0, 3], [-1, 0, 0]),
    energy: [12.0, 10.0, 2.0],
    px: [12.0, 10.0, 2.0],
    ints: Map.of_pairs([("pdg_id", [111, 22, 22]), ("status", [2, 1, 1])]),
  }
}

// The events of each part in turn. It leaves out any further float fields.
pub fn joined(parts: [Columns]) -> Columns {
  var all = blank([0], [])
  for part in parts {
    all.offsets.append(part.offsets[1..].map(offset => all.parent.size + offset))
    all.parent.extend(part.parent)
    all.energy.extend(part.energy)
    all.px.extend(part.px)
    all.py.extend(part.py)
    all.pz.extend(part.pz)
    for name, column in part.ints { all.ints.get_or_insert(name, []).extend(column) }
  }

  all
}
