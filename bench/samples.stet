// Made-up samples with eight fields, in the two shapes that analyses usually meet, and three odd
// ones.

import parallel
import random { Rng }
import thinner { Columns }

// A pruned event has 0 to 120 particles, whose parents come earlier. A generator's full one has 200
// to 2,200, its chains are tens of links deep, and a tenth of its parents follow their products.
//
// The others are like pruned events. With a shower, an event's first quarter is a chain whose
// parents follow their products, as an initial-state shower's do.
pub table Shape | smallest: Int | largest: Int | reach: Int | late_parents: F64 | has_shower: Bool {
  pruned        | 0             | 120          | 12         | 0.0               | false
  full          | 200           | 2200         | 60         | 0.1               | false
  tiny          | 0             | 16           | 12         | 0.0               | false
  showered      | 0             | 120          | 12         | 0.0               | true
  huge          | 0             | 40_000       | 12         | 0.0               | true
}

const hadrons_and_photons: List<i32> = [211, -211, 211, -211, 22, 22, 22, 111, 21, 321, 2212]
const leptons: List<i32> = [11, -11, 13, -13]
const neutrinos: List<i32> = [12, -12, 14, -14]
const bosons: List<i32> = [23, 25]

// Returns a batch of events, which depends only on the arguments.
pub fn generate(shape: Shape, event_count: Size, seed: Int) -> Columns {
  var rng = random.new(seed), offsets: List<Int> = [0]
  for event in 0..event_count {
    offsets.push(offsets[event] + shape.smallest + rng.below(shape.largest - shape.smallest + 1))
  }

  rows = offsets[event_count]
  parent = field(offsets, rng.next(), i32(0), (edit own, edit rows_of_event) => {
    link(shape, edit own, edit rows_of_event)
    if shape.has_shower { add_shower(edit rows_of_event) }
  })

  px = momenta(offsets, rng.next(), 3.0)
  py = momenta(offsets, rng.next(), 3.0)
  pz = momenta(offsets, rng.next(), 20.0)
  mass = parallel.filled_by(rows, row => F32(row % 7) * 0.14)
  energy = parallel.filled_by(rows, row => {
    (px[row] * px[row] + py[row] * py[row] + pz[row] * pz[row] + mass[row] * mass[row]).sqrt()
  })

  var floats = Map<Text, List<F32>>(), ints = Map<Text, List<i32>>()
  floats["mass"] = mass
  ints["pdg_id"] = field(offsets, rng.next(), i32(0), choose_species)
  ints["status"] = field(offsets, rng.next(), i32(0), (edit own, edit statuses) => {
    for edit status in statuses {
      status = if own.chance(0.6) { 1 } else { 2 }
    }
  })

  Columns { offsets, parent, energy, px, py, pz, floats, ints }
}

// Fills a column an event at a time, on all cores.
fn field<T: Plain>(
  offsets: [Int],
  seed: u64,
  blank: T,
  fill: pure fn(edit Rng, edit [T]),
) -> List<T> {
  var column = List.filled(offsets[offsets.size - 1], blank)

  // allow(slow-guard): it reads one number for each event.
  parallel.parts(edit column, offsets, (event, edit rows) => {
    var rng = random.stream(seed, event)
    fill(edit rng, edit rows)
  })

  column
}

fn link(shape: Shape, edit rng: Rng, edit parents: [i32]) {
  // The particles are born in this order. One that swaps with a later one follows its products.
  var places = List.filled_by(parents.size, born => i32(born))
  for born in 0..parents.size {
    if rng.chance(shape.late_parents * 0.75) {
      places.swap(born, born + rng.below(min(parents.size - born, 4 * shape.reach)))
    }
  }

  for born, place in places {
    parents[place] = if born < 2 {
      thinner.no_parent
    } else {
      places[born - 1 - rng.below(min(born, shape.reach))]
    }
  }
}

fn add_shower(edit parents: [i32]) {
  if parents.is_empty() { return }
  root = parents.size / 4
  for particle in 0..root { parents[particle] = i32(particle + 1) }
  parents[root] = thinner.no_parent
}

// Most particles are soft.
fn momenta(offsets: [Int], seed: u64, largest: F64) -> List<F32> {
  field(offsets, seed, F32(0), (edit rng, edit rows) => {
    for edit momentum in rows {
      uniform = 2.0 * rng.float() - 1.0
      momentum = F32(largest * uniform * uniform.abs())
    }
  })
}

// A quarter of the events are rich in leptons.
fn choose_species(edit rng: Rng, edit species: [i32]) {
  lepton_share = if rng.chance(0.25) { 0.3 } else { 0.02 }
  for edit id in species {
    draw = rng.float()
    id = if draw < 0.004 {
      bosons[rng.below(bosons.size)]
    } else if draw < 0.05 {
      neutrinos[rng.below(neutrinos.size)]
    } else if draw < 0.05 + lepton_share {
      leptons[rng.below(leptons.size)]
    } else {
      hadrons_and_photons[rng.below(hadrons_and_photons.size)]
    }
  }
}
