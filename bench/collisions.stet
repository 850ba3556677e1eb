// Made-up collisions, shaped like a generator's records: uneven sizes, mostly soft particles, and
// decay chains of many depths.

import random { Rng }
import thinner { Columns }

const species: List<i32> = [
  211, -211, 211, -211, 22, 22, 22, 111, 21, 21, 321, 2212, 11, 13, 12, 23,
]

// With `forward_links`, each event starts with a chain whose parents follow their products, as an
// initial-state shower's do.
pub fn generate(event_count: Size, mean_size: Size, forward_links: Bool) -> Columns {
  var rng = random.new(1), offsets: List<Int> = [0], parent = List<i32>()
  for _ in 0..event_count {
    size = rng.below(2 * mean_size + 1)
    chain = if forward_links { size / 4 } else { 0 }
    for particle in 0..size {
      parent.push(
        if particle < chain {
          i32(particle + 1)
        } else if particle == chain {
          thinner.no_parent
        } else {
          i32(particle - 1 - rng.below(min(particle, 12)))
        }
      )
    }

    offsets.push(parent.size)
  }

  px = momenta(edit rng, parent.size, 3.0)
  py = momenta(edit rng, parent.size, 3.0)
  pz = momenta(edit rng, parent.size, 20.0)
  energy = List.filled_by(parent.size, row => {
    (px[row] * px[row] + py[row] * py[row] + pz[row] * pz[row] + 0.02).sqrt()
  })

  var ints = Map<Text, List<i32>>()
  ints["pdg_id"] = List.filled_by(parent.size, _ => species[rng.below(species.size)])
  Columns { offsets, parent, energy, px, py, pz, ints }
}

fn momenta(edit rng: Rng, count: Size, largest: F64) -> List<F32> {
  List.filled_by(count, _ => {
    uniform = 2.0 * rng.float() - 1.0
    F32(largest * uniform * uniform.abs())
  })
}
