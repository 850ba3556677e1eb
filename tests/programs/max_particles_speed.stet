// Limits single events that the plain version would take many minutes on. A slow algorithm would
// too, so test/max_particles_speed.sh gives this a time limit.

import random { Rng }
import thinner { Columns, Selection }
import ../helpers/by_hand { blank, numbered }
import ../helpers/results { int_field, links, survivors }

const size = 1_000_000

type Order = rising | falling | shuffled | equal

fn momenta(edit rng: Rng, order: Order) -> List<F32> {
  var px = List.filled_by(size, particle => F32(particle))
  match order {
    :rising => {}
    :falling => px.reverse()
    :shuffled => rng.shuffle(edit px)
    :equal => px.fill(7.0)
  }

  px
}

// Each particle is the product of the one before.
fn chain_links(length: Size) -> List<i32> { List.filled_by(length, particle => i32(particle - 1)) }

fn keeps_hardest(px: [F32], order: Order, limit: Size) -> Bool {
  input = numbered(Columns { ..blank([0, size], chain_links(size)), px })
  expected = int_field(input, "row")
    .filter(row => if order is :equal { row < limit } else { px[row] >= F32(size - limit) })
  thinned = thinner.thin(input, Selection { max_particles: limit })
  survivors(thinned) == expected
    and links(thinned) == chain_links(limit)
    and thinned.report.removed_by_limit == size - limit
}

fn main() -> u8 {
  var rng = random.new(1)
  for order in Order.all {
    px = momenta(edit rng, order)
    for limit in [1, size / 2, size - 1] {
      if not keeps_hardest(px, order, limit) {
        Log.line("a limit of {limit} is wrong on a chain with {order.name} momenta")
        return 1
      }
    }
  }

  0
}
