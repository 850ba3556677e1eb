// Runs the family conditions on single events that the plain version would take hours on. A slow
// algorithm would too, so test/family_speed.sh gives this a time limit.

import random { Rng }
import thinner { Columns, Condition, Events }
import ../helpers/by_hand { blank }
import ../helpers/results { cut_by, int_field }

const size = 1_000_000

// A comb is a chain with a further product at each link, and a broom is a chain that ends in a
// spray of products.
type Shape = chain | star | comb | broom | bush
type Order = parents_first | products_first | shuffled

// The particles are numbered as they're born, so a parent has the lower number.
fn parent_of(born: Int, shape: Shape) -> Int {
  if born == 0 { return -1 }
  match shape {
    :chain => born - 1
    :star => 0
    :comb => (born - 1) / 2 * 2
    :broom => min(born - 1, size / 2)
    :bush => (born - 1) / 2
  }
}

// Each condition, with whether each particle passes it. In order of birth, one sweep finds that.
fn expectations(shape: Shape, kinds: [i32]) -> List<(Condition, List<Bool>)> {
  var child = List.filled(size, false), descendant = List.filled(size, false)
  var first = List.filled(size, true)
  for born in 1..size {
    above = parent_of(born, shape)
    child[born] = kinds[above] == 1
    descendant[born] = child[born] or descendant[above]
    first[born] = kinds[above] != kinds[born]
  }

  var parent = List.filled(size, false), ancestor = List.filled(size, false)
  var last = List.filled(size, true)
  for born in reverse 1..size {
    above = parent_of(born, shape)
    if kinds[born] == 1 { parent[above] = true }
    if kinds[born] == 1 or ancestor[born] { ancestor[above] = true }
    if kinds[born] == kinds[above] { last[above] = false }
  }

  chosen = Condition.one_of("kind", [1])
  [
    (:child_of(chosen), child),
    (:descends_from(chosen), descendant),
    (:parent_of(chosen), parent),
    (:ancestor_of(chosen), ancestor),
    (:first_copy("kind"), first),
    (:last_copy("kind"), last),
  ]
}

fn event_of(edit rng: Rng, shape: Shape, order: Order, kinds: [i32]) -> Events {
  var births = List.filled_by(kinds.size, born => i32(born))
  match order {
    :parents_first => {}
    :products_first => births.reverse()
    :shuffled => rng.shuffle(edit births)
  }

  var places = List.filled(kinds.size, i32(0))
  for place, born in births { places[born] = i32(place) }
  parent = births.map(born => places.get(parent_of(born, shape)) else thinner.no_parent)
  Events(Columns {
    ..blank([0, kinds.size], parent),
    ints: Map.of_pairs([("kind", births.map(born => kinds[born])), ("born", copy births)]),
  })
}

fn keeps_just(input: Events, take cut: Condition, passes: [Bool]) -> Bool {
  output = cut_by(input, cut).events
  int_field(output, "born") == int_field(input, "born").filter(born => passes[born])
}

// Each level moves the answer one particle down a chain. If the levels' costs were multiplied, this
// would never end.
fn adds_up_nested_costs(edit rng: Rng, order: Order) -> Bool {
  kinds = List.filled_by(thinner.max_nesting + 2, born => i32(Int(born == 0)))
  var condition = Condition.one_of("kind", [1])
  for _ in 0..thinner.max_nesting { condition = :descends_from(take condition) }
  passes = List.filled_by(kinds.size, born => born >= thinner.max_nesting)
  keeps_just(event_of(edit rng, :chain, order, kinds), condition, passes)
}

fn main() -> u8 {
  var rng = random.new(1)

  // The climbs are longest if few particles are chosen, and overlap most if many are.
  for share in [0.0, 0.00001, 0.5] {
    kinds = List.filled_by(size, _ => i32(Int(rng.chance(share))))
    for shape in Shape.all {
      expected = expectations(shape, kinds)
      for order in Order.all {
        input = event_of(edit rng, shape, order, kinds)
        for (cut, passes) in expected {
          if not keeps_just(input, cut, passes) {
            Log.line("{cut} is wrong on a {shape.name}, {order.name}, with {share} chosen")
            return 1
          }
        }
      }
    }
  }

  for order in Order.all {
    if not adds_up_nested_costs(edit rng, order) {
      Log.line("nested family conditions are wrong on a chain, {order.name}")
      return 1
    }
  }

  0
}
