// Random events and selections that favor what real ones seldom have: ties, NaNs, empty events,
// long chains and parents that follow their products.

import random { Rng }
import thinner { Columns, Condition, Quantity, Selection }

const odd_numbers: List<F32> = [-1.0, -0.0, 1e-30, 1e30, 100.0, F32.infinity(), -F32.infinity()]

pub fn columns(edit rng: Rng, event_count: Size) -> Columns {
  sizes = List.filled_by(event_count, _ => {
    largest = [0, 3, 12, 70, 200][rng.below(5)]
    Size(rng.below(largest + 1))
  })

  columns_of(edit rng, sizes)
}

// Events of just these sizes.
pub fn columns_of(edit rng: Rng, sizes: [Size]) -> Columns {
  var offsets: List<Int> = [0], parent = List<i32>()
  for size in sizes {
    parent.append(forest(edit rng, size))
    offsets.push(parent.size)
  }

  rows = parent.size
  Columns {
    offsets,
    parent,
    energy: numbers(edit rng, rows),
    px: numbers(edit rng, rows),
    py: numbers(edit rng, rows),
    pz: numbers(edit rng, rows),
    floats: Map.of_pairs([("mass", numbers(edit rng, rows)), ("time", numbers(edit rng, rows))]),

    // "row" lets a test tell where a survivor came from.
    ints: Map.of_pairs([
      ("kind", List.filled_by(rows, _ => kind(edit rng))),
      ("row", List.filled_by(rows, row => i32(row))),
    ]),
  }
}

// The links of one event.
pub fn forest(edit rng: Rng, size: Size) -> List<i32> {
  var order = List.filled_by(size, particle => i32(particle))
  match rng.below(4) {
    0 => rng.shuffle(edit order)
    1 => order[size / 2..].reverse()
    else => {}
  }

  reach = [1, 3, size][rng.below(3)]
  var parents = List.filled(size, i32(-1))
  for born in 1..size {
    if rng.chance(0.9) {
      parents[order[born]] = order[born - 1 - rng.below(min(reach, born))]
    }
  }

  parents
}

// What a selection has besides conditions on a particle's own fields.
pub type Extra = nothing | family | max_particles

pub fn selection_with(edit rng: Rng, extra: Extra) -> Selection {
  match extra {
    :nothing => selection(edit rng)
    :family => family_selection(edit rng)
    :max_particles => limited_selection(edit rng)
  }
}

pub fn selection(edit rng: Rng) -> Selection {
  Selection {
    cuts: List.filled_by(rng.below(4), _ => condition(edit rng)),
    retain: List.filled_by(rng.below(3), _ => condition(edit rng)),
    min_particles: [0, 1, 2, 5, 40][rng.below(5)],
  }
}

pub fn condition(edit rng: Rng) -> Condition {
  match rng.below(10) {
    0..=2 => :at_least(quantity(edit rng), limit(edit rng))
    3..=5 => :at_most(quantity(edit rng), limit(edit rng))
    6 => :one_of("kind", kinds(edit rng))
    7 => :none_of("kind", kinds(edit rng))

    // allow(may-not-terminate): a condition has a quarter of a part on average.
    8 => :all_of(List.filled_by(rng.below(3), _ => condition(edit rng)))
    else => :any_of(List.filled_by(rng.below(4), _ => condition(edit rng)))
  }
}

// A selection that mixes family conditions with the others.
pub fn family_selection(edit rng: Rng) -> Selection {
  Selection {
    cuts: List.filled_by(1 + rng.below(3), _ => family_condition(edit rng, 3)),
    retain: List.filled_by(rng.below(2), _ => family_condition(edit rng, 3)),
    min_particles: [0, 1, 2, 5][rng.below(4)],
  }
}

// A selection of either kind, with a limit on an event's size.
pub fn limited_selection(edit rng: Rng) -> Selection {
  var limited = if rng.chance(0.2) { family_selection(edit rng) } else { selection(edit rng) }
  largest = [2, 10, 100][rng.below(3)]
  limited.max_particles = Size(rng.below(largest + 1))
  limited
}

// It has at most this many levels above the conditions on a particle's own fields.
pub fn family_condition(edit rng: Rng, levels: Size) -> Condition {
  if levels == 0 { return condition(edit rng) }

  // allow(may-not-terminate): each call has one level fewer.
  match rng.below(10) {
    0 => condition(edit rng)
    1 => :first_copy("kind")
    2 => :last_copy("kind")
    3 => :not(family_condition(edit rng, levels - 1))
    4 => :child_of(family_condition(edit rng, levels - 1))
    5 => :descends_from(family_condition(edit rng, levels - 1))
    6 => :parent_of(family_condition(edit rng, levels - 1))
    7 => :ancestor_of(family_condition(edit rng, levels - 1))
    8 => :all_of(List.filled_by(2, _ => family_condition(edit rng, levels - 1)))
    else => :any_of(List.filled_by(2, _ => family_condition(edit rng, levels - 1)))
  }
}

// A condition that means the same, inside this many `all_of`s and `any_of`s.
pub fn nested(edit rng: Rng, take inner: Condition, levels: Size) -> Condition {
  var outer = inner
  for _ in 0..levels {
    // Every particle passes the first of these, and none the second.
    is_all = rng.chance(0.5)
    var parts: List<Condition> = [if is_all { :none_of("kind", []) } else { :one_of("kind", []) }]
    parts.insert(rng.below(2), take outer)
    outer = if is_all { :all_of(parts) } else { :any_of(parts) }
  }

  outer
}

fn quantity(edit rng: Rng) -> Quantity {
  choices: List<Quantity> = [:energy, :px, :py, :pz, :pt, :abs_eta, :field("mass"), :field("time")]
  choices[rng.below(choices.size)]
}

fn limit(edit rng: Rng) -> F32 {
  match rng.below(8) {
    0 => odd_numbers[rng.below(odd_numbers.size)]
    1..=3 => F32(rng.normal() * 3.0)
    else => F32(rng.below(6))
  }
}

fn numbers(edit rng: Rng, count: Size) -> List<F32> {
  List.filled_by(count, _ => if rng.chance(0.02) { F32.nan() } else { limit(edit rng) })
}

// A few kinds, which may be among enough other values for the package to use a Set.
fn kinds(edit rng: Rng) -> List<i32> {
  var list = List.filled_by(rng.below(5), _ => kind(edit rng))
  if rng.chance(0.2) {
    list.append(List.filled_by(250 + rng.below(20), _ => i32.wrap(rng.next())))
    rng.shuffle(edit list)
  }

  list
}

fn kind(edit rng: Rng) -> i32 { i32(rng.below(7) - 3) }
