// What the links of one event mean, for claims. None of this is compiled.

part proofs/ancestry

import ./numbering { those }

// Each link is -1, or the position of a particle of this event.
pub spec fn stays_inside(parents: [i32]) -> Bool {
  every parent in parents { -1 <= parent < parents.size }
}

// Where some steps from parent to parent lead. That's -1 once they've passed a root.
pub spec fn ancestor(parents: [i32], particle: Int, steps: Int) -> Int {
  decreases steps

  if steps <= 0 { return particle }
  parents.get(ancestor(parents, particle, steps - 1)) else -1
}

// A climb that takes more steps than there are particles is going around in a circle.
pub spec fn reaches_root(parents: [i32], particle: Int) -> Bool {
  opaque
  ancestor(parents, particle, parents.size) == -1
}

pub spec fn is_forest(parents: [i32]) -> Bool {
  stays_inside(parents) and every particle in 0..parents.size { reaches_root(parents, particle) }
}

pub spec fn is_own_ancestor(parents: [i32], particle: Int) -> Bool {
  particle >= 0
    and any steps in 1..parents.size + 1 { ancestor(parents, particle, steps) == particle }
}

// Whether one or more steps lead from a particle to `elder`.
pub spec fn descends(parents: [i32], particle: Int, elder: Int) -> Bool {
  opaque
  any steps in 1..parents.size + 1 { ancestor(parents, particle, steps) == elder }
}

// What one particle can be to another.
pub type Relation = parent | ancestor | product | descendant

// Whether `other` is that relative of a particle. It's false unless both are in the event.
pub spec fn is_relative(parents: [i32], particle: Int, relation: Relation, other: Int) -> Bool {
  0 <= particle < parents.size and 0 <= other < parents.size and match relation {
    :parent => parents[particle] == other
    :ancestor => descends(parents, particle, other)
    :product => parents[other] == particle
    :descendant => descends(parents, other, particle)
  }
}

// However far one climbs in a forest, no particle is its own ancestor.
pub proof fn forest_has_no_cycle(parents: [i32], particle: Int, steps: Int) {
  require is_forest(parents), 0 <= particle < parents.size, steps > 0
  claim ancestor(parents, particle, steps) != particle

  if ancestor(parents, particle, steps) == particle { cycle_has_no_root(parents, particle, steps) }
}

// How many steps it takes to pass a root.
pub spec fn depth(parents: [i32], particle: Int) -> Int {
  opaque

  claim result >= 0

  those(0, parents.size, steps => ancestor(parents, particle, steps) != -1).size
}

// The links of the particles that stay, in an event whose first row is `start`.
pub spec fn new_links(parents: [i32], start: Int, stays: fn(Int) -> Bool) -> [Int] {
  those(start, start + parents.size, stays)
    .map(row => link_to(parents, start, stays, parents.get(row - start) else -1))
}

// What a link to a particle becomes. That's its position among those that stay, if it's one of
// them, and otherwise whatever its own link becomes.
pub spec fn link_to(parents: [i32], start: Int, stays: fn(Int) -> Bool, particle: Int) -> Int {
  decreases depth(parents, particle)
  claim result >= -1

  if not (is_forest(parents) and 0 <= particle < parents.size) { return -1 }
  if stays(start + particle) { return those(start, start + particle, stays).size }
  proof parent_is_shallower(parents, particle)
  link_to(parents, start, stays, parents[particle])
}
