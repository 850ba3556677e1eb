// What the links of one event mean, for claims. None of this is compiled.

part proofs/ancestry

// Each link is -1, or the position of a particle of this event.
pub spec fn stays_inside(parents: [i32]) -> Bool {
  every parent in parents { -1 <= parent < parents.size }
}

// Where some steps from parent to parent lead. That's -1 once they've passed a root.
pub spec fn ancestor(parents: [i32], particle: Int, steps: Int) -> Int {
  decreases steps

  if steps <= 0 { return particle }
  parents.get(ancestor(parents, particle, steps - 1)) else -1
}

// A climb that takes more steps than there are particles is going around in a circle.
pub spec fn reaches_root(parents: [i32], particle: Int) -> Bool {
  opaque
  ancestor(parents, particle, parents.size) == -1
}

pub spec fn is_forest(parents: [i32]) -> Bool {
  stays_inside(parents) and every particle in 0..parents.size { reaches_root(parents, particle) }
}

pub spec fn is_own_ancestor(parents: [i32], particle: Int) -> Bool {
  particle >= 0
    and any steps in 1..parents.size + 1 { ancestor(parents, particle, steps) == particle }
}

// However far one climbs in a forest, no particle is its own ancestor.
pub proof fn forest_has_no_cycle(parents: [i32], particle: Int, steps: Int) {
  require is_forest(parents), 0 <= particle < parents.size, steps > 0
  claim ancestor(parents, particle, steps) != particle

  if ancestor(parents, particle, steps) == particle { cycle_has_no_root(parents, particle, steps) }
}
