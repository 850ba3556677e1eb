part of ancestry

proof fn steps_add(parents: [i32], particle: Int, first: Int, then: Int) {
  require first >= 0, then >= 0
  decreases then
  claim ancestor(parents, particle, first + then)
    == ancestor(parents, ancestor(parents, particle, first), then)

  if then > 0 { steps_add(parents, particle, first, then - 1) }
}

// A climb that comes back to where it has been never ends.
proof fn circles_forever(parents: [i32], particle: Int, earlier: Int, later: Int, steps: Int) {
  require 0 <= earlier < later, steps >= 0
  require ancestor(parents, particle, earlier) == ancestor(parents, particle, later)
  require ancestor(parents, particle, later) != -1
  decreases steps
  claim ancestor(parents, particle, steps) != -1

  if steps > later {
    steps_add(parents, particle, later, steps - later)
    steps_add(parents, particle, earlier, steps - later)
    circles_forever(parents, particle, earlier, later, earlier + steps - later)
  }
}

pub proof fn cycle_has_no_root(parents: [i32], particle: Int, steps: Int) {
  require particle >= 0, steps > 0, ancestor(parents, particle, steps) == particle
  claim not reaches_root(parents, particle)

  circles_forever(parents, particle, 0, steps, parents.size)
}

// A climb that ends visits no particle twice, so it can't be longer than the event.
proof fn no_climb_is_longer(parents: [i32], particle: Int, steps: Int) {
  require stays_inside(parents), 0 <= particle < parents.size
  require steps >= 0, ancestor(parents, particle, steps) == -1
  claim ancestor(parents, particle, parents.size) == -1

  size = parents.size
  if ancestor(parents, particle, size) != -1 {
    prove every later in 0..size + 1 {
      every earlier in 0..later {
        ancestor(parents, particle, earlier) != ancestor(parents, particle, later)
      }
    } by {
      circles_forever(parents, particle, earlier, later, steps)
    }

    pigeonhole_in_range(
      range_list(0, size + 1),
      taken => ancestor(parents, particle, taken),
      0,
      size,
    )
  }
}

// A particle reaches a root exactly if its parent does. Having no parent counts as reaching one.
pub proof fn like_its_parent(parents: [i32]) {
  require stays_inside(parents)
  claim reaches_root(parents, -1)
  claim every particle, parent in parents {
    reaches_root(parents, particle) == reaches_root(parents, parent)
  } by {
    steps_add(parents, particle, 1, parents.size)
    if reaches_root(parents, parent) { no_climb_is_longer(parents, particle, parents.size + 1) }
  }
}

// Links that all point back can't close a cycle.
pub proof fn backward_links_are_a_forest(parents: [i32]) {
  require every particle, parent in parents { -1 <= parent < particle }
  claim is_forest(parents)

  like_its_parent(parents)
  prove every particle in 0..parents.size { reaches_root(parents, particle) }
}

pub proof fn parent_is_shallower(parents: [i32], particle: Int) {
  require is_forest(parents), 0 <= particle < parents.size
  claim depth(parents, particle) == depth(parents, parents[particle]) + 1

  parent = Int(parents[particle])
  prove every steps in 0..parents.size {
    ancestor(parents, particle, 1 + steps) == ancestor(parents, parent, steps)
  }

  numbering.those_join(0, 1, parents.size + 1, steps => ancestor(parents, particle, steps) != -1)
  numbering.those_shift(
    parents.size,
    1,
    steps => ancestor(parents, parent, steps) != -1,
    steps => ancestor(parents, particle, steps) != -1,
  )
}

pub proof fn same_link(
  parents: [i32],
  start: Int,
  stays: fn(Int) -> Bool,
  other: fn(Int) -> Bool,
  particle: Int,
) {
  require every row in start..start + parents.size { stays(row) == other(row) }
  decreases depth(parents, particle)
  claim link_to(parents, start, stays, particle) == link_to(parents, start, other, particle)

  if is_forest(parents) and 0 <= particle < parents.size {
    numbering.those_same(start, start + particle, stays, other)
    parent_is_shallower(parents, particle)
    same_link(parents, start, stays, other, parents[particle])
  }
}

// An event's new links only depend on which of its own rows stay.
pub proof fn same_links(
  parents: [i32],
  start: Int,
  stays: fn(Int) -> Bool,
  other: fn(Int) -> Bool,
) {
  require every row in start..start + parents.size { stays(row) == other(row) }
  claim new_links(parents, start, stays) == new_links(parents, start, other)

  numbering.those_same(start, start + parents.size, stays, other)
  prove every parent in parents {
    link_to(parents, start, stays, parent) == link_to(parents, start, other, parent)
  } by {
    same_link(parents, start, stays, other, parent)
  }
}

pub spec fn are_new_links(
  links: [i32],
  parents: [i32],
  start: Int,
  stays: fn(Int) -> Bool,
) -> Bool {
  wanted = new_links(parents, start, stays)
  links.size == wanted.size and every at, link in wanted { links[at] == link }
}

proof fn link_is_inside(parents: [i32], start: Int, stays: fn(Int) -> Bool, particle: Int) {
  decreases depth(parents, particle)
  claim link_to(parents, start, stays, particle) < those(start, start + parents.size, stays).size

  if is_forest(parents) and 0 <= particle < parents.size {
    parent_is_shallower(parents, particle)
    link_is_inside(parents, start, stays, parents[particle])
  }
}

proof fn link_reaches_root(
  links: [i32],
  parents: [i32],
  start: Int,
  stays: fn(Int) -> Bool,
  particle: Int,
) {
  require is_forest(parents), are_new_links(links, parents, start, stays), stays_inside(links)
  decreases depth(parents, particle)
  claim reaches_root(links, link_to(parents, start, stays, particle))

  like_its_parent(links)
  if 0 <= particle < parents.size {
    parent_is_shallower(parents, particle)
    link_reaches_root(links, parents, start, stays, parents[particle])
  }
}

// Whichever particles stay, their new links stay inside the event and close no cycle.
pub proof fn new_links_are_a_forest(
  links: [i32],
  parents: [i32],
  start: Int,
  stays: fn(Int) -> Bool,
) {
  require is_forest(parents), are_new_links(links, parents, start, stays)
  claim is_forest(links)

  rows = those(start, start + parents.size, stays)
  prove every at, link in links { -1 <= link < links.size } by {
    link_is_inside(parents, start, stays, parents[rows[at] - start])
  }

  like_its_parent(links)
  prove every at in 0..links.size { reaches_root(links, at) } by {
    link_reaches_root(links, parents, start, stays, parents[rows[at] - start])
  }
}

// A particle's new link passes over the ancestors that don't stay.
pub proof fn link_passes_over(
  parents: [i32],
  start: Int,
  stays: fn(Int) -> Bool,
  particle: Int,
  steps: Int,
) {
  require is_forest(parents), 0 <= particle < parents.size, steps > 0
  require every closer in 1..steps {
    passed = ancestor(parents, particle, closer)
    if 0 <= passed < parents.size { not stays(start + passed) }
  }

  decreases steps

  spec found = ancestor(parents, particle, steps)
  claim -1 <= found < parents.size
  claim link_to(parents, start, stays, parents[particle]) == link_to(parents, start, stays, found)

  if steps > 1 { link_passes_over(parents, start, stays, particle, steps - 1) }
}

proof fn climbs_through_parent(parents: [i32], particle: Int, elder: Int, steps: Int) {
  require is_forest(parents), 0 <= particle < parents.size, elder >= 0, 1 <= steps <= parents.size

  spec parent = Int(parents[particle])
  claim if ancestor(parents, particle, steps) == elder {
    parent == elder or (parent != -1 and descends(parents, parent, elder))
  }

  claim if ancestor(parents, parent, steps) == elder { descends(parents, particle, elder) }

  steps_add(parents, particle, 1, steps)
  prove every taken in 0..steps + 1 { ancestor(parents, -1, taken) == -1 }
}

// A particle's ancestors are its parent, and its parent's ancestors.
pub proof fn descends_through_parent(parents: [i32], particle: Int) {
  require is_forest(parents), 0 <= particle < parents.size

  spec parent = Int(parents[particle])
  claim every elder in 0..parents.size {
    descends(parents, particle, elder)
      == (parent == elder or (parent != -1 and descends(parents, parent, elder)))
  } by {
    prove every steps in 1..parents.size + 1 {
      if ancestor(parents, particle, steps) == elder {
        parent == elder or (parent != -1 and descends(parents, parent, elder))
      }
    } by {
      climbs_through_parent(parents, particle, elder, steps)
    }

    prove every steps in 1..parents.size + 1 {
      if ancestor(parents, parent, steps) == elder { descends(parents, particle, elder) }
    } by {
      climbs_through_parent(parents, particle, elder, steps)
    }
  }
}
