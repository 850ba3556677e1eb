part of forests

spec fn Climbs.has(self, origin: Int, node: Int) -> Bool {
  any climb, start in @origins { start == origin and @ancestors.get(climb) == node }
}

spec fn are_nodes(nodes: [u32], count: Int) -> Bool {
  every node in nodes { node < count }
}

spec fn Climbs.start_at_late_nodes(self, above: [u32]) -> Bool {
  @origins.size == @ancestors.size
    and are_nodes(above, above.size)
    and are_nodes(@ancestors, above.size)
    and every node in 1..above.size { above[node] < node or @has(node, above[node]) }
}

spec fn Search.climbs_from_late_nodes(self) -> Bool { @climbs.start_at_late_nodes(@above) }

spec fn node_above(first_node: Int, link: Int) -> Int {
  if link < 0 { 0 } else { first_node + link }
}

// `after` has a further node for each of an event's particles.
spec fn adds_nodes(before: [u32], after: [u32], parents: [i32]) -> Bool {
  after.size == before.size + parents.size
    and (every node, above in before { after[node] == above })
    and every particle, link in parents {
      after[before.size + particle] == node_above(before.size, link)
    }
}

proof fn begins_with_an_event(parent: [i32], size: Int) {
  require 0 <= size <= parent.size
  claim stays_inside(parent[..size]) == every particle in 0..size { -1 <= parent[particle] < size }
}

// No climb leaves the trapped nodes, and so none from there reaches node 0.
spec fn is_trap(above: [u32], trapped: [Bool]) -> Bool {
  trapped.size == above.size and trapped.first() == false and every node, parent in above {
    if trapped[node] { parent < trapped.size and trapped[parent] }
  }
}

spec fn rootless(parents: [i32]) -> [Bool] {
  claim result.size == parents.size
  claim every particle, is_rootless in result { is_rootless == not reaches_root(parents, particle) }

  range_list(0, parents.size).map(particle => not reaches_root(parents, particle))
}

proof fn trap_grows(before: [u32], after: [u32], trapped: [Bool], parents: [i32]) {
  require is_trap(before, trapped), stays_inside(parents), adds_nodes(before, after, parents)
  claim is_trap(after, trapped + rootless(parents))
  claim (trapped + rootless(parents)).has(true) or (is_forest(parents) and not trapped.has(true))

  ancestry.like_its_parent(parents)
}
