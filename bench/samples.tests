fn depth_of(particle: Int, parents: [i32]) -> Int {
  var at = particle, depth = 0

  // allow(may-not-terminate): the sample has been checked for cycles.
  while parents[at] != -1 { (at, depth) = (parents[at], depth + 1) }
  depth
}

test "a full event has deep chains, and about a tenth of its parents come late" {
  columns = thinner.Events(generate(:full, 4, 0)).columns
  var late = 0, depths = 0
  for event in 0..4 {
    parents = columns.parent[columns.offsets[event]..columns.offsets[event + 1]]
    for particle, parent in parents {
      late += Int(parent > particle)
      depths += depth_of(particle, parents)
    }
  }

  expect 8 <= 100 * late / columns.parent.size <= 13
  expect 10 <= depths / columns.parent.size <= 50
}

test "a shower is a chain of late parents, through the first quarter of its event" {
  columns = thinner.Events(generate(:showered, 30, 0)).columns
  for event in 0..30 {
    parents = columns.parent[columns.offsets[event]..columns.offsets[event + 1]]
    for particle, parent in parents { expect (parent > particle) == (particle < parents.size / 4) }

    if not parents.is_empty() { expect depth_of(0, parents) == parents.size / 4 }
  }
}
