// A quick test that the links of a block of events are valid.
//
// Only a late parent, which doesn't come before its product, can be outside its event or close a
// cycle. The first particle of a cycle has no ancestor before it. So it's enough to climb from each
// particle with a late parent, until an ancestor comes before that particle.

part proofs/forests

import masks
import cpu/simd
import cpu/simd512
import ./ancestry { is_forest, reaches_root, stays_inside }
import ./groups
import ./numbering { rise_within }

// Climbs can overlap, so past this many steps for each row, a search that records them is quicker.
const steps_per_row = 8

// This many climbs are always worth trying.
const few_climbs = 256

// Climb c began at the node origins[c], and has reached ancestors[c].
type Climbs { origins: List<u32> = [], ancestors: List<u32> = [] }

// The particles of the events that have late parents are nodes, numbered from 1 through the block.
// above[node] is a node's parent, or 0.
type Search { above: List<u32> = [], climbs: Climbs = Climbs {} }

// Returns true only if no link leaves its event, and no particle is its own ancestor. It may give
// up on a valid block whose parents are mostly late.
internal simd fn are_surely_valid(parent: [i32], offsets: [Int]) -> Bool {
  proved require rise_within(offsets, parent.size)
  proved require offsets.size > 0, offsets[offsets.size - 1] - offsets[0] < 1 << 31
  claim never panics
  claim if result {
    every event in 0..offsets.size - 1 { is_forest(parent[offsets[event]..offsets[event + 1]]) }
  }

  simd512.enable()
  var search = Search {}

  // For each node, whether its particle never reaches a root.
  spec var trapped = [false][..]
  for event in 0..offsets.size - 1 {
    // A cycle has a late parent, so one of the climbs starts in it.
    invariant search.climbs_from_late_nodes()
    invariant search.above.size <= 1 + offsets[event] - offsets[0]
    invariant if search.above.is_empty() {
      trapped == [false]
    } else {
      is_trap(search.above, trapped)
    }

    invariant trapped.has(true)
      or every done in 0..event { is_forest(parent[offsets[done]..offsets[done + 1]]) }

    (start, end) = (offsets[event], offsets[event + 1])
    spec links = parent[start..end]
    if all_point_back(parent[start..], groups.Count(end - start)) {
      proof ancestry.backward_links_are_a_forest(links)
      continue
    }

    if search.above.is_empty() { search.make_room(offsets[offsets.size - 1] - start) }
    spec before = search.above
    if not search.add_event(parent[start..], groups.Count(end - start)) { return false }
    proof trap_grows(before, search.above, trapped, links)
    spec trapped = trapped + rootless(links)
  }

  search.climbs.all_end(search.above, proof_only(trapped))
}

// Whether each of an event's links is -1 or an earlier particle. The event begins `parent`.
inline fn all_point_back(parent: [i32], size: groups.Count) -> Bool {
  proved require size <= parent.size
  claim if result {
    every particle in 0..size { -1 <= parent[particle] < particle }
  }

  for first in 0..size by groups.size {
    invariant every particle in 0..min(first, size) { -1 <= parent[particle] < particle }

    parent.prefetch(first + groups.rows_ahead)
    links = groups.load(parent, first)
    positions = groups.counting_from(u32(first))
    late = masks.bitmask_x16(lane => u32.wrap(links[lane]) +% 1 > positions[lane])
    if (late & groups.used_lanes(size - first)) != 0 { return false }
  }

  true
}

fn Search.make_room(edit self, rows: Size) {
  @above.reserve_exact(1 + rows + groups.size)
  @above.push(0)
}

// Starts a climb at each particle with a late parent. Returns false if a link leaves the event.
simd fn Search.add_event(edit self, parent: [i32], size: groups.Count) -> Bool {
  require @above.size + size <= 1 << 31
  proved require size <= parent.size, @above.size > 0, @climbs_from_late_nodes()
  claim result == stays_inside(parent[..size])
  claim if result {
    adds_nodes(old @above, @above, parent[..size]) and @climbs_from_late_nodes()
  }

  simd512.enable()
  first_node = @above.size
  var outside: u16 = 0
  for first in 0..size by groups.size {
    spec done = min(first, size)

    invariant (outside == 0) == every particle in 0..done { -1 <= parent[particle] < size }
    invariant @above.size == first_node + first
    invariant every particle in 0..done {
      @above[first_node + particle] == node_above(first_node, parent[particle])
    }

    invariant @climbs.origins.size == @climbs.ancestors.size
    invariant if outside == 0 { are_nodes(@climbs.ancestors, first_node + size) }
    invariant every node in 1..first_node + done {
      @above[node] < node or @climbs.has(node, @above[node])
    }

    parent.prefetch(first + groups.rows_ahead)
    links = groups.load(parent, first)
    used = groups.used_lanes(size - first)
    strays = used & masks.bitmask_x16(lane => u32.wrap(links[lane]) +% 1 > u32(size))
    spec end = min(first + groups.size, size)
    prove every particle in first..end {
      has_bit(strays, particle - first) == not (-1 <= parent[particle] < size)
    }

    prove (strays == 0) == every particle in first..end { -1 <= parent[particle] < size }
    outside |= strays

    nodes = groups.counting_from(u32(first_node + first))
    var above = [u32(0); groups.size]
    for lane in 0..groups.size {
      if links[lane] >= 0 { above[lane] = u32(first_node) + u32(links[lane]) }
    }

    @above.extend(above)
    @climbs.add(nodes, above, used & masks.bitmask_x16(lane => above[lane] >= nodes[lane]))
  }

  proof begins_with_an_event(parent, size)
  @above.truncate(first_node + size)
  outside == 0
}

// Returns true only if each climb reaches a node before its origin.
fn Climbs.all_end(edit self, above: [u32], trapped: ProofOnly<List<Bool>>) -> Bool {
  proved require @start_at_late_nodes(above)
  proved require not trapped.has(true) or is_trap(above, trapped)
  claim if result { not trapped.has(true) }

  // The climb from the first node of a trap can't end.
  spec first_trapped = trapped.find(true)

  // If most parents are late, the climbs would use up their steps to no purpose.
  if @origins.size > max(above.size / 2, few_climbs) { return false }

  var next = Climbs {}, steps_left = steps_per_row * above.size
  while not @origins.is_empty() {
    decreases steps_left
    invariant if first_trapped is some(origin) {
      any climb, reached in @ancestors {
        @origins[climb] == origin and trapped.get(reached) == true
      }
    }

    steps_left -= @origins.size
    if steps_left < 0 { return false }
    @step(above, edit next)
    swap(edit self, edit next)
  }

  true
}

// Takes each climb up by one link, and puts those that go on in `next`. One in a cycle always does.
simd fn Climbs.step(self, above: [u32], edit next: Climbs) {
  require @ancestors.size == @origins.size
  proved require are_nodes(above, above.size), are_nodes(@ancestors, above.size)
  claim never panics
  claim next.ancestors.size == next.origins.size and are_nodes(next.ancestors, above.size)
  claim every climb, origin in @origins {
    if above.get(@ancestors[climb]) is some(node) and node >= origin { next.has(origin, node) }
  }

  simd512.enable()
  simd.enable_gathers()
  next.origins.clear()
  next.ancestors.clear()
  for first in 0..@origins.size by groups.size {
    invariant every climb in 0..min(first, @origins.size) {
      if above.get(@ancestors[climb]) is some(node) and node >= @origins[climb] {
        next.has(@origins[climb], node)
      }
    }

    origins = groups.load(@origins, first)
    var ancestors = groups.load(@ancestors, first)
    for lane in 0..groups.size { ancestors[lane] = above[ancestors[lane]] }
    late = masks.bitmask_x16(lane => ancestors[lane] >= origins[lane])
    next.add(origins, ancestors, late & groups.used_lanes(@origins.size - first))
  }
}

inline fn Climbs.add(
  edit self,
  origins: [u32; groups.size],
  ancestors: [u32; groups.size],
  keep: u16,
) {
  proved require @origins.size == @ancestors.size
  claim @origins.size == @ancestors.size
  claim every node in @ancestors {
    (old @ancestors).has(node)
      or any lane in 0..groups.size { has_bit(keep, lane) and ancestors[lane] == node }
  }

  claim every origin: u32 {
    every node: u32 {
      if (old self).has(origin, node) { @has(origin, node) }
    }
  }

  claim every lane in 0..groups.size {
    if has_bit(keep, lane) { @has(origins[lane], ancestors[lane]) }
  } by {
    groups.lane_is_listed(keep, lane)
  }

  groups.append(edit @origins, origins, keep)
  groups.append(edit @ancestors, ancestors, keep)
}
