// Collision events, stored with one column for each field, and checked once as they come in.

import parallel
import ./ancestry { ancestor, is_forest, is_own_ancestor, reaches_root, stays_inside }
import ./event_ranges { EventRange, divide_events, events_before }
import ./forests

// The link of a particle that has no ancestor in its event.
pub const no_parent: i32 = -1

// The links are checked in blocks of about this many, which fit a core's cache.
const rows_per_link_check = 16_384

// Each column has a row for every particle, with one event after another.
pub data Columns {
  // Event e has the rows offsets[e]..offsets[e + 1]. So this starts with 0, and ends with the
  // number of particles.
  offsets: List<Int>,

  // The position of the particle's parent within its own event, counting from 0, or no_parent. A
  // parent may come before or after its products.
  parent: List<i32>,
  energy: List<F32>,
  px: List<F32>,
  py: List<F32>,
  pz: List<F32>,

  // Any other fields, by name, such as "mass" or "pdg_id".
  floats: Map<Text, List<F32>> = Map(),
  ints: Map<Text, List<i32>> = Map(),
}

// Why some columns don't describe events. `particle` is a position within its event.
pub type InvalidEvents =
  | wrong_size(field: Text, size: Int, expected: Int)
  | bad_offset(index: Int)
  | event_too_large(event: Int)
  | link_outside_event(event: Int, particle: Int)
  | own_ancestor(event: Int, particle: Int)

pub InvalidEvents is Shown {
  fn text(self) -> Text {
    match self {
      :wrong_size(field, size, expected) => "{field} has {size} rows, but parent has {expected}"
      :bad_offset(index) =>
        "offset {index} is wrong or missing: offsets must rise from 0 to the number of particles"
      :event_too_large(event) => "event {event} has too many particles for 32-bit links"
      :link_outside_event(event, particle) =>
        "the parent of particle {particle} in event {event} isn't in that event"
      :own_ancestor(event, particle) => "particle {particle} in event {event} is its own ancestor"
    }
  }
}

// Columns of equal size, whose links stay inside their events and never lead around in a circle.
pub type Events { pub readonly columns: Columns }
  claim @columns.are_valid()

// Checks the columns and keeps them. They're only copied if the caller uses them again.
pub fn Events.new(take columns: Columns) -> Events fails InvalidEvents {
  claim if succeeds { identical(result.columns, old columns) }
  claim succeeds == (old columns).are_valid()
  claim if fails InvalidEvents(fault) { fault.is_true_of(old columns) }
  claim never panics
  claim terminates

  check_sizes(columns)
  check_offsets(columns.offsets, columns.parent.size)
  ranges = event_ranges.split(columns.offsets, rows_per_link_check)
  check_blocks(columns, ranges)
  Events { columns }
}

// For the thinner's own output, which is valid because its input was.
internal fn Events.unchecked(take columns: Columns) -> Events {
  proved require columns.are_valid()

  Events { columns }
}

pub fn Events.event_count(self) -> Int { @columns.offsets.size - 1 }

pub fn Events.particle_count(self) -> Int { @columns.parent.size }

fn check_sizes(columns: Columns) fails InvalidEvents {
  claim succeeds == has_equal_sizes(columns)
  claim if fails InvalidEvents(fault) { fault.is_true_of(columns) }

  expected = columns.parent.size
  check_size("energy", columns.energy.size, expected)
  check_size("px", columns.px.size, expected)
  check_size("py", columns.py.size, expected)
  check_size("pz", columns.pz.size, expected)
  for name, column in columns.floats { check_size(name, column.size, expected) }
  for name, column in columns.ints { check_size(name, column.size, expected) }
}

fn check_size(field: Str, size: Size, expected: Size) fails InvalidEvents {
  if size != expected { fail :wrong_size(field, size, expected) }
}

fn check_offsets(offsets: [Int], particle_count: Size) fails InvalidEvents {
  claim succeeds == divides_rows(offsets, particle_count)
  claim if fails InvalidEvents(fault) { fault.is_in_offsets(offsets, particle_count) }

  if offsets.first() != 0 { fail :bad_offset(0) }
  for index in 1..offsets.size {
    invariant offsets[index - 1] >= 0

    if offsets[index] < offsets[index - 1] { fail :bad_offset(index) }
    if offsets[index] > particle_count { fail :bad_offset(index) }
    if offsets[index] - offsets[index - 1] > i32.max_value() { fail :event_too_large(index - 1) }
  }

  if offsets.last() != particle_count { fail :bad_offset(offsets.size - 1) }
}

fn check_blocks(columns: Columns, ranges: [EventRange]) fails InvalidEvents {
  proved require divides_rows(columns.offsets, columns.parent.size)
  proved require divide_events(ranges, columns.event_count())
  proved require every range in ranges {
    columns.offsets[range.end] - columns.offsets[range.first] < 1 << 31
  }

  claim never panics
  claim succeeds == columns.are_forests(0, columns.event_count())
  claim if fails InvalidEvents(fault) { fault.is_in_links(columns, 0) }

  proof blocks_cover_events(columns, ranges, ranges.size)
  prove every block, range in ranges {
    columns.are_forests(0, range.first) == every earlier in 0..block {
      columns.are_forests(ranges[earlier].first, ranges[earlier].end)
    }
  } by {
    blocks_cover_events(columns, ranges, block)
  }

  // This fails with the first bad event. parallel.each_index took two to three times as long.
  _ = parallel.filled_by(ranges.size, block => check_block(columns, ranges[block]))
}

// Checks the links of a block. Only a doubtful one is gone through event by event.
fn check_block(columns: Columns, range: EventRange) fails InvalidEvents {
  require range.end < columns.offsets.size, columns.offsets[range.end] <= columns.parent.size
  proved require divides_rows(columns.offsets, columns.parent.size), range.first <= range.end
  proved require columns.offsets[range.end] - columns.offsets[range.first] < 1 << 31
  claim succeeds == columns.are_forests(range.first, range.end)
  claim if fails InvalidEvents(fault) { fault.is_in_links(columns, range.first) }
  claim never panics

  offsets = columns.offsets[range.first..range.end + 1]
  if forests.are_surely_valid(columns.parent, offsets) { return }
  for event in range.first..range.end {
    check_links(columns.parent[columns.offsets[event]..columns.offsets[event + 1]], event)
  }
}

fn check_links(parents: [i32], event: Int) fails InvalidEvents {
  proved require parents.size < 1 << 31
  claim succeeds == is_forest(parents)
  claim never panics

  // A refusal names a particle that really has that fault.
  claim if fails { fails :link_outside_event(_, _) or fails :own_ancestor(_, _) }
  claim if fails :link_outside_event(named, particle) {
    named == event and parents.get(particle) is some(parent) and not -1 <= parent < parents.size
  }

  claim if fails :own_ancestor(named, particle) {
    named == event and is_own_ancestor(parents, particle)
  }

  if parents.find_where(parent => parent < no_parent or parent >= parents.size) is some(particle) {
    fail :link_outside_event(event, particle)
  }

  if find_cycle(parents) is some(particle) { fail :own_ancestor(event, particle) }
}

// Returns a particle that's its own ancestor. A walk toward the root stops where an earlier one has
// been, so this takes linear time.
fn find_cycle(parents: [i32]) -> Int? {
  proved require stays_inside(parents), parents.size < 1 << 31
  claim never panics
  claim terminates
  claim (result is none) == is_forest(parents)
  claim if result is some(particle) { is_own_ancestor(parents, particle) }

  proof ancestry.like_its_parent(parents)
  unvisited: i32 = -1
  var visited_from = List.filled(parents.size, unvisited)
  for start in 0..parents.size {
    // Earlier walks all ended at a root, so this one will if it joins them.
    invariant every particle, walk in visited_from {
      if walk == unvisited {
        particle >= start
      } else {
        walk < start and reaches_root(parents, particle)
      }
    }

    // This walk came to each of its particles after that many steps.
    spec var steps = 0, arrivals = range_list(0, parents.size)
    var at: Int = start
    while at != no_parent and visited_from[at] == unvisited {
      decreases visited_from.count(walk => walk == unvisited)
      invariant 0 <= steps <= parents.size - visited_from.count(walk => walk == unvisited)
      invariant at == start or visited_from[start] != unvisited
      invariant every particle, walk in visited_from {
        if walk == start {
          0 <= arrivals[particle] < steps
            and ancestor(parents, particle, steps - arrivals[particle]) == at
            and reaches_root(parents, particle) == reaches_root(parents, at)
        } else if walk == unvisited {
          particle >= start
        } else {
          walk < start and reaches_root(parents, particle)
        }
      }

      spec arrivals = arrivals.with_item_at(at, steps)
      spec steps += 1
      visited_from[at] = i32(start)
      at = parents[at]
    }

    if at != no_parent and visited_from[at] == start {
      proof ancestry.cycle_has_no_root(parents, at, steps - arrivals[at])
      return at
    }
  }

  none
}

// What Events accepts.
pub spec fn Columns.are_valid(self) -> Bool {
  has_equal_sizes(self)
    and divides_rows(@offsets, @parent.size)
    and @are_forests(0, @offsets.size - 1)
}

// Whether the columns have the fault that it names.
spec fn InvalidEvents.is_true_of(self, columns: Columns) -> Bool {
  match self {
    :wrong_size(field, size, expected) =>
      size != expected and expected == columns.parent.size and columns.has_field(field, size)
    :bad_offset(_) | :event_too_large(_) => @is_in_offsets(columns.offsets, columns.parent.size)
    :link_outside_event(_, _) | :own_ancestor(_, _) => @is_in_links(columns, 0)
  }
}

spec fn Columns.has_field(self, name: Text, size: Int) -> Bool {
  (name == "energy" and @energy.size == size)
    or (name == "px" and @px.size == size)
    or (name == "py" and @py.size == size)
    or (name == "pz" and @pz.size == size)
    or (@floats.get(name) is some(floats) and floats.size == size)
    or (@ints.get(name) is some(ints) and ints.size == size)
}

spec fn InvalidEvents.is_in_offsets(self, offsets: [Int], rows: Int) -> Bool {
  match self {
    :bad_offset(index) => (index == 0 and offsets.first() != 0)
      or (0 < index < offsets.size and not offsets[index - 1] <= offsets[index] <= rows)
      or (index == offsets.size - 1 and offsets.last() != rows)
    :event_too_large(event) =>
      0 <= event < offsets.size - 1 and offsets[event + 1] - offsets[event] >= 1 << 31
    else => false
  }
}

// It also has to be in the first bad event from `first` on.
spec fn InvalidEvents.is_in_links(self, columns: Columns, first: Int) -> Bool {
  match self {
    :link_outside_event(event, particle) => columns.are_forests(first, event)
      and columns.links_of(event).get(particle) is some(parent)
      and not -1 <= parent < columns.links_of(event).size
    :own_ancestor(event, particle) =>
      columns.are_forests(first, event) and is_own_ancestor(columns.links_of(event), particle)
    else => false
  }
}

pub spec fn Columns.are_forests(self, first: Int, end: Int) -> Bool {
  0 <= first
    and end < @offsets.size
    and divides_rows(@offsets, @parent.size)
    and every event in first..end { is_forest(@links_of(event)) }
}

// An event's first row, or the end of the event before it.
pub spec fn Columns.start_of(self, event: Int) -> Int { @offsets.get(event) else 0 }

// The event that a row is in, which is the last to start at or before it.
pub spec fn Columns.event_of(self, row: Int) -> Int {
  opaque
  @offsets.find_last_where(offset => offset <= row) else -1
}

pub spec fn Columns.links_of(self, event: Int) -> [i32] {
  (start, end) = (@start_of(event), @start_of(event + 1))
  if 0 <= start <= end <= @parent.size { @parent[start..end] } else { [] }
}

pub spec fn Columns.event_count(self) -> Int { @offsets.size - 1 }

pub spec fn has_equal_sizes(columns: Columns) -> Bool {
  rows = columns.parent.size
  columns.energy.size == rows
    and columns.px.size == rows
    and columns.py.size == rows
    and columns.pz.size == rows
    and (every _, column in columns.floats { column.size == rows })
    and every _, column in columns.ints { column.size == rows }
}

// Each row is in exactly one event, and no event is too large for a link.
spec fn divides_rows(offsets: [Int], rows: Int) -> Bool {
  offsets.size > 0
    and offsets[0] == 0
    and offsets[offsets.size - 1] == rows
    and every at in 1..offsets.size {
      0 <= offsets[at - 1] <= offsets[at] <= rows and offsets[at] - offsets[at - 1] < 1 << 31
    }
}

// Checking the first few blocks checks all of the events before the next.
proof fn blocks_cover_events(columns: Columns, ranges: [EventRange], count: Int) {
  require divide_events(ranges, columns.event_count()), 0 <= count <= ranges.size
  require divides_rows(columns.offsets, columns.parent.size)
  decreases count
  claim columns.are_forests(0, events_before(ranges, count))
    == every block in 0..count { columns.are_forests(ranges[block].first, ranges[block].end) }

  if count > 0 { blocks_cover_events(columns, ranges, count - 1) }
}

pub proof fn row_is_in_one_event(columns: Columns, event: Int, row: Int) {
  require columns.are_valid(), 0 <= event < columns.event_count()
  require columns.start_of(event) <= row < columns.start_of(event + 1)
  claim columns.event_of(row) == event
}
