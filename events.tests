import ./tests/helpers/by_hand { blank }

test "events may be empty, and a parent may follow its product" {
  events = Events(blank([0, 0, 3, 3, 5], [-1, 0, 1, 1, -1]))
  expect events.event_count() == 4 and events.particle_count() == 5
  expect Events(blank([0], [])).event_count() == 0
}

test "every column needs a row for each particle" {
  good = blank([0, 1], [-1])
  expect Events(Columns { ..good, energy: [] }) fails :wrong_size("energy", 0, 1)
  expect Events(Columns { ..good, px: [1.0, 2.0] }) fails :wrong_size("px", 2, 1)
  expect Events(Columns { ..good, py: [] }) fails :wrong_size("py", 0, 1)
  expect Events(Columns { ..good, pz: [] }) fails :wrong_size("pz", 0, 1)

  var extra = copy good
  extra.ints["status"] = []
  expect Events(extra) fails :wrong_size("status", 0, 1)
  extra.floats["mass"] = []
  expect Events(extra) fails :wrong_size("mass", 0, 1)
}

test "offsets have to rise from 0 to the number of particles" {
  expect Events(blank([], [])) fails :bad_offset(0)
  expect Events(blank([1, 2], [-1, -1])) fails :bad_offset(0)
  expect Events(blank([0, 2, 1, 2], [-1, -1])) fails :bad_offset(2)
  expect Events(blank([0, 1], [-1, -1])) fails :bad_offset(1)
  wild = each(3, -1, Int.min_value(), Int.max_value())
  expect Events(blank([0, wild, 2], [-1, -1])) fails :bad_offset(1)
}

test "an event's size has to fit a link" {
  expect check_offsets([0, 1, 1 << 31], 1 << 31) succeeds
  expect check_offsets([0, 0, 1 << 31], 1 << 31) fails :event_too_large(1)
}

test "a link can't leave its event" {
  link: i32 = each(-2, 2, i32.min_value(), i32.max_value())
  expect Events(blank([0, 1, 3, 4], [-1, -1, link, -1])) fails :link_outside_event(1, 1)
}

test "no particle is its own ancestor" {
  expect Events(blank([0, 2], [-1, 1])) fails :own_ancestor(0, 1)
  expect Events(blank([0, 1, 5], [-1, 2, 3, 1, 2])) fails :own_ancestor(1, 2)
}

// Cayley's formula gives (n + 1)^(n - 1) rooted forests on n particles.
test "exactly the forests are accepted" {
  var accepted = 0
  for code in 0..7.pow(4) {
    parents = List.filled_by(4, digit => i32(code / 7.pow(digit) % 7 - 2))
    _ = Events(blank([0, 4], parents)) catch _ { continue }
    accepted += 1
  }

  expect accepted == 125
}

test "the first bad event is the one reported, whichever blocks the others are in" {
  var columns = blank(List.filled_by(41, event => event * 1000), List.filled(40_000, -1))
  columns.parent[39_999] = 1000
  expect Events(columns) fails :link_outside_event(39, 999)
  columns.parent[25_000] = 1000
  columns.parent[24_007] = 7
  expect Events(columns) fails :own_ancestor(24, 7)
  columns.parent[0] = -2
  expect Events(columns) fails :link_outside_event(0, 0)
}

expect "{InvalidEvents.own_ancestor(4, 2)}" == "particle 2 in event 4 is its own ancestor"

expect "{InvalidEvents.link_outside_event(4, 2)}"
  == "the parent of particle 2 in event 4 isn't in that event"

expect "{InvalidEvents.wrong_size("px", 4, 2)}" == "px has 4 rows, but parent has 2"

test "a valid event is accepted even if the quick test gives up on it" {
  chain = List.filled_by(2000, particle => if particle < 1999 { i32(particle + 1) } else { -1 })
  expect Events(blank([0, 2000], chain)) succeeds
}
