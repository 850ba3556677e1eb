// Compares the package with the plain version on awkward events. Tests emulate vector instructions
// and use one thread, so this is a program, which gets the real ones.

import parallel
import random
import thinner { Condition, Events, InvalidEvents, Selection }
import ../helpers/awkward { Extra }
import ../helpers/plain
import ../helpers/vertices { vertex_at }

// Inputs with thousands of events have several blocks, and so use several cores. The plain version
// is slow on a selection with an extra, so that gets fewer events.
fn differences(seed: Int, extra: Extra) -> List<Text> {
  var rng = random.new(seed)
  (usual_events, seeds_per_large) = if extra is :nothing { (40, 10) } else { (20, 100) }
  event_count = rng.below(if seed % seeds_per_large == 0 { 5000 } else { usual_events })
  input = Events(awkward.columns(edit rng, event_count))
  selection = awkward.selection_with(edit rng, extra)
  thinned = thinner.thin(input, selection)
  expected = plain.thin(input.columns, selection)
  var found = plain.differences(expected, thinned)

  // Narrower and wider fields get other instructions.
  rows = expected.columns.ints.get("row") else panic("the generator makes this field")
  bytes = List.filled_by(input.particle_count(), row => u8.wrap(row))
  doubles = List.filled_by(input.particle_count(), row => F64(row))
  if thinned.compact(bytes) != rows.map(row => u8.wrap(row)) { found.push("a field of u8s") }
  if thinned.compact(doubles) != rows.map(row => F64(row)) { found.push("a field of F64s") }
  vertices = List.filled_by(input.particle_count(), row => vertex_at(row))
  if thinned.compact(vertices) != rows.map(row => vertex_at(row)) {
    found.push("a field of records")
  }

  found
}

// Changes one link, which may or may not make the events invalid.
fn judges_links_plainly(seed: Int) -> Bool {
  var rng = random.new(seed)
  event_count = rng.below(if seed % 100 == 0 { 5000 } else { 10 })
  var columns = awkward.columns(edit rng, event_count)
  if columns.parent.is_empty() { return true }
  row = rng.below(columns.parent.size)
  columns.parent[row] = i32(rng.below([8, 80][rng.below(2)]) - 2)
  expected = plain.link_fault(columns)
  _ = Events(columns) catch reason { return expected == reason }
  expected is none
}

// Several cores check the links at once, and all but the first start among bad ones.
fn reports_first_bad_event() -> Bool {
  var rng = random.new(1)
  var columns = awkward.columns(edit rng, 20_000)
  first = (columns.offsets.find_where(offset => offset > 100_000) else panic("too few rows")) - 1
  columns.parent[columns.offsets[first]..].fill(-2)
  _ = Events(columns) catch reason { return reason == InvalidEvents.link_outside_event(first, 0) }
  false
}

// These sizes lie around the limits of groups, blocks and 16-bit numbers. Each has one event of
// that size, after as many empty ones.
fn handles_size(size: Size) -> Bool {
  var rng = random.new(size)
  input = Events(awkward.columns_of(edit rng, [3] + List.filled(size, 0) + [size]))

  // The plain version takes quadratic time in an event's survivors, so it's given few.
  few = Selection { cuts: [:one_of("kind", [2]), :at_least(:pt, 6.0)], min_particles: 0 }
  all = thinner.thin(input, Selection { min_particles: 0 }).events.columns
  plain.differences(plain.thin(input.columns, few), thinner.thin(input, few)).is_empty()
    and all.offsets == input.columns.offsets
    and all.parent == input.columns.parent
    and all.ints == input.columns.ints
}

// Several analyses thin the same events at once, and each spreads over the cores as well.
fn shares_its_input() -> Bool {
  var rng = random.new(2)
  input = Events(awkward.columns(edit rng, 5000))
  selections = List.filled_by(16, _ => awkward.selection(edit rng))
    + List.filled_by(8, _ => awkward.family_selection(edit rng))
    + List.filled_by(8, _ => awkward.limited_selection(edit rng))
  results = parallel.map(selections, selection => thinner.thin(input, selection))
  every at, selection in selections {
    plain.differences(plain.thin(input.columns, selection), results[at]).is_empty()
  }
}

// There are several blocks, so every core follows the deepest plan.
fn handles_deepest_nesting() -> Bool {
  var rng = random.new(3)
  input = Events(awkward.columns(edit rng, 5000))
  inner = Condition.at_least(:pt, 3.0)
  deep = Selection { cuts: [awkward.nested(edit rng, inner, thinner.max_nesting)] }
  expected = plain.thin(input.columns, Selection { cuts: [inner] })
  plain.differences(expected, thinner.thin(input, deep)).is_empty()
}

// A sibling of a sibling is a sibling, so the further levels don't change the answer.
fn handles_deepest_families() -> Bool {
  var rng = random.new(4)
  input = Events(awkward.columns(edit rng, 2500))
  sibling = Condition.child_of(:parent_of(:at_least(:pt, 6.0)))
  var deep = sibling
  for _ in 1..thinner.max_nesting / 2 { deep = :child_of(:parent_of(take deep)) }
  expected = plain.thin(input.columns, Selection { cuts: [sibling] })
  plain.differences(expected, thinner.thin(input, Selection { cuts: [deep] })).is_empty()
}

fn main() -> u8 {
  for seed in 0..3000 {
    found = Extra.all.flat_map(extra => differences(seed, extra))
    if not found.is_empty() {
      Log.line("with seed {seed}, the two versions differ in {found.join(", ")}")
      return 1
    }

    if not judges_links_plainly(seed) {
      Log.line("with seed {seed}, the two versions judge the links differently")
      return 1
    }
  }

  if not reports_first_bad_event() {
    Log.line("the first bad event wasn't the one reported")
    return 1
  }

  for limit in [16, 16_384, 32_768, 65_536, 131_072] {
    for size in limit - 4..limit + 2 {
      if not handles_size(size) {
        Log.line("an event of {size} particles was thinned wrongly")
        return 1
      }
    }
  }

  if not shares_its_input() {
    Log.line("analyses that ran at once got wrong answers")
    return 1
  }

  if not (handles_deepest_nesting() and handles_deepest_families()) {
    Log.line("deeply nested conditions got a wrong answer")
    return 1
  }

  0
}
