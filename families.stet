// Tests particles by their families, an event at a time. Each `keep_` function takes the rows that
// fail out of a mask, in time that's in step with the block's size, whatever the shape and the
// order of its family trees.

part proofs/families

import ./ancestry { Relation, is_forest }
import ./event_ranges { EventRange }
import ./events { Columns, no_parent }
import ./groups
import ./model
import ./numbering
import ./row_masks { Mask }

// Keeps the rows that have such a relative in `among`.
internal fn keep_related(
  relation: Relation,
  among: Mask,
  columns: Columns,
  range: EventRange,
  edit mask: Mask,
) {
  proved require mask.is_for(columns, range), among.is_for(columns, range)
  claim mask.narrows(old mask, row => has_relative_among(columns, row, relation, among))
  claim never panics

  proof numbering.bounds_rise(columns.offsets, columns.parent.size)

  // With no relatives to find, no event needs a walk.
  if among.count() == 0 {
    proof no_rows_between(among, among.start, among.end())
    mask.remove_range(mask.start, columns.offsets[range.end])
    return
  }

  proof flags_stand_for_rows(columns, range, relation, among)
  keep_by_event(columns, range, edit mask, (parents, start, end) => {
    having_relatives(parents, relation, among.flags(start, end))
  })

  // Going event by event makes the proof much quicker.
  prove every event in range.first..range.end {
    every row in columns.start_of(event)..columns.start_of(event + 1) {
      mask.has(row) == ((old mask).has(row) and has_relative_among(columns, row, relation, among))
    }
  }
}

// Keeps the rows that have no parent with their own value in a column.
internal fn keep_first_copies(column: [i32], columns: Columns, range: EventRange, edit mask: Mask) {
  proved require mask.is_for(columns, range), column.size == columns.parent.size
  claim mask.narrows(old mask, row => not shares_value(columns, row, :parent, column))
  claim never panics

  keep_by_event(columns, range, edit mask, (parents, start, end) => {
    first_copies(parents, column[start..end])
  })
}

// Keeps the rows that have no direct product with their own value in a column.
internal fn keep_last_copies(column: [i32], columns: Columns, range: EventRange, edit mask: Mask) {
  proved require mask.is_for(columns, range), column.size == columns.parent.size
  claim mask.narrows(old mask, row => not shares_value(columns, row, :product, column))
  claim never panics

  keep_by_event(columns, range, edit mask, (parents, start, end) => {
    last_copies(parents, column[start..end])
  })
}

pub spec fn has_relative_among(
  columns: Columns,
  row: Int,
  relation: Relation,
  among: Mask,
) -> Bool {
  any other in 0..columns.parent.size {
    model.is_relative(columns, row, relation, other) and among.has(other)
  }
}

pub spec fn shares_value(columns: Columns, row: Int, relation: Relation, column: [i32]) -> Bool {
  any other in 0..columns.parent.size {
    model.is_relative(columns, row, relation, other) and column.get(other) == column.get(row)
  }
}

// `test` is given an event's links and its rows start..end, and says which of its particles pass.
// An event that has none of the mask's rows is skipped.
inline fn keep_by_event(
  columns: Columns,
  range: EventRange,
  edit mask: Mask,
  test: fn([i32], Size, Size) -> List<Bool>,
) {
  proved require mask.is_for(columns, range)

  // It adds no row, and keeps just those that pass.
  claim mask.narrows(old mask, row => mask.has(row))
  claim every event in range.first..range.end {
    (start, end) = (columns.offsets[event], columns.offsets[event + 1])
    every row in start..end {
      mask.has(row)
        == ((old mask).has(row)
          and test(columns.parent[start..end], start, end).get(row - start) == true)
    }
  }

  proof numbering.bounds_rise(columns.offsets, columns.parent.size)
  ranks = mask.ranks(columns.offsets[range.first..range.end + 1])
  var passes = List.filled(mask.bits.size * groups.size, false)
  for event in range.first..range.end {
    invariant passes.size == mask.bits.size * groups.size
    invariant every done in range.first..event {
      (from, to) = (columns.offsets[done], columns.offsets[done + 1])
      every row in from..to {
        if mask.has(row) {
          test(columns.parent[from..to], from, to).get(row - from) == passes[row - mask.start]
        }
      }
    }

    (start, end) = (columns.offsets[event], columns.offsets[event + 1])
    if ranks[event - range.first] == ranks[event - range.first + 1] {
      proof no_rows_between(mask, start, end)
      continue
    }

    parents = columns.parent[start..end]
    prove parents == columns.links_of(event)
    passes[start - mask.start..end - mask.start].copy_from(test(parents, start, end))
  }

  mask.keep_flagged(passes)
}

// Whether each particle has such a relative among the chosen ones.
fn having_relatives(parents: [i32], relation: Relation, chosen: [Bool]) -> List<Bool> {
  proved require is_forest(parents), chosen.size == parents.size
  claim says_who_has(result, parents, relation, chosen)
  claim never panics

  match relation {
    :parent => products_of(parents, chosen)
    :ancestor => {
      proof lines_go_by_parents(parents, chosen)
      products_of(parents, with_descendants(parents, chosen))
    }
    :product => parents_of(parents, chosen)
    :descendant => ancestors_of(parents, chosen)
  }
}

fn products_of(parents: [i32], chosen: [Bool]) -> List<Bool> {
  parents.map(parent => parent != no_parent and chosen[parent])
}

// The chosen particles, and all that descend from them. A climb stops at a particle whose answer is
// known, and is then repeated to record that answer, so no particle is passed more than twice.
fn with_descendants(parents: [i32], chosen: [Bool]) -> List<Bool> {
  proved require is_forest(parents), chosen.size == parents.size
  claim result.size == parents.size
  claim every particle, is_found in result { is_found == is_in_line(parents, chosen, particle) }
  claim never panics

  proof lines_go_by_parents(parents, chosen)
  var found = copy chosen, is_known = copy chosen
  for particle in 0..parents.size {
    invariant are_known(is_known, found, parents, chosen)

    var top: Int = particle
    while top != no_parent and not is_known[top] {
      decreases ancestry.depth(parents, top)
      invariant is_in_line(parents, chosen, top) == is_in_line(parents, chosen, particle)

      proof ancestry.parent_is_shallower(parents, top)
      top = parents[top]
    }

    answer = top != no_parent and found[top]
    var at: Int = particle
    while at != no_parent and not is_known[at] {
      decreases ancestry.depth(parents, at)
      invariant -1 <= at < parents.size and answer == is_in_line(parents, chosen, at)
      invariant are_known(is_known, found, parents, chosen)
      invariant every done in 0..particle + 1 { is_known[done] or done == at == particle }

      proof ancestry.parent_is_shallower(parents, at)  // So this climb ends too.
      found[at] = answer
      is_known[at] = true
      at = parents[at]
    }
  }

  found
}

fn parents_of(parents: [i32], chosen: [Bool]) -> List<Bool> {
  proved require ancestry.stays_inside(parents), chosen.size == parents.size
  claim says_who_has(result, parents, :product, chosen)
  claim never panics

  var found = List.filled(parents.size, false)
  for particle, parent in parents {
    if parent != no_parent { found[parent] |= chosen[particle] }
  }

  found
}

// A climb stops where an earlier one has been, so no particle is passed twice.
fn ancestors_of(parents: [i32], chosen: [Bool]) -> List<Bool> {
  proved require is_forest(parents), chosen.size == parents.size
  claim says_who_has(result, parents, :descendant, chosen)
  claim never panics

  var found = List.filled(parents.size, false)
  for particle, parent in parents {
    invariant are_climbed(found, parents, chosen, particle, no_parent)

    if not chosen[particle] { continue }
    var at: Int = parent
    proof passes_to_parent(parents, chosen, particle)
    while at != no_parent and not found[at] {
      decreases ancestry.depth(parents, at)
      invariant -1 <= at < parents.size and are_climbed(found, parents, chosen, particle + 1, at)

      proof ancestry.parent_is_shallower(parents, at)
      found[at] = true
      at = parents[at]
    }
  }

  proof climbs_find_all(found, parents, chosen)
  found
}

fn first_copies(parents: [i32], values: [i32]) -> List<Bool> {
  proved require ancestry.stays_inside(parents), values.size == parents.size
  claim says_who_has_no_copy(result, parents, :parent, values)
  claim never panics

  List.filled_by(parents.size, particle => {
    parents[particle] == no_parent or values[parents[particle]] != values[particle]
  })
}

fn last_copies(parents: [i32], values: [i32]) -> List<Bool> {
  proved require ancestry.stays_inside(parents), values.size == parents.size
  claim says_who_has_no_copy(result, parents, :product, values)
  claim never panics

  var is_last = List.filled(parents.size, true)
  for particle, parent in parents {
    invariant is_last.size == parents.size and every each, has_no_copy in is_last {
      has_no_copy
        == not any done in 0..particle { parents[done] == each and values[done] == values[each] }
    }

    if parent != no_parent { is_last[parent] &= values[parent] != values[particle] }
  }

  is_last
}
